import random
import ../tests/plain { PlainScreen, random_draw }

test "a screen draws what a plain one does" (seed: u32) {
  var rng = random.new(seed), screen = Screen(7, 5), expected = PlainScreen(7, 5)
  for _ in 0..30 {
    draw = random_draw(edit rng, 7, 5)
    rect = draw.target()
    area = Area.between(rect.x, rect.y, rect.x + rect.width, rect.y + rect.height)
      else panic("a random draw is on the screen")

    match draw {
      :fill(_, color) => screen.fill(area, color)
      :put(_, pixels) => screen.put(area, pixels, rect.width)
      :copy_rect(from, _) => screen.copy_area(Corner { x: u16(from.x), y: u16(from.y) }, area)
    }

    expected.draw(draw)
    expect screen.pixels == expected.pixels
  }
}

test "a point off the screen has no pixel" {
  var screen = Screen(2, 2)
  screen.put(screen.area(), [1, 2, 0, 3, 4], 3)
  expect screen.get(1, 0) == 2 and screen.get(0, 1) == 3
  expect screen.get(2, 0) is none and screen.get(-1, 1) is none and screen.get(0, 2) is none
}
