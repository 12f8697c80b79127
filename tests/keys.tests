// A key at the pointer goes at once, unless a copy has to read its place first.

import ../sendqueue { Options, Point }
import ./helpers { parse, rect }
import ./wired { Wired }

const key = rect(700, 900, 8, 16)

// Returns a screen with a far picture waiting, in a log that's just above the pointer.
fn chat(options: Options) -> Wired {
  var wired = Wired(options)
  _ = wired.point_at(700, 900)
  wired.put(rect(100, 100, 1200, 700))
  wired
}

fn scroll(edit wired: Wired) {
  wired.queue.copy_rect(rect(100, 116, 1200, 768), Point { x: 100, y: 100 })
}

fn expect_key_first(edit wired: Wired) {
  wired.put(key)
  wired.carry(525)
  expect wired.shows(key) and parse(wired.stream).map(draw => draw.target()) == [key]
  _ = wired.finish()
}

test "a key at the pointer doesn't wait for a log that has scrolled and has a new line of glyphs" {
  var wired = chat(each(Options { piece_size: 16_384 }, Options { piece_size: 1400 }, Options {}))
  scroll(edit wired)
  for n in 0..each(81, 82, 150) { wired.put(rect(100 + 8 * n, 868, 8, 16)) }
  expect_key_first(edit wired)
}

test "nor for one that has scrolled many times" {
  var wired = chat(Options { piece_size: 16_384 })
  wired.queue.set_background(each(none, some(rect(1400, 100, 400, 300))))
  for _ in 0..each(8, 40) {
    scroll(edit wired)
    wired.put(rect(100, 868, 1200, 16))
  }

  expect_key_first(edit wired)
}
