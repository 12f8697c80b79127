import random
import ../tests/plain { random_rect }

fn random_area(edit rng: random.Rng) -> Area {
  rect = random_rect(edit rng, 11, 7)
  Area.between(rect.x, rect.y, rect.x + rect.width, rect.y + rect.height)
    else panic("a random rectangle is on the screen")
}

test "a refresh holds, drops and finds what a plain list of tiles does" (seed: u32) {
  screen = Area { left: 0, top: 0, right: 11, bottom: 7 }
  grid = Grid(screen, each(17, 37, 77, 1000))
  var rng = random.new(seed), refresh = Refresh(screen, grid), plain = List<Area>()
  for step in 0..30 {
    if step % 10 == 1 {
      refresh.start()
      plain = List.filled_by(refresh.is_waiting.size, tile => refresh.area_of(tile))
      expect refresh.bytes == grid.size_in_pieces(screen)
    }

    cover = random_area(edit rng)
    refresh.drop_tiles_inside(cover)
    plain.retain(tile => not cover.contains(tile))
    expect refresh.bytes == plain.sum(tile => 13 + 4 * tile.pixel_count())
    wanted = random_area(edit rng)
    expect refresh.find_in(wanted).map(tile => refresh.area_of(tile))
      == plain.first_where(tile => tile.overlaps(wanted))
  }
}
