import random
import ./area { Corner }

// Most are small, so that a search has to pass over many, and some span every strip.
fn random_update(edit rng: random.Rng, side: Int) -> Update {
  reach = if rng.chance(0.05) { side } else { 40 }
  width = 1 + rng.below(reach)
  height = 1 + rng.below(reach)
  left = rng.below(side - width + 1)
  top = rng.below(side - height + 1)
  area = Area.between(left, top, left + width, top + height) else panic("the side fits a screen")
  from = Corner { x: u16(rng.below(side - width + 1)), y: u16(rng.below(side - height + 1)) }
  Update { area, paint: if rng.chance(0.3) { :copy_from(from) } else { :fill(0) } }
}

test "a lineup holds and finds what a plain list does" (seed: u32) {
  side = each(300, 1100, 0xffff)
  var rng = random.new(seed), lineup = Lineup(120), plain = List<Update>()
  for _ in 0..300 {
    count = 1 + rng.below(3)
    if count <= lineup.room() and (plain.is_empty() or rng.chance(0.45)) {
      index = if rng.chance(0.5) { plain.size } else { rng.below(plain.size + 1) }
      lineup.open(index, count)
      for at in index..index + count {
        plain.insert(at, random_update(edit rng, side))
        lineup.set(at, plain[at])
      }
    } else {
      index = if rng.chance(0.5) { 0 } else { rng.below(plain.size) }
      lineup.remove(index)
      plain.remove(index)
    }

    expect lineup.updates() == plain
    wanted = random_update(edit rng, side)
    to = rng.below(plain.size + 1)
    from = rng.below(to / 2 + 1)
    expect lineup.find_drawing_on(wanted.area, from)
      == plain[from..].find_where(other => other.area.overlaps(wanted.area)).map(at => from + at)

    expect lineup.find_touching(wanted.area, from)
      == plain[from..].find_where(other => other.touches(wanted.area)).map(at => from + at)

    expect lineup.find_last_conflict(wanted, from, to)
      == plain[from..to].find_last_where(other => other.conflicts(wanted)).map(at => from + at)
  }
}
