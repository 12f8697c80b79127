fn areas_within(width: Int, height: Int) -> List<Area> {
  var areas = List<Area>()
  for left in 0..width {
    for top in 0..height {
      for right in left + 1..=width {
        for bottom in top + 1..=height {
          if Area.between(left, top, right, bottom) is some(area) { areas.push(area) }
        }
      }
    }
  }

  areas
}

fn draw(edit screen: Screen, update: Update, pool: [Pixel]) {
  match update.paint {
    :fill(color) => screen.fill(update.area, color)
    :block(rows) => screen.put(update.area, pool[rows.start..], rows.stride)
    :copy_from(from) => screen.copy_area(from, update.area)
  }
}

test "an update's slices draw what it does, around every hole and for a copy in every direction" {
  paint = each(
    Paint.fill(99),
    :block(Rows { start: 3, stride: 7 }),
    :copy_from(Corner { x: u16(each(0..=4)), y: u16(each(0..=4)) }),
  )

  update = Update { area: Area { left: 2, top: 2, right: 6, bottom: 6 }, paint }
  pool = List.filled_by(64, i => u32(100 + i))
  var before = Screen(8, 8)
  before.put(before.area(), List.filled_by(64, i => u32(i)), 8)
  for hole in areas_within(7, 7) {
    var whole = copy before, cut = copy before
    draw(edit whole, update, pool)
    whole.put(hole, before.pixels[Int(hole.top) * 8 + hole.left..], 8)
    for slice in update.without(hole) {
      if slice is some(part) { draw(edit cut, part, pool) }
    }

    expect cut.pixels == whole.pixels
  }
}
