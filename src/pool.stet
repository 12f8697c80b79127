// Fixed memory for the pixels of waiting blocks.
//
// Blocks are stored one after another, and are never freed singly. When the pool is full, the rows
// that are still wanted are packed into a spare buffer, and the two buffers change places.

import ./area { Area }
import ./lineup { Lineup }
import ./screen { Pixel, pixel_at }
import ./update { Rows, Update, draw_alike, wire_size_of }

pub type Pool { pub readonly pixels: List<Pixel>, spare: List<Pixel>, pub readonly used: Size = 0 }
  where used <= pixels.size and spare.size == pixels.size

// `max_live` is the most pixels that are ever wanted at once. The buffers are half as large again,
// so packing moves at most about two pixels for each one that's stored.
pub fn Pool.new(max_live: Size) -> Pool {
  claim result.pixels.size >= max_live + max_live / 2

  size = max_live + max_live / 2
  Pool { pixels: List.filled(size, Pixel(0)), spare: List.filled(size, Pixel(0)) }
}

pub fn Pool.clear(edit self) { @used = 0 }

// Copies a block in from `buffer`, and returns where it is now. `live` has to have every update
// whose rows are still wanted, since those may be moved to make room.
pub fn Pool.store(edit self, area: Area, rows: Rows, buffer: [Pixel], edit live: Lineup) -> Rows {
  spec before = (old live).updates()

  proved require rows.end(area) <= buffer.size
  proved require every update in before { update.rows_end() <= @used }
  proved require wire_size_of(before) + 4 * area.pixel_count() <= 4 * @pixels.size

  claim @pixels.size == old @pixels.size and result.end(area) <= @used
  claim result.is_remnant == rows.is_remnant
  claim draw_alike(
    Update { area, paint: :block(result) },
    @pixels,
    Update { area, paint: :block(rows) },
    buffer,
  )
  claim live.size == before.size and live.capacity() == (old live).capacity()
  claim wire_size_of(live.updates()) == wire_size_of(before)
  claim every at in 0..live.size {
    holds(@pixels, @used, live.updates()[at], before[at], old @pixels)
  }

  if @used + area.pixel_count() > @pixels.size { @pack(edit live) }
  spec earlier = @pixels
  spec start = @used
  stored = append(area, rows, buffer, edit @pixels, edit @used)
  prove every update in live.updates() { draw_alike(update, @pixels, update, earlier) } by {
    update.later_pixels_are_ignored(@pixels, earlier, start)
  }

  stored
}

fn Pool.pack(edit self, edit live: Lineup) {
  spec before = (old live).updates()

  proved require every update in before { update.rows_end() <= @used }
  proved require wire_size_of(before) <= 4 * @pixels.size

  claim @pixels.size == old @pixels.size and 4 * @used <= wire_size_of(before)
  claim live.size == before.size and live.capacity() == (old live).capacity()
  claim wire_size_of(live.updates()) == wire_size_of(before)
  claim every at in 0..live.size {
    holds(@pixels, @used, live.updates()[at], before[at], old @pixels)
  }

  @used = 0
  for index in 0..live.size {
    invariant live.updates()[index..] == before[index..]
    invariant wire_size_of(live.updates()) == wire_size_of(before)
    invariant 4 * @used <= wire_size_of(before[..index])
    invariant every at in 0..index {
      holds(@spare, @used, live.updates()[at], before[at], @pixels)
    }

    update = live.updates()[index]
    rows = update.rows() else continue
    spec earlier = @spare
    spec start = @used
    prove wire_size_of(before[..index + 1]) <= wire_size_of(before)
    packed = append(update.area, rows, @pixels, edit @spare, edit @used)
    prove every at in 0..index {
      draw_alike(live.updates()[at], @spare, live.updates()[at], earlier)
    } by {
      live.updates()[at].later_pixels_are_ignored(@spare, earlier, start)
    }

    live.set(index, Update { ..update, paint: :block(packed) })
  }

  swap(edit @pixels, edit @spare)
}

fn append(area: Area, rows: Rows, from: [Pixel], edit to: [Pixel], edit used: Size) -> Rows {
  proved require rows.end(area) <= from.size and used + area.pixel_count() <= to.size

  claim used == old used + area.pixel_count() and result.end(area) == used
  claim result.is_remnant == rows.is_remnant
  claim to[..old used] == (old to)[..old used]
  claim draw_alike(
    Update { area, paint: :block(result) },
    to,
    Update { area, paint: :block(rows) },
    from,
  )

  width = area.width()
  start = used
  for row in 0..area.height() {
    invariant every x: Int {
      every y: Int {
        if area.has(x, y) and y < area.top + row {
          pixel_at(to, start + area.index_of(x, y)) == pixel_at(from, rows.index_of(area, x, y))
        }
      }
    }

    to[start + row * width..][..width].copy_from(rows.row(from, row, width))
  }

  used += area.pixel_count()
  Rows { ..rows, start, stride: u16(width) }
}

// An update's rows are in the used part of a buffer, and it draws what the original did.
spec fn holds(
  buffer: [Pixel],
  used: Int,
  update: Update,
  original: Update,
  original_buffer: [Pixel],
) -> Bool {
  update.rows_end() <= used
    and update.serial == original.serial
    and update.rows()?.is_remnant == original.rows()?.is_remnant
    and draw_alike(update, buffer, original, original_buffer)
}
