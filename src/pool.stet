// Fixed memory for the pixels of waiting blocks.
//
// Blocks are stored one after another, and are never freed singly. When the pool is full, the rows
// that are still wanted are packed into a spare buffer, and the two buffers change places.

import ./area { Area }
import ./lineup { Lineup }
import ./screen { Pixel }
import ./update { Rows, Update, wire_size_of }

pub type Pool { pub readonly pixels: List<Pixel>, spare: List<Pixel>, used: Size = 0 }

// `max_live` is the most pixels that are ever wanted at once. The buffers are half as large again,
// so packing moves at most about two pixels for each one that's stored.
pub fn Pool.new(max_live: Size) -> Pool {
  size = max_live + max_live / 2
  Pool { pixels: List.filled(size, Pixel(0)), spare: List.filled(size, Pixel(0)) }
}

pub fn Pool.clear(edit self) { @used = 0 }

// Copies a block in from `buffer`, and returns where it is now. `live` has to have every update
// whose rows are still wanted, since those may be moved to make room.
pub fn Pool.store(edit self, area: Area, rows: Rows, buffer: [Pixel], edit live: Lineup) -> Rows {
  claim live.size == old live.size and live.capacity() == (old live).capacity()
  claim wire_size_of(live.updates()) == wire_size_of((old live).updates())

  if @used + area.pixel_count() > @pixels.size { @pack(edit live) }
  append(area, rows, buffer, edit @pixels, edit @used)
}

fn Pool.pack(edit self, edit live: Lineup) {
  @used = 0
  for index in 0..live.size {
    update = live.updates()[index]
    rows = update.rows() else continue
    packed = append(update.area, rows, @pixels, edit @spare, edit @used)
    live.set(index, Update { ..update, paint: :block(packed) })
  }

  swap(edit @pixels, edit @spare)
}

fn append(area: Area, rows: Rows, from: [Pixel], edit to: [Pixel], edit used: Size) -> Rows {
  width = area.width()
  start = used
  for row in 0..area.height() {
    to[start + row * width..][..width].copy_from(rows.row(from, row, width))
  }

  used += area.pixel_count()
  Rows { start, stride: u16(width) }
}
