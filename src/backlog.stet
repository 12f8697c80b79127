// The updates that haven't begun sending, in an order that gives the right picture, and the refresh
// that they're drawn over.

import ./area { Area }
import ./cover { Freed, find_covered }
import ./hold { Hold }
import ./lineup { Lineup }
import ./pick { Pick, can_go_first, can_go_on, can_send }
import ./picture { picture }
import ./pool { Pool }
import ./refresh { Refresh }
import ./region { Region }
import ./screen { Pixel }
import ./unseen { is_unseen }
import ./update {
  Origin, Update, are_independent, draw_alike, origin, pixel_bytes_of, present, wire_size_of,
}
import ./wire

// A limit on a backlog's updates or bytes. Memory is taken for all of it at once, so the top of the
// range is already terabytes. It's there so that no size that's worked out from it can overflow.
pub type Limit = Int where 0 <= it <= 1 << 40

pub type Backlog {
  pub readonly max_updates: Limit,
  pub readonly max_bytes: Limit,
  pub readonly lineup: Lineup,

  // What the updates would take on the wire if each went whole, which is what `max_bytes` limits.
  pub readonly bytes: Size = 0,

  // What they really take, with a header for each piece.
  pub readonly bytes_in_pieces: Size = 0,
  pub readonly pool: Pool,

  // The limits don't count this. No copy reads from a tile that's waiting.
  pub readonly refresh: Refresh,

  // Scratch space for `trim`.
  obsolete: Region,
  unread: Region,
}
  claim @pool.pixels.size >= @max_bytes / wire.pixel_size
  claim every update in @lineup.updates() {
    update.is_on(@refresh.screen) and update.rows_end() <= @pool.used
  }
  claim every update in @lineup.updates() { @refresh.allows(update) }
  claim @bytes == wire_size_of(@lineup.updates())
  claim @bytes_in_pieces == @refresh.grid.size_of_all(@lineup.updates())

  // Trimming can pass the limits by adding headers, but it never adds pixels.
  claim pixel_bytes_of(@lineup.updates()) <= @max_bytes
  claim @lineup.capacity() == 2 * @max_updates + 4

pub fn Backlog.new(max_updates: Limit, max_bytes: Limit, take refresh: Refresh) -> Backlog {
  Backlog {
    max_updates,
    max_bytes,

    // There are spare places, since trimming may split some updates before it drops others.
    lineup: Lineup(2 * max_updates + 4),
    pool: Pool(max_bytes / wire.pixel_size),
    refresh,
    obsolete: Region(),
    unread: Region(),
  }
}

pub fn Backlog.is_empty(self) -> Bool { @lineup.size == 0 }

pub fn Backlog.is_over_half_full(self) -> Bool {
  not @is_empty() and (2 * @lineup.size > @max_updates or 2 * @bytes > @max_bytes)
}

pub spec fn Backlog.is_within_limits(self) -> Bool {
  @lineup.size <= @max_updates and @bytes <= @max_bytes
}

// Says what sending all of the updates would do to one pixel. It's never `stored`.
pub spec fn Backlog.effect(self, x: Int, y: Int) -> Origin {
  picture(@lineup.updates(), x, y).resolved(@pool.pixels)
}

// Replaces all of the updates by a refresh.
pub fn Backlog.start_refresh(edit self) {
  @lineup.clear()
  @bytes = 0
  @bytes_in_pieces = 0
  @pool.clear()
  @refresh.start()
}

// Takes the tiles that are wholly inside an area out of the refresh.
pub fn Backlog.drop_tiles_inside(edit self, area: Area) {
  proved require @refresh.screen.contains(area)

  @refresh.drop_tiles_inside(area)
}

pub fn Backlog.remove_tile(edit self, tile: Size) {
  proved require tile < @refresh.is_waiting.size and @refresh.is_waiting[tile]

  @refresh.remove(tile)
}

// Adds an update, and trims those that it covers. If it's a block, its rows are copied from
// `buffer`. Returns false if the backlog would be too large, and then the caller has to refresh it.
pub fn Backlog.add(edit self, update: Update, buffer: [Pixel], hold: Hold) -> Bool {
  proved require update.is_on(@refresh.screen) and update.rows_end() <= buffer.size
  proved require @refresh.allows(update)

  // It has the effect of the old backlog, followed by the update.
  claim if result {
    every x: Int {
      every y: Int {
        @effect(x, y) == match origin(update, x, y) {
          :before(from_x, from_y) => (old self).effect(from_x, from_y)
          else => origin(update, x, y).resolved(buffer)
        }
      }
    }
  }

  // Unless a copy reads from its area, the only others left that draw there are the copies that an
  // overdue area is waiting for.
  claim if result and is_unread(update.area, (old @lineup).updates()) and not update.is_scroll() {
    every later in 0..@lineup.size {
      every earlier in 0..later {
        if @lineup.updates()[earlier].area.overlaps(update.area)
            and @lineup.updates()[later].area.overlaps(update.area) {
          @lineup.updates()[earlier].paint is :copy_from(_)
            and hold.overdue is not none
            and hold.keeps_overdue(@lineup.updates()[earlier])
        }
      }
    }
  }

  // Not even those are left under a key, so it has nothing to wait for. A larger fill or block only
  // leaves those that it wholly covers.
  claim if result
      and is_unread(update.area, (old @lineup).updates())
      and update.paint is not :copy_from(_) {
    every later in 0..@lineup.size {
      every earlier in 0..later {
        if @lineup.updates()[earlier].area.overlaps(update.area)
            and @lineup.updates()[later].area.overlaps(update.area) {
          update.area.contains(@lineup.updates()[earlier].area)
            and (@refresh.is_waiting.size == 1
              or wire.size_with_pixels(update.area) > @refresh.grid.max_size)
        }
      }
    }
  }

  claim if result {
    @is_within_limits()
  } else {
    @lineup.size >= @max_updates or @bytes + update.wire_size() > @max_bytes
  }

  inherited = @trim(update, hold) else return false
  if @lineup.size >= @max_updates or @bytes + update.wire_size() > @max_bytes { return false }

  // Starting the pool over keeps a queue that isn't busy in the processor's cache.
  if @is_empty() { @pool.clear() }
  spec trimmed = @lineup.updates()
  var stored = update
  if update.paint is :block(rows) {
    stored.paint = :block(@pool.store(update.area, rows, buffer, edit @lineup))
  }

  spec moved = @lineup.updates()
  prove draw_alike(stored, @pool.pixels, update, buffer)
  prove every x: Int {
    every y: Int {
      picture(moved, x, y).resolved(@pool.pixels)
        == picture(trimmed, x, y).resolved(old @pool.pixels)
    }
  } by {
    picture.moving_rows_keeps_the_picture(moved, @pool.pixels, trimmed, old @pool.pixels, x, y)
  }

  proof @refresh.grid.same_shapes_take_the_same(moved, trimmed)
  index = @place_for(stored, inherited)
  @insert(index, stored)
  prove every x: Int {
    every y: Int {
      picture(@lineup.updates(), x, y) == picture(moved + [stored], x, y)
    }
  } by {
    picture.inserting_keeps_the_picture(moved, index, stored, x, y)
  }

  true
}

// Drops all that's queued on an area whose tiles are waiting. Returns false if the slices around it
// make the backlog too large, and then the caller has to refresh it.
pub fn Backlog.leave_to_refresh(edit self, area: Area) -> Bool {
  proved require every x: Int {
    every y: Int {
      if area.has(x, y) { @refresh.has(x, y) }
    }
  }

  claim if result {
    @is_within_limits() and every x: Int {
      every y: Int {
        @effect(x, y) == if area.has(x, y) { Origin.before(x, y) } else { (old self).effect(x, y) }
      }
    }
  }

  // No copy reads from there, so a trim clears it.
  prove every update in @lineup.updates() { not update.reads(area) } by {
    if update.source() is some(source) and source.overlap_with(area) is some(both) {
      prove @refresh.has(both.left, both.top) == false or not source.has(both.left, both.top)
    }
  }

  _ = @trim(Update.fill_of(area), Hold {}) else return false
  prove every x: Int {
    every y: Int {
      if area.has(x, y) { picture(@lineup.updates(), x, y) == Origin.before(x, y) }
    }
  } by {
    if area.has(x, y) { picture.an_undrawn_pixel_stays(@lineup.updates(), x, y) }
  }

  @lineup.size <= @max_updates and @bytes <= @max_bytes
}

fn Backlog.insert(edit self, index: Size, update: Update) {
  spec before = (old @lineup).updates()

  proved require index <= before.size < @max_updates and @bytes + update.wire_size() <= @max_bytes
  proved require update.is_on(@refresh.screen) and update.rows_end() <= @pool.used
  proved require @refresh.allows(update)

  claim @lineup.updates() == before[..index] + [update] + before[index..] and @is_within_limits()

  proof @refresh.grid.headers_are_bounded(before)
  @lineup.insert(index, update)
  @bytes += update.wire_size()
  @bytes_in_pieces += @refresh.grid.size_of(update)
}

// Takes out what's to be sent. A block's rows stay in the pool until the next `add`.
pub fn Backlog.remove(edit self, pick: Pick) -> Update {
  require pick.index < @lineup.size

  spec picked = (old @lineup).updates()[pick.index]

  proved require can_send(@lineup, @refresh.grid, pick) and can_go_on(@lineup, @refresh.grid)

  claim is_taken_from(result, old self, self)
  claim result.area == pick.area and can_go_on(@lineup, @refresh.grid)
  claim result.paint is not :block(_) or result.wire_size() <= @refresh.grid.max_size
  claim if pick.area == picked.area {
    @lineup.updates() == (old @lineup).updates().without(pick.index) and @bytes <= old @bytes
  }

  is_piece = @refresh.grid.cuts(@lineup.updates()[pick.index])
  if is_piece { @remove_piece(pick) } else { @remove_whole(pick.index) }
}

// Leaves the rest of a block in its place, as slices.
fn Backlog.remove_piece(edit self, pick: Pick) -> Update {
  require pick.index < @lineup.size

  spec before = (old @lineup).updates()

  proved require can_send(@lineup, @refresh.grid, pick) and can_go_on(@lineup, @refresh.grid)
  proved require @refresh.grid.cuts(before[pick.index])

  claim is_taken_from(result, old self, self)
  claim result.area == pick.area and can_go_on(@lineup, @refresh.grid)
  claim result.wire_size() <= @refresh.grid.max_size
  claim if pick.area == before[pick.index].area {
    @lineup.updates() == before.without(pick.index) and @bytes <= old @bytes
  }

  block = @lineup.updates()[pick.index]
  piece = block.part(pick.area)
  slices = block.without(pick.area, is_remnant: true)
  proof {
    @refresh.grid.a_piece_fits(pick.area, block.area)
    @refresh.grid.a_block_adds_up(block, pick.area, slices)
  }

  proof pick.leaves_room(@lineup, @refresh.grid, slices)
  _ = @replace(pick.index, slices) else panic("a pick has room for its slices")
  prove @bytes_in_pieces == old @bytes_in_pieces - piece.wire_size()
  prove every x: Int {
    every y: Int {
      picture(before, x, y) == match picture(@lineup.updates(), x, y) {
        :before(from_x, from_y) => origin(piece, from_x, from_y)
        else => picture(@lineup.updates(), x, y)
      }
    }
  } by {
    picture.a_piece_can_go_first(before, pick.index, piece, slices, x, y)
    prove [piece] + before[..pick.index] + present(slices) + before[pick.index + 1..]
      == [piece] + @lineup.updates()
    picture.drawing_in_two_parts([piece], @lineup.updates(), x, y)
  }

  piece
}

fn Backlog.remove_whole(edit self, index: Size) -> Update {
  require index < @lineup.size
  proved require can_go_first(@lineup.updates(), index)
  proved require not @refresh.grid.cuts(@lineup.updates()[index])

  claim is_taken_from(result, old self, self)
  claim result == (old @lineup).updates()[index]
  claim @lineup.updates() == (old @lineup).updates().without(index)
  claim @bytes == old @bytes - result.wire_size()

  update = @lineup.updates()[index]
  @lineup.remove(index)
  @bytes -= update.wire_size()
  @bytes_in_pieces -= update.wire_size()
  spec before = (old @lineup).updates()
  prove every x: Int {
    every y: Int {
      picture(before, x, y) == match picture(@lineup.updates(), x, y) {
        :before(from_x, from_y) => origin(update, from_x, from_y)
        else => picture(@lineup.updates(), x, y)
      }
    }
  } by {
    picture.going_first_keeps_the_picture(before, index, x, y)
    prove [update] + before[..index] + before[index + 1..] == [update] + @lineup.updates()
    picture.drawing_in_two_parts([update], @lineup.updates(), x, y)
  }

  update
}

// Returns the first place from `wanted` on where a new update gives the same picture as at the
// back.
fn Backlog.place_for(self, update: Update, wanted: Size) -> Size {
  require wanted <= @lineup.size

  claim wanted <= result <= @lineup.size
  claim every index in result..@lineup.size { not @lineup.updates()[index].conflicts(update) }

  if @lineup.find_last_conflict(update, wanted, @lineup.size) is some(last) {
    last + 1
  } else {
    wanted
  }
}

// Cuts away what `newer` will paint over, unless a copy reads it first. A copy only needs the
// updates ahead of it, so this goes from the back to the front. Each copy that's left on the
// way protects its source, but only as far back as the update that last draws there. What a trimmed
// copy protected elsewhere is then released.
//
// Returns the place of the oldest update that was dropped, or the back if none was. `newer` should
// inherit it, since its area has been out of date for that long. Returns none if it runs out of
// places.
fn Backlog.trim(edit self, newer: Update, hold: Hold) -> Size? {
  spec before = (old @lineup).updates()
  spec is_unprotected = is_unread(newer.area, before) and not newer.is_scroll()

  claim if result is not none and is_unprotected {
    is_cleared(newer, @lineup.updates(), 0, hold, @refresh)
  }

  claim if result is some(place) { place <= @lineup.size } else { @lineup.size > 2 * @max_updates }
  claim if result is not none {
    every x: Int {
      every y: Int {
        newer.hides(x, y) or picture(@lineup.updates(), x, y) == picture(before, x, y)
      }
    }
  }

  @obsolete.reset(newer.area)
  if newer.source() is some(source) { @obsolete.remove(source) }

  // What conflicts with a fill is what draws on its area or reads it.
  cover = Update.fill_of(newer.area)

  // Places are counted from the back, where cuts that are nearer the front don't move them.
  var end = @lineup.size, behind_place: Size = 0, freed = Freed {}, behind_freed: Size = 0
  while @lineup.find_last_conflict(cover, 0, end) is some(index) {
    invariant behind_freed <= @lineup.size - end and behind_place <= @lineup.size - end
    invariant @obsolete.is_inside(newer.area)
    invariant is_unseen(@obsolete, @lineup.updates()[end..], newer)
    invariant if is_unprotected {
      @obsolete.areas() == [newer.area]
        and is_unread(newer.area, @lineup.updates())
        and is_cleared(newer, @lineup.updates(), end, hold, @refresh)
    }

    // So a cut only ever changes pixels that `newer` hides.
    invariant every x: Int {
      every y: Int {
        newer.hides(x, y) or picture(@lineup.updates(), x, y) == picture(before, x, y)
      }
    }

    decreases end

    spec uncut = @lineup.updates()
    proof unseen.past_updates_that_dont_read_it(@obsolete, uncut, index + 1, end, newer)
    older = @lineup.updates()[index]
    is_left_whole = not older.area.overlaps(newer.area)
      or hold.keeps_overdue_under(older, newer, @refresh)
      or hold.keeps_under_scroll(older, newer)

    // What's freed inside `newer`'s area is cut by this loop.
    if freed.bounds is none { behind_freed = @lineup.size - index - 1 }
    if not is_left_whole { freed.add(older, @obsolete, newer.area) }
    slices_end: Size = if is_left_whole { index + 1 } else { try @cut_out_obsolete(index) }
    proof unseen.changes_dont_show(
      @obsolete,
      uncut,
      index + 1,
      @lineup.updates(),
      slices_end,
      newer,
    )
    if slices_end == index { behind_place = @lineup.size - index }
    for at in reverse index..slices_end {
      invariant if is_unprotected { @obsolete.areas() == [newer.area] }

      // Nothing that's drawn in the region ahead of this slice would be seen.
      invariant is_unseen(@obsolete, @lineup.updates()[at..], newer)

      slice = @lineup.updates()[at]
      spec behind = @obsolete
      if slice.area.overlap_with(newer.area) is some(covered) { @obsolete.add(covered) }
      if slice.source() is some(source) { @obsolete.remove(source) }
      proof unseen.past_one_more(@obsolete, behind, @lineup.updates(), at, newer)
    }

    end = index
  }

  @release(edit freed, @lineup.size - behind_freed, newer, hold, @lineup.size - behind_place)
}

// Cuts away the covered pixels that were only kept for the lost parts of copies, from the updates
// before `start`. That may cut more copies, which frees more.
//
// Returns where `place` has moved to, or none if it runs out of places.
fn Backlog.release(
  edit self,
  edit freed: Freed,
  start: Size,
  newer: Update,
  hold: Hold,
  place: Size,
) -> Size? {
  spec before = (old @lineup).updates()

  proved require start <= before.size and place <= before.size

  claim if result is some(at) { at <= @lineup.size } else { @lineup.size > 2 * @max_updates }
  claim if result is not none and is_cleared(newer, before, 0, hold, @refresh) {
    is_cleared(newer, @lineup.updates(), 0, hold, @refresh)
  }

  claim if result is not none {
    every x: Int {
      every y: Int {
        newer.hides(x, y) or picture(@lineup.updates(), x, y) == picture(before, x, y)
      }
    }
  }

  var end = start, moved = place
  while freed.bounds is some(bounds)
      and @lineup.find_last_meeting(freed.footprint, end) is some(index) {
    invariant end <= @lineup.size and moved <= @lineup.size
    invariant if is_cleared(newer, before, 0, hold, @refresh) {
      is_cleared(newer, @lineup.updates(), 0, hold, @refresh)
    }

    invariant every x: Int {
      every y: Int {
        newer.hides(x, y) or picture(@lineup.updates(), x, y) == picture(before, x, y)
      }
    }

    decreases end

    end = index
    older = @lineup.updates()[index]
    part = older.area.overlap_with(bounds) else continue
    if hold.keeps_overdue(older) { continue }
    find_covered(
      @lineup,
      index,
      part,
      newer,
      hold.keeps_under_scroll(older, newer),
      edit @obsolete,
      edit @unread,
    )
    freed.add(older, @obsolete)
    spec uncut = @lineup.updates()
    slices_end = try @cut_out_obsolete(index)
    proof unseen.changes_dont_show(
      @obsolete,
      uncut,
      index + 1,
      @lineup.updates(),
      slices_end,
      newer,
    )
    if index < moved { moved = moved + slices_end - index - 1 }
  }

  moved
}

// Replaces one update by its slices that aren't obsolete. Returns the index that follows them, or
// none if it runs out of places.
fn Backlog.cut_out_obsolete(edit self, index: Size) -> Size? {
  spec before = (old @lineup).updates()

  proved require index < before.size

  claim if result is some(end) {
    is_split(before, index, end - index, @lineup.updates())
      and every hole in @obsolete.areas() { is_undrawn(hole, @lineup.updates(), index, end) }
  } else {
    @lineup.size > 2 * @max_updates
  }

  claim if result is some(end) {
    every x: Int {
      every y: Int {
        @obsolete.has(x, y)
          or picture(@lineup.updates()[..end], x, y) == picture(before[..index + 1], x, y)
      }
    }
  }

  var end: Size = index + 1
  for number in 0..@obsolete.areas().size {
    invariant is_split(before, index, end - index, @lineup.updates())
    invariant every done in 0..number {
      is_undrawn(@obsolete.areas()[done], @lineup.updates(), index, end)
    }

    invariant every x: Int {
      every y: Int {
        @obsolete.has(x, y)
          or picture(@lineup.updates()[..end], x, y) == picture(before[..index + 1], x, y)
      }
    }

    hole = @obsolete.areas()[number]
    for at in reverse index..end {
      invariant at <= end and is_split(before, index, end - index, @lineup.updates())
      invariant every done in 0..number {
        is_undrawn(@obsolete.areas()[done], @lineup.updates(), index, end)
      }

      invariant is_undrawn(hole, @lineup.updates(), at, end)
      invariant every x: Int {
        every y: Int {
          @obsolete.has(x, y)
            or picture(@lineup.updates()[..end], x, y) == picture(before[..index + 1], x, y)
        }
      }

      if not @lineup.updates()[at].area.overlaps(hole) { continue }
      count = try @cut(at, hole, proof_only(end))
      end = end + count - 1
    }
  }

  end
}

// Cuts a hole in one update. Returns the count of its slices, or none if there are too few places.
// The claims are about the updates before `end`.
fn Backlog.cut(edit self, index: Size, hole: Area, end: ProofOnly<Size>) -> Size? {
  spec before = (old @lineup).updates()

  proved require index < end <= before.size
  proved require every later in index + 1..end { not before[later].reads(before[index].area) }

  claim if result is some(count) {
    is_split(before, index, count, @lineup.updates())
      and is_undrawn(hole, @lineup.updates(), index, index + count)
  } else {
    @lineup.size > 2 * @max_updates
  }

  claim if result is some(count) {
    every x: Int {
      every y: Int {
        hole.has(x, y)
          or picture(@lineup.updates()[..end + count - 1], x, y) == picture(before[..end], x, y)
      }
    }
  }

  slices = @lineup.updates()[index].without(hole)
  count = try @replace(index, slices)
  prove every x: Int {
    every y: Int {
      hole.has(x, y)
        or picture(@lineup.updates()[..end + count - 1], x, y) == picture(before[..end], x, y)
    }
  } by {
    picture.cutting_keeps_the_picture(before[..end], index, slices, hole, x, y)
    prove @lineup.updates()[..end + count - 1]
      == before[..end][..index] + present(slices) + before[..end][index + 1..]
  }

  count
}

// Puts slices in an update's place. Returns their count, or none if there are too few places.
fn Backlog.replace(edit self, index: Size, slices: [Update?; 4]) -> Size? {
  spec before = (old @lineup).updates()

  proved require index < before.size
  proved require every slice in present(slices) { slice.is_part_of(before[index]) }
  proved require pixel_bytes_of(present(slices)) <= pixel_bytes_of([before[index]])

  claim if result is some(count) {
    count == present(slices).size
      and @bytes == old @bytes - before[index].wire_size() + wire_size_of(present(slices))
      and @bytes_in_pieces
        == old @bytes_in_pieces
          - @refresh.grid.size_of(before[index])
          + @refresh.grid.size_of_all(present(slices))
      and @lineup.updates() == before[..index] + present(slices) + before[index + 1..]
  } else {
    @lineup.size > 2 * @max_updates and present(slices).size - 1 > (old @lineup).room()
  }

  count = slices.count(slice => slice is not none)
  if count - 1 > @lineup.room() { return none }
  proof @refresh.grid.headers_are_bounded(before)
  @bytes -= @lineup.updates()[index].wire_size()
  @bytes_in_pieces -= @refresh.grid.size_of(@lineup.updates()[index])
  if count == 0 { @lineup.remove(index) } else if count > 1 { @lineup.open(index, count - 1) }
  var at = index
  for done, slice in slices {
    invariant at == index + present(slices[..done]).size
    invariant @lineup.size == before.size + count - 1
      and @lineup.capacity() == (old @lineup).capacity()
    invariant @lineup.updates()[..at] == before[..index] + present(slices[..done])
    invariant @lineup.updates()[index + count..] == before[index + 1..]
    invariant @bytes
      == old @bytes - before[index].wire_size() + wire_size_of(present(slices[..done]))
    invariant @bytes_in_pieces
      == old @bytes_in_pieces
        - @refresh.grid.size_of(before[index])
        + @refresh.grid.size_of_all(present(slices[..done]))

    update = slice else continue
    @lineup.set(at, update)
    @bytes += update.wire_size()
    @bytes_in_pieces += @refresh.grid.size_of(update)
    at += 1
  }

  prove @lineup.updates() == before[..index] + present(slices) + before[index + 1..]
  prove wire_size_of(before)
    == wire_size_of(before[..index]) + before[index].wire_size() + wire_size_of(before[index + 1..])
  prove @refresh.grid.size_of_all(before)
    == @refresh.grid.size_of_all(before[..index])
      + @refresh.grid.size_of(before[index])
      + @refresh.grid.size_of_all(before[index + 1..])
  count
}

pub proof fn Backlog.waiting_tiles_stay_in_place(self) {
  claim every x: Int {
    every y: Int {
      if @effect(x, y) is :before(from_x, from_y) and @refresh.has(from_x, from_y) {
        from_x == x and from_y == y
      }
    }
  } by {
    picture.waiting_tiles_stay_in_place(@lineup.updates(), @refresh, x, y)
  }
}

// Sending an update and then the rest has the effect that the whole backlog had, and takes the
// bytes that it would have.
pub spec fn is_taken_from(update: Update, whole: Backlog, rest: Backlog) -> Bool {
  update.is_on(rest.refresh.screen)
    and update.rows_end() <= rest.pool.pixels.size
    and rest.refresh.allows(update)
    and rest.bytes_in_pieces == whole.bytes_in_pieces - update.wire_size()
    and every x: Int {
      every y: Int {
        whole.effect(x, y) == match rest.effect(x, y) {
          :before(from_x, from_y) => origin(update, from_x, from_y).resolved(rest.pool.pixels)
          else => rest.effect(x, y)
        }
      }
    }
}

// One update has been replaced by `count` parts of it, and the others are as they were.
spec fn is_split(before: [Update], index: Int, count: Int, after: [Update]) -> Bool {
  0 <= index < before.size
    and count >= 0
    and after.size == before.size + count - 1
    and after[..index] == before[..index]
    and after[index + count..] == before[index + 1..]
    and (every at in index..index + count { after[at].is_part_of(before[index]) })
    and are_independent(after, index, index + count)
}

spec fn is_unread(area: Area, updates: [Update]) -> Bool {
  every update in updates { not update.reads(area) }
}

// From `from` on, no update draws under `newer`, but for copies that have to be kept.
spec fn is_cleared(
  newer: Update,
  updates: [Update],
  from: Int,
  hold: Hold,
  refresh: Refresh,
) -> Bool {
  0 <= from and every at in from..updates.size {
    if updates[at].area.overlaps(newer.area) {
      hold.keeps_overdue_under(updates[at], newer, refresh)
    }
  }
}

// None of the updates in `from..to` draws on the area.
spec fn is_undrawn(area: Area, updates: [Update], from: Int, to: Int) -> Bool {
  0 <= from and to <= updates.size and every at in from..to { not updates[at].area.overlaps(area) }
}
