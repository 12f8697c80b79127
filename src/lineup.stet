// A list of updates in fixed memory, which is quick to search by area.
//
// The updates are a run somewhere inside the slots. An insertion or a removal moves whichever side
// of the run is shorter, so it costs nothing at either end.

import ./area { Area }
import ./footprint { Footprint }
import ./update { Update }

pub type Lineup {
  slots: List<Update>,
  footprints: List<Footprint>,
  start: Size = 0,
  pub readonly size: Size = 0,
} where footprints.size == slots.size and start + size <= slots.size
  claim every at in 0..@slots.size { @footprints[at] == Footprint.of(@slots[at]) }

// It's fastest when it's at most half full.
pub fn Lineup.new(capacity: Size) -> Lineup {
  claim result.size == 0 and result.capacity() == capacity

  unused = Update.fill_of(Area.first_pixel())
  Lineup {
    slots: List.filled(capacity, unused),
    footprints: List.filled(capacity, Footprint.of(unused)),
  }
}

pub fn Lineup.updates(self) -> [Update] { @slots[@start..@start + @size] }
pub spec fn Lineup.capacity(self) -> Int { @slots.size }
pub fn Lineup.room(self) -> Size { @slots.size - @size }
pub fn Lineup.clear(edit self) { @size = 0 }

pub fn Lineup.set(edit self, index: Size, update: Update) {
  require index < @size

  claim @updates() == (old self).updates().with_item_at(index, update)
  claim @capacity() == (old self).capacity()

  @slots[@start + index] = update
  @footprints[@start + index] = Footprint.of(update)
}

// Opens `count` places before `index`, which the caller then has to set.
pub fn Lineup.open(edit self, index: Size, count: Size) {
  require index <= @size, count <= @room()

  claim @size == old @size + count and @capacity() == (old self).capacity()
  claim @updates()[..index] == (old self).updates()[..index]
  claim @updates()[index + count..] == (old self).updates()[index..]

  if @start + @size + count > @slots.size {
    middle = (@room() - count) / 2
    @move(@start, middle, @size)
    @start = middle
  }

  if index < @size - index and count <= @start {
    @move(@start, @start - count, index)
    @start -= count
  } else {
    @move(@start + index, @start + index + count, @size - index)
  }

  @size += count
}

pub fn Lineup.insert(edit self, index: Size, update: Update) {
  require index <= @size, @room() > 0

  spec before = (old self).updates()

  claim @updates() == before[..index] + [update] + before[index..]
  claim @capacity() == (old self).capacity()

  @open(index, 1)
  @set(index, update)
}

pub fn Lineup.remove(edit self, index: Size) {
  require index < @size

  claim @updates() == (old self).updates().without(index)
  claim @capacity() == (old self).capacity()

  @size -= 1
  if index < @size - index {
    @move(@start, @start + 1, index)
    @start += 1
  } else {
    @move(@start + index + 1, @start + index, @size - index)
  }
}

fn Lineup.move(edit self, from: Size, to: Size, count: Size) {
  proved require max(from, to) + count <= @slots.size

  if count == 0 { return }
  @slots.copy_items(from, to, count)
  @footprints.copy_items(from, to, count)
}

// Finds the first update from `from` on that draws on an area.
pub fn Lineup.find_drawing_on(self, area: Area, from: Size) -> Size? {
  require from <= @size

  claim if result is some(found) {
    from <= found < @size and @updates()[found].area.overlaps(area)
  }

  claim every index in from..(result else @size) { not @updates()[index].area.overlaps(area) }

  var next = from
  loop {
    invariant every passed in from..next { not @updates()[passed].area.overlaps(area) }
    decreases @size - next

    index = try @find_touching(area, next)
    if @updates()[index].area.overlaps(area) { return index }
    next = index + 1
  }
}

// Finds the first update from `from` on that draws on an area or reads it.
pub fn Lineup.find_touching(self, area: Area, from: Size) -> Size? {
  require from <= @size

  claim if result is some(found) { from <= found < @size and @updates()[found].touches(area) }
  claim every index in from..(result else @size) { not @updates()[index].touches(area) }

  prove every index in 0..@size {
    if @updates()[index].touches(area) {
      @footprints[@start + index].meets(Footprint.of_area(area))
    }
  } by {
    footprint.no_overlap_is_missed(@updates()[index], area)
  }

  wanted = Footprint.of_area(area)
  var next = from
  loop {
    invariant from <= next <= @size
    invariant every passed in from..next { not @updates()[passed].touches(area) }
    decreases @size - next

    rest = @footprints[@start + next..@start + @size]
    index = next + try footprint.find_first_meeting(rest, wanted)
    if @updates()[index].touches(area) { return index }
    next = index + 1
  }
}

// Finds the last update before `end` that may touch a footprint's areas.
pub fn Lineup.find_last_meeting(self, wanted: Footprint, end: Size) -> Size? {
  require end <= @size

  claim if result is some(found) { found < end }

  footprint.find_last_meeting(@footprints[@start..@start + end], wanted)
}

// Finds the last update in `from..to` that conflicts with the given one.
pub fn Lineup.find_last_conflict(self, update: Update, from: Size, to: Size) -> Size? {
  require from <= to <= @size

  claim if result is some(found) { from <= found < to and @updates()[found].conflicts(update) }
  claim every index in from..to {
    if @updates()[index].conflicts(update) { result is some(found) and index <= found }
  }

  prove every index in 0..@size {
    if @updates()[index].conflicts(update) {
      @footprints[@start + index].meets(Footprint.of(update))
    }
  } by {
    footprint.no_conflict_is_missed(@updates()[index], update)
  }

  wanted = Footprint.of(update)
  var end = to
  loop {
    invariant from <= end <= to
    invariant every passed in end..to { not @updates()[passed].conflicts(update) }

    rest = @footprints[@start + from..@start + end]
    index = from + try footprint.find_last_meeting(rest, wanted)
    if @updates()[index].conflicts(update) { return index }
    end = index
  }
}
