// A summary of where an update draws and reads, for ruling out most overlaps many at a time.
//
// The screen is cut into strips of 32 pixels, both across and down. A footprint has a bit for each
// strip that's touched, and strips that are 32 apart share a bit. So footprints may meet when the
// areas don't, but never the other way around.

import ./area { Area }
import ./update { Update }

const strip_shift = 5
const lanes = 32

pub data Footprint { columns: u32, rows: u32 }

pub fn Footprint.of_area(area: Area) -> Footprint {
  Footprint { columns: strips(area.left, area.right - 1), rows: strips(area.top, area.bottom - 1) }
}

pub fn Footprint.of(update: Update) -> Footprint {
  drawn = Footprint.of_area(update.area)
  if update.source() is some(source) { drawn.union(Footprint.of_area(source)) } else { drawn }
}

pub fn Footprint.union(self, other: Footprint) -> Footprint {
  Footprint { columns: @columns | other.columns, rows: @rows | other.rows }
}

pub fn Footprint.meets(self, other: Footprint) -> Bool {
  (@columns & other.columns != 0) & (@rows & other.rows != 0)
}

// Returns the bits of the strips from one pixel to another, including both.
fn strips(first: u16, last: u16) -> u32 {
  require first <= last

  more = (last >> strip_shift) - (first >> strip_shift)
  if more >= 31 { return 0xffff_ffff }
  run = ((u64(2) << more) - 1) << ((first >> strip_shift) & 31)
  u32.wrap(run | (run >> 32))
}

pub simd fn find_first_meeting(footprints: [Footprint], wanted: Footprint) -> Size? {
  claim if result is some(found) { found < footprints.size }
  claim every at in 0..(result else footprints.size) { not footprints[at].meets(wanted) }

  var at: Size = 0
  while at + lanes <= footprints.size and not any_meets(footprints[at..at + lanes], wanted) {
    at += lanes
  }

  at + try footprints[at..].find_where(footprint => footprint.meets(wanted))
}

pub simd fn find_last_meeting(footprints: [Footprint], wanted: Footprint) -> Size? {
  claim if result is some(found) { found < footprints.size }
  claim every at in 0..footprints.size {
    if footprints[at].meets(wanted) { result is some(found) and at <= found }
  }

  var end = footprints.size
  while end >= lanes and not any_meets(footprints[end - lanes..end], wanted) { end -= lanes }

  footprints[..end].find_last_where(footprint => footprint.meets(wanted))
}

inline fn any_meets(group: [Footprint], wanted: Footprint) -> Bool {
  require group.size == lanes

  claim result or every k in 0..lanes { not group[k].meets(wanted) }

  var found: u32 = 0
  for k in 0..lanes {
    found |= min(group[k].columns & wanted.columns, group[k].rows & wanted.rows)
  }

  found != 0
}

// The rest of this file proves that footprints meet whenever their areas do.

fn has_strip(mask: u32, pixel: u16) -> Bool { (mask >> ((pixel >> strip_shift) & 31)) & 1 == 1 }

proof fn a_range_has_its_strips(first: u16, last: u16, pixel: u16) {
  require first <= pixel <= last

  claim has_strip(strips(first, last), pixel) by bits
}

proof fn ranges_that_overlap_share_a_strip(
  first: u16,
  last: u16,
  other_first: u16,
  other_last: u16,
) {
  require first <= last, other_first <= other_last, first <= other_last, other_first <= last

  claim strips(first, last) & strips(other_first, other_last) != 0

  shared = max(first, other_first)

  // Both ranges have that pixel, so both masks have its strip.
  a_range_has_its_strips(first, last, shared)
  a_range_has_its_strips(other_first, other_last, shared)
}

proof fn areas_that_overlap_meet(a: Area, b: Area) {
  claim if a.overlaps(b) { Footprint.of_area(a).meets(Footprint.of_area(b)) }

  if a.overlaps(b) {
    ranges_that_overlap_share_a_strip(a.left, a.right - 1, b.left, b.right - 1)
    ranges_that_overlap_share_a_strip(a.top, a.bottom - 1, b.top, b.bottom - 1)
  }
}

proof fn a_union_meets_what_its_parts_do(a: Footprint, b: Footprint, other: Footprint) {
  claim if a.meets(other) or b.meets(other) { a.union(b).meets(other) } by bits
}

pub proof fn no_overlap_is_missed(update: Update, area: Area) {
  claim if update.area.overlaps(area) or update.reads(area) {
    Footprint.of(update).meets(Footprint.of_area(area))
  }

  areas_that_overlap_meet(update.area, area)
  if update.source() is some(source) { areas_that_overlap_meet(source, area) }
}

pub proof fn no_conflict_is_missed(a: Update, b: Update) {
  claim if a.conflicts(b) { Footprint.of(a).meets(Footprint.of(b)) }

  no_overlap_is_missed(a, b.area)
  if b.source() is some(source) {
    no_overlap_is_missed(a, source)
    a_union_meets_what_its_parts_do(
      Footprint.of_area(b.area),
      Footprint.of_area(source),
      Footprint.of(a),
    )
  }
}
