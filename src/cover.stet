// Finds the covered pixels that no copy needs any more, once a trim has cut some copies.

import ./area { Area }
import ./footprint { Footprint }
import ./lineup { Lineup }
import ./region { Region }
import ./unseen { is_unseen, is_untouched }
import ./update { Update }

// What the lost parts of copies would have read. It only says where to look, so it may take in more
// than that, and its size doesn't depend on how many there are.
pub data Freed { bounds: Area? = none, footprint: Footprint = Footprint { columns: 0, rows: 0 } }

// Adds what an update reads in order to draw on a region, unless that's all inside `ignored`.
pub fn Freed.add(edit self, update: Update, lost: Region, ignored: Area? = none) {
  for hole in lost.areas() {
    source = update.source_for(hole) else continue
    if ignored is some(area) and area.contains(source) { continue }
    @bounds = source.around(@bounds)
    @footprint = @footprint.union(Footprint.of_area(source))
  }
}

// Sets `covered` to the pixels in `part` of the update at `index` that are painted over before any
// copy has read them. `newer` counts as the last update, and `unread` is scratch space. If `newer`
// is a scroll that keeps the update, so does each scroll on the way.
pub fn find_covered(
  waiting: Lineup,
  index: Size,
  part: Area,
  newer: Update,
  is_kept_under_scrolls: Bool,
  edit covered: Region,
  edit unread: Region,
) {
  require index < waiting.size

  spec later = waiting.updates()[index + 1..]

  claim is_unseen(covered, later, newer)

  covered.clear()
  unread.reset(part)
  var next = index + 1
  while not unread.areas().is_empty() and waiting.find_touching(part, next) is some(at) {
    invariant index < next <= waiting.size and unread.is_inside(part)

    // What's covered so far never shows, and what's unread hasn't been touched yet.
    invariant is_unseen(covered, later, newer)
    invariant every x: Int {
      every y: Int {
        if unread.has(x, y) { is_untouched(later[..next - index - 1], x, y) }
      }
    }

    decreases waiting.size - next

    spec covered_so_far = covered
    pass(waiting.updates()[at], is_kept_under_scrolls, edit covered, edit unread)
    proof unseen.past_what_hides_it(covered, covered_so_far, later, at - index - 1, newer)
    next = at + 1
  }

  spec was_covered = covered
  pass(newer, is_kept_under_scrolls, edit covered, edit unread)
  proof unseen.past_what_hides_it(covered, was_covered, later, later.size, newer)

  // Several holes would leave seams between the slices, and each copy in a chain would pass on its
  // seams to the one before it.
  covered.join_all()
}

// Settles the pixels that the next update reads or paints over.
fn pass(later: Update, is_kept_under_scrolls: Bool, edit covered: Region, edit unread: Region) {
  claim every x: Int {
    every y: Int {
      if covered.has(x, y) {
        (old covered).has(x, y) or ((old unread).has(x, y) and later.hides(x, y))
      }
    }
  }

  claim every x: Int {
    every y: Int {
      if unread.has(x, y) { (old unread).has(x, y) and not later.touches_pixel(x, y) }
    }
  }

  claim every other: Area {
    if (old unread).is_inside(other) { unread.is_inside(other) }
  }

  if later.source() is some(source) { unread.remove(source) }
  if not (is_kept_under_scrolls and later.is_scroll()) {
    for area in unread.areas() {
      if area.overlap_with(later.area) is some(hidden) { covered.add(hidden) }
    }
  }

  unread.remove(later.area)
}
