// A slow and obvious version of the order in NOTES.md, which shares no code with the package's.

import ../sendqueue { Rect }
import ./helpers { rect }
import ./plain { Draw, overlap, touches }

// Returns a backlog in the order that it should be sent. `near` is the pointer's area.
pub fn in_plain_order(
  backlog: [Draw],
  near: Rect,
  background: Rect = rect(0, 0, 0, 0),
) -> List<Draw> {
  var waiting = copy backlog, ordered = List<Draw>()
  while not waiting.is_empty() {
    ordered.push(waiting.remove(choose_plainly(waiting, near, background)))
  }

  ordered
}

fn is_outside(draw: Draw, background: Rect) -> Bool {
  area = draw.target()
  any y in area.y..area.y + area.height {
    any x in area.x..area.x + area.width { not overlap(rect(x, y, 1, 1), background) }
  }
}

fn waits_for(waiting: [Draw], index: Int) -> Int? {
  draw = waiting[index]
  waiting[..index].find_last_where(
    other => touches(other, draw.target()) or touches(draw, other.target())
  )
}

fn choose_plainly(waiting: [Draw], near: Rect, background: Rect) -> Int {
  indexes = List.filled_by(waiting.size, index => index)
  nearby = indexes.filter(index => overlap(waiting[index].target(), near))
  outside = indexes.filter(index => is_outside(waiting[index], background))
  favored = if nearby.is_empty() { outside } else { nearby }
  if favored.first_where(index => waits_for(waiting, index) is none) is some(free) { return free }
  painted = outside.first_where(index => waiting[index] is not :copy_rect(_, _))
  var chosen = nearby.first() else painted else outside.first() else 0
  while waits_for(waiting, chosen) is some(blocker) { chosen = blocker }
  chosen
}
