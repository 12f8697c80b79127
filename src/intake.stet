// Queues what has just been drawn on the source.

import ./area { Area }
import ./backlog { Backlog }
import ./hold { Hold }
import ./parts { add_in_parts }
import ./screen { Screen }
import ./update { Origin, Rows, Serial, Update, origin }

// The viewer can't copy what a refresh hasn't sent it yet, so such a copy takes another form.
pub type Form = as_drawn | as_pixels | in_parts

// How one draw is to be queued.
pub data Plan {
  serial: Serial,
  form: Form,
  hold: Hold,

  // Whether it drops the waiting tiles that it wholly covers.
  drops_tiles: Bool,
}

// Returns false if the backlog would be too large, and then the caller has to refresh it.
pub fn queue_draw(edit backlog: Backlog, update: Update, source: Screen, plan: Plan) -> Bool {
  proved require is_shown(update, source, backlog) and plan.suits(update, backlog)

  claim if result {
    backlog.is_within_limits() and takes_in(update, source, old backlog, backlog)
  }

  drawn = Update { ..update, serial: plan.serial }
  queued = if plan.form is :as_pixels { pixels_of(drawn, drawn.area, source) } else { drawn }
  is_added = if plan.form is :in_parts {
    add_in_parts(
      edit backlog,
      drawn,
      pixels_of(drawn, drawn.area, source),
      source.pixels,
      plan.hold,
    )
  } else {
    backlog.add(queued, source.pixels, plan.hold)
  }

  if not is_added { return false }
  if plan.drops_tiles { backlog.drop_tiles_inside(update.area) }
  prove takes_in(update, source, old backlog, backlog) by { cases plan.form }
  starved = plan.hold.starved() else return true
  keep_clear(edit backlog, starved, queued, source, plan.hold)
}

// Stops the update that was just queued from holding up a starved area. What a copy reads from
// there or draws there is replaced by its pixels. A fill or a block is split at the area's edge,
// since a copy may still hold up the part that's outside.
fn keep_clear(
  edit backlog: Backlog,
  starved: Area,
  update: Update,
  source: Screen,
  hold: Hold,
) -> Bool {
  proved require is_shown(update, source, backlog) and backlog.is_within_limits()

  claim if result {
    backlog.is_within_limits() and only_catches_up(source, old backlog, backlog)
  }

  if update.target_for(starved) is some(target)
      and not queue_again(edit backlog, target, update, source, hold) {
    return false
  }

  inside = update.area.overlap_with(starved) else return true
  if update.paint is not :copy_from(_) and inside == update.area { return true }
  queue_again(edit backlog, inside, update, source, hold)
}

// Queues part of that update by itself, with no need for a copy.
fn queue_again(
  edit backlog: Backlog,
  part: Area,
  update: Update,
  source: Screen,
  hold: Hold,
) -> Bool {
  proved require is_shown(update, source, backlog) and backlog.is_within_limits()
  proved require update.area.contains(part)

  claim if result {
    backlog.is_within_limits() and only_catches_up(source, old backlog, backlog)
  }

  // All of the update has been left to a refresh.
  if backlog.is_empty() { return true }
  again = if update.paint is :fill(_) {
    Update { ..update, area: part }
  } else {
    pixels_of(update, part, source)
  }

  backlog.add(again, source.pixels, hold)
}

// Returns a block of what the source now shows on part of an update's area.
fn pixels_of(update: Update, part: Area, source: Screen) -> Update {
  proved require source.area().contains(part)

  claim result.area == part and result.paint is :block(_)
  claim result.rows_end() <= source.pixels.size and draws_as_shown(result, source)

  Update { area: part, paint: :block(Rows.of(source, part)), serial: update.serial }
}

// A copy only stays whole if it reads no waiting tile. One in parts leaves some of its area to the
// tiles, so it can't drop them.
pub spec fn Plan.suits(self, update: Update, backlog: Backlog) -> Bool {
  match @form {
    :as_drawn => backlog.refresh.allows(update)
    :as_pixels => true
    :in_parts => update.paint is :copy_from(_) and not @drops_tiles
  }
}

// The update is on the backlog's screen, and the source has a fill's color or a block's rows.
spec fn is_shown(update: Update, source: Screen, backlog: Backlog) -> Bool {
  backlog.refresh.screen == source.area()
    and update.is_on(source.area())
    and update.rows_end() <= source.pixels.size
    and (update.paint is :copy_from(_) or draws_as_shown(update, source))
}

spec fn draws_as_shown(update: Update, source: Screen) -> Bool {
  every x: Int {
    every y: Int {
      if update.area.has(x, y) {
        origin(update, x, y).resolved(source.pixels) == Origin.color(source.at(x, y))
      }
    }
  }
}

// Each pixel gets the source's color, or is left to the refresh, or gets what the backlog gave the
// pixel that it's drawn from. That one isn't waiting, unless it's the same pixel and still is.
spec fn takes_in(update: Update, source: Screen, before: Backlog, after: Backlog) -> Bool {
  every x: Int {
    every y: Int {
      after.effect(x, y) == Origin.color(source.at(x, y))
        or (after.refresh.has(x, y) and after.effect(x, y) == Origin.before(x, y))
        or (origin(update, x, y) is :before(from_x, from_y)
          and after.effect(x, y) == before.effect(from_x, from_y)
          and if before.refresh.has(from_x, from_y) {
            not update.area.has(x, y) and after.refresh.has(x, y)
          })
    }
  }
}

// Each pixel gets what it did before, or the source's color.
spec fn only_catches_up(source: Screen, before: Backlog, after: Backlog) -> Bool {
  every x: Int {
    every y: Int {
      after.effect(x, y) == before.effect(x, y)
        or after.effect(x, y) == Origin.color(source.at(x, y))
    }
  }
}
