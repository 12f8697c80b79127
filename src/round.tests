test "a round is late once the serials have run out, until they start over" {
  var round = Round(4, 100)
  round.last_serial = Serial.max_value() - 1
  expect round.count_draw() == Serial.max_value() and not round.is_late()
  _ = round.count_draw()
  round.begin(Lineup(4))
  expect round.is_late()
  round.start_over()
  expect round.count_draw() == 1 and not round.is_late()
}

test "a turn is left whole when there's no room for its slices" {
  room = each(3, 4)
  square = Area { left: 0, top: 0, right: 3, bottom: 3 }
  var round = Round(room, 100), waiting = Lineup(1)
  waiting.insert(0, turn_for(square, 1))
  round.begin(waiting)
  round.mark_sent(turn_for(Area { left: 1, top: 1, right: 2, bottom: 2 }, 2))
  expect round.turns.updates().sum(turn => turn.area.pixel_count()) == if room == 3 { 9 } else { 8 }

  // If nothing is waiting there any more, the turn doesn't keep the round from ending.
  while round.current() is not none { round.put_off_current() }
  expect round.find_overdue(Lineup(1), Grid(square, none)) is none and round.turns.size == 0
}
