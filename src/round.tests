test "a round is late once the serials have run out, until they start over" {
  var round = Round(4, 100)
  round.last_serial = Serial.max_value() - 1
  expect round.count_draw() == Serial.max_value() and not round.is_late()
  _ = round.count_draw()
  round.begin(Lineup(4))
  expect round.is_late()
  round.start_over()
  expect round.count_draw() == 1 and not round.is_late()
}

test "a turn that was put off doesn't keep a round from ending, once nothing is waiting there" {
  square = Area { left: 0, top: 0, right: 3, bottom: 3 }
  var round = Round(each(3, 4), 100)
  round.begin_with(square, 0)
  round.mark_sent(Update.fill_of(Area { left: 1, top: 1, right: 2, bottom: 2 }))
  while round.turns.current() is not none { round.turns.put_off_current() }
  expect not round.is_over()
  expect round.find_overdue(Lineup(1), Grid(square, none)) is none and round.is_over()
}
