test "a turn is left whole when there's no room for its slices" {
  room = each(3, 4)
  var turns = Turns(room), waiting = Lineup(1)
  waiting.insert(0, turn_for(Area { left: 0, top: 0, right: 3, bottom: 3 }, 1))
  turns.give_to_all(waiting)
  turns.mark_sent(turn_for(Area { left: 1, top: 1, right: 2, bottom: 2 }, 2))
  expect turns.line.updates().sum(turn => turn.area.pixel_count()) == if room == 3 { 9 } else { 8 }
}
