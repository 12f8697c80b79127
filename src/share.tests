// Returns how many updates of 10 bytes can move ahead in a row.
fn run_of(take share: Share) -> Int {
  var count = 0
  while share.may_move_ahead() {
    share.spend(10)
    count += 1
  }

  count
}

expect run_of(Share(30)) == 3 and run_of(Share(1)) == 1 and run_of(Share(0)) == 0

test "a share saves only the latest bytes on top of its head start, and can give them up" {
  var share = Share(30)
  for _ in 0..5 { share.earn(20) }
  expect run_of(share) == 5
  share.forfeit_extra()
  expect run_of(share) == 3
  share.forfeit_all()
  expect run_of(share) == 0
}

test "a larger head start only adds credit to a share that's unused or renewed" {
  var share = Share(10)
  share.resize(30)
  share.spend(10)
  share.resize(90)
  expect run_of(share) == 2
  share.renew()
  expect run_of(share) == 9
}
