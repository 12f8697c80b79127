// One update of each kind for a screen of 3 by 2, written by hand from the format in wire.stet.
const stream: List<u8> = concat([
  [4, 0, 0, 0, 0, 3, 0, 2, 0, 0, 0, 0, 0],
  [1, 0, 0, 0, 2, 0, 0, 0, 3, 0, 0, 0, 4, 0, 0, 0, 5, 0, 0, 0, 6, 0, 0, 0],
  [3, 1, 0, 0, 0, 2, 0, 1, 0, 0, 0, 1, 0],
  [1, 0, 0, 1, 0, 1, 0, 1, 0, 0xdd, 0xcc, 0xbb, 0xaa],
  [2, 2, 0, 1, 0, 1, 0, 1, 0, 0, 0, 0, 0],
  [0x44, 0x33, 0x22, 0x11],
])

test "a stream draws the same picture wherever it's cut" {
  var viewer = Viewer(3, 2)
  for chunk in stream.chunks(each(1..=stream.size)) { viewer.receive(chunk) }
  expect viewer.screen.pixels == [1, 4, 5, 0xaabb_ccdd, 5, 0x1122_3344]
  expect not viewer.is_mid_update()
}

test "a viewer knows when an update is incomplete" {
  size = each(0..=stream.size)
  var viewer = Viewer(3, 2)
  viewer.receive(stream[..size])
  expect viewer.is_mid_update() == (size is not 0 | 37 | 50 | 63 | 80)
}

fn refusal(header: [u8]) -> Damaged? {
  var viewer = Viewer(3, 2)
  viewer.receive(header) catch e { return e }
  none
}

test refusal {
  [0, 0, 0, 0, 0, 1, 0, 1, 0, 0, 0, 0, 0]         => :bad_header
  [1, 0, 0, 0, 0, 0, 0, 1, 0, 0, 0, 0, 0]         => :bad_header
  [1, 255, 255, 0, 0, 1, 0, 1, 0, 0, 0, 0, 0]     => :bad_header
  [1, 2, 0, 0, 0, 2, 0, 1, 0, 0, 0, 0, 0]         => :off_screen
  [2, 0, 0, 2, 0, 1, 0, 1, 0, 0, 0, 0, 0]         => :off_screen
  [3, 0, 0, 0, 0, 2, 0, 1, 0, 2, 0, 0, 0]         => :off_screen
  [3, 0, 0, 0, 0, 2, 0, 1, 0, 255, 255, 255, 255] => :off_screen
  [4, 0, 0, 0, 0, 2, 0, 2, 0, 0, 0, 0, 0]         => :other_screen_size
}

test "nothing is drawn after a damaged update" {
  var viewer = Viewer(3, 2)
  expect viewer.receive([9; 13]) fails :bad_header
  expect viewer.receive(stream) fails :bad_header
  expect viewer.screen.pixels == [0, 0, 0, 0, 0, 0]
}

test "a wrong byte is drawn or refused, and never panics" {
  var damaged = copy stream, viewer = Viewer(3, 2)
  damaged[each(0..stream.size)] = each(0, 1, 2, 3, 4, 255)
  viewer.receive(damaged) catch _ {}
  expect viewer.screen.pixels.size == 6
}
