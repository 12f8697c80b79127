// The far end of the link, which draws the bytes that a queue sent.

import ./area { Area }
import ./screen { Screen, Side }
import ./wire { Header, header_size, pixel_size }

// Why a viewer refused an update.
pub type Damaged = bad_header | off_screen | other_screen_size

Damaged is Shown {
  fn text(self) -> Text {
    match self {
      :bad_header => "an update has an unknown kind or an impossible area"
      :off_screen => "an update reaches outside the viewer's screen"
      :other_screen_size => "a full refresh is for a screen of another size"
    }
  }
}

// A block or a refresh whose pixels are arriving, and how many of them have been drawn.
type Arriving { area: Area, drawn: Size }

pub type Viewer {
  pub readonly screen: Screen,
  arriving: Arriving? = none,

  // The first bytes of a header or a pixel, which wait here for the rest.
  held: [u8; header_size] = [0; header_size],
  held_size: Size = 0,
} where held_size <= header_size

// The size has to be the queue's. Every pixel starts as 0, as it does at the source.
pub fn Viewer.new(width: Side, height: Side) -> Viewer { Viewer { screen: Screen(width, height) } }

// Whether part of an update has arrived, and the rest hasn't.
pub fn Viewer.is_mid_update(self) -> Bool { @arriving is not none or @held_size > 0 }

// Draws the next bytes of the stream, which may be cut anywhere. There's no way to find the update
// that follows a damaged one, so after a failure, every later byte is refused too.
pub fn Viewer.receive(edit self, bytes: [u8]) fails Damaged {
  claim never allocates

  var at: Size = 0
  while at < bytes.size {
    at += if @arriving is some(block) {
      @receive_pixels(block, bytes[at..])
    } else {
      @receive_header(bytes[at..])
    }
  }
}

// Returns how many bytes it used.
fn Viewer.receive_header(edit self, bytes: [u8]) -> Size {
  used = @hold(bytes, header_size)
  if @held_size == header_size {
    @begin(Header.decode(@held) else fail Damaged.bad_header)
    @held_size = 0
  }

  used
}

fn Viewer.begin(edit self, header: Header) {
  whole = @screen.area()
  if header.kind is :refresh and header.area != whole { fail Damaged.other_screen_size }
  if not whole.contains(header.area) { fail Damaged.off_screen }
  match header.kind {
    :fill(color) => @screen.fill(header.area, color)
    :copy_from(corner) => {
      is_on_screen = header.area.moved_to(corner) is some(source) and whole.contains(source)
      if not is_on_screen { fail Damaged.off_screen }
      @screen.copy_area(corner, header.area)
    }
    :block | :refresh => @arriving = Arriving { area: header.area, drawn: 0 }
  }
}

// Draws up to the end of a row, and returns how many bytes it used.
fn Viewer.receive_pixels(edit self, block: Arriving, bytes: [u8]) -> Size {
  if @held_size == 0 and bytes.size >= pixel_size { return pixel_size * @draw(block, bytes) }
  used = @hold(bytes, pixel_size)
  if @held_size == pixel_size {
    pixel = @held
    _ = @draw(block, pixel[..pixel_size])
    @held_size = 0
  }

  used
}

// Draws the whole pixels in `bytes` that belong to the current row, and returns their count.
fn Viewer.draw(edit self, block: Arriving, bytes: [u8]) -> Size {
  width = block.area.width()
  column = block.drawn % width
  count = min(width - column, bytes.size / pixel_size)
  edit row = @screen.row(block.area, block.drawn / width)
  wire.decode_pixels(bytes[..pixel_size * count], edit row[column..column + count])
  drawn = block.drawn + count
  @arriving = if drawn < block.area.pixel_count() { Arriving { ..block, drawn } } else { none }
  count
}

// Keeps bytes until `wanted` are held, and returns how many it took.
fn Viewer.hold(edit self, bytes: [u8], wanted: Size) -> Size {
  count = min(wanted - @held_size, bytes.size)
  @held[@held_size..@held_size + count].copy_from(bytes[..count])
  @held_size += count
  count
}
