// The far end of the link, which draws the bytes that a queue sent.

import ./area { Area }
import ./screen { Screen, Side }
import ./transcript { Reading, read }
import ./wire { Header, header_size, pixel_in, pixel_size }

// Why a viewer refused an update.
pub type Damaged = bad_header | off_screen | other_screen_size

Damaged is Shown {
  fn text(self) -> Text {
    match self {
      :bad_header => "an update has an unknown kind or an impossible area"
      :off_screen => "an update reaches outside the viewer's screen"
      :other_screen_size => "a full refresh is for a screen of another size"
    }
  }
}

// A block or a refresh whose pixels are arriving, and how many of them have been drawn.
type Arriving { area: Area, drawn: Size } where drawn < area.pixel_count()

// The first bytes of a header or a pixel, which wait here for the rest.
type Held { bytes: [u8; header_size] = [0; header_size], size: Size = 0 } where size <= header_size

pub type Viewer {
  pub readonly screen: Screen,
  arriving: Arriving? = none,
  held: Held = Held {},

  // Every byte that it has taken. This is only for proofs.
  pub readonly received: ProofOnly<List<u8>> = proof_only([]),
}
  // The screen shows what the stream says, however that was cut.
  claim read(@screen.area(), @received).is_shown_on(@screen)
  claim is_in_step(read(@screen.area(), @received), @arriving, @held)
  claim if @arriving is some(block) { @screen.area().contains(block.area) }

// The size has to be the queue's. Every pixel starts as 0, as it does at the source.
pub fn Viewer.new(width: Side, height: Side) -> Viewer {
  claim result.screen.width == width and result.screen.height == height
  claim result.received.size == 0

  Viewer { screen: Screen(width, height) }
}

// Whether part of an update has arrived, and the rest hasn't.
pub fn Viewer.is_mid_update(self) -> Bool {
  claim result == not read(@screen.area(), @received).is_between_updates()

  @arriving is not none or @held.size > 0
}

// Draws the next bytes of the stream, which may be cut anywhere. There's no way to find the update
// that follows a damaged one, so after a failure, every later byte is refused too.
pub fn Viewer.receive(edit self, bytes: [u8]) fails Damaged {
  spec whole = (old @screen).area()
  spec all = old @received + bytes

  claim fails == (bytes.size > 0 and read(whole, all).is_damaged())
  claim if succeeds { @received == all }

  // Nothing after a damaged header is drawn, and all before it is.
  claim @screen.area() == whole and read(whole, @received) == read(whole, all)
  claim terminates
  claim never allocates
  claim never panics

  var at: Size = 0
  while at < bytes.size {
    invariant at <= bytes.size and @received == old @received + bytes[..at]
    invariant at == 0 or not read(whole, @received).is_damaged()
    decreases bytes.size - at

    at += if @arriving is some(block) {
      @receive_pixels(block, bytes[at..])
    } else {
      @receive_header(bytes[at..])
    }
  }
}

// Returns how many bytes it used.
fn Viewer.receive_header(edit self, bytes: [u8]) -> Size fails Damaged {
  proved require @arriving is none and bytes.size > 0

  spec whole = (old @screen).area()

  claim @screen.area() == whole
  claim fails == read(whole, @received).is_damaged()
  claim if succeeds {
    0 < result <= bytes.size and @received == old @received + bytes[..result]
  }

  claim if fails { read(whole, @received) == read(whole, old @received + bytes) }

  used = @held.add(bytes, header_size)
  proof if used > 0 {
    transcript.reading_in_one_go(whole, @received, bytes[..used])
  }

  @received = proof_only(@received + bytes[..used])
  proof if read(whole, @received).is_damaged() {
    transcript.damage_is_final(whole, @received, bytes[used..])
    prove @received + bytes[used..] == old @received + bytes
  }

  if @held.size == header_size {
    @arriving = begin(edit @screen, Header.decode(@held.bytes) else fail Damaged.bad_header)
    @held.size = 0
  }

  used
}

// Draws up to the end of a row, and returns how many bytes it used.
fn Viewer.receive_pixels(edit self, block: Arriving, bytes: [u8]) -> Size {
  proved require @arriving == block and bytes.size > 0

  spec whole = (old @screen).area()

  claim @screen.area() == whole and not read(whole, @received).is_damaged()
  claim 0 < result <= bytes.size and @received == old @received + bytes[..result]

  spec before = read(whole, @received)
  var used: Size = 0
  if @held.size == 0 and bytes.size >= pixel_size {
    count = draw(edit @screen, block, bytes)
    @arriving = block.after(count)
    used = pixel_size * count
  } else {
    used = @held.add(bytes, pixel_size)
    if @held.size == pixel_size {
      @arriving = block.after(draw(edit @screen, block, @held.bytes[..pixel_size]))
      @held.size = 0
    }
  }

  proof transcript.reading_in_one_go(whole, @received, bytes[..used])
  prove every x: Int {
    every y: Int {
      if whole.has(x, y) {
        @screen.at(x, y) == before.fed(whole, bytes[..used]).color(x, y)
      }
    }
  } by {
    if before.header is some(header) {
      transcript.pixels_arrive(whole, before, header, bytes[..used], x, y)
    }
  }

  @received = proof_only(@received + bytes[..used])
  used
}

// Draws a fill or a copy. For a block or a refresh, it returns what's to come.
fn begin(edit screen: Screen, header: Header) -> Arriving? fails Damaged {
  claim fails == not transcript.fits(header, screen.area())

  whole = screen.area()
  if header.kind is :refresh and header.area != whole { fail Damaged.other_screen_size }
  if not whole.contains(header.area) { fail Damaged.off_screen }
  match header.kind {
    :fill(color) => screen.fill(header.area, color)
    :copy_from(corner) => {
      is_on_screen = header.area.moved_to(corner) is some(source) and whole.contains(source)
      if not is_on_screen { fail Damaged.off_screen }
      screen.copy_area(corner, header.area)
    }
    :block | :refresh => return Arriving { area: header.area, drawn: 0 }
  }

  none
}

// Draws the whole pixels in `bytes` that belong to the current row, and returns their count.
fn draw(edit screen: Screen, block: Arriving, bytes: [u8]) -> Size {
  proved require screen.area().contains(block.area) and bytes.size >= pixel_size

  claim 0 < result and pixel_size * result <= bytes.size
  claim block.drawn + result <= block.area.pixel_count()
  claim screen.area() == (old screen).area()
  claim every x: Int {
    every y: Int {
      nth = block.area.index_of(x, y) - block.drawn
      screen.at(x, y)
        == if block.area.has(x, y) and 0 <= nth < result {
          pixel_in(bytes, nth)
        } else {
          (old screen).at(x, y)
        }
    }
  }

  width = block.area.width()
  column = block.drawn % width
  count = min(width - column, bytes.size / pixel_size)
  edit row = screen.row(block.area, block.drawn / width)
  wire.decode_pixels(bytes[..pixel_size * count], edit row[column..column + count])
  count
}

// Returns none once all of the pixels have been drawn.
fn Arriving.after(self, count: Size) -> Arriving? {
  drawn = @drawn + count
  if drawn < @area.pixel_count() { Arriving { ..self, drawn } } else { none }
}

// Keeps bytes until `wanted` are held, and returns how many it took.
fn Held.add(edit self, bytes: [u8], wanted: Size) -> Size {
  count = min(wanted - @size, bytes.size)
  @bytes[@size..@size + count].copy_from(bytes[..count])
  @size += count
  count
}

// The viewer has got just as far as the reading, and holds the bytes that it hasn't drawn.
spec fn is_in_step(reading: Reading, arriving: Arriving?, held: Held) -> Bool {
  block = arriving else return reading.header is none and reading.pending == held.bytes[..held.size]
  header = reading.header else return false
  header.area == block.area
    and header.kind is :block | :refresh
    and held.size < pixel_size
    and reading.pending.size == pixel_size * block.drawn + held.size
    and reading.pending[pixel_size * block.drawn..] == held.bytes[..held.size]
}
