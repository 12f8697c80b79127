// The source's end of the link. It draws on the source screen, and queues what the viewer needs in
// order to do the same.

import ./area { Area, Point, Rect }
import ./backlog { Backlog, Limit }
import ./grid { Grid, PieceSize }
import ./intake
import ./order { Priority }
import ./outbox { Outbox }
import ./pick { Pick, can_go_on, can_send }
import ./refresh { Refresh }
import ./screen { Pixel, Screen, Side, pixel_at }
import ./transcript { Message, Reading, color_after, read }
import ./update { Origin, Rows, Update, origin }
import ./wire { Header }

pub data Options {
  // A backlog of more updates than this becomes a full refresh.
  max_updates: Limit = 4096,

  // So does one that would take more bytes than this to send. The default is a refresh's own size.
  max_bytes: Limit? = none,

  // An update is near the pointer if it draws within this many pixels of it, across and down.
  pointer_radius: u16 = 64,

  // No update takes more bytes than this on the link. A larger block or refresh goes in pieces.
  piece_size: PieceSize? = none,
}

// Why a queue refused a call. Nothing has changed.
pub type Refused = off_screen(Rect) | wrong_pixel_count

Refused is Shown {
  fn text(self) -> Text {
    match self {
      :off_screen(rect) => "{rect.width} by {rect.height} at ({rect.x}, {rect.y}) is off the screen"
      :wrong_pixel_count => "the pixels don't match the block's size and stride"
    }
  }
}

pub type Queue {
  // What the viewer will show once the queue has drained.
  pub readonly source: Screen,
  backlog: Backlog,
  outbox: Outbox,
  pointer_radius: u16,
  piece_size: PieceSize?,
  priority: Priority,

  // A refresh shows the source as it is when the refresh begins, or with a piece size, when each
  // piece does. It's due until the last has begun. With no piece size, the backlog stays empty
  // meanwhile.
  pub readonly is_refresh_due: Bool = false,
}
  claim is_on_its_way(@source, @outbox, @backlog)
  claim @is_refresh_due == @backlog.refresh.is_due()

  // So no update is ever larger than the piece size.
  claim @outbox.capacity()
    == min(wire.size_with_pixels(@source.area()), @piece_size else Int.max_value())

  // With no piece size, nothing is cut, and a refresh that's due takes in every draw.
  claim if @piece_size is none {
    @backlog.refresh.grid.tile_width == @source.width
      and @backlog.refresh.grid.tile_height == @source.height
      and @backlog.is_within_limits()
      and if @is_refresh_due { @backlog.is_empty() } else { @priority.sweep.tile is none }
  }

  // With one, only the slices that sending leaves behind can take the backlog past its limits.
  claim every pub method except [send] {
    @backlog.is_within_limits() or identical(@backlog, old @backlog)
  }

  claim @priority.round.capacity() == @backlog.lineup.capacity()
  claim @priority.background.capacity() == @backlog.lineup.capacity()
  claim every method { @source.area() == (old @source).area() }
  claim every method {
    @pointer_radius == old @pointer_radius and @piece_size == old @piece_size
  }
  claim every method except [move_pointer] { @priority.pointer.near == old @priority.pointer.near }
  claim every method except [set_background] {
    @priority.background.area == old @priority.background.area
  }
  claim every pub method except [fill, put, copy_rect] { identical(@source, old @source) }
  claim every method {
    @backlog.max_updates == old @backlog.max_updates
      and @backlog.max_bytes == old @backlog.max_bytes
  }

// Takes all of the memory that the queue will ever use. Every pixel starts as 0.
pub fn Queue.new(width: Side, height: Side, options: Options = Options {}) -> Queue {
  spec byte_limit = options.max_bytes else (13 + 4 * width * height)

  claim result.backlog.max_updates == options.max_updates and result.backlog.max_bytes == byte_limit
  claim result.pointer_radius == options.pointer_radius and result.priority.pointer.near is none
  claim result.piece_size == options.piece_size and result.priority.background.area is none
  claim result.source.width == width and result.source.height == height
  claim every pixel in result.source.pixels { pixel == 0 }
  claim result.is_drained() and result.sent().size == 0

  // These are README.md's figures for memory. The pool has two buffers of 4-byte pixels.
  claim result.source.pixels.size == width * height
  claim result.outbox.capacity()
    == min(13 + 4 * width * height, options.piece_size else Int.max_value())
  claim result.backlog.refresh.is_waiting.size
    == width.ceil_div(result.backlog.refresh.grid.tile_width)
      * height.ceil_div(result.backlog.refresh.grid.tile_height)
  claim 2 * 4 * result.backlog.pool.pixels.size <= 3 * byte_limit
  claim result.backlog.lineup.capacity() == 2 * options.max_updates + 4
  claim result.priority.round.capacity() == 2 * options.max_updates + 4
  claim result.priority.background.capacity() == 2 * options.max_updates + 4
  claim result.priority.pointer.search.capacity() == options.max_updates + 1
  claim never panics

  source = Screen(width, height)
  whole = source.area()
  max_bytes = options.max_bytes else wire.size_with_pixels(whole)
  grid = Grid(whole, options.piece_size)
  backlog = Backlog(options.max_updates, max_bytes, Refresh(whole, grid))

  // With this much of a head start, all that's near the pointer in any one backlog goes first. With
  // pieces, it's enough for two pictures there.
  head_start = if options.piece_size is none {
    max_bytes
  } else {
    min(2 * grid.size_around(options.pointer_radius), grid.size_in_pieces(whole))
  }

  priority = Priority(backlog, head_start)
  Queue {
    source,
    backlog,
    outbox: Outbox(grid.max_size),
    pointer_radius: options.pointer_radius,
    piece_size: options.piece_size,
    priority,
  }
}

pub fn Queue.fill(edit self, rect: Rect, color: Pixel) fails Refused {
  claim fails == (not is_on(@source, rect))
  claim if succeeds {
    every x: Int {
      every y: Int {
        @source.at(x, y) == if is_in(rect, x, y) { color } else { (old @source).at(x, y) }
      }
    }
  }

  claim if fails { identical(self, old self) }
  claim identical(@outbox, old @outbox)
  claim terminates
  claim never allocates

  area = area_on(@source, rect) else return
  @draw(Update { area, paint: :fill(color) })
}

// Draws a block of pixels, given row by row. To take them from inside a wider picture, start
// `pixels` at the block's first pixel, and pass that picture's width as `stride`.
pub fn Queue.put(edit self, rect: Rect, pixels: [Pixel], stride: Size? = none) fails Refused {
  spec step = stride else rect.width

  claim fails == not (is_on(@source, rect) and has_pixels_for(rect, pixels.size, stride))
  claim if succeeds {
    every x: Int {
      every y: Int {
        @source.at(x, y)
          == if is_in(rect, x, y) {
            pixel_at(pixels, (y - rect.y) * step + x - rect.x)
          } else {
            (old @source).at(x, y)
          }
      }
    }
  }

  claim if fails { identical(self, old self) }
  claim identical(@outbox, old @outbox)
  claim terminates
  claim never allocates

  area = area_on(@source, rect) else return
  if not is_block_for(area, pixels.size, stride) { fail Refused.wrong_pixel_count }
  @draw(Update { area, paint: :block(Rows.of(@source, area)) }, pixels, stride else area.width())
}

// Copies part of the screen so that its top left corner is at `to`. The two places may overlap.
pub fn Queue.copy_rect(edit self, from: Rect, to: Point) fails Refused {
  claim fails == (not is_on(@source, from) or not is_on(@source, Rect { ..from, x: to.x, y: to.y }))
  claim if succeeds {
    every x: Int {
      every y: Int {
        @source.at(x, y)
          == if is_in(Rect { ..from, x: to.x, y: to.y }, x, y) {
            (old @source).at(x - to.x + from.x, y - to.y + from.y)
          } else {
            (old @source).at(x, y)
          }
      }
    }
  }

  claim if fails { identical(self, old self) }
  claim identical(@outbox, old @outbox)
  claim terminates
  claim never allocates

  places = (area_on(@source, from), area_on(@source, Rect { ..from, x: to.x, y: to.y }))
  (some(source), some(area)) = places else return
  if area == source { return }
  @draw(Update { area, paint: :copy_from(source.corner()) })
}

// Says where the pointer is, which may be off the screen. With none, as at the start, no area is
// favored.
pub fn Queue.move_pointer(edit self, pointer: Point?) {
  // The area that's favored is the part of the screen within the radius, and nothing from before.
  claim every x: Int {
    every y: Int {
      (@priority.pointer.near is some(near) and near.has(x, y))
        == (pointer is some(point)
          and @source.area().has(x, y)
          and -Int(@pointer_radius) <= x - point.x <= @pointer_radius
          and -Int(@pointer_radius) <= y - point.y <= @pointer_radius)
    }
  }

  claim identical(@outbox, old @outbox) and @unsent_bytes() == (old self).unsent_bytes()
  claim never allocates

  @priority.pointer.near = if pointer is some(point) {
    area_around(@source, point, @pointer_radius)
  } else {
    none
  }
}

// Names the part of the screen that gives way, such as a video. Other updates move ahead of those
// that draw wholly inside it, even if they're already waiting. With none, as at the start, or with
// a rectangle that has no pixels, nothing gives way.
pub fn Queue.set_background(edit self, background: Rect?) fails Refused {
  // The background is just that rectangle, and nothing from before.
  claim fails == (background is some(rect) and not is_on(@source, rect))
  claim if succeeds {
    every x: Int {
      every y: Int {
        (@priority.background.area is some(area) and area.has(x, y))
          == (background is some(rect) and is_in(rect, x, y))
      }
    }
  }

  claim if fails { identical(self, old self) }
  claim identical(@outbox, old @outbox) and identical(@backlog, old @backlog)
  claim @unsent_bytes() == (old self).unsent_bytes() and @is_refresh_due == old @is_refresh_due
  claim never allocates

  area = if background is some(rect) { area_on(@source, rect) } else { none }
  @priority.background.move_to(area, @backlog)
}

// Replaces everything that hasn't begun sending with one full refresh.
pub fn Queue.refresh(edit self) {
  claim @is_refresh_due and @backlog.is_empty()
  claim every x: Int {
    every y: Int { @backlog.refresh.has(x, y) == @source.area().has(x, y) }
  }

  claim identical(@outbox, old @outbox)
  claim never allocates

  start_refresh(edit @backlog, edit @priority, edit @is_refresh_due, is_asked_for: true)
}

// Writes the next bytes for the viewer to the start of `out`, and returns their count. It fills
// `out` unless the queue drains. Bytes can't be trimmed once they're handed out, so ask for no more
// than the link can take now.
pub fn Queue.send(edit self, edit out: [u8]) -> Size {
  // The rest of an update that has begun comes first, and what doesn't fit is kept for next time.
  spec begun = (old @outbox).unsent()
  spec first = min(begun.size, out.size)

  claim first <= result <= out.size and out[..first] == begun[..first]
  claim if first < begun.size { @outbox.unsent() == begun[first..] }
  claim result == out.size or @is_drained()
  claim @sent() == (old self).sent() + out[..result]

  // So a queue drains after just the bytes that `unsent_bytes` promised.
  claim result == min(out.size, (old self).unsent_bytes())
  claim @unsent_bytes() == (old self).unsent_bytes() - result
  claim if @is_refresh_due { old @is_refresh_due }
  claim terminates
  claim never allocates

  var count: Size = 0
  while count < out.size and not @is_drained() {
    invariant if count == 0 {
      @outbox.unsent() == begun
    } else {
      first <= count
        and out[..first] == begun[..first]
        and if first < begun.size { @outbox.unsent() == begun[first..] }
    }

    invariant count <= out.size and @sent() == (old self).sent() + out[..count]
    invariant @unsent_bytes() == (old self).unsent_bytes() - count
    invariant if @is_refresh_due { old @is_refresh_due }
    decreases out.size - count

    if @outbox.is_empty() { @begin_next() }
    count += @outbox.send(edit out[count..])
  }

  count
}

// Every byte that `send` has handed out.
pub spec fn Queue.sent(self) -> [u8] { @outbox.given }

pub fn Queue.is_drained(self) -> Bool {
  @outbox.is_empty() and not @is_refresh_due and @backlog.is_empty()
}

// Returns how many bytes it would take to drain the queue, if nothing more were drawn.
pub fn Queue.unsent_bytes(self) -> Size {
  claim (result == 0) == @is_drained()

  proof {
    @backlog.refresh.grid.headers_are_bounded(@backlog.lineup.updates())
    @backlog.refresh.is_bounded()
  }

  @outbox.unsent().size + @backlog.refresh.bytes + @backlog.bytes_in_pieces
}

// Draws on the source, and queues the same for the viewer. A block is drawn from `pixels`, and its
// rows have to say where that puts it in the source.
fn Queue.draw(edit self, update: Update, pixels: [Pixel] = [], stride: Size = 0) {
  spec area = update.area

  proved require update.is_on(@source.area())
  proved require if update.paint is :block(rows) {
    rows == Rows.of(@source, area) and (area.height() - 1) * stride + area.width() <= pixels.size
  }

  claim identical(@outbox, old @outbox) and @backlog.is_within_limits()

  match update.paint {
    :fill(color) => @source.fill(update.area, color)
    :block(_) => @source.put(update.area, pixels, stride)
    :copy_from(from) => @source.copy_area(from, update.area)
  }

  prove every x: Int {
    every y: Int {
      @source.at(x, y) == match origin(update, x, y).resolved(@source.pixels) {
        :before(from_x, from_y) => (old @source).at(from_x, from_y)
        :color(color) => color
        :stored(_) => 0
      }
    }
  }

  proof if @piece_size is none { @backlog.refresh.one_tile_is_all_or_nothing() }
  if @is_refresh_due and @piece_size is none { return }
  if @priority.plan_draw(update, @backlog) is some(plan)
      and intake.queue_draw(edit @backlog, update, @source, plan) {
    // It may have dropped the last tiles of a refresh.
    @is_refresh_due = @backlog.refresh.is_due()
  } else {
    start_refresh(edit @backlog, edit @priority, edit @is_refresh_due, is_asked_for: false)
  }
}

fn Queue.begin_next(edit self) {
  proved require @outbox.is_empty() and not @is_drained()

  claim not @outbox.is_empty() and @sent() == (old self).sent()
  claim @unsent_bytes() == (old self).unsent_bytes()
  claim if @is_refresh_due { old @is_refresh_due }

  proof if @piece_size is none { @backlog.refresh.one_tile_is_all_or_nothing() }
  match @priority.next(@backlog) {
    :tile(tile) => begin_tile(edit @outbox, edit @backlog, @source, tile)
    :queued(pick) => begin_pick(edit @outbox, edit @backlog, @source, pick)
  }

  @is_refresh_due = @backlog.refresh.is_due()
  if @backlog.is_empty() and not @is_refresh_due { @priority.start_over() }
}

fn begin_tile(edit outbox: Outbox, edit backlog: Backlog, source: Screen, tile: Size) {
  proved require outbox.is_empty() and is_on_its_way(source, outbox, backlog)
  proved require tile < backlog.refresh.is_waiting.size and backlog.refresh.is_waiting[tile]

  claim is_on_its_way(source, outbox, backlog)
  claim not outbox.is_empty() and outbox.given == old outbox.given
  claim outbox.unsent().size == old backlog.refresh.bytes - backlog.refresh.bytes
  claim backlog.refresh.is_waiting == (old backlog.refresh.is_waiting).with_item_at(tile, false)

  spec earlier = begun(source, outbox).whole
  area = backlog.refresh.area_of(tile)
  header = Header { area, kind: if area == source.area() { :refresh } else { :block } }
  outbox.begin(header, Rows.of(source, area), source.pixels)
  proof transcript.reading_a_whole_update(source.area(), outbox.given, header, outbox.unsent())
  prove every x: Int {
    every y: Int {
      color_after(begun(source, outbox).whole, x, y)
        == if area.has(x, y) { source.at(x, y) } else { color_after(earlier, x, y) }
    }
  }

  // The tile may be newer than what's queued, but no copy can carry that anywhere else.
  proof backlog.waiting_tiles_stay_in_place()
  backlog.remove_tile(tile)
}

fn begin_pick(edit outbox: Outbox, edit backlog: Backlog, source: Screen, pick: Pick) {
  spec before = (old backlog).lineup

  proved require outbox.is_empty() and is_on_its_way(source, outbox, backlog)
  proved require pick.index < before.size and can_send(before, backlog.refresh.grid, pick)

  claim is_on_its_way(source, outbox, backlog)
  claim not outbox.is_empty() and outbox.given == old outbox.given
  claim outbox.unsent().size == old backlog.bytes_in_pieces - backlog.bytes_in_pieces
  claim if pick.area == before.updates()[pick.index].area and (old backlog).is_within_limits() {
    backlog.is_within_limits()
  }

  spec earlier = begun(source, outbox).whole
  update = backlog.remove(pick)
  outbox.begin(update.header(), update.rows(), backlog.pool.pixels)
  proof transcript.reading_a_whole_update(
    source.area(),
    outbox.given,
    update.header(),
    outbox.unsent(),
  )
  prove every x: Int {
    every y: Int {
      color_after(begun(source, outbox).whole, x, y)
        == color_of(origin(update, x, y).resolved(backlog.pool.pixels), earlier)
    }
  }
}

// This takes a queue's fields, since its claims don't hold while a draw is only on the source.
fn start_refresh(
  edit backlog: Backlog,
  edit priority: Priority,
  edit is_refresh_due: Bool,
  is_asked_for: Bool,
) {
  backlog.start_refresh()
  priority.count_refresh(is_asked_for)
  is_refresh_due = true
}

// Returns none for a rectangle that's on the screen but has no pixels.
fn area_on(screen: Screen, rect: Rect) -> Area? fails Refused {
  fits_across = 0 <= rect.x <= screen.width and 0 <= rect.width <= screen.width - rect.x
  fits_down = 0 <= rect.y <= screen.height and 0 <= rect.height <= screen.height - rect.y
  if not (fits_across and fits_down) { fail Refused.off_screen(rect) }
  Area.between(rect.x, rect.y, rect.x + rect.width, rect.y + rect.height)
}

// Returns the part of the screen that's within `radius` of a point.
fn area_around(screen: Screen, point: Point, radius: Size) -> Area? {
  if not (-radius <= point.x < screen.width + radius) { return none }
  if not (-radius <= point.y < screen.height + radius) { return none }
  Area.between(
    max(point.x - radius, 0),
    max(point.y - radius, 0),
    min(point.x + radius + 1, screen.width),
    min(point.y + radius + 1, screen.height),
  )
}

fn is_block_for(area: Area, pixel_count: Size, stride: Size?) -> Bool {
  step = stride else return pixel_count == area.pixel_count()
  step >= area.width() and i128(step) * (area.height() - 1) + area.width() <= pixel_count
}

spec fn is_on(screen: Screen, rect: Rect) -> Bool {
  0 <= rect.x <= rect.x + rect.width <= screen.width
    and 0 <= rect.y <= rect.y + rect.height <= screen.height
}

spec fn is_in(rect: Rect, x: Int, y: Int) -> Bool {
  rect.x <= x < rect.x + rect.width and rect.y <= y < rect.y + rect.height
}

spec fn has_pixels_for(rect: Rect, count: Int, stride: Size?) -> Bool {
  if rect.width == 0 or rect.height == 0 { return true }
  step = stride else return count == rect.width * rect.height
  step >= rect.width and (rect.height - 1) * step + rect.width <= count
}

// What has begun sending is whole updates that each fit in the outbox. Those, with the backlog,
// draw the source.
spec fn is_on_its_way(source: Screen, outbox: Outbox, backlog: Backlog) -> Bool {
  reading = begun(source, outbox)
  reading.is_between_updates()
    and (every message in reading.whole {
      wire.header_size + message.body.size <= outbox.capacity()
    })
    and draws(source, reading.whole, backlog)
    and backlog.refresh.screen == source.area()
    and backlog.refresh.grid.max_size == outbox.capacity()
    and can_go_on(backlog.lineup, backlog.refresh.grid)
}

// What a viewer will have read once the outbox is empty.
spec fn begun(source: Screen, outbox: Outbox) -> Reading {
  read(source.area(), outbox.given + outbox.unsent())
}

// Whether the messages, followed by the backlog, give each pixel the color that it has on a screen.
// That leaves out a pixel that the refresh has yet to send, if the backlog leaves it as it was.
spec fn draws(screen: Screen, messages: [Message], backlog: Backlog) -> Bool {
  every x: Int {
    every y: Int {
      if screen.area().has(x, y) {
        screen.at(x, y) == color_of(backlog.effect(x, y), messages)
          or (backlog.refresh.has(x, y) and backlog.effect(x, y) == Origin.before(x, y))
      }
    }
  }
}

spec fn color_of(effect: Origin, earlier: [Message]) -> Int {
  match effect {
    :color(color) => color
    :before(x, y) => color_after(earlier, x, y)

    // An effect is never this, and no pixel has this color.
    :stored(_) => -1
  }
}

// The queue's half of the rule that the viewer matches the source.
pub proof fn Queue.has_sent_its_picture(self) {
  require @is_drained()

  spec reading = read(@source.area(), @sent())

  claim reading.is_between_updates() and reading.is_shown_on(@source)
}

pub proof fn Queue.has_sent_no_damage(self) {
  claim not read(@source.area(), @sent()).is_damaged()

  if read(@source.area(), @sent()).is_damaged() {
    transcript.damage_is_final(@source.area(), @sent(), @outbox.unsent())
  }
}
