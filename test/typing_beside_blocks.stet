// Types a key once a second, beside a video in the background and a second one that's
// drawn as small blocks. Each key has to show within half a second, and no refresh may become due.

import sendqueue { Rect }
import ./desk { Desk, frame_time, glyph, rect }
import ./scenes { blocks_of }

fn longest_wait(video: Rect, blocks: [Rect], length: Duration) -> Duration {
  var desk = Desk()
  desk.queue.set_background(video)
  while desk.now < length {
    if desk.is_time_for(frame_time) {
      desk.put(video)
      for block in blocks { desk.put(block) }
    }

    if desk.is_time_for(1s) { desk.type_key(glyph(1400 + 8 * desk.now.seconds(), 900)) }
    if desk.queue.is_refresh_due { panic("a refresh became due") }
    desk.run()
  }

  desk.finish()
  desk.longest_wait
}

fn main() -> u8 {
  var code: u8 = 0
  for video in [rect(100, 100, 640, 360), rect(100, 100, 1280, 720)] {
    for (width, height, length) in [(8, 16, 10s), (64, 63, 60s), (512, 693, 60s)] {
      longest = longest_wait(video, blocks_of(rect(1400, 100, 512, 693), width, height), length)
      Console.print("{video.width} wide, and blocks of {width} by {height}: a key took {longest}")
      if longest > 500ms { code = 1 }
    }
  }

  code
}
