// A second video that's drawn as small blocks and the one in the background both keep moving.

import ./desk { rect }
import ./scenes { Draw, Scene, blocks_of }

fn main() -> u8 {
  blocks = blocks_of(rect(1400, 100, 512, 693), 64, 63).map(block => Draw.put(block))
  scenes.run_all([rect(100, 100, 640, 360), rect(100, 100, 1280, 720)].map(video => Scene {
    title: "beside a video that's {video.width} wide",
    draws: [Draw.put(video)] + blocks,
    background: video,
    limit: 13s,
  }))
}
