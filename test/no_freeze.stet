// With no piece size, no scene with copies freezes any pixel for 10 seconds.

import ./scenes { Scene }

fn main() -> u8 {
  scenes.run_all(scenes.with_copies()
    .map(((title, draws)) => Scene { title, draws, piece_size: none }))
}
