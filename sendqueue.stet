// A queue of drawing updates for a distant screen.

pub module

// No input can crash a program that uses this, not even the bytes that a viewer is sent.
must not panic

import ./src/area
import ./src/backlog
import ./src/grid
import ./src/link
import ./src/queue
import ./src/screen
import ./src/viewer

pub type Point = area.Point
pub type Rect = area.Rect
pub type Pixel = screen.Pixel
pub type Side = screen.Side
pub type Screen = screen.Screen
pub type Queue = queue.Queue
pub type Limit = backlog.Limit
pub type PieceSize = grid.PieceSize
pub type Options = queue.Options
pub type Refused = queue.Refused
pub type Viewer = viewer.Viewer
pub type Damaged = viewer.Damaged
pub type Link = link.Link
