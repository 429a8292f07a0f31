// The part of the picture that's always in view: the map, and a strip of sky above it.
import ../rules/ground

pub const sky = 120
pub const width = ground.width
pub const height = ground.depth + sky
pub const view_box = "0 {-sky} {width} {height}"

// The skyline and all below it. It runs far past the map, to fill a window of any shape.
pub const hill = "M-3000 60 L-900 50 C-500 -30 -250 50 0 22 C200 0 330 -22 560 -16 C800 -10 930 26 1100 22 C1400 14 1600 -30 2000 40 L4100 60 V4000 H-3000 Z"
