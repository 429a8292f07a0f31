// The part of the picture that's always in view: a hill as large as the map, and a strip of sky.
import ../rules/ground
import ../rules/panning { Pan }

pub const sky = 120
pub const width = ground.width
pub const height = ground.depth + sky
pub const view_box = "0 {-sky} {width} {height}"

// The same frame, for a picture that's drawn in the map's own units.
pub fn view_box_on_map(pan: Pan) -> Text { "{-pan.east} {-sky - pan.south} {width} {height}" }

// The skyline and all below it. It runs far past the map, to fill a window of any shape.
pub const hill = "M-3000 60 L-900 50 C-500 -30 -250 50 0 22 C200 0 330 -22 560 -16 C800 -10 930 26 1100 22 C1400 14 1600 -30 2000 40 L4100 60 V4000 H-3000 Z"

// A place in the picture, which may be off the map.
pub data Point { x: F64, y: F64 }

// The place on the map that's drawn at this point of the hill.
pub fn Point.on_map(self, pan: Pan) -> Point {
  Point { x: @x - F64(pan.east), y: @y - F64(pan.south) }
}

// The frame is as large as fits in its box, and centered there. The rest shows more of the land.
pub fn from_screen(x: F64, y: F64, box_width: F64, box_height: F64) -> Point {
  scale = min(box_width / F64(width), box_height / F64(height))
  Point {
    x: (x - box_width / 2.0) / scale + F64(width) / 2.0,
    y: (y - box_height / 2.0) / scale + F64(height) / 2.0 - F64(sky),
  }
}

expect from_screen(100.0, 60.0, 750.0, 440.0) == Point { x: 0.0, y: 0.0 }
expect from_screen(550.0, 520.0, 550.0, 600.0) == Point { x: 1100.0, y: 760.0 }
