// Arrows on the hillside. Each is drawn pointing south from the origin and then turned by its
// bearing, since a wind from the north blows south.
import ../rules/compass { Bearing }
import ./frame { Point }

pub view Arrow(length: F64, ...g) {
  <g class="arrow" ...>
    <path class="halo" d={outline(length)}/>
    <path class="body" d={outline(length)}/>
  </g>
}

fn outline(length: F64) -> Text { "M-3 0 H3 V{length - 24.0} h9 L0 {length} l-12 -24 h9 Z" }

// Where the player's arrow lies, in whole units. Only its bearing is judged.
pub data Placement { head: Point, length: F64 }

// The player's arrow, with the edge of wind that it implies. It pivots on its head, so the edge can
// be laid on one turbine and swung onto another.
pub view Sketch(bearing: Bearing, placement: Placement) {
  Placement { head, length } = placement

  <g class="sketch yours" transform="translate({head.x} {head.y}) rotate({bearing})">
    <linearGradient id="behind-edge" x1="0" y1="0" x2="0" y2="1">
      <stop offset="0" stop-color="white" stop-opacity="0"/>
      <stop offset="1" stop-color="white" stop-opacity="0.35"/>
    </linearGradient>
    <rect x="-3000" y="-90" width="6000" height="90" fill="url(#behind-edge)"/>
    <path class="edge-halo" d="M-3000 0 H3000"/>
    <path class="edge" d="M-3000 0 H3000"/>
    <Arrow length={length} transform="translate(0 {-length})"/>
  </g>
}
