// The front made visible. All of this is drawn for a north wind, whose edge is a level line moving
// down the picture, and is then turned to the true bearing.
import random
import ../rules/front { Front, second }

// Enough stripes to cover the widest window.
const stripe_count = 40

pub view Paint(front: Front, clock: Int, zero: Int) {
  live pace = F64(front.east).hypot(F64(front.south))
  live edge = (F64(clock) / @pace).round_to(1)
  live stripe = F64(second) / @pace

  <g clip-path="url(#hill)">
    <g class="paint" transform="rotate({front.bearing()})">
      <clipPath id="swept">
        <rect x="-4000" y={@edge - 8000.0} width="8000" height="8000"/>
      </clipPath>
      <g clip-path="url(#swept)">
        <rect x="-4000" y="-4000" width="8000" height="8000" fill="#6ba043" opacity="0.93"/>
        <Stripes from={F64(zero) / @pace} stripe={@stripe}/>
        <CombedGrass/>
      </g>
      <g class="leading-edge" transform="translate(0 {@edge})"><Edge/></g>
    </g>
  </g>
}

// Like a mown lawn, with a stripe for each second on the page's clock.
view Stripes(from: F64, stripe: F64) {
  for i in 0..stripe_count by 2 {
    top = from + F64(i - stripe_count / 2) * stripe
    <rect
      class="stripe"
      x="-4000"
      y={top.round_to(1)}
      width="8000"
      height={stripe.round_to(1)}
      fill="#e9d869"
      opacity="0.32"
    />
  }
}

view CombedGrass() {
  <pattern id="combed" width="300" height="300" patternUnits="userSpaceOnUse">
    <path
      d={strokes(4, 46, 270, 270, 20)}
      fill="none"
      stroke="#39692a"
      stroke-opacity="0.4"
      stroke-width="1.6"
      stroke-linecap="round"
    />
    <path
      d={strokes(5, 40, 270, 270, 24)}
      fill="none"
      stroke="#fffbd0"
      stroke-opacity="0.5"
      stroke-width="1.6"
      stroke-linecap="round"
    />
  </pattern>
  <rect x="-4000" y="-4000" width="8000" height="8000" fill="url(#combed)"/>
}

view Edge() {
  <linearGradient id="glow" x1="0" y1="0" x2="0" y2="1">
    <stop offset="0" stop-color="#fffbe0" stop-opacity="0"/>
    <stop offset="1" stop-color="#fffbe0" stop-opacity="0.85"/>
  </linearGradient>
  <rect x="-4000" y="-70" width="8000" height="70" fill="url(#glow)"/>
  <path
    transform="translate(-2000 -130)"
    d={strokes(6, 150, 4000, 60, 66)}
    fill="none"
    stroke="white"
    stroke-opacity="0.75"
    stroke-width="2"
    stroke-linecap="round"
  />
  <path d="M-4000 0 H4000" stroke="var(--wind)" stroke-width="4"/>
}

// A path of slightly bowed strokes that run downwind, scattered over a box.
fn strokes(seed: Int, count: Int, width: Int, depth: Int, longest: Int) -> Text {
  var rng = random.new(seed), path = ""
  for _ in 0..count {
    length = longest - rng.below(longest / 2)
    path.add(
      "M{4 + rng.below(width)} {2 + rng.below(depth)} q{rng.below(7) - 3} {length / 2} 0 {length} "
    )
  }

  path
}
