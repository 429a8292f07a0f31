// The string, the witness and the knot. These views are given the working, and never the front.
// Their lines are solid and have ends, so neither looks like the player's edge.
import ../rules/clues { Clue }
import ../rules/working { Working }

// How far the knot's line goes on past the knot and the witness, to show beyond their labels.
const overhang = 110.0

// These go under the player's edge, which may be laid along one.
pub view Lines(working: Working, shown: List<Clue>) {
  if shown.has(:knot) { <Line class="knot-line" path={knot_line(working)}/> }
  if shown.has(:string) {
    (from, to) = (working.early.turbine.spot, working.late.turbine.spot)
    <Line class="string" path="M{from.x} {from.y} L{to.x} {to.y}"/>
  }
}

view Line(path: Str, ...g) {<g ...><path class="casing" d={path}/><path class="core" d={path}/></g>}

fn knot_line(working: Working) -> Text {
  ((x, y), foot) = (working.knot(), working.witness.turbine.spot)
  (across, down) = (F64(foot.x) - x, F64(foot.y) - y)
  beyond = overhang / across.hypot(down)
  along = [-beyond, 1.0 + beyond].map(
    share => "{(x + share * across).round_to(1)} {(y + share * down).round_to(1)}"
  )

  "M{along[0]} L{along[1]}"
}

// These go over the turbines and under their labels. Each is wider than a foot and taller than a
// start's tag, so it still shows if it lies under one.
pub view Marks(working: Working, shown: List<Clue>) {
  if shown.has(:string) {
    foot = working.witness.turbine.spot
    <g class="witness" transform="translate({foot.x} {foot.y})">
      <g class="sign"><circle class="casing" r="32"/><circle class="core" r="32"/></g>
    </g>
  }

  if shown.has(:knot) {
    (x, y) = working.knot()
    <g class="knot" transform="translate({x.round_to(1)} {y.round_to(1)})">
      <g class="sign">
        <path class="casing" d={diamond}/>
        <path class="core" d={diamond}/>
        <circle r="5"/>
      </g>
    </g>
  }
}

const diamond = "M0 -23 L23 0 L0 23 L-23 0 Z"
