// The turbines. A rotor always faces the viewer, rests at the same angle and spins clockwise. These
// views are told whether it's turning, and nothing about the wind.
import ../rules/turbine { Turbine, Weight }

table scale_of(weight: Weight) -> F64 {
  :light  => 0.74
  :medium => 0.93
  :heavy  => 1.14
}

// The foot of the tower is at the origin.
pub view Machine(weight: Weight, is_turning: Bool) {
  <g
    class="machine {weight.name}-weight"
    class.turning={is_turning}
    transform="scale({scale_of(weight)})"
  >
    <ellipse class="shadow" cy="2" rx="22" ry="7"/>
    <path class="tower" d="M-5 0 L-2.2 -78 H2.2 L5 0 Z"/>
    <path class="tower-shade" d="M1 0 L0.6 -78 H2.2 L5 0 Z"/>
    <g transform="translate(0 -80)">
      <circle class="disc" r="44"/>
      <g class="rotor">
        for angle in [0, 120, 240] {
          <g transform="rotate({angle})">
            <path class="blade" d="M-1.6 0 C-3 -8 -2.6 -30 -1 -44 H1 C3 -32 8 -14 2 0 Z"/>
            <path class="tip" d="M-2.1 -31 L-1 -44 H1 L3.7 -31 Z"/>
          </g>
        }
      </g>
      <circle class="hub" r="5"/>
    </g>
  </g>
}

pub view Standing(turbine: Turbine, is_turning: Bool, is_fogbound: Bool = false) {
  <g
    class="turbine"
    transform="translate({turbine.spot.x} {turbine.spot.y})"
    class.fogbound={is_fogbound}
  >
    <Machine weight={turbine.weight} is_turning={is_turning}/>
  </g>
}
