// Fog lies on every side of the farm. It's drawn from the turbines in view alone, so it doesn't
// mark the hidden ones.
import random
import ./frame

data Bank { x: Int, y: Int, radius: Int }

const banks = lay_banks()

fn lay_banks() -> List<Bank> {
  var rng = random.new(8), laid = List<Bank>()
  for row in 0..6 {
    for column in 0..6 {
      x = column * 330 - 400 + rng.below(240)
      laid.push(Bank { x, y: row * 150 + rng.below(90), radius: 170 + rng.below(130) })
    }
  }

  laid
}

pub view Fog(clearings: List<(Int, Int)>) {
  <radialGradient id="clearing">
    <stop offset="0.45" stop-color="black"/>
    <stop offset="0.7" stop-color="black" stop-opacity="0.55"/>
    <stop offset="1" stop-color="black" stop-opacity="0"/>
  </radialGradient>
  <radialGradient id="bank">
    <stop offset="0" stop-color="white" stop-opacity="0.7"/>
    <stop offset="0.5" stop-color="white" stop-opacity="0.35"/>
    <stop offset="1" stop-color="white" stop-opacity="0"/>
  </radialGradient>
  <mask id="foggy" maskUnits="userSpaceOnUse" x="-1500" y="-200" width="4100" height="2400">
    <rect x="-1500" y="-200" width="4100" height="2400" fill="white"/>
    for i, (x, y) in clearings key i {
      <circle cx={x} cy={y - 20} r="215" fill="url(#clearing)"/>
    }
  </mask>
  <g class="fog" mask="url(#foggy)">
    <path d={frame.hill} fill="#dde8e6" opacity="0.66"/>
    for i, bank in banks key i {
      <ellipse cx={bank.x} cy={bank.y} rx={bank.radius} ry={bank.radius / 4} fill="url(#bank)"/>
    }
  </g>
}
