// The land and the sky. They're the same for every wind, and nothing in them drifts or leans.
import random
import ./frame

pub view Sky() {
  <linearGradient id="dawn" gradientUnits="userSpaceOnUse" x1="0" y1="-260" x2="0" y2="10">
    <stop offset="0" stop-color="#8fbdd6"/>
    <stop offset="0.55" stop-color="#cfe0e2"/>
    <stop offset="1" stop-color="#ffe2b8"/>
  </linearGradient>
  <radialGradient id="sun">
    <stop offset="0.16" stop-color="#fffdf2"/>
    <stop offset="0.19" stop-color="#fff3cf" stop-opacity="0.8"/>
    <stop offset="1" stop-color="#ffe9b8" stop-opacity="0"/>
  </radialGradient>
  <rect x="-3000" y="-3000" width="7100" height="3200" fill="url(#dawn)"/>
  <circle cx="905" cy="-58" r="150" fill="url(#sun)"/>
  <path
    fill="#a9bfcb"
    d="M-3000 -20 L-700 -70 Q-450 -10 -200 -50 Q-40 -96 110 -62 Q230 -38 340 -66 Q430 -86 560 -48 Q760 -14 980 -46 Q1150 -84 1330 -50 Q1600 -10 1900 -70 L4100 -20 V200 H-3000 Z"
  />
  <path
    fill="#86a7ac"
    d="M-3000 10 L-600 -20 Q-250 10 -20 -26 Q120 -46 300 -18 Q600 20 850 -14 Q1040 -40 1240 -12 Q1500 20 1900 -30 L4100 10 V200 H-3000 Z"
  />
}

// Each fold of the hill is a paler band with a darker foot.
const fold_tops = [150, 350, 560, 790]

pub view Land() {
  <linearGradient id="turf" gradientUnits="userSpaceOnUse" x1="0" y1="0" x2="0" y2="800">
    <stop offset="0" stop-color="#5f9a68"/>
    <stop offset="1" stop-color="#33724f"/>
  </linearGradient>
  <linearGradient id="fold" x1="0" y1="0" x2="0" y2="1">
    <stop offset="0" stop-color="#c5e08a" stop-opacity="0.22"/>
    <stop offset="1" stop-color="#c5e08a" stop-opacity="0"/>
  </linearGradient>
  <pattern id="tufts" width={tile} height={tile} patternUnits="userSpaceOnUse">
    <path
      d={tufts(1)}
      fill="none"
      stroke="#1f5a3e"
      stroke-opacity="0.4"
      stroke-width="1.6"
      stroke-linecap="round"
    />
    <path
      d={tufts(2)}
      fill="none"
      stroke="#b9dc94"
      stroke-opacity="0.35"
      stroke-width="1.4"
      stroke-linecap="round"
    />
    <path
      d={flowers()}
      stroke="#fff6d0"
      stroke-opacity="0.7"
      stroke-width="3.5"
      stroke-linecap="round"
    />
  </pattern>
  <path d={frame.hill} fill="url(#turf)"/>
  for i, top in fold_tops key i {
    <path
      fill="url(#fold)"
      transform="translate({i % 2 * -520 + i * 60} {top})"
      d="M-3000 0 H-1300 Q-900 -70 -500 0 T300 0 T1100 0 T1900 0 T2700 0 H4700 V210 H-3000 Z"
    />
  }
  <path d={frame.hill} fill="url(#tufts)"/>
}

const tile = 430

fn tufts(seed: Int) -> Text { scatter(seed, 26, "m-3 0 l-3 -7 m6 7 v-10 m3 10 l3 -7") }

fn flowers() -> Text { scatter(3, 12, "h0.1 m7 4 h0.1") }

// A path that repeats a small mark at scattered places in one tile.
fn scatter(seed: Int, count: Int, mark: Str) -> Text {
  var rng = random.new(seed), path = ""
  for _ in 0..count {
    path.add("M{12 + rng.below(tile - 24)} {12 + rng.below(tile - 24)} {mark} ")
  }

  path
}

const copses = [
  (-190, 30), (-150, 36), (52, 24), (84, 22), (112, 16), (742, 2), (770, 8), (1034, 28), (1066, 32),
  (1290, 20), (1322, 16),
]

pub view Trees() {
  for i, (x, y) in copses key i {
    <g transform="translate({x} {y}) scale({0.8 + F64(i * 7 % 5) * 0.1})">
      <path d="M0 0 V-14" stroke="#4c6a5e" stroke-width="3"/>
      <ellipse cy="-25" rx="14" ry="17" fill="#5c8876"/>
      <ellipse cx="3" cy="-29" rx="8" ry="10" fill="#739d83"/>
    </g>
  }
}

pub view NorthMark() {
  <g transform="translate(36 -76)" fill="#18302a" opacity="0.75">
    <path d="M0 -26 L9 2 L0 -4 L-9 2 Z"/>
    <text y="22" text-anchor="middle" font-size="19" font-weight="700">"N"</text>
  </g>
}
