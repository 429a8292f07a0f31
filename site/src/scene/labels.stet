// What's written at a turbine's foot, which is the point where it feels the wind.
import ../rules/starts { Start }
import ../rules/turbine { Turbine }
import ../words

// A start shows from when it happens. An arrival is a clue, so it stays wherever the clock is.
pub view SeenLabel(start: Start, order: Int, arrival: Int?, is_turning: Bool) {
  turbine = start.turbine

  <g
    class="seen-label {turbine.weight.name}-weight"
    transform="translate({turbine.spot.x} {turbine.spot.y})"
  >
    <g class="label">
      if is_turning { <circle class="ripple" r="14"/> }
      if is_turning or arrival is not none {
        <circle class="foot" r="14"/>
        <text class="order">"{order}"</text>
        <Time time={arrival else start.time} is_arrival={arrival is not none}/>
      } else {
        <circle class="foot" r="6"/>
      }
      <Delay turbine={turbine}/>
    </g>
  </g>
}

pub view HiddenLabel(start: Start, letter: Str, is_picked: Bool, is_turning: Bool, is_first: Bool) {
  turbine = start.turbine

  <g
    class="hidden-label {turbine.weight.name}-weight"
    class.picked={is_picked}
    transform="translate({turbine.spot.x} {turbine.spot.y})"
  >
    <g class="label">
      if is_turning {
        <circle class="ripple" r="14"/>
        <Time time={start.time} is_first={is_first}/>
      }
      <rect class="badge" x="-16" y="-16" width="32" height="32" rx="8"/>
      <text class="letter">{letter}</text>
      <Delay turbine={turbine}/>
    </g>
  </g>
}

view Time(time: Int, is_first: Bool = false, is_arrival: Bool = false) {
  width = if is_first { 88 } else { 58 }

  <g class="time" class.first={is_first} class.arrival={is_arrival} transform="translate(0 29)">
    <rect x={-width / 2} y="-12" width={width} height="24" rx={if is_arrival { 3 } else { 12 }}/>
    <text>"{if is_first { "1st: " } else { "" }}{words.tenths(time)} s"</text>
  </g>
}

// This goes on the tower. A phone draws labels larger, and there's then no room beside the foot.
view Delay(turbine: Turbine) {
  if turbine.weight.delay > 0 {
    <g class="delay" transform="translate(0 -29)">
      <rect x="-22" y="-11" width="44" height="22" rx="5"/>
      <text>"+{words.tenths(turbine.weight.delay)}"</text>
    </g>
  }
}
