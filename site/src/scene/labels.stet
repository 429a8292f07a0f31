// What's written at a turbine's foot, which is the point where it feels the wind.
import ../rules/starts { Start }
import ../rules/turbine { Weight }
import ../words

pub view SeenLabel(start: Start, order: Int, is_turning: Bool) {
  turbine = start.turbine

  <g
    class="seen-label {turbine.weight.name}-weight"
    transform="translate({turbine.spot.x} {turbine.spot.y})"
  >
    <g class="label">
      if is_turning {
        <circle class="ripple" r="14"/>
        <circle class="foot" r="14"/>
        <text class="order">"{order}"</text>
        <Time time={start.time}/>
      } else {
        <circle class="foot" r="6"/>
      }
      <Delay weight={turbine.weight}/>
    </g>
  </g>
}

pub view HiddenLabel(start: Start, letter: Str, is_picked: Bool, is_turning: Bool, is_first: Bool) {
  turbine = start.turbine

  <g
    class="hidden-label {turbine.weight.name}-weight"
    class.picked={is_picked}
    transform="translate({turbine.spot.x} {turbine.spot.y})"
  >
    <g class="label">
      if is_turning {
        <circle class="ripple" r="14"/>
        <Time time={start.time}/>
        if is_first { <FirstFlag/> }
      }
      <rect class="badge" x="-16" y="-16" width="32" height="32" rx="8"/>
      <text class="letter">{letter}</text>
      <Delay weight={turbine.weight}/>
    </g>
  </g>
}

view FirstFlag() {
  <g class="first" transform="translate(-40 -1)">
    <rect x="-20" y="-12" width="40" height="24" rx="5"/>
    <text>"1st"</text>
  </g>
}

view Time(time: Int) {
  <g class="time" transform="translate(0 29)">
    <rect x="-29" y="-12" width="58" height="24" rx="12"/>
    <text>"{words.tenths(time)} s"</text>
  </g>
}

view Delay(weight: Weight) {
  if weight.delay > 0 {
    <g class="delay" transform="translate(41 -1)">
      <rect x="-22" y="-11" width="44" height="22" rx="5"/>
      <text>"+{words.tenths(weight.delay)}"</text>
    </g>
  }
}
