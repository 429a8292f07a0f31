// The next clue with its price, and what those that have been taken say.
import icons { Icon }
import ../rules/clues { Clue }
import ../rules/working { ShownStart, Working }
import ../solving
import ../words
import ./arrivals { Arrivals }

pub view Clues() {
  // This takes the focus when the last clue's button goes.
  <div class="clues" tabindex="-1">
    if solving.offered_clue is some(clue) { <Offer clue={clue}/> }
    <p class="sr-only announcement" role="status">
      if solving.shown_clues.last() is some(clue) { "{clue.title}. {spoken(clue)}" }
    </p>
    // The newest is first, so that it shows just below the button, which stays where it was.
    for clue in solving.shown_clues.reversed() { <Account clue={clue}/> }
  </div>
}

// The button stays to offer the next clue. Stet and double_press.stet both count two quick presses
// on one control as two, so without this a double click would buy two clues.
fn buy(clue: Clue, event: PointerEvent) {
  if event.click_count < 2 { solving.take_clue(clue) }
}

view Offer(clue: Clue) {
  <button
    class="offer"
    aria-label="Take a clue"
    aria-describedby="next-clue"
    on.click={buy(clue, event)}
  >
    <Icon name={icons.lightbulb}/>"Take a clue"
    <small id="next-clue">"{clue.title}, {clue.price} points"</small>
  </button>
}

pub view Account(clue: Clue) {
  <div class="account about-{clue.name}">
    <h3>{clue.title}</h3>
    <p>{sentence(clue, solving.working)}</p>
    if clue == :arrivals { <Arrivals/> }
  </div>
}

fn sentence(clue: Clue, working: Working) -> Text {
  Working { early, late, witness } = working
  match clue {
    :arrivals => "The wind reached each turbine at its start, less its delay."
    :string => "It runs from the earliest arrival, {named(early)}, to the latest, {named(late)}. The ring is on the witness, {named(witness)}. Where on the string was the wind as it reached the witness?"
    :knot => "It's {working.percent()}% of the way from {early.number} to {late.number}. The wind got there as it reached turbine {witness.number}. It blew square to the line through the two, toward the string's later end, at {late.number}."
  }
}

fn named(shown: ShownStart) -> Text {
  "turbine {shown.number} at {words.tenths(shown.arrival())} s"
}

// A table isn't announced well, so its arrivals are read out as a list.
fn spoken(clue: Clue) -> Text {
  if clue != :arrivals { return sentence(clue, solving.working) }
  "The wind reached {solving.shown_starts.map(named).join(", ")}."
}
