// A line in the sky that says what to do on the hillside, or what's drawn there.
import ../game
import ../solving

pub view Caption() {
  match game.phase {
    :still | :watching => {}
    :aiming | :picking => <Prompt/>
    :revealed(_) => <Key/>
  }
}

view Prompt() {
  <p class="caption">
    if game.round.arrow is none {
      "Drag an arrow the way the wind went"
    } else if game.phase == :aiming {
      "Lock it in for good to see into the fog"
    } else if game.round.pick is none {
      "Slide the edge, and tap the one that wakes next"
    } else {
      "Happy with that? Reveal the front"
    }
  </p>
}

view Key() {
  <p class="caption">
    if solving.shows_working {
      <span class="swatch for-string">"The string"</span>
      <span class="swatch for-knot">"From the knot to the witness"</span>
    } else {
      <span class="swatch wind">"True wind"</span>
      <span class="swatch shape">"Farm's shape"</span>
      <span class="swatch yours">"Your arrow"</span>
    }
    <span class="wide-only">"Each stripe is one second"</span>
  </p>
}
