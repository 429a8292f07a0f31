// How the wind could have been found, which any replay shows for free.
import ../game
import ../solving
import ./clues { Account }

pub view Working() {
  <label>
    <input
      type="checkbox"
      role="switch"
      checked={solving.shows_working}
      on.change={solving.show_working(checked)}
    />
    "Show the working"
  </label>
  if solving.shows_working {
    <div class="outcome">
      <p>
        "The working gives a wind from "<b>"{solving.working.wind()}°"</b>", and the true one was "
        <b class="true">"{game.farm.front.bearing()}°"</b>"."
      </p>
      <small>"Starts are rounded to tenths, which may leave it a few degrees out."</small>
    </div>
    for clue in solving.shown_clues { <Account clue={clue}/> }
  }
}
