// The two steps of an answer. The arrow and the pick can each be given here or on the hillside.
import icons { Icon }
import ../clock
import ../game
import ../history
import ../moving
import ../rules/compass { Bearing, Turn }
import ../rules/ground { Spot }
import ../rules/score { Pick }
import ../scene/sketching
import ../slider { Slider }
import ../words
import ./clues { Clues }

live is_locked = game.phase == :picking

pub view Answer() {
  <Direction/>
  if @is_locked {
    <Prediction/>
    <button class="primary" disabled={game.round.pick is none} on.click={game.reveal_front()}>
      "Reveal the front"
    </button>
  } else {
    <p id="warning" class="warning">
      "Locking is final: the arrow can't be turned again. Then the turbines in the fog appear, and you pick one."
    </p>
    <button
      class="primary"
      aria-describedby="warning"
      disabled={game.round.arrow is none}
      on.click={game.lock_arrow()}
    >
      <Icon name={icons.lock}/>"Lock in the arrow"
    </button>
  }
  <div class="pair">
    <button on.click={clock.watch_again()}><Icon name={icons.repeat}/>"Watch again"</button>
    <button disabled={not history.can_undo} on.click={moving.undo()}>
      <Icon name={icons.undo_2}/>"Undo"
    </button>
  </div>
  <Clues/>
}

// Until there's an arrow the slider rests below 0, or moving it to due north would be no move.
const undrawn = -1

fn aim(bearing: Bearing?) { moving.make(() => game.aim(bearing)) }

fn nudge(degrees: Turn) { aim(compass.turned(game.round.arrow else 0, degrees)) }

view Direction() {
  live arrow = game.round.arrow

  <div class="step" class.done={@arrow is not none}>
    if @is_locked {
      <h3>"Your arrow is locked"</h3>
      <p>"Drag across the hill to slide its edge over the turbines in the fog."</p>
    } else {
      <h3>"Draw the wind"</h3>
      <p>"Drag across the hill the way the gust went. The dashed line is its edge."</p>
    }
    <p class="reading" role="status">
      if @arrow is some(bearing) { "From the {words.wind(bearing)}" } else { "No arrow yet" }
    </p>
    <div class="dial">
      <button
        class="icon"
        aria-label="Turn anticlockwise"
        disabled={@is_locked}
        on.click={nudge(-1)}
      >
        <Icon name={icons.rotate_ccw}/>
      </button>
      <Slider
        handle={:arrow_slider}
        aria-label="Wind from"
        aria-valuetext={@arrow.map(bearing => words.wind(bearing)) else "not drawn"}
        min={if @arrow is none { undrawn } else { 0 }}
        max="359"
        disabled={@is_locked}
        notch={@arrow else undrawn}
        on.slide={aim(Bearing.of(value))}
      />
      <button class="icon" aria-label="Turn clockwise" disabled={@is_locked} on.click={nudge(1)}>
        <Icon name={icons.rotate_cw}/>
      </button>
    </div>
    <EdgePlace/>
  </div>
}

// A turbine, under the number or the letter at its foot.
data Landmark { key name: Text, spot: Spot }

fn landmarks() -> List<Landmark> {
  var all = List<Landmark>()
  for i, start in game.seen_starts {
    all.push(Landmark { name: "{i + 1}", spot: start.turbine.spot })
  }

  if not game.shows_hidden { return all }
  for i, turbine in game.farm.hidden {
    all.push(Landmark { name: words.letter(Pick(i)), spot: turbine.spot })
  }

  all
}

view EdgePlace() {
  live places = landmarks()
  live chosen = @places.first_where(place => sketching.is_laid_on(place.spot))?.name else ""

  <label class="edge-place">
    "Lay the edge on turbine"
    <select
      disabled={game.round.arrow is none}
      value={@chosen}
      on.change={sketching.lay_on(@places.first_where(place => place.name == value)?.spot)}
    >
      <option value="">"None"</option>
      for place in @places { <option value={place.name}>{place.name}</option> }
    </select>
  </label>
}

view Prediction() {
  <div class="step" class.done={game.round.pick is not none}>
    <h3 id="which">"Which wakes next?"</h3>
    <p>"These are all still asleep in the fog."</p>
    <div class="choices" role="group" aria-labelledby="which">
      for i, turbine in game.farm.hidden key i {
        pick = Pick(i)
        <button
          aria-label="Turbine {words.letter(pick)}"
          aria-pressed={game.round.pick == pick}
          on.click={moving.choose(pick)}
        >
          <b>{words.letter(pick)}</b>
          <small>"+{words.tenths(turbine.weight.delay)} s"</small>
        </button>
      }
    </div>
  </div>
}
