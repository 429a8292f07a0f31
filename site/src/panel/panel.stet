// What to do next, beside the hillside.
import icons { Icon }
import ../clock
import ../game
import ../rules/hillsides { Hillside }
import ../rules/turbine { Weight }
import ../scene/machines { Machine }
import ../words
import ./answer { Answer }
import ./summary { Summary }
import ./verdict { Verdict }
import ./working { Working }

pub view Panel() {
  task start_at_top {
    restart on game.phase, game.shows_summary

    Window.scroll("panel", 0, 0)
  }

  // The panel takes the focus when the button that had it goes.
  <section id="panel" class="panel" tabindex="-1">
    if game.shows_summary { <Summary/> } else { <Guide/> }
    if game.phase is :revealed(_) { <Working/> }
    <Delays/>
  </section>
}

view Guide() {
  <hgroup>
    <p class="eyebrow">"Hillside {Int(game.hillside) + 1} of {Hillside.all.size}"</p>
    <h2>{game.hillside.title}</h2>
  </hgroup>
  match game.phase {
    :still => <Invitation/>
    :watching => <Watching/>
    :aiming | :picking => <Answer/>
    :revealed(guess) => <Verdict guess={guess}/>
  }
}

view Invitation() {
  <p class="lesson">{hillsides.lesson(game.hillside)}</p>
  <ol class="plan">
    <li><b>"Watch"</b>" the order in which they start."</li>
    <li><b>"Draw"</b>" the way the wind went, and lock it in."</li>
    <li><b>"Predict"</b>" which turbine in the fog wakes next."</li>
  </ol>
  <button class="primary cue" on.click={clock.play_or_pause()}>
    <Icon name={icons.wind}/>"Let the wind come"
  </button>
}

view Watching() {
  live turning = game.farm.seen.count(turbine => game.round.is_turning(turbine))

  <p class="lesson">{hillsides.lesson(game.hillside)}</p>
  <p class="count" role="status">"{@turning} of {game.farm.seen.size} turning"</p>
}

view Delays() {
  <div class="delays">
    <p>"How long each size waits after the wind reaches it"</p>
    <ul>
      for weight in Weight.all {
        <li class="{weight.name}-weight">
          <svg viewBox="-50 -146 100 156" aria-hidden="true">
            <Machine weight={weight} is_turning={false}/>
          </svg>
          <span>"{weight.label} "<b>"+{words.tenths(weight.delay)} s"</b></span>
        </li>
      }
    </ul>
  </div>
}
