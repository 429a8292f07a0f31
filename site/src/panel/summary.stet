// The end of a walk.
import icons { Icon }
import ../game
import ../rules/hillsides { Hillside }
import ../rules/planting
import ../rules/pull
import ../rules/score { Score }
import ../saving
import ../scene/fan
import ../words
import ./sharing { ShareButton }

table rank(total: Int) -> Str {
  460..=500 => "Wind reader"
  380..=459 => "Old miller"
  280..=379 => "Kite flyer"
  150..=279 => "Weathercock"
  else      => "Lost hat"
}

pub view Summary() {
  <hgroup>
    <p class="eyebrow">"Walk {game.walk.number} is over"</p>
    <h2>{rank(game.total)}</h2>
  </hgroup>
  <p class="final"><b>"{game.total}"</b>" of {Hillside.all.size * score.full_points} points"</p>
  <p class="best">
    if game.total >= saving.best { "That's your best yet." } else { "Your best is {saving.best}." }
    " Pick a hillside to replay."
  </p>
  <ol class="legs">
    for i, result in game.scores key i {
      <li><Leg hillside={Hillside.all[i]} result={result}/></li>
    }
  </ol>
  <button class="primary" on.click={game.new_walk()}>
    <Icon name={icons.footprints}/>"Take a new walk"
  </button>
  <ShareButton/>
}

view Leg(hillside: Hillside, result: Score) {
  live farm = planting.plant(game.walk.number, hillside)
  live shape = pull.pull_of(@farm).shape

  <button
    class="plain"
    aria-label="Replay {hillside.title}"
    aria-current={hillside == game.hillside}
    on.click={game.visit(hillside)}
  >
    <svg viewBox="-22 -22 44 44" aria-hidden="true">
      <circle r="21"/>
      <g transform="rotate({@farm.front.bearing()})">
        <path class="slice" d={fan.wedge(@shape, 19.0)}/>
        <path class="needle wind" d={needle}/>
        <path class="needle yours" d={needle} transform="rotate({result.miss}) scale(0.75)"/>
      </g>
    </svg>
    <span>
      <b>{hillside.title}</b>
      <small>
        "You {words.signed(result.miss)}, shape {words.signed(@shape)}, {if result.is_pick_right { "right" } else { "wrong" }} pick"
      </small>
      if game.clue_total > 0 {
        <small class="clue-count">"With {words.clues(result.clues.size)}"</small>
      }
    </span>
    <strong>"{result.points()}"</strong>
  </button>
}

const needle = "M0 -16 V18 m-4 -6 l4 6 l4 -6"
