// How the answer went.
import icons { Icon }
import ../game
import ../rules/clues
import ../rules/score { Guess, Score }
import ../solving
import ../words
import ./gauge { Gauge }

table praise(miss: Int) -> Str {
  0..=3    => "Dead on."
  4..=10   => "Very close."
  11..=20  => "Roughly right."
  21..=134 => "The wind gave you the slip."
  else     => "Back to front. The arrow goes from early starts to late ones."
}

pub view Verdict(guess: Guess) {
  live result = score.judge(game.farm, guess, solving.taken_clues)

  <div class="verdict" role="status">
    <p class="headline">
      "{praise(@result.miss.abs())} It came from the "
      <b>{words.wind(game.farm.front.bearing())}</b>"."
    </p>
    <dl>
      <div>
        <dt>"You drew {guess.bearing}°, which is {@result.miss.abs()}° off"</dt>
        <dd>"{@result.for_arrow()}"<small>" / {score.arrow_points}"</small></dd>
      </div>
      if not @result.clues.is_empty() {
        <div>
          <dt>{clue_sentence(@result)}</dt>
          <dd>"{if @result.taken_off() > 0 { "−" } else { "" }}{@result.taken_off()}"</dd>
        </div>
      }
      <div>
        <dt>{pick_sentence(guess, @result)}</dt>
        <dd>"{@result.for_pick()}"<small>" / {score.pick_points}"</small></dd>
      </div>
    </dl>
  </div>
  <Gauge miss={@result.miss}/>

  <button class="primary" on.click={game.walk_on()}>
    if game.walk.ahead() is none { "See how you did" } else { "Next hillside" }
    <Icon name={icons.arrow_right}/>
  </button>
}

fn clue_sentence(result: Score) -> Text {
  price = clues.price_of(result.clues)
  cost = "{words.clues(result.clues.size)} cost {price}"
  if result.taken_off() < price { "{cost}, but the arrow's points stop at 0" } else { cost }
}

fn pick_sentence(guess: Guess, result: Score) -> Text {
  picked = words.letter(guess.pick)
  if result.is_pick_right { return "{picked} woke first, as you said" }
  "{words.letter(game.farm.first)} woke first, and you said {picked}"
}
