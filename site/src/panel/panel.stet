// What to do next, beside the hillside.
import ../game
import ../rules/hillsides { Hillside }
import ../rules/turbine { Weight }
import ../scene/machines { Machine }
import ../words

pub view Panel() {
  <section class="panel">
    <hgroup>
      <p class="eyebrow">"Hillside {Int(game.hillside) + 1} of {Hillside.all.size}"</p>
      <h2>{game.hillside.title}</h2>
    </hgroup>
    <p class="lesson">{hillsides.lesson(game.hillside)}</p>
    <Delays/>
  </section>
}

view Delays() {
  <div class="delays">
    <p>"How long each size waits after the wind reaches it"</p>
    <ul>
      for weight in Weight.all {
        <li class="{weight.name}-weight">
          <svg viewBox="-50 -146 100 156" aria-hidden="true">
            <Machine weight={weight} is_turning={false}/>
          </svg>
          <span>"{weight.label} "<b>"+{words.tenths(weight.delay)} s"</b></span>
        </li>
      }
    </ul>
  </div>
}
