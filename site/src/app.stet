import icons { Icon }
import widgets/toasts
import ./game
import ./rules/hillsides { Hillside }
import ./panel/panel { Panel }
import ./scene/scene { Scene }
import ./scene/sketching
import ./timeline { Timeline }

view Page() {
  <div class="game" on.keydown.escape={sketching.cancel()}>
    <header>
      <h1><Icon name={icons.wind}/>"Where the Gust Came From"</h1>
      <Progress/>
    </header>
    <main>
      <div class="stage"><Scene/><Timeline/></div>
      <Panel/>
    </main>
    <toasts.ToastList/>
  </div>
}

view Progress() {
  <ol class="progress" aria-label="Points on each hillside">
    for i, hillside in Hillside.all key i {
      result = game.scores.get(i)
      <li
        title={hillside.title}
        class.scored={result is not none}
        aria-current={if hillside == game.hillside { "step" }}
      >
        if result is some(earned) { "{earned.points()}" } else { "·" }
      </li>
    }
  </ol>
  <p class="total"><b>"{game.total}"</b>" points"</p>
}
