import icons { Icon }
import widgets/shortcuts
import widgets/toasts
import ./clock
import ./double_press
import ./game
import ./help
import ./moving
import ./panel/panel { Panel }
import ./rules/hillsides { Hillside }
import ./scene/scene { Scene }
import ./timeline { Timeline }

var shows_help = false
var listener = shortcuts.Listener()

fn open_help() {
  game.pause()
  @shows_help = true
}

fn press_key(event: KeyEvent) {
  command = @listener.press(event, help.commands) else return
  if event.repeat { return }
  match command {
    :play => clock.play_or_pause()
    :pick(pick) => moving.choose(pick)
    :undo => if not @shows_help { moving.undo() }
    :help => open_help()
  }
}

view Page() {
  <div class="game" on.keydown={press_key(event)}>
    <header>
      <h1><Icon name={icons.wind}/>"Where the Gust Came From"</h1>
      <Progress/>
      <button
        class="ghost icon"
        aria-label="How to play"
        title="How to play"
        on.click={open_help()}
      >
        <Icon name={icons.circle_question_mark}/>
      </button>
    </header>
    <main>
      <div class="stage"><Scene/><Timeline/></div>
      <Panel/>
    </main>
    if @shows_help { <help.Help on.close={@shows_help = false}/> }
    <toasts.ToastList/>
    <double_press.Guard/>
  </div>
}

view Progress() {
  <ol class="progress" aria-label="Points on each hillside">
    for i, hillside in Hillside.all key i {
      points = game.scores.get(i)?.points()
      <li
        title={hillside.title}
        class.scored={points is not none}
        aria-current={if hillside == game.hillside { "step" }}
      >
        if points is some(earned) { "{earned}" } else { "·" }
      </li>
    }
  </ol>
  <p class="total"><b>"{game.total}"</b>" points"</p>
}
