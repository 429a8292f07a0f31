// A few lines to send to a friend, with a link to the same five farms and no spoilers.
import browser
import icons { Icon }
import widgets/toasts
import ../game
import ../words

fn link() -> Text {
  "{window.location.origin}{window.location.pathname}?walk={game.walk.number}"
}

action copy_result() {
  skip if running

  points = game.scores.map(result => "{result.points()}").join(" + ")
  taken = if game.clue_total > 0 { "{words.clues(game.clue_total)} taken\n" } else { "" }
  if await Clipboard.write("Where the Gust Came From\n{points} = {game.total}\n{taken}{link()}") {
    toasts.show("Copied your score, with a link to the same walk.", kind: :success)
  } else {
    toasts.show("This browser wouldn't copy. The link is {link()}", kind: :warning, duration: 0s)
  }
}

pub view ShareButton() {
  <button on.click={copy_result()}><Icon name={icons.link}/>"Challenge a friend"</button>
}
