import icons { Icon }
import ./panel/panel { Panel }
import ./scene/scene { Scene }
import ./scene/sketching
import ./timeline { Timeline }

view Page() {
  <div class="game" on.keydown.escape={sketching.cancel()}>
    <header>
      <h1><Icon name={icons.wind}/>"Where the Gust Came From"</h1>
    </header>
    <main>
      <div class="stage"><Scene/><Timeline/></div>
      <Panel/>
    </main>
  </div>
}
