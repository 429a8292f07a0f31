// The rules in full, and the keys.
import widgets/dialog
import widgets/shortcuts { Command }
import ./game
import ./rules/hillsides { Hillside }
import ./rules/score { Pick }
import ./words

pub type Action = play | pick(Pick) | help

live pick_count = if game.shows_hidden { game.hillside.hidden_count } else { 0 }

pub live commands = [
  Command { id: Action.play, label: "Play or pause", keys: "p" },
  Command { id: Action.help, label: "How to play", keys: "?" },
] + List.filled_by(@pick_count, i => pick_command(Pick(i)))

fn pick_command(pick: Pick) -> Command<Action> {
  letter = words.letter(pick)
  Command { id: Action.pick(pick), label: "Pick turbine {letter}", keys: letter.lower_ascii() }
}

pub view Help(on.close) {
  <dialog.Dialog aria-label="How to play" on.close={on.close()}>
    <div class="help">
      <h2 tabindex="-1" autofocus>"How to play"</h2>
      <p>
        "A straight edge of wind crosses the hill at a steady speed. Each turbine starts when the edge reaches its foot, plus the delay for its size. Rotors always face you, whatever the wind."
      </p>
      <Example/>
      <p>
        <b>"The trick: "</b>
        "take off the delays, and find two turbines that the wind reached at about the same time. The edge runs through both, and the wind blows square to it."
      </p>
      <p>
        <b>"Answer in two steps. "</b>
        "First draw the arrow and lock it in, which is final. Then the turbines in the fog appear. Slide the edge across them, mind their delays, and pick one by a tap or by its letter. You can change the pick until you reveal the front."
      </p>
      <p>
        "An arrow within {score.free_degrees}° earns {score.arrow_points} points, and each further degree costs {score.points_per_degree}. Naming the turbine in the fog that wakes first earns {score.pick_points}."
      </p>
      <p>
        "A walk's hillsides are {Hillside.all.map(hillside => Text(hillside.title)).join(", ")}."
      </p>
      <shortcuts.Sheet commands={@commands}/>
      <button class="primary" on.click={on.close()}>"Back to the hill"</button>
    </div>
  </dialog.Dialog>
}

view Example() {
  <svg
    viewBox="0 0 440 130"
    role="img"
    aria-label="A light turbine that starts at 2.0 seconds and a heavy one that starts at 3.2 lie on the same edge."
  >
    <rect width="440" height="130" rx="10" fill="#33724f"/>
    <path d="M150 0 L215 130" stroke="white" stroke-width="2" stroke-dasharray="7 5"/>
    <path
      d="M70 118 L180 63 m-14 -1 l14 1 l-7 12"
      fill="none"
      stroke="white"
      stroke-width="3"
      stroke-linecap="round"
      stroke-linejoin="round"
    />
    <circle cx="164" cy="28" r="9" fill="var(--light)"/>
    <text x="182" y="33" fill="var(--light)">"2.0 s"</text>
    <circle cx="200" cy="100" r="12" fill="var(--heavy)"/>
    <text x="222" y="105" fill="var(--heavy)">"3.2 s − 1.2 = 2.0 s"</text>
  </svg>
}
