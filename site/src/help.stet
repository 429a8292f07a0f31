// The rules in full, and the keys.
import widgets/dialog
import widgets/shortcuts { Command }
import ./game
import ./rules/clues { Clue }
import ./rules/hillsides { Hillside }
import ./rules/score { Pick }
import ./words

pub type Action = play | pick(Pick) | undo | help

live pick_count = if game.shows_hidden { game.hillside.hidden_count } else { 0 }

pub live commands = [
  Command { id: Action.play, label: "Play or pause", keys: "p" },
  Command { id: Action.undo, label: "Undo", keys: "mod+z" },
  Command { id: Action.help, label: "How to play", keys: "?" },
] + List.filled_by(@pick_count, i => pick_command(Pick(i)))

fn pick_command(pick: Pick) -> Command<Action> {
  letter = words.letter(pick)
  Command { id: Action.pick(pick), label: "Pick turbine {letter}", keys: letter.lower_ascii() }
}

fn priced(clue: Clue) -> Text { "{clue.title.lower_ascii()} for {clue.price} points" }

pub view Help(on.close) {
  <dialog.Dialog aria-label="How to play" on.close={on.close()}>
    <div class="help">
      <h2 tabindex="-1" autofocus>"How to play"</h2>
      <p>
        "A straight edge of wind crosses the hill at a steady speed. Each turbine starts when the edge reaches its foot, plus the delay for its size. Rotors always face you, whatever the wind."
      </p>
      <p>
        <b>"Three turbines always serve. "</b>
        "Take off the delays, to get each turbine's arrival. Run a string from the earliest arrival to the latest, and call the turbine that's furthest from its line the witness. Tie a knot as far along the string as the witness's arrival is between those of its ends. The edge runs through the knot and the witness, and the wind blows square to it, toward the string's later end."
      </p>
      <Example/>
      <p>
        <b>"Answer in two steps. "</b>
        "First draw the arrow and lock it in, which is final. Then the turbines in the fog appear. Slide the edge across them, mind their delays, and pick one by a tap or by its letter. You can change the pick until you reveal the front."
      </p>
      <p>
        <b>"Slipped? "</b>
        "Undo takes back your moves on this hillside, one at a time and for free. It can't take back a clue, or go back past the lock."
      </p>
      <p>
        "An arrow within {score.free_degrees}° earns {score.arrow_points} points, and each further degree costs {score.points_per_degree}. Naming the turbine in the fog that wakes first earns {score.pick_points}."
      </p>
      <p>
        <b>"Stuck? "</b>
        "Before the lock you can buy each step of the method as a clue: {Clue.all.map(priced).join(", ")}. Arrivals are skipped where no turbine in view has a delay. The prices add up and come off the arrow's points, which stop at 0. Every replay shows the working for free."
      </p>
      <p>
        "A walk's hillsides are {Hillside.all.map(hillside => Text(hillside.title)).join(", ")}."
      </p>
      <shortcuts.Sheet commands={@commands}/>
      <button class="primary" on.click={on.close()}>"Back to the hill"</button>
    </div>
  </dialog.Dialog>
}

view Example() {
  <svg
    viewBox="0 0 440 180"
    role="img"
    aria-label="A string runs from a turbine that the wind reached at 0 seconds to one that it reached at 4. The witness is heavy and starts at 2.2, so it was reached at 1, and the knot is 25% of the way along. The wind blows square to the line from the knot to the witness."
  >
    <rect width="440" height="180" rx="10" fill="#33724f"/>
    <g fill="none" stroke-linecap="round" stroke-linejoin="round">
      <path d="M40 135 H400" stroke="white" stroke-width="7"/>
      <path d="M40 135 H400" stroke="var(--string)" stroke-width="4"/>
      <path d="M136 147 L70 15" stroke="var(--clue)" stroke-width="4"/>
      <path d="M111 97 L185 60 m-14 -1 l14 1 l-7 12" stroke="white" stroke-width="3"/>
      <circle cx="80" cy="35" r="18" stroke="white" stroke-width="3"/>
    </g>
    <circle cx="40" cy="135" r="9" fill="var(--light)"/>
    <circle cx="400" cy="135" r="9" fill="var(--light)"/>
    <circle cx="80" cy="35" r="11" fill="var(--heavy)"/>
    <path
      d="M130 123 l12 12 l-12 12 l-12 -12 Z"
      fill="var(--clue)"
      stroke="var(--ink)"
      stroke-width="2"
    />
    <text x="108" y="36" fill="var(--heavy)">"Witness: 2.2 s − 1.2 = 1.0 s"</text>
    <text x="194" y="72" fill="white">"Wind"</text>
    <text x="265" y="122" fill="white">"String"</text>
    <text x="20" y="168" fill="var(--light)">"0.0 s"</text>
    <text x="110" y="168" fill="var(--clue)">"Knot: 25% along"</text>
    <text x="378" y="168" fill="var(--light)">"4.0 s"</text>
  </svg>
}
