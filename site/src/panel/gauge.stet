// How far the farm pulled the eye from the true wind, beside how far the player went.
import ../game
import ../rules/compass { Turn }
import ../rules/pull { Sway }
import ../words

pub view Gauge(miss: Turn) {
  live pulled = pull.pull_of(game.farm)
  live in_all = @pulled.shape + @pulled.delays
  live span = max(max(30, miss.abs()), max(@pulled.shape.abs(), @in_all.abs()))

  <div class="gauge">
    <h3>"What pulled the answer"</h3>
    <div class="bars">
      <p class="truth">"True wind"</p>
      <Bar class="shape" label="Farm's shape" from={0} turn={@pulled.shape} span={@span}/>
      if game.hillside.has_heavy {
        <Bar
          class="delayed"
          label="Slow starters"
          from={@pulled.shape}
          turn={@pulled.delays}
          span={@span}
        />
      }
      <Bar class="yours" label="Your arrow" from={0} turn={miss} span={@span}/>
    </div>
    <p class="moral">
      "{shape_sentence(@pulled.shape)} {sway_sentence(pull.sway(@pulled.shape, miss))}"
    </p>
  </div>
}

// The track runs from `span` degrees anticlockwise of the true wind to as many clockwise.
view Bar(label: Str, from: Int, turn: Turn, span: Int, ...div) {
  left = 50.0 + 50.0 * F64(min(from, from + turn)) / F64(span)
  width = 50.0 * F64(turn.abs()) / F64(span)

  <div class="bar" ...>
    <span>{label}</span>
    <div class="track">
      <i style.left="{left.round_to(1)}%" style.width="{width.round_to(1)}%"></i>
    </div>
    <b>{words.signed(turn)}</b>
  </div>
}

fn shape_sentence(shape: Turn) -> Text {
  if shape == 0 { return "This layout doesn't pull the eye either way." }
  way = if shape > 0 { "clockwise" } else { "anticlockwise" }
  "A line from the early turbines to the late ones swings {shape.abs()}° {way} on this layout alone."
}

fn sway_sentence(sway: Sway) -> Text {
  match sway {
    :unmoved => "You read it truly."
    :not_to_blame => "That doesn't explain your miss."
    :against => "You leaned the other way."
    :part_way(percent) => "You went {percent}% of the way with it."
    :all_the_way => "You went all the way with it."
  }
}
