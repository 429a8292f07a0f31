// The hillside. The land is a picture of its own, so that a turning rotor doesn't repaint it.
import ../clock
import ../dragging
import ../game
import ../rules/score { Pick }
import ../solving
import ../words
import ./arrows
import ./caption { Caption }
import ./fan { Fan }
import ./fog { Fog }
import ./frame
import ./labels
import ./machines
import ./paint { Paint }
import ./scenery
import ./sketching
import ./string

pub view Scene() {
  <div class="scene">
    <svg class="land" viewBox={frame.view_box} aria-hidden="true">
      <scenery.Sky/>
      <scenery.Land/>
      <scenery.Trees/>
      <Fog clearings={game.farm.seen.map(turbine => game.pan.place(turbine.spot))}/>
      <scenery.NorthMark/>
    </svg>
    <svg
      id="farm"
      class.drawable={game.is_answering}
      viewBox={frame.view_box_on_map(game.pan)}
      role="img"
      aria-label="The hillside"
      on.pointerdown={sketching.press(event)}
      on.pointermove={sketching.drag(event)}
      on.pointerup={sketching.release(event)}
      on.pointercancel={dragging.interrupt(:hill)}
    >
      <clipPath id="hill">
        <path d={frame.hill} transform="translate({-game.pan.east} {-game.pan.south})"/>
      </clipPath>
      if game.phase is :revealed(guess) {
        <Paint front={game.farm.front} clock={game.round.clock} zero={clock.zero}/>
        if not solving.shows_working { <Fan farm={game.farm} drawn={guess.bearing}/> }
      }
      <string.Lines working={solving.working} shown={solving.shown_clues}/>
      if game.is_answering and game.round.arrow is some(bearing) {
        <g clip-path="url(#hill)">
          <arrows.Sketch bearing={bearing} placement={game.placement}/>
        </g>
      }
      if game.shows_hidden { <HiddenTurbines/> }
      <SeenTurbines/>
      <string.Marks working={solving.working} shown={solving.shown_clues}/>
      // The labels come last, so that no rotor covers one.
      if game.shows_hidden { <HiddenLabels/> }
      <SeenLabels/>
    </svg>
    <Caption/>
  </div>
}

view SeenTurbines() {
  // Those further up the hill are further off, so they're drawn first.
  live far_to_near = game.farm.seen.sorted_by(turbine => turbine.spot.y)

  for turbine in @far_to_near key turbine.spot {
    <machines.Standing turbine={turbine} is_turning={game.round.is_turning(turbine)}/>
  }
}

view SeenLabels() {
  for i, start in game.seen_starts key start.turbine.spot {
    <labels.SeenLabel
      start={start}
      order={i + 1}
      arrival={if solving.shows_arrivals { solving.shown_starts[i].arrival() } else { none }}
      is_turning={game.round.is_turning(start.turbine)}
    />
  }
}

view HiddenTurbines() {
  <g class="looming">
    for i, turbine in game.farm.hidden key turbine.spot {
      is_turning = game.round.is_turning(turbine)
      is_fogbound =
        game.round.clock < game.farm.front.reaches(turbine.spot) or not game.round.is_revealed()
      <g on.pointerdown={sketching.touch(Pick(i))}>
        <machines.Standing turbine={turbine} is_turning={is_turning} is_fogbound={is_fogbound}/>
      </g>
    }
  </g>
}

view HiddenLabels() {
  <g class="looming">
    for i, start in game.hidden_starts key start.turbine.spot {
      <g on.pointerdown={sketching.touch(Pick(i))}>
        <labels.HiddenLabel
          start={start}
          letter={words.letter(Pick(i))}
          is_picked={game.round.pick == Pick(i)}
          is_turning={game.round.is_turning(start.turbine)}
          is_first={i == game.farm.first}
        />
      </g>
    }
  </g>
}
