// The hillside. The land is a picture of its own, so that a turning rotor doesn't repaint it.
import ../game
import ../rules/farm
import ./fog { Fog }
import ./frame
import ./labels
import ./machines
import ./scenery

pub view Scene() {
  <div class="scene">
    <svg class="land" viewBox={frame.view_box} aria-hidden="true">
      <scenery.Sky/>
      <scenery.Land/>
      <scenery.Trees/>
      <Fog clearings={farm.spots_of(game.farm.seen)}/>
      <scenery.NorthMark/>
    </svg>
    <svg id="farm" viewBox={frame.view_box} role="img" aria-label="The hillside">
      for start in game.seen_starts.sorted_by(start => start.turbine.spot.y)
          key start.turbine.spot {
        <machines.Standing
          turbine={start.turbine}
          is_turning={game.round.is_turning(start.turbine)}
        />
      }
      for i, start in game.seen_starts key start.turbine.spot {
        <labels.SeenLabel
          start={start}
          order={i + 1}
          is_turning={game.round.is_turning(start.turbine)}
        />
      }
    </svg>
  </div>
}
