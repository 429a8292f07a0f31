// The hillside. The land is a picture of its own, so that a turning rotor doesn't repaint it.
import ../game
import ../rules/farm
import ./fog { Fog }
import ./frame
import ./machines { SeenTurbine }
import ./scenery

pub view Scene() {
  <div class="scene">
    <svg class="land" viewBox={frame.view_box} aria-hidden="true">
      <scenery.Sky/>
      <scenery.Land/>
      <scenery.Trees/>
      <Fog clearings={farm.spots_of(game.farm.seen)}/>
      <scenery.NorthMark/>
    </svg>
    <svg id="farm" viewBox={frame.view_box} role="img" aria-label="The hillside">
      for turbine in game.farm.seen key turbine.spot { <SeenTurbine turbine={turbine}/> }
    </svg>
  </div>
}
