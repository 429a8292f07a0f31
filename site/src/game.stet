// The state of the game, and all that can change it.
import router
import ./rules/hillsides { Hillside }
import ./rules/planting { WalkNumber }
import ./rules/round { Round }

pub var number = linked_number() else random_number()
pub var hillside = Hillside.meadow
pub var round = Round(planting.plant(@number, @hillside))

// The round changes on every frame, and views that read only these are spared the work.
pub live farm = @round.farm
pub live phase = @round.phase

fn linked_number() -> WalkNumber? {
  text = try router.query("walk")
  WalkNumber.of(try text.to_int())
}

fn random_number() -> WalkNumber { 1 + Random.below(planting.walk_count) }
