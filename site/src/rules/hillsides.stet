// The five hillsides of a walk, from the plainest to the most deceitful.
import ./turbine { Weight }

pub table Hillside | title: Str        | seen_count: Int | hidden_count: Int | has_heavy: Bool {
  meadow           | "Open Meadow"     | 8               | 3                 | false
  iron             | "Old Iron"        | 8               | 3                 | true
  ridge            | "The Long Ridge"  | 8               | 3                 | false
  pastures         | "Two Pastures"    | 8               | 4                 | true
  spur             | "The Liar's Spur" | 6               | 4                 | true
}

pub table lesson(hillside: Hillside) -> Str {
  :meadow   => "A straight edge of wind is about to cross this field. You won't see it, but the turbines will feel it."
  :iron     => "Bigger rotors are slow to stir. The wind reached them earlier than they let on."
  :ridge    => "On a long farm, the starts tend to run along it. Look for pairs that start close together."
  :pastures => "Two groups draw the eye along the line between them. The wind needn't have gone that way."
  :spur     => "Few witnesses, some of them slow, and badly placed. Trust nothing at first glance."
}

pub fn Hillside.weights(self) -> List<Weight> {
  if @has_heavy { [:light, :heavy, :medium] } else { [:light] }
}

// The turbines in view stand in an oval. They keep `gap` of its half length clear on each side of
// its middle, which parts them into two groups.
pub data Outline { half_length: F64, half_breadth: F64, gap: F64 = 0.0 }

pub table outline(hillside: Hillside) -> Outline {
  :meadow or :iron => Outline { half_length: 280.0, half_breadth: 280.0 }
  :ridge           => Outline { half_length: 470.0, half_breadth: 135.0 }
  :pastures        => Outline { half_length: 450.0, half_breadth: 200.0, gap: 0.35 }
  :spur            => Outline { half_length: 470.0, half_breadth: 130.0 }
}

pub fn Hillside.is_lopsided(self) -> Bool { self is :ridge | :pastures | :spur }
