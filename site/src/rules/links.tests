// A link that has been shared has to go on giving the same walk. So if one of these fails, undo the
// change that moved the farms, and don't copy in the new answers.
import codec
import sha256 { Sha256 }
import ./farm { Farm }
import ./hillsides { Hillside }
import ./planting { plant }
import ./turbine { Turbine }

fn listed(turbines: [Turbine]) -> Text {
  turbines.map(turbine => "{turbine.spot.x},{turbine.spot.y} {turbine.weight.name}").join("; ")
}

// All that a player can see of a farm, or be told about it.
fn described(farm: Farm) -> List<Text> {
  [
    "from {farm.front.bearing()}, pace {farm.front.east},{farm.front.south}, pause {farm.pause}",
    "in view: {listed(farm.seen)}",
    "in the fog: {listed(farm.hidden)}, first {farm.first}",
  ]
}

// These show what has moved, which a fingerprint can't.
test "the first and the last farm of all are as they were published" {
  expect described(plant(1, :meadow)) == [
    "from 253, pace 8994,-2750, pause 5303762",
    "in view: 208,301 light; 212,565 light; 388,186 light; 423,428 light; 427,628 light; 541,366 light; 623,218 light; 651,540 light",
    "in the fog: 797,671 light; 896,387 light; 979,655 light, first 0",
  ]
  expect described(plant(9999, :spur)) == [
    "from 109, pace -9050,-3116, pause -4499360",
    "in view: 537,622 medium; 539,412 heavy; 582,235 heavy; 665,691 light; 680,519 medium; 700,222 light",
    "in the fog: 143,690 light; 223,547 heavy; 313,121 medium; 435,72 light, first 3",
  ]
}

table published(hillside: Hillside) -> Str {
  :meadow   => "c961c275f6424e76"
  :iron     => "f753c5069c6ae6cb"
  :ridge    => "68adbf9109532b9f"
  :pastures => "46efc499729d199f"
  :spur     => "da3f64f8dec851b8"
}

test "every farm of every walk is as it was published" {
  set_time_limit(120s)
  hillside = each(Hillside.all)
  var fingerprint = Sha256()
  for number in 1..=9999 {
    fingerprint.add("{described(plant(number, hillside)).join("\n")}\n")
  }

  expect codec.hex(fingerprint.digest()[..8]) == published(hillside)
}
