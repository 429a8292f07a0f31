// The address always names the walk, so that a reload or Back comes to the same one.
import router
import ./rules/planting { WalkNumber }

pub fn linked_walk() -> WalkNumber? {
  text = try router.query("walk")
  WalkNumber.of(try text.to_int())
}

pub fn name_walk(number: WalkNumber) {
  if linked_walk() != number { router.replace("?walk={number}") }
}
