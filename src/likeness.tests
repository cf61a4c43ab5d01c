import random
import ./bustle { step_town }

// Returns what was done, leaving out who did it and what they said.
fn deeds_of(events: [Event]) -> List<(Place, Deed)> {
  events.filter(event => event.deed is not :said(_)).map(event => (event.place, event.deed))
}

test "a stranger who steps into Ann's hat gets just what she would have, whatever her past" {
  var rng = random.new(each(0..8)), town = town_with(["ann"])
  while town.now < 30 or town.crowd.hat_on(ann) is none {
    _ = step_town(edit town, "ann", rng.below(1 << 62))
  }

  var twin = town.with_stand_in(town.crowd.hat_on(ann) else panic("she has one"), "stranger")
  twin.crowd.leave(ann)

  for _ in 0..200 {
    seed = rng.below(1 << 62)
    expect deeds_of(step_town(edit town, "ann", seed))
      == deeds_of(step_town(edit twin, "stranger", seed))
  }
}
