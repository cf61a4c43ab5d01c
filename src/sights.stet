// A town with its players' names left out, for the claims to use.
part of town

// Where a hat is. `by` is none for a player, whoever that may be.
pub type Sight = worn(by: Citizen?, place: Place) | lying(Place) | tumbling(place: Place, hops: Int)

// All that there is to someone, apart from a player's name.
pub data Guise { citizen: Citizen?, hat: Hat?, place: Place }

// A town partway through a turn. `sights` is in the order of Hat.all, and `noticed` is what
// citizens have seen or said in this turn.
pub data Outward {
  now: Time,
  sights: ProofOnly<List<Sight>>,
  promises: Promises,
  grudges: Grudges,
  marks: Marks,
  trials: Trials,
  swaps: Swaps,
  rng: random.Rng,
  noticed: ProofOnly<List<Report>>,
}

pub spec fn Town.outward(self, turn: Turn) -> Outward {
  Outward {
    now: @now,
    sights: sights_of(@crowd),
    promises: @promises,
    grudges: @grudges,
    marks: @marks,
    trials: @trials,
    swaps: @swaps,
    rng: turn.rng,
    noticed: noticed_in(turn.events),
  }
}

// For someone who isn't in town, the place means nothing.
pub spec fn Town.guise(self, head: Head) -> Guise {
  place = if @crowd.has(head) { @crowd.place_of(head) } else { :market }
  Guise { citizen: citizen_of(head), hat: @crowd.hat_on(head), place }
}

spec fn citizen_of(head: Head) -> Citizen? {
  if head is :citizen(citizen) { citizen } else { none }
}

spec fn sight_of(crowd: Crowd, hat: Hat) -> Sight {
  match crowd.spot(hat) {
    :worn(head) => :worn(citizen_of(head), crowd.place_of_hat(hat))
    :lying(place) => :lying(place)
    :tumbling(place, hops) => :tumbling(place, hops)
  }
}

spec fn sights_of(crowd: Crowd) -> List<Sight> {
  opaque

  claim result.size == Hat.all.size
  claim every hat: Hat { result[Int(hat)] == sight_of(crowd, hat) }

  Hat.all.map(hat => sight_of(crowd, hat))
}

// The events that citizens notice, without who took part.
spec fn noticed_in(events: [Event]) -> List<Report> {
  opaque

  events
    .map(event => Report { time: event.time, place: event.place, deed: event.deed })
    .filter(report => report.deed.is_noticed())
}

// The bare heads at a place, any of which a windblown hat may land on.
pub spec fn bystanders(crowd: Crowd, place: Place) -> List<Citizen?> {
  crowd.bare_heads_at(place).map(head => citizen_of(head))
}

// ## Lemmas

proof fn only_these_moved(before: Crowd, after: Crowd, first: Hat, second: Hat) {
  require every hat: Hat {
    hat == first or hat == second or sight_of(after, hat) == sight_of(before, hat)
  }

  claim sights_of(after)
    == sights_of(before)
      .with_item_at(Int(first), sight_of(after, first))
      .with_item_at(Int(second), sight_of(after, second))
}

proof fn only_this_moved(before: Crowd, after: Crowd, moved: Hat) {
  require every hat: Hat {
    hat == moved or sight_of(after, hat) == sight_of(before, hat)
  }

  claim sights_of(after) == sights_of(before).with_item_at(Int(moved), sight_of(after, moved))
}

proof fn only_their_hat_moved(before: Crowd, after: Crowd, head: Head) {
  require every hat: Hat {
    before.hat_on(head) == hat or sight_of(after, hat) == sight_of(before, hat)
  }

  claim sights_of(after) == match before.hat_on(head) {
    some(hat) => sights_of(before).with_item_at(Int(hat), sight_of(after, hat))
    none => sights_of(before)
  }
}

proof fn same_bystanders(before: Crowd, after: Crowd, place: Place) {
  require after.stands_as(before)
  require every head in before.heads_at(place) {
    (after.hat_on(head) is none) == (before.hat_on(head) is none)
  }

  claim bystanders(after, place) == bystanders(before, place)

  filter_same(
    before.heads_at(place),
    head => after.hat_on(head) is none,
    head => before.hat_on(head) is none,
  )
}

proof fn one_less_bystander(before: Crowd, after: Crowd, place: Place, index: Int) {
  require after.stands_as(before), 0 <= index < before.bare_heads_at(place).size
  require every head: Head {
    (after.hat_on(head) is none)
      == (before.hat_on(head) is none and head != before.bare_heads_at(place)[index])
  }

  claim bystanders(after, place) == bystanders(before, place).without(index)
  claim every other: Place {
    other == place or bystanders(after, other) == bystanders(before, other)
  }

  bare = before.bare_heads_at(place)
  filter_twice(
    before.heads_at(place),
    head => before.hat_on(head) is none,
    head => after.hat_on(head) is none,
    bare[index],
  )
  filter_out_one(bare, index)
  prove after.bare_heads_at(place) == bare.without(index)
  prove every other: Place {
    if other != place { bystanders(after, other) == bystanders(before, other) }
  } by {
    same_bystanders(before, after, other)
  }
}

proof fn filter_twice(
  heads: [Head],
  was_bare: fn(Head) -> Bool,
  is_bare: fn(Head) -> Bool,
  lucky: Head,
) {
  require every head in heads { is_bare(head) == (was_bare(head) and head != lucky) }
  claim heads.filter(is_bare) == heads.filter(was_bare).filter(head => head != lucky)
}

proof fn filter_out_one(heads: [Head], index: Int) {
  require 0 <= index < heads.size
  require every i in 0..heads.size { i == index or heads[i] != heads[index] }
  claim heads.filter(head => head != heads[index]) == heads.without(index)
}
