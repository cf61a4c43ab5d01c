// Who is in town, where they stand, and where each hat is. Only this module can move a hat.
import server/store
import ./hats { Hat }
import ./names { Name }
import ./places { Place }

pub table Citizen | title: Str {
  agnes           | "Agnes"
  barnaby         | "Barnaby"
  cuthbert        | "Cuthbert"
  dorcas          | "Dorcas"
  edwin           | "Edwin"
  fenella         | "Fenella"
  godfrey         | "Godfrey"
  hester          | "Hester"
}

pub type Head = citizen(Citizen) | player(Name)

pub fn Head.title(self) -> Text {
  match self {
    :citizen(citizen) => citizen.title
    :player(name) => name
  }
}

// A hat is in exactly one spot, so it can't have two wearers, or be lost. One that's tumbling
// comes to rest after `hops` more places.
pub type Spot = worn(Head) | lying(Place) | tumbling(place: Place, hops: Int)

// A hat that has no entry in `spots` has never left its peg.
pub type Crowd { places: Map<Head, Place> = Map(), spots: Map<Hat, Spot> = Map() }
  // No head is under two hats.
  // allow(slow-guard): There's at most one entry for each hat.
  claim every hat, spot in @spots {
    every other_hat, other_spot in @spots {
      if spot is :worn(_) and spot == other_spot { hat == other_hat }
    }
  }
  // Nobody takes a hat out of town.
  claim every _, spot in @spots {
    if spot is :worn(head) { @places.has(head) }
  }

pub Crowd is store.Row

pub fn Crowd.new() -> Crowd { Crowd {} }

pub fn Crowd.has(self, head: Head) -> Bool { @places.has(head) }

pub fn Crowd.place_of(self, head: Head) -> Place {
  require @has(head)

  @places[head]
}

pub fn Crowd.heads(self) -> List<Head> { @places.keys() }

pub fn Crowd.heads_at(self, place: Place) -> List<Head> {
  @heads().filter(head => @places.get(head) == place)
}

pub fn Crowd.bare_heads_at(self, place: Place) -> List<Head> {
  claim are_distinct(result)
  claim every head in result {
    @has(head) and @place_of(head) == place and @hat_on(head) is none
  }

  proof filter_stays_distinct(@heads_at(place), head => @hat_on(head) is none)
  @heads_at(place).filter(head => @hat_on(head) is none)
}

pub spec fn are_distinct(heads: [Head]) -> Bool {
  every j in 0..heads.size {
    every i in 0..j { heads[i] != heads[j] }
  }
}

proof fn filter_stays_distinct(heads: [Head], is_wanted: fn(Head) -> Bool) {
  require are_distinct(heads)
  claim are_distinct(heads.filter(is_wanted))
}

// Whether the same heads are in the same places.
pub spec fn Crowd.stands_as(self, other: Crowd) -> Bool { identical(@places, other.places) }

pub fn Crowd.spot(self, hat: Hat) -> Spot { @spots.get(hat) else :lying(hat.home) }

pub fn Crowd.wearer(self, hat: Hat) -> Head? {
  if @spot(hat) is :worn(head) { head } else { none }
}

pub fn Crowd.hat_on(self, head: Head) -> Hat? {
  claim every hat: Hat { (result == hat) == (@wearer(hat) == head) }

  for hat, spot in @spots {
    if spot == :worn(head) { return hat }
  }

  none
}

pub fn Crowd.place_of_hat(self, hat: Hat) -> Place {
  match @spot(hat) {
    :worn(head) => @place_of(head)
    :lying(place) | :tumbling(place, _) => place
  }
}

// Brings someone to a place, from elsewhere in town or from outside it.
pub fn Crowd.move(edit self, head: Head, place: Place) {
  claim @has(head) and @place_of(head) == place
  claim every hat: Hat { @spot(hat) == (old self).spot(hat) }

  @places[head] = place
}

// Leaves their hat, if they have one, where they stand.
pub fn Crowd.take_off(edit self, head: Head) {
  require @has(head)
  claim identical(@places, old @places)
  claim every hat: Hat {
    @spot(hat)
      == if (old self).wearer(hat) == head { :lying(@place_of(head)) } else { (old self).spot(hat) }
  }

  if @hat_on(head) is some(hat) { @spots[hat] = :lying(@place_of(head)) }
}

pub fn Crowd.leave(edit self, head: Head) {
  require @has(head)
  claim not @has(head)

  @take_off(head)
  @places.swap_remove(head)
}

// Takes the hat from wherever it is. Any hat that they had on is left where they stand.
pub fn Crowd.put_on(edit self, head: Head, hat: Hat) {
  require @has(head)
  claim @wearer(hat) == head and identical(@places, old @places)
  claim every other: Hat {
    if other != hat and (old self).wearer(other) != head { @spot(other) == (old self).spot(other) }
  }

  @take_off(head)
  @spots[hat] = :worn(head)
}

// Takes the hat from wherever it is, and leaves it on nobody's head.
pub fn Crowd.set_loose(edit self, hat: Hat, spot: Spot) {
  require spot is not :worn(_)
  claim identical(@places, old @places)
  claim every other: Hat {
    @spot(other) == if other == hat { spot } else { (old self).spot(other) }
  }

  @spots[hat] = spot
}

// Puts each of two hats where the other was.
pub fn Crowd.exchange(edit self, first: Hat, second: Hat) {
  claim identical(@places, old @places)
  claim @spot(first) == (old self).spot(second) and @spot(second) == (old self).spot(first)
  claim every other: Hat {
    if other != first and other != second { @spot(other) == (old self).spot(other) }
  }

  first_spot = @spot(first)
  second_spot = @spot(second)
  var spots = copy @spots
  spots[first] = second_spot
  spots[second] = first_spot
  @spots = spots
}
