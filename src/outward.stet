// The town's rules over again, for a kingdom in which players have no names. It's never run. Each
// of the town's methods claims to do what its namesake here does, and likeness.stet concludes that
// it can't matter who is under a hat. Whatever is refused leaves everything as it was.
part of town

// Where a hat is. `by` is none for a player, whoever that may be.
pub type Sight = worn(by: Citizen?, place: Place) | lying(Place) | tumbling(place: Place, hops: Int)

// All that there is to someone, apart from a player's name.
pub data Guise { citizen: Citizen?, hat: Hat?, place: Place }

// A town partway through a turn. `sights` is in the order of Hat.all, and `noticed` is what
// citizens have seen or said in this turn.
pub data Outward {
  now: Time,
  sights: ProofOnly<List<Sight>>,
  promises: Promises,
  grudges: Grudges,
  marks: Marks,
  rng: random.Rng,
  noticed: ProofOnly<List<Report>>,
}

// ## Leaving out the names

pub spec fn Town.outward(self, turn: Turn) -> Outward {
  Outward {
    now: @now,
    sights: sights_of(@crowd),
    promises: @promises,
    grudges: @grudges,
    marks: @marks,
    rng: turn.rng,
    noticed: noticed_in(turn.events),
  }
}

pub spec fn Town.guise(self, head: Head) -> Guise {
  place = if @crowd.has(head) { @crowd.place_of(head) } else { :market }
  Guise { citizen: citizen_of(head), hat: @crowd.hat_on(head), place }
}

spec fn citizen_of(head: Head) -> Citizen? {
  if head is :citizen(citizen) { citizen } else { none }
}

spec fn sight_of(crowd: Crowd, hat: Hat) -> Sight {
  match crowd.spot(hat) {
    :worn(head) => :worn(citizen_of(head), crowd.place_of_hat(hat))
    :lying(place) => :lying(place)
    :tumbling(place, hops) => :tumbling(place, hops)
  }
}

spec fn sights_of(crowd: Crowd) -> List<Sight> {
  opaque

  claim result.size == Hat.all.size
  claim every hat: Hat { result[Int(hat)] == sight_of(crowd, hat) }

  Hat.all.map(hat => sight_of(crowd, hat))
}

// A change to the crowd that only moves these two hats, which may be the same one.
proof fn only_these_moved(before: Crowd, after: Crowd, first: Hat, second: Hat) {
  require every hat: Hat {
    hat == first or hat == second or sight_of(after, hat) == sight_of(before, hat)
  }

  claim sights_of(after)
    == sights_of(before)
      .with_item_at(Int(first), sight_of(after, first))
      .with_item_at(Int(second), sight_of(after, second))
}

proof fn only_this_moved(before: Crowd, after: Crowd, moved: Hat) {
  require every hat: Hat {
    hat == moved or sight_of(after, hat) == sight_of(before, hat)
  }

  claim sights_of(after) == sights_of(before).with_item_at(Int(moved), sight_of(after, moved))
}

spec fn noticed_in(events: [Event]) -> List<Report> {
  opaque

  events
    .map(event => Report { time: event.time, place: event.place, deed: event.deed })
    .filter(report => report.deed.is_noticed())
}

// ## Hats

spec fn Outward.scene(self) -> Scene {
  sightings = Hat.all.map(hat => Sighting { place: @place(hat), posture: @posture(hat) })
  Scene { now: @now, sightings, promises: @promises, grudges: @grudges, marks: @marks }
}

spec fn Outward.sight(self, hat: Hat) -> Sight { @sights.get(Int(hat)) else :lying(hat.home) }

spec fn Outward.place(self, hat: Hat) -> Place {
  match @sight(hat) {
    :worn(_, place) | :lying(place) | :tumbling(place, _) => place
  }
}

spec fn Outward.posture(self, hat: Hat) -> Posture {
  match @sight(hat) {
    :worn(_, _) => :worn
    :lying(_) => :lying
    :tumbling(_, _) => :tumbling
  }
}

spec fn Outward.with_sight(self, hat: Hat, sight: Sight) -> Outward {
  if Int(hat) >= @sights.size { return self }
  Outward { ..self, sights: @sights.with_item_at(Int(hat), sight) }
}

spec fn Outward.mark(self, hat: Hat, mark: Mark) -> Outward {
  var marks = @marks
  marks.add(hat, mark, @now)
  Outward { ..self, marks }
}

spec fn Outward.report(self, place: Place, deed: Deed) -> Outward {
  Outward { ..self, noticed: @noticed + [Report { time: @now, place, deed }] }
}

spec fn Outward.walk(self, who: Guise, place: Place) -> Outward {
  if who.hat is some(hat) { @with_sight(hat, :worn(who.citizen, place)) } else { self }
}

spec fn Outward.take_off(self, who: Guise) -> Outward {
  if who.hat is some(hat) { @with_sight(hat, :lying(who.place)).mark(hat, :warm) } else { self }
}

spec fn Outward.put_on(self, who: Guise, hat: Hat, deed: Deed) -> Outward {
  bare = @take_off(who)
  seen = if deed.is_noticed() { bare.report(who.place, deed) } else { bare }
  seen.with_sight(hat, :worn(who.citizen, who.place)).mark(hat, :warm)
}

spec fn Outward.exchange(self, first: Hat, second: Hat) -> Outward {
  @with_sight(first, @sight(second))
    .with_sight(second, @sight(first))
    .mark(first, :warm)
    .mark(second, :warm)
}

// ## Dealing with citizens

spec fn Outward.is_near(self, who: Guise, hat: Hat) -> Bool {
  who.hat != hat and @place(hat) == who.place
}

spec fn Outward.has_citizen_near(self, who: Guise, hat: Hat) -> Bool {
  @is_near(who, hat) and @sight(hat) is :worn(some(_), _)
}

spec fn Outward.greet(self, who: Guise, hat: Hat) -> Outward {
  if not @has_citizen_near(who, hat) { return self }
  @report(who.place, :remarked(citizens.answer_greeting(@scene(), hat, who.hat)))
}

spec fn Outward.swap(self, who: Guise, wanted: Hat) -> Outward {
  offered = who.hat else return self
  if not @has_citizen_near(who, wanted) { return self }
  match citizens.objection_to_swap(@scene(), wanted, offered) {
    some(remark) => @report(who.place, :remarked(remark))
    none => @exchange(offered, wanted)
  }
}

spec fn Outward.borrow(self, who: Guise, wanted: Hat) -> Outward {
  if who.hat is not none or not @has_citizen_near(who, wanted) { return self }
  if @promises.would_repeat(loan_promise(wanted, @now)) { return self }
  match citizens.objection_to_lending(@scene(), wanted) {
    some(remark) => @report(who.place, :remarked(remark))
    none => @impose(loan_promise(wanted, @now)).put_on(who, wanted, :borrowed(wanted))
  }
}

// ## Promises

spec fn Outward.impose(self, promise: Promise) -> Outward {
  var promises = @promises
  _ = promises.make(promise)
  Outward { ..self, promises }
}
