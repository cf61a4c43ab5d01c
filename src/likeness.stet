// Proves that it makes no difference which player is under a hat. The server never calls this code.
//
// Towns that are alike have the same Outward, which has no names in it. Each command, and each step
// of an hour or a bell, claims to do to that just what outward.stet does. So they stay alike.
part of town

// ## What citizens see

// Whether the hat is in the same place in both towns, and is on some head in both or in neither.
pub spec fn looks_alike(first: Crowd, second: Crowd, hat: Hat) -> Bool {
  match (first.spot(hat), second.spot(hat)) {
    (:worn(one), :worn(other)) => first.place_of(one) == second.place_of(other)
    (one, other) => one == other
  }
}

// Two towns that differ only in who is under the hats look exactly the same to a citizen.
pub proof fn citizens_see_only_hats(first: Town, second: Town) {
  require every hat: Hat { looks_alike(first.crowd, second.crowd, hat) }
  require first.now == second.now and identical(first.promises, second.promises)
  require identical(first.grudges, second.grudges) and identical(first.marks, second.marks)
  require identical(first.trials, second.trials)

  claim identical(first.scene(), second.scene())
}

// ## Towns that are alike

// Whether the towns are the same but for their players. A hat that's on a player in one may be on
// any player in the other, and the bareheaded players and the offers needn't match at all.
pub spec fn are_alike(first: Town, second: Town) -> Bool {
  first.now == second.now
    and identical(first.promises, second.promises)
    and identical(first.grudges, second.grudges)
    and identical(first.marks, second.marks)
    and identical(first.trials, second.trials)
    and identical(first.swaps, second.swaps)
    and every hat: Hat { sight_of(first.crowd, hat) == sight_of(second.crowd, hat) }
}

// A town with another player in a player's hat is alike, so the proofs below apply to it.
pub fn Town.with_stand_in(self, hat: Hat, name: Name) -> Town {
  require @crowd.wearer(hat) is some(:player(_)) and @crowd.hat_on(:player(name)) is none
  claim result.crowd.wearer(hat) == :player(name) and are_alike(self, result)

  var town = copy self
  town.crowd.move(:player(name), @crowd.place_of_hat(hat))
  town.crowd.put_on(:player(name), hat)
  town
}

pub data Outcome { town: Town, turn: Turn }

// The towns are still alike, citizens have seen and said the same, and the same luck is left.
pub spec fn Outcome.is_like(self, other: Outcome) -> Bool {
  opaque

  are_alike(@town, other.town)
    and noticed_in(@turn.events) == noticed_in(other.turn.events)
    and @turn.rng == other.turn.rng
}

spec fn Outcome.outward(self) -> Outward { @town.outward(@turn) }

// ## Commands

fn Town.after_command(self, turn: Turn, name: Name, action: Action) -> Outcome {
  claim if not @needs_agreement(:player(name), action) {
    identical(result.outward(), @outward(turn).act(@guise(:player(name)), action))
  }

  claim if @hat_asked_for(:player(name), action) is some(hat) {
    wearer = result.town.crowd.wearer(hat)
    wearer == :player(name) or wearer == @crowd.wearer(hat)
  }

  var outcome = Outcome { town: self, turn }
  outcome.town.act(edit outcome.turn, :player(name), action) catch _ {}
  outcome
}

// Take two players in the same hat, or in none, and in the same place. A citizen gives both the
// same answer to a greeting, an offer to swap, an `unswap` or a request to borrow, with the same
// results.
pub proof fn citizens_deal_alike(
  first: Town,
  second: Town,
  turn: Turn,
  one: Name,
  other: Name,
  hat: Hat,
  action: Action,
) {
  require are_alike(first, second)
  require first.guise(:player(one)) == second.guise(:player(other))
  require action == :greet(hat) or first.hat_asked_for(:player(one), action) == hat
  require first.crowd.wearer(hat) is some(:citizen(_))
  claim if first.after_command(turn, one, action) returns a
      and second.after_command(turn, other, action) returns b {
    a.is_like(b)
      and (a.town.crowd.wearer(hat) == :player(one)) == (b.town.crowd.wearer(hat) == :player(other))
  }

  alike_towns_look_the_same(first, second, turn)
}

// The same goes for their other commands, apart from those that ask another player.
pub proof fn commands_go_alike(
  first: Town,
  second: Town,
  turn: Turn,
  one: Name,
  other: Name,
  action: Action,
) {
  require are_alike(first, second)
  require first.guise(:player(one)) == second.guise(:player(other))
  require not first.needs_agreement(:player(one), action)
  claim if first.after_command(turn, one, action) returns a
      and second.after_command(turn, other, action) returns b {
    a.is_like(b)
  }

  alike_towns_look_the_same(first, second, turn)
}

// ## Hours and bells

fn Town.after_hour(self, turn: Turn, fortune: Fortune) -> Outcome {
  var outcome = Outcome { town: self, turn }
  outcome.town.end_hour(edit outcome.turn, fortune)
  outcome
}

// Citizens spend the hour in the same way: their rounds, work, demands, reproaches and powers.
pub proof fn citizens_spend_the_hour_alike(
  first: Town,
  second: Town,
  turn: Turn,
  fortune: Fortune,
) {
  require are_alike(first, second)
  claim if first.after_hour(turn, fortune) returns a
      and second.after_hour(turn, fortune) returns b {
    a.is_like(b)
  }

  hours_stay_in_step(first, second, turn, fortune)
}

fn Town.after_bell(self, turn: Turn, fortune: Fortune) -> Outcome {
  var outcome = Outcome { town: self, turn }
  outcome.town.begin_hour(edit outcome.turn, fortune)
  outcome
}

// The bell keeps and breaks the same promises, and earns the same grudges. The wind blows the same
// too, given as many bare heads for it to land a hat on.
pub proof fn the_bell_rings_alike(first: Town, second: Town, turn: Turn, fortune: Fortune) {
  require are_alike(first, second), have_same_bystanders(first.crowd, second.crowd)
  claim if first.after_bell(turn, fortune) returns a
      and second.after_bell(turn, fortune) returns b {
    a.is_like(b)
  }

  bells_stay_in_step(first, second, turn, fortune)
}

pub spec fn have_same_bystanders(first: Crowd, second: Crowd) -> Bool {
  every place: Place { bystanders(first, place) == bystanders(second, place) }
}

// ## Lemmas

// Whether two towns' runs of one loop look the same at some stage, if both get that far.
spec fn are_in_step<T: Exact>(first: Town, second: Town, stage_of: fn(Town) -> T?) -> Bool {
  if stage_of(first) is some(one) and stage_of(second) is some(other) { identical(one, other) }
}

proof fn hours_stay_in_step(first: Town, second: Town, turn: Turn, fortune: Fortune) {
  require identical(first.outward(turn), second.outward(turn))
  claim if first.after_hour(turn, fortune) returns a
      and second.after_hour(turn, fortune) returns b {
    identical(a.outward(), b.outward())
  }

  hour_runs_in_full(first, turn, fortune)
  hour_runs_in_full(second, turn, fortune)

  // After each hat's job, they look the same, and the same citizens have had their errand.
  prove every jobs in 0..=Hat.all.size {
    are_in_step(first, second, start => {
      if not Town.end_hour.given(start, turn, fortune).loop(1).reaches(jobs) { return none }
      town = Town.end_hour.given(start, turn, fortune).loop(1).after(jobs).self
      so_far = Town.end_hour.given(start, turn, fortune).loop(1).after(jobs).turn
      busy = Town.end_hour.given(start, turn, fortune).loop(1).after(jobs).busy
      some((town.outward(so_far), busy))
    })
  }

  // They still look the same after each citizen has had the chance to fetch a hat.
  prove every fetches in 0..=Citizen.all.size {
    are_in_step(first, second, start => {
      if not Town.end_hour.given(start, turn, fortune).loop(2).reaches(fetches) { return none }
      town = Town.end_hour.given(start, turn, fortune).loop(2).after(fetches).self
      so_far = Town.end_hour.given(start, turn, fortune).loop(2).after(fetches).turn
      some(town.outward(so_far))
    })
  }
}

// An hour that ends has been through every hat and every citizen.
proof fn hour_runs_in_full(start: Town, turn: Turn, fortune: Fortune) {
  claim if start.after_hour(turn, fortune) returns _ {
    Town.end_hour.given(start, turn, fortune).loop(1).reaches(Hat.all.size)
      and Town.end_hour.given(start, turn, fortune).loop(2).reaches(Citizen.all.size)
  }
}

proof fn bells_stay_in_step(first: Town, second: Town, turn: Turn, fortune: Fortune) {
  require identical(first.outward(turn), second.outward(turn))
  require have_same_bystanders(first.crowd, second.crowd)
  claim if first.after_bell(turn, fortune) returns a
      and second.after_bell(turn, fortune) returns b {
    identical(a.outward(), b.outward())
  }

  // After each hat has tumbled on, they look the same, and have the same bare heads in each place.
  prove every hats in 0..=Hat.all.size {
    every place: Place {
      are_in_step(first, second, start => {
        if not Town.begin_hour.given(start, turn, fortune).reaches(hats) { return none }
        town = Town.begin_hour.given(start, turn, fortune).after(hats).self
        so_far = Town.begin_hour.given(start, turn, fortune).after(hats).turn
        some((town.outward(so_far), bystanders(town.crowd, place)))
      })
    }
  }

  bell_ends_with_news(first, turn, fortune)
  bell_ends_with_news(second, turn, fortune)
}

// Once every hat has tumbled on, all that's left of a bell is its news.
proof fn bell_ends_with_news(start: Town, turn: Turn, fortune: Fortune) {
  spec all = Hat.all.size
  claim if start.after_bell(turn, fortune) returns outcome {
    town = Town.begin_hour.given(start, turn, fortune).after(all).self
    so_far = Town.begin_hour.given(start, turn, fortune).after(all).turn
    identical(outcome.outward(), town.outward(so_far).bring_news(fortune.gust))
  }
}

proof fn alike_towns_look_the_same(first: Town, second: Town, turn: Turn) {
  require are_alike(first, second)
  claim identical(first.outward(turn), second.outward(turn))
}

proof fn what_looks_the_same_is_alike(first: Outcome, second: Outcome) {
  about first.is_like(second)
  claim if identical(first.outward(), second.outward()) { first.is_like(second) }
}
