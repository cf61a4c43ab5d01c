// Proves that it makes no difference which player is under a hat. The server never calls this code.
part of town

// Whether the towns are the same but for their players. A hat that's on a player in one may be on
// any player in the other, and the bareheaded players and the offers needn't match at all.
pub spec fn are_alike(first: Town, second: Town) -> Bool {
  first.now == second.now
    and identical(first.promises, second.promises)
    and identical(first.grudges, second.grudges)
    and identical(first.marks, second.marks)
    and identical(first.trials, second.trials)
    and identical(first.swaps, second.swaps)
    and every hat: Hat { sight_of(first.crowd, hat) == sight_of(second.crowd, hat) }
}

// A town with another player in a player's hat is alike, so the proofs below apply to it.
pub fn Town.with_stand_in(self, hat: Hat, name: Name) -> Town {
  require @crowd.wearer(hat) is some(:player(_)) and @crowd.hat_on(:player(name)) is none
  claim result.crowd.wearer(hat) == :player(name) and are_alike(self, result)

  var town = copy self
  town.crowd.move(:player(name), @crowd.place_of_hat(hat))
  town.crowd.put_on(:player(name), hat)
  town
}

pub data Outcome { town: Town, turn: Turn }

// The towns are still alike, citizens have seen and said the same, and the same luck is left.
pub spec fn Outcome.is_like(self, other: Outcome) -> Bool {
  opaque

  are_alike(@town, other.town)
    and noticed_in(@turn.events) == noticed_in(other.turn.events)
    and @turn.rng == other.turn.rng
}

spec fn Outcome.outward(self) -> Outward { @town.outward(@turn) }

fn Town.after_command(self, turn: Turn, name: Name, action: Action) -> Outcome {
  claim if not @needs_agreement(:player(name), action) {
    identical(result.outward(), @outward(turn).act(@guise(:player(name)), action))
  }

  claim if @hat_asked_for(:player(name), action) is some(hat) {
    wearer = result.town.crowd.wearer(hat)
    wearer == :player(name) or wearer == @crowd.wearer(hat)
  }

  var outcome = Outcome { town: self, turn }
  outcome.town.act(edit outcome.turn, :player(name), action) catch _ {}
  outcome
}

// Take two players in the same hat, or in none, and in the same place. A citizen gives both the
// same answer to a greeting, an offer to swap, an `unswap` or a request to borrow, with the same
// results.
pub proof fn citizens_deal_alike(
  first: Town,
  second: Town,
  turn: Turn,
  one: Name,
  other: Name,
  hat: Hat,
  action: Action,
) {
  require are_alike(first, second)
  require first.guise(:player(one)) == second.guise(:player(other))
  require action == :greet(hat) or first.hat_asked_for(:player(one), action) == hat
  require first.crowd.wearer(hat) is some(:citizen(_))
  claim if first.after_command(turn, one, action) returns a
      and second.after_command(turn, other, action) returns b {
    a.is_like(b)
      and (a.town.crowd.wearer(hat) == :player(one)) == (b.town.crowd.wearer(hat) == :player(other))
  }

  alike_towns_look_the_same(first, second, turn)
}

// The same goes for their other commands, apart from those that ask another player.
pub proof fn commands_go_alike(
  first: Town,
  second: Town,
  turn: Turn,
  one: Name,
  other: Name,
  action: Action,
) {
  require are_alike(first, second)
  require first.guise(:player(one)) == second.guise(:player(other))
  require not first.needs_agreement(:player(one), action)
  claim if first.after_command(turn, one, action) returns a
      and second.after_command(turn, other, action) returns b {
    a.is_like(b)
  }

  alike_towns_look_the_same(first, second, turn)
}

fn Town.after_hour(self, turn: Turn, fortune: Fortune) -> Outcome {
  var outcome = Outcome { town: self, turn }
  outcome.town.end_hour(edit outcome.turn, fortune)
  outcome
}

// Citizens spend the hour in the same way: their rounds, work, demands, reproaches and powers.
pub proof fn citizens_spend_the_hour_alike(
  first: Town,
  second: Town,
  turn: Turn,
  fortune: Fortune,
) {
  require are_alike(first, second)
  claim if first.after_hour(turn, fortune) returns a
      and second.after_hour(turn, fortune) returns b {
    a.is_like(b)
  }

  hours_stay_in_step(first, second, turn, fortune)
}

// The two runs look the same after each hat's job, and after each citizen has fetched a hat.
proof fn hours_stay_in_step(first: Town, second: Town, turn: Turn, fortune: Fortune) {
  require identical(first.outward(turn), second.outward(turn))
  claim if first.after_hour(turn, fortune) returns a
      and second.after_hour(turn, fortune) returns b {
    identical(a.outward(), b.outward())
  }

  prove every i in 0..=Hat.all.size {
    if Town.end_hour.given(first, turn, fortune).loop(1).reaches(i)
        and Town.end_hour.given(second, turn, fortune).loop(1).reaches(i) {
      identical(
        Town.end_hour.given(first, turn, fortune)
          .loop(1)
          .after(i).self
          .outward(Town.end_hour.given(first, turn, fortune).loop(1).after(i).turn),
        Town.end_hour.given(second, turn, fortune)
          .loop(1)
          .after(i).self
          .outward(Town.end_hour.given(second, turn, fortune).loop(1).after(i).turn),
      )
        and Town.end_hour.given(first, turn, fortune).loop(1).after(i).busy
          == Town.end_hour.given(second, turn, fortune).loop(1).after(i).busy
    }
  }

  prove every i in 0..=Citizen.all.size {
    if Town.end_hour.given(first, turn, fortune).loop(2).reaches(i)
        and Town.end_hour.given(second, turn, fortune).loop(2).reaches(i) {
      identical(
        Town.end_hour.given(first, turn, fortune)
          .loop(2)
          .after(i).self
          .outward(Town.end_hour.given(first, turn, fortune).loop(2).after(i).turn),
        Town.end_hour.given(second, turn, fortune)
          .loop(2)
          .after(i).self
          .outward(Town.end_hour.given(second, turn, fortune).loop(2).after(i).turn),
      )
    }
  }
}

fn Town.after_bell(self, turn: Turn, fortune: Fortune) -> Outcome {
  var outcome = Outcome { town: self, turn }
  outcome.town.begin_hour(edit outcome.turn, fortune)
  outcome
}

// The bell keeps and breaks the same promises, and earns the same grudges. The wind blows the same
// too, given as many bare heads for it to land a hat on.
pub proof fn the_bell_rings_alike(first: Town, second: Town, turn: Turn, fortune: Fortune) {
  require are_alike(first, second), have_same_bystanders(first.crowd, second.crowd)
  claim if first.after_bell(turn, fortune) returns a
      and second.after_bell(turn, fortune) returns b {
    a.is_like(b)
  }

  bells_stay_in_step(first, second, turn, fortune)
}

pub spec fn have_same_bystanders(first: Crowd, second: Crowd) -> Bool {
  every place: Place { bystanders(first, place) == bystanders(second, place) }
}

// The two runs look the same after each hat has tumbled on.
proof fn bells_stay_in_step(first: Town, second: Town, turn: Turn, fortune: Fortune) {
  require identical(first.outward(turn), second.outward(turn))
  require have_same_bystanders(first.crowd, second.crowd)
  claim if first.after_bell(turn, fortune) returns a
      and second.after_bell(turn, fortune) returns b {
    identical(a.outward(), b.outward())
  }

  prove every i in 0..=Hat.all.size {
    if Town.begin_hour.given(first, turn, fortune).reaches(i)
        and Town.begin_hour.given(second, turn, fortune).reaches(i) {
      identical(
        Town.begin_hour.given(first, turn, fortune)
          .after(i).self
          .outward(Town.begin_hour.given(first, turn, fortune).after(i).turn),
        Town.begin_hour.given(second, turn, fortune)
          .after(i).self
          .outward(Town.begin_hour.given(second, turn, fortune).after(i).turn),
      )
        and have_same_bystanders(
          Town.begin_hour.given(first, turn, fortune).after(i).self.crowd,
          Town.begin_hour.given(second, turn, fortune).after(i).self.crowd,
        )
    }
  }

  bell_ends_with_news(first, turn, fortune)
  bell_ends_with_news(second, turn, fortune)
}

proof fn bell_ends_with_news(town: Town, turn: Turn, fortune: Fortune) {
  spec last = Hat.all.size
  claim if town.after_bell(turn, fortune) returns outcome {
    Town.begin_hour.given(town, turn, fortune).reaches(last)
      and identical(
        outcome.outward(),
        Town.begin_hour.given(town, turn, fortune)
          .after(last).self
          .outward(Town.begin_hour.given(town, turn, fortune).after(last).turn)
          .bring_news(fortune.gust),
      )
  }
}

proof fn alike_towns_look_the_same(first: Town, second: Town, turn: Turn) {
  require are_alike(first, second)
  claim identical(first.outward(turn), second.outward(turn))
}

proof fn what_looks_the_same_is_alike(first: Outcome, second: Outcome) {
  about first.is_like(second)
  claim if identical(first.outward(), second.outward()) { first.is_like(second) }
}
