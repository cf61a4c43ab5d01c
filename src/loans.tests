import ./playing { Game }

fn town_with_loan() -> Town {
  var town = quiet_town(["ann"])
  expect play(edit town, "ann", :borrow(:bonnet))
    == ["ann borrowed the bonnet from Hester (the Gossip)."]
  town
}

test "citizens lend only humble hats, and only to the bareheaded" {
  var town = town_with_loan()
  expect play(edit town, "ann", :borrow(:helmet)) fails :has_hat
  for action in [Action.go(:palace), :doff] { _ = play(edit town, "ann", action) }
  expect play(edit town, "ann", :borrow(:crown))[0].contains("Lend the crown to a nobody?")
  expect town.crowd.hat_on(ann) is none
}

test "a loan ends when the hat is left at its home, and otherwise the Constable resents it" {
  var town = town_with_loan()
  is_returned = each(true, false)
  if is_returned {
    expect play(edit town, "ann", :doff)[1].ends_with("the loan was over.")
  }

  _ = pass_hours(edit town, 8)
  expect (town.grudges.between(:helmet, :bonnet) is none) == is_returned
}

test "the helmet is owed to the Judge, who resents it if it's late" {
  var game = Game.with_goals([])
  _ = game.enter("ann", "borrow helmet")
  _ = game.wait_until("4 pm")
  expect game.shown_at("ann", "day 1, 4 pm").contains(
    "You (the Constable) failed to return the borrowed hat to the Court by 4 pm, and earned a grudge."
  )
  expect game.enter("ann", "hat wig").contains("Resents: the Constable, for that broken promise.")
}

test "a hat that's left at its peg by quitting is back at the bell, and earns nobody a feather" {
  var game = Game.with_goals([:return_a_loan])
  _ = game.enter("ann", "go bakery, borrow toque, quit")
  owed = "Owes: return the borrowed hat to the Bakery by 4 pm."
  expect game.enter("bob", "hat toque").contains(owed)

  _ = game.wait_until("9 am")
  expect game.state.town.crowd.spot(:toque) == :lying(:bakery)
  expect not game.enter("bob", "hat toque").contains(owed)
  expect not game.enter("bob", "hat helmet").contains("Resents")
  game.resume("ann")
  for name in game.players() {
    expect game.enter(name, "goals").contains("(0 feathers earned)")
  }
}

test "taking a hat off ends its loan only at its peg, and never ends another promise" {
  var town = town_with_loan()
  for action in [Action.promise(:helmet), :work] { _ = play(edit town, "ann", action) }
  _ = town.promises.make(summons(:bonnet, :helmet, 0))
  place = each(Place.all)
  town.crowd.move(ann, place)
  _ = play(edit town, "ann", :doff)
  expect town.promises.open.count(it => it.duty is :loan) == if place is :market { 0 } else { 1 }
  expect town.promises.open.count(it => it.duty is not :loan) == 2
}

test "a citizen who ends up in a borrowed hat takes it back" {
  var town = town_with_loan()
  town.crowd.exchange(:bonnet, :crown)
  expect pass_hours(edit town, 8).has("Agnes left the bonnet at the Market.")
  expect town.grudges.all.is_empty() and town.promises.open.is_empty()
}

test "a player's hat is lent only when one has asked and the other agrees" {
  var town = quiet_town(["ann", "bob", "cat"])
  dress(edit town, "bob", :crown)
  _ = play(edit town, "bob", :go(:market))
  expect play(edit town, "bob", :lend(each("ann", "bob", "nobody"))) fails :is_not_asking(_)

  _ = play(edit town, "ann", :borrow(:crown))
  expect town.crowd.hat_on(ann) is none
  _ = play(edit town, "bob", :lend("ann"))
  expect town.crowd.hat_on(ann) == :crown and town.crowd.hat_on(:player("bob")) is none
  expect play(edit town, "cat", :borrow(:crown)) fails :just_lent(:crown)
}

test "a hat that two players ask for is lent once, even if its lender gets it back" {
  var game = Game.with_goals([])
  _ = game.enter("bob", "chase cap, go market")
  for name in ["ann", "cat"] { _ = game.enter(name, "borrow cap") }
  _ = game.enter("bob", "lend ann")
  not_asking = "Nobody here called cat is asking to borrow your hat."
  expect game.refusal("ann", "lend cat") == not_asking

  _ = game.enter("ann", each("doff", "go tavern, doff"))
  _ = game.enter("bob", "chase cap, go tower, go market")
  expect game.refusal("bob", "lend cat") == not_asking
  expect game.refusal("cat", "borrow cap") == "The Jester is on loan already, or only just back."
}
