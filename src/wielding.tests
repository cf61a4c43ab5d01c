// The hats' powers. Blessings and gusts are in wind.tests.
import ./playing { Game }

test "the King orders a banquet, and then finds that she has to bake it" {
  var town = quiet_town(["ann"])
  expect town.ann_wields(:order, :toque)[0]
    == "ann (the King) ordered a banquet from Fenella (the Baker)."
  expect play(edit town, "ann", :wield(:order, :straw)) fails :is_resting
  _ = play(edit town, "ann", :swap(:toque))
  expect play(edit town, "ann", :wield(:order, :straw)) fails :lacks_power(:order)

  _ = play(edit town, "ann", :work)
  expect play(edit town, "ann", :deliver)
    == ["ann (the Baker) brought Fenella (the King) a banquet, as promised."]
}

test "a power rests for four hours, whoever has the hat" {
  var town = quiet_town(["ann", "bob"])
  _ = town.ann_wields(:summon, :crown)
  dress(edit town, "bob", :helmet)
  _ = pass_hours(edit town, 3)
  expect town.promises.kept.has(Promise {
    debtor: :crown,
    creditor: :helmet,
    duty: :appointment(:court),
    due: 3,
  })

  expect play(edit town, "bob", :wield(:summon, :wig)) fails :is_resting
  _ = pass_hours(edit town, 1)
  _ = play(edit town, "bob", :wield(:summon, :wig))
}

test "a pardon ends the grudges against a hat, and a bun ends those that it holds" {
  var town = quiet_town(["ann"])
  expect town.ann_wields(:pardon, :crown) fails :not_resented(:crown)
  expect town.ann_wields(:treat, :crown) fails :not_resentful(:crown)
  town.grudges.take_offense(:crown, :cap, :mockery, 0)
  town.grudges.take_offense(:cap, :crown, :rumor, 0)

  power = each(Power.pardon, Power.treat)
  _ = town.ann_wields(power, :crown)
  expect town.grudges.all.map(it => it.cause)
    == [if power is :pardon { Cause.mockery } else { Cause.rumor }]
}

test "slander is believed by the hats that hear it" {
  var town = quiet_town(["ann"])
  dress(edit town, "ann", :bonnet)
  _ = play(edit town, "ann", :wield(:slander, :crown))
  expect town.grudges.all.map(it => (it.holder, it.target)) == [(Hat.helmet, Hat.crown)]
}

test "slander needs a listener, and isn't spent without one" {
  var game = Game.with_goals([])
  _ = game.enter("ann", "borrow bonnet, go meadow")
  expect game.refusal("ann", "slander king") == "There's no other hat here to tell."
  expect game.enter("ann", "go market, slander king, hat helmet")
    .contains("Resents: the King, for what the Gossip said.")
}

test "a King who has been mocked will lend his crown to anyone" {
  var town = quiet_town(["ann"])
  _ = town.ann_wields(:mock, :crown)
  for action in [Action.doff, :borrow(:crown)] { _ = play(edit town, "ann", action) }
  expect town.crowd.hat_on(ann) == :crown
}

test "the goose only chases those who are near" {
  var town = quiet_town(["ann"])
  dress(edit town, "ann", :straw)
  expect play(edit town, "ann", :wield(:goose, :crown)) fails :elsewhere(:crown, :palace)
  expect play(edit town, "ann", :wield(:goose, :straw)) fails :own_hat
  _ = town.ann_wields(:goose, :crown)
  expect town.crowd.place_of_hat(:crown) == :meadow
}

test "the goose isn't set on anyone who is at the Meadow already" {
  var game = Game.with_goals([])
  _ = game.enter("ann", "chase straw")
  _ = game.enter("bob", "borrow bonnet, go meadow")
  expect game.refusal("ann", "goose gossip") == "You're already at the Meadow."
  expect not game.enter("bob", "hat").contains("Resents")

  for name in ["ann", "bob"] { _ = game.enter(name, "go market") }
  expect game.enter("ann", "goose gossip").contains("set the goose on bob (the Gossip).")
  expect game.enter("bob", "look").starts_with("== The Meadow")
}
