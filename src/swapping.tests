// Swapping with a citizen. A swap between players takes an offer, and is in offers.tests.

test "a citizen swaps for a hat that's at most one rank down" {
  var town = quiet_town(["ann"])
  dress(edit town, "ann", :cap)
  go_to(edit town, "ann", :wig)
  expect play(edit town, "ann", :swap(:wig))[0].contains("Swap with a mere Jester?")

  go_to(edit town, "ann", :toque)
  expect play(edit town, "ann", :swap(:toque))
    == ["ann (the Jester) swapped hats with Fenella (the Baker)."]
  expect town.crowd.hat_on(ann) == :toque and town.crowd.wearer(:cap) == :citizen(:fenella)
}

test "a hat has to cool before a citizen will take it" {
  var town = quiet_town(["ann"])
  for action in [Action.chase(:cap), :go(:market)] { _ = play(edit town, "ann", action) }
  expect play(edit town, "ann", :swap(:bonnet))[0].contains("still warm")
  _ = pass_hours(edit town, 1)
  _ = play(edit town, "ann", :swap(:bonnet))
  expect town.crowd.hat_on(ann) == :bonnet
}

test "an overworked King takes any hat, except one that he resents" {
  var town = quiet_town(["ann"])
  for creditor in [Hat.wig, :cone] { _ = town.promises.make(goods_promise(:crown, creditor, 0)) }
  town.grudges.take_offense(:crown, :straw, :broken_promise, 0)
  hat = each(Hat.cap, Hat.straw)
  dress(edit town, "ann", hat)
  go_to(edit town, "ann", :crown)
  _ = play(edit town, "ann", :swap(:crown))
  expect (town.crowd.hat_on(ann) == :crown) == (hat == :cap)
}
