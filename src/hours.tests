// What citizens do as the hours pass.

// ## Rounds

test "citizens follow the rounds of their hats" {
  var town = quiet_town([])
  expect not pass_hours(edit town, 2).has("Agnes (the King) set off for the Market.")
  expect pass_hours(edit town, 1).has("Agnes (the King) set off for the Market.")
}

test "a citizen who has lost their hat finds another, and takes up its round" {
  var town = quiet_town(["ann"])
  dress(edit town, "ann", :crown)
  expect pass_hours(edit town, 3).has("Agnes (the Jester) set off for the Palace.")
  expect town.crowd.hat_on(ann) == :crown and town.crowd.place_of(ann) == :palace
}

test "a bareheaded citizen passes over a hat that's still warm" {
  var town = town_with(["ann"])
  for action in [Action.borrow(:helmet), :doff] { _ = play(edit town, "ann", action) }
  lines = pass_hours(edit town, 1)
  expect lines.has("Edwin set off for the Tavern.")
  expect lines.has("Edwin put on the jingling cap, and became the Jester.")
  expect town.crowd.spot(:helmet) == :lying(:market)
}

// ## Errands

test "left alone, citizens keep all the promises of the hats that they wear" {
  var town = Town()
  lines = pass_hours(edit town, 11)
  expect lines.has("Fenella (the Baker) brought Hester (the Gossip) a banquet, as promised.")

  // Nobody wears the straw hat, so it has broken its promises and been accused.
  expect town.promises.open
    == [Promise { debtor: :straw, creditor: :wig, duty: :appointment(:court), due: 13 }]
  expect town.grudges.all.all(it => it.target is :cap | :straw)
}

test "a citizen tracks down whoever has the hat that owes them" {
  var town = quiet_town(["ann", "bob"])
  dress(edit town, "ann", :straw)
  go_to(edit town, "ann", :crown)
  _ = play(edit town, "ann", :promise(:crown))
  dress(edit town, "bob", :straw)
  _ = play(edit town, "bob", :go(:tower))

  demand = "You promised me a prize turnip by 4 pm, neighbor. I remember it well."
  expect pass_hours(edit town, 1).has("Agnes (the King) told bob (the Farmer): \"{demand}\"")
  expect town.crowd.place_of_hat(:crown) == :tower

  var twin = copy town
  expect pass_hours(edit twin, 12)
    .has("Agnes (the King) accused bob (the Farmer) over that broken promise.")

  town.trials.add(Trial { accuser: :wig, accused: :hood, due: 14 })
  reproach = "I'd know you anywhere, neighbor, and I haven't forgotten that broken promise."
  expect pass_hours(edit town, 12).has("Agnes (the King) told bob (the Farmer): \"{reproach}\"")
}

// ## Whims

test "a citizen uses their hat's power when the whim takes them" {
  var town = quiet_town(["ann"])
  dress(edit town, "ann", :crown)
  lines = pass_hours(edit town, 1, Fortune { whim: Whim { schemer: :hood, victim: :crown } })
  expect lines.has("Godfrey (the Thief) jostled ann (the King), and came away in the crown.")
  expect town.crowd.hat_on(ann) == :hood
}

test "a citizen who pinches a hat doesn't run its errand until the next hour" {
  var town = Town()
  _ = pass_hours(edit town, 1)
  lines = pass_hours(edit town, 1, Fortune { whim: Whim { schemer: :hood, victim: :bonnet } })
  expect lines.filter(line => line.starts_with("Godfrey")) == [
    "Godfrey (the Thief) set off for the Market.",
    "Godfrey (the Thief) came by.",
    "Godfrey (the Thief) jostled Hester (the Gossip), and came away in the bonnet.",
  ]

  expect town.crowd.place_of(:citizen(:godfrey)) == :market
  expect pass_hours(edit town, 1).has("Godfrey (the Gossip) set off for the Bakery.")
}

test "a citizen who is left bareheaded after their errand still goes for a hat" {
  var town = quiet_town([])
  _ = pass_hours(edit town, 1, Fortune { whim: Whim { schemer: :cone, victim: :crown } })
  expect town.crowd.wearer(:cap) == :citizen(:agnes)
}
