import ./staging { go_to, pass_hours, play, town_with }

const ann = Head.player("ann")

// Puts a hat on a player, wherever it was, without asking anyone.
fn Town.dress(edit self, name: Name, hat: Hat) {
  go_to(edit self, name, hat)
  @crowd.put_on(:player(name), hat)
}

// ## Rounds

test "citizens follow the rounds of their hats" {
  var town = Town()
  expect not pass_hours(edit town, 2).has("Agnes (the King) set off for the Market.")
  expect pass_hours(edit town, 1).has("Agnes (the King) set off for the Market.")
}

test "a citizen who has lost their hat finds another, and takes up its round" {
  var town = town_with(["ann"])
  town.dress("ann", :crown)
  expect pass_hours(edit town, 3).has("Agnes (the Jester) set off for the Palace.")
  expect town.crowd.hat_on(ann) == :crown and town.crowd.place_of(ann) == :palace
}

test "a hat has to be here, and free, to be put on" {
  var town = town_with(["ann"])
  expect play(edit town, "ann", :wear(:straw)) fails :elsewhere(:straw, :meadow)
  expect play(edit town, "ann", :wear(:bonnet)) fails :is_worn(:bonnet)
  expect play(edit town, "ann", :doff) fails :bareheaded
}
