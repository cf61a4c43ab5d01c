import ./staging { go_to, pass_hours, play, town_with }

const ann = Head.player("ann")

// Puts a hat on a player, wherever it was, without asking anyone.
fn Town.dress(edit self, name: Name, hat: Hat) {
  go_to(edit self, name, hat)
  @crowd.put_on(:player(name), hat)
}

// ## Rounds

test "citizens follow the rounds of their hats" {
  var town = Town()
  expect not pass_hours(edit town, 2).has("Agnes (the King) set off for the Market.")
  expect pass_hours(edit town, 1).has("Agnes (the King) set off for the Market.")
}

test "a citizen who has lost their hat finds another, and takes up its round" {
  var town = town_with(["ann"])
  town.dress("ann", :crown)
  expect pass_hours(edit town, 3).has("Agnes (the Jester) set off for the Palace.")
  expect town.crowd.hat_on(ann) == :crown and town.crowd.place_of(ann) == :palace
}

test "a hat has to be here, and free, to be put on" {
  var town = town_with(["ann"])
  expect play(edit town, "ann", :wear(:straw)) fails :elsewhere(:straw, :meadow)
  expect play(edit town, "ann", :wear(:bonnet)) fails :is_worn(:bonnet)
  expect play(edit town, "ann", :doff) fails :bareheaded
}

// ## Wind

fn Town.gust(edit self, hat: Hat) {
  var turn = Turn(0)
  @blow_away(edit turn, hat)
}

test "a windblown hat tumbles along the road, and comes to rest" {
  var town = Town()
  town.gust(:straw)
  expect town.crowd.spot(:straw) == :tumbling(:tavern, 3)
  expect pass_hours(edit town, 3).has("The straw hat rolled in, wobbled, and lay still.")
  expect town.crowd.spot(:straw) == :lying(:palace)
}

test "a windblown hat lands on a bare head in its path" {
  var town = town_with(["ann"])
  town.gust(:straw)
  _ = pass_hours(edit town, 1)
  expect town.crowd.hat_on(ann) == :straw
}

test "a windblown hat can't just be put on, but three tries always catch it" (seed: u16) {
  var town = town_with(["ann"])
  town.gust(:crown)
  go_to(edit town, "ann", :crown)
  expect play(edit town, "ann", :wear(:crown)) fails :is_tumbling(:crown)
  expect play(edit town, "ann", :chase(:wig)) fails :is_worn(:wig)

  for attempt in 0..3 {
    if town.crowd.hat_on(ann) is none { _ = play(edit town, "ann", :chase(:crown), seed + attempt) }
  }

  expect town.crowd.hat_on(ann) == :crown
}
