test "a hat has to be here, and free, to be put on" {
  var town = quiet_town(["ann"])
  expect play(edit town, "ann", :wear(:straw)) fails :elsewhere(:straw, :meadow)
  expect play(edit town, "ann", :wear(:bonnet)) fails :is_worn(:bonnet)
  expect play(edit town, "ann", :doff) fails :bareheaded
}

test "a citizen answers the hat that greets them" {
  var town = quiet_town(["ann"])
  expect play(edit town, "ann", :greet(:bonnet))[1].contains("sworn that somebody spoke")

  dress(edit town, "ann", :crown)
  go_to(edit town, "ann", :bonnet)
  expect play(edit town, "ann", :greet(:bonnet))[1].contains("Good day, Your Majesty.")
  _ = play(edit town, "ann", :promise(:bonnet))
  expect play(edit town, "ann", :greet(:bonnet))[1].contains("You promised me a knighthood")
}
