test "an offer that an older build saved has ended, since its hat may have changed heads" {
  var town = town_with(["ann", "bob"])
  _ = play(edit town, "bob", :borrow(:helmet))
  for action in [Action.borrow(:bonnet), :swap(:helmet)] { _ = play(edit town, "ann", action) }
  expect town.offers.has(ann)
  expect TownV1 { crowd: town.crowd, offers: town.offers }.upgraded().offers.is_empty()
}

test "a town that was saved with its swaps by player has them by hat" {
  var town = town_with(["ann", "bob"])
  dress(edit town, "bob", :wig)
  (bob, barnaby) = (Head.player("bob"), Head.citizen(:barnaby))

  // Ann got the wig first, and Bob has got it since.
  sides = [
    (ann, Swap { gave: :toque, got: :wig, partner: barnaby }),
    (barnaby, Swap { gave: :wig, got: :toque, partner: ann }),
    (bob, Swap { gave: :hood, got: :wig, partner: :citizen(:godfrey) }),
  ]
  last_swaps = Map.of_pairs(each(copy sides[..], sides.reversed()))
  swaps = TownV1 { crowd: town.crowd, last_swaps }.upgraded().swaps
  expect swaps.partner_of(:wig) == :hood and swaps.partner_of(:toque) == :wig
  expect Hat.all.count(hat => swaps.partner_of(hat) is not none) == 2
}
