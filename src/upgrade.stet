// Reads a town from when swaps were kept by player, and an offer was to whoever had the hat.
part of town

data TownV1 {
  now: Time = 0,
  crowd: Crowd = Crowd(),
  promises: Promises = Promises(),
  grudges: Grudges = Grudges(),
  marks: Marks = Marks(),
  offers: Map<Head, Offer> = Map(),
  trials: Trials = Trials(),
  last_swaps: Map<Head, Swap> = Map(),
}

pub TownV1 is store.Row

// One head's side of its last swap.
data Swap { gave: Hat, got: Hat, partner: Head }

// Each swap goes to the hat that was got by it. If several heads got one hat, the order of their
// swaps wasn't saved, so the head that's under it has the last word.
fn TownV1.upgraded(self) -> Town {
  var swaps = Swaps()
  for head, Swap { gave, got, .. } in @last_swaps {
    if swaps.partner_of(got) is none or @crowd.wearer(got) == head { swaps.restore(got, gave) }
  }

  Town {
    now: @now,
    crowd: @crowd,
    promises: @promises,
    grudges: @grudges,
    marks: @marks,
    offers: Map(),  // They don't say whether the wanted hat is still on the player who was asked.
    trials: @trials,
    swaps,
  }
}
