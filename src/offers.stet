// A player's offer to swap with another player, or request to borrow from one. Only this file
// makes or ends them.
part of town

const hours_to_answer = 2

// A player has one at most. Both kinds are saved in this shape, in which a request to borrow has
// no `offered` hat. It doesn't say who was asked, since it ends when the wanted hat leaves them.
data Offer { offered: Hat?, wanted: Hat, lapses: Time }

// ## Making an offer

fn Town.offer_swap(edit self, head: Head, offered: Hat, wanted: Hat) {
  @offers[head] = Offer { offered, wanted, lapses: @now + hours_to_answer }
}

fn Town.ask_to_borrow(edit self, head: Head, wanted: Hat) {
  @offers[head] = Offer { offered: none, wanted, lapses: @now + hours_to_answer }
}

fn Town.has_offered_swap(self, head: Head, offered: Hat, wanted: Hat) -> Bool {
  @offers.get(head) is some(offer) and offer.offered == offered and offer.wanted == wanted
}

fn Town.has_asked_to_borrow(self, head: Head, wanted: Hat) -> Bool {
  @offers.get(head) is some(offer) and offer.offered is none and offer.wanted == wanted
}

// ## Ending one

// For a player who asks again or leaves town, or whose bare head gets a hat.
fn Town.withdraw_offer(edit self, head: Head) {
  claim every other: Head {
    @offers.get(other) == if other == head { none } else { (old @offers).get(other) }
  }

  @offers.swap_remove(head)
}

fn Town.let_offers_lapse(edit self) { @offers.retain((_, offer) => @now < offer.lapses) }

// In play, a hat goes onto a head or comes off one only here and in `trade_places`. They end the
// offers that the move makes stale, so their callers needn't.
fn Town.move_hat(edit self, hat: Hat, spot: Spot) {
  proved require if spot is :worn(head) { @crowd.hat_on(head) is none }
  proved require if spot is :tumbling(_, _) { not @marks.has(hat, :blessed) }
  claim @crowd.stands_as(old @crowd)
  claim every other: Hat {
    @crowd.spot(other) == if other == hat { spot } else { (old self).crowd.spot(other) }
  }

  @end_offers_about(hat)
  if spot is :worn(head) {
    @withdraw_offer(head)
    @crowd.put_on(head, hat)
  } else {
    @crowd.set_loose(hat, spot)
  }
}

fn Town.trade_places(edit self, first: Hat, second: Hat) {
  proved require @crowd.wearer(first) is not none and @crowd.wearer(second) is not none
  claim @crowd.stands_as(old @crowd)
  claim every hat: Hat {
    source = if hat == first { second } else if hat == second { first } else { hat }
    @crowd.spot(hat) == (old self).crowd.spot(source)
  }

  @end_offers_about(first)
  @end_offers_about(second)
  @crowd.exchange(first, second)
}

// Ends the offer of whoever is under the hat, and every offer that asks for it.
fn Town.end_offers_about(edit self, hat: Hat) {
  claim every head: Head {
    is_ended = @crowd.wearer(hat) == head or (old @offers).get(head)?.wanted == hat
    @offers.get(head) == if is_ended { none } else { (old @offers).get(head) }
  }

  wearer = @crowd.wearer(hat)
  @offers.retain((maker, offer) => wearer != maker and offer.wanted != hat)
}

// ## Terms for the claims

// Whether the head is in the same hat as before, or still in none, and hasn't left town.
spec fn is_undisturbed(before: Crowd, after: Crowd, head: Head) -> Bool {
  after.hat_on(head) == before.hat_on(head) and (after.has(head) or not before.has(head))
}

// Whether `owner` has a standing offer of this hat for the one that's on `head`.
spec fn Town.would_trade(self, owner: Head, hat: Hat, head: Head) -> Bool {
  @offers.get(owner) is some(offer) and offer.offered == hat and @crowd.wearer(offer.wanted) == head
}

// Whether `borrower` has a standing request for the loan of the hat that's on `head`.
spec fn Town.would_borrow(self, borrower: Head, head: Head) -> Bool {
  @offers.get(borrower) is some(offer)
    and offer.offered is none
    and @crowd.wearer(offer.wanted) == head
}
