// A player's offer to swap with another player, or request to borrow from one.
part of town

const hours_to_answer = 2

// A player's standing request for the `wanted` hat, in return for the one that they had on.
// If they had none, it's a request to borrow. It ends when what's on their head changes, when they
// ask anyone else, or when the wanted hat leaves the player who was asked. So whoever is under that
// hat is the one who was asked.
data Offer { offered: Hat?, wanted: Hat, lapses: Time }

fn Town.has_offered(self, head: Head, offered: Hat?, wanted: Hat) -> Bool {
  @offers.get(head) is some(offer) and offer.offered == offered and offer.wanted == wanted
}

// Call this before taking a hat off whoever may be under it.
fn Town.end_offers_about(edit self, hat: Hat) {
  claim every head: Head {
    is_ended = @crowd.wearer(hat) == head or (old @offers).get(head)?.wanted == hat
    @offers.get(head) == if is_ended { none } else { (old @offers).get(head) }
  }

  wearer = @crowd.wearer(hat)
  @offers.retain((maker, offer) => wearer != maker and offer.wanted != hat)
}

// ## Terms for the claims

// Whether the head is in the same hat as before, or still in none, and hasn't left town.
spec fn is_undisturbed(before: Crowd, after: Crowd, head: Head) -> Bool {
  after.hat_on(head) == before.hat_on(head) and (after.has(head) or not before.has(head))
}

// Whether `owner` has a standing offer of this hat for the one that's on `head`.
spec fn Town.would_trade(self, owner: Head, hat: Hat, head: Head) -> Bool {
  @offers.get(owner) is some(offer) and offer.offered == hat and @crowd.wearer(offer.wanted) == head
}

// Whether `borrower` has a standing request for the loan of the hat that's on `head`.
spec fn Town.would_borrow(self, borrower: Head, head: Head) -> Bool {
  @offers.get(borrower) is some(offer)
    and offer.offered is none
    and @crowd.wearer(offer.wanted) == head
}
