// How hats change hands by agreement. A citizen answers at once, and a player when they like.
part of town

const hours_to_answer = 2
const hours_on_loan = 8

// A player's standing request for the `wanted` hat, in return for the one that they had on.
// If they had none, it's a request to borrow. It ends when what's on their head changes, when they
// ask anyone else, or when the wanted hat leaves the player who was asked. So whoever is under that
// hat is the one who was asked.
data Offer { offered: Hat?, wanted: Hat, lapses: Time }

fn Town.has_offered(self, head: Head, offered: Hat?, wanted: Hat) -> Bool {
  @offers.get(head) is some(offer) and offer.offered == offered and offer.wanted == wanted
}

// Call this before taking a hat off whoever may be under it.
fn Town.end_offers_about(edit self, hat: Hat) {
  claim every head: Head {
    is_ended = @crowd.wearer(hat) == head or (old @offers).get(head)?.wanted == hat
    @offers.get(head) == if is_ended { none } else { (old @offers).get(head) }
  }

  wearer = @crowd.wearer(hat)
  @offers.retain((maker, offer) => wearer != maker and offer.wanted != hat)
}

// Whether the head is in the same hat as before, or still in none, and hasn't left town.
spec fn is_undisturbed(before: Crowd, after: Crowd, head: Head) -> Bool {
  after.hat_on(head) == before.hat_on(head) and (after.has(head) or not before.has(head))
}

// Whether `owner` has a standing offer of this hat for the one that's on `head`.
spec fn Town.would_trade(self, owner: Head, hat: Hat, head: Head) -> Bool {
  @offers.get(owner) is some(offer) and offer.offered == hat and @crowd.wearer(offer.wanted) == head
}

// Whether `borrower` has a standing request for the loan of the hat that's on `head`.
spec fn Town.would_borrow(self, borrower: Head, head: Head) -> Bool {
  @offers.get(borrower) is some(offer)
    and offer.offered is none
    and @crowd.wearer(offer.wanted) == head
}

// Returns the wearer of a hat that's within reach.
fn Town.wearer_nearby(self, head: Head, hat: Hat) -> Head {
  @check_near(head, hat)
  @crowd.wearer(hat) else fail Refusal.is_not_worn(hat)
}

// Two players swap once each has asked for the other's hat.
fn Town.swap(edit self, edit turn: Turn, head: Head, wanted: Hat) {
  claim if fails { identical(@offers, old @offers) }
  claim if succeeds and (old self).crowd.wearer(wanted) is some(:citizen(_)) {
    not @offers.has(head)
  }

  claim every other, offer in @offers { other == head or (old @offers).get(other) == offer }
  claim spares_others(old @crowd, @crowd, head, wanted)
  claim if (old self).crowd.wearer(wanted) is some(other) and @crowd.wearer(wanted) != other {
    @crowd.wearer(wanted) == head
      and (other is :citizen(_) or (old self).would_trade(other, wanted, head))
  }

  claim if (old self).crowd.wearer(wanted) is not some(:player(_)) {
    identical(@outward(turn), (old self).outward(old turn).swap((old self).guise(head), wanted))
  }

  claim @has_noted_swap(old self, head, wanted)

  offered = @own_hat(head)
  wearer = @wearer_nearby(head, wanted)
  @offers.swap_remove(head)
  match wearer {
    :citizen(_) => if citizens.objection_to_swap(@scene(), wanted, offered) is some(remark) {
      return @report_between(edit turn, :remarked(remark), wanted, offered)
    }
    :player(_) => if not @has_offered(wearer, wanted, offered) {
      @offers[head] = Offer { offered, wanted, lapses: @now + hours_to_answer }
      return @report_between(edit turn, :offered_swap(offered), offered, wanted)
    }
  }

  @report_between(edit turn, :swapped(offered, wanted), offered, wanted)
  @exchange(offered, wanted)
  @swaps.add(offered, wanted)
}

// If the wanted hat has changed heads, that's now the last swap of both hats. No other is touched.
spec fn Town.has_noted_swap(self, before: Town, head: Head, wanted: Hat) -> Bool {
  if @crowd.wearer(wanted) == before.crowd.wearer(wanted) { return identical(@swaps, before.swaps) }

  before.crowd.hat_on(head) is some(offered)
    and @swaps.partner_of(offered) == wanted
    and @swaps.partner_of(wanted) == offered
    and every other: Hat {
      other == offered
        or other == wanted
        or @swaps.partner_of(other) == before.swaps.partner_of(other)
    }
}

fn Town.exchange(edit self, first: Hat, second: Hat) {
  proved require @crowd.wearer(first) is not none and @crowd.wearer(second) is not none
  claim every turn: Turn {
    identical(@outward(turn), (old self).outward(turn).exchange(first, second))
  }

  @end_offers_about(first)
  @end_offers_about(second)
  spec before = @crowd
  @crowd.exchange(first, second)
  proof only_these_moved(before, @crowd, first, second)
  @marks.add(first, :warm, @now)
  @marks.add(second, :warm, @now)
}

fn Town.borrow(edit self, edit turn: Turn, head: Head, wanted: Hat) {
  claim if fails { identical(@offers, old @offers) }
  claim if succeeds and (old self).crowd.wearer(wanted) is some(:citizen(_)) {
    not @offers.has(head)
  }

  claim every other, offer in @offers { other == head or (old @offers).get(other) == offer }
  claim spares_others(old @crowd, @crowd, head, none)
  claim @crowd.wearer(wanted) == head or @crowd.wearer(wanted) == (old self).crowd.wearer(wanted)
  claim if (old self).crowd.wearer(wanted) is not some(:player(_)) {
    identical(@outward(turn), (old self).outward(old turn).borrow((old self).guise(head), wanted))
  }

  if @crowd.hat_on(head) is not none { fail Refusal.has_hat }
  wearer = @wearer_nearby(head, wanted)
  @check_lendable(wanted)
  @offers.swap_remove(head)
  match wearer {
    :citizen(_) => match citizens.objection_to_lending(@scene(), wanted) {
      some(remark) => @report(edit turn, :remarked(remark), @figure(wearer), @figure(head))
      none => @hand_over(edit turn, head, wanted)
    }
    :player(_) => {
      @offers[head] = Offer { offered: none, wanted, lapses: @now + hours_to_answer }
      @report(edit turn, :asked_to_borrow, @figure(head), @figure(wearer))
    }
  }
}

fn Town.lend(edit self, edit turn: Turn, head: Head, name: Name) {
  claim if fails { identical(@offers, old @offers) }
  claim spares_others(old @crowd, @crowd, head, none)

  hat = @own_hat(head)
  borrower = Head.player(name)
  is_asking = @has_offered(borrower, none, hat)
    and @crowd.hat_on(borrower) is none
    and @crowd.place_of(borrower) == @crowd.place_of(head)
  if not is_asking { fail Refusal.is_not_asking(name) }
  @check_lendable(hat)
  @hand_over(edit turn, borrower, hat)
}

// Neither borrower nor lender can be recognized without the hat. So it's the hat itself that
// promises to be back on its peg, and the promise is made to the law.
fn loan_promise(hat: Hat, now: Time) -> Promise {
  creditor: Hat = if hat is :helmet { :wig } else { :helmet }
  Promise { debtor: hat, creditor, duty: :loan, due: now + hours_on_loan }
}

fn Town.check_lendable(self, hat: Hat) {
  if @promises.would_repeat(loan_promise(hat, @now)) { fail Refusal.just_lent(hat) }
}

fn Town.hand_over(edit self, edit turn: Turn, borrower: Head, hat: Hat) {
  claim identical(
    @outward(turn),
    (old self).outward(old turn)
      .impose(loan_promise(hat, @now))
      .put_on((old self).guise(borrower), hat, :borrowed(hat)),
  )

  _ = @promises.make(loan_promise(hat, @now))
  @put_on(edit turn, borrower, hat, :borrowed(hat))
}
