// Borrowing a hat. A citizen answers at once, and a player when they like.
part of town

const hours_on_loan = 8

fn Town.borrow(edit self, edit turn: Turn, head: Head, wanted: Hat) {
  claim if fails { identical(@offers, old @offers) }
  claim if succeeds and (old self).crowd.wearer(wanted) is some(:citizen(_)) {
    not @offers.has(head)
  }

  claim every other, offer in @offers { other == head or (old @offers).get(other) == offer }
  claim spares_others(old @crowd, @crowd, head, none)
  claim @crowd.wearer(wanted) == head or @crowd.wearer(wanted) == (old self).crowd.wearer(wanted)
  claim if (old self).crowd.wearer(wanted) is not some(:player(_)) {
    identical(@outward(turn), (old self).outward(old turn).borrow((old self).guise(head), wanted))
  }

  if @crowd.hat_on(head) is not none { fail Refusal.has_hat }
  wearer = @wearer_nearby(head, wanted)
  if @promises.would_repeat(loan_promise(wanted, @now)) { fail Refusal.just_lent(wanted) }
  @withdraw_offer(head)
  match wearer {
    :citizen(_) => match citizens.objection_to_lending(@scene(), wanted) {
      some(remark) => @report(edit turn, :remarked(remark), @figure(wearer), @figure(head))
      none => @hand_over(edit turn, head, wanted)
    }
    :player(_) => {
      @ask_to_borrow(head, wanted)
      @report(edit turn, :asked_to_borrow, @figure(head), @figure(wearer))
    }
  }
}

// The hat was free to lend when it was asked for, and lending it since would have ended the
// request.
fn Town.lend(edit self, edit turn: Turn, head: Head, name: Name) {
  claim if fails { identical(@offers, old @offers) }
  claim spares_others(old @crowd, @crowd, head, none)

  hat = @own_hat(head)
  borrower = Head.player(name)

  // In play, whoever is asking is bareheaded. But the claims are about any Town, and without this
  // check, a loan could knock a hat off the borrower.
  is_asking = @has_asked_to_borrow(borrower, hat)
    and @crowd.hat_on(borrower) is none
    and @crowd.place_of(borrower) == @crowd.place_of(head)
  if not is_asking { fail Refusal.is_not_asking(name) }
  @hand_over(edit turn, borrower, hat)
}

// Neither borrower nor lender can be recognized without the hat. So it's the hat itself that
// promises to be back on its peg, and the promise is made to the law.
fn loan_promise(hat: Hat, now: Time) -> Promise {
  creditor: Hat = if hat is :helmet { :wig } else { :helmet }
  Promise { debtor: hat, creditor, duty: :loan, due: now + hours_on_loan }
}

fn Town.hand_over(edit self, edit turn: Turn, borrower: Head, hat: Hat) {
  claim identical(
    @outward(turn),
    (old self).outward(old turn)
      .impose(loan_promise(hat, @now))
      .put_on((old self).guise(borrower), hat, :borrowed(hat)),
  )

  _ = @promises.make(loan_promise(hat, @now))
  @put_on(edit turn, borrower, hat, :borrowed(hat))
}
