// What someone in town can do.
part of town

pub type Action =
  | go(Place)
  | say(Text)
  | greet(Hat)
  | wear(Hat)
  | doff
  | chase(Hat)
  | swap(Hat)
  | unswap
  | borrow(Hat)
  | lend(Name)
  | promise(Hat)
  | work
  | deliver
  | wield(power: Power, target: Hat)
  | accuse(Hat)

// An action that's refused changes nothing.
pub fn Town.act(edit self, edit turn: Turn, head: Head, action: Action) fails Refusal {
  // No command takes any time.
  claim @now == old @now

  // ## Promises

  // Nobody gets out of a promise by changing hats. It ends early only if its hat's wearer delivers
  // the goods, or hangs a borrowed hat on its peg.
  claim every promise in old @promises.open {
    @promises.open.has(promise) or (old self).would_fulfill(head, action, promise)
  }

  // ## Who gets a hat

  // Another player keeps their hat, unless they offered it for this head's, or a power takes it.
  claim every hat: Hat {
    if (old self).crowd.wearer(hat) is some(other) and other is :player(_) and other != head {
      @crowd.wearer(hat) == other
        or ((action == :swap(hat) or action is :unswap)
          and (old self).would_trade(other, hat, head))
        or action == :wield(:pinch, hat)
        or action == :wield(:conjure, hat)
    }
  }

  // A bareheaded player is only lent a hat that they have a standing request for.
  claim if action is :lend(name) {
    if succeeds { (old self).would_borrow(:player(name), head) }
  }

  // A hat that's asked for goes to whoever asked, or stays where it is.
  claim if (old self).hat_asked_for(head, action) is some(hat) {
    @crowd.wearer(hat) == head or @crowd.wearer(hat) == (old self).crowd.wearer(hat)
  }

  // ## Offers

  // Nobody can make an offer in someone else's name.
  claim every other, offer in @offers { other == head or (old @offers).get(other) == offer }

  // Asking a citizen ends an offer, whatever they say.
  claim if action is :swap(hat) | :borrow(hat) {
    if succeeds and (old self).crowd.wearer(hat) is some(:citizen(_)) { not @offers.has(head) }
  }

  // A refused command leaves every offer standing.
  claim if fails { identical(@offers, old @offers) }

  // ## Swaps to take back

  // Only `swap` and `unswap` give a hat a swap to take back, or cost it one. A pinch or a loan
  // doesn't.
  claim match action {
    :swap(hat) => @has_noted_swap(old self, head, hat)
    :unswap => if succeeds { @has_taken_back(old self, head) } else { identical(self, old self) }
    else => identical(@swaps, old @swaps)
  }

  // `unswap` works just when it's allowed.
  claim if action is :unswap { succeeds == (old self).may_take_back(head) }

  // ## Disgrace

  // No power works in disgrace.
  claim if action is :wield(power, _) and (old self).crowd.hat_on(head) is some(hat) {
    if succeeds {
      power == powers.of(hat) and (old @marks).sentence(hat) is none
    }
  }

  // No command but a pardon ends that.
  claim every hat: Hat {
    @marks.sentence(hat) == (old @marks).sentence(hat)
      or (succeeds and action == :wield(:pardon, hat))
  }

  // ## Wearers are alike

  // Unless it takes another player's agreement, what comes of it doesn't depend on who does it.
  claim if not (old self).needs_agreement(head, action) {
    identical(@outward(turn), (old self).outward(old turn).act((old self).guise(head), action))
  }

  match action {
    :go(place) => {
      if @crowd.place_of(head) == place { fail Refusal.already_there(place) }
      @walk(edit turn, head, place)
    }
    :say(words) => @report(edit turn, :said(words), @figure(head))
    :greet(hat) => @greet(edit turn, head, hat)
    :wear(hat) => @wear(edit turn, head, hat)
    :doff => @doff(edit turn, head)
    :chase(hat) => @chase(edit turn, head, hat)
    :swap(hat) => @swap(edit turn, head, hat)
    :unswap => @unswap(edit turn, head)
    :borrow(hat) => @borrow(edit turn, head, hat)
    :lend(name) => @lend(edit turn, head, name)
    :promise(creditor) => @promise(edit turn, head, creditor)
    :work => @work(edit turn, head)
    :deliver => @deliver(edit turn, head)
    :wield(power, target) => @wield(edit turn, head, power, target)
    :accuse(hat) => @accuse(edit turn, head, hat)
  }
}

fn Town.own_hat(self, head: Head) -> Hat { @crowd.hat_on(head) else fail Refusal.bareheaded }

// Fails unless the hat is at the same place as the head, and isn't on it.
fn Town.check_near(self, head: Head, hat: Hat) {
  if @crowd.wearer(hat) == head { fail Refusal.own_hat }
  place = @crowd.place_of_hat(hat)
  if place != @crowd.place_of(head) { fail Refusal.elsewhere(hat, place) }
}

// Returns the wearer of a hat that's within reach.
fn Town.wearer_nearby(self, head: Head, hat: Hat) -> Head {
  @check_near(head, hat)
  @crowd.wearer(hat) else fail Refusal.is_not_worn(hat)
}

fn Town.walk(edit self, edit turn: Turn, head: Head, place: Place) {
  claim identical(@outward(turn), (old self).outward(old turn).walk((old self).guise(head), place))
  claim @guise(head) == Guise { ..(old self).guise(head), place }

  if @crowd.place_of(head) == place { return }
  @report(edit turn, :set_off(place), @figure(head))
  spec before = @crowd
  @crowd.move(head, place)
  proof only_their_hat_moved(before, @crowd, head)
  @report(edit turn, :arrived, @figure(head))
}

fn Town.greet(self, edit turn: Turn, head: Head, hat: Hat) {
  claim identical(@outward(turn), @outward(old turn).greet(@guise(head), hat))

  @check_near(head, hat)
  @report(edit turn, :greeted, @figure(head), @figure_in(hat))
  if @crowd.wearer(hat) is some(:citizen(_)) {
    remark = citizens.answer_greeting(@scene(), hat, @crowd.hat_on(head))
    @report(edit turn, :remarked(remark), @figure_in(hat), @figure(head))
  }
}

fn Town.wear(edit self, edit turn: Turn, head: Head, hat: Hat) {
  claim spares_others(old @crowd, @crowd, head, none)
  claim identical(@outward(turn), (old self).outward(old turn).wear((old self).guise(head), hat))

  @check_near(head, hat)
  match @crowd.spot(hat) {
    :worn(_) => fail Refusal.is_worn(hat)
    :tumbling(_, _) => fail Refusal.is_tumbling(hat)
    :lying(_) => @put_on(edit turn, head, hat, :put_on(hat))
  }
}

// `deed` says how they came by the hat.
fn Town.put_on(edit self, edit turn: Turn, head: Head, hat: Hat, deed: Deed) {
  claim @crowd.stands_as(old @crowd)
  claim every other: Hat {
    other == hat
      or (old self).crowd.wearer(other) == head
      or @crowd.wearer(other) == (old self).crowd.wearer(other)
  }

  claim @crowd.wearer(hat) == head and spares_others(old @crowd, @crowd, head, hat)
  claim identical(
    @outward(turn),
    (old self).outward(old turn).put_on((old self).guise(head), hat, deed),
  )

  @take_off(edit turn, head)
  @report(edit turn, deed, :bareheaded(head), @figure_in(hat))
  spec before = @crowd
  @move_hat(hat, :worn(head))
  proof only_this_moved(before, @crowd, hat)
  @marks.add(hat, :warm, @now)
}

fn Town.take_off(edit self, edit turn: Turn, head: Head) {
  claim identical(@outward(turn), (old self).outward(old turn).take_off((old self).guise(head)))
  claim @guise(head) == Guise { ..(old self).guise(head), hat: none }
  claim every other: Hat {
    (old self).crowd.wearer(other) == head or @crowd.wearer(other) == (old self).crowd.wearer(other)
  }

  hat = @crowd.hat_on(head) else return
  spec before = @crowd
  @move_hat(hat, :lying(@crowd.place_of(head)))
  proof only_this_moved(before, @crowd, hat)
  @marks.add(hat, :warm, @now)
  @report(edit turn, :took_off(hat), :bareheaded(head))
}

// ## Terms for the claims

spec fn Town.would_fulfill(self, head: Head, action: Action, promise: Promise) -> Bool {
  @crowd.wearer(promise.debtor) == head and match promise.duty {
    :goods => action is :deliver and @has_met_terms(promise, @now)
    :loan => action is :doff and @crowd.place_of_hat(promise.debtor) == promise.debtor.home
    :appointment(_) => false
  }
}

pub spec fn Town.hat_asked_for(self, head: Head, action: Action) -> Hat? {
  match action {
    :swap(hat) | :borrow(hat) => hat
    :unswap => @swaps.partner_of(try @crowd.hat_on(head))
    else => none
  }
}

pub spec fn Town.needs_agreement(self, head: Head, action: Action) -> Bool {
  action is :lend(_)
    or (@hat_asked_for(head, action) is some(hat) and @crowd.wearer(hat) is some(:player(_)))
}

// Whether every player but `head` still has their hat on, unless it's the `taken` one.
spec fn spares_others(before: Crowd, after: Crowd, head: Head, taken: Hat?) -> Bool {
  every hat: Hat {
    if before.wearer(hat) is some(:player(_)) and before.wearer(hat) != head and taken != hat {
      after.wearer(hat) == before.wearer(hat)
    }
  }
}
