// Making promises, keeping them and breaking them.
part of town

const hours_to_deliver = 8

fn goods_promise(debtor: Hat, creditor: Hat, now: Time) -> Promise {
  Promise { debtor, creditor, duty: :goods, due: now + hours_to_deliver }
}

fn Town.promise(edit self, edit turn: Turn, head: Head, creditor: Hat) {
  claim identical(
    @outward(turn),
    (old self).outward(old turn).promise((old self).guise(head), creditor),
  )

  hat = @own_hat(head)
  @check_near(head, creditor)
  promise = goods_promise(hat, creditor, @now)
  if not @promises.make(promise) { fail Refusal.already_promised(hat, creditor) }
  @report_between(edit turn, :promised(promise), hat, creditor)
}

fn Town.goods_owed_by(self, hat: Hat) -> List<Promise> {
  claim every it: Promise {
    result.has(it) == (@promises.open.has(it) and it.debtor == hat and it.duty is :goods)
  }

  @promises.owed_by(hat).filter(promise => promise.duty is :goods)
}

// Makes everything that the hat owes. The goods stay under the hat, whoever wears it next.
fn Town.work(edit self, edit turn: Turn, head: Head) {
  claim identical(@outward(turn), (old self).outward(old turn).work((old self).guise(head)))

  // Goods are only made by the wearer of the hat that owes them, at its workplace.
  claim every promise in @promises.ready {
    (old @promises.ready).has(promise)
      or ((old self).crowd.wearer(promise.debtor) == head
        and (old self).crowd.place_of_hat(promise.debtor) == promise.debtor.home)
  }

  hat = @own_hat(head)
  unmade = @goods_owed_by(hat).filter(promise => not @promises.ready.has(promise))
  if unmade.is_empty() { fail Refusal.nothing_to_make }
  if @crowd.place_of(head) != hat.home { fail Refusal.away_from_work(hat) }
  spec was = @outward(turn)
  for done, promise in unmade {
    invariant identical(@outward(turn), was.prepare(unmade[..done]))

    // allow(slow-guard): Only a few promises are open between any two hats.
    @promises.prepare(promise)
    @report(edit turn, :prepared(promise), @figure(head))
  }
}

// Goods can be delivered to a hat that nobody is wearing, since that's who they were promised to.
fn Town.deliver(edit self, edit turn: Turn, head: Head) {
  // This ends all the orders of the deliverer's hat whose goods are made and whose creditor is
  // here, and no other promise.
  claim every promise in old @promises.open {
    @promises.open.has(promise) != (old self).would_fulfill(head, :deliver, promise)
  }

  claim identical(@outward(turn), (old self).outward(old turn).deliver((old self).guise(head)))

  @keep_all(edit turn, @deliverable(head))
}

// Fails if there's nothing.
fn Town.deliverable(self, head: Head) -> List<Promise> {
  claim every it: Promise {
    (succeeds and result.has(it)) == (@promises.open.has(it) and @would_fulfill(head, :deliver, it))
  }

  claim every turn: Turn {
    @outward(turn).deliverable(@guise(head)) == if succeeds { result } else { [] }
  }

  hat = @own_hat(head)
  made = @goods_owed_by(hat).filter(promise => @promises.ready.has(promise))
  here = made.filter(promise => @crowd.place_of_hat(promise.creditor) == @crowd.place_of(head))
  prove every turn: Turn { @outward(turn).deliverable(@guise(head)) == here } by {
    prove @guise(head).hat == hat and @guise(head).place == @crowd.place_of(head)
    prove every it: Hat { @outward(turn).place(it) == @crowd.place_of_hat(it) }
    prove @outward(turn).goods_owed_by(hat) == @goods_owed_by(hat)
    filter_same(
      made,
      it => @crowd.place_of_hat(it.creditor) == @crowd.place_of(head),
      it => @outward(turn).place(it.creditor) == @guise(head).place,
    )
  }

  if here.is_empty() {
    first = made.first() else fail Refusal.nothing_to_deliver
    fail Refusal.elsewhere(first.creditor, @crowd.place_of_hat(first.creditor))
  }

  here
}

fn Town.keep_all(edit self, edit turn: Turn, promises: [Promise]) {
  proved require every promise in promises { @has_met_terms(promise, @now) }
  claim identical(@outward(turn), (old self).outward(old turn).keep_all(promises))
  claim @now == old @now and identical(@crowd, old @crowd)
  claim @promises.kept == old @promises.kept + promises
  claim every it: Promise {
    @promises.open.has(it) == ((old @promises.open).has(it) and not promises.has(it))
  }

  for promise in promises { @keep(edit turn, promise) }
}

// Goods also make up for whatever their customer held against the hat.
fn Town.keep(edit self, edit turn: Turn, promise: Promise) {
  proved require if @promises.open.has(promise) { @has_met_terms(promise, @now) }
  claim identical(@outward(turn), (old self).outward(old turn).keep(promise))
  claim @now == old @now and identical(@crowd, old @crowd)
  claim @promises.kept == old @promises.kept + [promise]
  claim every it: Promise {
    @promises.open.has(it) == ((old @promises.open).has(it) and it != promise)
      and @promises.ready.has(it) == ((old @promises.ready).has(it) and it != promise)
  }

  claim @grudges.differ_only_between(old @grudges, promise.creditor, promise.debtor)

  @fulfill(promise)
  if promise.duty is :goods { @grudges.forgive(promise.creditor, promise.debtor) }
  @report_between(edit turn, :kept(promise), promise.debtor, promise.creditor)
}

// Nothing else records a promise as kept. One that isn't open is a bug, and panics.
fn Town.fulfill(edit self, promise: Promise) {
  proved require if @promises.open.has(promise) { @has_met_terms(promise, @now) }
  claim identical(self, Town { ..old self, promises: with_promise_kept(old @promises, promise) })

  // allow(slow-guard): Only a few promises are open between any two hats.
  @promises.fulfill(promise)
}

// What it takes to keep a promise. The claims use this, so that they don't share a slip with
// `is_honored` or `deliver`.
spec fn Town.has_met_terms(self, promise: Promise, now: Int) -> Bool {
  hat = promise.debtor
  is_worn = @crowd.spot(hat) is :worn(_)
  place = @crowd.place_of_hat(hat)
  match promise.duty {
    :goods =>
      is_worn and @promises.ready.has(promise) and place == @crowd.place_of_hat(promise.creditor)
    :loan => @crowd.spot(hat) is :lying(_) and place == hat.home
    :appointment(venue) => is_worn and place == venue and now == promise.due
  }
}

// Whether a promise is kept just by where its hat is at this moment.
fn Town.is_honored(self, promise: Promise) -> Bool {
  claim every turn: Turn { result == @outward(turn).is_honored(promise) }

  hat = promise.debtor
  match promise.duty {
    :goods => false
    :loan => @crowd.spot(hat) == :lying(hat.home)
    :appointment(place) =>
      promise.due == @now and @crowd.wearer(hat) is not none and @crowd.place_of_hat(hat) == place
  }
}

// Whoever hangs up a borrowed hat gets the credit for returning it.
fn Town.doff(edit self, edit turn: Turn, head: Head) {
  claim every promise in old @promises.open {
    @promises.open.has(promise) or (old self).would_fulfill(head, :doff, promise)
  }

  claim identical(@outward(turn), (old self).outward(old turn).doff((old self).guise(head)))

  hat = @own_hat(head)
  wearer = @figure(head)
  @take_off(edit turn, head)
  loan = @returned_loan(hat) else return

  @fulfill(loan)
  @report(edit turn, :kept(loan), wearer)
}

fn Town.returned_loan(self, hat: Hat) -> Promise? {
  claim every turn: Turn { result == @outward(turn).returned_loan(hat) }
  claim if result is some(loan) {
    @promises.open.has(loan)
      and loan.debtor == hat
      and loan.duty is :loan
      and @crowd.spot(hat) == :lying(hat.home)
  }

  if @crowd.spot(hat) != :lying(hat.home) { return none }
  @promises.owed_by(hat).first_where(it => it.duty is :loan)
}

fn Town.settle_promises(edit self, edit turn: Turn) {
  claim identical(@outward(turn), (old self).outward(old turn).settle_promises())
  claim @now == old @now and identical(@crowd, old @crowd)
  claim every it: Promise {
    was_open = (old @promises.open).has(it)
    is_kept = was_open and it.duty is not :goods and (old self).has_met_terms(it, @now)
    @promises.kept.has(it) == (is_kept or (old @promises.kept).has(it))
      and @promises.open.has(it) == (was_open and not is_kept and @now < it.due)
  }

  honored = @promises.open.filter(it => @is_honored(it))
  prove every it: Promise {
    honored.has(it)
      == (@promises.open.has(it) and it.duty is not :goods and @has_met_terms(it, @now))
  }

  proof filter_same(@promises.open, it => @is_honored(it), it => @outward(turn).is_honored(it))
  @keep_all(edit turn, honored)

  broken = @promises.expire(@now)
  @grudges.lay_blame(broken, @now)
  @report_broken(edit turn, broken)
}

fn Town.report_broken(self, edit turn: Turn, broken: [Promise]) {
  claim identical(@outward(turn), @outward(old turn).report_broken(broken))

  spec was = @outward(turn)
  for done, promise in broken {
    invariant identical(@outward(turn), was.report_broken(broken[..done]))

    @report_between(edit turn, :broke(promise), promise.debtor, promise.creditor)
  }
}

fn Town.remind_wearers(self, edit turn: Turn) {
  claim identical(@outward(turn), @outward(old turn))

  for promise in @promises.open.filter(it => it.due == @now + 1) {
    @tell_wearer(edit turn, :was_reminded(promise), promise.debtor, promise.creditor)
  }
}

// Does nothing except at dawn.
fn Town.hand_out_agenda(edit self, edit turn: Turn) {
  claim @now == old @now and @promises.kept == old @promises.kept
  claim every promise in @promises.open {
    (old @promises.open).has(promise) or (@now < promise.due and not @promises.kept.has(promise))
  }

  claim every promise in old @promises.open { @promises.open.has(promise) }

  claim identical(@outward(turn), (old self).outward(old turn).hand_out_agenda())

  if not calendar.is_dawn(@now) { return }
  for promise in agenda.for_day(@now) { @impose(edit turn, promise) }
}

// Binds a hat without asking its wearer, unless it's bound to the same thing already.
fn Town.impose(edit self, edit turn: Turn, promise: Promise) {
  proved require @now < promise.due
  claim identical(@outward(turn), (old self).outward(old turn).impose(promise))

  if @promises.make(promise) {
    @tell_wearer(edit turn, :was_bound(promise), promise.debtor, promise.creditor)
  }
}
