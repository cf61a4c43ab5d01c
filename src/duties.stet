// Making promises, keeping them and breaking them.
part of town

const hours_to_deliver = 8

fn Town.goods_promise(self, debtor: Hat, creditor: Hat) -> Promise {
  Promise { debtor, creditor, duty: :goods, due: @now + hours_to_deliver }
}

fn Town.promise(edit self, edit turn: Turn, head: Head, creditor: Hat) {
  hat = @own_hat(head)
  @check_near(head, creditor)
  promise = @goods_promise(hat, creditor)
  if not @promises.make(promise) { fail Refusal.already_promised(hat, creditor) }
  @report_between(edit turn, :promised(promise), hat, creditor)
}

fn Town.goods_owed_by(self, hat: Hat) -> List<Promise> {
  @promises.owed_by(hat).filter(promise => promise.duty is :goods)
}

// Makes everything that the hat owes. The goods stay under the hat, whoever wears it next.
fn Town.work(edit self, edit turn: Turn, head: Head) {
  hat = @own_hat(head)
  unmade = @goods_owed_by(hat).filter(promise => not @promises.ready.has(promise))
  if unmade.is_empty() { fail Refusal.nothing_to_make }
  if @crowd.place_of(head) != hat.home { fail Refusal.away_from_work(hat) }
  for promise in unmade {
    @promises.prepare(promise)
    @report(edit turn, :prepared(promise), @figure(head))
  }
}

// Goods can be delivered to a hat that nobody is wearing, since that's who they were promised to.
fn Town.deliver(edit self, edit turn: Turn, head: Head) {
  hat = @own_hat(head)
  made = @goods_owed_by(hat).filter(promise => @promises.ready.has(promise))
  first = made.first() else fail Refusal.nothing_to_deliver
  here = made.filter(promise => @crowd.place_of_hat(promise.creditor) == @crowd.place_of(head))
  if here.is_empty() {
    fail Refusal.elsewhere(first.creditor, @crowd.place_of_hat(first.creditor))
  }

  for promise in here { @keep(edit turn, promise) }
}

fn Town.keep(edit self, edit turn: Turn, promise: Promise) {
  @promises.fulfill(promise)
  @report_between(edit turn, :kept(promise), promise.debtor, promise.creditor)
}

fn Town.expire_promises(edit self, edit turn: Turn) {
  for promise in @promises.expire(@now) {
    @report_between(edit turn, :broke(promise), promise.debtor, promise.creditor)
  }
}
