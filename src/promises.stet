// What the hats owe one another. Nothing here knows who is under a hat.
import server/store
import ./calendar { Time }
import ./hats { Hat }
import ./places { Place }

// `goods` are the debtor's wares, which have to be made and then delivered. An appointment
// is kept if the hat is being worn at that place when it falls due. A loan is kept by leaving
// the hat at its home.
pub type Duty = goods | appointment(Place) | loan

// A hat's promises are told apart by their terms, which never change.
pub data Promise { debtor: Hat, creditor: Hat, duty: Duty, due: Time }

pub type Promises {
  pub readonly open: List<Promise> = [],
  pub readonly ready: List<Promise> = [],  // those whose goods have been made
  pub readonly kept: List<Promise> = [],   // those that were fulfilled in this hour
  kept_last_hour: List<Promise> = [],
}
  // Goods don't make themselves.
  claim every method except [prepare] {
    every promise in @ready { (old @ready).has(promise) }
  }

pub Promises is store.Row

pub fn Promises.new() -> Promises {
  claim result.ready.is_empty()

  Promises {}
}

pub fn Promises.owed_by(self, hat: Hat) -> List<Promise> { @open.filter(it => it.debtor == hat) }

pub fn Promises.owed_to(self, hat: Hat) -> List<Promise> { @open.filter(it => it.creditor == hat) }

// A hat can't repeat a promise that's still open, or that it kept in this hour.
pub fn Promises.would_repeat(self, promise: Promise) -> Bool {
  (@open + @kept).any(
    it => it.debtor == promise.debtor
      and it.creditor == promise.creditor
      and it.duty == promise.duty
  )
}

// Returns false, and does nothing, if this would be a repeat.
pub fn Promises.make(edit self, promise: Promise) -> Bool {
  claim result == not (old self).would_repeat(promise)
  claim @open == if result { old @open + [promise] } else { old @open }
  claim @kept == old @kept

  if @would_repeat(promise) { return false }
  @open.push(promise)
  true
}

pub fn Promises.prepare(edit self, promise: Promise) {
  require @open.has(promise)
  claim @open == old @open and @kept == old @kept
  claim every it: Promise { @ready.has(it) == ((old @ready).has(it) or it == promise) }

  @ready.push_unique(promise)
}

pub fn Promises.fulfill(edit self, promise: Promise) {
  require @open.has(promise)
  claim every it: Promise { @open.has(it) == ((old @open).has(it) and it != promise) }
  claim every it: Promise { @ready.has(it) == ((old @ready).has(it) and it != promise) }
  claim @kept == old @kept + [promise]

  @open.retain(it => it != promise)
  @ready.retain(it => it != promise)
  @kept.push(promise)
}

// Removes and returns the promises whose time is up.
pub fn Promises.expire(edit self, now: Time) -> List<Promise> {
  claim every it: Promise { @open.has(it) == ((old @open).has(it) and now < it.due) }
  claim every it: Promise { result.has(it) == ((old @open).has(it) and it.due <= now) }
  claim @kept == old @kept

  broken = @open.filter(it => it.due <= now)
  @open.retain(it => now < it.due)
  @ready.retain(it => now < it.due)
  broken
}

pub fn Promises.begin_hour(edit self) {
  claim @open == old @open and @ready == old @ready and @kept.is_empty()

  @kept_last_hour = replace(edit @kept, [])
}

// Whether every promise that was open `then`, at most an hour ago, is still open on the same terms,
// or was kept, or has expired.
pub fn Promises.follow_from(self, before: Promises, then: Time, now: Time) -> Bool {
  kept_since = if now > then { @kept_last_hour + @kept } else { @kept }
  before.open.all(it => @open.has(it) or kept_since.has(it) or it.due <= now)
}

// Whether no open promise is due, or has been kept already.
pub spec fn Promises.are_pending(self, now: Int) -> Bool {
  every promise in @open { now < promise.due and not @kept.has(promise) }
}

test "a promise that was kept an hour ago doesn't excuse dropping its twin" {
  banquet = Promise { debtor: :toque, creditor: :crown, duty: :goods, due: 10 }
  before = Promises { open: [banquet], kept_last_hour: [banquet] }
  expect not Promises { ..before, open: [] }.follow_from(before, 2, 2)
}
