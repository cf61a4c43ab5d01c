// What the hats hold against one another. Nothing here knows who is under a hat.
import server/store
import ./calendar { Time }
import ./hats { Hat }
import ./promises { Promise }

const hours_to_fade = 2 * calendar.hours_per_day

pub table Cause  | title: Str {
  broken_promise | "that broken promise"
  rumor          | "what the Gossip said"
  gust           | "that conjured gust"
  theft          | "that jostle in the street"
  mockery        | "that song"
  goose          | "the business with the goose"
}

pub data Grudge { holder: Hat, target: Hat, cause: Cause, fades: Time }

// A hat has at most one grudge against each other hat, for the latest offense.
pub type Grudges { pub readonly all: List<Grudge> = [] }

pub Grudges is store.Row

pub fn Grudges.new() -> Grudges { Grudges {} }

pub fn Grudges.between(self, holder: Hat, target: Hat) -> Grudge? {
  @all.first_where(it => it.holder == holder and it.target == target)
}

// Whether the two are the same but for what `holder` holds against `target`.
pub spec fn Grudges.differ_only_between(self, other: Grudges, holder: Hat, target: Hat) -> Bool {
  every it: Grudge {
    (it.holder == holder and it.target == target) or @all.has(it) == other.all.has(it)
  }
}

pub fn Grudges.take_offense(edit self, holder: Hat, target: Hat, cause: Cause, now: Time) {
  claim @differ_only_between(old self, holder, target) and @between(holder, target) is not none

  @forgive(holder, target)
  @all.push(Grudge { holder, target, cause, fades: now + hours_to_fade })
}

pub fn Grudges.forgive(edit self, holder: Hat, target: Hat) {
  claim @differ_only_between(old self, holder, target) and @between(holder, target) is none

  @all.retain(it => it.holder != holder or it.target != target)
}

pub fn Grudges.pardon(edit self, target: Hat) { @all.retain(it => it.target != target) }

pub fn Grudges.appease(edit self, holder: Hat) { @all.retain(it => it.holder != holder) }

pub fn Grudges.lay_blame(edit self, broken: [Promise], now: Time) {
  for promise in broken {
    @take_offense(promise.creditor, promise.debtor, :broken_promise, now)
  }
}

pub fn Grudges.spread_rumor(edit self, listeners: [Hat], target: Hat, now: Time) {
  for listener in listeners { @take_offense(listener, target, :rumor, now) }
}

pub fn Grudges.fade(edit self, now: Time) { @all.retain(it => now < it.fades) }

test "a grudge goes one way, and fades two days after the latest offense" {
  var grudges = Grudges()
  for now in [0, 5] { grudges.take_offense(:crown, :toque, :broken_promise, now) }
  expect grudges.all.size == 1 and grudges.between(:toque, :crown) is none

  grudges.fade(28)
  expect grudges.between(:crown, :toque) is not none
  grudges.fade(29)
  expect grudges.all.is_empty()
}
