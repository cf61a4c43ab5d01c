// The kingdom as one value, and the rules by which it changes. Nothing here waits or does I/O.
part actions, court, duties, hours, loans, offers, swapping, unswapping, wielding, wind
part likeness, outward, sights
part upgrade

import random
import server/store
import ./agenda
import ./calendar { Time }
import ./citizens { Errand, Posture, Scene, Sighting, Whim }
import ./crowd { Citizen, Crowd, Head, Spot }
import ./deeds { Deed }
import ./events { Event, Figure, Turn }
import ./gazette { Report }
import ./grudges { Cause, Grudges }
import ./hats { Hat }
import ./marks { Mark, Marks }
import ./names { Name }
import ./places { Place }
import ./powers { Power }
import ./promises { Promise, Promises }
import ./refusals { Refusal }
import ./swaps { Swaps }
import ./trials { Trial, Trials }

// Each claim below compares the town before and after a method. One that lets a method off has to
// let off its callers too, so an `except` list is the chain of calls down to the methods that may
// make the change. The claims on those methods say when they do.
pub type Town {
  pub readonly now: Time = 0,
  pub readonly crowd: Crowd = Crowd(),
  pub readonly promises: Promises = Promises(),
  pub readonly grudges: Grudges = Grudges(),
  pub readonly marks: Marks = Marks(),
  offers: Map<Head, Offer> = Map(),
  pub readonly trials: Trials = Trials(),
  swaps: Swaps = Swaps(),
}
  // ## Promises
  // Whatever happens, a promise stays open, on the same hat, until it's fulfilled or its time is
  // up.
  claim every method {
    @now >= old @now and every promise in old @promises.open {
      @promises.open.has(promise) or @promises.kept.has(promise) or promise.due <= @now
    }
  }

  // And a promise is gone once it's kept or due.
  claim every method {
    if (old self).promises.are_pending(old @now) { @promises.are_pending(@now) }
  }

  // What's been kept, and so can't be promised again, is remembered until the bell and no longer.
  claim every method {
    if @now == old @now {
      every promise in old @promises.kept { @promises.kept.has(promise) }
    } else {
      every promise in @promises.kept { (old @promises.open).has(promise) }
    }
  }

  // ## Offers

  // Only a request to swap or to borrow makes an offer. `act` calls `swap` and `borrow`, which call
  // the last two.
  claim every method except [act, swap, borrow, offer_swap, ask_to_borrow] {
    every other, offer in @offers { (old @offers).get(other) == offer }
  }

  // No offer outlasts a change in what's on its maker's head, or their leaving town.
  claim every method {
    every head, _ in @offers { is_undisturbed(old @crowd, @crowd, head) }
  }

  // Nor does it outlast the wanted hat's leaving the head of the player who was asked.
  claim every method {
    every _, offer in @offers {
      @crowd.wearer(offer.wanted) == (old self).crowd.wearer(offer.wanted)
    }
  }

  // ## Swaps to take back

  // The bell leaves no hat a swap to take back. Until then, only `swap` and `unswap`, which `act`
  // calls, change which has one.
  claim every method except [act, swap, unswap] {
    if @now == old @now {
      identical(@swaps, old @swaps)
    } else {
      every hat: Hat { @swaps.partner_of(hat) is none }
    }
  }

  // ## Blessings

  // Only a power blesses a hat. That's `take_effect`, by way of `wield`, which a player reaches
  // through `act`, and a citizen through `end_hour`, `do_job` and `run_errand`.
  claim every method except [act, end_hour, do_job, run_errand, wield, take_effect] {
    every hat: Hat {
      (old @marks).has(hat, :blessed) or not @marks.has(hat, :blessed)
    }
  }

  // No hat comes to be both blessed and in the wind.
  claim every method {
    every hat: Hat {
      (old self).is_blessed_in_wind(hat) or not @is_blessed_in_wind(hat)
    }
  }

  // ## Trials

  // Whatever happens, a trial stays pending, between the same hats, until its hour.
  claim every method {
    every trial in old @trials.pending { @trials.pending.has(trial) or trial.due <= @now }
  }

  // And then it's gone.
  claim every method {
    if (old self).trials.are_all_after(old @now) { @trials.are_all_after(@now) }
  }

  // No hat awaits two trials.
  claim every method {
    if (old self).trials.are_of_different_hats() { @trials.are_of_different_hats() }
  }

  // ## Disgrace

  // Only a verdict can disgrace a hat, or change when that ends. The list goes from the bell down
  // to `judge`.
  claim every method except [begin_hour, advance_clock, hold_trials, judge_all, judge] {
    every hat: Hat {
      @marks.sentence(hat) is none or @marks.sentence(hat) == (old @marks).sentence(hat)
    }
  }

  // Only the bell or a power can end it. The list is the bell's, just above, and then the powers',
  // as for a blessing.
  claim every method except [
    begin_hour,
    advance_clock,
    hold_trials,
    judge_all,
    judge,
    act,
    end_hour,
    do_job,
    run_errand,
    wield,
    take_effect,
  ] {
    every hat: Hat { @marks.sentence(hat) == (old @marks).sentence(hat) }
  }

pub Town is store.Row {
  version = 2
  fn upgrade(take old: TownV1) -> Town { old.upgraded() }
}

// There are fewer citizens than hats, so the humblest hats start on their pegs.
pub fn Town.new() -> Town {
  claim result.promises.are_pending(result.now)
  claim result.trials.pending.is_empty() and every hat: Hat { result.marks.sentence(hat) is none }
  claim every hat: Hat { not result.is_blessed_in_wind(hat) }

  var town = Town {}
  for index, citizen in Citizen.all {
    hat = Hat.all[index]
    town.crowd.move(:citizen(citizen), citizens.stop_on_round(hat, 0))
    town.crowd.put_on(:citizen(citizen), hat)
  }

  for promise in agenda.for_day(0) { _ = town.promises.make(promise) }
  town
}

pub fn Town.players(self) -> List<Name> { player_names(@crowd.heads()) }

fn player_names(heads: [Head]) -> List<Name> {
  heads.filter_map(head => if head is :player(name) { name } else { none })
}

// A player who is still in town stays as they are.
pub fn Town.admit(edit self, edit turn: Turn, name: Name) {
  claim @promises.open == old @promises.open and identical(@offers, old @offers)
  claim every hat: Hat { @crowd.spot(hat) == (old self).crowd.spot(hat) }

  if @crowd.has(:player(name)) { return }
  @crowd.move(:player(name), :market)
  @report(edit turn, :came_to_town, @figure(:player(name)))
}

pub fn Town.dismiss(edit self, edit turn: Turn, name: Name) {
  // Going home gets no hat out of a promise, and disturbs nobody else's hat or offer.
  claim @promises.open == old @promises.open
  claim every hat: Hat {
    (old self).crowd.wearer(hat) == :player(name) or @crowd.spot(hat) == (old self).crowd.spot(hat)
  }

  head = Head.player(name)
  @take_off(edit turn, head)
  @report(edit turn, :left_town, @figure(head))
  @crowd.leave(head)
  @withdraw_offer(head)
}

pub fn Town.figure(self, head: Head) -> Figure {
  if @crowd.hat_on(head) is some(hat) { :hatted(head, hat) } else { :bareheaded(head) }
}

pub fn Town.figure_in(self, hat: Hat) -> Figure {
  if @crowd.wearer(hat) is some(head) { :hatted(head, hat) } else { :empty(hat) }
}

fn Town.place_of_figure(self, figure: Figure) -> Place {
  match figure {
    :hatted(head, _) | :bareheaded(head) => @crowd.place_of(head)
    :empty(hat) => @crowd.place_of_hat(hat)
  }
}

// ## Recording events

// Records an event, to be told to the `audience`.
fn Town.record(
  self,
  edit turn: Turn,
  place: Place,
  deed: Deed,
  doer: Figure,
  other: Figure?,
  take audience: List<Name>,
) {
  claim turn.rng == old turn.rng
  claim noticed_in(turn.events)
    == noticed_in(old turn.events)
      + if deed.is_noticed() { [Report { time: @now, place, deed }] } else { [] }

  turn.events.push(Event { time: @now, place, deed, doer, other, audience })
}

// Records an event that's heard where it happens, and by whoever it's done to.
fn Town.report(self, edit turn: Turn, deed: Deed, doer: Figure, other: Figure? = none) {
  claim identical(@outward(turn), @outward(old turn).report(@place_of_figure(doer), deed))

  place = @place_of_figure(doer)
  var audience = player_names(@crowd.heads_at(place))
  if other?.head() is some(:player(name)) { audience.push_unique(name) }
  @record(edit turn, place, deed, doer, other, audience)
}

fn Town.report_between(self, edit turn: Turn, deed: Deed, doer: Hat, other: Hat) {
  claim identical(@outward(turn), @outward(old turn).report(@crowd.place_of_hat(doer), deed))

  @report(edit turn, deed, @figure_in(doer), @figure_in(other))
}

// Records an event that the whole town hears of.
fn Town.proclaim(self, edit turn: Turn, deed: Deed, doer: Figure, other: Figure? = none) {
  claim identical(@outward(turn), @outward(old turn).report(@place_of_figure(doer), deed))

  @record(edit turn, @place_of_figure(doer), deed, doer, other, @players())
}

// Records an event that only the hat's wearer hears of, if that's a player.
fn Town.tell_wearer(self, edit turn: Turn, deed: Deed, hat: Hat, other: Hat) {
  claim if not deed.is_noticed() { identical(@outward(turn), @outward(old turn)) }

  some(:player(name)) = @crowd.wearer(hat) else return
  @record(edit turn, @crowd.place_of_hat(hat), deed, @figure_in(hat), @figure_in(other), [name])
}
