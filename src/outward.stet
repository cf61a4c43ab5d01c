// The town's rules over again, on the Outward of sights.stet, which has no names in it. This is
// never run. The town's methods claim to do what their namesakes here do, and likeness.stet
// concludes that it can't matter who is under a hat. So a change to a rule has to be made here too.
//
// Whatever is refused leaves everything as it was.
part of town

// ## Hats

spec fn Outward.scene(self) -> Scene {
  sightings = Hat.all.map(hat => Sighting { place: @place(hat), posture: @posture(hat) })
  Scene {
    now: @now,
    sightings,
    promises: @promises,
    grudges: @grudges,
    marks: @marks,
    trials: @trials,
  }
}

spec fn Outward.sight(self, hat: Hat) -> Sight { @sights.get(Int(hat)) else :lying(hat.home) }

spec fn Outward.place(self, hat: Hat) -> Place {
  match @sight(hat) {
    :worn(_, place) | :lying(place) | :tumbling(place, _) => place
  }
}

spec fn Outward.posture(self, hat: Hat) -> Posture {
  match @sight(hat) {
    :worn(_, _) => :worn
    :lying(_) => :lying
    :tumbling(_, _) => :tumbling
  }
}

spec fn Outward.with_sight(self, hat: Hat, sight: Sight) -> Outward {
  if Int(hat) >= @sights.size { return self }
  Outward { ..self, sights: @sights.with_item_at(Int(hat), sight) }
}

spec fn Outward.mark(self, hat: Hat, mark: Mark) -> Outward {
  Outward { ..self, marks: with_mark(@marks, hat, mark, @now) }
}

spec fn Outward.report(self, place: Place, deed: Deed) -> Outward {
  if not deed.is_noticed() { return self }
  Outward { ..self, noticed: @noticed + [Report { time: @now, place, deed }] }
}

spec fn Outward.walk(self, who: Guise, place: Place) -> Outward {
  if who.hat is some(hat) { @with_sight(hat, :worn(who.citizen, place)) } else { self }
}

spec fn Outward.take_off(self, who: Guise) -> Outward {
  if who.hat is some(hat) { @with_sight(hat, :lying(who.place)).mark(hat, :warm) } else { self }
}

spec fn Outward.put_on(self, who: Guise, hat: Hat, deed: Deed) -> Outward {
  @take_off(who)
    .report(who.place, deed)
    .with_sight(hat, :worn(who.citizen, who.place))
    .mark(hat, :warm)
}

spec fn Outward.exchange(self, first: Hat, second: Hat) -> Outward {
  @with_sight(first, @sight(second))
    .with_sight(second, @sight(first))
    .mark(first, :warm)
    .mark(second, :warm)
}

// ## Dealing with citizens

spec fn Outward.is_near(self, who: Guise, hat: Hat) -> Bool {
  who.hat != hat and @place(hat) == who.place
}

spec fn Outward.has_citizen_near(self, who: Guise, hat: Hat) -> Bool {
  @is_near(who, hat) and @sight(hat) is :worn(some(_), _)
}

spec fn Outward.greet(self, who: Guise, hat: Hat) -> Outward {
  opaque

  if not @has_citizen_near(who, hat) { return self }
  @report(who.place, :remarked(citizens.answer_greeting(@scene(), hat, who.hat)))
}

spec fn Outward.swap(self, who: Guise, wanted: Hat) -> Outward {
  opaque

  offered = who.hat else return self
  if not @has_citizen_near(who, wanted) { return self }
  match citizens.objection_to_swap(@scene(), wanted, offered) {
    some(remark) => @report(who.place, :remarked(remark))
    none => Outward { ..@exchange(offered, wanted), swaps: with_swap(@swaps, offered, wanted) }
  }
}

spec fn Outward.unswap(self, who: Guise) -> Outward {
  opaque

  got = who.hat else return self
  gave = @swaps.partner_of(got) else return self
  if not @has_citizen_near(who, gave) { return self }
  Outward { ..@exchange(got, gave), swaps: without_swap(@swaps, got) }
}

spec fn Outward.borrow(self, who: Guise, wanted: Hat) -> Outward {
  opaque

  if who.hat is not none or not @has_citizen_near(who, wanted) { return self }
  if @promises.would_repeat(loan_promise(wanted, @now)) { return self }
  match citizens.objection_to_lending(@scene(), wanted) {
    some(remark) => @report(who.place, :remarked(remark))
    none => @impose(loan_promise(wanted, @now)).put_on(who, wanted, :borrowed(wanted))
  }
}

// ## Promises

spec fn Outward.impose(self, promise: Promise) -> Outward {
  Outward { ..self, promises: with_promise(@promises, promise) }
}

spec fn Outward.promise(self, who: Guise, creditor: Hat) -> Outward {
  opaque

  hat = who.hat else return self
  if not @is_near(who, creditor) { return self }
  promise = goods_promise(hat, creditor, @now)
  if @promises.would_repeat(promise) { return self }
  @impose(promise).report(who.place, :promised(promise))
}

spec fn Outward.goods_owed_by(self, hat: Hat) -> List<Promise> {
  @promises.owed_by(hat).filter(promise => promise.duty is :goods)
}

spec fn Outward.work(self, who: Guise) -> Outward {
  opaque

  hat = who.hat else return self
  if who.place != hat.home { return self }
  @prepare(@goods_owed_by(hat).filter(promise => not @promises.ready.has(promise)))
}

spec fn Outward.prepare(self, unmade: [Promise]) -> Outward {
  last = unmade.last() else return self
  before = @prepare(unmade[..unmade.size - 1])
  Outward { ..before, promises: with_goods_made(before.promises, last) }
}

spec fn Outward.deliver(self, who: Guise) -> Outward { @keep_all(@deliverable(who)) }

spec fn Outward.deliverable(self, who: Guise) -> List<Promise> {
  hat = who.hat else return []
  made = @goods_owed_by(hat).filter(promise => @promises.ready.has(promise))
  made.filter(promise => @place(promise.creditor) == who.place)
}

spec fn Outward.keep_all(self, promises: [Promise]) -> Outward {
  last = promises.last() else return self
  @keep_all(promises[..promises.size - 1]).keep(last)
}

spec fn Outward.keep(self, promise: Promise) -> Outward {
  promises = with_promise_kept(@promises, promise)
  grudges = if promise.duty is :goods { with_forgiveness(@grudges, promise) } else { @grudges }
  Outward { ..self, promises, grudges }.report(@place(promise.debtor), :kept(promise))
}

spec fn Outward.is_honored(self, promise: Promise) -> Bool {
  sight = @sight(promise.debtor)
  match promise.duty {
    :goods => false
    :loan => sight == :lying(promise.debtor.home)
    :appointment(venue) => promise.due == @now and sight is :worn(_, place) and place == venue
  }
}

spec fn Outward.doff(self, who: Guise) -> Outward {
  opaque

  hat = who.hat else return self
  bare = @take_off(who)
  if bare.returned_loan(hat) is some(loan) { bare.keep(loan) } else { bare }
}

spec fn Outward.returned_loan(self, hat: Hat) -> Promise? {
  if @sight(hat) != :lying(hat.home) { return none }
  @promises.owed_by(hat).first_where(it => it.duty is :loan)
}

spec fn Outward.settle_promises(self) -> Outward {
  opaque

  kept = @keep_all(@promises.open.filter(it => @is_honored(it)))
  (promises, broken) = with_time_up(kept.promises, kept.now)
  grudges = with_blame(kept.grudges, broken, kept.now)
  Outward { ..kept, promises, grudges }.report_broken(broken)
}

spec fn Outward.report_broken(self, broken: [Promise]) -> Outward {
  last = broken.last() else return self
  before = @report_broken(broken[..broken.size - 1])
  before.report(before.place(last.debtor), :broke(last))
}

spec fn Outward.hand_out_agenda(self) -> Outward {
  opaque

  if calendar.is_dawn(@now) { @impose_all(agenda.for_day(@now)) } else { self }
}

spec fn Outward.impose_all(self, promises: [Promise]) -> Outward {
  last = promises.last() else return self
  @impose_all(promises[..promises.size - 1]).impose(last)
}

// ## Wind

spec fn Outward.blow_away(self, hat: Hat) -> Outward {
  opaque

  if @posture(hat) is :tumbling or @marks.has(hat, :blessed) { return self }
  toward = @place(hat).downwind()
  @report(@place(hat), :blew_away(hat, toward)).with_sight(hat, :tumbling(toward, hops_per_gust))
}

spec fn Outward.tumble_on(self, hat: Hat, in_the_way: [Citizen?]) -> Outward {
  opaque

  :tumbling(from, hops) = @sight(hat) else return self
  place = from.downwind()
  if in_the_way.is_empty() {
    return @with_sight(hat, if hops > 1 { skip_on(from, hops) } else { :lying(place) })
  }

  (index, rng) = draw_lots(@rng, in_the_way)
  who = Guise { citizen: in_the_way[index], hat: none, place }
  Outward { ..self, rng }.put_on(who, hat, :was_landed_on(hat))
}

// Those who were bareheaded at a place, and still are once the hat has tumbled on.
spec fn Outward.still_bare(self, hat: Hat, place: Place, bare: [Citizen?]) -> List<Citizen?> {
  opaque

  lands_here =
    @posture(hat) is :tumbling and @place(hat).downwind() == place and not bare.is_empty()
  if lands_here { bare.without(draw_lots(@rng, bare).0) } else { bare }
}

spec fn Outward.chase(self, who: Guise, hat: Hat) -> Outward {
  opaque

  if @posture(hat) is :worn { return self }
  there = @walk(who, @place(hat))
  chaser = Guise { ..who, place: @place(hat) }
  :tumbling(place, hops) = @sight(hat) else return there.put_on(chaser, hat, :put_on(hat))
  if hops == 1 { return there.put_on(chaser, hat, :caught(hat)) }

  (is_caught, rng) = try_to_catch(@rng)
  tried = Outward { ..there, rng }
  if is_caught {
    tried.put_on(chaser, hat, :caught(hat))
  } else {
    tried.with_sight(hat, skip_on(place, hops))
  }
}

// ## Powers

spec fn Outward.wield(self, who: Guise, power: Power, target: Hat) -> Outward {
  opaque

  hat = who.hat else return self
  is_in_reach = if target == hat {
    power.is_kind
  } else {
    power.reaches_far or @is_near(who, target)
  }

  if powers.of(hat) != power or @marks.has(hat, :resting) or not is_in_reach { return self }
  if @marks.has(hat, :disgraced) or not @has_effect(hat, target) { return self }
  @report(who.place, :wielded(power, target)).mark(hat, :resting).take_effect(hat, target)
}

spec fn Outward.has_effect(self, hat: Hat, target: Hat) -> Bool {
  is_blessed = @marks.has(target, :blessed)
  match powers.of(hat) {
    :order => not @promises.would_repeat(goods_promise(target, hat, @now))
    :summon => not @promises.would_repeat(summons(target, hat, @now))
    :pardon => @grudges.all.any(it => it.target == target) or @marks.has(target, :disgraced)
    :treat => @grudges.all.any(it => it.holder == target)
    :conjure => @posture(target) is not :tumbling and not is_blessed
    :pinch => @posture(target) is :worn and not is_blessed
    :slander => not @scene().listeners(hat, target).is_empty()
    :goose => @posture(target) is :worn and @place(target) != :meadow
    :bless => @posture(target) is not :tumbling
    :mock => true
  }
}

spec fn Outward.take_effect(self, hat: Hat, target: Hat) -> Outward {
  match powers.of(hat) {
    :order => @impose(goods_promise(target, hat, @now))
    :summon => @impose(summons(target, hat, @now))
    :pardon => {
      (grudges, marks) = with_pardon(@grudges, @marks, target)
      Outward { ..self, grudges, marks }
    }
    :treat => Outward { ..self, grudges: with_treat(@grudges, target) }
    :bless => @mark(target, :blessed)
    :slander => {
      grudges = with_rumor(@grudges, @scene().listeners(hat, target), target, @now)
      Outward { ..self, grudges }
    }
    :conjure => @take_offense(target, hat, :gust).blow_away(target)
    :pinch => @take_offense(target, hat, :theft).exchange(hat, target)
    :mock => @take_offense(target, hat, :mockery).mark(target, :mocked)
    :goose => {
      :worn(by, _) = @sight(target) else return self
      @take_offense(target, hat, :goose).with_sight(target, :worn(by, :meadow))
    }
  }
}

spec fn Outward.take_offense(self, holder: Hat, target: Hat, cause: Cause) -> Outward {
  Outward { ..self, grudges: with_offense(@grudges, holder, target, cause, @now) }
}

// ## The Court

spec fn Outward.accuse(self, who: Guise, accused: Hat) -> Outward {
  opaque

  hat = who.hat else return self
  grudge = @grudges.between(hat, accused) else return self
  if who.place != :court or @scene().bar_to_accusing(hat, accused) is not none { return self }
  trial = Trial(hat, accused, @now)
  Outward { ..self, trials: with_trial(@trials, trial) }.report(
    :court,
    :accused(trial, grudge.cause),
  ).impose(trial.appointment())
}

spec fn Outward.hold_trials(self) -> Outward {
  opaque

  (trials, called) = with_trials_called(@trials, @now)
  Outward { ..self, trials }.judge_all(called)
}

spec fn Outward.judge_all(self, called: [Trial]) -> Outward {
  last = called.last() else return self
  @judge_all(called[..called.size - 1]).judge(last)
}

spec fn Outward.judge(self, trial: Trial) -> Outward {
  opaque

  place = @place(trial.accused)
  if @grudges.between(trial.accuser, trial.accused) is none {
    return @report(place, :was_tried(trial, :acquitted))
  }

  hours = if @promises.kept.has(trial.appointment()) { 6 } else { 12 }
  until = trial.due.checked_add(hours) else return self
  (grudges, marks) = with_sentence(@grudges, @marks, trial, until)
  Outward { ..self, grudges, marks }.report(place, :was_tried(trial, :guilty(until)))
}

// ## Commands

spec fn Outward.wear(self, who: Guise, hat: Hat) -> Outward {
  if @sight(hat) == :lying(who.place) { @put_on(who, hat, :put_on(hat)) } else { self }
}

spec fn Outward.act(self, who: Guise, action: Action) -> Outward {
  match action {
    :greet(hat) => @greet(who, hat)
    :swap(hat) => @swap(who, hat)
    :unswap => @unswap(who)
    :borrow(hat) => @borrow(who, hat)
    :promise(creditor) => @promise(who, creditor)
    :work => @work(who)
    :deliver => @deliver(who)
    :doff => @doff(who)
    :go(place) => @walk(who, place)
    :wear(hat) => @wear(who, hat)
    :chase(hat) => @chase(who, hat)
    :wield(power, target) => @wield(who, power, target)
    :accuse(hat) => @accuse(who, hat)
    :say(_) | :lend(_) => self
  }
}

// ## Hours

spec fn Outward.do_job(self, busy: [Citizen], hat: Hat, whim: Whim?) -> Outward {
  opaque

  :worn(some(citizen), place) = @sight(hat) else return self
  if busy.has(citizen) { return self }
  @run_errand(Guise { citizen, hat, place }, hat, citizens.errand(@scene(), hat, whim))
}

spec fn Outward.busy_after(self, busy: [Citizen], hat: Hat) -> List<Citizen> {
  opaque

  if @sight(hat) is :worn(some(citizen), _) and not busy.has(citizen) {
    busy + [citizen]
  } else {
    busy
  }
}

spec fn Outward.run_errand(self, who: Guise, hat: Hat, errand: Errand) -> Outward {
  opaque

  there = @walk(who, errand.place)
  arrival = Guise { ..who, place: errand.place }
  match errand.business {
    :stroll => there
    :work => there.work(arrival)
    :deliver => there.deliver(arrival)
    :hang_up => there.doff(arrival)
    :wield(target) => there.wield(arrival, powers.of(hat), target)
    :accost(_, remark) => there.report(errand.place, :remarked(remark))
    :accuse(other) => there.accuse(arrival, other)
  }
}

spec fn Outward.fetch_hat(self, citizen: Citizen) -> Outward {
  opaque

  if any hat: Hat { @sight(hat) is :worn(by, _) and by == citizen } { return self }
  hat = citizens.hat_to_fetch(@scene()) else return self

  // It makes no difference where a bare head sets off from.
  @chase(Guise { citizen, hat: none, place: @place(hat) }, hat)
}

spec fn Outward.advance_clock(self) -> Outward {
  opaque

  (now, grudges, marks) = an_hour_later(@now, @grudges, @marks)
  promises = with_hour_begun(@promises)
  Outward { ..self, now, promises, grudges, marks, swaps: Swaps() }.settle_promises().hold_trials()
}

spec fn Outward.bring_news(self, gust: Hat?) -> Outward {
  opaque

  blown = if gust is some(hat) { @blow_away(hat) } else { self }
  blown.hand_out_agenda()
}

// ## Ordinary code

// A spec function can't assume that an edit returns, or that a number fits, so these do that for
// it.

fn with_mark(take marks: Marks, hat: Hat, mark: Mark, now: Time) -> Marks {
  marks.add(hat, mark, now)
  marks
}

fn with_swap(take swaps: Swaps, first: Hat, second: Hat) -> Swaps {
  swaps.add(first, second)
  swaps
}

fn without_swap(take swaps: Swaps, hat: Hat) -> Swaps {
  swaps.remove(hat)
  swaps
}

fn with_promise(take promises: Promises, promise: Promise) -> Promises {
  _ = promises.make(promise)
  promises
}

fn with_goods_made(take promises: Promises, promise: Promise) -> Promises {
  if promises.open.has(promise) { promises.prepare(promise) }
  promises
}

fn with_promise_kept(take promises: Promises, promise: Promise) -> Promises {
  if promises.open.has(promise) { promises.fulfill(promise) }
  promises
}

fn an_hour_later(now: Time, take grudges: Grudges, take marks: Marks) -> (Time, Grudges, Marks) {
  grudges.fade(now + 1)
  marks.wear_off(now + 1)
  (now + 1, grudges, marks)
}

fn with_hour_begun(take promises: Promises) -> Promises {
  promises.begin_hour()
  promises
}

fn with_time_up(take promises: Promises, now: Time) -> (Promises, List<Promise>) {
  broken = promises.expire(now)
  (promises, broken)
}

fn with_blame(take grudges: Grudges, broken: [Promise], now: Time) -> Grudges {
  grudges.lay_blame(broken, now)
  grudges
}

fn with_offense(
  take grudges: Grudges,
  holder: Hat,
  target: Hat,
  cause: Cause,
  now: Time,
) -> Grudges {
  grudges.take_offense(holder, target, cause, now)
  grudges
}

fn with_forgiveness(take grudges: Grudges, promise: Promise) -> Grudges {
  grudges.forgive(promise.creditor, promise.debtor)
  grudges
}

fn with_pardon(take grudges: Grudges, take marks: Marks, target: Hat) -> (Grudges, Marks) {
  grudges.pardon(target)
  marks.pardon(target)
  (grudges, marks)
}

fn with_treat(take grudges: Grudges, holder: Hat) -> Grudges {
  grudges.appease(holder)
  grudges
}

fn with_rumor(take grudges: Grudges, listeners: [Hat], target: Hat, now: Time) -> Grudges {
  grudges.spread_rumor(listeners, target, now)
  grudges
}

fn with_trial(take trials: Trials, trial: Trial) -> Trials {
  trials.add(trial)
  trials
}

fn with_trials_called(take trials: Trials, now: Time) -> (Trials, List<Trial>) {
  called = trials.call(now)
  (trials, called)
}

fn with_sentence(
  take grudges: Grudges,
  take marks: Marks,
  trial: Trial,
  until: Time,
) -> (Grudges, Marks) {
  grudges.forgive(trial.accuser, trial.accused)
  marks.add_until(trial.accused, :disgraced, until)
  (grudges, marks)
}

fn try_to_catch(take rng: random.Rng) -> (Bool, random.Rng) {
  is_caught = rng.chance(catch_chance)
  (is_caught, rng)
}

fn draw_lots(take rng: random.Rng, among: [Citizen?]) -> (Int, random.Rng) {
  require not among.is_empty()
  claim 0 <= result.0 < among.size

  index = rng.below(among.size)
  (index, rng)
}

fn skip_on(place: Place, hops: Int) -> Sight { :tumbling(place.downwind(), hops - 1) }
