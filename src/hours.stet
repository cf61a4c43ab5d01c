// What happens by itself as the hours pass.
part of town

const gust_chance = 0.5

// What chance has in store for an hour. `gust` is the hat that the wind takes.
pub data Fortune { gust: Hat? = none, whim: Whim? = none }

pub fn Fortune.draw(edit turn: Turn) -> Fortune {
  gust: Hat? = if turn.rng.chance(gust_chance) { turn.pick(Hat.all) } else { none }
  schemer = turn.pick(Hat.all)
  Fortune { gust, whim: Whim { schemer, victim: turn.pick(Hat.all.filter(it => it != schemer)) } }
}

// What citizens do before the bell, in the hour that's ending.
pub fn Town.end_hour(edit self, edit turn: Turn, fortune: Fortune) {
  // Nobody runs two errands, whatever hats they go through.
  claim before Town.run_errand(head: runner) { Town.run_errand(head: runner) never returned _ }

  // Citizens take their turns in the order of the hats, so it doesn't matter who is under which.
  var busy = List<Citizen>()
  for hat in Hat.all {
    invariant every Town.run_errand(head: runner) returned _ {
      runner is :citizen(it) and busy.has(it)
    }

    @do_job(edit turn, edit busy, hat, fortune.whim)
  }

  for citizen in Citizen.all { @fetch_hat(edit turn, citizen) }
}

// What comes with the bell, in the hour that it rings in.
pub fn Town.begin_hour(edit self, edit turn: Turn, fortune: Fortune) {
  claim @now == old @now + 1

  // Goods have to be delivered. Any other promise is kept at the bell if its terms are met, and
  // what's left stays open just if it isn't due.
  claim every promise in old @promises.open {
    is_kept = promise.duty is not :goods and (old self).has_met_terms(promise, @now)
    @promises.kept.has(promise) == is_kept
      and @promises.open.has(promise) == (not is_kept and @now < promise.due)
  }

  claim @has_served_an_hour(old self)
  claim @has_kept_blessed_still(old self)

  @advance_clock(edit turn)
  for hat in Hat.all {
    invariant every head, _ in @offers { is_undisturbed(old @crowd, @crowd, head) }
    invariant @has_kept_blessed_still(old self)
    invariant every it: Hat {
      (old @marks).has(it, :blessed) or not @marks.has(it, :blessed)
    }

    @tumble_on(edit turn, hat)
  }

  @bring_news(edit turn, fortune.gust)
}

// Unless a hat was due for trial, its disgrace is as it was, or gone if the time is up.
spec fn Town.has_served_an_hour(self, before: Town) -> Bool {
  every hat: Hat {
    is_running = before.marks.sentence(hat) is some(end) and @now < end
    before.trials.is_due(hat, @now)
      or @marks.sentence(hat) == if is_running { before.marks.sentence(hat) } else { none }
  }
}

fn Town.advance_clock(edit self, edit turn: Turn) {
  claim @has_served_an_hour(old self)
  claim identical(@outward(turn), (old self).outward(old turn).advance_clock())
  claim identical(@crowd, old @crowd)

  @now += 1
  @promises.begin_hour()
  @grudges.fade(@now)
  @marks.wear_off(@now)
  @let_offers_lapse()
  @swaps = Swaps()
  @settle_promises(edit turn)
  @hold_trials(edit turn)
}

// The hour's gust, the dawn's duties and the reminders.
fn Town.bring_news(edit self, edit turn: Turn, gust: Hat?) {
  claim identical(@outward(turn), (old self).outward(old turn).bring_news(gust))
  claim @has_kept_blessed_still(old self)

  if gust is some(hat) { @blow_away(edit turn, hat) }
  @hand_out_agenda(edit turn)
  @remind_wearers(edit turn)
}

// The town as citizens see it.
pub fn Town.scene(self) -> Scene {
  claim every turn: Turn { identical(result, @outward(turn).scene()) }

  Scene {
    now: @now,
    sightings: Hat.all.map(hat => @sighting(hat)),
    promises: @promises,
    grudges: @grudges,
    marks: @marks,
    trials: @trials,
  }
}

fn Town.sighting(self, hat: Hat) -> Sighting {
  posture: Posture = match @crowd.spot(hat) {
    :worn(_) => :worn
    :lying(_) => :lying
    :tumbling(_, _) => :tumbling
  }

  Sighting { place: @crowd.place_of_hat(hat), posture }
}

// `busy` is the citizens who have had their errand in this hour.
fn Town.do_job(edit self, edit turn: Turn, edit busy: List<Citizen>, hat: Hat, whim: Whim?) {
  claim identical(@outward(turn), (old self).outward(old turn).do_job(old busy, hat, whim))
  claim busy == (old self).outward(old turn).busy_after(old busy, hat)

  if @crowd.wearer(hat) is some(:citizen(citizen)) and not busy.has(citizen) {
    busy.push(citizen)
    spec was = @outward(turn)
    spec who = @guise(:citizen(citizen))
    prove was.sight(hat) == :worn(citizen, who.place)
      and who == Guise { citizen, hat, place: who.place }
    prove identical(@scene(), was.scene())
    @run_errand(edit turn, :citizen(citizen), hat, citizens.errand(@scene(), hat, whim))
    prove identical(
      @outward(turn),
      was.run_errand(who, hat, citizens.errand(was.scene(), hat, whim)),
    )
  }
}

fn Town.run_errand(edit self, edit turn: Turn, head: Head, hat: Hat, errand: Errand) {
  proved require @crowd.wearer(hat) == head
  claim every other: Hat {
    @marks.sentence(other) == (old @marks).sentence(other)
      or (hat is :wig and errand.business == :wield(other))
  }

  claim identical(
    @outward(turn),
    (old self).outward(old turn).run_errand((old self).guise(head), hat, errand),
  )

  @walk(edit turn, head, errand.place)
  {
    match errand.business {
      :stroll => {}
      :work => @work(edit turn, head)
      :deliver => @deliver(edit turn, head)
      :hang_up => @doff(edit turn, head)
      // A citizen doesn't know beforehand whether a power will work, and shrugs if it doesn't.
      :wield(target) => @wield(edit turn, head, powers.of(hat), target) catch _ {}
      :accost(other, remark) => @report_between(edit turn, :remarked(remark), hat, other)
      :accuse(other) => @accuse(edit turn, head, other)
    }
  } catch _ {
    panic("a citizen only sets out to do what's allowed")
  }
}

fn Town.fetch_hat(edit self, edit turn: Turn, citizen: Citizen) {
  claim identical(@outward(turn), (old self).outward(old turn).fetch_hat(citizen))

  head = Head.citizen(citizen)
  spec was = @outward(turn)

  // Without this step and the next, the proof needs the longer search.
  prove every hat: Hat {
    (was.sight(hat) is :worn(by, _) and by == citizen) == (@crowd.hat_on(head) == hat)
  }

  if @crowd.hat_on(head) is not none { return }
  prove every hat: Hat {
    identical(
      was.chase(@guise(head), hat),
      was.chase(Guise { citizen, hat: none, place: was.place(hat) }, hat),
    )
  }

  if citizens.hat_to_fetch(@scene()) is some(hat) { @run_after(edit turn, head, hat) }
}
