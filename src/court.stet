// Accusing a hat, and trying it.
part of town

fn Town.accuse(edit self, edit turn: Turn, head: Head, accused: Hat) {
  // Only a hat that's at the Court with a grudge can start a trial, and that's in four hours.
  claim if fails { identical(self, old self) }
  claim if succeeds {
    @trials.pending.last() is some(trial)
      and @trials.pending == old @trials.pending + [trial]
      and trial.accused == accused
      and trial.due == @now + 4
      and @crowd.wearer(trial.accuser) == head
      and @crowd.place_of_hat(trial.accuser) == :court
      and @grudges.between(trial.accuser, accused) is not none
      and not @marks.has(trial.accuser, :disgraced)
      and not @marks.has(accused, :disgraced)
  }

  claim identical(
    @outward(turn),
    (old self).outward(old turn).accuse((old self).guise(head), accused),
  )

  hat = @own_hat(head)
  if @crowd.place_of(head) != :court { fail Refusal.away_from_court }
  grudge = @grudges.between(hat, accused) else fail Refusal.no_grudge(accused)
  if @scene().bar_to_accusing(hat, accused) is some(refusal) { fail refusal }

  trial = Trial(hat, accused, @now)
  @trials.add(trial)
  @proclaim(edit turn, :accused(trial, grudge.cause), @figure(head), @figure_in(accused))
  @impose(edit turn, trial.appointment())
  @tell_wearer(edit turn, :was_counseled(trial), accused, hat)
}

// How many verdicts have been announced for the trial in this turn.
spec fn verdict_count(turn: Turn, trial: Trial) -> Int {
  noticed_in(turn.events).count(report => report.deed is :was_tried(it, _) and it == trial)
}

fn Town.hold_trials(edit self, edit turn: Turn) {
  claim @trials.pending == (old @trials.pending).filter(it => @now < it.due)
  claim every hat: Hat {
    @marks.sentence(hat) == (old @marks).sentence(hat) or (old @trials).is_due(hat, @now)
  }

  // Each trial that stops being pending gets one verdict, and no other gets any.
  claim every trial: Trial {
    verdict_count(turn, trial) - verdict_count(old turn, trial)
      == (old @trials.pending).count(it => it == trial) - @trials.pending.count(it => it == trial)
  }

  claim identical(@outward(turn), (old self).outward(old turn).hold_trials())

  called = @trials.call(@now)
  @judge_all(edit turn, called)
}

fn Town.judge_all(edit self, edit turn: Turn, called: [Trial]) {
  claim every hat: Hat {
    @marks.sentence(hat) == (old @marks).sentence(hat) or called.any(it => it.accused == hat)
  }

  claim every trial: Trial {
    verdict_count(turn, trial) == verdict_count(old turn, trial) + called.count(it => it == trial)
  }

  claim identical(@outward(turn), (old self).outward(old turn).judge_all(called))

  for trial in called { @judge(edit turn, trial) }
}

fn Town.judge(edit self, edit turn: Turn, trial: Trial) {
  // The accused is guilty just if its accuser resents it. Then it's disgraced for as long as the
  // town is told, and that grudge ends. No other hat or grudge is touched.
  spec is_resented = (old @grudges).between(trial.accuser, trial.accused) is not none
  spec hours = if (old @promises.kept).has(trial.appointment()) { 6 } else { 12 }
  claim noticed_in(turn.events).last()?.deed is some(:was_tried(_, told)) and match told {
    :guilty(until) =>
      is_resented and until == trial.due + hours and @marks.sentence(trial.accused) == until
    :acquitted => not is_resented and identical(@marks, old @marks)
  }

  claim every hat: Hat {
    hat == trial.accused or @marks.sentence(hat) == (old @marks).sentence(hat)
  }

  claim @grudges.differ_only_between(old @grudges, trial.accuser, trial.accused)
  claim @grudges.between(trial.accuser, trial.accused) is none
  claim every it: Trial {
    verdict_count(turn, it) == verdict_count(old turn, it) + if it == trial { 1 } else { 0 }
  }

  claim identical(@outward(turn), (old self).outward(old turn).judge(trial))

  Trial { accuser, accused, .. } = trial
  verdict = trial.verdict(@grudges, @promises)
  @proclaim(edit turn, :was_tried(trial, verdict), @figure_in(accused), @figure_in(accuser))
  if verdict is :guilty(until) {
    @grudges.forgive(accuser, accused)
    @marks.add_until(accused, :disgraced, until)
  }
}
