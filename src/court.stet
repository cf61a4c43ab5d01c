// Accusing a hat, and trying it.
part of town

fn Town.accuse(edit self, edit turn: Turn, head: Head, accused: Hat) {
  claim identical(
    @outward(turn),
    (old self).outward(old turn).accuse((old self).guise(head), accused),
  )

  hat = @own_hat(head)
  if @crowd.place_of(head) != :court { fail Refusal.away_from_court }
  grudge = @grudges.between(hat, accused) else fail Refusal.no_grudge(accused)
  if @scene().bar_to_accusing(hat, accused) is some(refusal) { fail refusal }

  trial = Trial(hat, accused, @now)
  @trials.add(trial)
  @proclaim(edit turn, :accused(trial, grudge.cause), @figure(head), @figure_in(accused))
  @impose(edit turn, trial.appointment())
  @confide(edit turn, :was_counseled(trial), accused, hat)
}

fn Town.hold_trials(edit self, edit turn: Turn) {
  claim identical(@outward(turn), (old self).outward(old turn).hold_trials())

  called = @trials.call(@now)
  @judge_all(edit turn, called)
}

fn Town.judge_all(edit self, edit turn: Turn, called: [Trial]) {
  claim identical(@outward(turn), (old self).outward(old turn).judge_all(called))

  for trial in called { @judge(edit turn, trial) }
}

fn Town.judge(edit self, edit turn: Turn, trial: Trial) {
  claim identical(@outward(turn), (old self).outward(old turn).judge(trial))

  Trial { accuser, accused, .. } = trial
  verdict = trial.verdict(@grudges, @promises)
  @proclaim(edit turn, :was_tried(trial, verdict), @figure_in(accused), @figure_in(accuser))
  if verdict is :guilty(until) {
    @grudges.forgive(accuser, accused)
    @marks.add_until(accused, :disgraced, until)
  }
}
