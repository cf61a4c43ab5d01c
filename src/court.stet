// Accusing a hat, and trying it.
part of town

fn Town.accuse(edit self, edit turn: Turn, head: Head, accused: Hat) {
  claim identical(
    @outward(turn),
    (old self).outward(old turn).accuse((old self).guise(head), accused),
  )

  hat = @own_hat(head)
  if @crowd.place_of(head) != :court { fail Refusal.away_from_court }
  grudge = @grudges.between(hat, accused) else fail Refusal.no_grudge(accused)
  if @scene().bar_to_accusing(hat, accused) is some(refusal) { fail refusal }

  trial = Trial(hat, accused, @now)
  @trials.add(trial)
  @proclaim(edit turn, :accused(trial, grudge.cause), @figure(head), @figure_in(accused))
  @impose(edit turn, trial.appointment())
}
