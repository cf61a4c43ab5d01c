import ./deeds { Deed }
import ./events { Figure }

const banquet = Promise { debtor: :toque, creditor: :crown, duty: :goods, due: 8 }

fn by(name: Name, deed: Deed, day: Int = 1, other: Figure? = none) -> Event {
  time = (day - 1) * calendar.hours_per_day
  Event { time, place: :market, deed, doer: :bareheaded(:player(name)), other, audience: [] }
}

// Returns the position of the event at which Ann achieves the goal.
fn achieved_at(goal: Goal, events: [Event]) -> Int? {
  var ambitions = Ambitions { goals: [goal] }, found = List<Int>()
  for index, event in events {
    if not ambitions.observe("ann", event).is_empty() { found.push(index) }
  }

  expect ambitions.feathers == found.size and ambitions.goals.size == 1 - found.size
  found.first()
}

test "the banquet has to be the one that you ordered" {
  goal = Goal.cater_own_banquet(false)
  (order, serve) = (Deed.wielded(:order, :toque), Deed.kept(banquet))
  expect achieved_at(goal, [by("ann", order), by("ann", serve)]) == 1
  expect achieved_at(goal, [by("bob", order), by("ann", serve)]) is none
  expect achieved_at(goal, [by("ann", order), by("bob", serve), by("ann", serve)]) is none
  expect achieved_at(goal, [by("ann", order), by("ann", :broke(banquet)), by("ann", serve)]) is none
}

test "the buck is passed when another head settles your promise" {
  (goal, promise) = (Goal.pass_the_buck([]), Deed.promised(banquet))
  ending = each(Deed.kept(banquet), Deed.broke(banquet))
  expect achieved_at(goal, [by("ann", promise), by("bob", ending)]) == 1
  expect achieved_at(goal, [by("ann", promise), by("ann", ending)]) is none
  expect achieved_at(goal, [by("cat", promise), by("bob", ending)]) is none
}

test "a step outlasts a time away just if its own promise does" {
  (goal, step, baker) = each(
    (Goal.cater_own_banquet(false), Deed.wielded(:order, :toque), "ann"),
    (Goal.pass_the_buck([]), Deed.promised(banquet), "bob"),
  )
  var ambitions = Ambitions { goals: [goal] }
  _ = ambitions.observe("ann", by("ann", step))
  ambitions.leave([banquet])

  owed = each(banquet, Promise { ..banquet, due: 9 })
  ambitions.come_back([owed])
  _ = ambitions.observe("ann", by(baker, :kept(owed)))
  expect ambitions.feathers == if owed == banquet { 1 } else { 0 }
}

test "an order is forgotten if an older save doesn't say which banquet was left owing" {
  var ambitions = Ambitions { goals: [:cater_own_banquet(true)] }
  ambitions.come_back([banquet])
  expect ambitions.observe("ann", by("ann", :kept(banquet))).is_empty()
}

test "a hat trick counts different hats, on one day, however they're come by" {
  ann = Figure.bareheaded(:player("ann"))
  three = [
    by("ann", :put_on(:cap)),
    by("bob", :swapped(:crown, :cap), other: ann),
    by("bob", :wielded(:pinch, :crown), other: ann),
  ]

  goal = Goal.hat_trick(0, [])
  expect achieved_at(goal, three + [by("ann", :caught(:wig))]) == 3
  expect achieved_at(goal, three + [by("ann", :caught(:cap))]) is none
  expect achieved_at(goal, three + [by("ann", :caught(:wig), day: 2)]) is none
}

test "a one-step goal is achieved by its own deed, and only by its owner" {
  cases: List<(Goal, Deed)> = [
    (:catch_a_hat, :caught(:cap)),
    (:return_a_loan, :kept(Promise { ..banquet, duty: :loan })),
    (:keep_an_appointment, :kept(Promise { ..banquet, duty: :appointment(:court) })),
    (:wield(:cap), :wielded(:mock, :crown)),
    (:wield(:wig), :wielded(:pardon, :crown)),
    (:deliver_as(:toque), :kept(banquet)),
    (:deliver_as(:cap), :kept(Promise { ..banquet, debtor: :cap })),
  ]

  index = each(0..cases.size)
  expect achieved_at(cases[index].0, cases.map(case => by("ann", case.1))) == index
  expect achieved_at(cases[index].0, cases.map(case => by("bob", case.1))) is none
}

test "a player has three different goals" (seed: Int) {
  var rng = random.new(seed)
  expect Set.of(Ambitions(edit rng).goals.map(goal => goal.describe())).size == 3
}

test "only the right hat will do at the end of the day" {
  var ambitions = Ambitions { goals: [:end_day_in(:wig), :catch_a_hat] }
  expect ambitions.end_day(:crown).is_empty()
  expect ambitions.end_day(:wig) == [Goal.end_day_in(:wig)] and ambitions.feathers == 1
}
