import ./deeds { Deed }
import ./events { Figure }

const banquet = Promise { debtor: :toque, creditor: :crown, duty: :goods, due: 8 }

// This is for other modules' tests, which can't choose a player's goals.
pub fn ambitions_of(goals: [Goal]) -> Ambitions { Ambitions { goals } }

fn by(name: Name, deed: Deed, day: Int = 1, other: Figure? = none) -> Event {
  time = (day - 1) * calendar.hours_per_day
  Event { time, place: :market, deed, doer: :bareheaded(:player(name)), other, audience: [] }
}

// Returns the position of the event at which Ann achieves the goal.
fn achieved_at(goal: Goal, events: [Event]) -> Int? {
  var ambitions = Ambitions { goals: [goal] }, found = List<Int>()
  for index, event in events {
    if not ambitions.observe("ann", event).is_empty() { found.push(index) }
  }

  expect ambitions.feathers == found.size and ambitions.goals.size == 1 - found.size
  found.first()
}

test "the banquet has to be the one that you ordered" {
  goal = Goal.cater_own_banquet(false)
  (order, serve) = (Deed.wielded(:order, :toque), Deed.kept(banquet))
  expect achieved_at(goal, [by("ann", order), by("ann", serve)]) == 1
  expect achieved_at(goal, [by("bob", order), by("ann", serve)]) is none
  expect achieved_at(goal, [by("ann", order), by("bob", serve), by("ann", serve)]) is none
  expect achieved_at(goal, [by("ann", order), by("ann", :broke(banquet)), by("ann", serve)]) is none
}

test "the buck is passed when another head settles your promise" {
  (goal, promise) = (Goal.pass_the_buck([]), Deed.promised(banquet))
  ending = each(Deed.kept(banquet), Deed.broke(banquet))
  expect achieved_at(goal, [by("ann", promise), by("bob", ending)]) == 1
  expect achieved_at(goal, [by("ann", promise), by("ann", ending)]) is none
  expect achieved_at(goal, [by("cat", promise), by("bob", ending)]) is none
}

test "a step outlasts a time away just if its own promise does" {
  (goal, step, baker) = each(
    (Goal.cater_own_banquet(false), Deed.wielded(:order, :toque), "ann"),
    (Goal.pass_the_buck([]), Deed.promised(banquet), "bob"),
  )
  var ambitions = Ambitions { goals: [goal] }
  _ = ambitions.observe("ann", by("ann", step))
  ambitions.leave([banquet])

  owed = each(banquet, Promise { ..banquet, due: 9 })
  ambitions.come_back([owed], [])
  _ = ambitions.observe("ann", by(baker, :kept(owed)))
  expect ambitions.feathers == if owed == banquet { 1 } else { 0 }
}

test "an order is forgotten if an older save doesn't say which banquet was left owing" {
  var ambitions = Ambitions { goals: [:cater_own_banquet(true)] }
  ambitions.come_back([banquet], [])
  expect ambitions.observe("ann", by("ann", :kept(banquet))).is_empty()
}

const trial = Trial { accuser: :bonnet, accused: :cap, due: 4 }

fn accusation(accuser: Name, accused: Name, case: Trial = trial) -> Event {
  by(accuser, :accused(case, :mockery), other: :hatted(:player(accused), case.accused))
}

fn conviction(wearer: Name, case: Trial = trial) -> Event {
  by(wearer, :was_tried(case, :guilty(case.due + 6)))
}

test "a case is won by whoever brought it, whoever is under the hat by then" {
  (goal, wearer) = (Goal.win_a_case([]), each("ann", "bob"))
  expect achieved_at(goal, [accusation("ann", "bob"), conviction(wearer)]) == 1
  expect achieved_at(goal, [accusation("bob", "ann"), conviction(wearer)]) is none
}

test "a scapegoat is another head under the hat that you were accused in" {
  (goal, accused) = (Goal.find_a_scapegoat([]), accusation("bob", "ann"))
  expect achieved_at(goal, [accused, conviction("bob")]) == 1
  expect achieved_at(goal, [accused, conviction("ann")]) is none
  expect achieved_at(goal, [accusation(each("ann", "cat"), "bob"), conviction("cat")]) is none

  doer = each(Figure.hatted(:citizen(:agnes), :cap), Figure.empty(:cap))
  index = achieved_at(goal, [accused, Event { ..conviction("bob"), doer }])
  expect (index is none) == (doer is :empty(_))
}

test "a step belongs to its own trial, and outlasts a time away just if that does" {
  (goal, accuser, accused) =
    each((Goal.win_a_case([]), "ann", "bob"), (Goal.find_a_scapegoat([]), "bob", "ann"))
  (step, acquittal) = (accusation(accuser, accused), by("cat", :was_tried(trial, :acquitted)))
  (retrial, another) = (Trial { ..trial, due: 9 }, Trial { ..trial, accused: :straw })
  expect achieved_at(goal, [step, acquittal, conviction("cat", retrial)]) is none
  expect achieved_at(goal, [step, conviction("cat", another), conviction("cat")]) == 2
  expect achieved_at(goal, [step, accusation(accuser, accused, another), conviction("cat")]) == 2

  var ambitions = Ambitions { goals: [goal] }
  _ = ambitions.observe("ann", step)
  pending = each(trial, retrial)
  ambitions.come_back([], [pending])
  _ = ambitions.observe("ann", conviction("cat", pending))
  expect ambitions.goals == if pending == trial { [] } else { [goal] }
}

test "a hat trick counts different hats, on one day, however they're come by" {
  ann = Figure.bareheaded(:player("ann"))
  three = [
    by("ann", :put_on(:cap)),
    by("bob", :swapped(:crown, :cap), other: ann),
    by("bob", :wielded(:pinch, :crown), other: ann),
  ]

  goal = Goal.hat_trick(0, [])
  expect achieved_at(goal, three + [by("ann", :caught(:wig))]) == 3
  expect achieved_at(goal, three + [by("ann", :caught(:cap))]) is none
  expect achieved_at(goal, three + [by("ann", :caught(:wig), day: 2)]) is none
}

test "a swap that's taken back counts toward a hat trick, for either side" {
  three = [Hat.cap, :straw, :hood].map(hat => by("ann", :put_on(hat)))
  ann = Figure.bareheaded(:player("ann"))
  back =
    each(by("ann", :swapped_back(:hood, :wig)), by("bob", :swapped_back(:wig, :hood), other: ann))
  expect achieved_at(:hat_trick(0, []), three + [back]) == 3
}

test "a one-step goal is achieved by its own deed, and only by its owner" {
  cases: List<(Goal, Deed)> = [
    (:catch_a_hat, :caught(:cap)),
    (:return_a_loan, :kept(Promise { ..banquet, duty: :loan })),
    (:keep_an_appointment, :kept(Promise { ..banquet, duty: :appointment(:court) })),
    (:wield(:cap), :wielded(:mock, :crown)),
    (:wield(:wig), :wielded(:pardon, :crown)),
    (:deliver_as(:toque), :kept(banquet)),
    (:deliver_as(:cap), :kept(Promise { ..banquet, debtor: :cap })),
  ]

  index = each(0..cases.size)
  expect achieved_at(cases[index].0, cases.map(case => by("ann", case.1))) == index
  expect achieved_at(cases[index].0, cases.map(case => by("bob", case.1))) is none
}

test "a player has three different goals" (seed: Int) {
  var rng = random.new(seed)
  expect Set.of(Ambitions(edit rng).goals.map(goal => goal.describe())).size == 3
}

test "only the right hat will do at the end of the day" {
  var ambitions = Ambitions { goals: [:end_day_in(:wig), :catch_a_hat] }
  expect ambitions.end_day(:crown).is_empty()
  expect ambitions.end_day(:wig) == [Goal.end_day_in(:wig)] and ambitions.feathers == 1
}
