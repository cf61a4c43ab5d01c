import server/scenarios { close, power_loss, start, wait }
import ./deeds { Deed }
import ./events { Figure }
import ./playing { Game }
import ./refusals { Refusal }
import ./serving { enter, hour, join, with_server }
import ./state { dress, feathers_of, set_goals }

const banquet = Promise { debtor: :toque, creditor: :crown, duty: :goods, due: 8 }

// This is for other modules' tests, which can't choose a player's goals.
pub fn ambitions_of(goals: [Goal]) -> Ambitions { Ambitions { goals } }

fn by(name: Name, deed: Deed, day: Int = 1, other: Figure? = none) -> Event {
  time = (day - 1) * calendar.hours_per_day
  Event { time, place: :market, deed, doer: :bareheaded(:player(name)), other, audience: [] }
}

// Returns the position of the event at which Ann achieves the goal.
fn achieved_at(goal: Goal, events: [Event]) -> Int? {
  var ambitions = Ambitions { goals: [goal] }, found = List<Int>()
  for index, event in events {
    if not ambitions.observe("ann", event).is_empty() { found.push(index) }
  }

  expect ambitions.feathers == found.size and ambitions.goals.size == 1 - found.size
  found.first()
}

test "the banquet has to be the one that you ordered" {
  goal = Goal.cater_own_banquet(false)
  (order, serve) = (Deed.wielded(:order, :toque), Deed.kept(banquet))
  expect achieved_at(goal, [by("ann", order), by("ann", serve)]) == 1
  expect achieved_at(goal, [by("bob", order), by("ann", serve)]) is none
  expect achieved_at(goal, [by("ann", order), by("bob", serve), by("ann", serve)]) is none
  expect achieved_at(goal, [by("ann", order), by("ann", :broke(banquet)), by("ann", serve)]) is none
}

test "the buck is passed when another head settles your promise" {
  (goal, promise) = (Goal.pass_the_buck([]), Deed.promised(banquet))
  ending = each(Deed.kept(banquet), Deed.broke(banquet))
  expect achieved_at(goal, [by("ann", promise), by("bob", ending)]) == 1
  expect achieved_at(goal, [by("ann", promise), by("ann", ending)]) is none
  expect achieved_at(goal, [by("cat", promise), by("bob", ending)]) is none
}

test "a step outlasts a time away just if its own promise does" {
  (goal, step, baker) = each(
    (Goal.cater_own_banquet(false), Deed.wielded(:order, :toque), "ann"),
    (Goal.pass_the_buck([]), Deed.promised(banquet), "bob"),
  )
  var ambitions = Ambitions { goals: [goal] }
  _ = ambitions.observe("ann", by("ann", step))
  ambitions.leave([banquet])

  owed = each(banquet, Promise { ..banquet, due: 9 })
  ambitions.come_back([owed], [])
  _ = ambitions.observe("ann", by(baker, :kept(owed)))
  expect ambitions.feathers == if owed == banquet { 1 } else { 0 }
}

test "an order is forgotten if an older save doesn't say which banquet was left owing" {
  var ambitions = Ambitions { goals: [:cater_own_banquet(true)] }
  ambitions.come_back([banquet], [])
  expect ambitions.observe("ann", by("ann", :kept(banquet))).is_empty()
}

const trial = Trial { accuser: :bonnet, accused: :cap, due: 4 }

fn accusation(accuser: Name, accused: Name, case: Trial = trial) -> Event {
  by(accuser, :accused(case, :mockery), other: :hatted(:player(accused), case.accused))
}

fn conviction(wearer: Name, case: Trial = trial) -> Event {
  by(wearer, :was_tried(case, :guilty(case.due + 6)))
}

test "a case is won by whoever brought it, whoever is under the hat by then" {
  (goal, wearer) = (Goal.win_a_case([]), each("ann", "bob"))
  expect achieved_at(goal, [accusation("ann", "bob"), conviction(wearer)]) == 1
  expect achieved_at(goal, [accusation("bob", "ann"), conviction(wearer)]) is none
}

test "a scapegoat is another head under the hat that you were accused in" {
  (goal, accused) = (Goal.find_a_scapegoat([]), accusation("bob", "ann"))
  expect achieved_at(goal, [accused, conviction("bob")]) == 1
  expect achieved_at(goal, [accused, conviction("ann")]) is none
  expect achieved_at(goal, [accusation(each("ann", "cat"), "bob"), conviction("cat")]) is none

  doer = each(Figure.hatted(:citizen(:agnes), :cap), Figure.empty(:cap))
  index = achieved_at(goal, [accused, Event { ..conviction("bob"), doer }])
  expect (index is none) == (doer is :empty(_))
}

test "a step belongs to its own trial, and outlasts a time away just if that does" {
  (goal, accuser, accused) =
    each((Goal.win_a_case([]), "ann", "bob"), (Goal.find_a_scapegoat([]), "bob", "ann"))
  (step, acquittal) = (accusation(accuser, accused), by("cat", :was_tried(trial, :acquitted)))
  (retrial, another) = (Trial { ..trial, due: 9 }, Trial { ..trial, accused: :straw })
  expect achieved_at(goal, [step, acquittal, conviction("cat", retrial)]) is none
  expect achieved_at(goal, [step, conviction("cat", another), conviction("cat")]) == 2
  expect achieved_at(goal, [step, accusation(accuser, accused, another), conviction("cat")]) == 2

  var ambitions = Ambitions { goals: [goal] }
  _ = ambitions.observe("ann", step)
  pending = each(trial, retrial)
  ambitions.come_back([], [pending])
  _ = ambitions.observe("ann", conviction("cat", pending))
  expect ambitions.goals == if pending == trial { [] } else { [goal] }
}

test "a hat trick counts different hats, on one day, however they're come by" {
  ann = Figure.bareheaded(:player("ann"))
  three = [
    by("ann", :put_on(:cap)),
    by("bob", :swapped(:crown, :cap), other: ann),
    by("bob", :wielded(:pinch, :crown), other: ann),
  ]

  goal = Goal.hat_trick(0, [])
  expect achieved_at(goal, three + [by("ann", :caught(:wig))]) == 3
  expect achieved_at(goal, three + [by("ann", :caught(:cap))]) is none
  expect achieved_at(goal, three + [by("ann", :caught(:wig), day: 2)]) is none
}

test "a swap that's taken back counts toward a hat trick, for either side" {
  three = [Hat.cap, :straw, :hood].map(hat => by("ann", :put_on(hat)))
  ann = Figure.bareheaded(:player("ann"))
  back =
    each(by("ann", :swapped_back(:hood, :wig)), by("bob", :swapped_back(:wig, :hood), other: ann))
  expect achieved_at(:hat_trick(0, []), three + [back]) == 3
}

test "a one-step goal is achieved by its own deed, and only by its owner" {
  cases: List<(Goal, Deed)> = [
    (:catch_a_hat, :caught(:cap)),
    (:return_a_loan, :kept(Promise { ..banquet, duty: :loan })),
    (:keep_an_appointment, :kept(Promise { ..banquet, duty: :appointment(:court) })),
    (:wield(:cap), :wielded(:mock, :crown)),
    (:wield(:wig), :wielded(:pardon, :crown)),
    (:deliver_as(:toque), :kept(banquet)),
    (:deliver_as(:cap), :kept(Promise { ..banquet, debtor: :cap })),
  ]

  index = each(0..cases.size)
  expect achieved_at(cases[index].0, cases.map(case => by("ann", case.1))) == index
  expect achieved_at(cases[index].0, cases.map(case => by("bob", case.1))) is none
}

test "a player has three different goals" (seed: Int) {
  var rng = random.new(seed)
  expect Set.of(Ambitions(edit rng).goals.map(goal => goal.describe())).size == 3
}

test "only the right hat will do at the end of the day" {
  var ambitions = Ambitions { goals: [:end_day_in(:wig), :catch_a_hat] }
  expect ambitions.end_day(:crown).is_empty()
  expect ambitions.end_day(:wig) == [Goal.end_day_in(:wig)] and ambitions.feathers == 1
}

// ## In a kingdom

const banquet_goal = "order a banquet as the King"
const buck_goal = "have somebody else keep it"

// Both of the goals that hang on a promise, and one that needs a wind.
const promising_goals: List<Goal> = [:cater_own_banquet(false), :pass_the_buck([]), :catch_a_hat]

test "goals that were achieved are replaced at dawn" {
  var game = Game(["ann"])
  _ = game.enter("ann", "chase cap, go palace, mock king, doff, borrow crown, order banquet")
  _ = game.enter("ann", "go bakery, doff, borrow toque, work, deliver")
  for _ in 0..11 { game.state.ring_bell([]) }
  expect game.enter("ann", "goals").ends_with("You'll think of more at dawn.")
  game.state.ring_bell([])
  expect game.notices_since("ann", 0)
    .any(text => text.starts_with("* You woke with a new secret goal"))
  expect game.enter("ann", "goals").count("  - ") == 3
}

test "a later banquet doesn't stand in for one that was delivered while its orderer was away" {
  var game = Game(["ann", "bob"])
  _ = game.enter("ann", "chase cap, go palace, mock king, doff, borrow crown, order banquet, quit")
  _ = game.enter("bob", "go bakery, borrow toque, work, go palace, deliver")
  game.pass_hours(1)
  _ = game.enter("bob", "promise crown, doff")

  game.resume("ann")
  _ = game.enter("ann", "chase toque, go bakery, work, go palace, deliver")
  expect not game.shown_since("ann", 0).contains(banquet_goal)
  expect game.enter("ann", "goals").contains("Order a banquet as the King")
}

test "a promise that was made before a time away can still be passed on" {
  var game = Game(["ann", "bob"])
  set_goals(edit game.state, "ann", promising_goals)
  _ = game.enter("ann", "chase straw, go palace, promise king, quit")

  game.resume("ann")
  _ = game.enter("bob", "chase straw, go meadow, work, go palace, deliver")
  expect game.shown_since("ann", 0).contains(buck_goal)
}

// Puts the player in the hat first. Returns false if the last command is refused.
fn Game.try_as(edit self, name: Name, hat: Hat, lines: Str) -> Bool {
  dress(edit @state, name, hat)
  var is_done = false
  for line in lines.split_text(", ") {
    is_done = true
    _ = @enter(name, line) catch Refusal(_) { is_done = false }
  }

  is_done
}

fn Game.banquet_owed(self) -> Promise? {
  @state.town.promises.owed_by(:toque)
    .first_where(it => it.creditor == :crown and it.duty is :goods)
}

type Move = order | promise | deliver | quit | sign_in | wait

// Every promise here is for a banquet, so that each has many others to be mistaken for.
test "however players come and go, a feather is earned just by the promise that they began" {
  var rng = random.new(each(0..8)), game = Game(["ann", "bob"])
  players = game.players()
  for name in players { set_goals(edit game.state, name, promising_goals) }

  // Who ordered or promised the banquet that's owed at present.
  var origin: (Name, Move)? = none, feathers = 0
  for _ in 0..1_500 {
    (name, move) = (players[rng.below(players.size)], Move.all[rng.below(Move.all.size)])
    if not game.is_in_town(name) and move is not :sign_in | :wait { continue }

    owed = game.banquet_owed()
    to_king = "go {game.state.town.crowd.place_of_hat(:crown).name}"
    match move {
      :order => if game.try_as(name, :crown, "order banquet") { origin = (name, move) }
      :promise => if game.try_as(name, :toque, "{to_king}, promise king") { origin = (name, move) }
      :deliver => _ = game.try_as(name, :toque, "go bakery, work, {to_king}, deliver")
      :quit => _ = game.enter(name, "quit")
      :sign_in => game.resume(name)
      :wait => for _ in 0..=rng.below(8) {
        game.pass_hours(1)
        if game.banquet_owed() != owed { break }
      }
    }

    var winner: Name? = none
    if owed is not none and game.banquet_owed() != owed and origin.take() is some((owner, how)) {
      baker = game.state.town.crowd.wearer(:toque)
      is_achieved = if how is :order {
        move is :deliver and name == owner
      } else {
        baker is not none and baker != :player(owner)
      }

      if is_achieved and game.is_in_town(owner) { winner = owner }
    }

    for player in players {
      expect feathers_of(game.state, player) == if winner == player { 1 } else { 0 }
    }

    if winner is some(player) {
      set_goals(edit game.state, player, promising_goals)
      feathers += 1
    }
  }

  expect feathers >= 10
}

// ## On the server

test "ordering a banquet as the King and then baking it earns a feather, in private"
    with scenarios {
  with_server(() => {
    _ = join("ann")
    _ = join("bob")
    _ = enter("bob", "go palace")
    _ = enter("ann", "chase cap\ngo palace\nmock king\ndoff\nborrow crown\norder banquet")
    _ = enter("ann", "go bakery\ndoff\nborrow toque\nwork")
    expect enter("ann", "deliver").contains("Your secret goal was to order a banquet as the King")
    expect enter("ann", "diary").contains("I earned a feather, having set out to order a banquet")

    seen = enter("bob", "goals")
    expect seen.contains("* ann (the King) ordered a banquet from Fenella (the Baker).")
    expect seen.contains("(0 feathers earned)") and not seen.contains("A feather")
  })
}

test "a banquet that was ordered before a time away still earns its feather" with scenarios {
  with_server(() => {
    resume = join("ann")
    _ = enter("ann", "chase cap\ngo palace\nmock king\ndoff\nborrow crown\norder banquet")
    if each(true, false) { _ = enter("ann", "quit") } else { close("ann") }
    if each(false, true) {
      power_loss()
      start([])
    }

    // By the next bell she's out of town, even if she didn't quit.
    wait(hour)
    expect enter("again", "{resume}\ngo bakery\nborrow toque\nwork\ngo palace")
      .contains("baked a banquet for the King")
    expect enter("again", "deliver").contains("Your secret goal was to order a banquet as the King")
  })
}
