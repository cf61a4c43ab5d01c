// Making promises, keeping them and breaking them. Loans are in loans.tests.
import server/scenarios
import ./serving { enter, join, with_timeless_server }
import ./views

// Ann, as the Baker, promises a banquet to Bob, as the King. Cat looks on.
fn town_with_banquet() -> Town {
  var town = quiet_town(["ann", "bob", "cat"])
  dress(edit town, "ann", :toque)
  dress(edit town, "bob", :crown)
  go_to(edit town, "ann", :crown)
  expect play(edit town, "ann", :promise(:crown))
    == ["ann (the Baker) promised to bring bob (the King) a banquet by 4 pm."]
  town
}

const banquet = Promise { debtor: :toque, creditor: :crown, duty: :goods, due: 8 }

test "goods are made at the workplace, and delivered in person" {
  var town = town_with_banquet()
  expect play(edit town, "ann", :promise(:crown)) fails :already_promised(:toque, :crown)
  expect play(edit town, "ann", :deliver) fails :nothing_to_deliver
  expect play(edit town, "ann", :work) fails :away_from_work(:toque)

  _ = play(edit town, "ann", :go(:bakery))
  expect play(edit town, "ann", :work) == ["ann (the Baker) baked a banquet for the King."]
  expect play(edit town, "ann", :work) fails :nothing_to_make
  expect play(edit town, "ann", :deliver) fails :elsewhere(:crown, :palace)

  _ = play(edit town, "ann", :go(:palace))
  expect play(edit town, "ann", :deliver)
    == ["ann (the Baker) brought bob (the King) a banquet, as promised."]
  expect not town.promises.open.has(banquet)
}

test "a promise and its goods pass to the next wearer, and are owed even to an empty hat" {
  var town = town_with_banquet()
  for action in [Action.go(:bakery), :work, :go(:market), :doff] {
    _ = play(edit town, "ann", action)
  }

  _ = play(edit town, "bob", :doff)
  expect play(edit town, "ann", :deliver) fails :bareheaded

  for action in [Action.wear(:toque), :go(:palace)] { _ = play(edit town, "cat", action) }
  expect play(edit town, "cat", :deliver)
    == ["cat (the Baker) brought the King (an empty hat) a banquet, as promised."]
}

test "a promise expires at its hour and not before, and whoever has the hat then is blamed" {
  var town = town_with_banquet()
  dress(edit town, "cat", :toque)
  _ = pass_hours(edit town, 7)
  expect town.promises.open.has(banquet)
  expect pass_hours(edit town, 1)
    .has("cat (the Baker) failed to bring bob (the King) a banquet by 4 pm, and earned a grudge.")
  expect not town.promises.open.has(banquet)
}

test "a broken promise earns the hat a grudge, which a delivery mends" {
  var town = town_with_banquet()
  _ = pass_hours(edit town, 8)
  expect town.grudges.between(:crown, :toque)?.cause == :broken_promise

  for action in [Action.promise(:crown), :go(:bakery), :work, :go(:palace), :deliver] {
    expect town.grudges.between(:crown, :toque) is not none
    _ = play(edit town, "ann", action)
  }

  expect town.grudges.between(:crown, :toque) is none
}

test "a new offense or a delivery leaves a hat's other grudges alone" {
  var town = town_with(["ann"])
  mockery: List<Action> = [:chase(:cap), :work, :go(:palace), :wield(:mock, :crown)]
  goosing: List<Action> = [:chase(:straw), :go(:palace), :wield(:goose, :crown)]
  for action in mockery + goosing { _ = play(edit town, "ann", action) }
  (jester, farmer) = ("Resents: the Jester", "Resents: the Farmer")
  before = views.describe(town, "ann", :hat(:crown))
  expect before.contains(jester) and before.contains(farmer)

  for action in [Action.chase(:cap), :deliver] { _ = play(edit town, "ann", action) }
  after = views.describe(town, "ann", :hat(:crown))
  expect after.contains(farmer) and after.count("Resents:") == 1
}

test "an appointment needs the hat on a head, at the right place, at the right bell" {
  var town = town_with(["ann"])
  dress(edit town, "ann", :straw)
  _ = play(edit town, "ann", :go(:tower))
  expect pass_hours(edit town, 3)
    .any(line => line.starts_with("ann (the Farmer) had one hour left"))

  action = each(Action.say("I'm early"), Action.go(:meadow), Action.doff)
  _ = play(edit town, "ann", action)
  _ = pass_hours(edit town, 1)
  expect town.promises.kept.any(it => it.debtor == :straw) == (action is :say(_))
  expect (town.grudges.between(:cone, :straw) is none) == (action is :say(_))
}

test "each dawn brings new jobs and appointments" {
  var town = quiet_town([])
  _ = pass_hours(edit town, 11)
  expect town.promises.open.is_empty()
  _ = pass_hours(edit town, 1)
  expect town.promises.open == agenda.for_day(12)
}

test "a promise that a citizen keeps as the hour ends can be made again after the bell" {
  var town = quiet_town(["ann"])
  _ = town.ann_wields(:order, :toque)
  _ = pass_hours(edit town, 5)
  expect pass_hours(edit town, 1)
    .has("Fenella (the Baker) brought ann (the King) a banquet, as promised.")
  expect play(edit town, "ann", :wield(:order, :toque)) succeeds
}

test "a delivery as the day ends doesn't cost the hat its order at dawn" {
  var town = quiet_town(["ann"])
  job = agenda.for_day(12).first_where(it => it.debtor == :toque) else panic("it has one on day 2")
  _ = pass_hours(edit town, 6)
  _ = town.promises.make(goods_promise(:toque, job.creditor, town.now))
  _ = pass_hours(edit town, 5)
  expect pass_hours(edit town, 1).any(line => line.starts_with("Fenella (the Baker) brought"))
  expect town.promises.open.has(job)
}

test "a citizen can't order again what was delivered in the hour that's ending" {
  var town = quiet_town(["ann"])
  dress(edit town, "ann", :toque)
  for action in [
    Action.go(:palace),
    :promise(:crown),
    :go(:bakery),
    :work,
    :go(:palace),
    :deliver,
  ] {
    _ = play(edit town, "ann", action)
  }

  _ = pass_hours(edit town, 1, Fortune { whim: Whim { schemer: :crown, victim: :toque } })
  expect town.promises.open.is_empty()
}

// ## On the server

// This runs many times, with a crash, a power loss or a bad disk at each write in turn.
test "whatever fails, a promise is saved with its diary entry, and a confirmed one is kept"
    with scenarios {
  with_timeless_server(() => {
    resume = join("ann")
    _ = enter("ann", "chase straw\ngo palace")
    reply = simulate(() => enter("ann", "promise king"))

    after = enter("again", "{resume}\nhat farmer\ndiary")
    is_owed = after.contains("Owes: bring the King a prize turnip by 4 pm.")
    expect after.contains("The private diary of ann")
    expect is_owed == after.contains("I (the Farmer) promised to bring Agnes (the King)")
    expect is_owed or not reply.contains("You (the Farmer) promised")
  })
}
