// Windblown hats, and the blessing that keeps a hat from the wind.
import random
import server/scenarios
import ./bustle { players, step_town }
import ./playing { Game }
import ./serving { enter, join, receive, with_calm_server }

test "a windblown hat tumbles along the road, and comes to rest" {
  var town = Town()
  town.gust(:straw)
  expect town.crowd.spot(:straw) == :tumbling(:tavern, 3)
  expect pass_hours(edit town, 3).has("The straw hat rolled in, wobbled, and lay still.")
  expect town.crowd.spot(:straw) == :lying(:palace)
}

test "a windblown hat lands on a bare head in its path" {
  var town = quiet_town(["ann"])
  town.gust(:straw)
  _ = pass_hours(edit town, 1)
  expect town.crowd.hat_on(ann) == :straw
}

test "a windblown hat can't just be put on, but three tries always catch it" (seed: u16) {
  var town = quiet_town(["ann"])
  town.gust(:crown)
  go_to(edit town, "ann", :crown)
  expect play(edit town, "ann", :wear(:crown)) fails :is_tumbling(:crown)
  expect play(edit town, "ann", :chase(:wig)) fails :is_worn(:wig)

  for attempt in 0..3 {
    if town.crowd.hat_on(ann) is none { _ = play(edit town, "ann", :chase(:crown), seed + attempt) }
  }

  expect town.crowd.hat_on(ann) == :crown
}

test "no gust is conjured after a tumbling hat, and trying doesn't spend the power" {
  var game = Game.with_goals([])
  _ = game.enter("ann", "chase cap, go tower, mock wizard, doff, borrow cone")
  game.pass_hours(1, Fortune { gust: :mitre })
  expect game.refusal("ann", "conjure mitre") == "It won't hold still. (chase mitre)"
  expect game.enter("ann", "conjure cap").contains("and bowled it to the Meadow!")
}

// ## Blessings

test "wind and thieves can take any hat that isn't blessed" {
  var town = quiet_town(["ann"])
  power = each(Power.conjure, Power.pinch)
  _ = town.ann_wields(:bless, :crown)
  town.gust(:crown)
  expect town.ann_wields(power, :crown) fails :is_blessed(:crown)
  expect town.crowd.wearer(:crown) == :citizen(:agnes)

  _ = town.ann_wields(power, :wig)
  expect town.crowd.wearer(:wig) == if power is :pinch { some(ann) } else { none }
  expect town.grudges.between(:wig, power.hat()) is not none
}

test "a citizen doesn't bless a tumbling hat, but does one that's worn or lying" {
  var town = quiet_town([])
  victim = each(Hat.crown, Hat.straw)
  is_tumbling = each(true, false)
  if is_tumbling { town.gust(victim) }

  var turn = Turn(0)
  town.end_hour(edit turn, Fortune { whim: Whim { schemer: :mitre, victim } })
  expect town.marks.has(victim, :blessed) != is_tumbling
  expect town.marks.has(:mitre, :resting) != is_tumbling
}

test "a tumbling hat is the last reason for refusing a blessing" {
  var town = quiet_town(["ann"])
  dress(edit town, "ann", :mitre)
  town.gust(:straw)
  expect play(edit town, "ann", :wield(:bless, :straw)) fails :elsewhere(:straw, :tavern)
  expect town.ann_wields(:bless, :straw) fails :is_tumbling(:straw)
  _ = town.ann_wields(:bless, :cap)
  expect town.ann_wields(:bless, :straw) fails :is_resting
}

test "a tumbling hat can't be blessed, and trying doesn't spend the power" with scenarios {
  with_calm_server(() => {
    for name in ["ann", "bob"] { _ = join(name) }
    _ = enter("ann", "chase cap\ngo tower\nmock wizard\ndoff\nborrow cone")
    _ = enter("bob", "go tavern\nborrow hood\ngo chapel\npinch mitre")
    expect enter("ann", "conjure crown").contains("bowled it to the Chapel")
    _ = receive("bob")

    expect enter("bob", "bless crown") == "It won't hold still. (chase crown)"
    expect not enter("bob", "hat crown").contains("blessed")
    expect enter("bob", "bless mitre\nhat").contains("Until 11 am: blessed")
  })
}

test "the wind never moves a hat while its blessing lasts" {
  var rng = random.new(each(0..8)), town = town_with(players), ends = Map<Hat, Int>()
  for _ in 0..2_000 {
    for event in step_town(edit town, players[rng.below(players.size)], rng.below(1 << 62)) {
      match event.deed {
        :wielded(:bless, hat) => ends[hat] = event.time + 3
        :blew_away(hat, _)
          | :tumbled_in(hat)
          | :came_to_rest(hat)
          | :was_landed_on(hat)
          | :missed(hat, _) => if ends.get(hat) is some(end) { expect end <= event.time }
        else => {}
      }
    }
  }

  expect ends.size >= 5
}
