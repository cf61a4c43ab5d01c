import ./citizens { Whim }
import ./hats { Hat }
import ./playing { Game }
import ./promises { Promise }
import ./refusals { Refusal }

// ## Helpers

// These reach what State keeps private, for other modules' tests.

pub fn new_kingdom() -> State { State {} }

pub fn pass_hour(edit state: State, fortune: Fortune) { state.pass_hour(fortune) }

// This also takes away the player's feathers.
pub fn set_goals(edit state: State, name: Name, chosen: [Goal]) {
  state.player_to_edit(name).ambitions = goals.ambitions_of(chosen)
}

pub fn feathers_of(state: State, name: Name) -> Int { state.player(name).ambitions.feathers }

// Puts a hat on a player, wherever it was, without asking anyone.
pub fn dress(edit state: State, name: Name, hat: Hat) { town.dress(edit state.town, name, hat) }

// Gives a player other goals, and adds up to a page to their diary.
pub fn alter_secrets(edit state: State, name: Name, edit rng: random.Rng) {
  state.player_to_edit(name).ambitions = Ambitions(edit rng)
  for _ in 0..rng.below(20) {
    state.diaries.write(name, state.town.now, "Dear diary, {rng.next()}.")
  }
}

// ## Visits

test "a player who comes back just as the bell rings isn't sent home" {
  var game = Game(["ann"])
  (first, abandoned) = (game.visits["ann"], game.state.stays())
  game.resume("ann")

  game.state.ring_bell(abandoned)
  expect game.is_in_town("ann") and game.state.town.players() == ["ann"]
  expect game.state.act(first, :go(:tower)) fails VisitIsOver {}
}

test "a full town turns newcomers away, until someone leaves" {
  var game = Game(["ann"])
  for n in 1..max_in_town { game.join("{Char(u8(97 + n / 26))}{Char(u8(97 + n % 26))}") }
  expect game.join("late") fails :town_full

  _ = game.enter("ann", "quit")
  game.resume("late")
  expect game.is_in_town("late")
}

// ## What may be saved

test "a change that drops a promise isn't saved" {
  var game = Game(["ann"])
  _ = game.enter("ann", "go tavern, wear cap, promise hood")

  var tx = saved_state.fake_tx("", Moment.epoch())
  after = State { ..copy game.state, town: Town() }
  saved_state.run_rules(game.state, after, edit tx)
  expect tx.broken_rule is some(rule) and "{rule}".contains("a promise stays with its hat")
}

test "a day's bells are all saved, though citizens keep promises just before them" {
  var game = Game(["ann"]), tx = saved_state.fake_tx("", Moment.epoch())
  for _ in 0..calendar.hours_per_day {
    before = copy game.state
    game.pass_hours(1)
    saved_state.run_rules(before, game.state, edit tx)
    expect tx.broken_rule is none
  }

  expect game.state.press.latest is some(text) and text.contains(" BRINGS ")
}

// ## Goals and time away

const banquet_goal = "order a banquet as the King"
const buck_goal = "have somebody else keep it"

// Both of the goals that hang on a promise, and one that needs a wind.
const promising_goals: List<Goal> = [:cater_own_banquet(false), :pass_the_buck([]), :catch_a_hat]

test "goals that were achieved are replaced at dawn" {
  var game = Game(["ann"])
  _ = game.enter("ann", "chase cap, go palace, mock king, doff, borrow crown, order banquet")
  _ = game.enter("ann", "go bakery, doff, borrow toque, work, deliver")
  for _ in 0..11 { game.state.ring_bell([]) }
  expect game.enter("ann", "goals").ends_with("You'll think of more at dawn.")
  game.state.ring_bell([])
  expect game.notices_since("ann", 0)
    .any(text => text.starts_with("* You woke with a new secret goal"))
  expect game.enter("ann", "goals").count("  - ") == 3
}

test "a later banquet doesn't stand in for one that was delivered while its orderer was away" {
  var game = Game(["ann", "bob"])
  _ = game.enter("ann", "chase cap, go palace, mock king, doff, borrow crown, order banquet, quit")
  _ = game.enter("bob", "go bakery, borrow toque, work, go palace, deliver")
  game.pass_hours(1)
  _ = game.enter("bob", "promise crown, doff")

  game.resume("ann")
  _ = game.enter("ann", "chase toque, go bakery, work, go palace, deliver")
  expect not game.shown_since("ann", 0).contains(banquet_goal)
  expect game.enter("ann", "goals").contains("Order a banquet as the King")
}

test "a promise that was made before a time away can still be passed on" {
  var game = Game(["ann", "bob"])
  set_goals(edit game.state, "ann", promising_goals)
  _ = game.enter("ann", "chase straw, go palace, promise king, quit")

  game.resume("ann")
  _ = game.enter("bob", "chase straw, go meadow, work, go palace, deliver")
  expect game.shown_since("ann", 0).contains(buck_goal)
}

// Puts the player in the hat first. Returns false if the last command is refused.
fn Game.try_as(edit self, name: Name, hat: Hat, lines: Str) -> Bool {
  dress(edit @state, name, hat)
  var is_done = false
  for line in lines.split_text(", ") {
    is_done = true
    _ = @enter(name, line) catch Refusal(_) { is_done = false }
  }

  is_done
}

fn Game.banquet_owed(self) -> Promise? {
  @state.town.promises.owed_by(:toque)
    .first_where(it => it.creditor == :crown and it.duty is :goods)
}

type Move = order | promise | deliver | quit | sign_in | wait

// Every promise here is for a banquet, so that each has many others to be mistaken for.
test "however players come and go, a feather is earned just by the promise that they began" {
  var rng = random.new(each(0..8)), game = Game(["ann", "bob"])
  players = game.players()
  for name in players { set_goals(edit game.state, name, promising_goals) }

  // Who ordered or promised the banquet that's owed at present.
  var origin: (Name, Move)? = none, feathers = 0
  for _ in 0..1_500 {
    (name, move) = (players[rng.below(players.size)], Move.all[rng.below(Move.all.size)])
    if not game.is_in_town(name) and move is not :sign_in | :wait { continue }

    owed = game.banquet_owed()
    to_king = "go {game.state.town.crowd.place_of_hat(:crown).name}"
    match move {
      :order => if game.try_as(name, :crown, "order banquet") { origin = (name, move) }
      :promise => if game.try_as(name, :toque, "{to_king}, promise king") { origin = (name, move) }
      :deliver => _ = game.try_as(name, :toque, "go bakery, work, {to_king}, deliver")
      :quit => _ = game.enter(name, "quit")
      :sign_in => game.resume(name)
      :wait => for _ in 0..=rng.below(8) {
        game.pass_hours(1)
        if game.banquet_owed() != owed { break }
      }
    }

    var winner: Name? = none
    if owed is not none and game.banquet_owed() != owed and origin.take() is some((owner, how)) {
      baker = game.state.town.crowd.wearer(:toque)
      is_achieved = if how is :order {
        move is :deliver and name == owner
      } else {
        baker is not none and baker != :player(owner)
      }

      if is_achieved and game.is_in_town(owner) { winner = owner }
    }

    for player in players {
      expect feathers_of(game.state, player) == if winner == player { 1 } else { 0 }
    }

    if winner is some(player) {
      set_goals(edit game.state, player, promising_goals)
      feathers += 1
    }
  }

  expect feathers >= 10
}

// ## The screen, the gazette and the diary

// Returns a new kingdom in which Ann has the Jester's cap, and these hours have gone by.
fn jester_after(hours: Int) -> Game {
  var game = Game(["ann"])
  _ = game.enter("ann", "chase cap")
  game.pass_hours(hours)
  game
}

// On day 1 at 7 pm, Ann promises the Baker a joke.
fn evening_promise() -> Game {
  var game = jester_after(11)
  _ = game.enter("ann", "go {game.state.town.crowd.place_of_hat(:toque).name}, promise baker")
  game
}

test "a demand that's made as the day ends is shown before the morning's bell" {
  var game = evening_promise()
  game.pass_hours(1)

  evening = game.shown_at("ann", "day 1, 7 pm")
  expect evening.contains("promised to bring Fenella (the Baker) a new joke by 3 pm tomorrow.")
  expect evening.contains(
    "You promised me a new joke by 3 pm tomorrow, you fool. I remember it well."
  )
  expect game.shown_at("ann", "day 2, 8 am")
    .contains("became bound to meet Fenella (the Baker) at the Market at 2 pm.")
  expect game.enter("ann", "hat").contains("Owes: bring the Baker a new joke by 3 pm.")
}

test "a promise that's made after the gazette opens the next one, as yesterday's news" {
  var game = evening_promise()
  game.pass_hours(12)
  expect game.shown_at("ann", "day 2, 7 pm")
    .contains("evening of day 2 ========\nJESTER PROMISES BAKER A NEW JOKE (7 pm yesterday)\n")
}

test "a deadline in the diary is worded for the day of its heading" {
  var game = evening_promise()
  game.pass_hours(12)

  promised = "I (the Jester) promised to bring Fenella (the Baker) a new joke by 3 pm"
  expect game.written_at("ann", "day 2, 7 pm")
    .contains("\"JESTER PROMISES BAKER A NEW JOKE\"? Really: {promised}.")
  expect game.written_at("ann", "day 1, 7 pm").ends_with("{promised} tomorrow.")
}

test "an order that's given as the day ends falls due when it said" {
  var game = jester_after(11)
  game.pass_hours(1, Fortune { whim: Whim { schemer: :crown, victim: :cap } })
  game.pass_hours(11)

  expect game.shown_at("ann", "day 1, 7 pm")
    .contains("became bound to bring Agnes (the King) a new joke by 3 pm tomorrow.")
  expect game.shown_at("ann", "day 2, 3 pm")
    .starts_with("* You (the Jester) failed to bring Agnes (the King) a new joke by 3 pm,")
  expect game.shown_at("ann", "day 2, 7 pm").contains("KING ORDERS A NEW JOKE (7 pm yesterday)")
}

test "a citizen's pinch has the same hour on the screen, in the diary and in the gazette" {
  var game = jester_after(3)
  game.pass_hours(1, Fortune { whim: Whim { schemer: :hood, victim: :cap } })
  expect game.shown_at("ann", "day 1, 11 am").contains("Godfrey (the Thief) jostled you")
  expect game.written_at("ann", "day 1, 11 am").contains("Godfrey (the Thief) jostled me")

  game.pass_hours(7)
  expect game.shown_at("ann", "day 1, 7 pm").contains("THIEF JOSTLES JESTER (11 am)")
}

test "a feather for a citizen's deed has that deed's hour" {
  var game = jester_after(3)
  set_goals(edit game.state, "ann", [:hat_trick(0, [])])
  _ = game.enter("ann", "chase straw, chase cap, doff, go bakery, borrow bonnet")

  game.pass_hours(1, Fortune { whim: Whim { schemer: :hood, victim: :bonnet } })
  expect game.written_at("ann", "day 1, 11 am").contains("having set out to get into four")
  expect game.shown_at("ann", "day 1, 11 am").contains("Your secret goal was to get into four")
}

test "a gust at the evening's bell is in that evening's gazette, and no other" {
  var game = jester_after(10)
  game.pass_hours(1, Fortune { gust: :cap })
  game.pass_hours(12)

  (news, gazette) = game.shown_at("ann", "day 1, 7 pm").cut_text("THE BRIMSTEAD GAZETTE")
  expect news.contains("A gust took the jingling cap off you")
  expect gazette is some(text) and text.contains("JESTER TAKES TO THE AIR (7 pm)\n")
  expect game.state.press.latest is some(next) and not next.contains("JESTER TAKES TO THE AIR")
}

test "a player who misses the dawn by falling behind is still shown its bell line" {
  var game = jester_after(11)
  seen = game.state.next_notice()
  game.pass_hours(1)
  for _ in 0..4_000 { _ = game.enter("ann", "say Hats!") }

  expect game.notices_since("ann", seen)[..3] == [
    "* You daydreamed, and missed a few things.",
    "-- The bell rings: day 2, 8 am --",
    "You (the Jester) said: Hats!",
  ]
}
