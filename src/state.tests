import ./hats { Hat }
import ./playing { Game }

// ## Helpers

// These reach what State keeps private, for other modules' tests.

pub fn new_kingdom() -> State { State {} }

pub fn pass_hour(edit state: State, fortune: Fortune) { state.pass_hour(fortune) }

// This also takes away the player's feathers.
pub fn set_goals(edit state: State, name: Name, chosen: [Goal]) {
  state.player_to_edit(name).ambitions = goals.ambitions_of(chosen)
}

pub fn feathers_of(state: State, name: Name) -> Int { state.player(name).ambitions.feathers }

// Puts a hat on a player, wherever it was, without asking anyone.
pub fn dress(edit state: State, name: Name, hat: Hat) { town.dress(edit state.town, name, hat) }

// Gives a player other goals, and adds up to a page to their diary.
pub fn alter_secrets(edit state: State, name: Name, edit rng: random.Rng) {
  state.player_to_edit(name).ambitions = Ambitions(edit rng)
  for _ in 0..rng.below(20) {
    state.diaries.write(name, state.town.now, "Dear diary, {rng.next()}.")
  }
}

// ## Visits

test "a player who comes back just as the bell rings isn't sent home" {
  var game = Game(["ann"])
  (first, abandoned) = (game.visits["ann"], game.state.stays())
  game.resume("ann")

  game.state.ring_bell(abandoned)
  expect game.is_in_town("ann") and game.state.town.players() == ["ann"]
  expect game.state.act(first, :go(:tower)) fails VisitIsOver {}
}

test "a full town turns newcomers away, until someone leaves" {
  var game = Game(["ann"])
  for n in 1..max_in_town { game.join("{Char(u8(97 + n / 26))}{Char(u8(97 + n % 26))}") }
  expect game.join("late") fails :town_full

  _ = game.enter("ann", "quit")
  game.resume("late")
  expect game.is_in_town("late")
}

// ## What may be saved

test "a change that drops a promise isn't saved" {
  var game = Game(["ann"])
  _ = game.enter("ann", "go tavern, wear cap, promise hood")

  var tx = saved_state.fake_tx("", Moment.epoch())
  after = State { ..copy game.state, town: Town() }
  saved_state.run_rules(game.state, after, edit tx)
  expect tx.broken_rule is some(rule) and "{rule}".contains("a promise stays with its hat")
}

test "a day's bells are all saved, though citizens keep promises just before them" {
  var game = Game(["ann"]), tx = saved_state.fake_tx("", Moment.epoch())
  for _ in 0..calendar.hours_per_day {
    before = copy game.state
    game.pass_hours(1)
    saved_state.run_rules(before, game.state, edit tx)
    expect tx.broken_rule is none
  }

  expect game.state.press.latest is some(text) and text.contains(" BRINGS ")
}
