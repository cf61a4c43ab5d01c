// Everything that's saved, and the rules that each change to it has to follow.
import random
import sha256
import server/saved_state
import server/store
import ./calendar
import ./diaries { Diaries, Page }
import ./events { Turn }
import ./goals { Ambitions, Goal }
import ./names { Name }
import ./notices { Notices }
import ./press { Press }
import ./town { Action, Fortune, Town }

const max_players = 10_000
const max_in_town = 200

// Only the hash of a player's key is saved. `visit` goes up whenever a visit begins or ends.
data Player { key_hash: [u8; 32], ambitions: Ambitions, visit: Int = 0 }

pub type State {
  pub readonly town: Town = Town(),
  players: store.Table<Name, Player> = store.Table(max_rows: max_players),
  pub readonly press: Press = Press(),
  diaries: Diaries = Diaries(),
  notices: Notices = Notices(),
  pub readonly openings: Int = 0,  // how many times a player has entered an empty town
}

pub State is store.Tables

pub const database = saved_state.Database<State>.new()

pub State is saved_state.Stored {
  fn rules(before: State, after: State, edit tx: saved_state.Tx) {
    keys_are_fixed = after.players.all_changes(
      before.players,
      (_, was, now) => was is none or was?.key_hash == now?.key_hash,
    )
    tx.guard_rule("a name always belongs to the same key", keys_are_fixed)

    promises_stay =
      after.town.promises.follow_from(before.town.promises, before.town.now, after.town.now)
    tx.guard_rule("a promise stays with its hat until it's fulfilled or expires", promises_stay)
  }
}

// ## Signing in

// Proof that a connection speaks for a player. Only joining or showing the right key makes one.
pub type Pass { pub readonly name: Name }

pub table Turnaway | message: Str {
  name_taken       | "That name is taken. If it's yours, type: resume NAME KEY"
  register_full    | "The kingdom's register has no room for another name."
  town_full        | "The town is full to the brim. Try again soon."
}

pub fn State.register(edit self, name: Name, key: Str) -> Pass {
  claim if succeeds { result.name == name and (old self).players.row(name) is none }

  if @players.has(name) { fail Turnaway.name_taken }
  if @players.size() >= max_players { fail Turnaway.register_full }
  var rng = random.new(fresh_seed())
  @players.insert(name, Player { key_hash: sha256.sha256(key), ambitions: Ambitions(edit rng) })
  Pass { name }
}

pub fn State.check_key(self, name: Name, key: Str) -> Pass? {
  claim (result is not none) == (@players.row(name)?.key_hash == sha256.sha256(key))
  claim if result is some(pass) { pass.name == name }

  player = try @players.get(name)
  if sha256.constant_time_eq(sha256.sha256(key), player.key_hash) { Pass { name } } else { none }
}

// ## Visits

// One connection's stay in town. It's over once the player leaves or signs in somewhere else.
pub type Visit { pub readonly name: Name, number: Int }

pub data VisitIsOver {}

// Also returns the number of the visit's first notice.
pub fn State.begin_visit(edit self, pass: Pass) -> (Visit, Int) {
  claim if succeeds { result.0.name == pass.name }

  name = pass.name
  if not @town.crowd.has(:player(name)) {
    if @town.players().size >= max_in_town { fail Turnaway.town_full }
    if @town.players().is_empty() { @openings += 1 }
    @player_to_edit(name).ambitions.come_back(@town.promises.open, @town.trials.pending)
  }

  @take_turn(none, (town, turn) => town.admit(edit turn, name))
  @player_to_edit(name).visit += 1
  (Visit { name, number: @player(name).visit }, @notices.next_number())
}

pub fn State.is_current(self, visit: Visit) -> Bool { @player(visit.name).visit == visit.number }

pub fn State.end_visit(edit self, visit: Visit) {
  if @is_current(visit) { @send_home(visit.name) }
}

fn State.send_home(edit self, name: Name) {
  @take_turn(none, (town, turn) => town.dismiss(edit turn, name))
  @player_to_edit(name).ambitions.leave(@town.promises.open)
  @player_to_edit(name).visit += 1
}

pub fn State.act(edit self, visit: Visit, action: Action) {
  if not @is_current(visit) { fail VisitIsOver {} }
  @take_turn(visit.name, (town, turn) => town.act(edit turn, :player(visit.name), action))
}

pub fn State.diary(self, visit: Visit, page: Page) -> Text {
  claim result == @diaries.read(visit.name, page)

  @diaries.read(visit.name, page)
}

pub fn State.goals(self, visit: Visit) -> Text {
  claim @players.row(visit.name) is some(player) and result == player.ambitions.describe()

  @player(visit.name).ambitions.describe()
}

pub fn State.next_notice(self) -> Int { @notices.next_number() }

pub fn State.notices_since(self, visit: Visit, first: Int) -> List<Text> {
  @notices.since(first, visit.name)
}

// ## Time

// Names a visit, but doesn't let its holder act or read for the player.
pub data Stay { name: Name, visit: Int }

pub fn State.stays(self) -> List<Stay> {
  @town.players().map(name => Stay { name, visit: @player(name).visit })
}

// Ends the abandoned stays, except for players who have come back since. Then an hour passes, if
// anyone is left to see it.
pub fn State.ring_bell(edit self, abandoned: [Stay]) {
  for stay in abandoned {
    if @player(stay.name).visit == stay.visit { @send_home(stay.name) }
  }

  if @town.players().is_empty() { return }
  var turn = Turn(fresh_seed())
  @pass_hour(Fortune.draw(edit turn))
}

// Players date what they read by the bell line above it, so that comes between the two hours.
fn State.pass_hour(edit self, fortune: Fortune) {
  @take_turn(none, (town, turn) => town.end_hour(edit turn, fortune))
  @notices.ring_bell(@town.players(), @town.now + 1)
  @take_turn(none, (town, turn) => town.begin_hour(edit turn, fortune))

  if calendar.is_dawn(@town.now) { @dream_up_goals() }
  if calendar.is_evening(@town.now) {
    @publish_gazette()
    for name in @town.players() {
      hat = @town.crowd.hat_on(:player(name)) else continue
      @pursue_goals(name, ambitions => ambitions.end_day(hat))
    }
  }
}

fn State.publish_gazette(edit self) {
  (text, sources) = @press.publish(@town.now)
  @notices.post(@town.players(), "{text}\n(Your `diary` has what really happened.)")
  for name in @town.players() { @diaries.correct_gazette(name, @town.now, sources) }
}

// ## Goals

fn State.dream_up_goals(edit self) {
  for name in @town.players() {
    // Each has their own luck, or what one dreams up would depend on the goals of the last.
    var rng = random.new(fresh_seed())
    for goal in @player_to_edit(name).ambitions.top_up(edit rng) {
      @notices.confide(name, "* You woke with a new secret goal: {goal.describe()}.")
    }
  }
}

// `step` returns the goals that it achieves.
fn State.pursue_goals(edit self, name: Name, step: fn(edit Ambitions) -> List<Goal>) {
  // A row that's edited is saved again, and most events are nothing to most players.
  before = @player(name).ambitions
  var ambitions = copy before
  achieved = step(edit ambitions)
  if ambitions == before { return }

  @player_to_edit(name).ambitions = ambitions
  for goal in achieved {
    @notices.confide(name, "*** A feather for you! Your secret goal was to {goal.describe()}.")
    @diaries.write(name, @town.now, "I earned a feather, having set out to {goal.describe()}.")
  }
}

// ## Helpers

fn fresh_seed() -> Int { Random.below(1 << 62) }

fn State.player(self, name: Name) -> Player {
  @players.get(name) else panic("a player is never removed")
}

fn State.player_to_edit(edit self, name: Name) -> edit Player {
  edit player = @players.get_to_edit(name) else panic("a player is never removed")
  player
}

// Every change to the town goes through here, so that players hear of it.
fn State.take_turn<E>(edit self, commander: Name?, change: fn(edit Town, edit Turn) fails E) {
  var turn = Turn(fresh_seed())
  change(edit @town, edit turn)
  for event in turn.events {
    @notices.announce(event, commander)
    @press.note(event)
    @diaries.note(event)
  }

  for name in @town.players() {
    @pursue_goals(name, ambitions => turn.events.flat_map(event => ambitions.observe(name, event)))
  }
}
