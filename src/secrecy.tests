// The same game of random play in two kingdoms, which differ only in something that's meant to be
// hidden. Whoever it's hidden from has to be shown exactly the same in both.
import clock { FakeRandom }
import random
import ./bustle { random_move }
import ./calendar
import ./diaries
import ./events { Turn }
import ./hats { Hat }
import ./names { Name }
import ./notices
import ./refusals { Refusal }
import ./state { alter_secrets, new_kingdom, State, Visit }
import ./town { Action }
import ./views { View }

const players: List<Name> = ["quentin", "roxanne", "xavier"]

data Game { state: State, visits: List<Visit>, turn: Turn }

fn Game.new(cast: [Name], seed: Int) -> Game {
  var state = new_kingdom()
  visits = cast.map(name => state.begin_visit(state.register(name, "key")).0)
  Game { state, visits, turn: Turn(seed) }
}

fn Game.is_over(self) -> Bool { @state.town.now >= 3 * calendar.hours_per_day }

// Either an hour passes or a player tries something. Returns whatever was refused.
fn Game.step(edit self) -> List<Text> {
  var refusals = List<Text>()
  if @turn.rng.chance(0.2) {
    @state.ring_bell([])
    return refusals
  }

  visit = @turn.pick(@visits)
  (place, move) = random_move(@state.town, visit.name, edit @turn)
  for action in [Action.go(place), @recast(move)] {
    @state.act(visit, action) catch Refusal(why) { refusals.push(why.message()) }
  }

  refusals
}

// Has a random move name this game's players.
fn Game.recast(self, action: Action) -> Action {
  if action is :lend(name) {
    :lend(@visits[players.find(name) else panic("not a player")].name)
  } else {
    action
  }
}

// ## The gazette

fn gazettes(cast: [Name], seed: Int) -> List<Text> {
  with Random = FakeRandom { seed: u64(seed) } {
    var game = Game(cast, seed), editions = List<Text>()
    while not game.is_over() {
      _ = game.step()
      if game.state.press.latest is some(text) { editions.push_unique(text) }
    }

    editions
  }
}

test "the gazette is word for word the same, whoever played each part" {
  seed = each(0..8)
  cast: List<Name> = each(["xavier", "quentin", "roxanne"], ["king", "agnes", "al"])
  editions = gazettes(players, seed)
  expect editions.size == 3 and gazettes(cast, seed) == editions
}

// ## Diaries and goals

// The news since the given notice, and the answer to each command that only reads.
fn Game.shown_to(self, visit: Visit, first_notice: Int) -> List<Text> {
  sights = [View.look, :town, :own_hat] + Hat.all.map(hat => View.hat(hat))
  @state.notices_since(visit, first_notice)
    + sights.map(view => views.describe(@state.town, visit.name, view))
    + List.filled_by(diaries.max_pages, index => @state.diary(visit, index + 1))
    + [@state.goals(visit), @state.press.latest else ""]
}

// Plays a game in which one player's goals and diary keep changing, in a way that `secret` decides.
// `watch` is called after each step, with its refusals and the number of its first notice.
fn play_with_secret(seed: Int, owner: Name, secret: Int, watch: fn(Game, [Text], Int)) -> Game {
  with Random = FakeRandom { seed: u64(seed) } {
    var game = Game(players, seed), rng = random.new(secret)
    while not game.is_over() {
      if rng.chance(0.05) { alter_secrets(edit game.state, owner, edit rng) }
      first_notice = game.state.next_notice()
      refusals = game.step()
      watch(game, refusals, first_notice)
    }

    game
  }
}

fn screens(seed: Int, owner: Name, secret: Int) -> Map<Name, List<Text>> {
  var shown = Map<Name, List<Text>>()
  _ = play_with_secret(seed, owner, secret, (game, refusals, first_notice) => {
    for visit in game.visits {
      shown.get_or_insert(visit.name, []).append(refusals + game.shown_to(visit, first_notice))
    }
  })

  shown
}

test "nothing that a player is shown depends on another's diary or goals" {
  seed = each(0..4)
  owner = each(players)
  (one, other) = (screens(seed, owner, secret: 1), screens(seed, owner, secret: 2))
  expect one[owner] != other[owner]
  for name in players.filter(it => it != owner) {
    for index, text in one[name] { expect other[name].get(index) == text }
    expect one[name].size == other[name].size
  }
}

// Returns all that's left for a reader who has read nothing, each time that more has been dropped.
fn backlogs(seed: Int, secret: Int) -> List<List<Text>> {
  var game = play_with_secret(seed, "quentin", secret, (_, _, _) => {}), left = List<List<Text>>()
  (reader, talker) = (game.visits[1], game.visits[2])
  place = game.state.town.crowd.place_of(:player(reader.name))
  game.state.act(talker, :go(place.downwind())) catch Refusal(_) {}
  for count in 0..notices.max_kept {
    game.state.act(talker, :say("Hats!"))
    if count % 100 == 0 { left.push(game.state.notices_since(reader, 0)) }
  }

  left
}

test "a reader who falls behind can't count another's feathers by what's been dropped" {
  seed = each(0..4)
  (one, other) = (backlogs(seed, secret: 1), backlogs(seed, secret: 2))
  expect one.last() is some(last) and last[0].contains("You daydreamed")
  expect one == other
}

test "a player who reads at every step is told each of their secrets once, and in its place" {
  var told = List<Text>()
  game = play_with_secret(each(0..8), "quentin", 1, (game, _, first_notice) => {
    told.append(game.state.notices_since(game.visits[0], first_notice))
  })

  arrivals = players.size
  whole = game.state.notices_since(game.visits[0], 0)
  expect told == whole[arrivals..]
}
