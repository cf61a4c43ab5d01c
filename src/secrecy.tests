// The same game of random play in two kingdoms, which differ only in something that's meant to be
// hidden. Whoever it's hidden from has to be shown exactly the same in both.
import clock { FakeRandom }
import random
import server/scenarios
import ./bustle { players, send_out_of_earshot, step_game }
import ./calendar
import ./diaries
import ./events { Turn }
import ./hats { Hat }
import ./names { Name }
import ./notices
import ./playing { Game }
import ./serving { enter, join, receive, with_server }
import ./state { alter_secrets }
import ./views { View }

fn Game.is_over(self) -> Bool { @state.town.now >= 3 * calendar.hours_per_day }

// ## The gazette

fn gazettes(cast: [Name], seed: Int) -> List<Text> {
  with Random = FakeRandom { seed: u64(seed) } {
    var game = Game(cast), turn = Turn(seed), editions = List<Text>()
    while not game.is_over() {
      _ = step_game(edit game, edit turn)
      if game.state.press.latest is some(text) { editions.push_unique(text) }
    }

    editions
  }
}

test "the gazette is word for word the same, whoever played each part" {
  seed = each(0..8)
  cast: List<Name> = each(players[2..] + players[..2], ["king", "agnes", "al"])
  editions = gazettes(players, seed)
  expect editions.size == 3 and gazettes(cast, seed) == editions
}

// ## Diaries and goals

// The news since the given notice, and the answer to each command that only reads.
fn Game.shown_to(self, name: Name, first_notice: Int) -> List<Text> {
  visit = @visits[name]
  sights = [View.look, :town, :own_hat] + Hat.all.map(hat => View.hat(hat))
  @notices_since(name, first_notice)
    + sights.map(view => views.describe(@state.town, name, view))
    + List.filled_by(diaries.max_pages, index => @state.diary(visit, index + 1))
    + [@state.goals(visit), @state.press.latest else ""]
}

// Plays a game in which one player's goals and diary keep changing, in a way that `secret` decides.
// `watch` is called after each step, with its refusals and the number of its first notice.
fn play_with_secret(seed: Int, owner: Name, secret: Int, watch: fn(Game, [Text], Int)) -> Game {
  with Random = FakeRandom { seed: u64(seed) } {
    var game = Game(players), turn = Turn(seed), rng = random.new(secret)
    while not game.is_over() {
      if rng.chance(0.05) { alter_secrets(edit game.state, owner, edit rng) }
      first_notice = game.state.next_notice()
      refusals = step_game(edit game, edit turn)
      watch(game, refusals, first_notice)
    }

    game
  }
}

fn screens(seed: Int, owner: Name, secret: Int) -> Map<Name, List<Text>> {
  var shown = Map<Name, List<Text>>()
  _ = play_with_secret(seed, owner, secret, (game, refusals, first_notice) => {
    for name in players {
      shown.get_or_insert(name, []).append(refusals + game.shown_to(name, first_notice))
    }
  })

  shown
}

test "nothing that a player is shown depends on another's diary or goals" {
  seed = each(0..4)
  owner = each(players)
  (one, other) = (screens(seed, owner, secret: 1), screens(seed, owner, secret: 2))
  expect one[owner] != other[owner]
  for name in players.filter(it => it != owner) {
    for index, text in one[name] { expect other[name].get(index) == text }
    expect one[name].size == other[name].size
  }
}

// Returns all that's left for a reader who has read nothing, each time that more has been dropped.
fn backlogs(seed: Int, secret: Int) -> List<List<Text>> {
  var game = play_with_secret(seed, players[0], secret, (_, _, _) => {}), left = List<List<Text>>()
  (reader, talker) = (players[1], players[2])
  send_out_of_earshot(edit game, talker, reader)
  for count in 0..notices.max_kept {
    _ = game.enter(talker, "say Hats!")
    if count % 100 == 0 { left.push(game.notices_since(reader, 0)) }
  }

  left
}

test "a reader who falls behind can't count another's feathers by what's been dropped" {
  seed = each(0..4)
  (one, other) = (backlogs(seed, secret: 1), backlogs(seed, secret: 2))
  expect one.last() is some(last) and last[0].contains("You daydreamed")
  expect one == other
}

test "a player who reads at every step is told each of their secrets once, and in its place" {
  var told = List<Text>()
  game = play_with_secret(each(0..8), players[0], 1, (game, _, first_notice) => {
    told.append(game.notices_since(players[0], first_notice))
  })

  arrivals = players.size
  whole = game.notices_since(players[0], 0)
  expect told == whole[arrivals..]
}

test "a player's reading shows nobody else anything, and naming them gets only your own"
    with scenarios {
  with_server(() => {
    for name in ["ann", "bob"] { _ = join(name) }
    own_goals = enter("bob", "goals")
    _ = enter("ann", "goals\ndiary")
    expect receive("bob") == ""
    expect enter("bob", "goals ann") == own_goals
    expect enter("bob", "diary ann") == "Your diary's pages go from 1, the latest, to 15."
  })
}
