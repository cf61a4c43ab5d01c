// The same game of random play in two kingdoms, which differ only in something that's meant to be
// hidden. Whoever it's hidden from has to be shown exactly the same in both.
import clock { FakeRandom }
import ./bustle { random_move }
import ./calendar
import ./events { Turn }
import ./names { Name }
import ./refusals { Refusal }
import ./state { new_kingdom, State, Visit }
import ./town { Action }

const players: List<Name> = ["quentin", "roxanne", "xavier"]

data Game { state: State, visits: List<Visit>, turn: Turn }

fn Game.new(cast: [Name], seed: Int) -> Game {
  var state = new_kingdom()
  visits = cast.map(name => state.begin_visit(state.register(name, "key")).0)
  Game { state, visits, turn: Turn(seed) }
}

fn Game.is_over(self) -> Bool { @state.town.now >= 3 * calendar.hours_per_day }

// Either an hour passes or a player tries something.
fn Game.step(edit self) {
  if @turn.rng.chance(0.2) { return @state.ring_bell([]) }
  visit = @turn.pick(@visits)
  (place, move) = random_move(@state.town, visit.name, edit @turn)
  for action in [Action.go(place), @recast(move)] {
    @state.act(visit, action) catch Refusal(_) {}
  }
}

// Has a random move name this game's players.
fn Game.recast(self, action: Action) -> Action {
  if action is :lend(name) {
    :lend(@visits[players.find(name) else panic("not a player")].name)
  } else {
    action
  }
}

// ## The gazette

fn gazettes(cast: [Name], seed: Int) -> List<Text> {
  with Random = FakeRandom { seed: u64(seed) } {
    var game = Game(cast, seed), editions = List<Text>()
    while not game.is_over() {
      game.step()
      if game.state.press.latest is some(text) { editions.push_unique(text) }
    }

    editions
  }
}

test "the gazette is word for word the same, whoever played each part" {
  seed = each(0..8)
  cast: List<Name> = each(["xavier", "quentin", "roxanne"], ["king", "agnes", "al"])
  editions = gazettes(players, seed)
  expect editions.size == 3 and gazettes(cast, seed) == editions
}
