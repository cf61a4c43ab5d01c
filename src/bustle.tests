// The kit for random play, in a Town or in a Game.
import ./events { Event, Turn }
import ./hats { Hat }
import ./names { Name }
import ./places { Place }
import ./powers
import ./playing { Game }
import ./refusals { Refusal }
import ./town { Action, Fortune, Town, town_with }

// None of these names is part of a word that the game prints.
pub const players: List<Name> = ["quentin", "roxanne", "xavier"]

// Picks an action, and the place where it's likeliest to be allowed.
pub fn random_move(
  town: Town,
  name: Name,
  edit turn: Turn,
  cast: [Name] = players,
) -> (Place, Action) {
  hat = turn.pick(Hat.all)
  own = town.crowd.hat_on(:player(name)) else hat
  there = town.crowd.place_of_hat(hat)
  resented = town.grudges.all.last_where(it => it.holder == own)?.target else hat
  moves: List<(Place, Action)> = [
    (there, :say("I am {name}")),
    (there, :greet(hat)),
    (there, :wear(hat)),
    (there, :chase(hat)),
    (there, :swap(hat)),
    (there, :unswap),
    (there, :borrow(hat)),
    (there, :lend(turn.pick(cast))),
    (there, :promise(hat)),
    (there, :deliver),
    (there, :wield(powers.of(own), hat)),
    (own.home, :work),
    (own.home, :doff),
    (:court, :accuse(resented)),
  ]

  turn.pick(moves)
}

fn try_action(edit town: Town, edit turn: Turn, name: Name, action: Action) {
  (before, event_count) = (copy town, turn.events.size)
  town.act(edit turn, :player(name), action) catch _ {
    expect town == before and turn.events.size == event_count
  }
}

// Either an hour passes, or the player comes, goes or tries something.
pub fn step_town(edit town: Town, name: Name, seed: Int) -> List<Event> {
  var turn = Turn(seed)
  if not town.players().has(name) {
    town.admit(edit turn, name)
  } else if turn.rng.chance(0.2) {
    fortune = Fortune.draw(edit turn)
    town.end_hour(edit turn, fortune)
    town.begin_hour(edit turn, fortune)
  } else if turn.rng.chance(0.02) {
    town.dismiss(edit turn, name)
  } else {
    (place, action) = random_move(town, name, edit turn)
    try_action(edit town, edit turn, name, :go(place))
    try_action(edit town, edit turn, name, action)
  }

  turn.events
}

// Either an hour passes or one of the game's players tries something. Nobody comes or goes. Returns
// whatever was refused.
pub fn step_game(edit game: Game, edit turn: Turn) -> List<Text> {
  var refusals = List<Text>()
  if turn.rng.chance(0.2) {
    game.state.ring_bell([])
    return refusals
  }

  name = turn.pick(game.players())
  (place, move) = random_move(game.state.town, name, edit turn, game.players())
  for action in [Action.go(place), move] {
    game.state.act(game.visits[name], action) catch Refusal(why) { refusals.push(why.message()) }
  }

  refusals
}

// Sends the talker where the reader won't hear them, so that their talk only fills the log.
pub fn send_out_of_earshot(edit game: Game, talker: Name, reader: Name) {
  place = game.state.town.crowd.place_of(:player(reader)).downwind()
  _ = game.enter(talker, "go {place.name}") catch Refusal(_) {}
}
