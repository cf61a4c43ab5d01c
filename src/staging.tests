// Helpers for the tests that play in a Town.
import ./events { Turn }
import ./hats { Hat }
import ./names { Name }
import ./narration { Voice }
import ./town { Action, Fortune, Town }

fn told(turn: Turn) -> List<Text> {
  turn.events.map(event => Voice.onlooker.tell(event, event.time))
}

pub fn town_with(players: [Name]) -> Town {
  var town = Town(), turn = Turn(0)
  for name in players { town.admit(edit turn, name) }
  town
}

// Returns what an onlooker would be told.
pub fn play(edit town: Town, name: Name, action: Action, seed: Int = 0) -> List<Text> {
  var turn = Turn(seed)
  town.act(edit turn, :player(name), action)
  told(turn)
}

// By default, there are no gusts and no whims.
pub fn pass_hours(edit town: Town, count: Int, fortune: Fortune = Fortune {}) -> List<Text> {
  var turn = Turn(0)
  for _ in 0..count {
    town.end_hour(edit turn, fortune)
    town.begin_hour(edit turn, fortune)
  }

  told(turn)
}

pub fn go_to(edit town: Town, name: Name, hat: Hat) {
  place = town.crowd.place_of_hat(hat)
  if town.crowd.place_of(:player(name)) != place { _ = play(edit town, name, :go(place)) }
}
