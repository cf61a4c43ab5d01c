// The kit for tests that set up a Town by hand, and read what an onlooker would be told. The tests
// of the town's parts can use all of it, and other tests what's `pub`.
import ./narration { Voice }

const ann = Head.player("ann")

// ## Setting the scene

pub fn town_with(visitors: [Name]) -> Town {
  var town = Town(), turn = Turn(0)
  for name in visitors { town.admit(edit turn, name) }
  town
}

// A town where nobody owes anything yet.
fn quiet_town(visitors: [Name]) -> Town {
  var town = town_with(visitors)
  town.promises = Promises()
  town
}

// Puts a hat on a player, wherever it was, without asking anyone.
pub fn dress(edit town: Town, name: Name, hat: Hat) {
  go_to(edit town, name, hat)
  town.crowd.put_on(:player(name), hat)
}

fn Town.gust(edit self, hat: Hat) {
  var turn = Turn(0)
  @blow_away(edit turn, hat)
}

// ## Playing

fn told(turn: Turn) -> List<Text> {
  turn.events.map(event => Voice.onlooker.tell(event, event.time))
}

// Returns what an onlooker would be told.
fn play(edit town: Town, name: Name, action: Action, seed: Int = 0) -> List<Text> {
  var turn = Turn(seed)
  town.act(edit turn, :player(name), action)
  told(turn)
}

// By default, there are no gusts and no whims.
fn pass_hours(edit town: Town, count: Int, fortune: Fortune = Fortune {}) -> List<Text> {
  var turn = Turn(0)
  for _ in 0..count {
    town.end_hour(edit turn, fortune)
    town.begin_hour(edit turn, fortune)
  }

  told(turn)
}

fn go_to(edit town: Town, name: Name, hat: Hat) {
  place = town.crowd.place_of_hat(hat)
  if town.crowd.place_of(:player(name)) != place { _ = play(edit town, name, :go(place)) }
}

// Puts Ann in the power's hat, takes her to the target, and uses it.
fn Town.ann_wields(edit self, power: Power, target: Hat) -> List<Text> {
  dress(edit self, "ann", power.hat())
  go_to(edit self, "ann", target)
  play(edit self, "ann", :wield(power, target))
}
