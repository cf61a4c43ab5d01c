import ./citizens { Whim }
import ./commands
import ./hats { Hat }
import ./promises { Promise }
import ./refusals { Refusal }
import ./views

// This is for other modules' tests, which can't build a State.
pub fn new_kingdom() -> State { State {} }

// This lets them choose an hour's luck.
pub fn pass_hour(edit state: State, fortune: Fortune) { state.pass_hour(fortune) }

pub fn set_goals(edit state: State, name: Name, chosen: [Goal]) {
  state.player_to_edit(name).ambitions = goals.ambitions_of(chosen)
}

// Gives a player other goals, and adds up to a page to their diary.
pub fn alter_secrets(edit state: State, name: Name, edit rng: random.Rng) {
  state.player_to_edit(name).ambitions = Ambitions(edit rng)
  for _ in 0..rng.below(20) {
    state.diaries.write(name, state.town.now, "Dear diary, {rng.next()}.")
  }
}

fn State.sign_up(edit self, name: Name) -> Visit { @begin_visit(@register(name, "{name}'s key")).0 }

test "a player who comes back just as the bell rings isn't sent home" {
  var state = State {}
  first = state.sign_up("ann")
  abandoned = state.stays()
  (second, _) = state.begin_visit(state.check_key("ann", "ann's key") else panic("it's her key"))

  state.ring_bell(abandoned)
  expect state.is_current(second) and state.town.players() == ["ann"]
  expect state.act(first, :go(:tower)) fails VisitIsOver {}
}

test "a full town turns newcomers away, until someone leaves" {
  var state = State {}
  first = state.sign_up("ann")
  for n in 1..max_in_town {
    _ = state.sign_up("{Char(u8(97 + n / 26))}{Char(u8(97 + n % 26))}")
  }

  late = state.register("late", "key")
  expect state.begin_visit(late) fails :town_full

  state.end_visit(first)
  expect state.is_current(state.begin_visit(late).0)
}

test "a change that drops a promise isn't saved" {
  var before = State {}
  ann = before.sign_up("ann")
  for action in [Action.go(:tavern), :wear(:cap), :promise(:hood)] { before.act(ann, action) }

  var tx = saved_state.fake_tx("", Moment.epoch())
  after = State { ..copy before, town: Town() }
  saved_state.run_rules(before, after, edit tx)
  expect tx.broken_rule is some(rule) and "{rule}".contains("a promise stays with its hat")
}

test "a day's bells are all saved, though citizens keep promises just before them" {
  var state = State {}, tx = saved_state.fake_tx("", Moment.epoch())
  _ = state.sign_up("ann")
  for _ in 0..calendar.hours_per_day {
    before = copy state
    state.pass_calm_hours(1)
    saved_state.run_rules(before, state, edit tx)
    expect tx.broken_rule is none
  }

  expect state.press.latest is some(text) and text.contains(" BRINGS ")
}

test "goals that were achieved are replaced at dawn" {
  var state = State {}
  ann = state.sign_up("ann")
  banquet: List<Action> = [
    :chase(:cap),
    :go(:palace),
    :wield(:mock, :crown),
    :doff,
    :borrow(:crown),
    :wield(:order, :toque),
    :go(:bakery),
    :doff,
    :borrow(:toque),
    :work,
    :deliver,
  ]

  for action in banquet { state.act(ann, action) }
  for _ in 0..11 { state.ring_bell([]) }
  expect state.goals(ann).ends_with("You'll think of more at dawn.")
  state.ring_bell([])
  expect state.notices_since(ann, 0)
    .any(text => text.starts_with("* You woke with a new secret goal"))
  expect state.goals(ann).count("  - ") == 3
}

// ## Goals and time away

const banquet_goal = "order a banquet as the King"
const buck_goal = "have somebody else keep it"

fn State.resume(edit self, name: Name) -> Visit { @begin_visit(Pass { name }).0 }

// Carries out commands that are separated by commas.
fn State.enter(edit self, visit: Visit, lines: Str) {
  for line in lines.split_text(", ") {
    :act(action) = commands.parse(line) else panic("{line} isn't an action")
    @act(visit, action)
  }
}

// Gives a player no feathers, both of the goals that hang on a promise, and one that needs a wind.
fn State.reset_goals(edit self, name: Name) {
  var rng = random.new(0), ambitions = Ambitions(edit rng)
  while not [buck_goal, "windblown"].all(words => ambitions.describe().contains(words)) {
    ambitions = Ambitions(edit rng)
  }

  @player_to_edit(name).ambitions = ambitions
}

test "a later banquet doesn't stand in for one that was delivered while its orderer was away" {
  var state = State {}
  (ann, bob) = (state.sign_up("ann"), state.sign_up("bob"))
  state.enter(ann, "chase cap, go palace, mock king, doff, borrow crown, order banquet")
  state.end_visit(ann)
  state.enter(bob, "go bakery, borrow toque, work, go palace, deliver")
  state.pass_calm_hours(1)
  state.enter(bob, "promise crown, doff")

  again = state.resume("ann")
  state.enter(again, "chase toque, go bakery, work, go palace, deliver")
  expect not state.notices_since(again, 0).any(text => text.contains(banquet_goal))
  expect state.goals(again).contains("Order a banquet as the King")
}

test "a promise that was made before a time away can still be passed on" {
  var state = State {}
  (ann, bob) = (state.sign_up("ann"), state.sign_up("bob"))
  state.reset_goals("ann")
  state.enter(ann, "chase straw, go palace, promise king")
  state.end_visit(ann)

  again = state.resume("ann")
  state.enter(bob, "chase straw, go meadow, work, go palace, deliver")
  expect state.notices_since(again, 0).any(text => text.contains(buck_goal))
}

// Puts the player in the hat first. Returns false if the last command is refused.
fn State.try_as(edit self, visit: Visit, hat: Hat, actions: [Action]) -> Bool {
  town.dress(edit @town, visit.name, hat)
  var is_done = false
  for action in actions {
    is_done = true
    @act(visit, action) catch Refusal(_) { is_done = false }
  }

  is_done
}

fn State.banquet_owed(self) -> Promise? {
  @town.promises.owed_by(:toque).first_where(it => it.creditor == :crown and it.duty is :goods)
}

type Move = order | promise | deliver | quit | sign_in | wait

// Every promise here is for a banquet, so that each has many others to be mistaken for.
test "however players come and go, a feather is earned just by the promise that they began" {
  var rng = random.new(each(0..8)), state = State {}, visits = Map<Name, Visit>()
  players: List<Name> = ["ann", "bob"]
  for name in players {
    visits[name] = state.sign_up(name)
    state.reset_goals(name)
  }

  // Who ordered or promised the banquet that's owed at present.
  var origin: (Name, Move)? = none, feathers = 0
  for _ in 0..1_500 {
    (name, move) = (players[rng.below(players.size)], Move.all[rng.below(Move.all.size)])
    visit = visits[name]
    if not state.is_current(visit) and move is not :sign_in | :wait { continue }

    owed = state.banquet_owed()
    to_king = Action.go(state.town.crowd.place_of_hat(:crown))
    match move {
      :order => if state.try_as(visit, :crown, [:wield(:order, :toque)]) { origin = (name, move) }
      :promise => if state.try_as(visit, :toque, [to_king, :promise(:crown)]) {
        origin = (name, move)
      }
      :deliver => _ = state.try_as(visit, :toque, [:go(:bakery), :work, to_king, :deliver])
      :quit => state.end_visit(visit)
      :sign_in => visits[name] = state.resume(name)
      :wait => for _ in 0..=rng.below(8) {
        state.pass_calm_hours(1)
        if state.banquet_owed() != owed { break }
      }
    }

    var winner: Name? = none
    if owed is not none and state.banquet_owed() != owed and origin.take() is some((owner, how)) {
      baker = state.town.crowd.wearer(:toque)
      is_achieved = if how is :order {
        move is :deliver and name == owner
      } else {
        baker is not none and baker != :player(owner)
      }

      if is_achieved and state.is_current(visits[owner]) { winner = owner }
    }

    for player in players {
      expect state.player(player).ambitions.feathers == if winner == player { 1 } else { 0 }
    }

    if winner is some(player) {
      state.reset_goals(player)
      feathers += 1
    }
  }

  expect feathers >= 10
}

// ## The screen, the gazette and the diary

// Returns a new kingdom in which Ann has the Jester's cap, and these hours have gone by.
fn jester_after(hours: Int) -> (State, Visit) {
  var state = State {}
  ann = state.sign_up("ann")
  state.act(ann, :chase(:cap))
  state.pass_calm_hours(hours)
  (state, ann)
}

fn State.pass_calm_hours(edit self, count: Int) {
  for _ in 0..count { @pass_hour(Fortune {}) }
}

// Returns what's on the screen from the bell line for this hour up to the next one.
fn State.shown_at(self, visit: Visit, stamp: Str) -> Text {
  (_, rest) = @notices_since(visit, 0).join("\n").cut_text("-- The bell rings: {stamp} --\n")
  (rest else "").cut_text("-- The bell rings").0
}

// Returns the entries under this hour's heading, on the diary's latest page.
fn State.written_at(self, visit: Visit, stamp: Str) -> Text {
  (_, rest) = @diary(visit, 1).cut_text("On {stamp}:\n")
  (rest else "").cut_text("\nOn day").0
}

// On day 1 at 7 pm, Ann promises the Baker a joke.
fn evening_promise() -> (State, Visit) {
  var (state, ann) = jester_after(11)
  state.act(ann, :go(state.town.crowd.place_of_hat(:toque)))
  state.act(ann, :promise(:toque))
  (state, ann)
}

test "a demand that's made as the day ends is shown before the morning's bell" {
  var (state, ann) = evening_promise()
  state.pass_calm_hours(1)

  evening = state.shown_at(ann, "day 1, 7 pm")
  expect evening.contains("promised to bring Fenella (the Baker) a new joke by 3 pm tomorrow.")
  expect evening.contains(
    "You promised me a new joke by 3 pm tomorrow, you fool. I remember it well."
  )
  expect state.shown_at(ann, "day 2, 8 am")
    .contains("became bound to meet Fenella (the Baker) at the Market at 2 pm.")
  expect views.describe(state.town, "ann", :own_hat)
    .contains("Owes: bring the Baker a new joke by 3 pm.")
}

test "a promise that's made after the gazette opens the next one, as yesterday's news" {
  var (state, ann) = evening_promise()
  state.pass_calm_hours(12)
  expect state.shown_at(ann, "day 2, 7 pm")
    .contains("evening of day 2 ========\nJESTER PROMISES BAKER A NEW JOKE (7 pm yesterday)\n")
}

test "a deadline in the diary is worded for the day of its heading" {
  var (state, ann) = evening_promise()
  state.pass_calm_hours(12)

  promised = "I (the Jester) promised to bring Fenella (the Baker) a new joke by 3 pm"
  expect state.written_at(ann, "day 2, 7 pm")
    .contains("\"JESTER PROMISES BAKER A NEW JOKE\"? Really: {promised}.")
  expect state.written_at(ann, "day 1, 7 pm").ends_with("{promised} tomorrow.")
}

test "an order that's given as the day ends falls due when it said" {
  var (state, ann) = jester_after(11)
  state.pass_hour(Fortune { whim: Whim { schemer: :crown, victim: :cap } })
  state.pass_calm_hours(11)

  expect state.shown_at(ann, "day 1, 7 pm")
    .contains("became bound to bring Agnes (the King) a new joke by 3 pm tomorrow.")
  expect state.shown_at(ann, "day 2, 3 pm")
    .starts_with("* You (the Jester) failed to bring Agnes (the King) a new joke by 3 pm,")
  expect state.shown_at(ann, "day 2, 7 pm").contains("KING ORDERS A NEW JOKE (7 pm yesterday)")
}

test "a citizen's pinch has the same hour on the screen, in the diary and in the gazette" {
  var (state, ann) = jester_after(3)
  state.pass_hour(Fortune { whim: Whim { schemer: :hood, victim: :cap } })
  expect state.shown_at(ann, "day 1, 11 am").contains("Godfrey (the Thief) jostled you")
  expect state.written_at(ann, "day 1, 11 am").contains("Godfrey (the Thief) jostled me")

  state.pass_calm_hours(7)
  expect state.shown_at(ann, "day 1, 7 pm").contains("THIEF JOSTLES JESTER (11 am)")
}

test "a feather for a citizen's deed has that deed's hour" {
  var (state, ann) = jester_after(3)
  var rng = random.new(0), ambitions = Ambitions(edit rng)
  while not ambitions.describe().contains("four different hats") { ambitions = Ambitions(edit rng) }
  state.player_to_edit("ann").ambitions = ambitions
  for action in [Action.chase(:straw), :chase(:cap), :doff, :go(:bakery), :borrow(:bonnet)] {
    state.act(ann, action)
  }

  state.pass_hour(Fortune { whim: Whim { schemer: :hood, victim: :bonnet } })
  expect state.written_at(ann, "day 1, 11 am").contains("having set out to get into four")
  expect state.shown_at(ann, "day 1, 11 am").contains("Your secret goal was to get into four")
}

test "a gust at the evening's bell is in that evening's gazette, and no other" {
  var (state, ann) = jester_after(10)
  state.pass_hour(Fortune { gust: :cap })
  state.pass_calm_hours(12)

  (news, gazette) = state.shown_at(ann, "day 1, 7 pm").cut_text("THE BRIMSTEAD GAZETTE")
  expect news.contains("A gust took the jingling cap off you")
  expect gazette is some(text) and text.contains("JESTER TAKES TO THE AIR (7 pm)\n")
  expect state.press.latest is some(next) and not next.contains("JESTER TAKES TO THE AIR")
}

test "a player who misses the dawn by falling behind is still shown its bell line" {
  var (state, ann) = jester_after(11)
  seen = state.next_notice()
  state.pass_calm_hours(1)
  for _ in 0..4_000 { state.act(ann, :say("Hats!")) }

  expect state.notices_since(ann, seen)[..3] == [
    "* You daydreamed, and missed a few things.",
    "-- The bell rings: day 2, 8 am --",
    "You (the Jester) said: Hats!",
  ]
}
