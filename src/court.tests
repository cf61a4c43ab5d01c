// Accusations, verdicts and disgrace.
import random
import tasks
import server/scenarios { power_loss, start, wait }
import ./bustle { players, step_town }
import ./playing { Game }
import ./serving { enter, hour, join, receive, with_calm_server, with_timeless_server }

// Every player has both of the Court's goals.
fn new_game() -> Game { Game.with_goals([:win_a_case([]), :find_a_scapegoat([])]) }

// Ann, as the Gossip, resents Bob, as the Jester. Both are at the Market.
fn gossip_is_mocked() -> Game {
  var game = new_game()
  _ = game.enter("ann", "borrow bonnet")
  _ = game.enter("bob", "chase cap, go market, mock gossip")
  game
}

// Ann has gone on to accuse him, for a trial at noon.
fn jester_is_accused() -> Game {
  var game = gossip_is_mocked()
  _ = game.enter("ann", "go court, accuse jester")
  game
}

const amends = "go court, promise gossip, go tavern, work, go court, deliver"

// Puts Ann in the accuser's hat, with a grudge if it has none, and has her accuse the other.
fn Town.ann_accuses(edit self, accuser: Hat, accused: Hat) {
  if @grudges.between(accuser, accused) is none {
    @grudges.take_offense(accuser, accused, :rumor, @now)
  }

  dress(edit self, "ann", accuser)
  @crowd.move(ann, :court)
  _ = play(edit self, "ann", :accuse(accused))
}

fn verdicts_in(lines: [Text]) -> List<Text> {
  lines.filter(line => line.contains(" was found guilty") or line.contains(" was acquitted"))
}

// ## Accusing

test "the whole town hears an accusation, which binds the accused to come in four hours" {
  var game = jester_is_accused()
  expect game.shown_since("cat", 0)
    .ends_with("* ann (the Gossip) accused bob (the Jester) over that song.")
  expect game.enter("bob", "hat").contains("Owes: meet the Judge at the Court at noon.")
  expect game.state.town.trials.pending == [Trial { accuser: :bonnet, accused: :cap, due: 4 }]
  expect game.enter("cat", "help").contains("accuse HAT")
}

test "both hats show a coming trial, and no other does" {
  var game = gossip_is_mocked()
  _ = game.wait_until("9 am")
  expect game.enter("ann", "go court, accuse jester, hat")
    .contains("\nAccuses: the Jester, for trial at 1 pm.")
  expect game.enter("bob", "hat").contains("\nAccused by: the Gossip, for trial at 1 pm.")
  expect not game.enter("cat", "hat judge").contains("trial")

  _ = game.wait_until("1 pm")
  expect not game.enter(each("ann", "bob"), "hat").contains("trial")
}

test "the accused's wearer is told how to make amends, until they're made" {
  var game = jester_is_accused()
  advice =
    "make amends: bring the Gossip a new joke before the trial (promise bonnet, work, deliver)"
  expect game.shown_since("bob", 0).contains("* You (the Jester) could still {advice}")
  expect not game.shown_since(each("ann", "cat"), 0).contains("amends")
  expect game.enter("bob", "hat").contains("\nTo {advice}")

  dossier = game.enter("bob", "{amends}, hat")
  expect dossier.contains("Accused by: the Gossip") and not dossier.contains("amends")
}

test "an accusation is in the gazette, and in both wearers' diaries" {
  var game = jester_is_accused()
  expect game.enter("ann", "diary").contains("I (the Gossip) accused bob (the Jester) over")
  expect game.enter("bob", "diary").contains("ann (the Gossip) accused me (the Jester) over")
  expect not game.enter("cat", "diary").contains("accused")
  expect game.wait_until("7 pm").contains("\nGOSSIP ACCUSES JESTER (8 am)\n")
}

test "an accusation takes a hat, the Court, a grudge and a hat that isn't awaiting trial" {
  var game = gossip_is_mocked()
  expect game.refusal("ann", "accuse jester") == "Accusations are heard at the Court. (go court)"
  _ = game.enter("ann", "go court, accuse jester")
  expect game.refusal("ann", "accuse jester") == "The Jester is already awaiting trial."
  expect game.refusal("ann", "accuse king") == "Your hat holds no grudge against the King."
  expect game.refusal("ann", "accuse gossip") == "Your hat holds no grudge against the Gossip."

  for name in ["bob", "cat"] { _ = game.enter(name, "go court") }
  expect game.refusal("bob", "accuse gossip") == "Your hat holds no grudge against the Gossip."
  expect game.refusal("cat", "accuse jester") == "You have no hat, so you're nobody."
}

test "an empty hat can be accused, even if it's been summoned already" {
  var game = gossip_is_mocked()
  _ = game.enter("bob", "doff, borrow helmet, summon jester")
  expect game.enter("ann", "go court, accuse jester")
    == "You (the Gossip) accused the Jester (an empty hat) over that song."
  dossier = game.enter("ann", "hat jester")
  expect dossier.contains("meet the Constable at the Court at 11 am")
  expect dossier.contains("meet the Judge at the Court at noon")
}

test "the Judge answers to the King" {
  var game = new_game()
  _ = game.enter("ann", "borrow bonnet, slander judge")
  _ = game.enter("bob", "borrow helmet, go court, accuse judge")
  expect game.enter("bob", "hat judge").contains("Owes: meet the King at the Court at noon.")
}

test "a citizen who would reproach a hat goes to the Court and accuses it" {
  var game = new_game()
  _ = game.enter("ann", "chase cap, go palace, mock king")
  expect game.wait_until("9 am")
    .cut_text("-- The bell rings").0
    .contains("* Agnes (the King) accused ann (the Jester) over that song.")
  expect game.enter("ann", "town").contains("King       rank 1  court")
  expect game.enter("ann", "hat").contains("Owes: meet the Judge at the Court at noon.")

  _ = game.wait_until("11 am")
  expect game.enter("ann", "town").contains("King       rank 1")
  _ = game.wait_until("noon")
  expect game.enter("ann", "town").contains("King       rank 4")
}

test "a citizen only reproaches a hat while another is awaiting trial" {
  var game = new_game()
  _ = game.enter("ann", "chase cap, go palace, mock king")
  _ = game.enter("bob", "borrow bonnet")
  _ = game.enter("cat", "chase straw, go market, goose gossip")
  _ = game.enter("bob", "go court, accuse farmer")
  expect not game.wait_until("9 am").contains("accused")
  expect game.shown_since("ann", 0)
    .contains("* Agnes (the King) told you (the Jester): \"I'd know you anywhere")
  expect game.enter("ann", "town").contains("King       rank 1  palace")
}

// ## The verdict

test "a hat that attends and is still resented is disgraced for six hours, which ends the grudge" {
  var game = jester_is_accused()
  _ = game.enter("bob", "go court")
  expect not game.wait_until("11 am").contains("guilty")
  expect game.wait_until("noon")
    .contains("* bob (the Jester) was found guilty, and disgraced until 6 pm.")

  (before, after) = game.shown_since("bob", 0).cut_text("* You (the Jester) were found guilty,")
  expect before.contains("You (the Jester) kept an appointment with Barnaby") and after is not none
  dossier = game.enter("bob", "hat")
  expect dossier.contains("Until 6 pm: in disgrace") and not dossier.contains("Resented by")
}

test "a hat that stays away is disgraced for twelve hours, and the Judge resents it" {
  var game = jester_is_accused()
  _ = game.enter("bob", "quit")
  expect game.wait_until("noon")
    .contains("* The Jester (an empty hat) was found guilty, and disgraced until noon tomorrow.")
  dossier = game.enter("ann", "hat jester")
  expect dossier.contains("Resented by: the Judge") and dossier.count("Resented by") == 1

  _ = game.wait_until("11 am")
  expect game.enter("ann", "hat jester").contains("Until noon: in disgrace")
  _ = game.wait_until("noon")
  expect not game.enter("ann", "hat jester").contains("disgrace")
}

test "a hat that makes amends is acquitted, and can't be accused in the hour that it attended" {
  var game = jester_is_accused()
  expect game.enter("bob", "{amends}, hat").contains("Owes: meet the Judge at the Court at noon.")
  expect game.wait_until("noon").contains("* bob (the Jester) was acquitted.")

  _ = game.enter("bob", "mock gossip")
  expect game.refusal("ann", "accuse jester")
    == "The Jester has already attended a trial in this hour."
  _ = game.wait_until("1 pm")
  expect game.enter("ann", "accuse jester, hat jester").contains("at the Court at 5 pm.")
}

test "a hat that's acquitted in its absence earns the Judge's grudge, and can be accused at once" {
  var game = jester_is_accused()
  _ = game.enter("bob", "{amends}, go tower")
  expect game.wait_until("noon").contains("* bob (the Jester) was acquitted.")
  expect game.enter("bob", "go court, mock gossip, hat").contains("Resented by: the Judge")
  expect game.enter("ann", "accuse jester, hat jester").contains("at the Court at 4 pm.")
}

test "the verdict comes before the wind" {
  var game = jester_is_accused()
  _ = game.enter("bob", "go court")
  _ = game.wait_until("11 am")
  game.pass_hours(1, Fortune { gust: :cap })
  expect game.shown_since("cat", 0)
    .contains("bob (the Jester) was found guilty, and disgraced until 6 pm.\n* A gust took")
}

test "trials at one bell go in the order of the accused, and two hats can convict each other" {
  var town = quiet_town(["ann"])
  for (accuser, accused) in [(Hat.mitre, Hat.toque), (:toque, :mitre), (:toque, :hood)] {
    town.ann_accuses(accuser, accused)
  }

  town.grudges.take_offense(:toque, :crown, :rumor, 0)
  town.grudges.take_offense(:cone, :toque, :rumor, 0)
  expect verdicts_in(pass_hours(edit town, 4)) == [
    "Cuthbert (the Bishop) was found guilty, and disgraced until 6 pm.",
    "ann (the Baker) was found guilty, and disgraced until 6 pm.",
    "Godfrey (the Thief) was found guilty, and disgraced until 6 pm.",
  ]
  expect town.grudges.all.map(it => (it.holder, it.target))
    == [(Hat.toque, Hat.crown), (:cone, :toque)]
}

test "a bun saves the accused, unless there's a new offense" {
  var town = quiet_town(["ann"])
  town.ann_accuses(:cap, :crown)
  _ = town.ann_wields(:treat, :cap)
  offends_again = each(false, true)
  if offends_again { town.grudges.take_offense(:cap, :crown, :broken_promise, 0) }
  expect verdicts_in(pass_hours(edit town, 4)).size == 1
  expect town.marks.has(:crown, :disgraced) == offends_again
}

test "a grudge that fades by the trial's bell saves the accused" {
  var town = quiet_town(["ann"])
  dress(edit town, "ann", :cap)
  town.grudges.take_offense(:cap, :crown, :rumor, 0)
  hours = each(19, 20)
  _ = pass_hours(edit town, hours)
  town.ann_accuses(:cap, :crown)
  expect pass_hours(edit town, 4).has("Agnes (the King) was acquitted.") == (hours == 20)
  expect town.marks.has(:crown, :disgraced) == (hours == 19)
}

test "a hat that stands up the Judge who accused it is guilty of that, and the grudge ends" {
  var town = quiet_town(["ann", "bob"])
  dress(edit town, "bob", :cap)
  town.ann_accuses(:wig, :cap)
  _ = play(edit town, "ann", :wield(:pardon, :cap))
  expect pass_hours(edit town, 4)
    .has("bob (the Jester) was found guilty, and disgraced until noon tomorrow.")
  expect town.grudges.all.is_empty()
}

// ## Disgrace

const in_disgrace = "The Jester is in disgrace. Type `hat cap` to see until when."

test "a hat in disgrace has no power until its time is served, and no citizen swaps for it" {
  var game = jester_is_accused()
  _ = game.enter("bob", "go court")
  _ = game.wait_until("noon")
  expect game.refusal("bob", "mock gossip") == in_disgrace
  expect game.enter("bob", "go tower, swap straw")
    .starts_with("Hester (the Farmer) told you (the Jester): \"Swap with a Jester in disgrace?")

  _ = game.enter("bob", "go court")
  _ = game.wait_until("5 pm")
  expect game.refusal("bob", "mock gossip") == in_disgrace
  _ = game.wait_until("6 pm")
  expect game.enter("bob", "mock gossip").contains("sang a rude song")
}

// It's 9 am. Cat is the Judge, and all three are at the Court.
fn cat_is_judge() -> Game {
  var game = jester_is_accused()
  _ = game.enter("bob", "go court")
  _ = game.enter("cat", "go bakery, borrow toque")
  _ = game.wait_until("9 am")
  _ = game.enter("cat", "go court, swap wig")
  game
}

test "a pardon ends disgrace at once, though nobody resents the hat" {
  var game = cat_is_judge()
  expect game.wait_until("noon").contains("* bob (the Jester) was found guilty")
  expect not game.enter("bob", "hat").contains("Resented by")
  expect not game.enter("cat", "pardon jester, hat jester").contains("disgrace")
  expect game.enter("bob", "mock gossip").contains("sang a rude song")
}

test "a pardon before the trial doesn't call it off, but saves the hat" {
  var game = cat_is_judge()
  _ = game.enter("cat", "pardon jester")
  expect game.wait_until("noon").contains("* bob (the Jester) was acquitted.")
}

test "a King in disgrace is of rank 1 and lends his crown, whose promises go on" {
  var game = new_game()
  _ = game.enter("ann", "borrow bonnet")
  _ = game.enter("bob", "borrow helmet")
  _ = game.enter("ann", "slander king")
  _ = game.enter("bob", "go court, accuse king")
  for (place, clock) in [("palace", "11 am"), ("court", "noon")] {
    _ = game.enter("cat", "go {place}")
    expect game.wait_until(clock).contains("* Agnes (the King) kept an appointment with Barnaby")
  }

  expect game.shown_since("cat", 0)
    .contains("* Agnes (the King) was found guilty, and disgraced until 6 pm.")
  expect game.enter("bob", "town").contains("King       rank 1")
  expect game.enter("bob", "doff, borrow crown") == "You borrowed the crown from Agnes (the King)."
  expect game.refusal("bob", "order banquet").starts_with("The King is in disgrace.")
  expect game.enter("bob", "hat").contains("Owes: bring the Bishop a knighthood")
}

test "a hat in disgrace can't accuse or be accused, but a case that it has brought goes on" {
  var town = quiet_town(["ann"])
  town.ann_accuses(:straw, :cap)
  _ = pass_hours(edit town, 1)
  town.ann_accuses(:cap, :crown)
  _ = pass_hours(edit town, 3)

  expect town.ann_accuses(:cap, :straw) fails :is_disgraced(:cap)
  expect town.ann_accuses(:straw, :cap) fails :is_disgraced(:cap)
  expect verdicts_in(pass_hours(edit town, 1))
    == ["Agnes (the King) was found guilty, and disgraced until 7 pm."]
}

test "no power works in disgrace, not even the Judge's on the wig" {
  var town = quiet_town(["ann"])
  power = each(Power.all)
  town.marks.add_until(power.hat(), :disgraced, 6)
  expect town.ann_wields(power, :wig) fails :is_disgraced(_)
}

test "a citizen only reproaches a hat if either is in disgrace" {
  var town = quiet_town(["ann"])
  _ = town.ann_wields(:mock, :crown)
  town.marks.add_until(each(Hat.crown, Hat.cap), :disgraced, 6)
  expect pass_hours(edit town, 1)[0].ends_with("I haven't forgotten that song.\"")
  expect town.trials.pending.is_empty()
}

test "a citizen in disgrace ignores a whim" {
  var town = quiet_town([])
  town.marks.add_until(:hood, :disgraced, 6)
  var twin = copy town
  whim = Whim { schemer: :hood, victim: :crown }
  expect pass_hours(edit town, 1, Fortune { whim }) == pass_hours(edit twin, 1)
}

test "even an overworked citizen won't swap for a hat in disgrace, and gives that reason first" {
  var town = quiet_town(["ann"])
  for creditor in [Hat.wig, :cone] { _ = town.promises.make(goods_promise(:crown, creditor, 0)) }
  if each(false, true) { town.grudges.take_offense(:crown, :cap, :mockery, 0) }
  town.marks.add_until(:cap, :disgraced, 6)
  dress(edit town, "ann", :cap)
  go_to(edit town, "ann", :crown)
  expect play(edit town, "ann", :swap(:crown))[0].contains("Swap with a Jester in disgrace?")
  expect town.crowd.hat_on(ann) == :cap
}

test "a bareheaded citizen still fetches a hat in disgrace" {
  var town = quiet_town(["ann"])
  _ = play(edit town, "ann", :borrow(:bonnet))
  town.marks.add_until(:cap, :disgraced, 6)
  expect pass_hours(edit town, 1).has("Hester put on the jingling cap, and became the Jester.")
}

test "disgrace and mockery each run their own time, and a pardon ends only the disgrace" {
  var town = quiet_town(["ann"])
  town.marks.add_until(:crown, :disgraced, 6)
  _ = town.ann_wields(:mock, :crown)
  if each(false, true) {
    _ = town.ann_wields(:pardon, :crown)
    expect not town.marks.has(:crown, :disgraced) and town.marks.end_of(:crown, :mocked) == 4
  } else {
    _ = pass_hours(edit town, 4)
    expect not town.marks.has(:crown, :mocked) and town.marks.end_of(:crown, :disgraced) == 6
  }

  expect town.marks.rank_of(:crown) == 1
}

// ## Diaries

test "the verdict reaches the diary of a wearer who is out of town" {
  var game = jester_is_accused()
  _ = game.enter("bob", "quit")
  _ = game.wait_until("1 pm")
  game.resume("bob")
  expect game.written_at("bob", "day 1, noon")
    == "  The Jester (an empty hat) was found guilty, and disgraced until noon tomorrow."
  expect not game.enter("cat", "diary").contains("guilty")
}

test "the verdict is written once for each wearer at either end, and not for one in between" {
  var game = jester_is_accused()
  _ = game.enter("bob", "go court, doff")
  _ = game.enter("cat", "chase cap")
  is_handed_back = each(false, true)
  if is_handed_back {
    _ = game.enter("cat", "doff")
    _ = game.enter("bob", "wear cap")
  }

  _ = game.wait_until("noon")
  wearer = if is_handed_back { "bob" } else { "cat" }
  for name in ["ann", "bob", "cat"] {
    verdict = "{if name == wearer { "I" } else { wearer }} (the Jester) was found guilty"
    expect game.written_at(name, "day 1, noon").count(verdict)
      == if name == "cat" and is_handed_back { 0 } else { 1 }
  }
}

// ## Goals

const accusers_feather = "accuse a hat, and see it found guilty."
const scapegoat_feather = "be accused, and have somebody else under the hat when it's found guilty."

fn Game.feathers(self, name: Name) -> List<Text> {
  @shown_since(name, 0)
    .lines()
    .filter_map(line => line.strip_prefix("*** A feather for you! Your secret goal was to "))
    .map(goal => "{goal}")
}

test "players who swap hats before the verdict each earn the feather for the part that they began" {
  var game = jester_is_accused()
  _ = game.enter("bob", "go court, swap bonnet")
  _ = game.enter("ann", "swap cap")
  _ = game.wait_until("noon")
  expect game.shown_since("bob", 0)
    .contains("* ann (the Jester) was found guilty, and disgraced until 6 pm.")
  expect game.feathers("ann") == [accusers_feather] and game.feathers("bob") == [scapegoat_feather]
  for name in ["ann", "bob"] {
    expect game.written_at(name, "day 1, noon").count("(the Jester) was found guilty") == 1
  }

  _ = game.wait_until("7 pm")
  gazette = game.enter("ann", "gazette")
  expect gazette.contains("\nJESTER FOUND GUILTY (noon)\n")
  expect not gazette.lower_ascii().contains(each("ann", "bob"))
}

test "a step toward a verdict outlasts a time away, but earns nothing while its player is out" {
  var game = jester_is_accused()
  _ = game.enter("bob", "doff")
  _ = game.enter("cat", "wear cap")
  (name, feather) = each(("ann", accusers_feather), ("bob", scapegoat_feather))
  _ = game.enter(name, "quit")
  back = each("11 am", "noon")
  _ = game.wait_until(back)
  game.resume(name)
  _ = game.wait_until("1 pm")
  expect game.written_at(name, "day 1, noon").contains("cat (the Jester) was found guilty")
  expect game.feathers(name) == if back == "noon" { [] } else { [feather] }
}

// ## In random play

// The Court's rules over again, from what an onlooker sees. Each map is by the accused hat.
data Docket {
  cases: Map<Hat, (Hat, Int)> = Map(),  // the accuser, and the trial's hour
  sentences: Map<Hat, Int> = Map(),     // when the latest disgrace ends
  attended: Map<Hat, Int> = Map(),      // when it last came to a trial
  verdicts: Int = 0,
}

fn Docket.is_disgraced(self, hat: Hat, now: Int) -> Bool {
  @sentences.get(hat) is some(end) and now < end
}

fn Docket.follow(edit self, event: Event) {
  now = event.time
  match event.deed {
    :accused(Trial { accuser, accused, .. }, _) => {
      expect event.place == :court and event.doer is :hatted(_, hat) and hat == accuser
      expect not @is_disgraced(accuser, now) and not @is_disgraced(accused, now)
      expect not @cases.has(accused) and @attended.get(accused) != now
      expect event.doer.head() is some(:player(_)) or @cases.is_empty()
      @cases[accused] = (accuser, now + 4)
    }
    :kept(promise) if promise.duty == :appointment(:court) and promise.creditor != :helmet =>
      @attended[promise.debtor] = now
    :was_tried(Trial { accuser, accused, .. }, verdict) => {
      expect @cases.swap_remove(accused) == (accuser, now)
      expect event.doer is :hatted(_, hat) | :empty(hat) and hat == accused
      @verdicts += 1
      if verdict is :guilty(until) {
        expect until == now + if @attended.get(accused) == now { 6 } else { 12 }
        @sentences[accused] = until
      }
    }
    :wielded(power, target) => {
      expect not @is_disgraced(power.hat(), now)
      if power is :pardon { @sentences.swap_remove(target) }
    }
    :swapped(gave, _) if event.other?.head() is some(:citizen(_)) =>
      expect not @is_disgraced(gave, now)
    else => {}
  }
}

test "each accusation gets one verdict on time, and nothing else disgraces a hat" {
  var rng = random.new(each(0..8)), town = town_with(players), docket = Docket {}
  for _ in 0..2_000 {
    events = step_town(edit town, players[rng.below(players.size)], rng.below(1 << 62))
    for event in events { docket.follow(event) }

    expect docket.cases.all((_, case) => town.now < case.1)
    for hat in Hat.all {
      expect town.trials.is_awaited_by(hat) == docket.cases.has(hat)
      expect town.marks.has(hat, :disgraced) == docket.is_disgraced(hat, town.now)
    }
  }

  expect docket.verdicts >= 50
}

// ## On the server

// Ann, as the Gossip, is at the Court with a grudge against Bob, as the Jester. Returns the lines
// that sign them in again.
fn bring_grudge_to_court() -> (Text, Text) {
  resumes = (join("ann"), join("bob"))
  _ = enter("ann", "borrow bonnet")
  _ = enter("bob", "chase cap\ngo market\nmock gossip")
  _ = enter("ann", "go court")
  resumes
}

test "a trial and its verdict are the same after a restart" with scenarios {
  with_calm_server(() => {
    (ann_resumes, bob_resumes) = bring_grudge_to_court()
    _ = enter("ann", "accuse jester")
    _ = enter("bob", "quit")
    wait(hour * 2)
    if each(false, true) {
      power_loss()
      start([])
    }

    expect enter("ann again", ann_resumes).contains("== The Court, day 1, 10 am ==")
    wait(hour * 2)
    verdict = "The Jester (an empty hat) was found guilty, and disgraced until noon tomorrow."
    (_, noon) = receive("ann again").cut_text("-- The bell rings: day 1, noon --")
    expect noon is some(text) and text.count(verdict) == 1
    dossier = enter("ann again", "hat jester")
    expect dossier.contains("Resented by: the Judge") and not dossier.contains("the Gossip")

    wait(hour)
    diary = enter("bob again", "{bob_resumes}\ndiary")
    expect diary.contains("On day 1, noon: {verdict} On day 1, 1 pm:")
  })
}

test "when two hats accuse a third at once, there's one trial" with scenarios {
  with_calm_server(() => {
    for name in ["ann", "bob", "cat"] { _ = join(name) }
    _ = enter("ann", "chase cap\ngo court")
    _ = enter("bob", "chase straw\ngo court")
    _ = enter("cat", "borrow bonnet\ngo court\nslander king")
    replies =
      simulate(only: [], () => tasks.map(["ann", "bob"], name => enter(name, "accuse king")))
    expect replies.count(reply => reply.contains("The King is already awaiting trial.")) == 1

    wait(hour * 4)
    heard = receive("cat")
    expect heard.count("accused Agnes") == 1 and heard.count("(the King) was found guilty") == 1
  })
}

test "whatever fails, a trial is saved with its appointment, and a confirmed one is kept"
    with scenarios {
  with_timeless_server(() => {
    (resume, _) = bring_grudge_to_court()
    reply = simulate(() => enter("ann", "accuse jester"))

    after = enter("again", "{resume}\nhat jester\ndiary")
    is_accused = after.contains("Accused by: the Gossip, for trial at noon.")
    expect after.contains("The private diary of ann")
    expect is_accused == after.contains("Owes: meet the Judge at the Court at noon.")
    expect is_accused == after.contains("I (the Gossip) accused bob (the Jester)")
    expect is_accused or not reply.contains("You (the Gossip) accused")
  })
}
