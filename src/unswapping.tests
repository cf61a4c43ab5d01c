// Taking a swap back.
import random
import tasks
import server/scenarios { kill, power_loss, start, wait }
import ./bustle { players, random_move }
import ./playing { Game }
import ./serving { enter, hour, join, with_calm_server, with_timeless_server }

const no_swap = "You have no swap to take back. It can be done once, and only before the bell."
const swapped_back = "You (the Judge) swapped back with Barnaby (the Baker)."

fn Game.wearer(self, hat: Hat) -> Head? { @state.town.crowd.wearer(hat) }

// At 9 am, at the Court, Ann has swapped a borrowed toque for Barnaby's wig. `bobs_start` is what
// Bob types before the first bell.
fn ann_has_swapped(bobs_start: Str = "look") -> Game {
  var game = Game.with_goals([])
  _ = game.enter("ann", "go bakery, borrow toque")
  _ = game.enter("bob", bobs_start)
  _ = game.wait_until("9 am")
  expect game.enter("ann", "go court, swap wig")
    == "You (the Baker) swapped hats with Barnaby (the Judge)."
  game
}

// ## With a citizen

test "a swap is taken back once, and that counts as a swap for warmth, diary and gazette" {
  var game = ann_has_swapped()
  expect game.enter("ann", "unswap") == swapped_back
  expect game.hat_of("ann") == :toque and game.wearer(:wig) == :citizen(:barnaby)
  expect game.enter("ann", "hat").contains("Owes: return the borrowed hat to the Bakery by 4 pm.")
  for hat in ["toque", "wig"] {
    expect game.enter("ann", "hat {hat}").contains("Until 10 am: still warm")
  }

  expect game.refusal("ann", "unswap") == no_swap
  expect game.enter("ann", "swap wig").contains("still warm") and game.hat_of("ann") == :toque
  expect game.refusal("ann", "unswap") == no_swap
  expect game.written_at("ann", "day 1, 9 am").lines() == [
    "  I (the Baker) swapped hats with Barnaby (the Judge).",
    "  I (the Judge) swapped back with Barnaby (the Baker).",
  ]

  _ = game.wait_until("7 pm")
  gazette = game.enter("ann", "gazette")
  expect gazette.contains("evening of day 1") and not gazette.lower_ascii().contains("swap")
  expect not gazette.contains("(9 am)")
}

test "the other hat has to be here, and a refusal doesn't cost the chance" {
  var game = ann_has_swapped()
  _ = game.enter("ann", "go market")
  expect game.refusal("ann", "unswap") == "You'll find the toque at the Court."
  expect game.enter("ann", "go court, unswap") == swapped_back
  expect game.hat_of("ann") == :toque
}

test "a swap can't be taken back after the bell" {
  var game = ann_has_swapped()
  _ = game.wait_until("10 am")
  expect game.enter("ann", "go bakery, look").contains("Barnaby (the Baker)")
  expect game.refusal("ann", "unswap") == no_swap and game.hat_of("ann") == :wig
}

test "rank doesn't count, and taking a swap back doesn't reopen the last hour's" {
  var game = ann_has_swapped()
  _ = game.wait_until("10 am")
  _ = game.enter("ann", "go bakery, swap bonnet")
  expect game.wearer(:wig) == :citizen(:hester)
  expect game.enter("ann", "unswap") == "You (the Gossip) swapped back with Hester (the Judge)."
  expect game.refusal("ann", "unswap") == no_swap
  expect game.hat_of("ann") == :wig and game.wearer(:toque) == :citizen(:barnaby)
}

test "what the hat did in between stays done" {
  var game = ann_has_swapped()
  _ = game.wait_until("10 am")
  _ = game.enter("ann", "go palace, swap crown, order banquet, unswap")
  expect game.hat_of("ann") == :wig and game.wearer(:crown) == :citizen(:agnes)
  expect game.enter("ann", "hat baker").contains("Owes: bring the King a banquet by 6 pm.")
  expect game.enter("ann", "hat king").contains("Until 2 pm: its power is resting.")
}

test "a grudge doesn't count, and isn't ended, and only those who are there are told" {
  var game = ann_has_swapped("borrow bonnet")
  expect game.enter("bob", "go court, slander judge, hat baker").contains("Resents: the Judge")
  expect game.enter("ann", "unswap") == swapped_back and game.hat_of("ann") == :toque
  expect game.shown_since("bob", 0)
    .ends_with("* ann (the Judge) swapped back with Barnaby (the Baker).")
  expect not game.shown_since("cat", 0).contains("swapped back")
  expect game.enter("bob", "hat baker").contains("Resents: the Judge")
}

test "a swap is taken back though either hat is in disgrace, which it stays in" {
  var town = quiet_town(["ann"])
  dress(edit town, "ann", :cap)
  go_to(edit town, "ann", :toque)
  _ = play(edit town, "ann", :swap(:toque))
  hat = each(Hat.cap, Hat.toque)
  town.marks.add_until(hat, :disgraced, 6)
  _ = play(edit town, "ann", :unswap)
  expect town.crowd.hat_on(ann) == :cap and town.marks.end_of(hat, :disgraced) == 6
}

test "a loan or a pinch isn't a swap" {
  var game = Game.with_goals([])
  for commands in ["look", "go tavern, borrow hood", "go market, pinch bonnet"] {
    _ = game.enter("ann", commands)
    expect game.refusal("ann", "unswap") == no_swap
  }

  expect game.hat_of("ann") == :bonnet
}

test "only a hat's last swap can be taken back" {
  var game = ann_has_swapped()
  _ = game.enter("bob", "chase straw, go court, swap wig")
  _ = game.enter("ann", "swap straw")
  _ = game.enter("bob", "swap straw")
  expect game.enter("ann", "unswap") == "You (the Farmer) swapped back with bob (the Judge)."
  expect game.refusal("ann", "unswap") == no_swap and game.hat_of("ann") == :wig
}

test "a hat keeps its swap however it's left, and whoever has it next may take that back" {
  var game = ann_has_swapped()
  _ = game.enter("ann", each("doff", "chase straw, go court", "quit"))
  game.resume("ann")
  expect game.refusal("ann", "unswap") == no_swap
  _ = game.enter("bob", "chase wig, go market, go court")

  taker: Name = each("ann", "bob")
  if taker == "ann" {
    _ = game.enter("bob", "doff")
    _ = game.enter("ann", "chase wig")
  }

  expect game.enter(taker, "unswap") == swapped_back
}

test "the hat's next wearer takes its swap back, and the last one can't" {
  var game = ann_has_swapped()
  _ = game.enter("ann", "doff")
  expect game.refusal("ann", "unswap") == no_swap
  expect game.enter("bob", "go court, wear wig, unswap") == swapped_back
  expect game.hat_of("bob") == :toque
  expect game.enter("bob", "hat").contains("Owes: return the borrowed hat to the Bakery by 4 pm.")
  expect game.refusal("bob", "unswap") == no_swap
}

test "a thief gets a hat's swap with it, and taking that back doesn't undo the pinch" {
  var game = ann_has_swapped("go tavern, borrow hood")
  _ = game.enter("bob", "go court, pinch wig")
  expect game.hat_of("ann") == :hood and game.refusal("ann", "unswap") == no_swap
  expect game.enter("bob", "unswap") == swapped_back
  expect game.hat_of("bob") == :toque and game.wearer(:wig) == :citizen(:barnaby)
  expect game.enter("bob", "hat judge").contains("Resents: the Thief")
}

test "the other hat has to be on somebody, who needn't be the one that got it" {
  var game = Game.with_goals([])
  _ = game.enter("ann", "go tavern, borrow hood")
  _ = game.enter("bob", "chase straw, go tavern, swap hood")
  _ = game.enter("ann", "swap straw")
  _ = game.enter("bob", "doff")
  expect game.refusal("ann", "unswap") == "Nobody is under the hood. (chase hood)"

  // Cat pinches the bonnet, which leaves Hester in the hood.
  _ = game.enter("cat", "chase hood, go market, pinch bonnet")
  expect game.enter("ann", "go market, unswap")
    == "You (the Farmer) swapped back with Hester (the Thief)."
}

test "help gives the command" {
  var game = Game.with_goals([])
  expect game.enter("ann", "help").contains("\n  unswap        take back your hat's last swap")
}

// ## With a player

// Ann has swapped the cap for Bob's straw hat, at the Market. Either of them asked first.
fn players_have_swapped() -> Game {
  var game = Game.with_goals([])
  _ = game.enter("ann", "chase cap, go market")
  _ = game.enter("bob", "chase straw, go market")
  asks = [("ann", "swap straw"), ("bob", "swap cap")]
  for (name, ask) in each(asks, [asks[1], asks[0]]) { _ = game.enter(name, ask) }
  expect game.hat_of("ann") == :straw
  game
}

test "a player keeps the hat that they swapped for, unless they offer it back" {
  var game = players_have_swapped()
  expect game.refusal("ann", "unswap")
    == "Under the jingling cap is bob, and a player has to agree. (swap cap)"
  expect game.refusal("bob", "unswap")
    == "Under the straw hat is ann, and a player has to agree. (swap straw)"

  expect game.enter("bob", "swap straw").contains("offered to swap")
  expect game.enter("ann", "unswap") == "You (the Farmer) swapped back with bob (the Jester)."
  expect game.hat_of("ann") == :cap and game.hat_of("bob") == :straw
  expect game.written_at("bob", "day 1, 8 am")
    .ends_with("ann (the Farmer) swapped back with me (the Jester).")
}

test "a player who has come by the hat since keeps it too, whatever else they've offered" {
  var game = ann_has_swapped("chase cap")
  _ = game.enter("bob", "go court, swap toque")
  _ = game.enter("cat", "borrow bonnet, go court")
  _ = game.enter("bob", each("look", "swap bonnet", "swap wig, doff, wear toque"))
  expect game.refusal("ann", "unswap")
    == "Under the toque is bob, and a player has to agree. (swap toque)"

  _ = game.enter("bob", "swap wig")
  expect game.enter("ann", "unswap") == "You (the Judge) swapped back with bob (the Baker)."
}

test "taking a swap back leaves the partner a later swap of their own" {
  var game = players_have_swapped()
  _ = game.enter("cat", "borrow bonnet, swap cap")
  _ = game.enter("bob", "swap bonnet")
  _ = game.enter("cat", "swap straw")
  _ = game.enter("ann", "unswap, swap bonnet")
  expect game.enter("bob", "unswap") == "You (the Gossip) swapped back with ann (the Jester)."
}

test "once one player has taken a swap back, the other can't" {
  var game = players_have_swapped()
  _ = game.enter("bob", "swap straw")
  _ = game.enter("ann", "unswap, doff")
  _ = game.enter("bob", "wear cap")
  _ = game.enter("ann", "wear straw, swap cap")
  expect game.refusal(each("ann", "bob"), "unswap") == no_swap
}

// ## In random play

// Like `random_move`, but mostly swaps, and takes swaps back.
fn fickle_move(town: Town, name: Name, edit turn: Turn) -> (Place, Action) {
  if turn.rng.chance(0.3) { return random_move(town, name, edit turn) }
  if turn.rng.chance(0.4) { return (town.crowd.place_of(:player(name)), :unswap) }
  hat = town.crowd.hat_on(:player(turn.pick(town.players()))) else turn.pick(Hat.all)
  wanted = if town.crowd.wearer(hat) == :player(name) { turn.pick(Hat.all) } else { hat }
  (town.crowd.place_of_hat(wanted), :swap(wanted))
}

// A swap as an onlooker would note it. `sides` has what each of its two hats was swapped for.
data SeenSwap { time: Time, sides: Map<Hat, Hat>, is_taken_back: Bool = false }

// Returns what the head would get back and give up, if the rules allow it.
fn Town.allowed_unswap(self, seen: [SeenSwap], head: Head) -> (Hat, Hat)? {
  got = try @crowd.hat_on(head)
  last = try seen.last_where(it => it.sides.has(got))
  gave = last.sides[got]
  wearer = try @crowd.wearer(gave)
  is_allowed = last.time == @now
    and not last.is_taken_back
    and @crowd.place_of(wearer) == @crowd.place_of(head)
    and (wearer is :citizen(_) or @offers.get(wearer)?.wanted == got)
  if is_allowed { (gave, got) } else { none }
}

test "in random play, a swap is taken back just when it's allowed, and nothing else is undone" {
  var rng = random.new(each(0..8)), town = town_with(players), seen = List<SeenSwap>()
  var from_players = 0, from_citizens = 0
  for _ in 0..8_000 {
    var turn = Turn(rng.below(1 << 62))
    name = turn.pick(players)
    head = Head.player(name)
    town.admit(edit turn, name)
    if turn.rng.chance(0.03) { _ = pass_hours(edit town, 1, Fortune.draw(edit turn)) }
    (place, action) = fickle_move(town, name, edit turn)
    town.walk(edit turn, head, place)

    before = copy town
    town.act(edit turn, head, action) catch _ {}
    if action is :unswap {
      some((gave, got)) = before.allowed_unswap(seen, head) else {
        expect town == before
        continue
      }

      var undone = copy before
      undone.crowd.exchange(gave, got)
      for hat in [gave, got] { undone.marks.add(hat, :warm, town.now) }
      expect Town { ..copy town, offers: undone.offers, swaps: undone.swaps } == undone

      index = seen.find_last_where(it => it.sides.has(got)) else panic("it was allowed")
      seen[index].is_taken_back = true
      if town.crowd.wearer(got) is some(:player(_)) {
        from_players += 1
      } else {
        from_citizens += 1
      }
    } else if turn.events.last()?.deed is some(:swapped(gave, got)) {
      sides = Map.of_pairs([(gave, got), (got, gave)])
      seen.push(SeenSwap { time: town.now, sides })
    }

    if turn.rng.chance(0.01) { town.dismiss(edit turn, name) }
  }

  expect from_players >= 5 and from_citizens >= 20
}

// ## On the server

// At 9 am, at the Court, Ann has swapped the toque for Barnaby's wig. Returns the line that signs
// her in again.
fn swap_toque_for_wig() -> Text {
  resume = join("ann")
  _ = enter("ann", "go bakery\nborrow toque")
  wait(hour)
  expect enter("ann", "go court\nswap wig").contains("swapped hats with Barnaby (the Judge).")
  resume
}

test "a restart neither costs the chance to take a swap back, nor gives it again" with scenarios {
  with_calm_server(() => {
    resume = swap_toque_for_wig()
    power_loss()
    start([])
    reply = enter("again", "{resume}\nunswap\ntown")
    expect reply.contains("You (the Judge) swapped back with Barnaby (the Baker).")
    expect reply.contains("Baker rank 2 court on you")

    power_loss()
    start([])
    expect enter("once more", "{resume}\nunswap").contains("You have no swap to take back.")
  })
}

test "a hat that's lying about keeps its swap through a restart, for whoever puts it on"
    with scenarios {
  with_calm_server(() => {
    bob_resumes = join("bob")
    ann_resumes = swap_toque_for_wig()
    _ = enter("ann", "doff")
    kill()
    start([])
    expect enter("ann again", "{ann_resumes}\nunswap").contains("You have no swap to take back.")
    reply = enter("bob again", "{bob_resumes}\ngo court\nwear wig\nunswap")
    expect reply.contains("You (the Judge) swapped back with Barnaby (the Baker).")
    expect reply.contains("Owes: return the borrowed hat to the Bakery by 4 pm.")
    expect enter("bob again", "unswap").starts_with("You have no swap to take back.")
  })
}

test "when a swap is taken back just as another player asks for the hat, only one gets it"
    with scenarios {
  with_calm_server(() => {
    _ = join("bob")
    _ = enter("bob", "chase straw\ngo court")
    _ = swap_toque_for_wig()
    (anns, bobs) = simulate(
      only: [],
      () => tasks.all(() => enter("ann", "unswap"), () => enter("bob", "swap toque")),
    )
    is_back = anns.contains("You (the Judge) swapped back with Barnaby")
    expect is_back != anns.contains("Under the toque is bob")
    expect is_back != bobs.contains("You (the Farmer) swapped hats with Barnaby")
    expect enter("ann", "town")
      .contains("Baker rank 2 court on {if is_back { "you" } else { "bob" }}")
  })
}

test "whatever fails, a swap is taken back with its diary entry, and just once" with scenarios {
  with_timeless_server(() => {
    resume = join("ann")
    _ = join("bob")
    _ = enter("ann", "go tavern\nborrow hood")
    _ = enter("bob", "chase straw\ngo tavern\nswap hood")
    _ = enter("ann", "swap straw\ngo market")
    _ = enter("bob", "go market\npinch bonnet")
    reply = simulate(() => enter("ann", "unswap"))

    after = enter("again", "{resume}\ntown\ndiary")
    is_back = after.contains("Thief rank 2 market on you")
    expect after.contains("The private diary of ann")
    expect is_back == after.contains("I (the Farmer) swapped back with Hester (the Thief).")
    expect is_back or not reply.contains("swapped back")

    retry = enter("again", "unswap")
    expect retry.contains(if is_back { "You have no swap" } else { "swapped back with Hester" })
  })
}
