// Taking a swap back as players see it, in kingdoms that have no gusts and no whims.
import ./crowd { Head }
import ./hats { Hat }
import ./names { Name }
import ./playing { Game }

const no_swap = "You have no swap to take back. It can be done once, and only before the bell."
const swapped_back = "You (the Judge) swapped back with Barnaby (the Baker)."

fn Game.wearer(self, hat: Hat) -> Head? { @state.town.crowd.wearer(hat) }

// At 9 am, at the Court, Ann has swapped a borrowed toque for Barnaby's wig. `bobs_start` is what
// Bob types before the first bell.
fn ann_has_swapped(bobs_start: Str = "look") -> Game {
  var game = Game.with_goals([])
  _ = game.enter("ann", "go bakery, borrow toque")
  _ = game.enter("bob", bobs_start)
  _ = game.wait_until("9 am")
  expect game.enter("ann", "go court, swap wig")
    == "You (the Baker) swapped hats with Barnaby (the Judge)."
  game
}

// ## With a citizen

test "a swap is taken back once, and that counts as a swap for warmth, diary and gazette" {
  var game = ann_has_swapped()
  expect game.enter("ann", "unswap") == swapped_back
  expect game.hat_of("ann") == :toque and game.wearer(:wig) == :citizen(:barnaby)
  expect game.enter("ann", "hat").contains("Owes: return the borrowed hat to the Bakery by 4 pm.")
  for hat in ["toque", "wig"] {
    expect game.enter("ann", "hat {hat}").contains("Until 10 am: still warm")
  }

  expect game.refusal("ann", "unswap") == no_swap
  expect game.enter("ann", "swap wig").contains("still warm") and game.hat_of("ann") == :toque
  expect game.refusal("ann", "unswap") == no_swap
  expect game.written_at("ann", "day 1, 9 am").lines() == [
    "  I (the Baker) swapped hats with Barnaby (the Judge).",
    "  I (the Judge) swapped back with Barnaby (the Baker).",
  ]

  _ = game.wait_until("7 pm")
  gazette = game.enter("ann", "gazette")
  expect gazette.contains("evening of day 1") and not gazette.lower_ascii().contains("swap")
  expect not gazette.contains("(9 am)")
}

test "the other hat has to be here, and a refusal doesn't cost the chance" {
  var game = ann_has_swapped()
  _ = game.enter("ann", "go market")
  expect game.refusal("ann", "unswap") == "You'll find the toque at the Court."
  expect game.enter("ann", "go court, unswap") == swapped_back
  expect game.hat_of("ann") == :toque
}

test "a swap can't be taken back after the bell" {
  var game = ann_has_swapped()
  _ = game.wait_until("10 am")
  expect game.enter("ann", "go bakery, look").contains("Barnaby (the Baker)")
  expect game.refusal("ann", "unswap") == no_swap and game.hat_of("ann") == :wig
}

test "rank doesn't count, and taking a swap back doesn't reopen the last hour's" {
  var game = ann_has_swapped()
  _ = game.wait_until("10 am")
  _ = game.enter("ann", "go bakery, swap bonnet")
  expect game.wearer(:wig) == :citizen(:hester)
  expect game.enter("ann", "unswap") == "You (the Gossip) swapped back with Hester (the Judge)."
  expect game.refusal("ann", "unswap") == no_swap
  expect game.hat_of("ann") == :wig and game.wearer(:toque) == :citizen(:barnaby)
}

test "what the hat did in between stays done" {
  var game = ann_has_swapped()
  _ = game.wait_until("10 am")
  _ = game.enter("ann", "go palace, swap crown, order banquet, unswap")
  expect game.hat_of("ann") == :wig and game.wearer(:crown) == :citizen(:agnes)
  expect game.enter("ann", "hat baker").contains("Owes: bring the King a banquet by 6 pm.")
  expect game.enter("ann", "hat king").contains("Until 2 pm: its power is resting.")
}

test "a grudge doesn't count, and isn't ended, and only those who are there are told" {
  var game = ann_has_swapped("borrow bonnet")
  expect game.enter("bob", "go court, slander judge, hat baker").contains("Resents: the Judge")
  expect game.enter("ann", "unswap") == swapped_back and game.hat_of("ann") == :toque
  expect game.shown_since("bob", 0)
    .ends_with("* ann (the Judge) swapped back with Barnaby (the Baker).")
  expect not game.shown_since("cat", 0).contains("swapped back")
  expect game.enter("bob", "hat baker").contains("Resents: the Judge")
}

test "a loan or a pinch isn't a swap" {
  var game = Game.with_goals([])
  for commands in ["look", "go tavern, borrow hood", "go market, pinch bonnet"] {
    _ = game.enter("ann", commands)
    expect game.refusal("ann", "unswap") == no_swap
  }

  expect game.hat_of("ann") == :bonnet
}

test "only a hat's last swap can be taken back" {
  var game = ann_has_swapped()
  _ = game.enter("bob", "chase straw, go court, swap wig")
  _ = game.enter("ann", "swap straw")
  _ = game.enter("bob", "swap straw")
  expect game.enter("ann", "unswap") == "You (the Farmer) swapped back with bob (the Judge)."
  expect game.refusal("ann", "unswap") == no_swap and game.hat_of("ann") == :wig
}

test "a hat keeps its swap however it's left, and whoever has it next may take that back" {
  var game = ann_has_swapped()
  _ = game.enter("ann", each("doff", "chase straw, go court", "quit"))
  game.resume("ann")
  expect game.refusal("ann", "unswap") == no_swap
  _ = game.enter("bob", "chase wig, go market, go court")

  taker: Name = each("ann", "bob")
  if taker == "ann" {
    _ = game.enter("bob", "doff")
    _ = game.enter("ann", "chase wig")
  }

  expect game.enter(taker, "unswap") == swapped_back
}

test "the hat's next wearer takes its swap back, and the last one can't" {
  var game = ann_has_swapped()
  _ = game.enter("ann", "doff")
  expect game.refusal("ann", "unswap") == no_swap
  expect game.enter("bob", "go court, wear wig, unswap") == swapped_back
  expect game.hat_of("bob") == :toque
  expect game.enter("bob", "hat").contains("Owes: return the borrowed hat to the Bakery by 4 pm.")
  expect game.refusal("bob", "unswap") == no_swap
}

test "a thief gets a hat's swap with it, and taking that back doesn't undo the pinch" {
  var game = ann_has_swapped("go tavern, borrow hood")
  _ = game.enter("bob", "go court, pinch wig")
  expect game.hat_of("ann") == :hood and game.refusal("ann", "unswap") == no_swap
  expect game.enter("bob", "unswap") == swapped_back
  expect game.hat_of("bob") == :toque and game.wearer(:wig) == :citizen(:barnaby)
  expect game.enter("bob", "hat judge").contains("Resents: the Thief")
}

test "the other hat has to be on somebody, who needn't be the one that got it" {
  var game = Game.with_goals([])
  _ = game.enter("ann", "go tavern, borrow hood")
  _ = game.enter("bob", "chase straw, go tavern, swap hood")
  _ = game.enter("ann", "swap straw")
  _ = game.enter("bob", "doff")
  expect game.refusal("ann", "unswap") == "Nobody is under the hood. (chase hood)"

  // Cat pinches the bonnet, which leaves Hester in the hood.
  _ = game.enter("cat", "chase hood, go market, pinch bonnet")
  expect game.enter("ann", "go market, unswap")
    == "You (the Farmer) swapped back with Hester (the Thief)."
}

test "help gives the command" {
  var game = Game.with_goals([])
  expect game.enter("ann", "help").contains("\n  unswap        take back your hat's last swap")
}

// ## With a player

// Ann has swapped the cap for Bob's straw hat, at the Market. Either of them asked first.
fn players_have_swapped() -> Game {
  var game = Game.with_goals([])
  _ = game.enter("ann", "chase cap, go market")
  _ = game.enter("bob", "chase straw, go market")
  asks = [("ann", "swap straw"), ("bob", "swap cap")]
  for (name, ask) in each(asks, [asks[1], asks[0]]) { _ = game.enter(name, ask) }
  expect game.hat_of("ann") == :straw
  game
}

test "a player keeps the hat that they swapped for, unless they offer it back" {
  var game = players_have_swapped()
  expect game.refusal("ann", "unswap")
    == "Under the jingling cap is bob, and a player has to agree. (swap cap)"
  expect game.refusal("bob", "unswap")
    == "Under the straw hat is ann, and a player has to agree. (swap straw)"

  expect game.enter("bob", "swap straw").contains("offered to swap")
  expect game.enter("ann", "unswap") == "You (the Farmer) swapped back with bob (the Jester)."
  expect game.hat_of("ann") == :cap and game.hat_of("bob") == :straw
  expect game.written_at("bob", "day 1, 8 am")
    .ends_with("ann (the Farmer) swapped back with me (the Jester).")
}

test "a player who has come by the hat since keeps it too, whatever else they've offered" {
  var game = ann_has_swapped("chase cap")
  _ = game.enter("bob", "go court, swap toque")
  _ = game.enter("cat", "borrow bonnet, go court")
  _ = game.enter("bob", each("look", "swap bonnet", "swap wig, doff, wear toque"))
  expect game.refusal("ann", "unswap")
    == "Under the toque is bob, and a player has to agree. (swap toque)"

  _ = game.enter("bob", "swap wig")
  expect game.enter("ann", "unswap") == "You (the Judge) swapped back with bob (the Baker)."
}

test "taking a swap back leaves the partner a later swap of their own" {
  var game = players_have_swapped()
  _ = game.enter("cat", "borrow bonnet, swap cap")
  _ = game.enter("bob", "swap bonnet")
  _ = game.enter("cat", "swap straw")
  _ = game.enter("ann", "unswap, swap bonnet")
  expect game.enter("bob", "unswap") == "You (the Gossip) swapped back with ann (the Jester)."
}

test "once one player has taken a swap back, the other can't" {
  var game = players_have_swapped()
  _ = game.enter("bob", "swap straw")
  _ = game.enter("ann", "unswap, doff")
  _ = game.enter("bob", "wear cap")
  _ = game.enter("ann", "wear straw, swap cap")
  expect game.refusal(each("ann", "bob"), "unswap") == no_swap
}
