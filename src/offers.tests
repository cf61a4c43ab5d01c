// How an offer to swap or a request to borrow is taken up, and when it ends.
import tasks
import server/scenarios
import ./bustle { players, random_move }
import ./serving { enter, join, with_server }

// Ann, as the Jester, has offered to swap with Bob, as the King.
fn town_with_offer() -> Town {
  var town = quiet_town(["ann", "bob"])
  dress(edit town, "ann", :cap)
  dress(edit town, "bob", :crown)
  go_to(edit town, "ann", :crown)
  _ = play(edit town, "ann", :swap(:crown))
  town
}

test "players swap only when both have asked" {
  var town = town_with_offer()
  _ = play(edit town, "ann", :swap(:crown))
  expect town.crowd.hat_on(ann) == :cap
  _ = play(edit town, "bob", :swap(:cap))
  expect town.crowd.hat_on(ann) == :crown

  // The offer is used up, so swapping back takes both of them too.
  _ = play(edit town, "ann", :swap(:cap))
  expect town.crowd.hat_on(ann) == :crown
}

test "an offer is no good for another hat, or two hours later" {
  var town = town_with_offer()
  if each(true, false) { dress(edit town, "ann", :wig) } else { _ = pass_hours(edit town, 2) }
  hat = town.crowd.hat_on(ann) else panic("there was no wind")
  go_to(edit town, "bob", hat)
  _ = play(edit town, "bob", :swap(hat))
  expect town.crowd.hat_on(ann) == hat
}

// ## In random play

// Like `random_move`, but often asks for a player's hat.
fn haggling_move(town: Town, name: Name, edit turn: Turn) -> (Place, Action) {
  if turn.rng.chance(0.3) and town.crowd.hat_on(:player(turn.pick(town.players()))) is some(hat) {
    return (town.crowd.place_of_hat(hat), turn.pick([Action.swap(hat), :borrow(hat)]))
  }

  random_move(town, name, edit turn)
}

test "in random play, an offer stands until something ends it, and no longer" {
  var turn = Turn(each(0..8)), town = town_with(players), standing = Map<Head, Offer>(), made = 0
  var asked = Map<Head, Head>()
  for _ in 0..2_000 {
    name = turn.pick(players)
    head = Head.player(name)
    if not town.crowd.has(head) {
      town.admit(edit turn, name)
    } else if turn.rng.chance(0.05) {
      // In one hour, a hat can land on a head and blow off again, or blow off and land again.
      lines = pass_hours(edit town, 1, Fortune.draw(edit turn))
      for lucky in players.filter(it => lines.any(line => line.contains("{it} looked up"))) {
        standing.retain((maker, _) => maker != :player(lucky) and asked[maker] != :player(lucky))
      }
    } else if turn.rng.chance(0.02) {
      town.dismiss(edit turn, name)
    } else {
      (place, action) = haggling_move(town, name, edit turn)
      town.walk(edit turn, head, place)
      before = copy town.crowd
      town.act(edit turn, head, action) catch _ { continue }
      if action is :swap(wanted) | :borrow(wanted) {
        standing.swap_remove(head)
        if before.wearer(wanted) is some(:player(other)) and town.crowd.wearer(wanted) != head {
          asked[head] = :player(other)
          standing[head] = Offer { offered: before.hat_on(head), wanted, lapses: town.now + 2 }
          made += 1
        }
      }
    }

    standing.retain(
      (maker, offer) => town.crowd.has(maker)
        and town.crowd.hat_on(maker) == offer.offered
        and town.crowd.wearer(offer.wanted) == asked[maker]
        and town.now < offer.lapses
    )
    expect town.offers == standing

    // `lend` relies on this.
    for _, offer in town.offers {
      expect offer.offered is not none
        or not town.promises.would_repeat(loan_promise(offer.wanted, town.now))
    }
  }

  expect made >= 30
}

// ## On the server

test "when two players offer to swap at once, they swap exactly once" with scenarios {
  with_server(() => {
    for name in ["ann", "bob"] { _ = join(name) }
    _ = enter("ann", "chase straw\ngo tower")
    _ = enter("bob", "chase cap\ngo tower")
    _ = simulate(
      only: [],
      () => tasks.all(() => enter("ann", "swap cap"), () => enter("bob", "swap straw")),
    )
    town = enter("ann", "town")
    expect town.contains("Jester rank 1 tower on you")
      and town.contains("Farmer rank 1 tower on bob")
  })
}

// Ann, as the Jester, offers to swap with Bob, as the Baker, at the Bakery.
fn offer_cap_for_toque() {
  for name in ["ann", "bob"] { _ = join(name) }
  _ = enter("bob", "go bakery\nborrow toque")
  expect enter("ann", "chase cap\ngo bakery\nswap toque").ends_with("who could `swap cap`.")
}

const fresh_offer =
  "You (the Baker) offered to swap hats with ann (the Jester), who could `swap toque`."

const not_asking = "Nobody here called ann is asking to borrow your hat."

test "an offer doesn't come back when its hat is put on again" with scenarios {
  with_server(() => {
    offer_cap_for_toque()
    _ = enter("ann", "doff\nwear cap")
    expect enter("bob", "swap cap").ends_with(fresh_offer)
    town = enter("bob", "town")
    expect town.contains("Jester rank 1 bakery on ann")
      and town.contains("Baker rank 2 bakery on you")
  })
}

test "asking a citizen for a swap ends an offer, though the citizen says no" with scenarios {
  with_server(() => {
    offer_cap_for_toque()
    expect enter("ann", "go palace\nswap crown").contains("Agnes (the King) told you")
    expect enter("bob", "go palace\nswap cap").ends_with(fresh_offer)
  })
}

test "a command that's refused outright leaves an offer standing" with scenarios {
  with_server(() => {
    offer_cap_for_toque()
    expect enter("ann", "swap crown") == "You'll find the crown at the Palace."
    expect enter("bob", "swap cap").contains("You (the Baker) swapped hats with ann (the Jester).")
  })
}

test "a request to borrow ends with any hat, or with asking a citizen" with scenarios {
  with_server(() => {
    for name in ["ann", "bob"] { _ = join(name) }
    _ = enter("bob", "chase cap")
    expect enter("ann", "go tavern\nborrow cap").ends_with("who could `lend ann`.")
    _ = enter("ann", each("chase straw\ndoff\ngo tavern", "go palace\nborrow crown\ngo tavern"))
    expect enter("bob", "lend ann").ends_with(not_asking)
  })
}

test "a request to borrow doesn't outlast leaving town" with scenarios {
  with_server(() => {
    resume = join("ann")
    _ = join("bob")
    _ = enter("bob", "chase cap")
    expect enter("ann", "go tavern\nborrow cap\nquit").contains("who could `lend ann`.")
    expect enter("again", "{resume}\ngo tavern").contains("== The Tavern")
    expect enter("bob", "lend ann").ends_with(not_asking)
  })
}

test "an offer doesn't outlast its own swap" with scenarios {
  with_server(() => {
    offer_cap_for_toque()
    _ = enter("bob", "swap cap\nswap toque")
    expect enter("ann", "swap cap").contains("You (the Baker) swapped hats with bob (the Jester).")
    expect enter("bob", "swap cap").ends_with(fresh_offer)
  })
}

test "an offer can't be taken up by a thief who has pinched the wanted hat" with scenarios {
  with_server(() => {
    for name in ["ann", "bob", "cat"] { _ = join(name) }
    _ = enter("ann", "borrow bonnet")
    _ = enter("bob", "borrow helmet")
    _ = enter("cat", "go tavern\nborrow hood")
    expect enter("ann", "swap helmet").contains("offered to swap hats with bob")

    expect enter("cat", "go market\npinch helmet\nswap bonnet")
      .ends_with("offered to swap hats with ann (the Gossip), who could `swap helmet`.")
    expect enter("ann", "town").contains("Gossip rank 1 market on you")
    expect enter("ann", "swap helmet")
      .starts_with("You (the Gossip) swapped hats with cat (the Constable).")
    expect enter("ann", "unswap").starts_with("Under the bonnet is cat, and a player has to agree.")
  })
}

test "a request to borrow ends when the hat comes off, and doesn't come back with it"
    with scenarios {
  with_server(() => {
    for name in ["ann", "bob", "cat"] { _ = join(name) }
    _ = enter("bob", "chase cap")
    _ = enter("ann", "go tavern\nborrow cap")
    _ = enter("bob", "doff")
    expect enter("cat", "go tavern\nwear cap\nlend ann").ends_with(not_asking)
    _ = enter("cat", "doff")
    expect enter("bob", "wear cap\nlend ann").ends_with(not_asking)

    _ = enter("ann", "borrow cap")
    _ = enter("bob", "lend ann")
    expect enter("ann", "town").contains("Jester rank 1 tavern on you")
  })
}
