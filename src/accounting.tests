// Long games of random play, with the rules that span the whole town checked from outside.
import random
import ./bustle { players, step_town }
import ./calendar
import ./crowd { Citizen }
import ./hats { Hat }
import ./narration { Voice }
import ./press { Press }
import ./town { town_with }

test "hats and promises are always accounted for, and the gazette names nobody" {
  var rng = random.new(each(0..8)), town = town_with(players), press = Press()
  for _ in 0..600 {
    before = copy town
    events = step_town(edit town, players[rng.below(players.size)], rng.below(1 << 62))

    wearers = Hat.all.filter_map(hat => town.crowd.wearer(hat))
    expect Set.of(wearers).size == wearers.size and wearers.all(head => town.crowd.has(head))

    // A promise that's gone was either kept or broken, in public, and only broken when it was due.
    for promise in before.promises.open {
      kept = events.count(event => event.deed == :kept(promise))
      broken = events.count(event => event.deed == :broke(promise))
      expect kept + broken == if town.promises.open.has(promise) { 0 } else { 1 }
      expect broken == 0 or promise.due == town.now
    }

    expect town.promises.open.all(it => town.now < it.due and it.debtor != it.creditor)

    for event in events {
      expect not Voice.onlooker.tell(event, event.time).is_empty()
      press.note(event)
    }

    if town.now != before.now and calendar.is_evening(town.now) {
      gazette = press.publish(town.now).0.lower_ascii()
      expect not players.any(name => gazette.contains(name))
      expect not Citizen.all.any(citizen => gazette.contains(citizen.name))
    }
  }
}
