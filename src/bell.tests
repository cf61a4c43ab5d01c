// When the bell rings.
import random
import tasks
import server/scenarios { checkpoint, close, set_disk_fault, wait, write_bytes_until }
import ./calendar
import ./serving { enter, hour, join, receive, with_hours_of, with_server }

with scenarios

test "the bell rings the hours, but not for an empty town" {
  with_server(() => {
    wait(hour * 3)
    _ = join("ann")
    wait(hour)
    (_, first_bell) = receive("ann").cut_text("-- The bell rings: ")
    expect first_bell is some(text) and text.starts_with("day 1, 9 am --")
  })
}

// Returns when the bell for this hour rings, in milliseconds.
fn time_of_bell(connection: Str, clock: Str) -> Int {
  line = "-- The bell rings: day 1, {clock} --"
  expect write_bytes_until(connection, "", 1m, it => it.bytes().contains(line))
    .bytes()
    .contains(line)
  checkpoint().at
}

// A reply is only read once it has paused for 100 ms, so these times aren't exact.
fn is_20s_after(later: Int, earlier: Int) -> Bool { 20_000 <= later - earlier <= 20_200 }

test "whoever enters an empty town gets a whole hour, and nobody else delays the bell" {
  with_hours_of(20s, () => {
    wait(18s)
    joined = checkpoint().at
    resume = join("ann")
    wait(10s)
    _ = join("bob")
    nine = time_of_bell("ann", "9 am")
    expect is_20s_after(nine, joined)
    expect is_20s_after(time_of_bell("ann", "10 am"), nine)

    for name in ["ann", "bob"] { _ = enter(name, "quit") }
    wait(15s)
    returned = checkpoint().at
    _ = enter("again", resume)
    if each(false, true) {
      close("again")
      wait(10s)
      _ = enter("again", resume)
    }

    expect is_20s_after(time_of_bell("again", "11 am"), returned)
  })
}

// The bell's rules over again. `due` is in milliseconds, and `in_town` says who is still connected.
data Belfry { now: Int = 0, due: Int = 0, in_town: Map<Text, Bool> = Map() }

fn Belfry.catch_up(edit self) {
  while not @in_town.is_empty() and @due <= checkpoint().at {
    @in_town.retain((_, is_connected) => is_connected)
    if not @in_town.is_empty() { @now += 1 }
    @due += hour.ms()
  }
}

test "however players come and go, an hour runs from a bell or from entering an empty town" {
  with_server(() => {
    var rng = random.new(each(0..6)), belfry = Belfry {}, resumes = Map<Text, Text>(), openings = 0
    for _ in 0..100 {
      // A step is taken just before a bell, just after one or at any time, but never as it rings.
      wait(Duration.from_ms(match rng.below(4) {
        0 => max(belfry.due - checkpoint().at - 1_500, 0)
        1 => max(belfry.due - checkpoint().at + 1_500, 0)
        else => rng.below(hour.ms() / 2)
      }))

      belfry.catch_up()
      if [belfry.due, belfry.due - hour.ms()].any(it => (it - checkpoint().at).abs() < 1_000) {
        wait(2s)
        belfry.catch_up()
      }

      name = if rng.chance(0.7) { "ann" } else { "bob" }
      is_connected = belfry.in_town.get(name) == true
      if not is_connected {
        if belfry.in_town.is_empty() {
          belfry.due = checkpoint().at + hour.ms()
          openings += 1
        }

        belfry.in_town[name] = true
        if resumes.get(name) is some(resume) {
          _ = enter(name, resume)
        } else {
          resumes[name] = join(name)
        }
      }

      expect enter(name, "look").contains(", {calendar.stamp(belfry.now)} ==")
      if rng.chance(0.3) {
        _ = enter(name, "quit")
        close(name)
        belfry.in_town.swap_remove(name)
      } else if rng.chance(0.4) {
        close(name)
        belfry.in_town[name] = false
      }
    }

    expect openings >= 5 and belfry.now >= 5
  })
}

test "a player who enters as the last one leaves and the bell falls due still gets a whole hour" {
  with_server(() => {
    bob = join("bob")
    _ = enter("bob", "quit")
    _ = join("ann")
    _ = time_of_bell("ann", "9 am")
    wait(hour - 1s)

    // The bell falls due while both changes are still being saved.
    set_disk_fault(:slow(4s))
    (_, welcome) = tasks.all(
      () => enter("ann", "quit"),
      () => {
        _ = tasks.sleep(200ms)
        enter("again", bob)
      },
    )
    set_disk_fault(:ok)
    wait(hour - 10s)
    screen = welcome + receive("again")
    expect screen.contains("== The Market, day 1, 9 am ==")
      and not screen.contains("The bell rings")
    _ = time_of_bell("again", "10 am")
  })
}
