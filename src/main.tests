// These tests run the real main on a simulated network, disk and clock.
import random
import tasks
import server/scenarios {
  checkpoint, close, kill, power_loss, send_sigterm, set_disk_fault, start, wait, write_bytes,
  write_bytes_until,
}
import ./calendar
import ./serving {
  enter, hour, join, receive, send, with_calm_server, with_hours_of, with_server,
  with_timeless_server,
}

with scenarios

test "a name and its key survive a power failure" {
  with_server(() => {
    resume = join("ann")
    power_loss()
    start([])
    expect enter("other", "join Ann").contains("That name is taken.")
    expect enter("other", resume).contains("Welcome to Brimstead, ann.")
  })
}

test "a key only works for its own name, and a wrong one closes the connection" {
  with_server(() => {
    _ = join("ann")
    stolen = join("bob").replace("bob", each("ann", "nobody", "!"))
    reply = write_bytes("thief", "{stolen}\njoin eve\n", 1s)
    expect reply.bytes().ends_with("That name and key don't go together.\n")
    expect reply.is_closed()
  })
}

test "a bad name can be tried again, but a stranger's protocol can't" {
  with_server(() => {
    expect enter("a", "join r2d2")
      .ends_with("A name is 2 to 16 letters, from a to z, and not \"you\" or \"me\".")
    expect enter("a", "join artoo").contains("Welcome to Brimstead, artoo.")

    reply = write_bytes("b", "EHLO there\njoin eve\n", 1s)
    expect reply.is_closed() and not reply.bytes().contains("Welcome")
  })
}

test "when several players ask for one name at once, one gets it" {
  with_server(() => {
    replies = simulate(only: [], () => tasks.map_index(3, i => enter("client-{i}", "join ann")))
    expect replies.count(reply => reply.contains("Welcome")) == 1
    expect replies.count(reply => reply.contains("That name is taken.")) == 2
  })
}

test "players see what happens where they are, and not elsewhere" {
  with_server(() => {
    for name in ["ann", "bob", "cat"] { _ = join(name) }
    expect enter("cat", "go tower").contains("== The Tower, day 1, 8 am ==")
    _ = receive("bob")

    expect enter("ann", "say hello\u{1b}[2J\rthere").ends_with("You said: hello [2J there")
    expect receive("bob") == "* ann said: hello [2J there"
    expect receive("cat") == ""
  })
}

test "when several players reach for one hat at once, one gets it" {
  with_server(() => {
    players = ["ann", "bob", "cat"]
    for name in players {
      _ = join(name)
      _ = enter(name, "go meadow")
    }

    replies = simulate(only: [], () => tasks.map(players, name => enter(name, "wear straw")))
    expect replies.count(reply => reply.contains("You put on the straw hat")) == 1
    expect replies.count(reply => reply.contains("Somebody is under the straw hat.")) == 2
  })
}

test "a player who quits leaves their hat behind" {
  with_server(() => {
    _ = join("ann")
    _ = join("bob")
    _ = enter("ann", "go meadow\nwear straw\ngo market")
    expect write_bytes("ann", "quit\n", 1s).is_closed()
    expect receive("bob").ends_with("* ann left the straw hat at the Market. * ann left town.")
  })
}

test "signing in again takes over from the older connection, hat and all" {
  with_server(() => {
    resume = join("ann")
    _ = enter("ann", "go meadow\nwear straw")
    expect enter("laptop", "{resume}\ntown").contains("straw Farmer rank 1 meadow on you")

    reply = write_bytes("ann", "", 1s)
    expect reply.bytes() == "You've signed in somewhere else.\n" and reply.is_closed()
  })
}

test "a flood of commands is slowed, and none is dropped" {
  with_server(() => {
    _ = join("ann")
    at_once = send("ann", "say hi\n".repeat(60)).count("You said")
    wait(10s)
    expect at_once < 40 and at_once + receive("ann").count("You said") == 60
  })
}

test "signing in again doesn't earn a new burst of commands" {
  with_server(() => {
    resume = join("ann")
    _ = send("ann", "say hi\n".repeat(30))
    expect send("again", "{resume}\n{"say hi\n".repeat(30)}").count("You said") < 15
  })
}

test "however a player comes and goes, they keep to the pace, and don't slow anyone else" {
  with_server(() => {
    resume = join("ann")
    _ = join("bob")
    visit = "{resume}\n{"say hi\n".repeat(each(0, 1, 20))}{each("", "quit\n")}"
    since = checkpoint()
    screens = tasks.map_index(60, max_tasks: each(1, 60), i => send("ann-{i}", visit)).join(" ")
    seconds = (checkpoint().at - since.at).ceil_div(1000)

    answers = ["Welcome to", "You said", "You slip out"].sum(words => screens.count(words))
    expect 20 <= answers <= 30 + 4 * seconds
    expect send("bob", "say ho\n".repeat(20)).count("You said") == 20
  })
}

test "a player can take over from a connection that's using up their pace" {
  with_server(() => {
    resume = join("ann")
    _ = send("ann", "say hi\n".repeat(1000))
    expect enter("laptop", resume).contains("New here?")
    wait(1s)
    expect receive("ann").ends_with("You've signed in somewhere else.")
  })
}

test "the bell rings the hours, but not for an empty town" {
  with_server(() => {
    wait(hour * 3)
    _ = join("ann")
    wait(hour)
    (_, first_bell) = receive("ann").cut_text("-- The bell rings: ")
    expect first_bell is some(text) and text.starts_with("day 1, 9 am --")
  })
}

// Returns when the bell for this hour rings, in milliseconds.
fn time_of_bell(connection: Str, clock: Str) -> Int {
  line = "-- The bell rings: day 1, {clock} --"
  expect write_bytes_until(connection, "", 1m, it => it.bytes().contains(line))
    .bytes()
    .contains(line)
  checkpoint().at
}

// A reply is only read once it has paused for 100 ms, so these times aren't exact.
fn is_20s_after(later: Int, earlier: Int) -> Bool { 20_000 <= later - earlier <= 20_200 }

test "whoever enters an empty town gets a whole hour, and nobody else delays the bell" {
  with_hours_of(20s, () => {
    wait(18s)
    joined = checkpoint().at
    resume = join("ann")
    wait(10s)
    _ = join("bob")
    nine = time_of_bell("ann", "9 am")
    expect is_20s_after(nine, joined)
    expect is_20s_after(time_of_bell("ann", "10 am"), nine)

    for name in ["ann", "bob"] { _ = enter(name, "quit") }
    wait(15s)
    returned = checkpoint().at
    _ = enter("again", resume)
    if each(false, true) {
      close("again")
      wait(10s)
      _ = enter("again", resume)
    }

    expect is_20s_after(time_of_bell("again", "11 am"), returned)
  })
}

// The bell's rules over again. `due` is in milliseconds, and `in_town` says who is still connected.
data Belfry { now: Int = 0, due: Int = 0, in_town: Map<Text, Bool> = Map() }

fn Belfry.catch_up(edit self) {
  while not @in_town.is_empty() and @due <= checkpoint().at {
    @in_town.retain((_, is_connected) => is_connected)
    if not @in_town.is_empty() { @now += 1 }
    @due += hour.ms()
  }
}

test "however players come and go, an hour runs from a bell or from entering an empty town" {
  with_server(() => {
    var rng = random.new(each(0..6)), belfry = Belfry {}, resumes = Map<Text, Text>(), openings = 0
    for _ in 0..100 {
      // A step is taken just before a bell, just after one or at any time, but never as it rings.
      wait(Duration.from_ms(match rng.below(4) {
        0 => max(belfry.due - checkpoint().at - 1_500, 0)
        1 => max(belfry.due - checkpoint().at + 1_500, 0)
        else => rng.below(hour.ms() / 2)
      }))

      belfry.catch_up()
      if [belfry.due, belfry.due - hour.ms()].any(it => (it - checkpoint().at).abs() < 1_000) {
        wait(2s)
        belfry.catch_up()
      }

      name = if rng.chance(0.7) { "ann" } else { "bob" }
      is_connected = belfry.in_town.get(name) == true
      if not is_connected {
        if belfry.in_town.is_empty() {
          belfry.due = checkpoint().at + hour.ms()
          openings += 1
        }

        belfry.in_town[name] = true
        if resumes.get(name) is some(resume) {
          _ = enter(name, resume)
        } else {
          resumes[name] = join(name)
        }
      }

      expect enter(name, "look").contains(", {calendar.stamp(belfry.now)} ==")
      if rng.chance(0.3) {
        _ = enter(name, "quit")
        close(name)
        belfry.in_town.swap_remove(name)
      } else if rng.chance(0.4) {
        close(name)
        belfry.in_town[name] = false
      }
    }

    expect openings >= 5 and belfry.now >= 5
  })
}

test "a player who enters as the last one leaves and the bell falls due still gets a whole hour" {
  with_server(() => {
    bob = join("bob")
    _ = enter("bob", "quit")
    _ = join("ann")
    _ = time_of_bell("ann", "9 am")
    wait(hour - 1s)

    // The bell falls due while both changes are still being saved.
    set_disk_fault(:slow(4s))
    (_, welcome) = tasks.all(
      () => enter("ann", "quit"),
      () => {
        _ = tasks.sleep(200ms)
        enter("again", bob)
      },
    )
    set_disk_fault(:ok)
    wait(hour - 10s)
    screen = welcome + receive("again")
    expect screen.contains("== The Market, day 1, 9 am ==")
      and not screen.contains("The bell rings")
    _ = time_of_bell("again", "10 am")
  })
}

test "a player whose connection is lost goes home at the next bell" {
  with_server(() => {
    resume = join("ann")
    _ = enter("ann", "go meadow\nwear straw\ngo market")
    if each(true, false) {
      close("ann")
    } else {
      power_loss()
      start([])
    }

    _ = join("bob")
    wait(hour)
    expect receive("bob").contains("* ann left the straw hat at the Market. * ann left town.")
    expect enter("again", resume).contains("The straw hat is lying here.")
  })
}

test "the gazette comes out in the evening, and names no one" {
  with_server(() => {
    _ = join("ann")
    expect enter("ann", "gazette").ends_with("The first gazette comes out at 7 pm.")
    _ = enter("ann", "chase straw\nsay I am ann\ngo palace\npromise king")
    wait(hour * 11)
    expect receive("ann").contains("THE BRIMSTEAD GAZETTE, evening of day 1")

    gazette = enter("ann", "gazette")
    expect gazette.contains("FARMER PROMISES KING A PRIZE TURNIP (8 am)")
    expect not gazette.lower_ascii().words().any(word => word is "ann" | "agnes")
  })
}

test "each diary tells its owner who was really under the hats" {
  with_server(() => {
    for name in ["ann", "bob", "cat"] { _ = join(name) }
    _ = enter("ann", "chase straw\ngo palace")
    _ = enter("bob", "chase cap\ngo palace\nswap straw")
    _ = enter("ann", "swap cap")
    expect enter("ann", "diary").contains("I (the Farmer) swapped hats with bob (the Jester).")
    expect enter("bob", "promise king\ndiary")
      .contains("ann (the Farmer) swapped hats with me (the Jester).")
    expect not enter("cat", "diary").contains("swapped")

    wait(hour * 11)
    expect enter("cat", "diary").contains(
      "\"FARMER PROMISES KING A PRIZE TURNIP\"? Really: bob (the Farmer) promised to bring Agnes"
    )
  })
}

test "a player's reading shows nobody else anything, and naming them gets only your own" {
  with_server(() => {
    for name in ["ann", "bob"] { _ = join(name) }
    own_goals = enter("bob", "goals")
    _ = enter("ann", "goals\ndiary")
    expect receive("bob") == ""
    expect enter("bob", "goals ann") == own_goals
    expect enter("bob", "diary ann") == "Your diary's pages go from 1, the latest, to 15."
  })
}

test "a line with extra words is refused, and isn't taken for another command" {
  with_calm_server(() => {
    _ = join("ann")
    _ = enter("ann", "chase cap\ngo palace\nmock king\ndoff\nborrow crown")
    for line in [
      "order a banquet for the judge",
      "order a banquet, for the judge",
      "slander the thief to the king",
    ] {
      expect enter("ann", line) == "Name just one hat."
    }

    expect enter("ann", "go from the palace to the court") == "Name just one place."
    expect enter("ann", "doff the bonnet") == "Type: doff"
    expect enter("ann", "quit stealing my hat") == "Type: quit"

    expect enter("ann", "look around").starts_with("== The Palace")
    expect enter("ann", "order a banquet from the baker")
      .starts_with("You (the King) ordered a banquet from Fenella (the Baker).")
    expect enter("ann", "go to the bakery").contains("== The Bakery")
  })
}

test "while the disk is full, nothing is announced and time stands still" {
  with_server(() => {
    for name in ["ann", "bob"] { _ = join(name) }
    set_disk_fault(:full)
    expect enter("ann", "borrow bonnet").ends_with("so that may not have happened.")
    wait(hour * 2)
    expect receive("bob") == ""

    set_disk_fault(:ok)
    wait(hour)
    expect receive("bob").contains("-- The bell rings: day 1, 9 am --")
  })
}

test "a player who stops reading holds nobody up" {
  with_server(() => {
    for name in ["ann", "deaf"] { _ = join(name) }
    for _ in 0..20 {
      expect send("ann", "say {"hats ".repeat(100)}\n".repeat(8)).count("You said") == 8
      wait(2s)
    }
  })
}

test "a shutdown says goodbye, and doesn't wait for players" {
  with_server(() => {
    _ = join("ann")
    since = checkpoint()
    send_sigterm()
    expect since.exit_codes() == [0] and checkpoint().at - since.at < 3000
    expect receive("ann") == "The kingdom is closing for a while. Come back soon."
  })
}

test "a player isn't thrown out for a line that's too long, and none of it is run" {
  with_server(() => {
    _ = join("ann")
    expect enter("ann", "say {"hat ".repeat(5000)}quit\nsay hi")
      == "That line is too long. You said: hi"
  })
}

// Types a command more often than the pace allows, so that one is waiting its turn as the bell
// rings. Returns the screen before and after that bell's line.
fn repeat_across_bell(connection: Str, command: Str) -> (Text, Text) {
  at_once = send(connection, "{command}\n".repeat(70))
  wait(15s)
  screen = "{at_once} {receive(connection)}"
  (before, after) = screen.cut_text("-- The bell rings:")
  (before, after else panic("the bell didn't ring"))
}

test "the morning's appointments aren't shown before the morning's bell line" {
  with_server(() => {
    _ = join("ann")
    wait(hour * 12 - 6s)
    _ = receive("ann")
    (evening, morning) = repeat_across_bell("ann", "hat king")
    appointment = "Owes: meet the Judge at the Palace at 11 am."
    expect morning.contains(appointment) and not evening.contains(appointment)
  })
}

test "a refusal that's only true after the bell isn't shown before the bell line" {
  with_server(() => {
    _ = join("ann")
    _ = enter("ann", "borrow helmet\nsummon king")
    wait(hour * 4 - 6s)
    _ = receive("ann")
    (before, after) = repeat_across_bell("ann", "summon constable")
    refusal = "That's the hat on your own head."
    expect before.starts_with("Your hat's power is resting.") and after.contains(refusal)
    expect not before.contains(refusal)
  })
}

// Ann is alone, so only the end of the hour can change an answer.
test "until the next bell line, every answer is the one for the hour that the screen is in" {
  with_server(() => {
    _ = join("ann")
    _ = enter("ann", "chase cap")
    wait(hour * each(11, 12) - 6s)
    _ = receive("ann")

    reading: List<Text> = ["look", "town", "hat", "hat king", "goals", "gazette", "diary"]
    refused: List<Text> = ["deliver", "lend bob", "wear crown", "wear wig", "wear mitre"]
    command = each(reading + refused)
    answer = enter("ann", command)
    (before, _) = repeat_across_bell("ann", command)
    notices = before.replace(answer, "").trim()
    expect before.starts_with(answer) and (notices.is_empty() or notices.starts_with("*"))
    expect not notices.contains("==")
  })
}
