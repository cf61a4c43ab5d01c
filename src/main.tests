// The server's own jobs, whatever the command: signing in, connections, races and failures.
import tasks
import server/scenarios {
  checkpoint, close, kill, power_loss, send_sigterm, set_disk_fault, start, wait, write_bytes,
  write_bytes_until,
}
import ./serving {
  enter, hour, join, receive, send, with_calm_server, with_hours_of, with_server,
  with_timeless_server,
}

with scenarios

// ## Signing in

test "a name and its key survive a power failure" {
  with_server(() => {
    resume = join("ann")
    power_loss()
    start([])
    expect enter("other", "join Ann").contains("That name is taken.")
    expect enter("other", resume).contains("Welcome to Brimstead, ann.")
  })
}

test "a key only works for its own name, and a wrong one closes the connection" {
  with_server(() => {
    _ = join("ann")
    stolen = join("bob").replace("bob", each("ann", "nobody", "!"))
    reply = write_bytes("thief", "{stolen}\njoin eve\n", 1s)
    expect reply.bytes().ends_with("That name and key don't go together.\n")
    expect reply.is_closed()
  })
}

test "a bad name can be tried again, but a stranger's protocol can't" {
  with_server(() => {
    expect enter("a", "join r2d2")
      .ends_with("A name is 2 to 16 letters, from a to z, and not \"you\" or \"me\".")
    expect enter("a", "join artoo").contains("Welcome to Brimstead, artoo.")

    reply = write_bytes("b", "EHLO there\njoin eve\n", 1s)
    expect reply.is_closed() and not reply.bytes().contains("Welcome")
  })
}

test "when several players ask for one name at once, one gets it" {
  with_server(() => {
    replies = simulate(only: [], () => tasks.map_index(3, i => enter("client-{i}", "join ann")))
    expect replies.count(reply => reply.contains("Welcome")) == 1
    expect replies.count(reply => reply.contains("That name is taken.")) == 2
  })
}

// ## Connections

test "players see what happens where they are, and not elsewhere" {
  with_server(() => {
    for name in ["ann", "bob", "cat"] { _ = join(name) }
    expect enter("cat", "go tower").contains("== The Tower, day 1, 8 am ==")
    _ = receive("bob")

    expect enter("ann", "say hello\u{1b}[2J\rthere").ends_with("You said: hello [2J there")
    expect receive("bob") == "* ann said: hello [2J there"
    expect receive("cat") == ""
  })
}

test "when several players reach for one hat at once, one gets it" {
  with_server(() => {
    players = ["ann", "bob", "cat"]
    for name in players {
      _ = join(name)
      _ = enter(name, "go meadow")
    }

    replies = simulate(only: [], () => tasks.map(players, name => enter(name, "wear straw")))
    expect replies.count(reply => reply.contains("You put on the straw hat")) == 1
    expect replies.count(reply => reply.contains("Somebody is under the straw hat.")) == 2
  })
}

test "a player who quits leaves their hat behind" {
  with_server(() => {
    _ = join("ann")
    _ = join("bob")
    _ = enter("ann", "go meadow\nwear straw\ngo market")
    expect write_bytes("ann", "quit\n", 1s).is_closed()
    expect receive("bob").ends_with("* ann left the straw hat at the Market. * ann left town.")
  })
}

test "signing in again takes over from the older connection, hat and all" {
  with_server(() => {
    resume = join("ann")
    _ = enter("ann", "go meadow\nwear straw")
    expect enter("laptop", "{resume}\ntown").contains("straw Farmer rank 1 meadow on you")

    reply = write_bytes("ann", "", 1s)
    expect reply.bytes() == "You've signed in somewhere else.\n" and reply.is_closed()
  })
}

test "a player whose connection is lost goes home at the next bell" {
  with_server(() => {
    resume = join("ann")
    _ = enter("ann", "go meadow\nwear straw\ngo market")
    if each(true, false) {
      close("ann")
    } else {
      power_loss()
      start([])
    }

    _ = join("bob")
    wait(hour)
    expect receive("bob").contains("* ann left the straw hat at the Market. * ann left town.")
    expect enter("again", resume).contains("The straw hat is lying here.")
  })
}

test "a player who stops reading holds nobody up" {
  with_server(() => {
    for name in ["ann", "deaf"] { _ = join(name) }
    for _ in 0..20 {
      expect send("ann", "say {"hats ".repeat(100)}\n".repeat(8)).count("You said") == 8
      wait(2s)
    }
  })
}

test "a player isn't thrown out for a line that's too long, and none of it is run" {
  with_server(() => {
    _ = join("ann")
    expect enter("ann", "say {"hat ".repeat(5000)}quit\nsay hi")
      == "That line is too long. You said: hi"
  })
}

// ## The pace of commands

test "a flood of commands is slowed, and none is dropped" {
  with_server(() => {
    _ = join("ann")
    at_once = send("ann", "say hi\n".repeat(60)).count("You said")
    wait(10s)
    expect at_once < 40 and at_once + receive("ann").count("You said") == 60
  })
}

test "signing in again doesn't earn a new burst of commands" {
  with_server(() => {
    resume = join("ann")
    _ = send("ann", "say hi\n".repeat(30))
    expect send("again", "{resume}\n{"say hi\n".repeat(30)}").count("You said") < 15
  })
}

test "however a player comes and goes, they keep to the pace, and don't slow anyone else" {
  with_server(() => {
    resume = join("ann")
    _ = join("bob")
    visit = "{resume}\n{"say hi\n".repeat(each(0, 1, 20))}{each("", "quit\n")}"
    since = checkpoint()
    screens = tasks.map_index(60, max_tasks: each(1, 60), i => send("ann-{i}", visit)).join(" ")
    seconds = (checkpoint().at - since.at).ceil_div(1000)

    answers = ["Welcome to", "You said", "You slip out"].sum(words => screens.count(words))
    expect 20 <= answers <= 30 + 4 * seconds
    expect send("bob", "say ho\n".repeat(20)).count("You said") == 20
  })
}

test "a player can take over from a connection that's using up their pace" {
  with_server(() => {
    resume = join("ann")
    _ = send("ann", "say hi\n".repeat(1000))
    expect enter("laptop", resume).contains("New here?")
    wait(1s)
    expect receive("ann").ends_with("You've signed in somewhere else.")
  })
}

// ## Failures

test "while the disk is full, nothing is announced and time stands still" {
  with_server(() => {
    for name in ["ann", "bob"] { _ = join(name) }
    set_disk_fault(:full)
    expect enter("ann", "borrow bonnet").ends_with("so that may not have happened.")
    wait(hour * 2)
    expect receive("bob") == ""

    set_disk_fault(:ok)
    wait(hour)
    expect receive("bob").contains("-- The bell rings: day 1, 9 am --")
  })
}

test "a shutdown says goodbye, and doesn't wait for players" {
  with_server(() => {
    _ = join("ann")
    since = checkpoint()
    send_sigterm()
    expect since.exit_codes() == [0] and checkpoint().at - since.at < 3000
    expect receive("ann") == "The kingdom is closing for a while. Come back soon."
  })
}

// ## Commands that race the bell

// Types a command more often than the pace allows, so that one is waiting its turn as the bell
// rings. Returns the screen before and after that bell's line.
fn repeat_across_bell(connection: Str, command: Str) -> (Text, Text) {
  at_once = send(connection, "{command}\n".repeat(70))
  wait(15s)
  screen = "{at_once} {receive(connection)}"
  (before, after) = screen.cut_text("-- The bell rings:")
  (before, after else panic("the bell didn't ring"))
}

test "the morning's appointments aren't shown before the morning's bell line" {
  with_server(() => {
    _ = join("ann")
    wait(hour * 12 - 6s)
    _ = receive("ann")
    (evening, morning) = repeat_across_bell("ann", "hat king")
    appointment = "Owes: meet the Judge at the Palace at 11 am."
    expect morning.contains(appointment) and not evening.contains(appointment)
  })
}

test "a refusal that's only true after the bell isn't shown before the bell line" {
  with_server(() => {
    _ = join("ann")
    _ = enter("ann", "borrow helmet\nsummon king")
    wait(hour * 4 - 6s)
    _ = receive("ann")
    (before, after) = repeat_across_bell("ann", "summon constable")
    refusal = "That's the hat on your own head."
    expect before.starts_with("Your hat's power is resting.") and after.contains(refusal)
    expect not before.contains(refusal)
  })
}

// Ann is alone, so only the end of the hour can change an answer.
test "until the next bell line, every answer is the one for the hour that the screen is in" {
  with_server(() => {
    _ = join("ann")
    _ = enter("ann", "chase cap")
    wait(hour * each(11, 12) - 6s)
    _ = receive("ann")

    reading: List<Text> = ["look", "town", "hat", "hat king", "goals", "gazette", "diary"]
    refused: List<Text> = ["deliver", "lend bob", "wear crown", "wear wig", "wear mitre"]
    command = each(reading + refused)
    answer = enter("ann", command)
    (before, _) = repeat_across_bell("ann", command)
    notices = before.replace(answer, "").trim()
    expect before.starts_with(answer) and (notices.is_empty() or notices.starts_with("*"))
    expect not notices.contains("==")
  })
}
