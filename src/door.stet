// The start of a connection, where a player takes a name or shows that one is theirs.
import codec
import server/auth_throttle
import server/listener
import server/rate
import server/rules
import ./names { Name }
import ./screen
import ./state { database, Pass, Turnaway }

const how_to_enter = "New here? Type: join NAME\nBeen before? Type: resume NAME KEY"
const banner = """
       _____
      |     |      WHOEVER WEARS THE HAT
    __|_____|__    In Brimstead, you are what's on your head.

  """

// Names are never given up, so one address mustn't be able to take them all.
const joins_per_address = rate.Rate { name: "joins", n: 200, per: 24h }

type Request = join(name: Text) | resume(name: Text, key: Text)

fn parse(line: Str) -> Request? {
  match line.lower_ascii().words().list() {
    ["join", name] => :join(name)
    ["resume", name, key] => :resume(name, key)
    else => none
  }
}

// Returns none if the connection should be closed.
pub fn sign_in(edit connection: listener.Connection) -> Pass? {
  screen.show(edit connection, "{banner}\n{how_to_enter}")
  loop {
    connection.mark_idle()
    line = screen.clean(connection.read_line(screen.max_line_size))
    if line.is_empty() { continue }
    match parse(line) {
      some(:join(name)) => if join(edit connection, name) is some(pass) { return pass }
      some(:resume(name, key)) => return resume(edit connection, name, key)
      none => {
        // The client may be speaking another protocol, so its later lines mustn't be run.
        screen.show(edit connection, "The gate stays shut. Connect again.\n{how_to_enter}")
        return none
      }
    }
  }
}

fn turn_away(edit connection: listener.Connection, why: Str) -> Pass? {
  screen.show(edit connection, why)
  none
}

fn join(edit connection: listener.Connection, word: Str) -> Pass? {
  name = names.parse(word) else return turn_away(
    edit connection,
    "A name is 2 to 16 letters, from a to z, and not \"you\" or \"me\".",
  )

  if not rate.spend(joins_per_address, "{connection.source()}", 1) {
    return turn_away(edit connection, "Too many have joined from your address today.")
  }

  key = codec.hex(Random.bytes(16))
  pass = database.change(
    rules.no_caller(),
    (state, _) => state.register(name, key),
  ) catch Turnaway(why) {
    return turn_away(edit connection, why.message)
  }

  screen.show(edit connection, "To come back another time, keep this line:\n  resume {name} {key}")
  pass
}

fn resume(edit connection: listener.Connection, word: Str, key: Str) -> Pass? {
  outcome = auth_throttle.attempt(
    auth_throttle.from_conn(connection.socket),
    () => database.state().check_key(try names.parse(word), key),
  )
  match outcome {
    :valid(pass) => pass
    :invalid => turn_away(edit connection, "That name and key don't go together.")
    :try_later => turn_away(edit connection, "Too many wrong keys. Try again later.")
  }
}
