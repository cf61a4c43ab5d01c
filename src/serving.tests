// The kit for tests that run the real main on a simulated network, disk and clock, and talk to it
// as a client would. Such a test needs `with scenarios`.
import server/scenarios { write_bytes }
import ./events { Turn }
import ./main
import ./town { Fortune }

// ## The server

pub const hour = 30s

fn settings(hour_length: Duration) -> List<Text> {
  ["--listen", "127.0.0.1:8090", "--hour", "{hour_length}"]
}

pub fn with_server(scenario: fn()) { with_hours_of(hour, scenario) }

pub fn with_hours_of(length: Duration, scenario: fn()) {
  scenarios.run(main.main, settings: settings(length), scenario)
}

// No bell rings, however long the server takes to get over a fault.
pub fn with_timeless_server(scenario: fn()) { with_hours_of(1000h, scenario) }

// The bell rings, but brings no gusts and no whims.
pub fn with_calm_server(scenario: fn()) {
  scenarios.run(calm_main, settings: settings(hour), scenario)
}

fn calm_main() -> u8 {
  with Random = Calm() { main.main() }
}

// Gives every hour the same luck: no gust, and a whim only for the cap, which no citizen has.
type Calm { seed: Size }

fn Calm.new() -> Calm {
  var seed = 0
  loop {
    var turn = Turn(seed)
    fortune = Fortune.draw(edit turn)
    if fortune.gust is none and fortune.whim?.schemer == :cap { return Calm { seed } }
    seed += 1
  }
}

Calm is Random {
  fn below(self, n: Int) -> Int {
    if n > 0 { @seed % n } else { 0 }
  }

  fn bytes(self, n: Int) -> List<u8> { List.filled(n, u8(7)) }
}

// ## Clients

// Sends text on the named connection, which stays open, and returns what arrives. Line breaks
// become spaces, so that a test doesn't depend on where the prose is wrapped.
pub fn send(connection: Str, text: Str) -> Text {
  write_bytes(connection, text, 1s).bytes().utf8_lossy().words().list().join(" ")
}

pub fn enter(connection: Str, line: Str) -> Text { send(connection, "{line}\n") }

pub fn receive(connection: Str) -> Text { send(connection, "") }

// Joins on a connection with the player's name, and returns the line that signs them in again.
pub fn join(name: Str) -> Text {
  (_, rest) = enter(name, "join {name}").cut_text("resume {name} ")
  "resume {name} {(rest else panic("{name} couldn't join")).first_bytes(32)}"
}
