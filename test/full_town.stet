// Fills the built server's town with players who all talk at once in the longest lines allowed,
// and has each stay for a gazette. It's given the program's path in PROGRAM, and a port in PORT.
import exec
import net
import settings
import tasks

const town_size = 200

// Returns all that arrives, up to and including the chunk in which `end` does.
fn read_until(client: net.Conn, end: Str) -> Text {
  var text = ""
  while not text.contains(end) {
    text.add((client.next() else panic("the connection closed before: {end}")).utf8_lossy())
  }

  text
}

fn name_of(index: Int) -> Text {
  "longnamedhatty{Char(u8(97 + index / 26))}{Char(u8(97 + index % 26))}"
}

fn play(client: net.Conn, name: Str) {
  client.add("say {"x".repeat(508)}\nchase straw\ntown\nlook\nsay {name} is done\n".bytes)
  _ = read_until(client, "said: {name} is done")
  _ = read_until(client, "has what really happened")
  client.add("diary\nquit\n".bytes)
  ending = read_until(client, "Nobody notices.")
  if ending.count("The private diary of") != 1 or not ending.contains("diary of {name}") {
    panic("{name} wasn't shown just their own diary")
  }
}

fn main() {
  program = Env.get("PROGRAM") else panic("PROGRAM isn't set")
  port = settings.port("PORT") else panic("PORT isn't set")
  command = exec.any_program(program, ["--listen", "127.0.0.1:{port}", "--hour", "300ms"])
  :started(server) = exec.start(command, exec.Start { output: :pipe, error: :inherit })
    else panic("the server didn't start")
  if Exec.stream(server, :output)?.next() is none { panic("the server didn't start") }

  var clients = List<net.Conn>()
  for index in 0..town_size {
    client = net.connect("127.0.0.1", port)
    client.add("join {name_of(index)}\n".bytes)
    _ = read_until(client, "Welcome to Brimstead")
    clients.push(client)
  }

  _ = tasks.map_index(town_size, index => play(clients[index], name_of(index)))
  if exec.stop(server, :term, 10s) is not :exited(0) { panic("the server didn't stop cleanly") }
}
