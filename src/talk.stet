// Handles one player's connection.
import error
import net
import tasks
import server/listener
import server/rate
import server/rules
import ./commands
import ./door
import ./hats { Hat }
import ./lobby { Lobby }
import ./names { Name }
import ./refusals { Refusal }
import ./screen
import ./state { database, State, Turnaway, Visit, VisitIsOver }
import ./town { Action }
import ./views

const idle_timeout_in_town = 30m
const command_pace = rate.Rate { name: "commands", n: 4, per: 1s, burst: 30 }
const no_gazette = "The first gazette comes out at 7 pm."
const advice = "Type `town` to find a hat, and `help` for the rest."

pub const options: listener.Options = listener.Options {
  shutdown_timeout: 4s,
  idle_timeout: 5m,
  files_per_connection: 0,
}

pub fn handle_connection(edit connection: listener.Connection) {
  serve(edit connection) catch error.Error(failure) {
    Log.line("can't save a change: {failure}")
    screen.show(edit connection, "The royal archive is in trouble, so that may not have happened.")
  }
}

// `next_notice` is the number of the first notice that this connection hasn't seen, and `hat` is
// the one that the player was last known to have on.
type Session { visit: Visit, next_notice: Int, hat: Hat? = none }

fn serve(edit connection: listener.Connection) {
  pass = door.sign_in(edit connection) else return
  _seat = Lobby.take_seat(pass.name)
  wait_for_turn(edit connection, pass.name)
  ((visit, next_notice), greeting) = database.change(rules.no_caller(), (state, _) => {
    begun = state.begin_visit(pass)
    (begun, welcome(state, begun.0))
  }) catch Turnaway(why) {
    return screen.show(edit connection, why.message)
  }

  connection.idle_timeout = idle_timeout_in_town
  screen.show(edit connection, greeting)
  var session = Session { visit, next_notice }
  session.play(edit connection) catch VisitIsOver(_) {
    screen.show(edit connection, "You've signed in somewhere else.")
  }
}

// This gives the hour that a visit's first notices belong to, so it's written as the visit begins.
fn welcome(state: State, visit: Visit) -> Text {
  look = views.describe(state.town, visit.name, :look)
  "\nWelcome to Brimstead, {visit.name}. {advice}\n\n{state.goals(visit)}\n\n{look}"
}

fn Session.play(edit self, edit connection: listener.Connection) {
  loop {
    _ = @catch_up(edit connection)
    (visit, seen) = (@visit, @next_notice)
    news = database.watch(state => state.next_notice() != seen or not state.is_current(visit))
    connection.mark_idle()
    input = connection.read_line_or(
      screen.max_line_size,
      news.key,
      () => news.is_due(),
    ) catch :too_long {
      connection.skip_line()
      screen.show(edit connection, "That line is too long.")
      continue
    }

    typed = input else continue
    wait_for_turn(edit connection, visit.name)
    line = screen.clean(typed)
    if line.is_empty() { continue }
    command = commands.parse(line) catch puzzled {
      screen.show(edit connection, puzzled.hint)
      continue
    }

    match command {
      :view(view) => @answer(edit connection, state => views.describe(state.town, visit.name, view))
      :act(action) => @act(edit connection, action)
      :goals => @answer(edit connection, state => state.goals(visit))
      :gazette => @answer(edit connection, state => state.press.latest else no_gazette)
      :diary(page) => @answer(edit connection, state => state.diary(visit, page))
      :help => screen.show(edit connection, commands.help())
      :quit => {
        database.change(rules.no_caller(), (state, _) => state.end_visit(visit))
        return screen.show(edit connection, "You slip out of the gate. Nobody notices.")
      }
    }
  }
}

// Slows a player who types faster than a person can, so that they can't flood the others. All of a
// player's connections share the pace.
fn wait_for_turn(edit connection: listener.Connection, name: Name) {
  while not rate.spend(command_pace, name, 1) {
    delay = Duration.from_ms(rate.remaining(command_pace, name).wait_ms)
    connection.flush()
    if tasks.sleep(delay) is not :woke { fail listener.EndReason.aborted }
  }
}

fn Session.answer(edit self, edit connection: listener.Connection, describe: fn(State) -> Text) {
  state = @catch_up(edit connection)
  screen.show(edit connection, describe(state))
}

// Shows the news, and returns the saved state that it leads up to, in which the player is in town.
// Answer only from that, since a later one may be past a bell whose line isn't on the screen yet.
fn Session.catch_up(edit self, edit connection: listener.Connection) -> Frozen<State> {
  state = database.state()
  if not state.is_current(@visit) { fail VisitIsOver {} }
  lines = state.notices_since(@visit, @next_notice)
  @next_notice = state.next_notice()
  screen.show(edit connection, lines.join("\n"))

  // A player who finds themselves in a new hat is told what comes with it.
  hat = state.town.crowd.hat_on(:player(@visit.name))
  if hat != @hat and hat is not none {
    screen.show(edit connection, views.describe(state.town, @visit.name, :own_hat))
  }

  @hat = hat
  state
}

// The player hears of their own action from its notices, which only appear once it's saved.
fn Session.act(edit self, edit connection: listener.Connection, action: Action) {
  database.change(rules.no_caller(), (state, _) => state.act(@visit, action)) catch Refusal(why) {
    return @answer(edit connection, _ => why.message())
  }

  state = @catch_up(edit connection)
  if action is :go(_) {
    screen.show(edit connection, views.describe(state.town, @visit.name, :look))
  }
}

pub fn send_goodbye(socket: net.Conn, reason: listener.EndReason) {
  goodbye = match reason {
    :full => "The road to Brimstead is jammed. Try again soon.\n"
    :draining => "The kingdom is closing for a while. Come back soon.\n"
    :idle => "You doze off, and are wheeled home in a barrow.\n"
    :too_long => "That line is too long.\n"
    :stopped(_) | :closed | :aborted => return
  }

  _ = Net.write(socket, goodbye)
}
