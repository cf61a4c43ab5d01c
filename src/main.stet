// hats --listen HOST:PORT [--data DIR] [--hour DURATION]
//
// The server for Whoever Wears the Hat. README.md says how to play.
import cli
import net
import system
import tasks
import server/listener
import server/saved_state
import ./bell
import ./diaries
import ./goals
import ./lobby { Lobby, Seats }
import ./marks
import ./promises
import ./state { database }
import ./talk
import ./town
import ./trials

// A promise is recorded as kept in just one place, whose callers prove that its terms are met.
claim never uses promises.Promises.fulfill except [town.Town.fulfill]

// Likewise, only work records goods as made.
claim never uses promises.Promises.prepare except [town.Town.work]

// A trial begins only with an accusation, and is ended and judged in just one place.
claim never uses trials.Trials.add except [town.Town.accuse]
claim never uses trials.Trials.call except [town.Town.hold_trials]
claim never uses town.Town.judge except [town.Town.hold_trials]

// Nothing uses a power but the one method that refuses a hat in disgrace.
claim never uses town.Town.take_effect except [town.Town.wield]

// Disgrace is ended only by a power, or by the clock.
claim never uses marks.Marks.pardon except [town.Town.take_effect]
claim never uses marks.Marks.wear_off except [town.Town.advance_clock]

// A diary and a list of goals are only read out for a Visit, which takes their owner's key.
claim never uses diaries.Diaries.read except [state.State.diary]
claim never uses goals.Ambitions.describe except [state.State.goals]

type HourLength = Duration where it >= 10ms, "must be at least 10ms"

data Options is cli.Cli {
  listen: net.Address,     // where players connect
  data: cli.File?,         // the folder that holds the kingdom (data by default)
  hour: HourLength = 20s,  // how long an hour in the kingdom lasts
}

fn serve(options: Options) {
  address = options.listen
  has_listened = listener.serve(
    address.host,
    address.port,
    talk.options,
    port => Console.line("listening on {address.line_with_port(port)}"),
    connection => talk.handle_connection(edit connection),
    talk.send_goodbye,
    background: () => bell.keep_ringing(options.hour),
  )
  if not has_listened { tasks.quit(1) }
}

fn main() {
  system.private_file_modes()  // so that this machine's other users can't read the diaries
  options = cli.read<Options>("hats")
  data: Path = options.data?.path() else "data"
  with saved_state.Store = database.open_in(data, saved_state.Options {}), Lobby = Seats() {
    database.upkeep().run(() => serve(options))
  }
}
