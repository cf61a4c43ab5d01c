// Rings the hours, for as long as anyone is in town.
import tasks
import server/rules
import ./lobby { Lobby }
import ./state { database }

pub fn keep_ringing(hour: Duration) {
  while tasks.sleep(hour) is :woke {
    tasks.isolated(ring) catch why { Log.line("the hour didn't pass: {why}") }
  }
}

// This is also how a player leaves town if their connection was lost, or the server restarted.
fn ring() {
  stays = database.state().stays()
  if stays.is_empty() { return }
  abandoned = stays.filter(stay => not Lobby.is_seated(stay.name))
  database.change(rules.no_caller(), (state, _) => state.ring_bell(abandoned)) catch e {
    Log.line("can't save the hour: {e}")
  }
}
