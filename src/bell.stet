// Rings the hours, for as long as anyone is in town.
import tasks
import server/rules
import ./lobby { Lobby }
import ./state { database }

// An hour begins after each bell, and begins again whenever a player enters an empty town.
pub fn keep_ringing(hour: Duration) {
  loop {
    openings = database.state().openings
    if tasks.within(hour, () => wait_for_opening(openings)) is :whole(_) { continue }
    if tasks.is_canceled() { return }
    tasks.isolated(() => ring(openings)) catch why { Log.line("the hour didn't pass: {why}") }
  }
}

fn wait_for_opening(openings: Int) {
  while database.state().openings == openings {
    news = database.watch(state => state.openings != openings) catch _ {
      panic("this reads nothing from the disk")
    }

    if not news.key.wait_until(forever, () => news.is_due()) { return }
  }
}

// This is also how a player leaves town if their connection was lost, or the server restarted.
fn ring(openings: Int) {
  stays = database.state().stays()
  if stays.is_empty() { return }
  abandoned = stays.filter(stay => not Lobby.is_seated(stay.name))
  database.change(rules.no_caller(), (state, _) => {
    // An opening may still have been on its way to the disk when the hour ran out.
    if state.openings == openings { state.ring_bell(abandoned) }
  }) catch e {
    Log.line("can't save the hour: {e}")
  }
}
