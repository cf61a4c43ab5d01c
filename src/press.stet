// Collects the day's news, and keeps the latest gazette.
import server/store
import ./calendar { Time }
import ./events { Event }
import ./gazette { Edition, Report }

pub type Press { news: store.Table<Int, Event> = store.Table(), pub readonly latest: Text? = none }

pub Press is store.Tables

pub fn Press.new() -> Press { Press {} }

// This is all of an event that reaches the gazette.
fn report_of(event: Event) -> Report {
  Report { time: event.time, place: event.place, deed: event.deed }
}

pub fn Press.note(edit self, event: Event) {
  if gazette.story(report_of(event)) is none { return }
  @news.insert(@news.size(), Event { ..copy event, audience: [] })
}

// The event behind one of the gazette's headlines.
pub data Source { headline: Text, event: Event }

// Prints what has been noted since the last edition, and returns the text and its sources.
pub fn Press.publish(edit self, now: Time) -> (Text, List<Source>) {
  events = @news.all().values()
  @news.clear()
  edition = gazette.print(now, events.map(report_of))
  @latest = edition.text
  (
    edition.text,
    edition.sources.map(((index, headline)) => Source { headline, event: events[index] }),
  )
}
