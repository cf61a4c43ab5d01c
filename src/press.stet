// Collects the day's news, and keeps the latest gazette.
import server/store
import ./calendar { Time }
import ./events { Event }
import ./gazette { Edition, Report }

pub type Press { news: store.Table<Int, Event> = store.Table(), pub readonly latest: Text? = none }

pub Press is store.Tables

pub fn Press.new() -> Press {
  claim result.reports().is_empty() and result.is_numbered()

  Press {}
}

// This is all of an event that reaches the gazette.
fn report_of(event: Event) -> Report {
  Report { time: event.time, place: event.place, deed: event.deed }
}

// What the next edition will be made from. It spells out what `report_of` may let through.
spec fn Press.reports(self) -> List<Report> {
  @news.entries()
    .map(((_, event)) => Report { time: event.time, place: event.place, deed: event.deed })
}

spec fn Press.is_numbered(self) -> Bool {
  every (number, _) in @news.entries() { number < @news.entries().size }
}

pub fn Press.note(edit self, event: Event) {
  // What's filed depends on when, where and what, and not on who did it or saw it.
  spec report = Report { time: event.time, place: event.place, deed: event.deed }
  claim @latest == old @latest
  claim if (old self).is_numbered() {
    @is_numbered()
      and @reports()
        == (old self).reports() + if gazette.story(report) is none { [] } else { [report] }
  }

  if gazette.story(report_of(event)) is none { return }
  @news.insert(@news.size(), Event { ..copy event, audience: [] })
}

// The event behind one of the gazette's headlines.
pub data Source { headline: Text, event: Event }

// Prints what has been noted since the last edition, and returns the text and its sources.
pub fn Press.publish(edit self, now: Time) -> (Text, List<Source>) {
  // The paper is made from the reports alone, and they have no room for a head.
  claim result.0 == gazette.print(now, (old self).reports()).text and @latest == result.0
  claim @reports().is_empty() and @is_numbered()

  events = @news.all().values()
  @news.clear()
  edition = gazette.print(now, events.map(report_of))
  @latest = edition.text
  (
    edition.text,
    edition.sources.map(((index, headline)) => Source { headline, event: events[index] }),
  )
}
