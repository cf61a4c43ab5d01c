// Each player's private record of what really happened.
import server/store
import ./calendar { Time }
import ./deeds { Deed }
import ./events { Event }
import ./hats { Hat }
import ./names { Name }
import ./narration { Voice }
import ./press { Source }

const entries_per_page = 20
pub const max_pages = 15

// The first page is the latest.
pub type Page = Int where 1 <= it <= max_pages

data Entry { time: Time, text: Text }

// A player's entries are numbered in order. For each hat that's awaiting trial, `litigants` has the
// players who wore it or its accuser at the accusation. The Court itself mustn't know them.
pub type Diaries {
  entries: store.Table<(Name, Int), Entry> = store.Table(),
  litigants: Map<Hat, List<Name>> = Map(),
}

pub Diaries is store.Tables

pub fn Diaries.new() -> Diaries { Diaries {} }

fn Diaries.next_number(self, name: Name) -> Int {
  claim every number: Int { @entries.row((name, number)) is none or number < result }
  claim @entries.row((name, result - 1)) is not none
    or (result == 0 and every number: Int { @entries.row((name, number)) is none })

  (_, last) = @entries.all().under(name).reversed().limit(1).keys().first() else return 0
  last + 1
}

// Drops the oldest entry if the diary is full.
pub fn Diaries.write(edit self, name: Name, time: Time, take text: Text) {
  claim every key: (Name, Int) {
    key.0 == name or @entries.row(key) == (old @entries).row(key)
  }

  number = @next_number(name)
  @entries.insert((name, number), Entry { time, text })
  @entries.remove((name, number - max_pages * entries_per_page))
}

fn is_memorable(deed: Deed) -> Bool {
  match deed {
    :came_to_town | :left_town | :put_on(_) | :took_off(_) | :swapped(_, _) | :borrowed(_) => true
    :blew_away(_, _) | :was_landed_on(_) | :caught(_) | :wielded(_, _) => true
    :promised(_) | :was_bound(_) | :prepared(_) | :kept(_) | :broke(_) => true
    :swapped_back(_, _) | :accused(_, _) | :was_tried(_, _) => true
    :set_off(_) | :arrived | :said(_) | :greeted | :remarked(_) | :was_reminded(_) => false
    :offered_swap(_) | :asked_to_borrow | :tumbled_in(_) | :came_to_rest(_) | :missed(_, _) => false
    :was_counseled(_) => false
  }
}

// Writes an event in the diary of each player who did it, or had it done to them. A verdict is also
// written for those who wore either hat at the accusation, wherever they are now.
pub fn Diaries.note(edit self, event: Event) {
  if not is_memorable(event.deed) { return }
  var writers = event.audience.filter(name => event.involves(name))
  if event.deed is :accused(trial, _) { @litigants[trial.accused] = writers }
  if event.deed is :was_tried(trial, _) {
    litigants = @litigants.swap_remove(trial.accused) else panic("a verdict follows its accusation")
    for name in litigants { writers.push_unique(name) }
  }

  for name in writers {
    @write(name, event.time, Voice.first_person(name).tell(event, event.time))
  }
}

pub fn Diaries.correct_gazette(edit self, name: Name, now: Time, sources: [Source]) {
  for Source { headline, event } in sources {
    @write(name, now, "\"{headline}\"? Really: {Voice.first_person(name).tell(event, now)}")
  }
}

pub fn Diaries.read(self, name: Name, page: Page) -> Text {
  end = @next_number(name) - (page - 1) * entries_per_page
  start = end - entries_per_page
  lay_out(name, page, @slots(name, start), has_earlier: @entries.has((name, start - 1)))
}

// A page's worth of entries, with none for any that's been dropped or was never written.
fn Diaries.slots(self, name: Name, start: Int) -> List<Entry?> {
  claim result.size == entries_per_page
  claim every index in 0..entries_per_page { result[index] == @entries.row((name, start + index)) }

  List.filled_by(entries_per_page, index => @entries.get((name, start + index)))
}

fn lay_out(name: Name, page: Page, slots: [Entry?], has_earlier: Bool) -> Text {
  entries = slots.filter_map(slot => slot)
  if entries.is_empty() { return "That page is blank." }

  var lines: List<Text> = ["== The private diary of {name} =="]
  for hour in entries.chunks_by(entry => entry.time) {
    lines.push("On {calendar.stamp(hour[0].time)}:")
    for entry in hour { lines.push("  {entry.text}") }
  }

  if has_earlier { lines.push("(For earlier entries: diary {page + 1})") }
  lines.join("\n")
}

// What a player reads doesn't depend on what's in any other diary, or on how much.
pub proof fn a_diary_is_private(first: Diaries, second: Diaries, reader: Name, page: Page) {
  require every number: Int {
    first.entries.row((reader, number)) == second.entries.row((reader, number))
  }

  claim if first.read(reader, page) returns one and second.read(reader, page) returns other {
    one == other
  }
}
