// What players are told as it happens. Every connection follows one log at its own pace, so a slow
// client holds nobody up.
import server/store
import ./events { Event }
import ./names { Name }
import ./narration { Voice }

pub const max_kept = 4_000

data Notice { readers: List<Name>, text: Text }

// Notices are numbered in order.
pub type Notices { log: store.Table<Int, Notice, store.Unsaved> = store.Table() }

pub Notices is store.Tables

pub fn Notices.new() -> Notices { Notices {} }

pub fn Notices.next_number(self) -> Int {
  (@log.all().reversed().limit(1).keys().first() else -1) + 1
}

pub fn Notices.post(edit self, take readers: List<Name>, take text: Text) {
  if readers.is_empty() { return }
  number = @next_number()
  @log.insert(number, Notice { readers, text })
  @log.remove(number - max_kept)
}

// A star marks each event, except for the player whose command caused it.
pub fn Notices.announce(edit self, event: Event, commander: Name?) {
  @post(
    event.audience.filter(name => not event.involves(name)),
    "* {Voice.onlooker.tell(event, event.time)}",
  )
  for name in event.audience.filter(name => event.involves(name)) {
    if event.deed is :arrived { continue }  // They've just been told that they set off.
    text = Voice.second_person(name).tell(event, event.time)
    @post([name], if commander == name { text } else { "* {text}" })
  }
}

// Returns a player's notices, from the one with this number on.
pub fn Notices.since(self, first: Int, name: Name) -> List<Text> {
  var texts = List<Text>()
  if first < @next_number() - max_kept { texts.push("* You daydreamed, and missed a few things.") }
  for row in @log.all().from(first) {
    notice = row.value()
    if notice.readers.has(name) { texts.push(notice.text) }
  }

  texts
}

test "a reader gets only their own notices, and is told if some were dropped" {
  var notices = Notices()
  notices.post(["ann"], "for ann")
  notices.post(["bob"], "for bob")
  expect notices.since(0, "ann") == ["for ann"] and notices.since(1, "ann").is_empty()

  for _ in 1..max_kept { notices.post(["bob"], "more") }
  expect notices.since(0, "ann") == ["* You daydreamed, and missed a few things."]
  expect notices.since(1, "bob").size == max_kept
}
