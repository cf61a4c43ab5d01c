// What players are told as it happens. Every connection follows one log at its own pace, so a slow
// client holds nobody up.
import server/store
import ./calendar { Time }
import ./events { Event }
import ./names { Name }
import ./narration { Voice }

pub const max_kept = 4_000

data Notice { readers: List<Name>, text: Text, is_bell: Bool = false }

// Notices are numbered in order.
pub type Notices { log: store.Table<Int, Notice, store.Unsaved> = store.Table() }

pub Notices is store.Tables

pub fn Notices.new() -> Notices { Notices {} }

pub fn Notices.next_number(self) -> Int {
  (@log.all().reversed().limit(1).keys().first() else -1) + 1
}

pub fn Notices.post(edit self, take readers: List<Name>, take text: Text) {
  @add(Notice { readers, text })
}

pub fn Notices.ring_bell(edit self, take readers: List<Name>, time: Time) {
  @add(Notice { readers, text: "-- The bell rings: {calendar.stamp(time)} --", is_bell: true })
}

// An old bell line is kept until the next one is old too, since it dates the notices in between.
fn Notices.add(edit self, take notice: Notice) {
  if notice.readers.is_empty() { return }
  number = @next_number()
  @log.insert(number, notice)

  expired = number - max_kept
  if @log.get(expired)?.is_bell == true {
    for earlier in @log.all().before(expired).keys() { @log.remove(earlier) }
  } else {
    @log.remove(expired)
  }
}

// A star marks each event, except for the player whose command caused it.
pub fn Notices.announce(edit self, event: Event, commander: Name?) {
  @post(
    event.audience.filter(name => not event.involves(name)),
    "* {Voice.onlooker.tell(event, event.time)}",
  )
  for name in event.audience.filter(name => event.involves(name)) {
    if event.deed is :arrived { continue }  // They've just been told that they set off.
    text = Voice.second_person(name).tell(event, event.time)
    @post([name], if commander == name { text } else { "* {text}" })
  }
}

// Returns a player's notices, from the one with this number on.
pub fn Notices.since(self, first: Int, name: Name) -> List<Text> {
  var texts = List<Text>()
  if first < @next_number() - max_kept { texts.push("* You daydreamed, and missed a few things.") }
  for row in @log.all().from(first) {
    notice = row.value()
    if notice.readers.has(name) { texts.push(notice.text) }
  }

  texts
}

test "a reader gets only their own notices, and is told if some were dropped" {
  var notices = Notices()
  notices.post(["ann"], "for ann")
  notices.post(["bob"], "for bob")
  expect notices.since(0, "ann") == ["for ann"] and notices.since(1, "ann").is_empty()

  for _ in 1..max_kept { notices.post(["bob"], "more") }
  expect notices.since(0, "ann") == ["* You daydreamed, and missed a few things."]
  expect notices.since(1, "bob").size == max_kept
}

test "only the latest of the old bell lines is kept" {
  var notices = Notices()
  for time in 1..=3 { notices.ring_bell(["ann"], time) }
  for _ in 0..max_kept { notices.post(["bob"], "more") }
  expect notices.since(0, "ann")[1..] == ["-- The bell rings: day 1, 11 am --"]
}
