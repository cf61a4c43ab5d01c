// What players are told as it happens. Every connection follows one log at its own pace, so a slow
// client holds nobody up.
import server/store
import ./calendar { Time }
import ./events { Event }
import ./names { Name }
import ./narration { Voice }

pub const max_kept = 4_000

// `asides` are secrets that follow the notice, each for one player.
data Notice {
  readers: List<Name>,
  text: Text,
  is_bell: Bool = false,
  asides: List<(Name, Text)> = [],
}

// Notices are numbered in order.
pub type Notices { log: store.Table<Int, Notice, store.Unsaved> = store.Table() }

pub Notices is store.Tables

pub fn Notices.new() -> Notices { Notices {} }

pub fn Notices.next_number(self) -> Int {
  (@log.all().reversed().limit(1).keys().first() else -1) + 1
}

pub fn Notices.post(edit self, take readers: List<Name>, take text: Text) {
  if not readers.is_empty() { @add(Notice { readers, text }) }
}

// A secret takes no number, or other players could count them by what the log drops. It rides on
// the latest notice, so call this only in a change that has posted or announced something.
pub fn Notices.confide(edit self, name: Name, take text: Text) {
  edit latest = @log.get_to_edit(@next_number() - 1) else panic("a secret follows a notice")
  latest.asides.push((name, text))
}

pub fn Notices.ring_bell(edit self, take readers: List<Name>, time: Time) {
  @add(Notice { readers, text: "-- The bell rings: {calendar.stamp(time)} --", is_bell: true })
}

// An old bell line is kept until the next one is old too, since it dates the notices in between.
fn Notices.add(edit self, take notice: Notice) {
  number = @next_number()
  @log.insert(number, notice)

  expired = number - max_kept
  if @log.get(expired)?.is_bell == true {
    for earlier in @log.all().before(expired).keys() { @log.remove(earlier) }
    _ = @log.update(expired, bell => bell.asides.clear())
  } else {
    @log.remove(expired)
  }
}

// A star marks each event, except for the player whose command caused it.
pub fn Notices.announce(edit self, event: Event, commander: Name?) {
  // What nobody sees may still earn someone a feather, which needs a notice to ride on.
  if event.audience.is_empty() { return @add(Notice { readers: [], text: "" }) }

  @post(
    event.audience.filter(name => not event.involves(name)),
    "* {Voice.onlooker.tell(event, event.time)}",
  )
  for name in event.audience.filter(name => event.involves(name)) {
    if event.deed is :arrived { continue }  // They've just been told that they set off.
    text = Voice.second_person(name).tell(event, event.time)
    @post([name], if commander == name { text } else { "* {text}" })
  }
}

// Returns a player's notices, from the one with this number on.
pub fn Notices.since(self, first: Int, name: Name) -> List<Text> {
  var texts = List<Text>()
  if first < @next_number() - max_kept { texts.push("* You daydreamed, and missed a few things.") }
  for row in @log.all().from(first) {
    notice = row.value()
    if notice.readers.has(name) { texts.push(notice.text) }
    for (owner, text) in notice.asides {
      if owner == name { texts.push(text) }
    }
  }

  texts
}

test "a reader gets only their own notices, and is told if some were dropped" {
  var notices = Notices()
  notices.post(["ann"], "for ann")
  notices.post(["bob"], "for bob")
  expect notices.since(0, "ann") == ["for ann"] and notices.since(1, "ann").is_empty()

  for _ in 1..max_kept { notices.post(["bob"], "more") }
  expect notices.since(0, "ann") == ["* You daydreamed, and missed a few things."]
  expect notices.since(1, "bob").size == max_kept
}

test "only the latest of the old bell lines is kept" {
  var notices = Notices()
  for time in 1..=3 { notices.ring_bell(["ann"], time) }
  notices.confide("ann", "a secret, which is dropped as any notice is")
  for _ in 0..max_kept { notices.post(["bob"], "more") }
  expect notices.since(0, "ann")[1..] == ["-- The bell rings: day 1, 11 am --"]
}

test "a secret reaches just its owner, even if it comes of something that nobody saw" {
  var notices = Notices()
  notices.post(["ann", "bob"], "for both")
  seen = notices.next_number()
  doer = events.Figure.empty(:crown)
  unseen = Event {
    time: 0,
    place: :tower,
    deed: :came_to_rest(:crown),
    doer,
    other: none,
    audience: [],
  }

  notices.announce(unseen, none)
  notices.confide("ann", "for ann")
  expect notices.since(seen, "ann") == ["for ann"] and notices.since(0, "bob") == ["for both"]
}
