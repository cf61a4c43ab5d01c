// The days and hours that the screen, the gazette and the diary give. They're read as a player
// would read them: each line belongs to the bell line or the heading above it.
import ./bustle { players, send_out_of_earshot, step_game }
import ./calendar
import ./citizens { Whim }
import ./diaries
import ./events { Turn }
import ./names { Name }
import ./notices
import ./playing { Game }
import ./promises { Promise }
import ./state { set_goals }
import ./town { Fortune }

// ## Deeds near a bell

// Returns a new kingdom in which Ann has the Jester's cap, and these hours have gone by.
fn jester_after(hours: Int) -> Game {
  var game = Game(["ann"])
  _ = game.enter("ann", "chase cap")
  game.pass_hours(hours)
  game
}

// On day 1 at 7 pm, Ann promises the Baker a joke.
fn evening_promise() -> Game {
  var game = jester_after(11)
  _ = game.enter("ann", "go {game.state.town.crowd.place_of_hat(:toque).name}, promise baker")
  game
}

test "a demand that's made as the day ends is shown before the morning's bell" {
  var game = evening_promise()
  game.pass_hours(1)

  evening = game.shown_at("ann", "day 1, 7 pm")
  expect evening.contains("promised to bring Fenella (the Baker) a new joke by 3 pm tomorrow.")
  expect evening.contains(
    "You promised me a new joke by 3 pm tomorrow, you fool. I remember it well."
  )
  expect game.shown_at("ann", "day 2, 8 am")
    .contains("became bound to meet Fenella (the Baker) at the Market at 2 pm.")
  expect game.enter("ann", "hat").contains("Owes: bring the Baker a new joke by 3 pm.")
}

test "a promise that's made after the gazette opens the next one, as yesterday's news" {
  var game = evening_promise()
  game.pass_hours(12)
  expect game.shown_at("ann", "day 2, 7 pm")
    .contains("evening of day 2 ========\nJESTER PROMISES BAKER A NEW JOKE (7 pm yesterday)\n")
}

test "a deadline in the diary is worded for the day of its heading" {
  var game = evening_promise()
  game.pass_hours(12)

  promised = "I (the Jester) promised to bring Fenella (the Baker) a new joke by 3 pm"
  expect game.written_at("ann", "day 2, 7 pm")
    .contains("\"JESTER PROMISES BAKER A NEW JOKE\"? Really: {promised}.")
  expect game.written_at("ann", "day 1, 7 pm").ends_with("{promised} tomorrow.")
}

test "an order that's given as the day ends falls due when it said" {
  var game = jester_after(11)
  game.pass_hours(1, Fortune { whim: Whim { schemer: :crown, victim: :cap } })
  game.pass_hours(11)

  expect game.shown_at("ann", "day 1, 7 pm")
    .contains("became bound to bring Agnes (the King) a new joke by 3 pm tomorrow.")
  expect game.shown_at("ann", "day 2, 3 pm")
    .starts_with("* You (the Jester) failed to bring Agnes (the King) a new joke by 3 pm,")
  expect game.shown_at("ann", "day 2, 7 pm").contains("KING ORDERS A NEW JOKE (7 pm yesterday)")
}

test "a citizen's pinch has the same hour on the screen, in the diary and in the gazette" {
  var game = jester_after(3)
  game.pass_hours(1, Fortune { whim: Whim { schemer: :hood, victim: :cap } })
  expect game.shown_at("ann", "day 1, 11 am").contains("Godfrey (the Thief) jostled you")
  expect game.written_at("ann", "day 1, 11 am").contains("Godfrey (the Thief) jostled me")

  game.pass_hours(7)
  expect game.shown_at("ann", "day 1, 7 pm").contains("THIEF JOSTLES JESTER (11 am)")
}

test "a feather for a citizen's deed has that deed's hour" {
  var game = jester_after(3)
  set_goals(edit game.state, "ann", [:hat_trick(0, [])])
  _ = game.enter("ann", "chase straw, chase cap, doff, go bakery, borrow bonnet")

  game.pass_hours(1, Fortune { whim: Whim { schemer: :hood, victim: :bonnet } })
  expect game.written_at("ann", "day 1, 11 am").contains("having set out to get into four")
  expect game.shown_at("ann", "day 1, 11 am").contains("Your secret goal was to get into four")
}

test "a gust at the evening's bell is in that evening's gazette, and no other" {
  var game = jester_after(10)
  game.pass_hours(1, Fortune { gust: :cap })
  game.pass_hours(12)

  (news, gazette) = game.shown_at("ann", "day 1, 7 pm").cut_text("THE BRIMSTEAD GAZETTE")
  expect news.contains("A gust took the jingling cap off you")
  expect gazette is some(text) and text.contains("JESTER TAKES TO THE AIR (7 pm)\n")
  expect game.state.press.latest is some(next) and not next.contains("JESTER TAKES TO THE AIR")
}

test "a player who misses the dawn by falling behind is still shown its bell line" {
  var game = jester_after(11)
  seen = game.state.next_notice()
  game.pass_hours(1)
  for _ in 0..4_000 { _ = game.enter("ann", "say Hats!") }

  expect game.notices_since("ann", seen)[..3] == [
    "* You daydreamed, and missed a few things.",
    "-- The bell rings: day 2, 8 am --",
    "You (the Jester) said: Hats!",
  ]
}

// ## In random play

data Hour { day: Int, clock: Text }

// The text is just the words. It calls its reader READER, who "was" as anyone else is, and has each
// deadline in full, as in "by <day 2, 3 pm>".
data Line { hour: Hour, text: Text }

// Reads a stamp such as "day 2, 3 pm".
fn read_hour(stamp: Str) -> Hour {
  (day, clock) = stamp.trim_prefix("day ").cut_text(", ")
  Hour { day: day.to_int() else panic("no day"), clock: clock else panic("no hour") }
}

fn read_line(hour: Hour, text: Str) -> Line {
  prose = text.trim_prefix("* ").replace(") were ", ") was ")
  words = prose.words().map(word => word.trim_suffix(".").trim_suffix(","))
  var read = List<Text>(), at = 0
  while at < words.size {
    word = words[at]
    at += 1
    read.push(if word is "I" | "me" | "You" | "you" { "READER" } else { word })
    if word is not ("by" | "at") { continue }

    rest = words[at..]
    clock = match rest {
      ["noon", ..] => rest[..1]
      [_, "am" | "pm", ..] => rest[..2]
      else => continue
    }

    days_ahead = if rest.get(clock.size) == "tomorrow" { 1 } else { 0 }
    read.push("<day {hour.day + days_ahead}, {clock.join(" ")}>")
    at += clock.size + days_ahead
  }

  Line { hour, text: read.join(" ") }
}

expect read_line(read_hour("day 1, 7 pm"), "* You came by. Be here at noon tomorrow.").text
  == "READER came by Be here at <day 2, noon>"

// Everyone signs in on day 1 at 8 am, and stays for four days. Also returns every promise that was
// ever open.
fn play_four_days(seed: Int) -> (Game, Set<Promise>) {
  var game = Game(players), turn = Turn(seed), promises = Set<Promise>()
  while game.state.town.now < 4 * calendar.hours_per_day {
    _ = step_game(edit game, edit turn)
    promises.extend(game.state.town.promises.open)
  }

  (game, promises)
}

fn Game.screen(self, name: Name) -> List<Line> {
  var hour = read_hour("day 1, 8 am"), lines = List<Line>()
  for text in @shown_since(name, 0).lines() {
    match text.strip_prefix("-- The bell rings: ") {
      some(stamp) => hour = read_hour(stamp.trim_suffix(" --"))
      none => lines.push(read_line(hour, text))
    }
  }

  lines
}

fn Game.diary(self, name: Name) -> List<Line> {
  var lines = List<Line>()
  for page in 1..=diaries.max_pages {
    for section in @state.diary(@visits[name], page).split_text("\nOn ").list()[1..] {
      texts = section.lines()
      hour = read_hour(texts[0].trim_suffix(":"))
      for text in texts.filter(it => it.starts_with("  ")) { lines.push(read_line(hour, text)) }
    }
  }

  lines
}

// Returns the hour that a day's gazette gives for one of its headlines.
fn hour_of_story(screen: [Line], day: Int, headline: Str) -> Hour {
  story = screen.first_where(line => line.hour.day == day and line.text.starts_with("{headline} ("))
    else panic("the gazette has no such story")
  time = story.text.trim_prefix("{headline} (").trim_suffix(")")
  match time.strip_suffix(" yesterday") {
    some(clock) => Hour { day: day - 1, clock }
    none => Hour { day, clock: time }
  }
}

// Whether a promise of the kind that the line speaks of really falls due when it says.
fn has_true_deadline(line: Line, promises: Set<Promise>) -> Bool {
  promises.any(promise => {
    subject = match promise.duty {
      :goods => "{promise.debtor.trade().goods} by"
      :appointment(place) => "{place.title} at"
      :loan => "{promise.debtor.home.title} by"
    }

    line.text.contains("{subject} <{calendar.stamp(promise.due)}>")
  })
}

test "every deadline that a player is told is when the promise falls due" {
  (game, promises) = play_four_days(each(0..24))
  for name in players {
    lines = game.screen(name) + game.diary(name)
    deadlines = lines.filter(line => line.text.contains("<day"))
    expect not deadlines.is_empty()
    for line in deadlines { expect has_true_deadline(line, promises) }
  }
}

test "a deed has the same day and hour wherever it's told" {
  (game, _) = play_four_days(each(0..24))
  for name in players {
    screen = game.screen(name)
    for Line { hour, text } in game.diary(name) {
      if text.contains("Really:") { continue }
      shown = text.replace(
        "READER earned a feather having set out to",
        "*** A feather for you! Your secret goal was to",
      )
      expect screen.has(Line { hour, text: shown })
    }
  }
}

test "a gazette story has the day and hour at which its players saw it happen" {
  (game, _) = play_four_days(each(0..24))
  for name in players {
    screen = game.screen(name)
    for entry in game.diary(name) {
      (quoted, some(truth)) = entry.text.cut_text("\"? Really: ") else continue
      if not truth.contains("READER") { continue }
      hour = hour_of_story(screen, entry.hour.day, quoted.trim_prefix("\""))
      expect screen.has(Line { hour, text: truth })
    }
  }
}

test "however many lines a slow reader misses, the rest have the same day and hour" {
  seed = each(0..24)
  var game = play_four_days(seed).0, turn = Turn(seed)
  (reader, talker) = (players[0], players[1])

  // Another player talks, out of earshot, until the start of the game has been dropped.
  send_out_of_earshot(edit game, talker, reader)
  whole = game.screen(reader)
  missed = 1 + turn.rng.below(game.state.next_notice())
  while game.state.next_notice() < notices.max_kept + missed { _ = game.enter(talker, "say Hats!") }

  rest = game.screen(reader)[1..]
  expect rest == whole.last_items(rest.size)
}
