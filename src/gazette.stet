// Writes the evening gazette. Its reporters are citizens, so all that they bring back is what the
// hats did, and where and when.
import ./calendar { Time }
import ./deeds { Deed }
import ./hats { Hat }
import ./places { Place }
import ./powers { Power }
import ./promises { Promise }

const max_stories = 7
const max_stories_in_a_column = 2
const max_briefs = 10

pub data Report { time: Time, place: Place, deed: Deed }

// The columns are in order of interest. Verdicts come early enough that the first always has room.
type Column = royal | verdict | rescue | pledge | intrigue | scandal | trade | weather | society

pub data Story { column: Column, headline: Text, comment: Text }

fn write(column: Column, headline: Str, comment: Str) -> Story {
  Story { column, headline: headline.upper_ascii(), comment }
}

// Returns none for what isn't news.
pub fn story(report: Report) -> Story? {
  // Players can say anything, including who is under a hat, so their words are never printed.
  claim if report.deed is :said(_) { result is none }

  // Nor is anything that citizens don't notice, such as a hat changing heads.
  claim if not report.deed.is_noticed() { result is none }

  place = report.place.title
  match report.deed {
    :wielded(power, target) => power_story(power, target)
    :kept(promise) => kept_story(promise, place)
    :broke(promise) => broken_story(promise)
    :promised(promise) => write(
      :pledge,
      "{promise.debtor.role} promises {promise.creditor.role} {promise.debtor.trade().goods}",
      "The offer was made at {place}, quite unprompted.",
    )
    :blew_away(hat, toward) => write(
      :weather,
      "{hat.role} takes to the air",
      "Witnesses at {place} admired the cartwheels toward {toward.title}.",
    )
    :caught(hat) | :was_landed_on(hat) => write(
      :rescue,
      "{hat.role} lands safely",
      "Back on two feet at {place}, and not changed in the least.",
    )
    :accused(trial, cause) => write(
      :intrigue,
      "{trial.accuser.role} accuses {trial.accused.role}",
      "The Court was told all about {cause.title}, twice.",
    )
    :was_tried(trial, :guilty(_)) =>
      write(:verdict, "{trial.accused.role} found guilty", "The hat showed no remorse.")
    :was_tried(trial, :acquitted) =>
      write(:verdict, "{trial.accused.role} acquitted", "There is not a stain on the brim.")
    // No citizen notices a hat changing heads.
    :put_on(_) | :took_off(_) | :swapped(_, _) | :swapped_back(_, _) | :borrowed(_) => none
    :offered_swap(_) | :asked_to_borrow | :missed(_, _) | :tumbled_in(_) | :came_to_rest(_) => none
    :came_to_town | :left_town | :set_off(_) | :arrived | :said(_) | :greeted | :remarked(_) => none
    :prepared(_) | :was_bound(_) | :was_reminded(_) | :was_counseled(_) => none
  }
}

fn power_story(power: Power, target: Hat) -> Story {
  role = target.role
  (headline, comment) = match power {
    :order => ("orders {target.trade().goods}", "The {role} is said to be thrilled.")
    :pardon => ("pardons {role}", "The Court found the hat to be of good character.")
    :bless => ("blesses {role}", "It is the brim that is saved, explains the Chapel.")
    :conjure => ("raises wind against {role}", "The Tower blames the season.")
    :summon => ("summons {role}", "The charge will be thought of on arrival.")
    :treat => ("soothes {role} with bun", "All is forgiven, and there were currants.")
    :pinch => ("jostles {role}", "Both were searched, and nothing seems to be missing.")
    :slander => ("tells all about {role}", "This paper would never repeat it. See page two.")
    :mock => ("mocks {role}", "There were eleven verses, and gestures.")
    :goose => ("sets goose on {role}", "The goose declined to comment.")
  }

  write(if power is :order { :royal } else { :intrigue }, "{power.hat().role} {headline}", comment)
}

fn kept_story(promise: Promise, place: Str) -> Story {
  (debtor, creditor) = (promise.debtor.role, promise.creditor.role)
  match promise.duty {
    :goods => write(
      :trade,
      "{debtor} brings {creditor} {promise.debtor.trade().goods}",
      "There was applause at {place}. Nobody else could have done it.",
    )
    :appointment(_) => write(:society, "{debtor} calls on {creditor}", "The weather was discussed.")
    :loan => write(:society, "{debtor} home safe", "Now having a lie-down at {place}.")
  }
}

fn broken_story(promise: Promise) -> Story {
  (debtor, creditor) = (promise.debtor.role, promise.creditor.role)
  match promise.duty {
    :goods => write(
      :scandal,
      "{debtor} lets {creditor} down",
      "No sign of {promise.debtor.trade().goods}. Friends call it quite out of character.",
    )
    :appointment(place) => write(
      :scandal,
      "{debtor} stands up {creditor}",
      "A chair was kept at {place.title} for some time.",
    )
    :loan => write(:scandal, "{debtor} out past curfew", "The {creditor} has made a note.")
  }
}

// `sources` has the position of the report behind each story, and the story's headline.
pub data Edition { text: Text, sources: List<(Int, Text)> }

// Picks the best of the reports since the last evening, and prints them in the order that they
// happened.
pub fn print(now: Time, reports: [Report]) -> Edition {
  var candidates = List<(Int, Story)>(), chosen = List<(Int, Story)>()
  for index, report in reports {
    if story(report) is some(news) { candidates.push((index, news)) }
  }

  by_interest = candidates.sorted_by(((_, news)) => Int(news.column))
  for (index, news) in by_interest {
    column = chosen.filter(((_, other)) => other.column == news.column)
    has_room = chosen.size < max_stories and column.size < max_stories_in_a_column
    if has_room and column.all(((_, other)) => other.headline != news.headline) {
      chosen.push((index, news))
    }
  }

  chosen.sort_by(((index, _)) => index)
  day = calendar.day(now)
  var lines: List<Text> = ["======== THE BRIMSTEAD GAZETTE, evening of day {day} ========"]
  for (index, news) in chosen {
    lines.push("{news.headline} ({calendar.relative(reports[index].time, now)})\n  {news.comment}")
  }

  var briefs = List<Text>()
  for (_, news) in by_interest {
    is_printed = chosen.any(((_, other)) => other.headline == news.headline)
    if not is_printed and news.column is not :society and briefs.size < max_briefs {
      briefs.push_unique(news.headline)
    }
  }

  if not briefs.is_empty() { lines.push("In brief: {briefs.join(" / ")}") }

  kept = reports.count(report => report.deed is :kept(_))
  broken = reports.count(report => report.deed is :broke(_))
  lines.push("Promises kept: {kept}. Broken: {broken}. Everyone remains exactly who they were.")
  Edition { text: lines.join("\n"), sources: chosen.map(((index, news)) => (index, news.headline)) }
}
