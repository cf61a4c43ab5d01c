// Puts events into words for players, who can see who is under a hat. It's all in the past tense,
// where any verb but "was" is the same for "I", "you" and "Agnes".
import ./calendar { Time }
import ./crowd { Head }
import ./events { Event, Figure }
import ./hats { Hat }
import ./names { Name }
import ./powers { Power }
import ./promises { Promise }
import ./trials { Trial, Verdict }

pub type Voice = onlooker | first_person(Name) | second_person(Name)

pub fn capitalize(text: Str) -> Text { text.first_bytes(1).upper_ascii() + text[1..] }

pub fn Voice.call(self, figure: Figure) -> Text {
  match figure {
    :hatted(head, hat) => "{@call_head(head)} (the {hat.role})"
    :bareheaded(head) => @call_head(head)
    :empty(hat) => "the {hat.role} (an empty hat)"
  }
}

fn Voice.call_head(self, head: Head) -> Text {
  match self {
    :first_person(name) if head == :player(name) => "me"
    :second_person(name) if head == :player(name) => "you"
    else => head.title()
  }
}

// A player's name stays in lower case, even at the start of a sentence.
fn Voice.begin_with(self, figure: Figure) -> Text {
  words = @call(figure)
  some(:player(name)) = figure.head() else return capitalize(words)
  if self == :first_person(name) { return "I" + words.trim_prefix("me") }
  if self == :second_person(name) { capitalize(words) } else { words }
}

fn Voice.past_of_be(self, event: Event) -> Str {
  if self is :second_person(name) and event.is_by(name) { "were" } else { "was" }
}

// Says what the debtor has promised to do. `creditor` is how to refer to the other hat.
pub fn terms(promise: Promise, creditor: Str, now: Time) -> Text {
  due = calendar.relative(promise.due, now)
  match promise.duty {
    :goods => "bring {creditor} {promise.debtor.trade().goods} by {due}"
    :appointment(place) => "meet {creditor} at {place.title} at {due}"
    :loan => "return the borrowed hat to {promise.debtor.home.title} by {due}"
  }
}

// Says what would end the grudge that a trial is about.
pub fn amends(trial: Trial) -> Text {
  Trial { accuser, accused, .. } = trial
  delivery = "bring the {accuser.role} {accused.trade().goods} before the trial"
  favors = "have the Baker treat the {accuser.role}, or the Judge pardon the {accused.role}"
  "{delivery} (promise {accuser.name}, work, deliver), or {favors}"
}

// `now` is the time of the bell line or the heading that the words will be under.
pub fn Voice.tell(self, event: Event, now: Time) -> Text {
  doer = @begin_with(event.doer)
  other = if event.other is some(figure) { @call(figure) } else { "nobody" }
  match event.deed {
    :came_to_town => "{doer} came to town."
    :left_town => "{doer} left town."
    :set_off(place) => "{doer} set off for {place.title}."
    :arrived => "{doer} came by."
    :said(words) => "{doer} said: {words}"
    :greeted => "{doer} bowed to {other}."
    :remarked(remark) => "{doer} told {other}: \"{remark.words(now)}\""
    :put_on(hat) => "{doer} put on {hat.title}, and became the {hat.role}."
    :took_off(hat) => "{doer} left {hat.title} at {event.place.title}."
    :offered_swap(offered) =>
      "{doer} offered to swap hats with {other}, who could `swap {offered.name}`."
    :swapped(_, _) => "{doer} swapped hats with {other}."
    :swapped_back(_, _) => "{doer} swapped back with {other}."
    :asked_to_borrow => {
      asker = event.doer.head() else panic("an empty hat asks for nothing")
      "{doer} asked to borrow a hat from {other}, who could `lend {asker.title()}`."
    }
    :borrowed(hat) => "{doer} borrowed {hat.title} from {other}."
    :blew_away(hat, toward) => {
      from = if event.doer.head() is some(head) { @call_head(head) } else { "the ground" }
      "A gust took {hat.title} off {from}, and bowled it to {toward.title}!"
    }
    :tumbled_in(hat) => "{capitalize(hat.title)} came tumbling in."
    :came_to_rest(hat) => "{capitalize(hat.title)} rolled in, wobbled, and lay still."
    :was_landed_on(hat) =>
      "{doer} looked up just as {hat.title} came down, and became the {hat.role}."
    :missed(hat, toward) => "{doer} dived for {hat.title}, but it skipped on to {toward.title}."
    :caught(hat) => "{doer} caught {hat.title}, and became the {hat.role}."
    :promised(promise) => "{doer} promised to {terms(promise, other, now)}."
    :prepared(promise) => {
      trade = promise.debtor.trade()
      "{doer} {trade.labor} {trade.goods} for the {promise.creditor.role}."
    }
    :kept(promise) => match promise.duty {
      :goods => "{doer} brought {other} {promise.debtor.trade().goods}, as promised."
      :appointment(_) => "{doer} kept an appointment with {other}."
      :loan => "{doer} got back to the right peg in time, and the loan was over."
    }
    :broke(promise) => "{doer} failed to {terms(promise, other, now)}, and earned a grudge."
    :was_bound(promise) => "{doer} became bound to {terms(promise, other, now)}."
    :wielded(power, target) => "{doer} {tell_power(power, target, other)}."
    :was_reminded(promise) => "{doer} had one hour left to {terms(promise, other, now)}."
    :accused(_, cause) => "{doer} accused {other} over {cause.title}."
    :was_counseled(trial) => "{doer} could still make amends: {amends(trial)}."
    :was_tried(_, verdict) => "{doer} {@past_of_be(event)} {tell_verdict(verdict, now)}."
  }
}

fn tell_power(power: Power, target: Hat, other: Str) -> Text {
  match power {
    :order => "ordered {target.trade().goods} from {other}"
    :pardon => "pardoned {other}"
    :bless => "blessed {other}"
    :conjure => "whistled up a wind against {other}"
    :summon => "summoned {other} to the Court"
    :treat => "sweetened {other} with a bun"
    :pinch => "jostled {other}, and came away in {target.title}"
    :slander => "spread a dreadful story about {other}"
    :mock => "sang a rude song about {other}"
    :goose => "set the goose on {other}"
  }
}

fn tell_verdict(verdict: Verdict, now: Time) -> Text {
  match verdict {
    :acquitted => "acquitted"
    :guilty(until) => "found guilty, and disgraced until {calendar.relative(until, now)}"
  }
}
