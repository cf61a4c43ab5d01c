// What a player can ask to see.
import ./calendar
import ./citizens
import ./crowd { Head }
import ./grudges { Grudge }
import ./hats { Hat }
import ./marks { Mark }
import ./names { Name }
import ./narration { Voice }
import ./places { Place }
import ./powers
import ./promises { Promise }
import ./refusals { Refusal }
import ./town { Town }

pub type View = look | town | own_hat | hat(Hat)

pub fn describe(town: Town, name: Name, view: View) -> Text {
  match view {
    :look => look(town, name)
    :town => survey(town, name)
    :own_hat => {
      hat = town.crowd.hat_on(:player(name)) else return Refusal.bareheaded.message()
      dossier(town, hat)
    }
    :hat(hat) => dossier(town, hat)
  }
}

fn look(town: Town, name: Name) -> Text {
  me = Head.player(name)
  place = town.crowd.place_of(me)
  heading = "== {narration.capitalize(place.title)}, {calendar.stamp(town.now)} =="
  var lines: List<Text> = [heading, place.description]

  others = town.crowd.heads_at(place).filter(head => head != me)
  if not others.is_empty() {
    lines.push("Here: {others.map(head => Voice.onlooker.call(town.figure(head))).join(", ")}.")
  }

  for hat in Hat.all {
    if town.crowd.place_of_hat(hat) != place { continue }
    title = narration.capitalize(hat.title)
    match town.crowd.spot(hat) {
      :worn(_) => {}
      :lying(_) => lines.push("{title} is lying here. (wear {hat.name})")
      :tumbling(_, _) => lines.push("{title} is tumbling about. (chase {hat.name})")
    }
  }

  lines.join("\n")
}

fn survey(town: Town, name: Name) -> Text {
  voice = Voice.second_person(name)
  var lines: List<Text> = ["== Brimstead =="]
  for hat in Hat.all {
    whereabouts = match town.crowd.spot(hat) {
      :worn(head) => "on {voice.call(:bareheaded(head))}"
      :lying(_) => "lying there"
      :tumbling(place, _) => "blowing toward {place.downwind().title}"
    }

    place = town.crowd.place_of_hat(hat)
    label = "{hat.name.pad_end(8)}{hat.role.pad_end(11)}rank {town.marks.rank_of(hat)}"
    lines.push("  {label}  {place.name.pad_end(8)}{whereabouts}")
  }

  lines.push("Places: {Place.all.map(place => place.name).join(", ")}.")
  lines.push("Players in town: {town.players().join(", ")}.")
  lines.join("\n")
}

// All that comes with a hat.
fn dossier(town: Town, hat: Hat) -> Text {
  var lines: List<Text> = ["== The {hat.role} ({hat.name}, rank {hat.rank()}) =="]
  power = powers.of(hat)
  lines.push("Power: `{power.name} HAT`, to {power.summary}.")
  lines.push("Trade: can promise {hat.trade().goods}, and works at {hat.home.title}.")
  lines.push("Daily round: {citizens.round(hat).map(place => place.name).join(", ")}.")

  for promise in town.promises.owed_by(hat).sorted_by(it => it.due) {
    terms = narration.terms(promise, "the {promise.creditor.role}", town.now)
    lines.push("Owes: {terms}. ({next_step(town, promise)})")
  }

  for promise in town.promises.owed_to(hat).filter(it => it.duty is :goods) {
    due = calendar.relative(promise.due, town.now)
    lines.push("Expects: {promise.debtor.trade().goods} from the {promise.debtor.role} by {due}.")
  }

  for trial in town.trials.pending {
    due = calendar.relative(trial.due, town.now)
    if trial.accuser == hat {
      lines.push("Accuses: the {trial.accused.role}, for trial at {due}.")
    }

    if trial.accused == hat {
      lines.push("Accused by: the {trial.accuser.role}, for trial at {due}.")
      if town.grudges.between(trial.accuser, hat) is not none {
        lines.push("To make amends: {narration.amends(trial)}.")
      }
    }
  }

  for mark in Mark.all {
    end = town.marks.end_of(hat, mark) else continue
    lines.push("Until {calendar.relative(end, town.now)}: {mark.description}.")
  }

  for Grudge { holder, target, cause, .. } in town.grudges.all {
    if holder == hat { lines.push("Resents: the {target.role}, for {cause.title}.") }
    if target == hat {
      lines.push("Resented by: the {holder.role}, for {cause.title}.")
    }
  }

  lines.join("\n")
}

fn next_step(town: Town, promise: Promise) -> Text {
  match promise.duty {
    :goods if town.promises.ready.has(promise) =>
      "go {town.crowd.place_of_hat(promise.creditor).name}, deliver"
    :goods => "go {promise.debtor.home.name}, work"
    :loan => "go {promise.debtor.home.name}, doff"
    :appointment(place) => "go {place.name}"
  }
}
