// What a player can ask to see.
import ./calendar
import ./crowd { Head }
import ./hats { Hat }
import ./names { Name }
import ./narration { Voice }
import ./places { Place }
import ./town { Town }

pub type View = look | town

pub fn describe(town: Town, name: Name, view: View) -> Text {
  match view {
    :look => look(town, name)
    :town => survey(town, name)
  }
}

fn look(town: Town, name: Name) -> Text {
  me = Head.player(name)
  place = town.crowd.place_of(me)
  heading = "== {narration.capitalize(place.title)}, {calendar.stamp(town.now)} =="
  var lines: List<Text> = [heading, place.description]

  others = town.crowd.heads_at(place).filter(head => head != me)
  if not others.is_empty() {
    lines.push("Here: {others.map(head => Voice.onlooker.call(town.figure(head))).join(", ")}.")
  }

  for hat in Hat.all {
    if town.crowd.place_of_hat(hat) != place { continue }
    title = narration.capitalize(hat.title)
    match town.crowd.spot(hat) {
      :worn(_) => {}
      :lying(_) => lines.push("{title} is lying here. (wear {hat.name})")
      :tumbling(_, _) => lines.push("{title} is tumbling about. (chase {hat.name})")
    }
  }

  lines.join("\n")
}

fn survey(town: Town, name: Name) -> Text {
  voice = Voice.second_person(name)
  var lines: List<Text> = ["== Brimstead =="]
  for hat in Hat.all {
    whereabouts = match town.crowd.spot(hat) {
      :worn(head) => "on {voice.call(:bareheaded(head))}"
      :lying(_) => "lying there"
      :tumbling(place, _) => "blowing toward {place.downwind().title}"
    }

    place = town.crowd.place_of_hat(hat)
    lines.push("  {hat.name.pad_end(8)}{hat.role.pad_end(11)}{place.name.pad_end(8)}{whereabouts}")
  }

  lines.push("Places: {Place.all.map(place => place.name).join(", ")}.")
  lines.push("Players in town: {town.players().join(", ")}.")
  lines.join("\n")
}
