// Helpers for the tests that type commands, in a kingdom that has no gusts and no whims.
import ./calendar
import ./commands
import ./goals { Goal }
import ./names { Name }
import ./refusals { Refusal }
import ./state { new_kingdom, pass_hour, set_goals, State, Visit }
import ./town { Fortune }
import ./views

pub data Game { state: State, visits: Map<Name, Visit> = Map() }

// Ann, Bob and Cat are in a new kingdom, and each has these goals.
pub fn Game.new(goals: [Goal]) -> Game {
  var game = Game { state: new_kingdom() }
  for name in ["ann", "bob", "cat"] {
    game.visits[name] = game.state.begin_visit(game.state.register(name, "key")).0
    set_goals(edit game.state, name, goals)
  }

  game
}

pub fn Game.shown_since(self, name: Name, first: Int) -> Text {
  @state.notices_since(@visits[name], first).join("\n")
}

// Carries out commands that are separated by commas, and returns what the last one shows.
pub fn Game.enter(edit self, name: Name, lines: Str) -> Text {
  var shown = ""
  for line in lines.split_text(", ") {
    (visit, first) = (@visits[name], @state.next_notice())
    shown = match commands.parse(line) {
      :act(action) => {
        @state.act(visit, action)
        @shown_since(name, first)
      }
      :view(view) => views.describe(@state.town, name, view)
      :goals => @state.goals(visit)
      :gazette => @state.press.latest else ""
      :diary(page) => @state.diary(visit, page)
      :help => commands.help()
      :quit => {
        @state.end_visit(visit)
        ""
      }
    }
  }

  shown
}

// Returns why the command is refused, and checks that it changes nothing.
pub fn Game.refusal(edit self, name: Name, line: Str) -> Text {
  (before, first) = (copy @state.town, @state.next_notice())
  _ = @enter(name, line) catch Refusal(why) {
    expect @state.town == before and @state.next_notice() == first
    return why.message()
  }

  panic("{line} wasn't refused")
}

// Rings bells up to the next one for this hour. Returns what Cat, who is usually a bystander at the
// Market, was shown meanwhile.
pub fn Game.wait_until(edit self, clock: Str) -> Text {
  first = @state.next_notice()
  loop {
    pass_hour(edit @state, Fortune {})
    if calendar.clock(@state.town.now) == clock { return @shown_since("cat", first) }
  }
}

pub fn Game.resume(edit self, name: Name) {
  pass = @state.check_key(name, "key") else panic("everyone has that key")
  @visits[name] = @state.begin_visit(pass).0
}

// Returns the entries under this hour's heading, on the diary's latest page.
pub fn Game.written_at(self, name: Name, stamp: Str) -> Text {
  (_, rest) = @state.diary(@visits[name], 1).cut_text("On {stamp}:\n")
  (rest else "").cut_text("\nOn day").0
}
