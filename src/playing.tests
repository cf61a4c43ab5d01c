// The kit for tests that type commands into a whole kingdom and read what each player is shown,
// with no server. There are no gusts and no whims unless a test asks for them.
import ./calendar
import ./commands
import ./goals { Goal }
import ./hats { Hat }
import ./names { Name }
import ./refusals { Refusal }
import ./state { new_kingdom, pass_hour, set_goals, State, Visit }
import ./town { Fortune }
import ./views

pub data Game { state: State, visits: Map<Name, Visit> = Map() }

// These players have joined a new kingdom, and have the goals that chance gave them.
pub fn Game.new(players: [Name]) -> Game {
  var game = Game { state: new_kingdom() }
  for name in players { game.join(name) }
  game
}

// Ann, Bob and Cat have joined a new kingdom, and each has just these goals.
pub fn Game.with_goals(goals: [Goal]) -> Game {
  var game = Game(["ann", "bob", "cat"])
  for name in game.players() { set_goals(edit game.state, name, goals) }
  game
}

// Everyone who has joined, in that order.
pub fn Game.players(self) -> List<Name> { @visits.keys() }

// ## Playing

pub fn Game.join(edit self, name: Name) {
  @visits[name] = @state.begin_visit(@state.register(name, "key")).0
}

pub fn Game.resume(edit self, name: Name) {
  pass = @state.check_key(name, "key") else panic("everyone has that key")
  @visits[name] = @state.begin_visit(pass).0
}

// Carries out commands that are separated by commas, and returns what the last one shows.
pub fn Game.enter(edit self, name: Name, lines: Str) -> Text {
  var shown = ""
  for line in lines.split_text(", ") {
    (visit, first) = (@visits[name], @state.next_notice())
    shown = match commands.parse(line) {
      :act(action) => {
        @state.act(visit, action)
        @shown_since(name, first)
      }
      :view(view) => views.describe(@state.town, name, view)
      :goals => @state.goals(visit)
      :gazette => @state.press.latest else ""
      :diary(page) => @state.diary(visit, page)
      :help => commands.help()
      :quit => {
        @state.end_visit(visit)
        ""
      }
    }
  }

  shown
}

// Returns why the command is refused, and checks that it changes nothing.
pub fn Game.refusal(edit self, name: Name, line: Str) -> Text {
  (before, first) = (copy @state.town, @state.next_notice())
  _ = @enter(name, line) catch Refusal(why) {
    expect @state.town == before and @state.next_notice() == first
    return why.message()
  }

  panic("{line} wasn't refused")
}

pub fn Game.pass_hours(edit self, count: Int, fortune: Fortune = Fortune {}) {
  for _ in 0..count { pass_hour(edit @state, fortune) }
}

// Rings bells up to the next one for this hour. Returns what Cat, who is usually a bystander at the
// Market, was shown meanwhile.
pub fn Game.wait_until(edit self, clock: Str) -> Text {
  first = @state.next_notice()
  loop {
    @pass_hours(1)
    if calendar.clock(@state.town.now) == clock { return @shown_since("cat", first) }
  }
}

// ## Looking

pub fn Game.is_in_town(self, name: Name) -> Bool { @state.is_current(@visits[name]) }

pub fn Game.hat_of(self, name: Name) -> Hat? { @state.town.crowd.hat_on(:player(name)) }

pub fn Game.notices_since(self, name: Name, first: Int) -> List<Text> {
  @state.notices_since(@visits[name], first)
}

pub fn Game.shown_since(self, name: Name, first: Int) -> Text {
  @notices_since(name, first).join("\n")
}

// Returns what's on the screen from the bell line for this hour up to the next one.
pub fn Game.shown_at(self, name: Name, stamp: Str) -> Text {
  (_, rest) = @shown_since(name, 0).cut_text("-- The bell rings: {stamp} --\n")
  (rest else "").cut_text("-- The bell rings").0
}

// Returns the entries under this hour's heading, on the diary's latest page.
pub fn Game.written_at(self, name: Name, stamp: Str) -> Text {
  (_, rest) = @state.diary(@visits[name], 1).cut_text("On {stamp}:\n")
  (rest else "").cut_text("\nOn day").0
}
