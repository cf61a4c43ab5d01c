// Turns a line that a player typed into a command.
import unicode
import ./diaries { Page }
import ./hats { Hat }
import ./names
import ./places { Place }
import ./powers { Power }
import ./town { Action }
import ./views { View }

pub type Command = view(View) | act(Action) | goals | gazette | diary(Page) | help | quit

pub data Puzzled { hint: Text }

table Verb | argument: Str | summary: Str {
  look     | ""            | "see who and what is here"
  hat      | "[HAT]"       | "see what your hat, or another, can do and owes"
  town     | ""            | "see where every hat is"
  go       | "PLACE"       | "walk to another place"
  say      | "WORDS"       | "talk to the players who are here"
  greet    | "HAT"         | "hear what a citizen has to say to your hat"
  wear     | "HAT"         | "put on a hat that's lying here"
  doff     | ""            | "take your hat off, and leave it here"
  chase    | "HAT"         | "run after a windblown hat, wherever it is"
  swap     | "HAT"         | "offer your hat for one that's here, or accept an offer"
  unswap   | ""            | "take back your hat's last swap, before the bell rings"
  borrow   | "HAT"         | "ask for the loan of a hat, if you have none"
  lend     | "NAME"        | "lend your hat to a player who has asked for it"
  promise  | "HAT"         | "promise your hat's wares to a hat that's here"
  work     | ""            | "make what your hat owes, at its workplace"
  deliver  | ""            | "hand what you've made to the hats that are here"
  accuse   | "HAT"         | "at the Court, put a hat that yours resents on trial"
  goals    | ""            | "see your secret goals"
  gazette  | ""            | "read the latest evening paper"
  diary    | "[PAGE]"      | "read what really happened"
  help     | ""            | "show this list"
  quit     | ""            | "go home, leaving your hat behind"
}

fn Verb.usage(self) -> Text { "{@name} {@argument}".trim_end() }

// A verb that takes no words ignores any, as in "look around", unless it would change something.
fn Verb.accepts(self, argument: Str) -> Bool {
  if argument.is_empty() { return @argument.is_empty() or @argument.starts_with("[") }
  self is not :doff | :unswap | :work | :deliver | :quit
}

pub fn help() -> Text {
  lines = Verb.all.map(verb => "  {verb.usage().pad_end(14)}{verb.summary}")
  """
    {lines.join("\n")}
    Citizens lend hats up to rank 2, and swap for one at most a rank below theirs.
    Each hat also has a command of its own, which `hat` shows.
    A HAT can be called by its name, role or wares: `toque`, `baker` or `banquet`.
    """
}

pub fn parse(line: Str) -> Command fails Puzzled {
  (first, rest) = line.cut(' ')
  (word, argument) = (first.lower_ascii(), (rest else "").trim())
  if Power.from_name(word) is some(power) { return :act(:wield(power, parse_hat(argument))) }

  verb = Verb.from_name(word) else fail Puzzled { hint: "Eh? Type `help`." }
  if not verb.accepts(argument) { fail Puzzled { hint: "Type: {verb.usage()}" } }

  match verb {
    :look => :view(:look)
    :hat => :view(if argument.is_empty() { :own_hat } else { :hat(parse_hat(argument)) })
    :town => :view(:town)
    :go => :act(:go(parse_place(argument)))
    :say => :act(:say(argument))
    :greet => :act(:greet(parse_hat(argument)))
    :wear => :act(:wear(parse_hat(argument)))
    :doff => :act(:doff)
    :chase => :act(:chase(parse_hat(argument)))
    :swap => :act(:swap(parse_hat(argument)))
    :unswap => :act(:unswap)
    :borrow => :act(:borrow(parse_hat(argument)))
    :lend =>
      :act(:lend(names.parse(argument) else fail Puzzled { hint: "That's no player's name." }))
    :promise => :act(:promise(parse_hat(argument)))
    :work => :act(:work)
    :deliver => :act(:deliver)
    :accuse => :act(:accuse(parse_hat(argument)))
    :goals => :goals
    :gazette => :gazette
    :diary => :diary(if argument.is_empty() { 1 } else { parse_page(argument) })
    :help => :help
    :quit => :quit
  }
}

// Picks out the word that matters in "to the Bakery" or "the straw hat".
fn noun(phrase: Str) -> Text {
  phrase.lower_ascii().words().list().last_where(word => word != "hat") else ""
}

// Every word that might name something, whatever punctuation is attached to it.
fn bare_words(phrase: Str) -> List<Text> {
  unicode
    .split_where(phrase, char => char.is_space() or unicode.is_punctuation_or_symbol(char))
    .map(word => word.lower_ascii())
}

fn parse_page(word: Str) -> Page {
  if word.to_int() is some(number) and Page.of(number) is some(page) { return page }
  fail Puzzled { hint: "Your diary's pages go from 1, the latest, to {diaries.max_pages}." }
}

fn parse_place(phrase: Str) -> Place {
  words = bare_words(phrase)
  if Place.all.count(place => words.has(place.name)) > 1 {
    fail Puzzled { hint: "Name just one place." }
  }

  Place.from_name(noun(phrase))
    else fail Puzzled { hint: "The places are: {Place.all.map(place => place.name).join(", ")}." }
}

fn parse_hat(phrase: Str) -> Hat {
  words = bare_words(phrase)
  if Hat.all.count(hat => words.any(it => hat.is_called(it))) > 1 {
    fail Puzzled { hint: "Name just one hat." }
  }

  word = noun(phrase)
  Hat.all.first_where(hat => hat.is_called(word))
    else fail Puzzled { hint: "The hats are: {Hat.all.map(hat => hat.name).join(", ")}." }
}

expect parse("Go to the Bakery") == :act(:go(:bakery))
expect parse(each("wear straw", "wear the straw hat", "WEAR Farmer")) == :act(:wear(:straw))
expect parse("say  Hats OFF") == :act(:say("Hats OFF"))

expect parse(
  each("dance", "go", "go moon", "wear hat", "wear cap.", "say", "diary 0", "diary bob")
) fails Puzzled { .. }

expect parse("order a banquet") == :act(:wield(:order, :toque))
