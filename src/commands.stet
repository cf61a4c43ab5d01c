// Turns a line that a player typed into a command.
import unicode
import ./diaries { Page }
import ./hats { Hat }
import ./names
import ./places { Place }
import ./powers { Power }
import ./town { Action }
import ./views { View }

pub type Command = view(View) | act(Action) | goals | gazette | diary(Page) | help | quit

pub data Puzzled { hint: Text }

// What a verb makes of the words after it. One that has no use for any ignores them, as in "look
// around", unless it would change something, as in "quit stealing my hat".
type Words = required | optional | ignored | refused

table Verb | words: Words | argument: Str | summary: Str {
  look     | :ignored     | ""            | "see who and what is here"
  hat      | :optional    | "HAT"         | "see what your hat, or another, can do and owes"
  town     | :ignored     | ""            | "see where every hat is"
  go       | :required    | "PLACE"       | "walk to another place"
  say      | :required    | "WORDS"       | "talk to the players who are here"
  greet    | :required    | "HAT"         | "hear what a citizen has to say to your hat"
  wear     | :required    | "HAT"         | "put on a hat that's lying here"
  doff     | :refused     | ""            | "take your hat off, and leave it here"
  chase    | :required    | "HAT"         | "run after a windblown hat, wherever it is"
  swap     | :required    | "HAT"         | "offer your hat for one that's here, or accept an offer"
  unswap   | :refused     | ""            | "take back your hat's last swap, before the bell rings"
  borrow   | :required    | "HAT"         | "ask for the loan of a hat, if you have none"
  lend     | :required    | "NAME"        | "lend your hat to a player who has asked for it"
  promise  | :required    | "HAT"         | "promise your hat's wares to a hat that's here"
  work     | :refused     | ""            | "make what your hat owes, at its workplace"
  deliver  | :refused     | ""            | "hand what you've made to the hats that are here"
  accuse   | :required    | "HAT"         | "at the Court, put a hat that yours resents on trial"
  goals    | :ignored     | ""            | "see your secret goals"
  gazette  | :ignored     | ""            | "read the latest evening paper"
  diary    | :optional    | "PAGE"        | "read what really happened"
  help     | :ignored     | ""            | "show this list"
  quit     | :refused     | ""            | "go home, leaving your hat behind"
}

fn Verb.usage(self) -> Text {
  match @words {
    :required => "{@name} {@argument}"
    :optional => "{@name} [{@argument}]"
    :ignored | :refused => @name
  }
}

fn Verb.accepts(self, argument: Str) -> Bool {
  match @words {
    :required => not argument.is_empty()
    :refused => argument.is_empty()
    :optional | :ignored => true
  }
}

pub fn help() -> Text {
  lines = Verb.all.map(verb => "  {verb.usage().pad_end(14)}{verb.summary}")
  """
    {lines.join("\n")}
    Citizens lend hats up to rank 2, and swap for one at most a rank below theirs.
    Each hat also has a command of its own, which `hat` shows.
    A HAT can be called by its name, role or wares: `toque`, `baker` or `banquet`.
    """
}

pub fn parse(line: Str) -> Command fails Puzzled {
  (first, rest) = line.cut(' ')
  (word, argument) = (first.lower_ascii(), (rest else "").trim())
  if Power.from_name(word) is some(power) { return :act(:wield(power, parse_hat(argument))) }

  verb = Verb.from_name(word) else fail Puzzled { hint: "Eh? Type `help`." }
  if not verb.accepts(argument) { fail Puzzled { hint: "Type: {verb.usage()}" } }

  match verb {
    :look => :view(:look)
    :hat => :view(if argument.is_empty() { :own_hat } else { :hat(parse_hat(argument)) })
    :town => :view(:town)
    :go => :act(:go(parse_place(argument)))
    :say => :act(:say(argument))
    :greet => :act(:greet(parse_hat(argument)))
    :wear => :act(:wear(parse_hat(argument)))
    :doff => :act(:doff)
    :chase => :act(:chase(parse_hat(argument)))
    :swap => :act(:swap(parse_hat(argument)))
    :unswap => :act(:unswap)
    :borrow => :act(:borrow(parse_hat(argument)))
    :lend =>
      :act(:lend(names.parse(argument) else fail Puzzled { hint: "That's no player's name." }))
    :promise => :act(:promise(parse_hat(argument)))
    :work => :act(:work)
    :deliver => :act(:deliver)
    :accuse => :act(:accuse(parse_hat(argument)))
    :goals => :goals
    :gazette => :gazette
    :diary => :diary(if argument.is_empty() { 1 } else { parse_page(argument) })
    :help => :help
    :quit => :quit
  }
}

fn parse_page(word: Str) -> Page {
  if word.to_int() is some(number) and Page.of(number) is some(page) { return page }
  fail Puzzled { hint: "Your diary's pages go from 1, the latest, to {diaries.max_pages}." }
}

fn parse_place(phrase: Str) -> Place {
  parse_choice(phrase, "place", Place.all, place => place.name, (place, word) => word == place.name)
}

fn parse_hat(phrase: Str) -> Hat {
  parse_choice(phrase, "hat", Hat.all, hat => hat.name, (hat, word) => hat.is_called(word))
}

// The phrase is split in two ways, so that the game never guesses. Any mention of a second choice
// is enough to refuse it, even in "the judge's banquet", but only a plain word can make the choice.
fn parse_choice<T: Copy>(
  phrase: Str,
  kind: Str,
  choices: [T],
  name_of: fn(T) -> Text,
  is_called: fn(T, Str) -> Bool,
) -> T {
  mentions = words_without_punctuation(phrase)
  if choices.count(choice => mentions.any(it => is_called(choice, it))) > 1 {
    fail Puzzled { hint: "Name just one {kind}." }
  }

  word = last_word_as_typed(phrase)
  choices.first_where(choice => is_called(choice, word))
    else fail Puzzled { hint: "The {kind}s are: {choices.map(name_of).join(", ")}." }
}

fn words_without_punctuation(phrase: Str) -> List<Text> {
  unicode
    .split_where(phrase, char => char.is_space() or unicode.is_punctuation_or_symbol(char))
    .map(word => word.lower_ascii())
}

// Only its case is changed. "hat" is passed over, for "the straw hat".
fn last_word_as_typed(phrase: Str) -> Text {
  phrase.lower_ascii().words().list().last_where(word => word != "hat") else ""
}

expect parse("Go to the Bakery") == :act(:go(:bakery))
expect parse(each("wear straw", "wear the straw hat", "WEAR Farmer")) == :act(:wear(:straw))
expect parse("say  Hats OFF") == :act(:say("Hats OFF"))

expect parse(
  each("dance", "go", "go moon", "wear hat", "wear cap.", "say", "diary 0", "diary bob")
) fails Puzzled { .. }

expect parse("order a banquet") == :act(:wield(:order, :toque))

expect parse("go moon") fails Puzzled { hint }
  and hint.starts_with("The places are: market, bakery,")

expect parse("wear cap.") fails Puzzled { hint } and hint.starts_with("The hats are: crown, wig,")
