// Lines of several words, drawn at random, for each command that takes a hat, a place or nothing.
import random
import server/scenarios
import ./serving { enter, join, with_calm_server }

// None of these names a hat or a place, though some begin or end like one.
const fillers: List<Text> = ["the", "for", "hat", "captain", "baking", "wigé", "courtly", "cone2"]
const attachments: List<Text> = ["#", "#", "#,", "(#)", "#'s", "“#”", "#…", "_#_"]
const gaps: List<Text> = [" ", " ", "  ", ",", "/", "—"]

fn pick<T: Copy>(edit rng: random.Rng, choices: [T]) -> T { choices[rng.below(choices.size)] }

// Mixes the words with fillers and punctuation, in either case. The last is left plain, at the end.
fn phrase_of(edit rng: random.Rng, words: [Text]) -> Text {
  var phrase = ""
  for word in words[..words.size - 1] {
    for piece in [word, pick(edit rng, fillers)] {
      phrase.add(pick(edit rng, attachments).replace("#", piece) + pick(edit rng, gaps))
    }
  }

  phrase.add(" {pick(edit rng, fillers)} {words[words.size - 1]}")
  if rng.chance(0.3) { phrase.upper_ascii() } else { phrase }
}

test "a command that wants a hat gets the only one that's named, or is refused" {
  verbs = Verb.all.filter(verb => verb.argument.contains("HAT")).map(verb => verb.name)
  command = each(verbs + Power.all.map(power => power.name))
  var rng = random.new(0)
  for _ in 0..300 {
    choices = [pick(edit rng, Hat.all), pick(edit rng, Hat.all)]
    named = List.filled_by(1 + rng.below(3), _ => pick(edit rng, choices))
    words = named.map(hat => "{pick(edit rng, [hat.name, hat.role, hat.trade().word])}")
    line = "{command} {phrase_of(edit rng, words)}"
    if named.all(hat => hat == named[0]) {
      expect parse(line) == parse("{command} {named[0].name}")
    } else {
      ending = pick(edit rng, ["", ".", " please"])
      expect parse(line + ending) fails Puzzled { hint: "Name just one hat." }
    }
  }
}

test "`go` gets the only place that's named, or is refused" {
  var rng = random.new(0)
  for _ in 0..1_000 {
    choices = [pick(edit rng, Place.all), pick(edit rng, Place.all)]
    named = List.filled_by(1 + rng.below(3), _ => pick(edit rng, choices))
    line = "go {phrase_of(edit rng, named.map(place => "{place.name}"))}"
    if named.all(place => place == named[0]) {
      expect parse(line) == :act(:go(named[0]))
    } else {
      ending = pick(edit rng, ["", ".", " please"])
      expect parse(line + ending) fails Puzzled { hint: "Name just one place." }
    }
  }
}

// This goes by the table, so it covers a command that's added later.
test "a command that takes no words is refused with any, unless it only shows something" {
  verb = each(Verb.all.filter(it => it.argument.is_empty()))
  command = parse(verb.name)
  expect parse("{verb.name}  ") == command

  line = "{verb.name} {each("it", "hat", "the bonnet", "!", verb.name)}"
  if command is :act(_) | :quit {
    expect parse(line) fails Puzzled { hint } and hint == "Type: {verb.name}"
  } else {
    expect parse(line) == command
  }
}

test "a line with extra words is refused, and isn't taken for another command" with scenarios {
  with_calm_server(() => {
    _ = join("ann")
    _ = enter("ann", "chase cap\ngo palace\nmock king\ndoff\nborrow crown")
    for line in [
      "order a banquet for the judge",
      "order a banquet, for the judge",
      "slander the thief to the king",
    ] {
      expect enter("ann", line) == "Name just one hat."
    }

    expect enter("ann", "go from the palace to the court") == "Name just one place."
    expect enter("ann", "doff the bonnet") == "Type: doff"
    expect enter("ann", "quit stealing my hat") == "Type: quit"

    expect enter("ann", "look around").starts_with("== The Palace")
    expect enter("ann", "order a banquet from the baker")
      .starts_with("You (the King) ordered a banquet from Fenella (the Baker).")
    expect enter("ann", "go to the bakery").contains("== The Bakery")
  })
}

test "a newcomer's slips each get their own answer" with scenarios {
  with_calm_server(() => {
    _ = join("ann")
    for (line, answer) in [
      ("go to the market", "You're already at the Market."),
      ("lend r2d2", "That's no player's name."),
      ("lend you", "That's no player's name."),
      ("lend", "Type: lend NAME"),
      ("lend bob", "You have no hat, so you're nobody."),
      ("diary 2", "That page is blank."),
    ] {
      expect enter("ann", line) == answer
    }
  })
}
