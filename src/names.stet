// What players call themselves.

// Citizens' names are capitalized, so a player can't pass for one.
pub type Name = Text where 2 <= it.size <= 16 and it.bytes.all(byte => byte is 'a'..='z')

// Ignores the case of the letters. A player called "you" or "me" would seem to be the reader.
pub fn parse(word: Str) -> Name? {
  name = word.lower_ascii()
  if name == "you" or name == "me" { none } else { Name.of(name) }
}

expect parse("Ann") == "ann"
expect parse(each("", "a", "You", "r2d2", "ann b", "é", "abcdefghijklmnopq")) is none
