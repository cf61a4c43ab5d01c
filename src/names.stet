// What players call themselves.

// Citizens' names are capitalized, so a player can't pass for one.
pub type Name = Text where 2 <= it.size <= 16 and it.bytes.all(byte => byte is 'a'..='z')

// Ignores the case of the letters.
pub fn parse(word: Str) -> Name? { Name.of(word.lower_ascii()) }

expect parse("Ann") == "ann"
expect parse(each("", "a", "r2d2", "ann b", "é", "abcdefghijklmnopq")) is none
