// The hats, and what never changes about each.
import ./places { Place }

// `role` is who the citizens take its wearer for, and `home` is where its peg is.
pub table Hat | title: Str         | role: Str   | home: Place {
  crown       | "the crown"        | "King"      | :palace
  wig         | "the wig"          | "Judge"     | :court
  mitre       | "the mitre"        | "Bishop"    | :chapel
  cone        | "the starry cone"  | "Wizard"    | :tower
  helmet      | "the helmet"       | "Constable" | :court
  toque       | "the toque"        | "Baker"     | :bakery
  hood        | "the hood"         | "Thief"     | :tavern
  bonnet      | "the bonnet"       | "Gossip"    | :market
  cap         | "the jingling cap" | "Jester"    | :tavern
  straw       | "the straw hat"    | "Farmer"    | :meadow
}

pub table Hat.rank(self) -> Int {
  :crown                     => 4
  :wig or :mitre or :cone    => 3
  :helmet or :toque or :hood => 2
  :bonnet or :cap or :straw  => 1
}

// What a hat can promise. `labor` is how it's made, at the hat's home.
pub data Trade { word: Str, goods: Str, labor: Str }

pub fn Hat.trade(self) -> Trade {
  (word, goods, labor) = match self {
    :crown => ("knighthood", "a knighthood", "polished up")
    :wig => ("verdict", "a verdict", "dreamed up")
    :mitre => ("sermon", "a sermon", "composed")
    :cone => ("potion", "a potion", "brewed")
    :helmet => ("culprit", "a culprit", "rounded up")
    :toque => ("banquet", "a banquet", "baked")
    :hood => ("spoon", "a silver spoon", "came by")
    :bonnet => ("scandal", "a scandal", "embroidered")
    :cap => ("joke", "a new joke", "dusted off")
    :straw => ("turnip", "a prize turnip", "dug up")
  }

  Trade { word, goods, labor }
}

// A hat can be called by its own name, its role or its wares.
pub fn Hat.is_called(self, word: Str) -> Bool {
  word == @name or word.equals_no_case_ascii(@role) or word == @trade().word
}

test "no word means two hats" {
  hat = each(Hat.all)
  word = each(hat.name, hat.role, hat.trade().word)
  expect Hat.all.filter(other => other.is_called(word)) == [hat]
}
