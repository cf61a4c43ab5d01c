// The hats, and what never changes about each.
import ./places { Place }

// `role` is who the citizens take its wearer for, and `home` is where its peg is.
pub table Hat | title: Str         | role: Str   | home: Place {
  crown       | "the crown"        | "King"      | :palace
  wig         | "the wig"          | "Judge"     | :court
  mitre       | "the mitre"        | "Bishop"    | :chapel
  cone        | "the starry cone"  | "Wizard"    | :tower
  helmet      | "the helmet"       | "Constable" | :court
  toque       | "the toque"        | "Baker"     | :bakery
  hood        | "the hood"         | "Thief"     | :tavern
  bonnet      | "the bonnet"       | "Gossip"    | :market
  cap         | "the jingling cap" | "Jester"    | :tavern
  straw       | "the straw hat"    | "Farmer"    | :meadow
}

// A hat can be called by its own name or by its role.
pub fn Hat.is_called(self, word: Str) -> Bool { word == @name or word.equals_no_case_ascii(@role) }

test "no word means two hats" {
  hat = each(Hat.all)
  word = each(hat.name, hat.role)
  expect Hat.all.filter(other => other.is_called(word)) == [hat]
}
