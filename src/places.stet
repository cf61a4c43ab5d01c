// The places of Brimstead. They lie along a ring road, in this order, and the wind blows along it.

pub table Place | title: Str   | description: Str {
  market        | "the Market" | "Stalls sell hatpins, hatboxes and, at the back, food."
  bakery        | "the Bakery" | "The ovens roar. The ceiling has been raised to clear the toque."
  palace        | "the Palace" | "Portraits of forty kings line the hall. All forty show only the crown."
  chapel        | "the Chapel" | "It's the one church in the world where you must keep your hat on."
  court         | "the Court"  | "The dock has a shelf, so that the accused can attend without a wearer."
  tower         | "the Tower"  | "Ninety steps lead up to a telescope, a draught and a stuffed owl."
  meadow        | "the Meadow" | "Turnips stretch to the horizon. A goose is watching you."
  tavern        | "the Tavern" | "This is the Cap and Bells, where nobody ever forgets a brim."
}

pub fn Place.downwind(self) -> Place { Place.all[(Int(self) + 1) % Place.all.size] }

expect Place.market.downwind() == :bakery and Place.tavern.downwind() == :market
