// The passing states of a hat, each of which wears off at a bell.
import server/store
import ./calendar { Time }
import ./hats { Hat }

// `hours` is how long a mark lasts. A disgrace has no set length, since that's up to its verdict.
pub table Mark | hours: Int? | description: Str {
  warm         | 1           | "still warm from its last head, so no citizen will take it"
  resting      | 4           | "its power is resting"
  blessed      | 3           | "blessed, and so safe from wind and thieves"
  mocked       | 4           | "a laughingstock, and so only of rank 1"
  disgraced    | none        | "in disgrace, and so of rank 1, with no power and no right to accuse"
}

pub type Marks { ends: Map<(Hat, Mark), Time> = Map() }

pub Marks is store.Row

pub fn Marks.new() -> Marks { Marks {} }

pub fn Marks.has(self, hat: Hat, mark: Mark) -> Bool { @ends.has((hat, mark)) }

pub fn Marks.end_of(self, hat: Hat, mark: Mark) -> Time? { @ends.get((hat, mark)) }

// When the hat's disgrace ends, if it's in disgrace.
pub spec fn Marks.sentence(self, hat: Hat) -> Time? { @ends.get((hat, :disgraced)) }

// The rank that citizens give the hat at present.
pub fn Marks.rank_of(self, hat: Hat) -> Int {
  if @has(hat, :mocked) or @has(hat, :disgraced) { 1 } else { hat.rank() }
}

pub fn Marks.add(edit self, hat: Hat, mark: Mark, now: Time) {
  hours = mark.hours else panic("a disgrace is added with its end")
  @add_until(hat, mark, now + hours)
}

pub fn Marks.add_until(edit self, hat: Hat, mark: Mark, end: Time) { @ends[(hat, mark)] = end }

pub fn Marks.pardon(edit self, hat: Hat) { @ends.swap_remove((hat, :disgraced)) }

pub fn Marks.wear_off(edit self, now: Time) {
  claim every hat: Hat {
    @sentence(hat) == if (old self).sentence(hat) is some(end) and now < end { end } else { none }
  }

  @ends.retain((_, end) => now < end)
}
