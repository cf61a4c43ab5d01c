// The true record of what happens in town, with the people under the hats.
import random
import ./calendar { Time }
import ./crowd { Head }
import ./deeds { Deed }
import ./hats { Hat }
import ./names { Name }
import ./places { Place }

// Someone or something that takes part in an event.
pub type Figure = hatted(Head, Hat) | bareheaded(Head) | empty(Hat)

pub fn Figure.head(self) -> Head? {
  match self {
    :hatted(head, _) | :bareheaded(head) => head
    :empty(_) => none
  }
}

// `audience` is the players who are told of it as it happens.
pub data Event {
  time: Time,
  place: Place,
  deed: Deed,
  doer: Figure,
  other: Figure?,
  audience: List<Name>,
}

pub fn Event.is_by(self, name: Name) -> Bool { @doer.head() == :player(name) }

pub fn Event.involves(self, name: Name) -> Bool {
  @is_by(name) or (@other is some(other) and other.head() == :player(name))
}

// One change to the town, with the luck that it draws on and the events that it causes.
pub data Turn { rng: random.Rng, events: List<Event> = [] }

pub fn Turn.new(seed: Int) -> Turn { Turn { rng: random.new(seed) } }

pub fn Turn.pick<T: Copy>(edit self, choices: [T]) -> T { choices[@rng.below(choices.size)] }
