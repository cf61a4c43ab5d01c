// Why something can't be done.
import ./hats { Hat }
import ./places { Place }

pub type Refusal =
  | already_there(Place)
  | bareheaded
  | elsewhere(Hat, Place)
  | own_hat
  | is_worn(Hat)
  | is_tumbling(Hat)

pub fn Refusal.message(self) -> Text {
  match self {
    :already_there(place) => "You're already at {place.title}."
    :bareheaded => "You have no hat, so you're nobody."
    :elsewhere(hat, place) => "You'll find {hat.title} at {place.title}."
    :own_hat => "That's the hat on your own head."
    :is_worn(hat) => "Somebody is under {hat.title}."
    :is_tumbling(hat) => "It won't hold still. (chase {hat.name})"
  }
}
