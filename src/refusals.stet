// Why something can't be done.
import ./hats { Hat }
import ./names { Name }
import ./places { Place }
import ./powers { Power }

pub type Refusal =
  | already_there(Place)
  | bareheaded
  | elsewhere(Hat, Place)
  | own_hat
  | is_worn(Hat)
  | is_not_worn(Hat)
  | is_tumbling(Hat)
  | already_promised(debtor: Hat, creditor: Hat)
  | has_hat
  | just_lent(Hat)
  | is_not_asking(Name)
  | no_swap
  | has_not_agreed(Name, Hat)
  | nothing_to_make
  | away_from_work(Hat)
  | nothing_to_deliver
  | lacks_power(Power)
  | is_resting
  | is_blessed(Hat)
  | not_resented(Hat)
  | not_resentful(Hat)
  | nobody_listening
  | away_from_court
  | no_grudge(Hat)
  | awaits_trial(Hat)
  | just_tried(Hat)
  | is_disgraced(Hat)

pub fn Refusal.message(self) -> Text {
  match self {
    :already_there(place) => "You're already at {place.title}."
    :bareheaded => "You have no hat, so you're nobody."
    :elsewhere(hat, place) => "You'll find {hat.title} at {place.title}."
    :own_hat => "That's the hat on your own head."
    :is_worn(hat) => "Somebody is under {hat.title}. You could ask to `swap` or `borrow`."
    :is_not_worn(hat) => "Nobody is under {hat.title}. (chase {hat.name})"
    :is_tumbling(hat) => "It won't hold still. (chase {hat.name})"
    :already_promised(debtor, creditor) =>
      "The {debtor.role} has already promised that to the {creditor.role}."
    :has_hat => "Only the bareheaded can borrow. You could `doff`, or ask to `swap`."
    :just_lent(hat) => "The {hat.role} is on loan already, or only just back."
    :is_not_asking(name) => "Nobody here called {name} is asking to borrow your hat."
    :no_swap => "You have no swap to take back. It can be done once, and only before the bell."
    :has_not_agreed(name, hat) =>
      "Under {hat.title} is {name}, and a player has to agree. (swap {hat.name})"
    :nothing_to_make => "Your hat owes nothing that has yet to be made."
    :away_from_work(hat) => "The {hat.role} works at {hat.home.title}."
    :nothing_to_deliver => "There's nothing under your hat to deliver."
    :lacks_power(power) => "Only the {power.hat().role} can do that."
    :is_resting => "Your hat's power is resting. Type `hat` to see until when."
    :is_blessed(hat) => "The {hat.role} is blessed, and {hat.title} won't budge."
    :not_resented(hat) => "Nobody holds anything against the {hat.role}."
    :not_resentful(hat) => "The {hat.role} has no grudge to sweeten."
    :nobody_listening => "There's no other hat here to tell."
    :away_from_court => "Accusations are heard at the Court. (go court)"
    :no_grudge(hat) => "Your hat holds no grudge against the {hat.role}."
    :awaits_trial(hat) => "The {hat.role} is already awaiting trial."
    :just_tried(hat) => "The {hat.role} has already attended a trial in this hour."
    :is_disgraced(hat) => "The {hat.role} is in disgrace. Type `hat {hat.name}` to see until when."
  }
}
