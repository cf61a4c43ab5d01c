// What can happen in town. A deed may name hats and places, but never a head.
import ./grudges { Cause }
import ./hats { Hat }
import ./places { Place }
import ./powers { Power }
import ./promises { Promise }
import ./remarks { Remark }
import ./trials { Trial, Verdict }

pub type Deed =
  | came_to_town
  | left_town
  | set_off(Place)
  | arrived
  | said(Text)
  | greeted
  | remarked(Remark)
  | put_on(Hat)
  | took_off(Hat)
  | offered_swap(Hat)
  | swapped(gave: Hat, got: Hat)
  | swapped_back(gave: Hat, got: Hat)
  | asked_to_borrow
  | borrowed(Hat)
  | blew_away(hat: Hat, toward: Place)
  | tumbled_in(Hat)
  | came_to_rest(Hat)
  | was_landed_on(Hat)
  | missed(hat: Hat, toward: Place)
  | caught(Hat)
  | promised(Promise)
  | prepared(Promise)
  | kept(Promise)
  | broke(Promise)
  | was_bound(Promise)
  | was_reminded(Promise)
  | wielded(power: Power, target: Hat)
  | accused(trial: Trial, cause: Cause)
  | was_counseled(Trial)
  | was_tried(trial: Trial, verdict: Verdict)

// Whether it's something that citizens say, or might tell the gazette.
pub spec fn Deed.is_noticed(self) -> Bool {
  self is :remarked(_) | :wielded(_, _) | :promised(_) | :kept(_) | :broke(_)
    or self is :blew_away(_, _) | :caught(_) | :was_landed_on(_)
    or self is :accused(_, _) | :was_tried(_, _)
}
