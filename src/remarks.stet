// What a citizen says to a hat.
import ./calendar { Time }
import ./grudges { Grudge }
import ./hats { Hat }
import ./promises { Promise }

pub type Remark =
  | ignore
  | pleasantry(speaker: Hat, listener: Hat)
  | demand(Promise)
  | excuse(Promise)
  | reproach(Grudge)
  | too_warm
  | too_grand(Hat)
  | too_lowly(Hat)
  | in_disgrace(Hat)

table address(hat: Hat) -> Str {
  :crown  => "Your Majesty"
  :wig    => "Your Honor"
  :mitre  => "Your Grace"
  :cone   => "Your Pointiness"
  :helmet => "Officer"
  :toque  => "good Baker"
  :hood   => "you rogue"
  :bonnet => "my dear"
  :cap    => "you fool"
  :straw  => "neighbor"
}

table small_talk(hat: Hat) -> Str {
  :crown  => "We never forget a face. Yours has such a distinctive brim."
  :wig    => "I try the hat, you know, and the hat is always guilty."
  :mitre  => "It's what is on the outside that counts."
  :cone   => "Some say there are heads under hats. Superstition."
  :helmet => "The Thief was six feet tall on Monday, and five today. Cunning."
  :toque  => "I've baked all my life, though I can't recall starting."
  :hood   => "I was nowhere near it, whatever it was."
  :bonnet => "Don't repeat this, but the King has a new voice again."
  :cap    => "What if we were all just people in hats? No? Too far?"
  :straw  => "Wind's getting up. Lost three kings to it last spring."
}

pub fn Remark.words(self, now: Time) -> Text {
  match self {
    :ignore => "Odd. I could have sworn that somebody spoke."
    :pleasantry(speaker, listener) => "Good day, {address(listener)}. {small_talk(speaker)}"
    :demand(promise) => {
      due = calendar.relative(promise.due, now)
      goods = promise.debtor.trade().goods
      "You promised me {goods} by {due}, {address(promise.debtor)}. I remember it well."
    }
    :excuse(promise) => {
      due = calendar.relative(promise.due, now)
      goods = promise.debtor.trade().goods
      "You'll have {goods} by {due}, {address(promise.creditor)}. Don't rush me."
    }
    :too_grand(hat) => "Lend {hat.title} to a nobody? Try someone humbler."
    :too_warm => "Swap? That one's still warm! Ask me after the bell."
    :too_lowly(offered) => "Swap with a mere {offered.role}? Come back in something grander."
    :in_disgrace(offered) => "Swap with a {offered.role} in disgrace? Not until the time is served."
    :reproach(Grudge { target, cause, .. }) =>
      "I'd know you anywhere, {address(target)}, and I haven't forgotten {cause.title}."
  }
}
