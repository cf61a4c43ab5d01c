// A player's private goals. Unlike all else in the kingdom, these follow the head and not the hat.
import random
import server/store
import ./calendar
import ./events { Event }
import ./hats { Hat }
import ./names { Name }
import ./narration
import ./powers
import ./promises { Promise }
import ./trials { Trial }

const goals_at_once = 3

// Some goals remember the steps that have been taken toward them, as the promises or trials that
// they wait for. The banquet's step is only a flag, because it's saved that way, and an upgrade
// reads a player's row without the town, which has the promise. See `banquet_left_owing`.
pub type Goal =
  | cater_own_banquet(is_ordered: Bool)
  | pass_the_buck(made: List<Promise>)
  | hat_trick(day: Int, worn: List<Hat>)
  | catch_a_hat
  | return_a_loan
  | keep_an_appointment
  | wield(Hat)
  | deliver_as(Hat)
  | end_day_in(Hat)
  | win_a_case(brought: List<Trial>)
  | find_a_scapegoat(faced: List<Trial>)

pub fn Goal.describe(self) -> Text {
  match self {
    :cater_own_banquet(_) => "order a banquet as the King, and then deliver it as the Baker"
    :pass_the_buck(_) => "make a promise, and have somebody else keep it or take the blame"
    :hat_trick(_, _) => "get into four different hats in one day"
    :catch_a_hat => "catch a windblown hat"
    :return_a_loan => "hang a borrowed hat back on its peg"
    :keep_an_appointment => "keep one of a hat's appointments"
    :wield(hat) => "use the {hat.role}'s power to {powers.of(hat).name}"
    :deliver_as(hat) => "deliver {hat.trade().goods} as the {hat.role}"
    :end_day_in(hat) => "be the {hat.role} when the gazette comes out"
    :win_a_case(_) => "accuse a hat, and see it found guilty"
    :find_a_scapegoat(_) =>
      "be accused, and have somebody else under the hat when it's found guilty"
  }
}

// Returns the hat that an event puts on the player, if any.
fn hat_gained(event: Event, name: Name) -> Hat? {
  is_doer = event.is_by(name)
  match event.deed {
    :put_on(hat) | :caught(hat) | :was_landed_on(hat) | :borrowed(hat) if is_doer => hat
    :swapped(gave, got) | :swapped_back(gave, got) if event.involves(name) => if is_doer {
      got
    } else {
      gave
    }
    :wielded(:pinch, target) if event.involves(name) => if is_doer { target } else { :hood }
    else => none
  }
}

fn is_banquet(promise: Promise) -> Bool {
  promise.debtor == :toque and promise.creditor == :crown and promise.duty == :goods
}

// If the event is the verdict in one of these trials, removes that one. Returns true if it's
// guilty.
fn ends_in_conviction(edit trials: List<Trial>, event: Event) -> Bool {
  :was_tried(trial, verdict) = event.deed else return false
  index = trials.find(trial) else return false
  _ = trials.remove(index)
  verdict is :guilty(_)
}

// Notes any step that the event takes toward the goal, and returns true if it achieves it.
fn Goal.advance(edit self, name: Name, event: Event) -> Bool {
  is_mine = event.is_by(name)
  deed = event.deed
  match edit self {
    :cater_own_banquet(is_ordered) => {
      // The Baker owes the King one banquet at a time, so it's the next to be kept or broken.
      if deed is :wielded(:order, :toque) { is_ordered = is_mine }
      (:kept(promise) | :broke(promise)) = deed else return false
      if not is_banquet(promise) { return false }
      replace(edit is_ordered, false) and is_mine and deed is :kept(_)
    }
    :pass_the_buck(made) => {
      if is_mine and deed is :promised(promise) { made.push(promise) }
      (:kept(promise) | :broke(promise)) = deed else return false
      index = made.find(promise) else return false
      _ = made.remove(index)
      not is_mine and event.doer.head() is not none
    }
    :hat_trick(day, worn) => {
      hat = hat_gained(event, name) else return false
      if day != calendar.day(event.time) { worn.clear() }
      day = calendar.day(event.time)
      worn.push_unique(hat)
      worn.size >= 4
    }
    :catch_a_hat => is_mine and deed is :caught(_) | :was_landed_on(_)
    :return_a_loan => is_mine and deed is :kept(promise) and promise.duty is :loan
    :keep_an_appointment => is_mine and deed is :kept(promise) and promise.duty is :appointment(_)
    :wield(hat) => is_mine and deed is :wielded(power, _) and power == powers.of(hat)
    :deliver_as(hat) =>
      is_mine and deed is :kept(promise) and promise.duty is :goods and promise.debtor == hat
    :end_day_in(_) => false
    :win_a_case(brought) => {
      if is_mine and deed is :accused(trial, _) { brought.push(trial) }
      ends_in_conviction(edit brought, event)
    }
    :find_a_scapegoat(faced) => {
      if deed is :accused(trial, _) and event.involves(name) and not is_mine { faced.push(trial) }
      ends_in_conviction(edit faced, event) and not is_mine and event.doer.head() is not none
    }
  }
}

// Each goal that's achieved earns a feather.
pub type Ambitions {
  goals: List<Goal>,
  pub readonly feathers: Int = 0,
  // The banquet that the King was owed as the player left town. In town the goal's flag is enough,
  // since they see their banquet end. When they come back, this says whether it's still the same
  // one.
  banquet_left_owing: Promise? = none,
}

pub Ambitions is store.Row

// Everyone starts with the banquet.
pub fn Ambitions.new(edit rng: random.Rng) -> Ambitions {
  var ambitions = Ambitions { goals: [:cater_own_banquet(false)] }
  _ = ambitions.top_up(edit rng)
  ambitions
}

// Returns the goals that were added.
pub fn Ambitions.top_up(edit self, edit rng: random.Rng) -> List<Goal> {
  var added = List<Goal>()
  while @goals.size < goals_at_once {
    hat = Hat.all[rng.below(Hat.all.size)]
    choices: List<Goal> = [
      :cater_own_banquet(false),
      :pass_the_buck([]),
      :hat_trick(0, []),
      :catch_a_hat,
      :return_a_loan,
      :keep_an_appointment,
      :wield(hat),
      :deliver_as(hat),
      :end_day_in(hat),
      :win_a_case([]),
      :find_a_scapegoat([]),
    ]

    goal = choices[rng.below(choices.size)]
    if @goals.any(it => it.describe() == goal.describe()) { continue }
    @goals.push(goal)
    added.push(goal)
  }

  added
}

// Returns the goals that the event achieves.
pub fn Ambitions.observe(edit self, name: Name, event: Event) -> List<Goal> {
  @reward(goal => goal.advance(name, event))
}

// `open` is the promises that are open as the player leaves town.
pub fn Ambitions.leave(edit self, open: [Promise]) {
  @banquet_left_owing = open.first_where(is_banquet)
}

// A player who is away observes nothing, so this forgets the steps whose promises or trials ended
// meanwhile. A later one between the same hats falls due later, and so can't be mistaken for
// theirs.
pub fn Ambitions.come_back(edit self, open: [Promise], pending: [Trial]) {
  is_still_owed = @banquet_left_owing.take() is some(promise) and open.has(promise)
  for edit goal in @goals {
    match edit goal {
      :cater_own_banquet(is_ordered) => is_ordered = is_ordered and is_still_owed
      :pass_the_buck(made) => made.retain(it => open.has(it))
      :win_a_case(trials) | :find_a_scapegoat(trials) => trials.retain(it => pending.has(it))
      else => {}
    }
  }
}

// Returns the goals that are achieved by ending the day in this hat.
pub fn Ambitions.end_day(edit self, hat: Hat) -> List<Goal> {
  @reward(goal => goal == :end_day_in(hat))
}

fn Ambitions.reward(edit self, is_achieved: fn(edit Goal) -> Bool) -> List<Goal> {
  var achieved = List<Goal>(), remaining = List<Goal>()
  for edit goal in @goals {
    if is_achieved(edit goal) { achieved.push(goal) } else { remaining.push(goal) }
  }

  @goals = remaining
  @feathers += achieved.size
  achieved
}

pub fn Ambitions.describe(self) -> Text {
  var lines: List<Text> = [
    "== Your secret goals ({@feathers.with_noun("feather", "feathers")} earned) ==",
  ]
  for goal in @goals { lines.push("  - {narration.capitalize(goal.describe())}.") }
  if @goals.size < goals_at_once { lines.push("You'll think of more at dawn.") }
  lines.join("\n")
}
