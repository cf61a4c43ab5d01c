// How citizens make up their minds. All that they know is a Scene, which has hats in it but no
// heads, so they can't treat two wearers of a hat differently.
import ./calendar { Time }
import ./grudges { Grudges }
import ./hats { Hat }
import ./marks { Marks }
import ./places { Place }
import ./powers
import ./promises { Promise, Promises }
import ./refusals { Refusal }
import ./remarks { Remark }
import ./trials { Trial, Trials }

// Citizens put off their work, which gives players time to take it on.
const hours_left_when_work_starts = 4
const hours_between_demands = 4
const hours_between_reproaches = 6
const orders_too_many = 2
const highest_rank_to_lend = 2

pub type Posture = worn | lying | tumbling

pub data Sighting { place: Place, posture: Posture }

// There's a sighting for each hat, in the order of Hat.all.
pub data Scene {
  now: Time,
  sightings: List<Sighting>,
  promises: Promises,
  grudges: Grudges,
  marks: Marks,
  trials: Trials,
}

fn Scene.sighting(self, hat: Hat) -> Sighting { @sightings[Int(hat)] }

// The hats that would hear one hat talk about another.
pub fn Scene.listeners(self, speaker: Hat, subject: Hat) -> List<Hat> {
  within_earshot = Sighting { place: @sighting(speaker).place, posture: :worn }
  Hat.all.filter(hat => @sighting(hat) == within_earshot and hat != speaker and hat != subject)
}

// Returns none if the Court would take up a grudge between these hats.
pub fn Scene.bar_to_accusing(self, accuser: Hat, accused: Hat) -> Refusal? {
  if @marks.has(accuser, :disgraced) { return :is_disgraced(accuser) }
  if @marks.has(accused, :disgraced) { return :is_disgraced(accused) }
  if @trials.is_awaited_by(accused) { return :awaits_trial(accused) }
  appointment = Trial(accuser, accused, @now).appointment()
  if @promises.would_repeat(appointment) { :just_tried(accused) } else { none }
}

// The stops on a hat's daily round, at each of which it spends an equal part of the day.
pub table round(hat: Hat) -> [Place; 4] {
  :crown  => [:palace, :market, :chapel, :palace]
  :wig    => [:court, :palace, :court, :tavern]
  :mitre  => [:chapel, :bakery, :chapel, :meadow]
  :cone   => [:tower, :meadow, :market, :tower]
  :helmet => [:market, :court, :bakery, :tavern]
  :toque  => [:bakery, :market, :bakery, :palace]
  :hood   => [:tavern, :market, :palace, :tavern]
  :bonnet => [:market, :bakery, :chapel, :tavern]
  :cap    => [:tavern, :palace, :market, :tavern]
  :straw  => [:meadow, :market, :meadow, :tavern]
}

pub fn stop_on_round(hat: Hat, time: Time) -> Place {
  stops = round(hat)
  stops[calendar.hours_since_dawn(time) * stops.size / calendar.hours_per_day]
}

// A sudden urge for one hat to use its power on another.
pub data Whim { schemer: Hat, victim: Hat }

pub type Business =
  | stroll
  | work
  | deliver
  | hang_up
  | wield(Hat)
  | accost(Hat, Remark)
  | accuse(Hat)

pub data Errand { place: Place, business: Business }

// What the citizen who is under this hat does as the hour ends.
pub fn errand(scene: Scene, hat: Hat, whim: Whim?) -> Errand {
  scene.promise_to_keep(hat)
    else scene.power_to_wield(hat, whim)
    else scene.grudge_to_pursue(hat)
    else scene.debt_to_pursue(hat)
    else Errand { place: stop_on_round(hat, scene.now + 1), business: :stroll }
}

fn Scene.promise_to_keep(self, hat: Hat) -> Errand? {
  by_urgency = @promises.owed_by(hat).sorted_by(it => it.due)
  by_urgency.filter_map(promise => @step_toward(promise)).first()
}

// Returns none if the promise can wait.
fn Scene.step_toward(self, promise: Promise) -> Errand? {
  hours_left = promise.due - @now
  match promise.duty {
    :appointment(place) => if hours_left == 1 { Errand { place, business: :stroll } } else { none }
    :goods if @promises.ready.has(promise) => Errand {
      place: @sighting(promise.creditor).place,
      business: :deliver,
    }
    :goods if hours_left <= hours_left_when_work_starts => Errand {
      place: promise.debtor.home,
      business: :work,
    }
    :loan if hours_left <= 2 => Errand { place: promise.debtor.home, business: :hang_up }
    :goods | :loan => none
  }
}

// The hats take turns, so that the whole town isn't complaining in the same hour.
fn Scene.is_turn_of(self, hat: Hat, period: Int) -> Bool { (@now + Int(hat)) % period == 0 }

// A hostile power is aimed at a resented hat if there is one.
fn Scene.power_to_wield(self, hat: Hat, whim: Whim?) -> Errand? {
  Whim { schemer, victim } = try whim
  if schemer != hat or @marks.has(hat, :resting) or @marks.has(hat, :disgraced) { return none }
  target = match powers.of(hat) {
    :pardon => (try @grudges.all.first()).target
    :treat => (try @grudges.all.first()).holder
    :bless | :order => victim
    :conjure | :summon | :pinch | :slander | :mock | :goose =>
      @grudges.all.first_where(it => it.holder == hat)?.target else victim
  }

  place = if powers.of(hat).reaches_far {
    stop_on_round(hat, @now + 1)
  } else {
    @sighting(target).place
  }

  Errand { place, business: :wield(target) }
}

fn Scene.debt_to_pursue(self, hat: Hat) -> Errand? {
  if not @is_turn_of(hat, hours_between_demands) { return none }
  promise = try @promises.owed_to(hat).filter(it => it.duty is :goods).min_by(it => it.due)
  @accost(promise.debtor, :demand(promise))
}

// Citizens go to law only while the Court has nothing else to hear.
fn Scene.grudge_to_pursue(self, hat: Hat) -> Errand? {
  if not @is_turn_of(hat, hours_between_reproaches) { return none }
  grudge = try @grudges.all.last_where(it => it.holder == hat)
  if @trials.pending.is_empty() and @bar_to_accusing(hat, grudge.target) is none {
    return Errand { place: :court, business: :accuse(grudge.target) }
  }

  @accost(grudge.target, :reproach(grudge))
}

fn Scene.accost(self, hat: Hat, remark: Remark) -> Errand {
  Errand { place: @sighting(hat).place, business: :accost(hat, remark) }
}

// What the citizen under `hat` says when greeted. `caller` is none for someone bareheaded.
pub fn answer_greeting(scene: Scene, hat: Hat, caller: Hat?) -> Remark {
  listener = caller else return :ignore
  if scene.grudges.between(hat, listener) is some(grudge) { return :reproach(grudge) }
  for promise in scene.promises.open.filter(it => it.duty is :goods) {
    if promise.debtor == listener and promise.creditor == hat { return :demand(promise) }
    if promise.debtor == hat and promise.creditor == listener { return :excuse(promise) }
  }

  :pleasantry(hat, listener)
}

// Returns none if the citizen under `hat` will swap it for `offered`. They'll step down by one
// rank, or by any number to be rid of an overworked hat.
pub fn objection_to_swap(scene: Scene, hat: Hat, offered: Hat) -> Remark? {
  if scene.marks.has(offered, :disgraced) { return :in_disgrace(offered) }
  if scene.grudges.between(hat, offered) is some(grudge) { return :reproach(grudge) }
  is_overworked = scene.promises.owed_by(hat).count(it => it.duty is :goods) >= orders_too_many
  is_beneath = scene.marks.rank_of(offered) < scene.marks.rank_of(hat) - 1
  if is_beneath and not is_overworked { return :too_lowly(offered) }
  if scene.marks.has(offered, :warm) { :too_warm } else { none }
}

// Returns none if the citizen under `hat` will lend it. One bare head is as good as another.
pub fn objection_to_lending(scene: Scene, hat: Hat) -> Remark? {
  if scene.marks.rank_of(hat) > highest_rank_to_lend { :too_grand(hat) } else { none }
}

// A bareheaded citizen goes for the grandest hat that's free, and only runs if they have to.
pub fn hat_to_fetch(scene: Scene) -> Hat? {
  claim if result is some(hat) { scene.sightings[Int(hat)].posture is not :worn }
  claim if result is some(hat) { not scene.marks.has(hat, :warm) }

  cool = Hat.all.filter(hat => not scene.marks.has(hat, :warm))
  cool.first_where(hat => scene.sighting(hat).posture is :lying)
    else cool.first_where(hat => scene.sighting(hat).posture is :tumbling)
}
