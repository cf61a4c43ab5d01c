// The kit for tests that set up a Town by hand, and read what an onlooker would be told. The tests
// of the town's parts can use all of it, and other tests what's `pub`.
import random
import ./bustle { players, random_move, step_town }
import ./narration { Voice }
import ./views

const ann = Head.player("ann")

// ## Setting the scene

pub fn town_with(visitors: [Name]) -> Town {
  var town = Town(), turn = Turn(0)
  for name in visitors { town.admit(edit turn, name) }
  town
}

// A town where nobody owes anything yet.
fn quiet_town(visitors: [Name]) -> Town {
  var town = town_with(visitors)
  town.promises = Promises()
  town
}

// Puts a hat on a player, wherever it was, without asking anyone.
pub fn dress(edit town: Town, name: Name, hat: Hat) {
  go_to(edit town, name, hat)
  town.crowd.put_on(:player(name), hat)
}

fn Town.gust(edit self, hat: Hat) {
  var turn = Turn(0)
  @blow_away(edit turn, hat)
}

// ## Playing

fn told(turn: Turn) -> List<Text> {
  turn.events.map(event => Voice.onlooker.tell(event, event.time))
}

// Returns what an onlooker would be told.
fn play(edit town: Town, name: Name, action: Action, seed: Int = 0) -> List<Text> {
  var turn = Turn(seed)
  town.act(edit turn, :player(name), action)
  told(turn)
}

// By default, there are no gusts and no whims.
fn pass_hours(edit town: Town, count: Int, fortune: Fortune = Fortune {}) -> List<Text> {
  var turn = Turn(0)
  for _ in 0..count {
    town.end_hour(edit turn, fortune)
    town.begin_hour(edit turn, fortune)
  }

  told(turn)
}

fn go_to(edit town: Town, name: Name, hat: Hat) {
  place = town.crowd.place_of_hat(hat)
  if town.crowd.place_of(:player(name)) != place { _ = play(edit town, name, :go(place)) }
}

// Puts Ann in the power's hat, takes her to the target, and uses it.
fn Town.ann_wields(edit self, power: Power, target: Hat) -> List<Text> {
  dress(edit self, "ann", power.hat())
  go_to(edit self, "ann", target)
  play(edit self, "ann", :wield(power, target))
}

// ## Rounds

test "citizens follow the rounds of their hats" {
  var town = quiet_town([])
  expect not pass_hours(edit town, 2).has("Agnes (the King) set off for the Market.")
  expect pass_hours(edit town, 1).has("Agnes (the King) set off for the Market.")
}

test "a citizen who has lost their hat finds another, and takes up its round" {
  var town = quiet_town(["ann"])
  dress(edit town, "ann", :crown)
  expect pass_hours(edit town, 3).has("Agnes (the Jester) set off for the Palace.")
  expect town.crowd.hat_on(ann) == :crown and town.crowd.place_of(ann) == :palace
}

test "a bareheaded citizen passes over a hat that's still warm" {
  var town = town_with(["ann"])
  for action in [Action.borrow(:helmet), :doff] { _ = play(edit town, "ann", action) }
  lines = pass_hours(edit town, 1)
  expect lines.has("Edwin set off for the Tavern.")
  expect lines.has("Edwin put on the jingling cap, and became the Jester.")
  expect town.crowd.spot(:helmet) == :lying(:market)
}

test "a hat has to be here, and free, to be put on" {
  var town = quiet_town(["ann"])
  expect play(edit town, "ann", :wear(:straw)) fails :elsewhere(:straw, :meadow)
  expect play(edit town, "ann", :wear(:bonnet)) fails :is_worn(:bonnet)
  expect play(edit town, "ann", :doff) fails :bareheaded
}

// ## Wind

test "a windblown hat tumbles along the road, and comes to rest" {
  var town = Town()
  town.gust(:straw)
  expect town.crowd.spot(:straw) == :tumbling(:tavern, 3)
  expect pass_hours(edit town, 3).has("The straw hat rolled in, wobbled, and lay still.")
  expect town.crowd.spot(:straw) == :lying(:palace)
}

test "a windblown hat lands on a bare head in its path" {
  var town = quiet_town(["ann"])
  town.gust(:straw)
  _ = pass_hours(edit town, 1)
  expect town.crowd.hat_on(ann) == :straw
}

test "a windblown hat can't just be put on, but three tries always catch it" (seed: u16) {
  var town = quiet_town(["ann"])
  town.gust(:crown)
  go_to(edit town, "ann", :crown)
  expect play(edit town, "ann", :wear(:crown)) fails :is_tumbling(:crown)
  expect play(edit town, "ann", :chase(:wig)) fails :is_worn(:wig)

  for attempt in 0..3 {
    if town.crowd.hat_on(ann) is none { _ = play(edit town, "ann", :chase(:crown), seed + attempt) }
  }

  expect town.crowd.hat_on(ann) == :crown
}

// ## Promises

// Ann, as the Baker, promises a banquet to Bob, as the King. Cat looks on.
fn town_with_banquet() -> Town {
  var town = quiet_town(["ann", "bob", "cat"])
  dress(edit town, "ann", :toque)
  dress(edit town, "bob", :crown)
  go_to(edit town, "ann", :crown)
  expect play(edit town, "ann", :promise(:crown))
    == ["ann (the Baker) promised to bring bob (the King) a banquet by 4 pm."]
  town
}

const banquet = Promise { debtor: :toque, creditor: :crown, duty: :goods, due: 8 }

test "goods are made at the workplace, and delivered in person" {
  var town = town_with_banquet()
  expect play(edit town, "ann", :promise(:crown)) fails :already_promised(:toque, :crown)
  expect play(edit town, "ann", :deliver) fails :nothing_to_deliver
  expect play(edit town, "ann", :work) fails :away_from_work(:toque)

  _ = play(edit town, "ann", :go(:bakery))
  expect play(edit town, "ann", :work) == ["ann (the Baker) baked a banquet for the King."]
  expect play(edit town, "ann", :work) fails :nothing_to_make
  expect play(edit town, "ann", :deliver) fails :elsewhere(:crown, :palace)

  _ = play(edit town, "ann", :go(:palace))
  expect play(edit town, "ann", :deliver)
    == ["ann (the Baker) brought bob (the King) a banquet, as promised."]
  expect not town.promises.open.has(banquet)
}

test "a promise and its goods pass to the next wearer, and are owed even to an empty hat" {
  var town = town_with_banquet()
  for action in [Action.go(:bakery), :work, :go(:market), :doff] {
    _ = play(edit town, "ann", action)
  }

  _ = play(edit town, "bob", :doff)
  expect play(edit town, "ann", :deliver) fails :bareheaded

  for action in [Action.wear(:toque), :go(:palace)] { _ = play(edit town, "cat", action) }
  expect play(edit town, "cat", :deliver)
    == ["cat (the Baker) brought the King (an empty hat) a banquet, as promised."]
}

test "a promise expires at its hour and not before, and whoever has the hat then is blamed" {
  var town = town_with_banquet()
  dress(edit town, "cat", :toque)
  _ = pass_hours(edit town, 7)
  expect town.promises.open.has(banquet)
  expect pass_hours(edit town, 1)
    .has("cat (the Baker) failed to bring bob (the King) a banquet by 4 pm, and earned a grudge.")
  expect not town.promises.open.has(banquet)
}

test "a broken promise earns the hat a grudge, which a delivery mends" {
  var town = town_with_banquet()
  _ = pass_hours(edit town, 8)
  expect town.grudges.between(:crown, :toque)?.cause == :broken_promise

  for action in [Action.promise(:crown), :go(:bakery), :work, :go(:palace), :deliver] {
    expect town.grudges.between(:crown, :toque) is not none
    _ = play(edit town, "ann", action)
  }

  expect town.grudges.between(:crown, :toque) is none
}

test "a new offense or a delivery leaves a hat's other grudges alone" {
  var town = town_with(["ann"])
  mockery: List<Action> = [:chase(:cap), :work, :go(:palace), :wield(:mock, :crown)]
  goosing: List<Action> = [:chase(:straw), :go(:palace), :wield(:goose, :crown)]
  for action in mockery + goosing { _ = play(edit town, "ann", action) }
  (jester, farmer) = ("Resents: the Jester", "Resents: the Farmer")
  before = views.describe(town, "ann", :hat(:crown))
  expect before.contains(jester) and before.contains(farmer)

  for action in [Action.chase(:cap), :deliver] { _ = play(edit town, "ann", action) }
  after = views.describe(town, "ann", :hat(:crown))
  expect after.contains(farmer) and after.count("Resents:") == 1
}

test "an appointment needs the hat on a head, at the right place, at the right bell" {
  var town = town_with(["ann"])
  dress(edit town, "ann", :straw)
  _ = play(edit town, "ann", :go(:tower))
  expect pass_hours(edit town, 3)
    .any(line => line.starts_with("ann (the Farmer) had one hour left"))

  action = each(Action.say("I'm early"), Action.go(:meadow), Action.doff)
  _ = play(edit town, "ann", action)
  _ = pass_hours(edit town, 1)
  expect town.promises.kept.any(it => it.debtor == :straw) == (action is :say(_))
  expect (town.grudges.between(:cone, :straw) is none) == (action is :say(_))
}

test "each dawn brings new jobs and appointments" {
  var town = quiet_town([])
  _ = pass_hours(edit town, 11)
  expect town.promises.open.is_empty()
  _ = pass_hours(edit town, 1)
  expect town.promises.open == agenda.for_day(12)
}

test "a promise that a citizen keeps as the hour ends can be made again after the bell" {
  var town = quiet_town(["ann"])
  _ = town.ann_wields(:order, :toque)
  _ = pass_hours(edit town, 5)
  expect pass_hours(edit town, 1)
    .has("Fenella (the Baker) brought ann (the King) a banquet, as promised.")
  expect play(edit town, "ann", :wield(:order, :toque)) succeeds
}

test "a delivery as the day ends doesn't cost the hat its order at dawn" {
  var town = quiet_town(["ann"])
  job = agenda.for_day(12).first_where(it => it.debtor == :toque) else panic("it has one on day 2")
  _ = pass_hours(edit town, 6)
  _ = town.promises.make(goods_promise(:toque, job.creditor, town.now))
  _ = pass_hours(edit town, 5)
  expect pass_hours(edit town, 1).any(line => line.starts_with("Fenella (the Baker) brought"))
  expect town.promises.open.has(job)
}

test "a citizen can't order again what was delivered in the hour that's ending" {
  var town = quiet_town(["ann"])
  dress(edit town, "ann", :toque)
  for action in [
    Action.go(:palace),
    :promise(:crown),
    :go(:bakery),
    :work,
    :go(:palace),
    :deliver,
  ] {
    _ = play(edit town, "ann", action)
  }

  _ = pass_hours(edit town, 1, Fortune { whim: Whim { schemer: :crown, victim: :toque } })
  expect town.promises.open.is_empty()
}

// ## Citizens

test "left alone, citizens keep all the promises of the hats that they wear" {
  var town = Town()
  lines = pass_hours(edit town, 11)
  expect lines.has("Fenella (the Baker) brought Hester (the Gossip) a banquet, as promised.")

  // Nobody wears the straw hat, so it has broken its promises and been accused.
  expect town.promises.open
    == [Promise { debtor: :straw, creditor: :wig, duty: :appointment(:court), due: 13 }]
  expect town.grudges.all.all(it => it.target is :cap | :straw)
}

test "a citizen tracks down whoever has the hat that owes them" {
  var town = quiet_town(["ann", "bob"])
  dress(edit town, "ann", :straw)
  go_to(edit town, "ann", :crown)
  _ = play(edit town, "ann", :promise(:crown))
  dress(edit town, "bob", :straw)
  _ = play(edit town, "bob", :go(:tower))

  demand = "You promised me a prize turnip by 4 pm, neighbor. I remember it well."
  expect pass_hours(edit town, 1).has("Agnes (the King) told bob (the Farmer): \"{demand}\"")
  expect town.crowd.place_of_hat(:crown) == :tower

  var twin = copy town
  expect pass_hours(edit twin, 12)
    .has("Agnes (the King) accused bob (the Farmer) over that broken promise.")

  town.trials.add(Trial { accuser: :wig, accused: :hood, due: 14 })
  reproach = "I'd know you anywhere, neighbor, and I haven't forgotten that broken promise."
  expect pass_hours(edit town, 12).has("Agnes (the King) told bob (the Farmer): \"{reproach}\"")
}

test "a citizen answers the hat that greets them" {
  var town = quiet_town(["ann"])
  expect play(edit town, "ann", :greet(:bonnet))[1].contains("sworn that somebody spoke")

  dress(edit town, "ann", :crown)
  go_to(edit town, "ann", :bonnet)
  expect play(edit town, "ann", :greet(:bonnet))[1].contains("Good day, Your Majesty.")
  _ = play(edit town, "ann", :promise(:bonnet))
  expect play(edit town, "ann", :greet(:bonnet))[1].contains("You promised me a knighthood")
}

// ## Powers

test "the King orders a banquet, and then finds that she has to bake it" {
  var town = quiet_town(["ann"])
  expect town.ann_wields(:order, :toque)[0]
    == "ann (the King) ordered a banquet from Fenella (the Baker)."
  expect play(edit town, "ann", :wield(:order, :straw)) fails :is_resting
  _ = play(edit town, "ann", :swap(:toque))
  expect play(edit town, "ann", :wield(:order, :straw)) fails :lacks_power(:order)

  _ = play(edit town, "ann", :work)
  expect play(edit town, "ann", :deliver)
    == ["ann (the Baker) brought Fenella (the King) a banquet, as promised."]
}

test "a power rests for four hours, whoever has the hat" {
  var town = quiet_town(["ann", "bob"])
  _ = town.ann_wields(:summon, :crown)
  dress(edit town, "bob", :helmet)
  _ = pass_hours(edit town, 3)
  expect town.promises.kept.has(Promise {
    debtor: :crown,
    creditor: :helmet,
    duty: :appointment(:court),
    due: 3,
  })

  expect play(edit town, "bob", :wield(:summon, :wig)) fails :is_resting
  _ = pass_hours(edit town, 1)
  _ = play(edit town, "bob", :wield(:summon, :wig))
}

test "a pardon ends the grudges against a hat, and a bun ends those that it holds" {
  var town = quiet_town(["ann"])
  expect town.ann_wields(:pardon, :crown) fails :not_resented(:crown)
  expect town.ann_wields(:treat, :crown) fails :not_resentful(:crown)
  town.grudges.take_offense(:crown, :cap, :mockery, 0)
  town.grudges.take_offense(:cap, :crown, :rumor, 0)

  power = each(Power.pardon, Power.treat)
  _ = town.ann_wields(power, :crown)
  expect town.grudges.all.map(it => it.cause)
    == [if power is :pardon { Cause.mockery } else { Cause.rumor }]
}

test "wind and thieves can take any hat that isn't blessed" {
  var town = quiet_town(["ann"])
  power = each(Power.conjure, Power.pinch)
  _ = town.ann_wields(:bless, :crown)
  town.gust(:crown)
  expect town.ann_wields(power, :crown) fails :is_blessed(:crown)
  expect town.crowd.wearer(:crown) == :citizen(:agnes)

  _ = town.ann_wields(power, :wig)
  expect town.crowd.wearer(:wig) == if power is :pinch { some(ann) } else { none }
  expect town.grudges.between(:wig, power.hat()) is not none
}

test "a citizen doesn't bless a tumbling hat, but does one that's worn or lying" {
  var town = quiet_town([])
  victim = each(Hat.crown, Hat.straw)
  is_tumbling = each(true, false)
  if is_tumbling { town.gust(victim) }

  var turn = Turn(0)
  town.end_hour(edit turn, Fortune { whim: Whim { schemer: :mitre, victim } })
  expect town.marks.has(victim, :blessed) != is_tumbling
  expect town.marks.has(:mitre, :resting) != is_tumbling
}

test "a tumbling hat is the last reason for refusing a blessing" {
  var town = quiet_town(["ann"])
  dress(edit town, "ann", :mitre)
  town.gust(:straw)
  expect play(edit town, "ann", :wield(:bless, :straw)) fails :elsewhere(:straw, :tavern)
  expect town.ann_wields(:bless, :straw) fails :is_tumbling(:straw)
  _ = town.ann_wields(:bless, :cap)
  expect town.ann_wields(:bless, :straw) fails :is_resting
}

test "slander is believed by the hats that hear it" {
  var town = quiet_town(["ann"])
  dress(edit town, "ann", :bonnet)
  _ = play(edit town, "ann", :wield(:slander, :crown))
  expect town.grudges.all.map(it => (it.holder, it.target)) == [(Hat.helmet, Hat.crown)]
}

test "a King who has been mocked will lend his crown to anyone" {
  var town = quiet_town(["ann"])
  _ = town.ann_wields(:mock, :crown)
  for action in [Action.doff, :borrow(:crown)] { _ = play(edit town, "ann", action) }
  expect town.crowd.hat_on(ann) == :crown
}

test "the goose only chases those who are near" {
  var town = quiet_town(["ann"])
  dress(edit town, "ann", :straw)
  expect play(edit town, "ann", :wield(:goose, :crown)) fails :elsewhere(:crown, :palace)
  expect play(edit town, "ann", :wield(:goose, :straw)) fails :own_hat
  _ = town.ann_wields(:goose, :crown)
  expect town.crowd.place_of_hat(:crown) == :meadow
}

test "a citizen uses their hat's power when the whim takes them" {
  var town = quiet_town(["ann"])
  dress(edit town, "ann", :crown)
  lines = pass_hours(edit town, 1, Fortune { whim: Whim { schemer: :hood, victim: :crown } })
  expect lines.has("Godfrey (the Thief) jostled ann (the King), and came away in the crown.")
  expect town.crowd.hat_on(ann) == :hood
}

test "a citizen who pinches a hat doesn't run its errand until the next hour" {
  var town = Town()
  _ = pass_hours(edit town, 1)
  lines = pass_hours(edit town, 1, Fortune { whim: Whim { schemer: :hood, victim: :bonnet } })
  expect lines.filter(line => line.starts_with("Godfrey")) == [
    "Godfrey (the Thief) set off for the Market.",
    "Godfrey (the Thief) came by.",
    "Godfrey (the Thief) jostled Hester (the Gossip), and came away in the bonnet.",
  ]

  expect town.crowd.place_of(:citizen(:godfrey)) == :market
  expect pass_hours(edit town, 1).has("Godfrey (the Gossip) set off for the Bakery.")
}

test "a citizen who is left bareheaded after their errand still goes for a hat" {
  var town = quiet_town([])
  _ = pass_hours(edit town, 1, Fortune { whim: Whim { schemer: :cone, victim: :crown } })
  expect town.crowd.wearer(:cap) == :citizen(:agnes)
}

// ## Wearers are all alike

// Returns what was done, leaving out who did it and what they said.
fn deeds_of(events: [Event]) -> List<(Place, Deed)> {
  events.filter(event => event.deed is not :said(_)).map(event => (event.place, event.deed))
}

test "a stranger who steps into Ann's hat gets just what she would have, whatever her past" {
  var rng = random.new(each(0..8)), town = town_with(["ann"])
  while town.now < 30 or town.crowd.hat_on(ann) is none {
    _ = step_town(edit town, "ann", rng.below(1 << 62))
  }

  var twin = town.with_stand_in(town.crowd.hat_on(ann) else panic("she has one"), "stranger")
  twin.crowd.leave(ann)

  for _ in 0..200 {
    seed = rng.below(1 << 62)
    expect deeds_of(step_town(edit town, "ann", seed))
      == deeds_of(step_town(edit twin, "stranger", seed))
  }
}
