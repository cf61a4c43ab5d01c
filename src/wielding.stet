// What the hats' powers do.
part of town

const hours_to_answer_summons = 3

// Only a kind power can be used on its own hat.
fn Town.wield(edit self, edit turn: Turn, head: Head, power: Power, target: Hat) {
  claim if (old self).crowd.hat_on(head) is some(hat) and (old @marks).sentence(hat) is not none {
    fails and identical(self, old self)
  }

  claim every hat: Hat {
    is_pardoned = succeeds and power is :pardon and hat == target
    @marks.sentence(hat) == if is_pardoned { none } else { (old @marks).sentence(hat) }
  }

  // No gust is sent after a blessed hat, and no blessing is spent on one that's in the wind.
  claim if (power is :conjure and (old @marks).has(target, :blessed))
      or (power is :bless and (old self).crowd.spot(target) is :tumbling(_, _)) {
    fails and identical(self, old self)
  }

  claim if fails { identical(@offers, old @offers) }
  claim spares_others(
    old @crowd,
    @crowd,
    head,
    if power is :pinch | :conjure { target } else { none },
  )

  claim identical(
    @outward(turn),
    (old self).outward(old turn).wield((old self).guise(head), power, target),
  )

  hat = @own_hat(head)
  if powers.of(hat) != power { fail Refusal.lacks_power(power) }
  if @marks.has(hat, :disgraced) { fail Refusal.is_disgraced(hat) }
  if @marks.has(hat, :resting) { fail Refusal.is_resting }
  if target == hat and not power.is_kind { fail Refusal.own_hat }
  if target != hat and not power.reaches_far { @check_near(head, target) }
  @check_effect(hat, target)

  @proclaim(edit turn, :wielded(power, target), @figure(head), @figure_in(target))
  @marks.add(hat, :resting, @now)
  @take_effect(edit turn, hat, target)
}

// Fails if the power would do nothing, so that it isn't wasted.
fn Town.check_effect(self, hat: Hat, target: Hat) {
  claim every turn: Turn { succeeds == @outward(turn).has_effect(hat, target) }

  power = powers.of(hat)
  if power is :conjure | :pinch and @marks.has(target, :blessed) { fail Refusal.is_blessed(target) }
  if power is :pinch | :goose and @crowd.wearer(target) is none { fail Refusal.is_not_worn(target) }

  match power {
    :order => @check_new(goods_promise(target, hat, @now))
    :summon => @check_new(summons(target, hat, @now))
    :pardon => {
      is_resented = @grudges.all.any(it => it.target == target)
      if not is_resented and not @marks.has(target, :disgraced) {
        fail Refusal.not_resented(target)
      }
    }
    :treat => if not @grudges.all.any(it => it.holder == target) {
      fail Refusal.not_resentful(target)
    }
    :conjure | :bless => if @crowd.spot(target) is :tumbling(_, _) {
      fail Refusal.is_tumbling(target)
    }
    :slander => if @scene().listeners(hat, target).is_empty() { fail Refusal.nobody_listening }
    :goose => if @crowd.place_of_hat(target) == :meadow { fail Refusal.already_there(:meadow) }
    :pinch | :mock => {}
  }
}

fn Town.take_effect(edit self, edit turn: Turn, hat: Hat, target: Hat) {
  proved require if hat is :hood {
    @crowd.wearer(hat) is not none and @crowd.wearer(target) is not none
  }

  proved require if hat is :mitre { @crowd.spot(target) is not :tumbling(_, _) }
  claim every other: Hat {
    @marks.sentence(other)
      == if hat is :wig and other == target { none } else { (old @marks).sentence(other) }
  }

  claim every other: Hat {
    @crowd.wearer(other) == (old self).crowd.wearer(other)
      or (hat is :cone | :hood and other == target)
      or (hat is :hood and other == hat)
  }

  claim identical(@outward(turn), (old self).outward(old turn).take_effect(hat, target))

  match powers.of(hat) {
    :order => @impose(edit turn, goods_promise(target, hat, @now))
    :summon => @impose(edit turn, summons(target, hat, @now))
    :pardon => {
      @grudges.pardon(target)
      @marks.pardon(target)
    }
    :treat => @grudges.appease(target)
    :bless => @marks.add(target, :blessed, @now)
    :slander => @grudges.spread_rumor(@scene().listeners(hat, target), target, @now)
    :conjure => {
      @grudges.take_offense(target, hat, :gust, @now)
      @blow_away(edit turn, target)
    }
    :pinch => {
      @grudges.take_offense(target, hat, :theft, @now)
      @exchange(hat, target)
    }
    :mock => {
      @grudges.take_offense(target, hat, :mockery, @now)
      @marks.add(target, :mocked, @now)
    }
    :goose => {
      @grudges.take_offense(target, hat, :goose, @now)
      @walk(edit turn, @crowd.wearer(target) else panic("check_effect found a wearer"), :meadow)
    }
  }
}

fn summons(debtor: Hat, creditor: Hat, now: Time) -> Promise {
  Promise { debtor, creditor, duty: :appointment(:court), due: now + hours_to_answer_summons }
}

fn Town.check_new(self, promise: Promise) {
  if @promises.would_repeat(promise) {
    fail Refusal.already_promised(promise.debtor, promise.creditor)
  }
}
