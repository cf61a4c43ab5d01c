// Swapping hats. A citizen answers at once, and a player when they like.
part of town

// Two players swap once each has asked for the other's hat.
fn Town.swap(edit self, edit turn: Turn, head: Head, wanted: Hat) {
  claim if fails { identical(@offers, old @offers) }
  claim if succeeds and (old self).crowd.wearer(wanted) is some(:citizen(_)) {
    not @offers.has(head)
  }

  claim every other, offer in @offers { other == head or (old @offers).get(other) == offer }
  claim spares_others(old @crowd, @crowd, head, wanted)
  claim if (old self).crowd.wearer(wanted) is some(other) and @crowd.wearer(wanted) != other {
    @crowd.wearer(wanted) == head
      and (other is :citizen(_) or (old self).would_trade(other, wanted, head))
  }

  claim if (old self).crowd.wearer(wanted) is not some(:player(_)) {
    identical(@outward(turn), (old self).outward(old turn).swap((old self).guise(head), wanted))
  }

  claim @has_noted_swap(old self, head, wanted)

  offered = @own_hat(head)
  wearer = @wearer_nearby(head, wanted)
  @withdraw_offer(head)
  match wearer {
    :citizen(_) => if citizens.objection_to_swap(@scene(), wanted, offered) is some(remark) {
      return @report_between(edit turn, :remarked(remark), wanted, offered)
    }
    :player(_) => if not @has_offered_swap(wearer, wanted, offered) {
      @offer_swap(head, offered, wanted)
      return @report_between(edit turn, :offered_swap(offered), offered, wanted)
    }
  }

  @report_between(edit turn, :swapped(offered, wanted), offered, wanted)
  @exchange(offered, wanted)
  @swaps.add(offered, wanted)
}

fn Town.exchange(edit self, first: Hat, second: Hat) {
  proved require @crowd.wearer(first) is not none and @crowd.wearer(second) is not none
  claim every turn: Turn {
    identical(@outward(turn), (old self).outward(turn).exchange(first, second))
  }

  spec before = @crowd
  @trade_places(first, second)
  proof only_these_moved(before, @crowd, first, second)
  @marks.add(first, :warm, @now)
  @marks.add(second, :warm, @now)
}

// ## Terms for the claims

// If the wanted hat has changed heads, that's now the last swap of both hats. No other is touched.
spec fn Town.has_noted_swap(self, before: Town, head: Head, wanted: Hat) -> Bool {
  if @crowd.wearer(wanted) == before.crowd.wearer(wanted) { return identical(@swaps, before.swaps) }

  before.crowd.hat_on(head) is some(offered)
    and @swaps.partner_of(offered) == wanted
    and @swaps.partner_of(wanted) == offered
    and every other: Hat {
      other == offered
        or other == wanted
        or @swaps.partner_of(other) == before.swaps.partner_of(other)
    }
}
