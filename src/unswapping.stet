// Taking a swap back.
part of town

// A citizen has no say in this. A player does, since nobody can swap their hat unless they agree.
fn Town.unswap(edit self, edit turn: Turn, head: Head) {
  claim succeeds == (old self).may_take_back(head)
  claim if succeeds { @has_taken_back(old self, head) } else { identical(self, old self) }
  claim every hat: Hat {
    if (old self).crowd.wearer(hat) is some(other) and other is :player(_) and other != head {
      @crowd.wearer(hat) == other or (old self).would_trade(other, hat, head)
    }
  }

  claim if not (old self).needs_agreement(head, :unswap) {
    identical(@outward(turn), (old self).outward(old turn).unswap((old self).guise(head)))
  }

  got = @crowd.hat_on(head) else fail Refusal.no_swap
  gave = @swaps.partner_of(got) else fail Refusal.no_swap
  wearer = @wearer_nearby(head, gave)
  if wearer is :player(name) and not @has_offered_swap(wearer, gave, got) {
    fail Refusal.has_not_agreed(name, gave)
  }

  @report_between(edit turn, :swapped_back(got, gave), got, gave)
  @exchange(got, gave)
  @swaps.remove(got)
}

// ## Terms for the claims

spec fn Town.may_take_back(self, head: Head) -> Bool {
  @crowd.hat_on(head) is some(got)
    and @swaps.partner_of(got) is some(gave)
    and @crowd.wearer(gave) is some(wearer)
    and wearer != head
    and @crowd.place_of_hat(gave) == @crowd.place_of_hat(got)
    and (wearer is :citizen(_) or @would_trade(wearer, gave, head))
}

spec fn Town.has_taken_back(self, before: Town, head: Head) -> Bool {
  got = before.crowd.hat_on(head) else return false
  gave = before.swaps.partner_of(got) else return false

  // The two hats have changed heads and are warm. No other has moved, and nor has any head.
  are_exchanged = @crowd.stands_as(before.crowd) and every hat: Hat {
    @crowd.spot(hat)
      == before.crowd.spot(if hat == gave { got } else if hat == got { gave } else { hat })
  }

  // Nothing that a hat did is undone.
  is_rest_alone = identical(@promises, before.promises)
    and identical(@grudges, before.grudges)
    and identical(@trials, before.trials)
    and every hat: Hat {
      every mark: Mark {
        is_warmed = mark is :warm and (hat == gave or hat == got)
        if is_warmed {
          @marks.has(hat, mark)
        } else {
          @marks.end_of(hat, mark) == before.marks.end_of(hat, mark)
        }
      }
    }

  // Neither hat has this swap, and none has gained or lost another.
  is_used_up = every hat: Hat {
    was = before.swaps.partner_of(hat)
    is_same_swap = hat == got or (hat == gave and was == got)
    @swaps.partner_of(hat) == if is_same_swap { none } else { was }
  }

  are_exchanged and is_rest_alone and is_used_up
}
