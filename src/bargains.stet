// How hats change hands by agreement. A citizen answers at once, and a player when they like.
part of town

const hours_to_answer = 2

// A player's standing request for the `wanted` hat, in return for the one that they had on.
data Offer { offered: Hat, wanted: Hat, lapses: Time }

fn Town.has_offered(self, head: Head, offered: Hat, wanted: Hat) -> Bool {
  @offers.get(head) is some(offer) and offer.offered == offered and offer.wanted == wanted
}

// Returns the wearer of a hat that's within reach.
fn Town.wearer_nearby(self, head: Head, hat: Hat) -> Head {
  @check_near(head, hat)
  @crowd.wearer(hat) else fail Refusal.is_not_worn(hat)
}

// Two players swap once each has asked for the other's hat.
fn Town.swap(edit self, edit turn: Turn, head: Head, wanted: Hat) {
  offered = @own_hat(head)
  wearer = @wearer_nearby(head, wanted)
  match wearer {
    :citizen(_) => if citizens.objection_to_swap(@scene(), wanted, offered) is some(remark) {
      return @report_between(edit turn, :remarked(remark), wanted, offered)
    }
    :player(_) => if not @has_offered(wearer, wanted, offered) {
      @offers[head] = Offer { offered, wanted, lapses: @now + hours_to_answer }
      return @report_between(edit turn, :offered_swap(offered), offered, wanted)
    }
  }

  @report_between(edit turn, :swapped(offered, wanted), offered, wanted)
  @exchange(offered, wanted)
}

fn Town.exchange(edit self, first: Hat, second: Hat) {
  @crowd.exchange(first, second)
  for hat in [first, second] { @marks.add(hat, :warm, @now) }
  @offers.retain((_, offer) => offer.offered != first and offer.offered != second)
}
