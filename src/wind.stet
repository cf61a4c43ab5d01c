// The wind, which takes hats off heads and bowls them along the ring road.
part of town

const catch_chance = 0.4
const hops_per_gust = 3

fn Town.blow_wind(edit self, edit turn: Turn, gust: Hat?) {
  for hat in Hat.all { @tumble_on(edit turn, hat) }
  if gust is some(hat) { @blow_away(edit turn, hat) }
}

fn Town.blow_away(edit self, edit turn: Turn, hat: Hat) {
  claim identical(@outward(turn), (old self).outward(old turn).blow_away(hat))

  if @crowd.spot(hat) is :tumbling(_, _) or @marks.has(hat, :blessed) { return }
  place = @crowd.place_of_hat(hat).downwind()
  @proclaim(edit turn, :blew_away(hat, place), @figure_in(hat))
  spec before = @crowd
  @crowd.set_loose(hat, :tumbling(place, hops_per_gust))
  proof only_this_moved(before, @crowd, hat)
}

// A hat that tumbles into a place lands on a bare head if there is one.
fn Town.tumble_on(edit self, edit turn: Turn, hat: Hat) {
  :tumbling(from, hops) = @crowd.spot(hat) else return
  place = from.downwind()
  @crowd.set_loose(hat, if hops > 1 { :tumbling(place, hops - 1) } else { :lying(place) })

  bare = @crowd.heads_at(place).filter(head => @crowd.hat_on(head) is none)
  if turn.rng.choice(bare) is some(head) {
    return @put_on(edit turn, head, hat, :was_landed_on(hat))
  }

  @report(edit turn, if hops > 1 { :tumbled_in(hat) } else { :came_to_rest(hat) }, :empty(hat))
}

// Each miss uses up one of the hat's hops, so anyone who keeps at it gets the hat.
fn Town.chase(edit self, edit turn: Turn, head: Head, hat: Hat) {
  claim spares_others(old @crowd, @crowd, head, none)
  claim identical(@outward(turn), (old self).outward(old turn).chase((old self).guise(head), hat))

  if @crowd.wearer(hat) == head { fail Refusal.own_hat }
  if @crowd.wearer(hat) is not none { fail Refusal.is_worn(hat) }
  @run_after(edit turn, head, hat)
}

fn Town.run_after(edit self, edit turn: Turn, head: Head, hat: Hat) {
  proved require @crowd.wearer(hat) is none
  claim spares_others(old @crowd, @crowd, head, none)
  claim identical(@outward(turn), (old self).outward(old turn).chase((old self).guise(head), hat))

  @walk(edit turn, head, @crowd.place_of_hat(hat))
  :tumbling(place, hops) = @crowd.spot(hat) else return @put_on(edit turn, head, hat, :put_on(hat))
  if hops == 1 or turn.rng.chance(catch_chance) {
    return @put_on(edit turn, head, hat, :caught(hat))
  }

  @report(edit turn, :missed(hat, place.downwind()), @figure(head))
  spec before = @crowd
  @crowd.set_loose(hat, :tumbling(place.downwind(), hops - 1))
  proof only_this_moved(before, @crowd, hat)
}
