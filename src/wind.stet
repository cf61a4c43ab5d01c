// The wind, which takes hats off heads and bowls them along the ring road.
part of town

const catch_chance = 0.4
const hops_per_gust = 3

// Only an older build could have left a hat like this.
pub spec fn Town.is_blessed_in_wind(self, hat: Hat) -> Bool {
  @marks.has(hat, :blessed) and @crowd.spot(hat) is :tumbling(_, _)
}

// Whether each hat whose blessing is still running is where it was.
spec fn Town.has_kept_blessed_still(self, before: Town) -> Bool {
  every hat: Hat {
    if @marks.has(hat, :blessed) and not before.is_blessed_in_wind(hat) {
      @crowd.spot(hat) == before.crowd.spot(hat)
    }
  }
}

fn Town.blow_away(edit self, edit turn: Turn, hat: Hat) {
  claim identical(@outward(turn), (old self).outward(old turn).blow_away(hat))
  claim @has_kept_blessed_still(old self)

  if @crowd.spot(hat) is :tumbling(_, _) or @marks.has(hat, :blessed) { return }
  place = @crowd.place_of_hat(hat).downwind()
  @proclaim(edit turn, :blew_away(hat, place), @figure_in(hat))
  spec before = @crowd
  @move_hat(hat, :tumbling(place, hops_per_gust))
  proof only_this_moved(before, @crowd, hat)
}

// A hat that tumbles into a place lands on a bare head if there is one.
fn Town.tumble_on(edit self, edit turn: Turn, hat: Hat) {
  spec was = (old self).outward(old turn)
  claim identical(
    @outward(turn),
    was.tumble_on(hat, bystanders(old @crowd, was.place(hat).downwind())),
  )
  claim every place: Place {
    bystanders(@crowd, place) == was.still_bare(hat, place, bystanders(old @crowd, place))
  }

  claim @has_kept_blessed_still(old self)

  :tumbling(from, hops) = @crowd.spot(hat) else return
  place = from.downwind()
  bare = @crowd.bare_heads_at(place)
  spec before = @crowd

  // Without this step and the next, the proof needs the longer search.
  prove was.sight(hat) == :tumbling(from, hops) and bystanders(before, place).size == bare.size
  if not bare.is_empty() {
    index = turn.rng.below(bare.size)
    prove draw_lots(was.rng, bystanders(before, place)) == (index, turn.rng)
      and bystanders(before, place)[index] == citizen_of(bare[index])
    @land_on(edit turn, bare[index], hat, place)
    proof one_less_bystander(before, @crowd, place, index)
    return
  }

  @crowd.set_loose(hat, if hops > 1 { :tumbling(place, hops - 1) } else { :lying(place) })
  proof only_this_moved(before, @crowd, hat)
  prove every head: Head { @crowd.hat_on(head) == before.hat_on(head) }
  prove every it: Place { bystanders(@crowd, it) == bystanders(before, it) } by {
    same_bystanders(before, @crowd, it)
  }

  prove bystanders(before, place).is_empty() and was.place(hat) == from
  @report(edit turn, if hops > 1 { :tumbled_in(hat) } else { :came_to_rest(hat) }, :empty(hat))
}

fn Town.land_on(edit self, edit turn: Turn, head: Head, hat: Hat, place: Place) {
  proved require @crowd.wearer(hat) is none and @crowd.bare_heads_at(place).has(head)
  claim identical(
    @outward(turn),
    (old self).outward(old turn)
      .put_on(Guise { citizen: citizen_of(head), hat: none, place }, hat, :was_landed_on(hat)),
  )
  claim @crowd.stands_as(old @crowd)
  claim every other: Hat {
    other == hat or @crowd.spot(other) == (old self).crowd.spot(other)
  }

  claim every other: Head {
    (@crowd.hat_on(other) is none) == ((old self).crowd.hat_on(other) is none and other != head)
  }

  @put_on(edit turn, head, hat, :was_landed_on(hat))
}

// Each miss uses up one of the hat's hops, so anyone who keeps at it gets the hat.
fn Town.chase(edit self, edit turn: Turn, head: Head, hat: Hat) {
  claim spares_others(old @crowd, @crowd, head, none)
  claim identical(@outward(turn), (old self).outward(old turn).chase((old self).guise(head), hat))

  if @crowd.wearer(hat) == head { fail Refusal.own_hat }
  if @crowd.wearer(hat) is not none { fail Refusal.is_worn(hat) }
  @run_after(edit turn, head, hat)
}

fn Town.run_after(edit self, edit turn: Turn, head: Head, hat: Hat) {
  proved require @crowd.wearer(hat) is none
  claim spares_others(old @crowd, @crowd, head, none)
  claim identical(@outward(turn), (old self).outward(old turn).chase((old self).guise(head), hat))

  @walk(edit turn, head, @crowd.place_of_hat(hat))
  :tumbling(place, hops) = @crowd.spot(hat) else return @put_on(edit turn, head, hat, :put_on(hat))
  if hops == 1 or turn.rng.chance(catch_chance) {
    return @put_on(edit turn, head, hat, :caught(hat))
  }

  @report(edit turn, :missed(hat, place.downwind()), @figure(head))
  spec before = @crowd
  @crowd.set_loose(hat, :tumbling(place.downwind(), hops - 1))
  proof only_this_moved(before, @crowd, hat)
}
