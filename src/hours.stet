// What happens by itself as the hours pass.
part of town

pub fn Town.pass_hour(edit self, edit turn: Turn, weather: Weather) {
  @promises.forget_kept()

  // Citizens take their turns in the order of the hats, so it doesn't matter who is under which.
  for hat in Hat.all {
    if @crowd.wearer(hat) is some(head) and head is :citizen(_) {
      @run_errand(edit turn, head, hat)
    }
  }

  for citizen in Citizen.all {
    if @crowd.hat_on(:citizen(citizen)) is none { @fetch_hat(edit turn, :citizen(citizen)) }
  }

  @now += 1
  @grudges.fade(@now)
  @marks.wear_off(@now)
  @offers.retain((_, offer) => @now < offer.lapses)
  @settle_promises(edit turn)
  @blow_wind(edit turn, weather)
  if calendar.is_dawn(@now) { @hand_out_agenda(edit turn) }
  @remind_wearers(edit turn)
}

// The town as citizens see it.
pub fn Town.scene(self) -> Scene {
  Scene {
    now: @now,
    sightings: Hat.all.map(hat => @sighting(hat)),
    promises: @promises,
    grudges: @grudges,
    marks: @marks,
  }
}

fn Town.sighting(self, hat: Hat) -> Sighting {
  posture: Posture = match @crowd.spot(hat) {
    :worn(_) => :worn
    :lying(_) => :lying
    :tumbling(_, _) => :tumbling
  }

  Sighting { place: @crowd.place_of_hat(hat), posture }
}

fn Town.run_errand(edit self, edit turn: Turn, head: Head, hat: Hat) {
  errand = citizens.errand(@scene(), hat)
  @walk(edit turn, head, errand.place)
  {
    match errand.business {
      :stroll => {}
      :work => @work(edit turn, head)
      :deliver => @deliver(edit turn, head)
      :hang_up => @doff(edit turn, head)
      :accost(other, remark) => @report_between(edit turn, :remarked(remark), hat, other)
    }
  } catch _ {
    panic("a citizen only sets out to do what's allowed")
  }
}

fn Town.fetch_hat(edit self, edit turn: Turn, head: Head) {
  if citizens.hat_to_fetch(@scene()) is some(hat) { @run_after(edit turn, head, hat) }
}
