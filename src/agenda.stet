// The jobs and appointments that the hats wake up to.
import ./calendar { Time }
import ./hats { Hat }
import ./places { Place }
import ./promises { Promise }

const hours_for_a_job = 10

data Meeting { host: Hat, guest: Hat, place: Place, hour: Int }

const meetings: List<Meeting> = [
  Meeting { host: :crown, guest: :wig, place: :palace, hour: 11 },
  Meeting { host: :cone, guest: :straw, place: :tower, hour: 12 },
  Meeting { host: :mitre, guest: :bonnet, place: :chapel, hour: 13 },
  Meeting { host: :toque, guest: :cap, place: :market, hour: 14 },
  Meeting { host: :helmet, guest: :hood, place: :tavern, hour: 17 },
]

// Each hat has a job on two days in three, for a customer who changes daily.
fn job(hat: Hat, dawn: Time) -> Promise? {
  day = calendar.day(dawn)
  if (day + Int(hat)) % 3 == 2 { return none }
  count = Hat.all.size
  customer = Hat.all[(Int(hat) + 1 + day % (count - 1)) % count]
  Promise { debtor: hat, creditor: customer, duty: :goods, due: dawn + hours_for_a_job }
}

pub fn for_day(dawn: Time) -> List<Promise> {
  claim if calendar.is_dawn(dawn) {
    every promise in result { dawn < promise.due }
  }

  var agenda = Hat.all.filter_map(hat => job(hat, dawn))
  for Meeting { host, guest, place, hour } in meetings {
    due = dawn + hour - calendar.hour(dawn)
    agenda.push(Promise { debtor: host, creditor: guest, duty: :appointment(place), due })
    agenda.push(Promise { debtor: guest, creditor: host, duty: :appointment(place), due })
  }

  agenda
}

test "every hat has an appointment, and all is due to another hat before the evening" (day: u16) {
  dawn = Int(day) * calendar.hours_per_day
  agenda = for_day(dawn)
  for hat in Hat.all {
    expect agenda.count(it => it.debtor == hat and it.duty is not :goods) == 1
  }

  expect agenda.all(it => it.debtor != it.creditor and dawn < it.due < dawn + 11)
}
