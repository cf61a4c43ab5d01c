import server/scenarios { wait }
import ./agenda
import ./serving { enter, hour, join, receive, with_server }
import ./trials { Trial, Verdict }

const first_evening = 11

fn at(time: Time, deed: Deed) -> Report { Report { time, place: :market, deed } }

test "the gazette tells what the hats did, in order" {
  banquet = Promise { debtor: :toque, creditor: :crown, duty: :goods, due: 9 }
  edition = print(first_evening, [
    at(0, :said("I am Ann")),
    at(0, :blew_away(:crown, :bakery)),
    at(1, :wielded(:order, :toque)),
    at(2, :swapped(:crown, :toque)),
    at(9, :broke(banquet)),
  ])

  expect edition.sources.map(source => source.0) == [1, 2, 4]
  expect edition.text == """
    ======== THE BRIMSTEAD GAZETTE, evening of day 1 ========
    KING TAKES TO THE AIR (8 am)
      Witnesses at the Market admired the cartwheels toward the Bakery.
    KING ORDERS A BANQUET (9 am)
      The Baker is said to be thrilled.
    BAKER LETS KING DOWN (5 pm)
      No sign of a banquet. Friends call it quite out of character.
    Promises kept: 0. Broken: 1. Everyone remains exactly who they were.
    """
}

test "a busy day doesn't crowd out the King, or repeat a headline" (busy: List<Report>) {
  others = busy.filter(report => report.deed is not :wielded(:order, _))
  edition = print(first_evening, others + [at(9, :wielded(:order, :toque))])
  headlines = edition.sources.map(source => source.1)
  expect headlines.has("KING ORDERS A BANQUET")
  expect headlines.size <= max_stories and Set.of(headlines).size == headlines.size
}

test "what doesn't fit in its column is mentioned in brief" {
  reports = [Hat.crown, :wig, :mitre, :mitre, :crown].map(hat => at(0, :wielded(:mock, hat)))
  expect print(first_evening, reports).text.contains("\nIn brief: JESTER MOCKS BISHOP\n")
}

test "a busy day doesn't crowd out its first verdict" (earlier: List<Report>, later: List<Report>) {
  (verdict, headline) =
    each((Verdict.guilty(10), "JESTER FOUND GUILTY"), (Verdict.acquitted, "JESTER ACQUITTED"))
  rivals = Hat.all.flat_map(hat => [at(0, :wielded(:order, hat)), at(0, :caught(hat))])
    + agenda.for_day(0).flat_map(it => [at(0, :promised(it)), at(0, :broke(it))])
    + earlier.filter(report => report.deed is not :was_tried(_, _))
  first = at(4, :was_tried(Trial(:bonnet, :cap, 0), verdict))
  edition = print(first_evening, rivals + [first] + later)
  expect edition.sources.has((rivals.size, headline)) and edition.sources.size == max_stories
  expect edition.text.contains("\n{headline} (noon)\n")
}

test "the gazette comes out in the evening, and names no one" with scenarios {
  with_server(() => {
    _ = join("ann")
    expect enter("ann", "gazette").ends_with("The first gazette comes out at 7 pm.")
    _ = enter("ann", "chase straw\nsay I am ann\ngo palace\npromise king")
    wait(hour * 11)
    expect receive("ann").contains("THE BRIMSTEAD GAZETTE, evening of day 1")

    gazette = enter("ann", "gazette")
    expect gazette.contains("FARMER PROMISES KING A PRIZE TURNIP (8 am)")
    expect not gazette.lower_ascii().words().any(word => word is "ann" | "agnes")
  })
}
