fn State.sign_up(edit self, name: Name) -> Visit { @begin_visit(@register(name, "{name}'s key")).0 }

test "a player who comes back just as the bell rings isn't sent home" {
  var state = State {}
  first = state.sign_up("ann")
  abandoned = state.stays()
  (second, _) = state.begin_visit(state.check_key("ann", "ann's key") else panic("it's her key"))

  state.ring_bell(abandoned)
  expect state.is_current(second) and state.town.players() == ["ann"]
  expect state.act(first, :go(:tower)) fails VisitIsOver {}
}

test "a full town turns newcomers away, until someone leaves" {
  var state = State {}
  first = state.sign_up("ann")
  for n in 1..max_in_town {
    _ = state.sign_up("{Char(u8(97 + n / 26))}{Char(u8(97 + n % 26))}")
  }

  late = state.register("late", "key")
  expect state.begin_visit(late) fails :town_full

  state.end_visit(first)
  expect state.is_current(state.begin_visit(late).0)
}

test "a change that drops a promise isn't saved" {
  var before = State {}
  ann = before.sign_up("ann")
  for action in [Action.go(:tavern), :wear(:cap), :promise(:hood)] { before.act(ann, action) }

  var tx = saved_state.fake_tx("", Moment.epoch())
  after = State { ..copy before, town: Town() }
  saved_state.run_rules(before, after, edit tx)
  expect tx.broken_rule is some(rule) and "{rule}".contains("a promise stays with its hat")
}

test "goals that were achieved are replaced at dawn" {
  var state = State {}
  ann = state.sign_up("ann")
  banquet: List<Action> = [
    :chase(:cap),
    :go(:palace),
    :wield(:mock, :crown),
    :doff,
    :borrow(:crown),
    :wield(:order, :toque),
    :go(:bakery),
    :doff,
    :borrow(:toque),
    :work,
    :deliver,
  ]

  for action in banquet { state.act(ann, action) }
  for _ in 0..11 { state.ring_bell([]) }
  expect state.goals(ann).ends_with("You'll think of more at dawn.")
  state.ring_bell([])
  expect state.notices_since(ann, 0)
    .any(text => text.starts_with("* You woke with a new secret goal"))
  expect state.goals(ann).count("  - ") == 3
}
