fn fall_at(fell_at: Int) -> Report { Report { recorded: Moment.epoch(), fell_at } }

// Returns whether the rules allow this edit of a State that has one capture.
fn is_allowed(make_edit: fn(edit State)) -> Bool {
  var before = State {}
  _ = before.add_capture(fall_at(100))

  var after = copy before, tx = saved_state.fake_tx("", Moment.epoch())
  make_edit(edit after)
  saved_state.run_rules(before, after, edit tx)
  tx.broken_rule is none
}

test "a capture can be added, but not replaced or removed" {
  expect is_allowed(state => { _ = state.add_capture(fall_at(200)) })
  expect not is_allowed(state => state.reports.put(1, fall_at(200)))
  expect not is_allowed(state => state.reports.remove(1))
}
