import ./geometry { Segment }
import ./route { Waypoint }
import ./samples { at, meadow }

fn unplanned() -> Survey {
  Survey(meadow(), 90, [Segment { from: at(0, 0), to: at(400, 0) }], [600])
}

fn is_allowed(was: Survey, now: Survey) -> Bool {
  var before = State {}, tx = saved_state.fake_tx("", Moment.epoch())
  before.surveys.put("id", Saved { survey: was, version: 0, changed_at: tx.now })
  var after = copy before
  after.surveys.put("id", Saved { survey: now, version: 1, changed_at: tx.now })
  saved_state.run_rules(before, after, edit tx)
  tx.broken_rule is none
}

test "the store won't let a flown flight be dropped or unmarked" {
  var planned = unplanned()
  planned.add_flight(0, [
    Waypoint { at: at(0, 0), ms: 20_000 },
    Waypoint { at: at(400, 0), ms: 70_000, strip: 0 },
    Waypoint { at: at(0, 0), ms: 120_000 },
  ])

  var flown = copy planned
  flown.mark_flown(1)
  expect is_allowed(planned, flown) and is_allowed(planned, unplanned())
  expect not is_allowed(flown, planned) and not is_allowed(flown, unplanned())
}
