// These tests break each rule in `State.rules` on purpose, which the server never does.
import ./readings { Reading }
import ./reservations { Reservation, Version }

fn seen_by(camera: Str) -> Reading { Reading { camera, tag: none, at: Moment.epoch() } }

fn entered_at(camera: Str) -> State {
  var state = State {}
  reservation = Reservation {
    plates: ["A1"],
    check_in: Moment.epoch(),
    checkout: Moment.epoch() + 1h,
    early_arrival: 0s,
  }

  state.reservations.update("r1", Version { revision: 1, reservation })
  expect state.gate.enter(state.reservations, "A1", seen_by(camera)) == :admitted("r1")
  state
}

fn broken_rule(before: State, after: State) -> Text? {
  var tx = saved_state.fake_tx("", Moment.epoch())
  saved_state.run_rules(before, after, edit tx)
  "{(try tx.broken_rule).text()}"
}

test "a visit can't be replaced" {
  before = entered_at("north")
  var after = copy before
  after.gate.leave("A1", seen_by("south"))
  expect broken_rule(before, after) is none

  _ = after.gate.enter(after.reservations, "A1", seen_by("south"))
  expect broken_rule(before, after) == "a plate that's inside doesn't enter again"
}

test "an event can't be dropped before it's acknowledged" {
  before = entered_at("north")
  var after = copy before
  after.gate.events = Gate().events
  expect broken_rule(before, after) == "an event is kept until it's acknowledged"
}

test "a car can't leave without an event" {
  before = entered_at("north")
  var after = copy before
  after.gate.leave("A1", seen_by("south"))
  after.gate.events = copy before.gate.events
  expect broken_rule(before, after) == "each arrival and departure adds its event"
}
