// These tests break each rule in `State.rules` on purpose, which the server never does.
import ./passes { Terms }
import ./readings { Reading }
import ./reservations { Reservation, Version }

fn seen_by(camera: Str) -> Reading { Reading { camera, tag: none, at: Moment.epoch() } }

fn entered_at(camera: Str) -> State {
  var state = State {}
  reservation = Reservation {
    plates: ["A1"],
    check_in: Moment.epoch(),
    checkout: Moment.epoch() + 1h,
    early_arrival: 0s,
  }

  state.reservations.update("r1", Version { revision: 1, reservation })
  expect state.gate.enter(state.reservations, "A1", seen_by(camera))
    == :admitted(:reservation, "r1")
  state
}

fn broken_rule(before: State, after: State, now: Moment = Moment.epoch()) -> Text? {
  var tx = saved_state.fake_tx("", now)
  saved_state.run_rules(before, after, edit tx)
  "{(try tx.broken_rule).text()}"
}

test "a visit can't be replaced" {
  before = entered_at("north")
  var after = copy before
  _ = after.gate.leave("A1", seen_by("south"))
  expect broken_rule(before, after) is none

  _ = after.gate.enter(after.reservations, "A1", seen_by("south"))
  expect broken_rule(before, after) == "a plate that's inside doesn't enter again"
}

test "an event can't be dropped before it's acknowledged" {
  before = entered_at("north")
  var after = copy before
  after.gate.events = Gate().events
  expect broken_rule(before, after) == "an event is kept until it's acknowledged"
}

test "a car can't leave without an event" {
  before = entered_at("north")
  var after = copy before
  _ = after.gate.leave("A1", seen_by("south"))
  after.gate.events = copy before.gate.events
  expect broken_rule(before, after) == "each arrival and departure adds its event"
}

test "the numbers of acknowledged events can't be used again" {
  var before = entered_at("north")
  expect before.gate.events.acknowledge(1)
  var after = copy before
  after.gate.events = each(Gate().events, entered_at("south").gate.events)
  expect broken_rule(before, after) == "an event's number is never used again"
}

test "a number can't be used up without its event" {
  before = State {}
  var after = copy before
  _ = after.gate.leave("B2", seen_by("south"))
  expect broken_rule(before, after) is none

  expect after.gate.events.acknowledge(1)
  expect broken_rule(before, after) == "no event's number is skipped"
}

test "the change that adds an event can't also acknowledge one" {
  before = entered_at("north")
  var after = copy before
  expect after.gate.events.acknowledge(1)
  expect broken_rule(before, after) is none

  _ = after.gate.leave("A1", seen_by("south"))
  expect broken_rule(before, after) == "only events that were already saved are acknowledged"
}

const revision_rule = "a reservation only gives way to a later revision, or is forgotten once over"

fn canceled(revision: Int) -> Reservations {
  var saved = Reservations()
  saved.update("r1", Version { revision, reservation: none })
  saved
}

test "a reservation can't be lost, or replaced unless by a later revision" {
  before = entered_at("north")
  var after = copy before
  after.reservations = canceled(2)
  expect broken_rule(before, after) is none

  after.reservations = each(Reservations(), canceled(0), canceled(1))
  expect broken_rule(before, after) == revision_rule
}

test "a reservation can't be forgotten before its checkout, or along with its revision" {
  checkout = Moment.epoch() + 1h
  before = entered_at("north")
  var after = copy before
  after.reservations.forget(["r1"], checkout)
  expect broken_rule(before, after, checkout) is none
  expect broken_rule(before, after, checkout - 1ms) == revision_rule
  expect broken_rule(after, before, checkout) == revision_rule

  after.reservations = each(Reservations(), canceled(0))
  expect broken_rule(before, after, checkout) == revision_rule
}

test "a plate can't enter unless the saved reservation is for that plate and time" {
  now = Moment.epoch()
  fitting = Reservation {
    plates: ["A1"],
    check_in: now + 1m,
    checkout: now + 1h,
    early_arrival: 1m,
  }

  (reservation, is_allowed) = each<(Reservation?, Bool)>(
    (fitting, true),
    (none, false),
    (Reservation { ..fitting, plates: ["B2"] }, false),
    (Reservation { ..fitting, early_arrival: 1m - 1us }, false),
    (Reservation { ..fitting, check_in: now - 1h, checkout: now }, false),
  )
  var before = State {}
  before.reservations.update("r1", Version { revision: 1, reservation })
  after = State { ..copy before, gate: entered_at("north").gate }
  expect broken_rule(before, after)
    == if is_allowed { none } else { some("a plate only enters during its reservation or pass") }
}

const one_entry = Terms { plate: "T1", until: Moment.epoch() + 1h, entries: 1, note: "visit" }

fn with_pass(terms: Terms, issued: Moment = Moment.epoch()) -> State {
  var state = State {}
  state.gate.issue_pass(Reservations(), "p1", terms, "ranger", issued)
  state
}

fn State.admit_on_pass(edit self) {
  expect @gate.enter(Reservations(), "T1", seen_by("north")) == :admitted(:pass, "p1")
}

// Returns a gate that has let T1 in on p1, with an event that follows these.
fn entry_after(before: State) -> State {
  var after = with_pass(one_entry)
  after.gate.events = copy before.gate.events
  after.admit_on_pass()
  after
}

test "a plate can't enter unless the saved pass is for that plate and time, with an entry left" {
  now = Moment.epoch()
  var revoked = with_pass(one_entry), used_up = with_pass(one_entry)
  revoked.gate.revoke_pass("p1", "office", now)
  used_up.admit_on_pass()
  _ = used_up.gate.leave("T1", seen_by("south"))
  expect broken_rule(with_pass(one_entry), entry_after(with_pass(one_entry))) is none

  befores = [
    State {},
    revoked,
    used_up,
    with_pass(Terms { ..one_entry, plate: "T2" }),
    with_pass(Terms { ..one_entry, until: now }, now - 1h),
    with_pass(one_entry, now + 1s),
  ]

  for before in befores {
    expect broken_rule(before, entry_after(before))
      == "a plate only enters during its reservation or pass"
  }
}

test "an entry on a pass can't go uncounted" {
  var before = with_pass(Terms { ..one_entry, entries: 2 })
  before.admit_on_pass()
  _ = before.gate.leave("T1", seen_by("south"))
  expect broken_rule(before, entry_after(before)) == "each entry on a pass is counted"
}

const pass_rule = "a pass only changes as its new event says, or is forgotten once over"

test "a pass can't be issued, altered, revoked, restored or lost without the event for that" {
  issued = with_pass(one_entry)
  var revoked = copy issued, used_up = copy issued
  revoked.gate.revoke_pass("p1", "office", Moment.epoch())
  used_up.admit_on_pass()
  _ = used_up.gate.leave("T1", seen_by("south"))
  expect broken_rule(State {}, issued) is none and broken_rule(issued, revoked) is none

  changes = [
    (State {}, copy issued),
    (copy issued, with_pass(Terms { ..one_entry, entries: 2 })),
    (copy issued, copy revoked),
    (copy revoked, copy issued),
    (used_up, copy issued),
    (copy issued, State {}),
  ]

  for (before, changed) in changes {
    var after = copy changed
    after.gate.events = copy before.gate.events
    if each(false, true) { _ = after.gate.leave("B2", seen_by("south")) }
    expect broken_rule(before, after) == pass_rule
  }
}

test "an event about a pass doesn't account for any other change to it" {
  was = Pass {
    terms: one_entry,
    issuer: "ranger",
    issued: Moment.epoch(),
    entries_used: 1,
    is_revoked: true,
  }

  expect explains(:withdrawn, was, Pass { ..was, entries_used: 0 })
  for kind in [Kind.issued(one_entry), :entry, :exit, :cleared, :revoked] {
    expect not explains(kind, was, Pass { ..was, entries_used: 0 })
  }

  expect not explains(:withdrawn, was, Pass { ..was, entries_used: 0, is_revoked: false })
  expect not explains(:entry, was, Pass {
    ..was,
    entries_used: 2,
    terms: Terms { ..one_entry, entries: 2 },
  })

  expect not explains(:issued(Terms { ..one_entry, plate: "T2" }), none, Pass {
    ..was,
    entries_used: 0,
  })
}

test "a pass can't be forgotten before its end, unless it was revoked" {
  var before = with_pass(one_entry)
  is_revoked = each(false, true)
  if is_revoked { before.gate.revoke_pass("p1", "office", Moment.epoch()) }
  var after = copy before
  after.gate.forget_passes(["p1"], one_entry.until)
  expect broken_rule(before, after, one_entry.until) is none
  expect broken_rule(before, after, one_entry.until - 1ms)
    == if is_revoked { none } else { some(pass_rule) }
}

test "a forgotten pass's id can't be left out, dropped or used again" {
  issued = with_pass(one_entry)
  var forgotten = copy issued, emptied = State {}, reissued = State {}
  forgotten.gate.forget_passes(["p1"], one_entry.until)
  emptied.gate.events = copy issued.gate.events
  reissued.gate.events = copy issued.gate.events
  reissued.gate.issue_pass(Reservations(), "p1", one_entry, "ranger", Moment.epoch())

  for (before, after) in [
    (issued, copy emptied),
    (copy forgotten, emptied),
    (forgotten, reissued),
  ] {
    expect broken_rule(before, after, one_entry.until)
      == "a forgotten pass's id is kept, and never used again"
  }
}
