import ./reservations { Reservation, ReservationId, Version }

const start = Moment.epoch()

fn pass_for(plate: Plate, length: Duration, entries: EntryCount? = none) -> Pass {
  terms = Terms { plate, until: start + length, entries, note: "visit" }
  Pass { terms, issuer: "ranger", issued: start }
}

// Gives A1 a window that opens this long after `start`, 3 hours before its check-in.
fn Reservations.book(edit self, id: ReservationId, opens_in: Duration) {
  check_in = start + opens_in + 3h
  reservation = Reservation { plates: ["A1"], check_in, checkout: check_in + 1h, early_arrival: 3h }
  @update(id, Version { revision: 1, reservation })
}

test "a pass has to end in the next 72 hours, which is checked before the plate's windows" {
  var passes = Passes(), booked = Reservations()
  booked.book("r1", 1h)
  expect passes.issue(booked, "p1", pass_for("A1", each(-1h, 0s, 72h + 1us))) fails :bad_stay
  expect passes.issue(booked, "p1", pass_for("B2", each(1us, 72h)))
}

test "a pass is refused in the 12 hours before a window, whatever the plate's other ones" {
  var passes = Passes(), booked = Reservations()
  booked.book("a", each(-10h, -1h, 0s, 12h + 1us))
  expect passes.issue(booked, "p1", pass_for("A1", 1h))

  booked.book("b", each(1us, 12h))
  expect passes.issue(booked, "p2", pass_for("A1", 1h)) fails :too_early
  expect not passes.issue(booked, "p1", pass_for("A1", 1h))

  booked.update("b", Version { revision: 2, reservation: none })
  expect passes.issue(booked, "p2", pass_for("A1", 1h))
}

test "a pass admits its own plate, from the second of its issue until just before its end" {
  var passes = Passes()
  expect passes.issue(Reservations(), "p1", Pass { ..pass_for("A1", 1h), issued: start + 700ms })
  expect passes.admitting("A1", start + each(0s, 1h - 1us)) == "p1"
  expect passes.admitting("A1", start + each(-1us, 1h, 24h * 36_500)) is none
  expect passes.admitting(each("A", "A11"), start) is none
}

test "of the passes that admit a plate, the one whose id sorts first is used" {
  var passes = Passes()
  for id in ["p9", "p10", "q"] {
    expect passes.issue(Reservations(), id, pass_for("A1", 1h, 1))
  }

  expect passes.issue(Reservations(), "a", pass_for("A1", 1m))
  for id in ["p10", "p9", "q"] {
    expect passes.admitting("A1", start + 1m) == id
    passes.use_entry(id)
  }

  expect passes.admitting("A1", start + 1m) is none
}

test "a page of passes is full, however many that have ended come among them" {
  var passes = Passes(), current = List<PassId>()
  for number in 0..2 * (page_size + 2) {
    id: PassId = number.zero_pad(4)
    expect passes.issue(Reservations(), id, pass_for("A1", if number % 2 == 0 { 1h } else { 2h }))
    if number % 2 == 1 { current.push(id) }
  }

  expect passes.current(none, start + 1h).map(row => row.0) == current[..page_size]
  expect passes.current(current[page_size - 1], start + 1h).map(row => row.0)
    == current[page_size..]
}

test "a pass is forgotten from its end on, or once it's revoked, but not for being used up" {
  var passes = Passes()
  for id in ["revoked", "unused", "used"] {
    expect passes.issue(Reservations(), id, pass_for("A1", 1h, 1))
  }

  passes.use_entry("used")
  expect passes.revoke("revoked") == "A1"
  expect passes.over_by(start + each(-24h * 36_500, 1h - 1us)) == ["revoked"]
  all_ids = passes.over_by(start + 1h)
  expect all_ids == ["revoked", "unused", "used"]

  passes.forget(all_ids, start + 1h - 1us)
  expect passes.rows.all().keys() == ["unused", "used"]
  passes.forget(all_ids, start + 1h)
  expect passes.rows.size() == 0 and passes.forgotten.all().keys() == all_ids
}
