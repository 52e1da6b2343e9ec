import ./reservations { Reservation, Version }

fn booked() -> Reservations {
  var saved = Reservations()
  reservation = Reservation {
    plates: ["A1"],
    check_in: Moment.epoch(),
    checkout: Moment.epoch() + 24h,
    early_arrival: 24h,
  }

  saved.update("r1", Version { revision: 1, reservation })
  saved
}

fn north(after: Duration, tag: Text? = none) -> Reading {
  Reading { camera: "north", tag, at: Moment.epoch() + after }
}

fn Gate.kinds(self) -> List<Kind> { @events.after(0).map(((_, event)) => event.kind) }

test "a resent entry gets OPEN again, and is one entry" {
  var gate = Gate()
  expect gate.enter(booked(), "A1", north(0s, "7")) == :admitted(:reservation, "r1")
  expect gate.enter(booked(), "A1", north(each(0s, 2m, -1s, -2m), "7")) == :repeated("r1")
  expect gate.kinds() == [:entry]
}

test "any other reading of a plate that's inside is refused" {
  var gate = Gate()
  expect gate.enter(booked(), "A1", north(0s, "7")) == :admitted(:reservation, "r1")
  reading = each(north(1s), north(1s, "8"), north(2m + 1us, "7"), north(-2m - 1us, "7"), Reading {
    ..north(1s, "7"),
    camera: "south",
  })

  expect gate.enter(booked(), "A1", reading) == :refused(:already_inside)
}

test "a car that's read several times as it leaves has one exit" {
  var gate = Gate()
  _ = gate.enter(booked(), "A1", north(0s))
  for delay in [0s, 0s, 1s, 2m, -2m] { _ = gate.leave("A1", north(1h + delay)) }
  expect gate.kinds() == [:entry, :exit]

  _ = gate.leave("A1", north(2h))
  expect gate.kinds() == [:entry, :exit, :exit]
}

test "a resent exit doesn't end the visit after it, but a new exit does" {
  var gate = Gate()
  _ = gate.leave("A1", north(0s, "7"))
  _ = gate.enter(booked(), "A1", north(10s))
  _ = gate.leave("A1", north(20s, "7"))
  expect gate.inside.has("A1")

  _ = gate.leave("A1", each(north(30s), north(30s, "8")))
  expect not gate.inside.has("A1")
}

test "an exit with an old tag ends the visit, if it's from another camera or comes later" {
  var gate = Gate()
  _ = gate.leave("A1", north(0s, "7"))
  _ = gate.enter(booked(), "A1", north(10s))
  _ = gate.leave("A1", each(Reading { ..north(20s, "7"), camera: "south" }, north(2m + 1us, "7")))
  expect not gate.inside.has("A1")
  expect gate.kinds() == [:exit, :entry, :exit]
}

test "another car's exit doesn't stop a repeat from being recognized" {
  var gate = Gate()
  _ = gate.leave("A1", north(0s))
  _ = gate.leave("B2", north(2m))
  _ = gate.leave("A1", north(2m))
  expect gate.kinds() == [:exit, :exit]
}

test "a resent exit is late if it's from an earlier second than the next visit, and else a repeat" {
  var gate = Gate()
  (returned, answer) = each<(Duration, ExitAnswer)>((1s - 1us, :recorded), (1s, :late))
  _ = gate.leave("A1", north(0s, "7"), Moment.epoch())
  _ = gate.enter(booked(), "A1", north(returned))
  expect gate.leave("A1", north(20s, "7"), Moment.epoch()) == answer
  expect gate.kinds() == [:exit, :entry]
}

test "a withdrawal only ends the visit that its reading began, and only once" {
  var gate = Gate()
  _ = gate.enter(booked(), "A1", north(0s, "7"))
  gate.withdraw_entry("A1", each(north(1us, "7"), north(0s), Reading {
    ..north(0s, "7"),
    camera: "south",
  }))

  expect gate.inside.has("A1")

  for _ in 0..2 { gate.withdraw_entry("A1", north(0s, "7")) }
  expect not gate.inside.has("A1")
  expect gate.kinds() == [:entry, :withdrawn]
}

test "a page of overdue cars is full, however many that are covered come among them" {
  var gate = Gate(), overdue = List<Plate>()
  for number in 0..2 * (page_size + 2) {
    plate: Plate = number.zero_pad(4)
    until = Moment.epoch() + if number % 2 == 0 { 2h } else { 1h }
    terms = Terms { plate, until, entries: 1, note: "visit" }
    gate.issue_pass(Reservations(), "{number}", terms, "ranger", Moment.epoch())
    expect gate.enter(Reservations(), plate, north(0s)) == :admitted(:pass, "{number}")
    if number % 2 == 1 { overdue.push(plate) }
  }

  now = Moment.epoch() + 1h
  expect gate.overdue(Reservations(), none, now).map(row => row.0) == overdue[..page_size]
  expect gate.overdue(Reservations(), overdue[page_size - 1], now).map(row => row.0)
    == overdue[page_size..]
}
