fn hour(n: Int) -> Moment { Moment.epoch() + 1h * n }

fn Reservations.book(edit self, id: ReservationId, check_in: Int, checkout: Int, early: Duration) {
  reservation = Reservation {
    plates: ["CAR", "TRAILER"],
    check_in: hour(check_in),
    checkout: hour(checkout),
    early_arrival: early,
  }

  @update(id, Version { revision: 1, reservation })
}

test "each of a guest's plates gets in from the start of the early window until checkout" {
  var saved = Reservations()
  saved.book("r1", 15, 35, 2h)
  plate: Plate = each("CAR", "TRAILER")
  expect saved.decide(plate, hour(13) - 1us) == :refused(:too_early(hour(13)))
  expect saved.decide(plate, each(hour(13), hour(15), hour(35) - 1us))
    == :admitted(:reservation, "r1")
  expect saved.decide(plate, hour(35)) == :refused(:stay_over)
  expect saved.decide("CA", hour(15)) == :refused(:no_reservation)
}

test "between stays, a guest is told when the next window opens" {
  var saved = Reservations()
  saved.book("past", 10, 20, 0s)
  saved.book("a", 50, 60, 0s)
  saved.book("b", 55, 70, 10h)
  expect saved.decide("CAR", hour(15)) == :admitted(:reservation, "past")
  expect saved.decide("CAR", hour(30)) == :refused(:too_early(hour(45)))
  expect saved.decide("CAR", hour(46)) == :admitted(:reservation, "b")
}

test "a stay is forgotten from its checkout on, unless it was extended after it was listed" {
  var saved = Reservations()
  for id in ["a", "b"] { saved.book(id, 10, 20, 0s) }
  expect saved.ended_by(hour(20) - 1us).is_empty()
  ended = saved.ended_by(hour(20))
  expect ended == ["a", "b"]

  longer = Reservation {
    plates: ["CAR"],
    check_in: hour(10),
    checkout: hour(30),
    early_arrival: 0s,
  }

  saved.update("b", Version { revision: 2, reservation: longer })
  saved.forget(ended, hour(20))
  expect saved.decide("CAR", hour(20)) == :admitted(:reservation, "b")
  expect saved.decide("TRAILER", hour(20)) == :refused(:no_reservation)
  expect saved.ended_by(hour(20)).is_empty()
}
