import ./events { Kind }
import ./gate { Gate }

fn north(after: Duration) -> Reading {
  Reading { camera: "north", tag: none, at: Moment.epoch() + after }
}

fn Gate.kinds(self) -> List<Kind> { @events.after(0).map(((_, event)) => event.kind) }

test "an exit is pruned once it can't be repeated" {
  var gate = Gate()
  _ = gate.leave("A1", north(0s))
  _ = gate.leave("B2", north(1m))
  _ = gate.leave("C3", north(3m))
  expect gate.exits.untimed.all().keys() == ["B2", "C3"]
}

test "an exit with a time is remembered for 2 minutes from its arrival" {
  var gate = Gate()
  left = Moment.epoch()
  _ = gate.leave("A1", north(5h), left)
  _ = gate.leave("B2", north(5h + 2m), each(none, some(left + 5h)))
  _ = gate.leave("A1", north(5h + 2m), left + each(-2m, 0s, 2m))
  expect gate.kinds() == [:exit, :exit]

  _ = gate.leave("A1", north(5h + 2m), left + each(-2m - 1us, 2m + 1us))
  expect gate.kinds() == [:exit, :exit, :exit]

  _ = gate.leave("C3", north(5h + 5m))
  expect gate.exits.timed.size() == 0
}

test "an exit can be forgotten once its arrival is over 2 minutes away, whatever time it gave" {
  var gate = Gate()
  _ = gate.leave("A1", north(5h), each(none, some(Moment.epoch())))
  (distance, kept) = each<(Duration, Int)>((2m, 1), (2m + 1us, 0))
  now = Moment.epoch() + 5h + distance * each(-1, 1)
  gate.forget_exits(gate.exits.far_from(now), now, now)
  expect gate.exits.untimed.size() + gate.exits.timed.size() == kept
}

test "an exit that came during a slow FORGET is kept, though its plate's last one was listed" {
  var gate = Gate()
  _ = gate.leave("A1", north(0s))
  began = Moment.epoch() + 1h
  listed = gate.exits.far_from(began)
  _ = gate.leave("A1", north(1h + 5m))
  gate.forget_exits(listed, began, began + 10m)
  _ = gate.leave("A1", north(1h + 6m))
  expect gate.kinds() == [:exit, :exit]
}
