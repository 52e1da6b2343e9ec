const reading = Reading { camera: "north", tag: none, at: Moment.epoch() }

fn Jobs.submit(edit self, direction: Direction) -> Ticket {
  @add(direction, "A1", reading) else panic("the backlog has room")
}

test "100,000 readings wait, and come out in order" {
  var jobs = new()
  tickets = List.filled_by(100_000, _ => jobs.submit(:exit(none)))
  expect jobs.add(each(:entry, :exit(none)), "A1", reading) is none

  expect jobs.next()?.ticket == tickets[0]
  late = jobs.submit(:exit(none))
  for ticket in tickets[1..] + [late] { expect jobs.next()?.ticket == ticket }
  expect jobs.next() is none
}

test "once its camera has stopped waiting, an entry is dropped but an exit isn't" {
  var jobs = new()
  entry = jobs.submit(:entry)
  exit = jobs.submit(:exit(none))
  for ticket in [entry, exit] { expect jobs.collect(ticket) is none }
  expect jobs.next()?.ticket == exit
  expect not jobs.finish(exit, :exit(:recorded))
  expect jobs.is_empty() and jobs.awaited.is_empty() and jobs.outcomes.is_empty()
}

test "a mark covers just the readings before it, and an exit outlasts its camera's wait" {
  var jobs = new()
  entry = jobs.submit(:entry)
  exit = jobs.submit(:exit(none))
  mark = jobs.mark()
  _ = jobs.submit(each(:entry, :exit(none)))

  expect jobs.collect(exit) is none
  expect jobs.has_camera_waiting(mark)
  expect jobs.finish(entry, :entry(:refused(:no_reservation)))
  expect not jobs.has_camera_waiting(mark) and jobs.has_exit_waiting(mark)

  expect not jobs.finish(exit, :exit(:recorded))
  expect not jobs.has_exit_waiting(mark)
}
