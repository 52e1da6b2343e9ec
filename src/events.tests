fn events_up_to(count: Int) -> Events {
  var events = Events()
  for _ in 0..count {
    events.add(Event {
      at: Moment.epoch(),
      kind: :exit,
      plate: "A1",
      basis_id: none,
      reporter: "x",
    })
  }

  events
}

fn numbers(page: [(Int, Event)]) -> List<Int> { page.map(((number, _)) => number) }

test "a long backlog comes in pages, with nothing left out" {
  events = events_up_to(page_size + 2)
  expect numbers(events.after(0)) == List.filled_by(page_size, i => i + 1)
  expect numbers(events.after(page_size)) == [page_size + 1, page_size + 2]
  expect events.after(page_size + 2).is_empty()
}

test "a long backlog is acknowledged in batches" {
  var events = events_up_to(removal_batch_size + 2)
  expect not events.acknowledge(removal_batch_size + 1)
  expect events.acknowledge(removal_batch_size + 1)
  expect events.acknowledge(3)
  expect numbers(events.after(0)) == [removal_batch_size + 2]
}
