// How the desk carries out each of the office's and staff's commands, apart from FORGET.
import cores
import server/rules
import ./passes { PassId, Terms }
import ./plates { Plate }
import ./recorder
import ./reservations { ReservationId, Version }
import ./state { database }

// ## Changes

pub fn update(id: ReservationId, version: Version) {
  database.change(rules.no_caller(), (state, _) => state.reservations.update(id, version))
}

pub fn acknowledge(number: Int) {
  while not acknowledge_batch(number) {}
}

fn acknowledge_batch(number: Int) -> Bool {
  database.change(rules.no_caller(), (state, tx) => {
    claim state.gate.events.acknowledged <= max(old state.gate.events.acknowledged, number)

    tx.allow_when_full()
    state.gate.events.acknowledge(number)
  })
}

// Returns false, and changes nothing, if the task is canceled while it waits for the plate.
pub fn clear(plate: Plate, entered_at: Moment?, staff: Str) -> Bool {
  recorder.holding(plate, () => {
    database.change(rules.no_caller(), (state, tx) => {
      tx.allow_when_full()
      state.gate.clear(plate, entered_at, staff, tx.now)
    })
  })
}

pub fn issue(id: PassId, terms: Terms, staff: Str) {
  // After the clock steps back, `tx.now` is ahead of the readings that the pass has to admit.
  database.change(rules.no_caller(), (state, _) => {
    state.gate.issue_pass(state.reservations, id, terms, staff, Clock.now())
  })
}

pub fn revoke(id: PassId, revoker: Str) {
  database.change(rules.no_caller(), (state, tx) => {
    tx.allow_when_full()
    state.gate.revoke_pass(id, revoker, tx.now)
  })
}

// ## Listings

pub fn list_events(after: Int) -> List<Text> {
  page = database.state().gate.events.after(after)
  page.map(((number, event)) => event.line(number))
}

pub fn list_inside(after: Plate?) -> List<Text> {
  page = database.state().gate.visits(after)
  page.map(((plate, visit)) => visit.line(plate))
}

pub fn list_passes(after: PassId?) -> List<Text> {
  page = database.state().gate.passes.current(after, Clock.now())
  page.map(((id, pass)) => pass.line(id))
}

// Returns none if the search couldn't be run.
pub fn list_overdue(after: Plate?) -> List<Text>? {
  state = database.state()
  now = Clock.now()

  // This may look at every car that's inside, and the recorder has to go on meanwhile.
  page = try cores.compute(() => state.gate.overdue(state.reservations, after, now))
  page.map(((plate, visit)) => visit.line(plate))
}
