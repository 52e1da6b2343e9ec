// The passes that staff have issued, and whom they admit.
import time
import server/store
import ./plates { Plate }
import ./rejection { Rejection }
import ./reservations { ReservationId, Reservations }

const max_length = 72h
const min_time_before_window = 12h

// These have the form of a reservation's id. A pass and a reservation may share an id.
pub type PassId = ReservationId
pub type Note = ReservationId

pub type EntryCount = Int where 1 <= it <= 99

// What staff asked for. It never changes, so that a copy of their request can always be recognized.
pub data Terms {
  plate: Plate,
  until: Moment,
  entries: EntryCount?,  // This is none for any number.
  note: Note,
}

pub data Pass { terms: Terms, issuer: Text, issued: Moment }

// No pass is ever removed, so that a delayed message can't bring one back.
pub type Passes { pub readonly rows: store.Table<PassId, Pass> = store.Table() }

pub Passes is store.Tables

pub fn Passes.new() -> Passes { Passes {} }

// Returns false for a copy of a known pass.
pub fn Passes.issue(edit self, reservations: Reservations, id: PassId, pass: Pass) -> Bool {
  if @rows.get(id) is some(known) {
    if known.terms != pass.terms { fail Rejection.stale }
    return false
  }

  now = pass.issued
  if not (now < pass.terms.until <= now + max_length) { fail Rejection.bad_stay }
  if reservations.opens_within(min_time_before_window, pass.terms.plate, now) {
    fail Rejection.too_early
  }

  @rows.insert(id, pass)
  true
}

// Returns the end of the line for a pass's event.
pub fn Terms.line(self) -> Text { "{@shown_until()} {shown_count(@entries)} {@note}" }

fn Terms.shown_until(self) -> time.Timestamp { time.Timestamp.of(@until.round_down(1s)) }

fn shown_count(entries: Int?) -> Text {
  if entries is some(count) { "{count}" } else { "any" }
}
