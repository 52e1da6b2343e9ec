// The entries, exits and passes that the office hasn't yet acknowledged.
import time
import server/store
import ./answers { Basis, BasisId }
import ./listings { page_size }
import ./passes { Terms }
import ./plates { Plate }
import ./rejection { Rejection }

const removal_batch_size = 10_000

pub type Kind =
  | entry
  | exit
  | cleared        // Staff recorded an exit that no camera had.
  | withdrawn      // The entry before it was saved too late, so the gate didn't open.
  | issued(Terms)  // Staff issued a pass.
  | revoked        // Staff or the office ended a pass.

pub data Event {
  at: Moment,
  kind: Kind,
  plate: Plate,
  basis_id: BasisId?,           // This is none for a car that left with no entry on record.
  reporter: Text,               // The name of the camera, the member of staff or the office.
  basis: Basis = :reservation,  // What `basis_id` is the id of.
}

pub Event is store.Row { basis_id as "reservation" }

// Events are numbered from 1 with no gaps, and a number is never used again.
pub type Events {
  pub readonly rows: store.Table<Int, Event> = store.Table(),
  pub readonly last_number: Int = 0,
  pub readonly acknowledged: Int = 0,
}

pub Events is store.Tables

pub fn Events.new() -> Events { Events {} }

// Whether these are the earlier events and just one more.
pub spec fn Events.adds_to(self, earlier: Events, event: Event) -> Bool {
  @last_number == earlier.last_number + 1
    and @rows.row(@last_number) == some(event)
    and @rows.differs_only_at(earlier.rows, @last_number)
    and @acknowledged == earlier.acknowledged
}

pub fn Events.add(edit self, take event: Event) {
  @last_number += 1
  @rows.insert(@last_number, event)
}

// Returns the first page of the events after this one.
pub fn Events.after(self, number: Int) -> List<(Int, Event)> {
  @check_exists(number)
  @rows.all().after(number).limit(page_size).to_list()
}

// Removes the events up to and including this one. Other changes wait meanwhile, so it removes one
// batch, and returns whether that was all.
pub fn Events.acknowledge(edit self, number: Int) -> Bool {
  // Nothing is removed that the office hasn't acknowledged.
  claim @acknowledged <= max(old @acknowledged, number)
  claim every later: Int {
    if later > number { @rows.row(later) == (old @rows).row(later) }
  }

  claim if succeeds { result == (@acknowledged >= number) }

  @check_exists(number)
  if number <= @acknowledged { return true }
  @acknowledged = min(number, @acknowledged + removal_batch_size)
  _ = @rows.remove_range(:before(@acknowledged + 1))
  @acknowledged == number
}

// If the office is ahead, as after the gate's data is restored, it would skip events unawares.
fn Events.check_exists(self, number: Int) {
  if number > @last_number { fail Rejection.no_such_event }
}

pub fn Event.line(self, number: Int) -> Text {
  at = time.Timestamp.of(@at.round_down(1s))
  subject = "{@plate} {@basis_id else "-"} {@reporter}"
  visit = "{subject}{@basis.suffix()}"
  what = match @kind {
    :entry => "entry {visit}"
    :exit => "exit {visit}"
    :cleared => "cleared {visit}"
    :withdrawn => "withdrawn {visit}"
    :issued(terms) => "pass {subject} {terms.line()}"
    :revoked => "revoked {subject}"
  }

  "{number} {at} {what}"
}
