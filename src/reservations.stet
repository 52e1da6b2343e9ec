// The gate's copy of the office's reservations, and whom they admit.
import server/store
import ./answers { EntryAnswer }
import ./plates { Plate }
import ./rejection { Rejection }

const max_plates = 20

pub type ReservationId = Text where 1 <= it.size <= 64
pub type PlateList = List<Plate> where 1 <= it.size <= max_plates

pub data Reservation {
  plates: PlateList,
  check_in: Moment,
  checkout: Moment,
  early_arrival: Duration,  // How long before check-in the guest may arrive.
} where check_in < checkout and early_arrival >= 0s

fn Reservation.opens(self) -> Moment { @check_in - @early_arrival }

fn Reservation.admits_at(self, now: Moment) -> Bool { @opens() <= now < @checkout }

// What the office has said about one reservation. It raises `revision` with each change. A canceled
// reservation is none, and its Version is kept so that a delayed message can't bring it back.
pub data Version { revision: Int, reservation: Reservation? }

data Indexes { plate: store.Index<Plate> }

Indexes is store.Indexes<ReservationId, Version> {
  fn add_keys(edit self, _id: ReservationId, version: Version) {
    reservation = version.reservation else return
    for plate in reservation.plates { @plate.add(plate) }
  }
}

pub type Reservations {
  versions: store.Table<ReservationId, Version, store.InMemory, Indexes> = store.Table(),
}

pub Reservations is store.Tables

pub fn Reservations.new() -> Reservations { Reservations {} }

// Over a link that drops, a message may come twice, or after the one that replaced it. The first
// is harmless, and the second is rejected.
pub fn Reservations.update(edit self, id: ReservationId, version: Version) {
  if @versions.get(id) is some(known) {
    if known == version { return }
    if known.revision >= version.revision { fail Rejection.stale }
  }

  @versions.put(id, version)
}

// Whether a plate's reservations let it in at this time.
pub fn Reservations.decide(self, plate: Plate, now: Moment) -> EntryAnswer {
  held = @held_by(plate)
  if held.first_where(((_, reservation)) => reservation.admits_at(now)) is some((id, _)) {
    return :admitted(id)
  }

  openings = held.map(((_, reservation)) => reservation.opens())
  if openings.filter(opens => opens > now).min() is some(next) { return :refused(:too_early(next)) }
  :refused(if held.is_empty() { :no_reservation } else { :stay_over })
}

fn Reservations.held_by(self, plate: Plate) -> List<(ReservationId, Reservation)> {
  rows = @versions.all_with_key(it => it.plate, plate).to_list()
  rows.map(((id, version)) => (id, version.reservation else panic("canceled rows aren't indexed")))
}
