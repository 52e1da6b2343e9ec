// The gate's copy of the office's reservations.
import server/store
import ./plates { Plate }
import ./rejection { Rejection }

const max_plates = 20

pub type ReservationId = Text where 1 <= it.size <= 64
pub type PlateList = List<Plate> where 1 <= it.size <= max_plates

pub data Reservation {
  plates: PlateList,
  check_in: Moment,
  checkout: Moment,
  early_arrival: Duration,  // How long before check-in the guest may arrive.
} where check_in < checkout and early_arrival >= 0s

// What the office has said about one reservation. It raises `revision` with each change.
pub data Version { revision: Int, reservation: Reservation }

pub type Reservations { versions: store.Table<ReservationId, Version> = store.Table() }

pub Reservations is store.Tables

pub fn Reservations.new() -> Reservations { Reservations {} }

// Over a link that drops, a message may come twice, or after the one that replaced it. The first
// is harmless, and the second is rejected.
pub fn Reservations.update(edit self, id: ReservationId, version: Version) {
  if @versions.get(id) is some(known) {
    if known == version { return }
    if known.revision >= version.revision { fail Rejection.stale }
  }

  @versions.put(id, version)
}
