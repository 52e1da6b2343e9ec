// The gate's copy of the office's reservations, and whom they admit.
import server/store
import ./answers { EntryAnswer }
import ./labels { Label }
import ./plates { Plate }
import ./rejection { Rejection }

const max_plates = 20

pub type ReservationId = Label
pub type PlateList = List<Plate> where 1 <= it.size <= max_plates

pub data Reservation {
  plates: PlateList,
  check_in: Moment,
  checkout: Moment,
  early_arrival: Duration,  // How long before check-in the guest may arrive.
} where check_in < checkout and early_arrival >= 0s

fn Reservation.opens(self) -> Moment { @check_in - @early_arrival }

fn Reservation.admits_at(self, now: Moment) -> Bool { @opens() <= now < @checkout }

// What the office has said about one reservation. It raises `revision` with each change. A canceled
// or forgotten one is none, and its Version is kept so that a delayed message can't bring it back.
pub data Version { revision: Int, reservation: Reservation? }

fn Version.has_ended_by(self, through: Moment) -> Bool {
  @reservation is some(reservation) and reservation.checkout <= through
}

spec fn Version.lists(self, plate: Plate) -> Bool {
  @reservation is some(reservation) and reservation.plates.has(plate)
}

data Indexes { plate: store.Index<Plate> }

Indexes is store.Indexes<ReservationId, Version> {
  fn add_keys(edit self, _id: ReservationId, version: Version) {
    claim every plate: Plate {
      @plate.has(plate) == ((old @plate).has(plate) or version.lists(plate))
    }

    reservation = version.reservation else return
    for at, plate in reservation.plates {
      invariant every other: Plate {
        @plate.has(other) == ((old @plate).has(other) or reservation.plates[..at].has(other))
      }

      @plate.add(plate)
    }
  }
}

pub type Reservations {
  pub readonly versions: store.Table<ReservationId, Version, store.InMemory, Indexes> =
    store.Table(),
}

pub Reservations is store.Tables

pub fn Reservations.new() -> Reservations { Reservations {} }

// Over a link that drops, a message may come twice, or after the one that replaced it. The first
// is harmless, and the second is rejected.
pub fn Reservations.update(edit self, id: ReservationId, version: Version) {
  spec earlier = (old @versions).row(id)

  // A message takes effect exactly when it's the first, the newest or a copy of the newest.
  claim succeeds
    == (if earlier is some(known) {
      known.revision < version.revision or known == version
    } else {
      true
    })

  claim @versions.row(id) == if succeeds { some(version) } else { earlier }
  claim @versions.differs_only_at(old @versions, id)

  if @versions.get(id) is some(known) {
    if known == version { return }
    if known.revision >= version.revision { fail Rejection.stale }
  }

  @versions.put(id, version)
}

// The rule in README.md's words, apart from the code that applies it.
spec fn Reservations.is_forgettable(self, id: ReservationId, through: Moment) -> Bool {
  @versions.row(id)?.reservation is some(reservation) and reservation.checkout <= through
}

// Returns the ids of the reservations whose checkout is at or before this time.
pub fn Reservations.ended_by(self, through: Moment) -> List<ReservationId> {
  claim every id: ReservationId { result.has(id) == @is_forgettable(id, through) }

  var ids = List<ReservationId>()
  for row in @versions.all() {
    if row.value().has_ended_by(through) { ids.push(row.key()) }
  }

  ids
}

// Leaves just the revision of each of these, unless it has been extended since it was listed.
pub fn Reservations.forget(edit self, ids: [ReservationId], through: Moment) {
  claim every id: ReservationId {
    @versions.row(id)
      == if ids.has(id) and (old self).is_forgettable(id, through) {
        (old @versions).row(id).map(was => Version { revision: was.revision, reservation: none })
      } else {
        (old @versions).row(id)
      }
  }

  // From that time on, every guest gets in just as they would have.
  claim every id: ReservationId {
    every plate: Plate {
      every at: Moment {
        at < through or @entitles(id, plate, at) == (old self).entitles(id, plate, at)
      }
    }
  }

  for id in ids {
    if @versions.get(id) is some(known) and known.has_ended_by(through) {
      @versions.put(id, Version { revision: known.revision, reservation: none })
    }
  }
}

// The rule in the spec's words, apart from the code that applies it.
pub spec fn Reservations.entitles(self, id: ReservationId, plate: Plate, now: Moment) -> Bool {
  @versions.row(id)?.reservation is some(reservation)
    and reservation.plates.has(plate)
    and reservation.check_in.micros() - now.micros() <= reservation.early_arrival.micros()
    and now < reservation.checkout
}

// Whether a plate's reservations let it in at this time.
pub fn Reservations.decide(self, plate: Plate, now: Moment) -> EntryAnswer {
  claim if result is :admitted(basis, id) { basis is :reservation and @entitles(id, plate, now) }
  claim every id: ReservationId {
    if @entitles(id, plate, now) { result is :admitted(_, _) }
  }

  claim result is not :repeated(_)

  // Nobody is told to come back at a time that has passed.
  claim if result is :refused(:too_early(opens)) { opens > now }

  held = @held_by(plate)
  if held.first_where(((_, reservation)) => reservation.admits_at(now)) is some((id, _)) {
    return :admitted(:reservation, id)
  }

  openings = held.map(((_, reservation)) => reservation.opens())
  if openings.filter(opens => opens > now).min() is some(next) { return :refused(:too_early(next)) }
  :refused(if held.is_empty() { :no_reservation } else { :stay_over })
}

// How long it is until a reservation's window opens for a plate, in microseconds.
pub spec fn Reservations.time_to_window(
  self,
  id: ReservationId,
  plate: Plate,
  now: Moment,
) -> Int? {
  reservation = try @versions.row(id)?.reservation
  if not reservation.plates.has(plate) { return none }
  reservation.check_in.micros() - reservation.early_arrival.micros() - now.micros()
}

// Whether one of a plate's windows is yet to open, and will in this time or less.
pub fn Reservations.opens_within(self, span: Duration, plate: Plate, now: Moment) -> Bool {
  @held_by(plate).any(((_, reservation)) => now < reservation.opens() <= now + span)
}

fn Reservations.held_by(self, plate: Plate) -> List<(ReservationId, Reservation)> {
  rows = @versions.all_with_key(it => it.plate, plate).to_list()
  rows.map(((id, version)) => (id, version.reservation else panic("canceled rows aren't indexed")))
}
