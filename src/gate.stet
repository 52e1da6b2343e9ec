// Which cars are inside, and the record of their coming and going. Nothing here waits, and each
// method runs as part of one saved change.
import time
import server/store
import ./answers { EntryAnswer }
import ./events { Event, Events, Kind }
import ./plates { Plate }
import ./readings { Reading, is_same_reading, is_within_two_minutes }
import ./rejection { Rejection }
import ./reservations { ReservationId, Reservations }

const page_size = 500
const max_exits_forgotten_at_once = 100

pub data Visit { reservation: ReservationId, entry: Reading }

data ExitIndexes { at: store.Index<Moment> }

ExitIndexes is store.Indexes<Plate, Reading> {
  fn add_keys(edit self, _plate: Plate, reading: Reading) { @at.add(reading.at) }
}

pub type Gate {
  pub readonly inside: store.Table<Plate, Visit> = store.Table(),
  recent_exits: store.Table<Plate, Reading, store.InMemory, ExitIndexes> = store.Table(),
  pub events: Events = Events(),
}

pub Gate is store.Tables

pub fn Gate.new() -> Gate { Gate {} }

pub fn Gate.enter(
  edit self,
  reservations: Reservations,
  plate: Plate,
  reading: Reading,
) -> EntryAnswer {
  spec earlier = (old @inside).row(plate)

  // A plate is admitted exactly when it's outside and has a reservation for this time.
  claim if result is :admitted(id) {
    earlier is none and reservations.entitles(id, plate, reading.at)
  }

  claim every id: ReservationId {
    if earlier is none and reservations.entitles(id, plate, reading.at) { result is :admitted(_) }
  }

  // The gate opens for a plate that's inside exactly when it's the reading that admitted it.
  claim (result is :repeated(_))
    == (earlier is some(visit) and is_same_reading(visit.entry, reading))
  claim if result is :repeated(id) { earlier?.reservation == some(id) }

  // An admission is recorded with its reading, and nothing else is.
  claim if result is :admitted(id) {
    @inside.row(plate) == some(Visit { reservation: id, entry: reading })
      and @events.adds_to(old @events, Event {
        at: reading.at,
        kind: :entry,
        plate,
        reservation: id,
        reporter: reading.camera,
      })
  } else {
    identical(self, old self)
  }

  claim @inside.differs_only_at(old @inside, plate)
  claim identical(@recent_exits, old @recent_exits)

  if @inside.get(plate) is some(visit) {
    if reading.is_resend_of(visit.entry) { return :repeated(visit.reservation) }
    return :refused(:already_inside)
  }

  answer = reservations.decide(plate, reading.at)
  if answer is :admitted(reservation) {
    @inside.insert(plate, Visit { reservation, entry: reading })
    @report(:entry, plate, reservation, reading)
  }

  answer
}

// A car may leave with no entry on record, as when it followed another in.
pub fn Gate.leave(edit self, plate: Plate, reading: Reading) {
  spec visit = (old @inside).row(plate)
  spec is_repeat = (old @recent_exits).row(plate) is some(earlier)
    and is_within_two_minutes(earlier, reading)
    and (visit is none or is_same_reading(earlier, reading))

  // Unless this repeats its last exit, the plate is outside and the office is told.
  claim if is_repeat {
    identical(self, old self)
  } else {
    not @inside.has(plate)
      and @recent_exits.row(plate) == some(reading)
      and @events.adds_to(old @events, Event {
        at: reading.at,
        kind: :exit,
        plate,
        reservation: visit?.reservation,
        reporter: reading.camera,
      })
  }

  claim @inside.differs_only_at(old @inside, plate)

  // No other plate gains an exit, which could make its real one look like a repeat.
  claim every other: Plate {
    other == plate
      or @recent_exits.row(other) is none
      or @recent_exits.row(other) == (old @recent_exits).row(other)
  }

  if @is_repeated_exit(plate, reading) { return }

  @report(:exit, plate, @inside.get(plate)?.reservation, reading)
  @inside.remove(plate)
  cutoff = reading.at - readings.repeat_window
  _ = @recent_exits.remove_range_by(it => it.at, :before(cutoff), max_exits_forgotten_at_once)
  @recent_exits.put(plate, reading)
}

fn Gate.is_repeated_exit(self, plate: Plate, reading: Reading) -> Bool {
  earlier = @recent_exits.get(plate) else return false

  // A car that has come back in since may really be leaving again.
  if @inside.has(plate) { reading.is_resend_of(earlier) } else { reading.is_close_to(earlier) }
}

// Corrects a missed exit.
pub fn Gate.clear(edit self, plate: Plate, staff: Str, now: Moment) {
  claim if (old @inside).row(plate) is some(visit) {
    succeeds and not @inside.has(plate) and @events.adds_to(old @events, Event {
      at: now,
      kind: :cleared,
      plate,
      reservation: visit.reservation,
      reporter: staff,
    })
  } else {
    fails and identical(self, old self)
  }

  claim @inside.differs_only_at(old @inside, plate)
  claim identical(@recent_exits, old @recent_exits)

  visit = @inside.get(plate) else fail Rejection.not_inside
  @events.add(Event {
    at: now,
    kind: :cleared,
    plate,
    reservation: visit.reservation,
    reporter: staff,
  })

  @inside.remove(plate)
}

// Takes back an entry that was saved too late for the gate to open.
pub fn Gate.withdraw_entry(edit self, plate: Plate, reading: Reading) {
  // It only ends the visit that this very reading began.
  claim if (old @inside).row(plate) is some(visit) and visit.entry == reading {
    not @inside.has(plate) and @events.adds_to(old @events, Event {
      at: reading.at,
      kind: :withdrawn,
      plate,
      reservation: visit.reservation,
      reporter: reading.camera,
    })
  } else {
    identical(self, old self)
  }

  claim @inside.differs_only_at(old @inside, plate)
  claim identical(@recent_exits, old @recent_exits)

  visit = @inside.get(plate) else return
  if visit.entry != reading { return }
  @report(:withdrawn, plate, visit.reservation, reading)
  @inside.remove(plate)
}

fn Gate.report(edit self, kind: Kind, plate: Plate, reservation: ReservationId?, reading: Reading) {
  @events.add(Event { at: reading.at, kind, plate, reservation, reporter: reading.camera })
}

// Returns one page of the cars that are inside, in the order of their plates.
pub fn Gate.visits(self, after: Plate?) -> List<(Plate, Visit)> {
  walk = if after is some(plate) { @inside.all().after(plate) } else { @inside.all() }
  walk.limit(page_size).to_list()
}

pub fn Visit.line(self, plate: Plate) -> Text {
  "{plate} {time.Timestamp.of(@entry.at.round_down(1s))} {@reservation} {@entry.camera}"
}
