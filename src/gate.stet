// Which cars are inside, and the record of their coming and going. Nothing here waits, and each
// method runs as part of one saved change.
import server/store
import ./answers { EntryAnswer }
import ./events { Event, Events, Kind }
import ./plates { Plate }
import ./reservations { ReservationId, Reservations }

// One sighting of a plate by a camera.
pub data Reading { camera: Text, at: Moment }

pub data Visit { reservation: ReservationId, entry: Reading }

pub type Gate {
  pub readonly inside: store.Table<Plate, Visit> = store.Table(),
  pub events: Events = Events(),
}

pub Gate is store.Tables

pub fn Gate.new() -> Gate { Gate {} }

pub fn Gate.enter(
  edit self,
  reservations: Reservations,
  plate: Plate,
  reading: Reading,
) -> EntryAnswer {
  if @inside.has(plate) { return :refused(:already_inside) }

  answer = reservations.decide(plate, reading.at)
  if answer is :admitted(reservation) {
    @inside.insert(plate, Visit { reservation, entry: reading })
    @report(:entry, plate, reservation, reading)
  }

  answer
}

// A car may leave with no entry on record, as when it followed another in.
pub fn Gate.leave(edit self, plate: Plate, reading: Reading) {
  @report(:exit, plate, @inside.get(plate)?.reservation, reading)
  @inside.remove(plate)
}

// Takes back an entry that was saved too late for the gate to open.
pub fn Gate.withdraw_entry(edit self, plate: Plate) {
  visit = @inside.get(plate) else return
  @report(:withdrawn, plate, visit.reservation, visit.entry)
  @inside.remove(plate)
}

fn Gate.report(edit self, kind: Kind, plate: Plate, reservation: ReservationId?, reading: Reading) {
  @events.add(Event { at: reading.at, kind, plate, reservation, reporter: reading.camera })
}
