// Which cars are inside. Nothing here waits, and each method runs as part of one saved change.
import server/store
import ./answers { EntryAnswer }
import ./plates { Plate }
import ./reservations { ReservationId, Reservations }

// One sighting of a plate by a camera.
pub data Reading { camera: Text, at: Moment }

pub data Visit { reservation: ReservationId, entry: Reading }

pub type Gate { pub readonly inside: store.Table<Plate, Visit> = store.Table() }

pub Gate is store.Tables

pub fn Gate.new() -> Gate { Gate {} }

pub fn Gate.enter(
  edit self,
  reservations: Reservations,
  plate: Plate,
  reading: Reading,
) -> EntryAnswer {
  if @inside.has(plate) { return :refused(:already_inside) }

  answer = reservations.decide(plate, reading.at)
  if answer is :admitted(reservation) {
    @inside.insert(plate, Visit { reservation, entry: reading })
  }

  answer
}

pub fn Gate.leave(edit self, plate: Plate) { @inside.remove(plate) }

// Takes back an entry that was saved too late for the gate to open.
pub fn Gate.withdraw_entry(edit self, plate: Plate) { @inside.remove(plate) }
