// Answers the cameras at the entrance and the exit. A car is waiting, so neither lane waits long
// for the disk. If it fails, the entrance stays shut and the exit opens.
import ./access { Client }
import ./answers { EntryAnswer, ExitAnswer }
import ./backlog { Backlog, Direction, Outcome }
import ./readings { Departure, Reading, Sighting }

pub const max_entry_wait = 2s
const max_exit_wait = 500ms

pub fn enter(camera: Client, seen: Sighting?) -> EntryAnswer {
  // Any answer but these two is the outcome of submitting this very sighting as an entry.
  claim result is :refused(:unreadable | :unavailable) or submit returned some(:entry(result))
  claim before submit(sender, direction, sighting, _) {
    sender == camera and direction is :entry and seen == some(sighting)
  }

  claim seen is none or submit called

  // A guest who was admitted in time is told so, or they'd be on record as inside.
  claim every submit(_, _, _, _) returned outcome {
    if outcome is some(:entry(answer)) { result == answer }
  }

  sighting = seen else return :refused(:unreadable)
  some(:entry(answer)) =
    submit(camera, :entry, sighting, max_entry_wait) else return :refused(:unavailable)
  answer
}

pub fn leave(client: Client, seen: Departure?) -> ExitAnswer {
  claim if client.role is not :camera { Backlog.add never called }
  claim if result is :recorded | :late { submit returned some(:exit(result)) }
  claim before submit(sender, direction, sighting, _) {
    sender == client
      and direction is :exit(left_at)
      and seen == some(Departure { sighting, left_at })
  }

  claim client.role is not :camera or seen is none or submit called

  if client.role is not :camera { return :not_a_camera }
  Departure { sighting, left_at } = seen else return :unreadable
  if submit(client, :exit(left_at), sighting, max_exit_wait) is some(:exit(answer)) {
    return answer
  }

  Log.line("{sighting.plate} has left, but that isn't saved yet")
  :unsaved
}

// Returns none if the recorder hasn't dealt with the reading in time.
fn submit(
  camera: Client,
  direction: Direction,
  sighting: Sighting,
  max_wait: Duration,
) -> Outcome? {
  // It adds just this reading, with the clock's time, and returns what was left under its ticket.
  claim Backlog.add.calls.size == 1
  claim before Backlog.add(way, plate, reading) {
    way == direction
      and plate == sighting.plate
      and reading.camera == camera.name
      and reading.tag == sighting.tag
      and Clock.now returned reading.at
  }

  claim before Backlog.collect(ticket) { Backlog.add returned some(ticket) }
  claim every Backlog.collect(_) returned outcome { outcome == result }
  claim result is none or Backlog.collect called

  reading = Reading { camera: camera.name, tag: sighting.tag, at: Clock.now() }
  ticket = try Backlog.add(direction, sighting.plate, reading)
  _ = backlog.job_finished.wait_until(max_wait, () => Backlog.is_finished(ticket))
  Backlog.collect(ticket)
}
