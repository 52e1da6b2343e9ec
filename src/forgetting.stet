// Carries out the office's FORGET. The recorder has to go on meanwhile, so this searches outside
// any change, and forgets in batches.
import cores
import tasks
import server/rules
import server/saved_state
import ./backlog { Backlog }
import ./exits { ExitKey, Exits }
import ./lanes
import ./passes { PassId, Passes }
import ./rejection { Rejection }
import ./reservations { ReservationId, Reservations }
import ./state { database, has_come }

// Each plate has a row in an index too, and the store asks for under 10,000 rows in a change.
const batch_size = 400

// Returns false if it couldn't finish, when it may be partly done.
pub fn forget(through: Moment) -> Bool {
  // It only goes by the time that was given, and only if the clock has reached that.
  claim before Reservations.forget(_, _, given) {
    given == through and any Clock.now() returned now { through <= now }
  }

  claim before Passes.forget(_, _, given) {
    given == through and any Clock.now() returned now { through <= now }
  }

  // An exit is only forgotten by the gate's clock, and after the exits that had arrived are judged.
  claim before Exits.forget(_, _, began, now) {
    Clock.now returned began and Clock.now returned now and wait_for_exits returned true
  }

  // It's only confirmed once every batch is saved, and the files have been rewritten since.
  claim if succeeds and result { saved_state.Database.erase_removed_data returned _ }
  claim before forget_batch(_, _, _) { saved_state.Database.erase_removed_data never called }
  claim every forget_batch(_, _, _) returned was_saved { was_saved or (succeeds and not result) }

  began = Clock.now()
  if through > began { fail Rejection.bad_time }

  // The readings that came first are judged first. That takes two waits, since an entry drops out
  // of line when its camera stops waiting, and an exit stays in line for as long as the disk takes.
  wait_for_cameras()
  if not wait_for_exits() { return false }

  batches = find_forgettable(through, began) else return false
  for batch in batches {
    if not forget_batch(batch, through, began) { return false }
  }

  // Even if nothing was found, an earlier FORGET may have been cut short before it got this far.
  database.erase_removed_data()
  true
}

// Returns once each camera that's waiting now has its answer, or has given up. One of them may have
// a car that came just before its checkout.
fn wait_for_cameras() {
  mark = Backlog.mark()
  _ = backlog.job_finished.wait_until(
    lanes.max_entry_wait,
    () => not Backlog.has_camera_waiting(mark),
  )
}

// Waits until each exit that has arrived by now is judged, even if it got OPEN unsaved, since it
// may repeat one that's over 2 minutes old by now. Returns false if the disk fails first.
fn wait_for_exits() -> Bool {
  mark = Backlog.mark()
  tasks.cancel_on_wake(
    backlog.save_failed,
    () => backlog.job_finished.wait_until(forever, () => not Backlog.has_exit_waiting(mark)),
  )
}

type Batch = stays(List<ReservationId>) | passes(List<PassId>) | exits(List<ExitKey>)

fn find_forgettable(through: Moment, began: Moment) -> List<Batch>? {
  state = database.state()
  cores.compute(() => {
    stays = state.reservations.ended_by(through)
    passes = state.gate.passes.over_by(through)
    exits = state.gate.exits.far_from(began)
    stays.chunks(batch_size).map(ids => Batch.stays(ids))
      + passes.chunks(batch_size).map(ids => Batch.passes(ids))
      + exits.chunks(batch_size).map(keys => Batch.exits(keys))
  })
}

// Returns false, and changes nothing, if the clock has been set back to before this time.
fn forget_batch(batch: Batch, through: Moment, began: Moment) -> Bool {
  claim if succeeds and result {
    saved_state.Database.change returned _
      and (Reservations.forget returned _ or Passes.forget returned _ or Exits.forget returned _)
  }

  database.change(rules.no_caller(), (state, tx) => {
    if not has_come(through, tx.now) { return false }
    tx.allow_when_full()
    match batch {
      :stays(ids) => state.reservations.forget(ids, through)
      :passes(ids) => state.gate.forget_passes(ids, through)
      :exits(keys) => state.gate.forget_exits(keys, began, Clock.now())
    }

    true
  })
}
