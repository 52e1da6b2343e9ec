// The task that saves the cameras' readings, one at a time. A write to a stalled disk can't be
// interrupted, so this doesn't run on the core that has cars to answer.
import tasks
import server/rules
import server/saved_state
import server/slots
import ./answers { EntryAnswer, ExitAnswer }
import ./backlog { Backlog, Job }
import ./gate { Gate }
import ./plates { Plate }
import ./state { State, database }

const retry_delay = 1s

// With just one slot for each plate, holding that slot locks the plate.
const slots_per_plate = 1

// Returns once the backlog is closed and empty.
pub fn run() {
  claim before record(job) { last Backlog.next returned some(job) }

  while backlog.job_added.wait_until(forever, () => not Backlog.is_empty() or Backlog.is_closed()) {
    // This is asked first, since the other core may add a last job and then close the backlog.
    was_closed = Backlog.is_closed()
    if Backlog.next() is some(job) { record(job) } else if was_closed { return }
  }
}

fn record(job: Job) {
  // A reading changes no reservation, and lets no event be removed.
  claim before State.rules(was, now, _) {
    identical(now.reservations, was.reservations)
      and now.gate.events.acknowledged == was.gate.events.acknowledged
  }

  // What's saved is this job's reading, in its own direction.
  claim before Gate.enter(_, _, plate, reading) {
    job.direction is :entry and plate == job.plate and reading == job.reading
  }

  claim before Gate.leave(_, plate, reading, left_at) {
    job.direction == :exit(left_at) and plate == job.plate and reading == job.reading
  }

  // **Withdrawing.** An entry is taken back only if it's this job's, and its camera didn't get
  // OPEN.
  claim before Gate.withdraw_entry(_, plate, reading) {
    plate == job.plate
      and reading == job.reading
      and save_entry(job) returned :admitted(_, _)
      and Backlog.finish(job.ticket) returned false
  }

  // **Answering.** This job's ticket gets one outcome, which is what was saved for its reading.
  claim Backlog.finish.calls.size <= 1
  claim before Backlog.finish(ticket, outcome) {
    ticket == job.ticket and match outcome {
      :entry(answer) => save_entry(job) returned answer
      :exit(answer) => keep_trying<ExitAnswer> returned some(answer) and Gate.leave returned answer
    }
  }

  match job.direction {
    :entry => {
      _ = holding(job.plate, () => {
        answer = save_entry(job)
        was_answered = Backlog.finish(job.ticket, :entry(answer))

        // The camera has refused this car already, so it isn't inside after all.
        if answer is :admitted(_, _) and not was_answered {
          _ = keep_trying(gate => gate.withdraw_entry(job.plate, job.reading))
        }
      })
    }
    :exit(left_at) => {
      answer = keep_trying(gate => gate.leave(job.plate, job.reading, left_at)) else return
      _ = Backlog.finish(job.ticket, :exit(answer))
    }
  }
}

// An entry holds its plate until it's answered or withdrawn, so any other task that would end the
// visit has to hold the plate too. Tasks take turns in order. Returns false, without doing the
// work, if this one is canceled first.
pub fn holding<E>(plate: Plate, work: fn() fails E) -> Bool fails E {
  slots.run_when_free(plate, () => slots_per_plate, forever, work) is not none
}

fn save_entry(job: Job) -> EntryAnswer {
  claim result is :refused(:unavailable)
    or (saved_state.Database<State>.change<EntryAnswer> returned result
      and Gate.enter returned result)

  database.change(
    rules.no_caller(),
    (state, _) => state.gate.enter(state.reservations, job.plate, job.reading),
  ) catch e {
    Log.line("can't save an entry: {e}")
    :refused(:unavailable)
  }
}

// Saves something that has already happened. Later readings wait for it, so it's safe to repeat if
// it may have been saved. Returns none only if the server stops first.
fn keep_trying<T: Copy + Owned>(make_edit: pure fn(edit Gate) -> T uses nothing) -> T? {
  claim result is none or saved_state.Database.change returned _

  loop {
    outcome = database.change(rules.no_caller(), (state, tx) => {
      tx.allow_when_full()
      make_edit(edit state.gate)
    }) catch e {
      Log.line("can't save that a car is outside: {e}")
      backlog.save_failed.wake_all()
      if Backlog.is_closed() or tasks.sleep(retry_delay) is not :woke { return none }
      continue
    }

    return outcome
  }
}
