// The readings that are waiting to be saved, in the order that they arrived.
import tasks
import ./answers { EntryAnswer, ExitAnswer }
import ./plates { Plate }
import ./readings { Reading }

pub const job_added = tasks.Notify.new()
pub const job_finished = tasks.Notify.new()

// The readings now have to wait for the disk to recover.
pub const save_failed = tasks.Notify.new()

pub type Ticket = distinct Int
pub type Direction = entry | exit(left_at: Moment?)
pub data Job { ticket: Ticket, direction: Direction, plate: Plate, reading: Reading }
pub type Outcome = entry(EntryAnswer) | exit(ExitAnswer)

pub locked port Backlog = Jobs {
  add,
  next,
  finish,
  is_finished,
  collect,
  close,
  is_closed,
  is_empty,
  mark,
  has_camera_waiting,
  has_exit_waiting,
}

pub type Jobs {
  max_jobs: Int,
  queue: Deque<Job> = Deque(),
  last_ticket: Int = 0,
  last_exit_ticket: Ticket = Ticket(0),
  last_finished: Ticket = Ticket(0),
  awaited: Set<Ticket> = Set(),  // The jobs whose cameras haven't been answered yet.
  outcomes: Map<Ticket, Outcome> = Map(),
  was_closed: Bool = false,
}
  // Tickets only go up, so each names one reading, and an outcome can't reach another's camera.
  claim every method { @last_ticket >= old @last_ticket }
  claim every ticket in @awaited { Int(ticket) <= @last_ticket }
  claim every ticket, _ in @outcomes { @awaited.has(ticket) }

  // The room is for exits, and for cars that are still waiting at the entrance.
  claim every job in @queue.items() { job.direction is :exit(_) or @awaited.has(job.ticket) }

  // Only the recorder takes a job or gives an outcome, and only a camera's task ends its wait.
  claim every method except [add, next, collect] { identical(@queue.items(), (old @queue).items()) }
  claim every method except [finish, collect] { identical(@outcomes, old @outcomes) }
  claim every method except [add, collect] { identical(@awaited, old @awaited) }

pub fn new(max_jobs: Int = 100_000) -> Jobs { Jobs { max_jobs } }

// ## For a camera's task

// Returns none if the backlog is full.
pub fn Jobs.add(edit self, direction: Direction, plate: Plate, reading: Reading) -> Ticket? {
  claim (result is none) == (old @queue.size >= @max_jobs)
  claim if result is some(ticket) {
    Int(ticket) == @last_ticket
      and @last_ticket > old @last_ticket
      and @queue.items() == (old @queue).items() + [Job { ticket, direction, plate, reading }]
      and @awaited.has(ticket)
      and not @outcomes.has(ticket)
  } else {
    identical(self, old self)
  }

  claim every other in old @awaited { @awaited.has(other) }

  if @queue.size >= @max_jobs { return none }
  @last_ticket += 1
  ticket = Ticket(@last_ticket)
  @queue.push_back(Job { ticket, direction, plate, reading })
  @awaited.add(ticket)
  if direction is :exit(_) { @last_exit_ticket = ticket }
  job_added.wake_all()
  ticket
}

pub fn Jobs.is_finished(self, ticket: Ticket) -> Bool { @outcomes.has(ticket) }

// Ends the camera's wait, whether or not the job has finished. An entry that's still in line
// will be refused, so it's dropped. An exit never is.
pub fn Jobs.collect(edit self, ticket: Ticket) -> Outcome? {
  claim result == (old @outcomes).get(ticket)
  claim not @awaited.has(ticket)
  claim @queue.items()
    == (old @queue).items().filter(job => job.direction is :exit(_) or job.ticket != ticket)
  claim every other: Ticket {
    other == ticket
      or (@outcomes.get(other) == (old @outcomes).get(other)
        and @awaited.has(other) == (old @awaited).has(other))
  }

  @queue.retain(job => job.direction is :exit(_) or job.ticket != ticket)
  @awaited.swap_remove(ticket)
  @outcomes.swap_remove(ticket)
}

// ## For the recorder

pub fn Jobs.next(edit self) -> Job? {
  claim if result is some(job) {
    (old @queue).items() == [job] + @queue.items()
  } else {
    (old @queue).is_empty() and @queue.is_empty()
  }

  @queue.pop_front()
}

// Returns false if it's too late for the camera to get this outcome.
pub fn Jobs.finish(edit self, ticket: Ticket, outcome: Outcome) -> Bool {
  claim result == @awaited.has(ticket)
  claim if result {
    @outcomes.get(ticket) == some(outcome)
  } else {
    identical(self, Jobs { ..old self, last_finished: ticket })
  }

  claim every other: Ticket {
    other == ticket or @outcomes.get(other) == (old @outcomes).get(other)
  }

  @last_finished = ticket
  is_awaited = @awaited.has(ticket)
  if is_awaited { @outcomes[ticket] = outcome }
  job_finished.wake_all()
  is_awaited
}

pub fn Jobs.is_empty(self) -> Bool { @queue.is_empty() }

// Says that the server is stopping, so no more jobs will come.
pub fn Jobs.close(edit self) {
  @was_closed = true
  job_added.wake_all()
}

pub fn Jobs.is_closed(self) -> Bool { @was_closed }

// ## For a task that lets the readings go first

// Stands for the readings that had arrived when it was made.
pub type Mark { last_reading: Ticket, last_exit: Ticket }

pub fn Jobs.mark(self) -> Mark {
  Mark { last_reading: Ticket(@last_ticket), last_exit: @last_exit_ticket }
}

// Whether a camera is waiting for one of those readings to be judged.
pub fn Jobs.has_camera_waiting(self, mark: Mark) -> Bool {
  @awaited.any(ticket => Int(ticket) <= Int(mark.last_reading) and not @is_finished(ticket))
}

// Whether one of those readings is an exit that's yet to be judged. The recorder works in order.
pub fn Jobs.has_exit_waiting(self, mark: Mark) -> Bool { Int(@last_finished) < Int(mark.last_exit) }
