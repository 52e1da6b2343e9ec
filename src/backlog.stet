// The readings that are waiting to be saved, in the order that they arrived.
import tasks
import ./answers { EntryAnswer }
import ./plates { Plate }
import ./readings { Reading }

pub const job_added = tasks.Notify.new()
pub const job_finished = tasks.Notify.new()

pub type Ticket = distinct Int
pub type Direction = entry | exit
pub data Job { ticket: Ticket, direction: Direction, plate: Plate, reading: Reading }
pub type Outcome = entry(EntryAnswer) | exit_saved

pub shared port Backlog = Jobs {
  add,
  next,
  finish,
  is_finished,
  collect,
  close,
  is_closed,
  is_empty,
}

pub type Jobs {
  max_jobs: Int,
  queue: Deque<Job> = Deque(),
  last_ticket: Int = 0,
  awaited: Set<Ticket> = Set(),  // The jobs whose cameras haven't been answered yet.
  outcomes: Map<Ticket, Outcome> = Map(),
  was_closed: Bool = false,
}

pub fn new(max_jobs: Int = 100_000) -> Jobs { Jobs { max_jobs } }

// ## For a camera's task

// Returns none if the backlog is full.
pub fn Jobs.add(edit self, direction: Direction, plate: Plate, reading: Reading) -> Ticket? {
  if @queue.size >= @max_jobs { return none }
  @last_ticket += 1
  ticket = Ticket(@last_ticket)
  @queue.push_back(Job { ticket, direction, plate, reading })
  @awaited.add(ticket)
  job_added.wake_all()
  ticket
}

pub fn Jobs.is_finished(self, ticket: Ticket) -> Bool { @outcomes.has(ticket) }

// Ends the camera's wait, whether or not the job has finished.
pub fn Jobs.collect(edit self, ticket: Ticket) -> Outcome? {
  @awaited.swap_remove(ticket)
  @outcomes.swap_remove(ticket)
}

// ## For the recorder

// An entry that's no longer awaited has been refused, so it's dropped. An exit never is.
pub fn Jobs.next(edit self) -> Job? {
  loop {
    job = try @queue.pop_front()
    if job.direction is :exit or @awaited.has(job.ticket) { return job }
  }
}

// Returns false if it's too late for the camera to get this outcome.
pub fn Jobs.finish(edit self, ticket: Ticket, outcome: Outcome) -> Bool {
  if not @awaited.has(ticket) { return false }
  @outcomes[ticket] = outcome
  job_finished.wake_all()
  true
}

pub fn Jobs.is_empty(self) -> Bool { @queue.is_empty() }

// Says that the server is stopping, so no more jobs will come.
pub fn Jobs.close(edit self) {
  @was_closed = true
  job_added.wake_all()
}

pub fn Jobs.is_closed(self) -> Bool { @was_closed }
