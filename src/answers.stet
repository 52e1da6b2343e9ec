// What a camera is told.
import time
import ./labels { Label }

// What a car is admitted on. An id alone doesn't say, since a pass may share a reservation's.
pub type Basis = reservation | pass

// The id of a reservation or of a pass.
pub type BasisId = Label

// Returns what ends each line about a visit.
pub fn Basis.suffix(self) -> Str {
  match self {
    :reservation => ""
    :pass => " pass"
  }
}

pub type EntryAnswer =
  | admitted(Basis, BasisId)
  | repeated(BasisId)  // This very reading was admitted a moment ago.
  | refused(Refusal)

pub type Refusal =
  | too_early(opens: Moment)
  | stay_over
  | no_reservation
  | already_inside
  | unreadable
  | unavailable  // The entry couldn't be saved.

// Every one of these opens the gate. They only say what became of the record.
pub type ExitAnswer =
  | recorded
  | late  // It's from before the plate's present visit, so nothing has changed.
  | unsaved
  | unreadable
  | not_a_camera

pub fn ExitAnswer.line(self) -> Text {
  claim (result == "OPEN recorded") == (self is :recorded)
  claim (result == "OPEN late") == (self is :late)

  "OPEN {@name}"
}

pub fn EntryAnswer.line(self) -> Text {
  claim result.starts_with("OPEN") == (self is :admitted(_, _) | :repeated(_))

  match self {
    :admitted(:reservation, id) => "OPEN reserved {id}"
    :admitted(:pass, id) => "OPEN pass {id}"
    :repeated(id) => "OPEN repeat {id}"
    :refused(refusal) => "REFUSE {refusal.reason()}"
  }
}

fn Refusal.reason(self) -> Text {
  match self {
    :too_early(opens) => "too_early {time.Timestamp.of(opens)}"
    :stay_over => "stay_over"
    :no_reservation => "no_reservation"
    :already_inside => "already_inside"
    :unreadable => "unreadable"
    :unavailable => "unavailable"
  }
}
