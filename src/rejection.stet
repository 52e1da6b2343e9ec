// Why a request was rejected. The client gets "ERR" and the case's name, and nothing has changed.
pub type Rejection =
  | hello_first  // The connection didn't begin with a well-formed HELLO.
  | bad_token
  | try_later    // This address has sent too many wrong tokens.
  | unavailable  // The office and staff already hold their share of the connections.
  | forbidden    // The command isn't for this role.
  | too_long
  | unknown_command
  | bad_arguments  // There are too many or too few.
  | bad_id
  | bad_number
  | bad_time  // It's malformed, or for FORGET it's ahead of the gate's clock.
  | bad_plate
  | bad_stay   // Checkout isn't after check-in, or a pass wouldn't end within the next 72 hours.
  | too_early  // The pass is for a plate whose window opens within 12 hours.
  | too_many_plates
  | not_inside
  | no_such_event
  | no_such_pass
  // The gate has a later revision, a different one with the same number, for CLEAR another
  // visit, or for PASS another pass with that id. What it has forgotten counts as different.
  | stale

pub fn Rejection.line(self) -> Text { "ERR {@name}" }
