// A camera's reading of a plate, and how to tell that it's one the gate has already had.
import ./plates { Plate }

pub const repeat_window = 2m

// What a camera's line says. The tag is the camera's own name for this reading, if it gave one.
pub data Sighting { plate: Plate, tag: Text? }

// An exit's line may also say when the car left.
pub data Departure { sighting: Sighting, left_at: Moment? }

pub data Reading { camera: Text, tag: Text?, at: Moment }

// The rules for repeats in README.md's words, apart from the code that applies them.
pub spec fn is_within_two_minutes(first: Reading, second: Reading) -> Bool {
  (second.at.micros() - first.at.micros()).abs() <= 2m.micros()
}

pub spec fn is_same_reading(first: Reading, second: Reading) -> Bool {
  first.tag is not none
    and first.tag == second.tag
    and first.camera == second.camera
    and is_within_two_minutes(first, second)
}

// If the clock is set back between two readings, the second may be dated first.
pub fn Reading.is_close_to(self, earlier: Reading) -> Bool {
  earlier.at.is_within_last(repeat_window, @at) or @at.is_within_last(repeat_window, earlier.at)
}

// Whether the camera is sending the same reading again, as it does if the answer was lost. The time
// matters too, since a camera that restarts may use its old tags again.
pub fn Reading.is_resend_of(self, earlier: Reading) -> Bool {
  @tag is not none and @tag == earlier.tag and @camera == earlier.camera and @is_close_to(earlier)
}
