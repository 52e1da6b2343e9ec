// The form that a reservation's id, a pass's id and a pass's note share.
pub type Label = Text where 1 <= it.size <= 64
