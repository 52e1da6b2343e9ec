// The most rows that one reply to EVENTS, INSIDE, PASSES or OVERDUE may have.
pub const page_size = 500
