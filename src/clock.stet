// The model's own time, which moves a minute at a step.

// A time, counted from midnight before the first Monday.
pub type Minute = Size

pub const hour = 60
pub const day = 24 * hour
pub const week = 7 * day
