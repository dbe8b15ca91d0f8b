// The most that lets a time and a relative deadline be added without overflow.
pub const max_ticks = (1 << 62) - 1

// A time, or a length of time, in whatever unit the caller likes.
pub type Ticks = Int where 0 <= it <= max_ticks
