// Time is counted in ticks. A beat has twelve, so that its halves, thirds and quarters are exact.

pub const beat = 12
pub const max_beats = 16

// How long a note or a rest lasts.
pub type Length = Int where 1 <= it <= max_beats * beat
