// How fast the tower can ring.

// In strikes a minute. A form shows the message that follows the `where`.
pub type Limit = Int
  where 120 <= it <= 1_440,
    "Enter from 120 to 1,440 strikes a minute, as a whole number, or leave it blank."
