// A tune that a family has commissioned, and the steps that it goes through. Who may take each step
// is in access.stet.
import time
import ../share/arrangement { Arrangement }

// A form shows the message that follows each `where`.
pub type Title = Text
  where not it.is_blank() and it.char_count() <= 80, "Enter a title of up to 80 characters."

pub type Occasion = Text where it.char_count() <= 80, "Keep the occasion to 80 characters."
pub type Wishes = Text where it.char_count() <= 1_000, "Keep your wishes to 1,000 characters."
pub type Notation = Text where it.char_count() <= 6_000, "That's too long for one melody."

// What the family typed.
pub data Details {
  title: Title,
  occasion: Occasion = "",
  day: time.Date,
  notation: Notation,
  wishes: Wishes = "",
}

pub type Status = open | changes_asked | approved | played

// `revision` goes up with every change, so that a decision can say which version it's about.
pub data Tune {
  details: Details,
  arrangement: Arrangement,
  status: Status = :open,
  revision: Int = 1,
}

// Whether the family has said yes to it as it is.
pub fn Tune.is_agreed(self) -> Bool { @status is :approved | :played }

pub fn Tune.has_same_content(self, other: Tune) -> Bool {
  @details == other.details and @arrangement == other.arrangement
}
