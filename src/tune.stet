// A tune that a family has commissioned.
import time

// A form shows the message that follows each `where`.
pub type Title = Text
  where not it.is_blank() and it.char_count() <= 80, "Enter a title of up to 80 characters."

pub data Details { title: Title, day: time.Date }

pub data Tune { details: Details }
