// One line of a tune's history: a step that someone took, or a message.

pub type Message = Text
  where not it.is_blank() and it.char_count() <= 1_000, "Write a message of up to 1,000 characters."

pub type Step =
  | commissioned
  | revised
  | proposed
  | approved
  | asked_for_changes(Message)
  | fitted_again
  | changed_bells
  | played
  | wrote(Message)
  | changed_limit

pub data Entry { at: Moment, author_id: Text, step: Step, canceled_approval: Bool = false }
