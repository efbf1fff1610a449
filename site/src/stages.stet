// How each stage of a tune is put to its family, and to the player.
import icons { Icon }
import ../../src/tune { Stage }

pub table stage_label(stage: Stage, is_own: Bool) -> Str {
  :needs_replacements | true  => "With the player"
  :needs_replacements | false => "Needs replacements"
  :changes_asked      | _     => "Changes asked for"
  :ready              | true  => "Ready for you to approve"
  :ready              | false => "With the family"
  :approved           | _     => "Approved"
  :played             | _     => "Played"
}

// Whoever has to act next sees a warning's color.
pub table tone(stage: Stage, is_own: Bool) -> Literal {
  :needs_replacements or :changes_asked | false => "warning"
  :ready                                | true  => "warning"
  :approved                             | _     => "success"
  _                                     | _     => ""
}

pub view StageBadge(stage: Stage, is_own: Bool) {
  <span class="badge {tone(stage, is_own)}">{stage_label(stage, is_own)}</span>
}

pub view MessageBadge() {
  <span class="badge primary"><Icon name={icons.message_circle}/>"Message"</span>
}
