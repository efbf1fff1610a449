// For the tests that draw a run of steps. Each has its own kinds of step, which it takes with the
// calls in steps.tests, and works out its own answer.
import calls { CallError }

// For a step that may not be allowed just then. A refusal changes nothing, so the run goes on.
pub fn attempt(step: fn() fails CallError) {
  step() catch refusal { expect refusal.kind is :invalid | :forbidden }
}

// So that a step which is drawn twice changes something both times.
pub fn other_than<T: Equal + Copy>(current: T, one: T, other: T) -> T {
  if current == one { other } else { one }
}
