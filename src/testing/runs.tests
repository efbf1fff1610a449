// What the tests that draw a run of steps have in common.

pub fn other_than<T: Equal + Copy>(current: T, one: T, other: T) -> T {
  if current == one { other } else { one }
}
