// The sentences that the page makes up.
import ./rules/tilt { Pose }

// As in "1, 2 or 3".
pub fn listing(numbers: [Int], last_word: Str) -> Text {
  last = numbers.last() else return ""
  if numbers.size == 1 { return "{last}" }
  others = numbers[..numbers.size - 1].map(number => "{number}").join(", ")
  "{others} {last_word} {last}"
}

// This is none if nothing that's set breaks a rule.
pub fn warning(broken_poses: [Pose], clash_count: Size) -> Text? {
  if clash_count > 0 { return "Touching feathers are over two steps apart." }
  if broken_poses.is_empty() { return none }
  poses = listing(broken_poses.map(pose => Int(pose)), "and")
  if broken_poses.size == 1 {
    "A count in pose {poses} can’t be met."
  } else {
    "Counts in poses {poses} can’t be met."
  }
}
