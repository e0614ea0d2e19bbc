// How well the parent is holding up, which depends on how far down the hall they are.

// The songbook's files use these names as their headings.
pub type Stage = cozy | strained | threadbare

// Splits the hall into thirds. `step` counts from 0.
pub fn at_step(step: Size, step_count: Size) -> Stage {
  require step < step_count
  claim if step == 0 { result == :cozy }
  claim if step == step_count - 1 and step_count >= 3 { result == :threadbare }

  if step * 3 < step_count - 1 or step == 0 { return :cozy }
  if (step + 1) * 3 <= step_count * 2 { :strained } else { :threadbare }
}

pub proof fn the_parent_never_recovers(earlier: Size, later: Size, step_count: Size) {
  require earlier <= later < step_count
  claim Int(at_step(earlier, step_count)) <= Int(at_step(later, step_count))
}

fn hall(step_count: Size) -> Text {
  List.filled_by(step_count, step => at_step(step, step_count).name.first_bytes(1)).join("")
}

test "every hall has all three stages, in about equal parts" {
  expect hall(5) == "ccstt"
  expect hall(6) == "ccsstt"
  expect hall(7) == "ccssttt"
  expect hall(8) == "cccssttt"
  expect hall(12) == "ccccsssstttt"
}
