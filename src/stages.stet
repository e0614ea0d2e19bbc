// How well the parent is holding up, which depends on how far down the hall they are.

// The songbook's files use these names as their headings.
pub type Stage = cozy | strained | threadbare

// Splits the hall into thirds. `step` counts from 0.
pub fn at_step(step: Size, step_count: Size) -> Stage {
  require step < step_count
  claim if step == 0 { result == :cozy }
  claim if step == step_count - 1 and step_count >= 3 { result == :threadbare }

  if step * 3 < step_count - 1 or step == 0 { return :cozy }
  if (step + 1) * 3 <= step_count * 2 { :strained } else { :threadbare }
}

pub proof fn the_parent_never_recovers(earlier: Size, later: Size, step_count: Size) {
  require earlier <= later < step_count
  claim Int(at_step(earlier, step_count)) <= Int(at_step(later, step_count))
}
