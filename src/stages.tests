// Returns the first letter of each step's stage.
fn stage_letters(step_count: Size) -> Text {
  List.filled_by(step_count, step => at_step(step, step_count).name.first_bytes(1)).join("")
}

test "every hall has all three stages, in about equal parts" {
  expect stage_letters(5) == "ccstt"
  expect stage_letters(6) == "ccsstt"
  expect stage_letters(7) == "ccssttt"
  expect stage_letters(8) == "cccssttt"
  expect stage_letters(12) == "ccccsssstttt"
}
