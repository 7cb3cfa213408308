import shading { vec2 }

const at = vec2(400, 300)
const grip = Grip { id: 5, start: at, at }

test "a change of tool keeps what the keys or the mouse chose, and ends a tap or a press" {
  keyed = Choice { pin: :keyed(:tool_at(5)) }
  expect Choice { ..keyed, grip }.after(:change_tool) == keyed
  expect Choice { grip, pin: :tapped(5) }.after(:change_tool) == Choice {}
  expect Choice {}.after(:click(at)).after(:change_tool).pointer() == at
}

test "after a click, the mouse is spent until it moves or leaves, or the tool changes" (
  change: Change,
) {
  is_ended = change is :point(_) | :leave | :change_tool
  expect (Choice { mouse: :spent(at) }.after(change).mouse is :spent(_)) == not is_ended
}

test "letting go leaves no wood chosen" (choice: Choice) {
  left = choice.after(:let_go)
  expect left.grip is none and left.pin is none and left.pointer() is none
}
