const first_evening = Evening(1)

test "a walk is taken if it uses the last moment, and isn't begun if it needs one more" {
  var evening = first_evening
  far = Request.go_to(Tile { x: 4, y: 2 })
  for _ in 0..4 { expect answer(edit evening, :move(:west)) == :moved([:west]) }
  expect answer(edit evening, far) == :too_far(5) and evening.freeze().moments_left() == 4
  expect answer(edit evening, :undo) == :undone(:west)
  expect answer(edit evening, far) == :moved([:south, :east, :east, :east, :south])
  expect evening.freeze().moments_left() == 0
}

test "once the dice have landed, all that's left is to go on" {
  var evening = first_evening
  expect answer(edit evening, :next_course) == :refused
  expect answer(edit evening, :go_to(Tile { x: 0, y: 0 })) == :moved([:west])
  expect answer(edit evening, :resume_time) == :done
  request = each(Request.move(:south), :go_to(Tile { x: 1, y: 1 }), :undo, :hint)
  expect answer(edit evening, request) == :refused
  expect answer(edit evening, :next_course) == :done
}
