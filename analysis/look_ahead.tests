test "the stride halves until it runs out, and only then can another look start" {
  var look_ahead = LookAhead.idle
  expect look_ahead.next_length(100, 108) is none

  look_ahead.start(100, 108)
  for length in [104, 106, 107] {
    expect look_ahead.next_length(100, 108) == length
    look_ahead.start(100, 108)
  }

  expect look_ahead.next_length(100, 108) is none
  look_ahead.start(100, 108)
  expect look_ahead.next_length(100, 108) == 104
}

test "a stride that would reach the start of the range is passed over" {
  var look_ahead = LookAhead.idle
  look_ahead.start(100, 116)
  expect look_ahead.next_length(100, 116) == 108
  expect look_ahead.next_length(100, 104) is none
  expect look_ahead.next_length(100, 104) == 102
}
