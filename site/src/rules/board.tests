import ./nights { board_after, names, step }

test "a new shift keeps the debriefs that are owed, and forgets those that were done" {
  var board = board_after([step(0, 1, :ask_for_support), step(1, 2, :ask_for_support)])
  board.apply(:mark_done(board.debriefs.owed[0]), 200)
  expect board.apply(:start_shift(names), 250) fails Refusal.shift_running
  board.apply(:end_shift, 300)
  board.apply(:start_shift(["Ed", "Flo", "Gus", "Hal"]), 400)
  expect board.debriefs.owed.map(debrief => debrief.name) == ["Bo"]
  expect board.debriefs.done.is_empty()
}

test "Undo brings back a debrief that was marked done" {
  earlier = board_after([step(0, 1, :ask_for_support)])
  var board = copy earlier
  change = Change.mark_done(earlier.debriefs.owed[0])
  board.apply(change, 200)
  board.go_back_to(earlier, change)
  expect board == earlier
}
