import ./nights { board_after, names, step }

test "a new shift keeps the debriefs that are owed, and forgets those that were done" {
  var board = board_after([step(0, 1, :ask_for_support), step(1, 2, :ask_for_support)])
  board.apply(:mark_done(board.debriefs.owed[0]), 200)
  expect board.apply(:start_shift(names), 250) fails Refusal.shift_running
  board.apply(:end_shift, 300)
  board.apply(:start_shift(["Ed", "Flo", "Gus", "Hal"]), 400)
  expect board.debriefs.owed.map(debrief => debrief.name) == ["Bo"]
  expect board.debriefs.done.is_empty()
}

test "going back brings back a debrief that was marked done" {
  earlier = board_after([step(0, 1, :ask_for_support)])
  var board = copy earlier
  change = Change.mark_done(earlier.debriefs.owed[0])
  board.apply(change, 200)
  board.go_back_to(earlier, change)
  expect board == earlier
}

test "a name is corrected only in a running shift, and only to one that could have started it" {
  var board = board_after([])
  expect board.apply(:rename(0, "Ann", ""), 0) fails Refusal.no_name
  expect board.apply(:rename(0, "Ann", "é".repeat(25)), 0) fails Refusal.long_name
  expect board.apply(:rename(2, "Cy", each("ann", "Bo", "DI")), 0) fails Refusal.same_name
  board.apply(:rename(0, "Ann", "é".repeat(24)), 0)
  board.apply(:rename(1, "Bo", "BO"), 0)
  expect board.apply(:rename(1, "Bo", "Beau"), 0) fails Refusal.renamed_meanwhile
  board.apply(:end_shift, 0)
  expect board.apply(:rename(2, "Cy", "Sy"), 0) fails Refusal.no_shift
  expect board.shift?.team.map(it => it.name) == some(["é".repeat(24), "BO", "Cy", "Di"])
}
