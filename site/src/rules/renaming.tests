import ./nights { board_after, follow_on, names, start_debrief, step }
import ./period { minute }
import ./refusal { Refusal }

fn owed_names(board: Board) -> List<Text> { board.debriefs.owed.map(debrief => debrief.name) }

test "a name is corrected only in a running shift, and only to one that could have started it" {
  var board = board_after([])
  expect board.apply(:rename(0, "Ann", ""), 0) fails Refusal.no_name
  expect board.apply(:rename(0, "Ann", "é".repeat(25)), 0) fails Refusal.long_name
  expect board.apply(:rename(2, "Cy", each("ann", "Bo", "DI")), 0) fails Refusal.same_name
  board.apply(:rename(0, "Ann", "é".repeat(24)), 0)
  board.apply(:rename(1, "Bo", "BO"), 0)
  expect board.apply(:rename(1, "Bo", "Beau"), 0) fails Refusal.renamed_meanwhile
  board.apply(:end_shift, 0)
  expect board.apply(:rename(2, "Cy", "Sy"), 0) fails Refusal.no_shift
  expect board.shift?.team.map(it => it.name) == some(["é".repeat(24), "BO", "Cy", "Di"])
}

test "this shift's debriefs take a corrected name, whether owed, done or in progress" {
  var board = board_after([step(0, 1, :ask_for_support), step(1, 2, :ask_for_support)])
  follow_on(edit board, ["Bo", "ANN", "Cy", "Di"], 180)
  board.apply(:enter(1, :ask_for_support), 240)
  board.apply(:mark_done(board.debriefs.owed[2]), 250)
  board.apply(:enter(1, :ask_for_support), 255)
  board.apply(:enter(1, start_debrief), 260)

  (earlier, change) = (copy board, Change.rename(1, "ANN", "Anna"))
  board.apply(change, 300)
  expect owed_names(board) == ["Ann", "Bo", "Anna"]
  expect board.debriefs.done.map(done => (done.debrief.name, done.at)) == [("Anna", 250)]

  var undone = copy board
  undone.go_back_to(earlier, change)
  expect undone == earlier

  // Finish marks done what was owed when it began, under either name.
  board.apply(:finish_debrief(1), 400)
  expect owed_names(board) == ["Bo"]
}

test "an earlier shift's debrief stays under its name, whatever time it bears" {
  var board = board_after([step(3, 10, :ask_for_support)])
  follow_on(edit board, names, each(0, 600, 601))
  board.apply(:enter(3, :ask_for_support), 700)
  board.apply(:rename(3, "Di", "Flo"), 800)
  expect owed_names(board) == ["Di", "Flo"]
}

test "a name that's already owed a debrief brings it to them, and Undo gives it back" {
  var board = board_after([step(1, 1, :ask_for_support)])
  follow_on(edit board, ["Ann", "Ed", "Cy", "Di"], 120)
  board.apply(:enter(0, :ask_for_support), 180)
  bos = copy board.debriefs.owed[0]
  was_done = each(false, true)
  if was_done { board.apply(:mark_done(bos), 190) }

  (earlier, change) = (copy board, Change.rename(0, "Ann", "BO"))
  board.apply(change, 200)
  if was_done { board.apply(:reopen(board.debriefs.done[0].debrief), 210) }
  board.apply(:enter(0, :ask_for_support), 240)
  expect owed_names(board).sorted() == ["BO", "BO", "Bo"]

  board.go_back_to(earlier, change)
  expect board.debriefs.owed.map(it => (it.at, it.name[..])).sorted()
    == [(60, "Bo"), (180, "Ann"), (240, "Ann")]
}

test "a corrected name never makes two debriefs into one" {
  var board = board_after([step(1, 1, :ask_for_support)])
  follow_on(edit board, ["Ann", "Ed", "Cy", "Di"], 60)
  board.apply(:enter(0, :ask_for_support), 60)
  if each(false, true) { board.apply(:mark_done(board.debriefs.owed[0]), 130) }
  expect board.apply(:rename(0, "Ann", "Bo"), 140) fails Refusal.same_debrief
  expect board.shift?.team[0].name == "Ann"
}

test "undoing a corrected name keeps two debriefs apart, though a later shift had both names" {
  (earlier, change) = (board_after([]), Change.rename(0, "Ann", "Anna"))
  var board = copy earlier
  board.apply(change, 0)
  follow_on(edit board, ["Anna", "Ann", "Cy", "Di"], 60)
  for seat in [0, 1] { board.apply(:enter(seat, :ask_for_support), 120) }
  board.go_back_to(earlier, change)
  expect owed_names(board) == ["Anna", "Ann"]
}

test "undoing a corrected name doesn't reopen an earlier shift's debrief under the old name" {
  var earlier = board_after([step(3, 10, :ask_for_support)])
  follow_on(edit earlier, names, 10 * minute)
  earlier.apply(:mark_done(earlier.debriefs.owed[0]), 10 * minute)
  var board = copy earlier
  change = Change.rename(3, "Di", "Flo")
  for next in [change, :enter(3, :ask_for_support)] { board.apply(next, 10 * minute) }
  board.go_back_to(earlier, change)
  expect owed_names(board) == ["Flo"] and board.debriefs.done == earlier.debriefs.done
}
