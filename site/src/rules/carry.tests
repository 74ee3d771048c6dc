import ./board { Board }
import ./entry { Entry }
import ./nights { board_after, call, follow_on, minutes, names, past_call, step }
import ./period { minute }

test "starting another shift doesn't cut anyone's recovery short" {
  var board = board_after([call(0, 0, 10, :harrowing)])
  board.apply(:end_shift, 11 * minute)
  board.apply(:start_shift(["Ed", "Flo", "ann", "Hal"]), 12 * minute)
  shift = board.shift else panic("no shift")
  expect shift.team.map(it => it.recovered_at(12 * minute) / minute) == [12, 12, 30, 12]
}

test "a clock that's put back doesn't stretch the recovery that's carried, or bring any back" {
  var board = board_after([call(1, 0, 5, :heavy), call(0, 5, 20, :harrowing)])
  board.apply(:end_shift, 22 * minute)
  yesterday = -24 * 60 * minute
  board.apply(:start_shift(names), yesterday)
  shift = board.shift else panic("no shift")
  expect shift.team.map(it => (it.recovered_at(yesterday) - yesterday) / minute) == [18, 0, 0, 0]
}

test "a call is carried from shift to shift only for as long as it can count" {
  var board = board_after([call(0, 0, 10, :light), step(0, 10, :start(:absent(:on_break)))])
  for (elapsed, calls) in [(20, 1), (100, 1), (189, 1), (190, 0)] {
    board.apply(:end_shift, elapsed * minute)
    board.apply(:start_shift(names), elapsed * minute)
    expect board.shift?.team[0].earlier_calls.size == calls
  }
}

test "a correction to the shift that has ended is carried into the next" {
  var board = board_after([call(0, 0, 10, :light)])
  board.apply(:end_shift, 30 * minute)
  board.apply(:enter(0, :correct(past_call(0, 10, :light), past_call(0, 10, :heavy))), 31 * minute)
  board.apply(:start_shift(names), 32 * minute)
  expect board.shift?.team[0].earlier_calls == [past_call(0, 10, :heavy)]
}

test "a name from the last shift replaces what the card brought, but not a rest or more recovery" {
  var board = board_after([call(0, 0, 10, :harrowing), call(1, 10, 15, :heavy)])
  follow_on(edit board, ["Ann", "Ed", "Cy", "Di"], 15 * minute)
  board.apply(:enter(0, :start(:absent(:on_break))), 15 * minute)
  board.apply(:enter(0, :come_back), 25 * minute)
  board.apply(:rename(0, "Ann", "bo"), 26 * minute)
  shift = copy board.shift else panic("no shift")
  expect shift.team[0].earlier_calls == [past_call(10, 15, :heavy)]
  expect shift.team[0].recoveries == [minutes(15, 30)]
  expect breaks.due_at(shift, 0) == (25 + 150) * minute
}

test "a name from two shifts ago brings nothing" {
  var board = board_after([call(1, 0, 10, :harrowing)])
  for _ in 0..2 {
    follow_on(edit board, ["Ann", "Ed", "Cy", "Di"], 10 * minute)
  }

  board.apply(:rename(1, "Ed", "Bo"), 11 * minute)
  expect board.shift?.team[1].is_free(11 * minute) == true
  expect board.shift?.team[1].earlier_calls.size == 0
}

fn away(board: Board) -> List<Text> {
  board.shift?.team.filter(it => it.is_away()).map(it => it.name) else []
}

test "someone who came back as the shift ended starts present, and so does a new name" {
  leave = Entry.start(:absent(:away))
  var board =
    board_after([step(1, 0, leave), step(2, 0, leave), step(3, 0, leave), step(2, 5, :come_back)])
  follow_on(edit board, ["DI", "Ed", "Cy", "Ann"], 5 * minute)
  expect away(board) == ["DI"]
  board.apply(:rename(1, "Ed", "Bo"), 6 * minute)
  expect away(board) == ["DI"]
}

test "who was away at the end goes by the log, if that's corrected before the next shift" {
  var board = board_after([step(3, 0, :start(:absent(:away)))])
  board.apply(:end_shift, 30 * minute)
  logged = Spell { kind: :absent(:away), period: minutes(0, 30) }
  (period, count) = each((minutes(10, 30), 1), (minutes(0, 20), 0))
  board.apply(:enter(3, :correct(logged, Spell { ..logged, period })), 31 * minute)
  board.apply(:start_shift(names), 32 * minute)
  expect away(board).size == count
}
