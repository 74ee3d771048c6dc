import ./breaks
import ./counselor { Activity, Spell }
import ./debriefs { Reason }
import ./nights { Step, call, minutes, names, past_call, step }
import ./period { minute }

fn board_after(steps: [List<Step>]) -> Board {
  var board = Board()
  board.apply(:start_shift(names), 0)
  for next in steps.flat_map(it => it) {
    board.apply(:enter(next.seat, next.entry), next.minutes * minute)
  }

  board
}

fn reasons(steps: [List<Step>]) -> List<Reason> {
  board_after(steps).debriefs.owed.map(debrief => debrief.reason)
}

test "a harrowing call and a request each call for a debrief, but one heavy call doesn't" {
  board =
    board_after([call(0, 1, 5, :heavy), call(1, 6, 9, :harrowing), step(2, 10, :ask_for_support)])
  expect board.debriefs.owed == [
    Debrief { name: "Bo", reason: :harrowing_call, at: 360 },
    Debrief { name: "Cy", reason: :asked, at: 600 },
  ]
}

test "two hard calls count if they're one person's, and at most 90 minutes apart" {
  expect reasons([call(0, 0, 10, :heavy), call(0, 100, 130, :heavy)]) == [:hard_calls]
  expect reasons([call(0, 0, 10, :heavy), call(0, 101, 130, :heavy)]).is_empty()
  expect reasons([call(0, 0, 10, :heavy), call(1, 30, 40, :heavy)]).is_empty()
  expect reasons([call(0, 0, 10, :steady), call(0, 30, 40, :heavy)]).is_empty()
}

test "answering during recovery calls for a debrief" {
  expect reasons([call(0, 0, 10, :heavy), step(0, 19, :start(:call))]) == [:recovery_broken]
  expect reasons([call(0, 0, 10, :heavy), step(0, 20, :start(:call))]).is_empty()
}

test "so does a call during recovery that's only added later" {
  missed = past_call(12, 15, :light)
  expect reasons([call(0, 0, 10, :heavy), step(0, 50, :correct(none, missed))])
    == [:recovery_broken]
}

test "recovery that another call earned too counts against a call, though it added no time" {
  (first, second) = (call(0, 0, 10, :harrowing), call(0, 12, 15, :heavy))
  (from, expected) = each((24, 2), (25, 1))
  moved = step(0, 50, :correct(past_call(0, 10, :harrowing), past_call(from, 28, :harrowing)))
  expect reasons([first, second, moved]).count(it => it == :recovery_broken) == expected
}

test "rating a call as milder doesn't add a debrief" {
  milder = step(0, 70, :correct(past_call(30, 40, :harrowing), past_call(30, 40, :heavy)))
  expect reasons([call(0, 0, 10, :heavy), call(0, 30, 40, :harrowing), milder]) == [:harrowing_call]
}

test "a correction can add a debrief, but never repeats or removes one" {
  (light, harrowing) = (past_call(5, 9, :light), past_call(5, 9, :harrowing))
  expect reasons([call(0, 5, 9, :light), step(0, 50, :correct(light, harrowing))])
    == [:harrowing_call]

  right = each(none, some(light), some(past_call(2, 9, :harrowing)))
  expect reasons([call(0, 5, 9, :harrowing), step(0, 50, :correct(harrowing, right))])
    == [:harrowing_call]
}

test "a new shift keeps the debriefs that are owed, and forgets those that were done" {
  var board = board_after([step(0, 1, :ask_for_support), step(1, 2, :ask_for_support)])
  board.apply(:mark_done(board.debriefs.owed[0]), 200)
  expect board.apply(:start_shift(names), 250) fails Refusal.shift_running
  board.apply(:end_shift, 300)
  board.apply(:start_shift(["Ed", "Flo", "Gus", "Hal"]), 400)
  expect board.debriefs.owed.map(debrief => debrief.name) == ["Bo"]
  expect board.debriefs.done.is_empty()
}

test "starting another shift doesn't cut anyone's recovery short" {
  var board = board_after([call(0, 0, 10, :harrowing)])
  board.apply(:end_shift, 11 * minute)
  board.apply(:start_shift(["Ed", "Flo", "ann", "Hal"]), 12 * minute)
  shift = board.shift else panic("no shift")
  expect shift.team.map(it => it.recovered_at(12 * minute) / minute) == [12, 12, 30, 12]
}

test "a clock that's put back doesn't stretch the recovery that's carried, or bring any back" {
  var board = board_after([call(1, 0, 5, :heavy), call(0, 5, 20, :harrowing)])
  board.apply(:end_shift, 22 * minute)
  yesterday = -24 * 60 * minute
  board.apply(:start_shift(names), yesterday)
  shift = board.shift else panic("no shift")
  expect shift.team.map(it => (it.recovered_at(yesterday) - yesterday) / minute) == [18, 0, 0, 0]
}

test "a call is carried from shift to shift only for as long as it can count" {
  var board = board_after([call(0, 0, 10, :light), step(0, 10, :start(:absent(:on_break)))])
  for (elapsed, calls) in [(20, 1), (100, 1), (189, 1), (190, 0)] {
    board.apply(:end_shift, elapsed * minute)
    board.apply(:start_shift(names), elapsed * minute)
    expect board.shift?.team[0].earlier_calls.size == calls
  }
}

test "a correction to the shift that has ended is carried into the next" {
  var board = board_after([call(0, 0, 10, :light)])
  board.apply(:end_shift, 30 * minute)
  board.apply(:enter(0, :correct(past_call(0, 10, :light), past_call(0, 10, :heavy))), 31 * minute)
  board.apply(:start_shift(names), 32 * minute)
  expect board.shift?.team[0].earlier_calls == [past_call(0, 10, :heavy)]
}

test "going back brings back a debrief that was marked done" {
  earlier = board_after([step(0, 1, :ask_for_support)])
  var board = copy earlier
  change = Change.mark_done(earlier.debriefs.owed[0])
  board.apply(change, 200)
  board.go_back_to(earlier, change)
  expect board == earlier
}

const start_debrief = Entry.start(:absent(:debrief))

test "a debrief starts only for someone who's owed one and isn't busy, and only one at a time" {
  var board = board_after([
    call(0, 0, 10, :harrowing),
    step(1, 10, :ask_for_support),
    step(2, 10, :ask_for_support),
    step(2, 10, :start(each(Activity.call, :absent(:on_break), :absent(:away)))),
  ])
  expect board.apply(:enter(3, start_debrief), 600) fails Refusal.nothing_owed
  expect board.apply(:enter(2, start_debrief), 600) fails Refusal.not_ready
  expect board.apply(:finish_debrief(2), 600) fails Refusal.not_in_debrief
  board.apply(:enter(0, start_debrief), 600)
  expect board.apply(:enter(0, start_debrief), 600) fails Refusal.not_ready
  expect board.apply(:enter(1, start_debrief), 600) fails Refusal.debrief_running
  expect board.apply(:finish_debrief(1), 600) fails Refusal.not_in_debrief
}

test "finishing goes by what was owed when it began, and not by the reasons' times" {
  var board = board_after([
    step(0, 1, :ask_for_support), step(0, 2, :ask_for_support), step(1, 3, :ask_for_support),
  ])
  [first, second, bos] = copy board.debriefs.owed else panic("not three")
  board.apply(:mark_done(first), 10 * minute)
  board.apply(:enter(0, start_debrief), 10 * minute)
  for change in [
    Change.reopen(first),
    :mark_done(second),
    :reopen(second),
    :enter(0, :correct(none, past_call(4, 6, :harrowing))),
    :finish_debrief(0),
  ] {
    board.apply(change, 20 * minute)
  }

  expect board.debriefs.owed
    == [bos, first, Debrief { name: "Ann", reason: :harrowing_call, at: 4 * minute }]
  expect board.debriefs.done.map(done => done.debrief) == [second]
  expect board.agenda.is_empty()
}

test "a debrief that's cut short is logged, and marks nothing done" {
  var board = board_after([step(0, 1, :ask_for_support), step(0, 2, start_debrief)])
  change = each(
    Change.enter(0, :come_back),
    :enter(0, :start(:call)),
    :enter(0, :start(:absent(:away))),
    :end_shift,
  )
  board.apply(change, 9 * minute)
  expect board.shift?.team[0].spells == [Spell { kind: :absent(:debrief), period: minutes(2, 9) }]
  expect board.debriefs.owed.size == 1 and board.agenda.is_empty()
  expect board.apply(:finish_debrief(0), 9 * minute) fails Refusal.not_in_debrief
}

test "a reason from another shift is finished too, whatever its capitals and its time" {
  var board = board_after([step(0, 30, :ask_for_support)])
  board.apply(:end_shift, 30 * minute)
  expect board.apply(:enter(0, start_debrief), 30 * minute) fails Refusal.no_shift
  for change in [
    Change.start_shift(["Ed", "ANN", "Gus", "Hal"]),
    :enter(1, start_debrief),
    :finish_debrief(1),
  ] {
    board.apply(change, 0)
  }

  expect board.debriefs.owed.is_empty()
}

fn owed_names(board: Board) -> List<Text> { board.debriefs.owed.map(debrief => debrief.name) }

fn follow_on(edit board: Board, team: Names, clock: Int) {
  board.apply(:end_shift, clock)
  board.apply(:start_shift(team), clock)
}

test "a name is corrected only in a running shift, and only to one that could have started it" {
  var board = board_after([])
  expect board.apply(:rename(0, "Ann", ""), 0) fails Refusal.no_name
  expect board.apply(:rename(0, "Ann", "é".repeat(25)), 0) fails Refusal.long_name
  expect board.apply(:rename(2, "Cy", each("ann", "Bo", "DI")), 0) fails Refusal.same_name
  board.apply(:rename(0, "Ann", "é".repeat(24)), 0)
  board.apply(:rename(1, "Bo", "BO"), 0)
  expect board.apply(:rename(1, "Bo", "Beau"), 0) fails Refusal.renamed_meanwhile
  board.apply(:end_shift, 0)
  expect board.apply(:rename(2, "Cy", "Sy"), 0) fails Refusal.no_shift
  expect board.shift?.team.map(it => it.name) == some(["é".repeat(24), "BO", "Cy", "Di"])
}

test "this shift's debriefs take a corrected name, whether owed, done or in progress" {
  var board = board_after([step(0, 1, :ask_for_support), step(1, 2, :ask_for_support)])
  follow_on(edit board, ["Bo", "ANN", "Cy", "Di"], 180)
  board.apply(:enter(1, :ask_for_support), 240)
  board.apply(:mark_done(board.debriefs.owed[2]), 250)
  board.apply(:enter(1, :ask_for_support), 255)
  board.apply(:enter(1, start_debrief), 260)

  (earlier, change) = (copy board, Change.rename(1, "ANN", "Anna"))
  board.apply(change, 300)
  expect owed_names(board) == ["Ann", "Bo", "Anna"]
  expect board.debriefs.done.map(done => (done.debrief.name, done.at)) == [("Anna", 250)]

  var undone = copy board
  undone.go_back_to(earlier, change)
  expect undone == earlier

  // Finish marks done what was owed when it began, under either name.
  board.apply(:finish_debrief(1), 400)
  expect owed_names(board) == ["Bo"]
}

test "an earlier shift's debrief stays under its name, whatever time it bears" {
  var board = board_after([step(3, 10, :ask_for_support)])
  follow_on(edit board, names, each(0, 600, 601))
  board.apply(:enter(3, :ask_for_support), 700)
  board.apply(:rename(3, "Di", "Flo"), 800)
  expect owed_names(board) == ["Di", "Flo"]
}

test "a name that's already owed a debrief brings it to them, and Undo gives it back" {
  var board = board_after([step(1, 1, :ask_for_support)])
  follow_on(edit board, ["Ann", "Ed", "Cy", "Di"], 120)
  board.apply(:enter(0, :ask_for_support), 180)
  bos = copy board.debriefs.owed[0]
  was_done = each(false, true)
  if was_done { board.apply(:mark_done(bos), 190) }

  (earlier, change) = (copy board, Change.rename(0, "Ann", "BO"))
  board.apply(change, 200)
  if was_done { board.apply(:reopen(board.debriefs.done[0].debrief), 210) }
  board.apply(:enter(0, :ask_for_support), 240)
  expect owed_names(board).sorted() == ["BO", "BO", "Bo"]

  board.go_back_to(earlier, change)
  expect board.debriefs.owed.map(it => (it.at, it.name[..])).sorted()
    == [(60, "Bo"), (180, "Ann"), (240, "Ann")]
}

test "a corrected name never makes two debriefs into one" {
  var board = board_after([step(1, 1, :ask_for_support)])
  follow_on(edit board, ["Ann", "Ed", "Cy", "Di"], 60)
  board.apply(:enter(0, :ask_for_support), 60)
  if each(false, true) { board.apply(:mark_done(board.debriefs.owed[0]), 130) }
  expect board.apply(:rename(0, "Ann", "Bo"), 140) fails Refusal.same_debrief
  expect board.shift?.team[0].name == "Ann"
}

test "nor does taking it back, though a later shift had both names" {
  (earlier, change) = (board_after([]), Change.rename(0, "Ann", "Anna"))
  var board = copy earlier
  board.apply(change, 0)
  follow_on(edit board, ["Anna", "Ann", "Cy", "Di"], 60)
  for seat in [0, 1] { board.apply(:enter(seat, :ask_for_support), 120) }
  board.go_back_to(earlier, change)
  expect owed_names(board) == ["Anna", "Ann"]
}

test "nor does it reopen one that an earlier shift left under the old name" {
  var earlier = board_after([step(3, 10, :ask_for_support)])
  follow_on(edit earlier, names, 10 * minute)
  earlier.apply(:mark_done(earlier.debriefs.owed[0]), 10 * minute)
  var board = copy earlier
  change = Change.rename(3, "Di", "Flo")
  for next in [change, :enter(3, :ask_for_support)] { board.apply(next, 10 * minute) }
  board.go_back_to(earlier, change)
  expect owed_names(board) == ["Flo"] and board.debriefs.done == earlier.debriefs.done
}

test "a name from the last shift replaces what the card brought, but not a rest or more recovery" {
  var board = board_after([call(0, 0, 10, :harrowing), call(1, 10, 15, :heavy)])
  follow_on(edit board, ["Ann", "Ed", "Cy", "Di"], 15 * minute)
  board.apply(:enter(0, :start(:absent(:on_break))), 15 * minute)
  board.apply(:enter(0, :come_back), 25 * minute)
  board.apply(:rename(0, "Ann", "bo"), 26 * minute)
  shift = copy board.shift else panic("no shift")
  expect shift.team[0].earlier_calls == [past_call(10, 15, :heavy)]
  expect shift.team[0].recoveries == [minutes(15, 30)]
  expect breaks.due_at(shift, 0) == (25 + 150) * minute
}

test "a name from two shifts ago brings nothing" {
  var board = board_after([call(1, 0, 10, :harrowing)])
  for _ in 0..2 {
    follow_on(edit board, ["Ann", "Ed", "Cy", "Di"], 10 * minute)
  }

  board.apply(:rename(1, "Ed", "Bo"), 11 * minute)
  expect board.shift?.team[1].is_free(11 * minute) == true
  expect board.shift?.team[1].earlier_calls.size == 0
}

fn away(board: Board) -> List<Text> {
  board.shift?.team.filter(it => it.is_away()).map(it => it.name) else []
}

test "someone who came back as the shift ended starts present, and so does a new name" {
  leave = Entry.start(:absent(:away))
  var board =
    board_after([step(1, 0, leave), step(2, 0, leave), step(3, 0, leave), step(2, 5, :come_back)])
  follow_on(edit board, ["DI", "Ed", "Cy", "Ann"], 5 * minute)
  expect away(board) == ["DI"]
  board.apply(:rename(1, "Ed", "Bo"), 6 * minute)
  expect away(board) == ["DI"]
}

test "who was away at the end goes by the log, if that's corrected before the next shift" {
  var board = board_after([step(3, 0, :start(:absent(:away)))])
  board.apply(:end_shift, 30 * minute)
  logged = Spell { kind: :absent(:away), period: minutes(0, 30) }
  (period, count) = each((minutes(10, 30), 1), (minutes(0, 20), 0))
  board.apply(:enter(3, :correct(logged, Spell { ..logged, period })), 31 * minute)
  board.apply(:start_shift(names), 32 * minute)
  expect away(board).size == count
}
