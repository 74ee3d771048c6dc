// Starting a debrief, finishing it and cutting it short.
import ./board { Change }
import ./counselor { Activity, Spell }
import ./debriefs { Debrief }
import ./nights { board_after, call, minutes, past_call, start_debrief, step }
import ./period { minute }
import ./refusal { Refusal }

test "a debrief starts only for someone who's owed one and isn't busy, and only one at a time" {
  var board = board_after([
    call(0, 0, 10, :harrowing),
    step(1, 10, :ask_for_support),
    step(2, 10, :ask_for_support),
    step(2, 10, :start(each(Activity.call, :absent(:on_break), :absent(:away)))),
  ])
  expect board.apply(:enter(3, start_debrief), 600) fails Refusal.nothing_owed
  expect board.apply(:enter(2, start_debrief), 600) fails Refusal.not_ready
  expect board.apply(:finish_debrief(2), 600) fails Refusal.not_in_debrief
  board.apply(:enter(0, start_debrief), 600)
  expect board.apply(:enter(0, start_debrief), 600) fails Refusal.not_ready
  expect board.apply(:enter(1, start_debrief), 600) fails Refusal.debrief_running
  expect board.apply(:finish_debrief(1), 600) fails Refusal.not_in_debrief
}

test "finishing a debrief goes by what was owed when it began, and not by the reasons' times" {
  var board = board_after([
    step(0, 1, :ask_for_support), step(0, 2, :ask_for_support), step(1, 3, :ask_for_support),
  ])
  [first, second, bos] = copy board.debriefs.owed else panic("not three")
  board.apply(:mark_done(first), 10 * minute)
  board.apply(:enter(0, start_debrief), 10 * minute)
  for change in [
    Change.reopen(first),
    :mark_done(second),
    :reopen(second),
    :enter(0, :correct(none, past_call(4, 6, :harrowing))),
    :finish_debrief(0),
  ] {
    board.apply(change, 20 * minute)
  }

  expect board.debriefs.owed
    == [bos, first, Debrief { name: "Ann", reason: :harrowing_call, at: 4 * minute }]
  expect board.debriefs.done.map(done => done.debrief) == [second]
  expect board.agenda.is_empty()
}

test "a debrief that's cut short is logged, and marks nothing done" {
  var board = board_after([step(0, 1, :ask_for_support), step(0, 2, start_debrief)])
  change = each(
    Change.enter(0, :come_back),
    :enter(0, :start(:call)),
    :enter(0, :start(:absent(:away))),
    :end_shift,
  )
  board.apply(change, 9 * minute)
  expect board.shift?.team[0].spells == [Spell { kind: :absent(:debrief), period: minutes(2, 9) }]
  expect board.debriefs.owed.size == 1 and board.agenda.is_empty()
  expect board.apply(:finish_debrief(0), 9 * minute) fails Refusal.not_in_debrief
}

test "a reason from another shift is finished too, whatever its capitals and its time" {
  var board = board_after([step(0, 30, :ask_for_support)])
  board.apply(:end_shift, 30 * minute)
  expect board.apply(:enter(0, start_debrief), 30 * minute) fails Refusal.no_shift
  for change in [
    Change.start_shift(["Ed", "ANN", "Gus", "Hal"]),
    :enter(1, start_debrief),
    :finish_debrief(1),
  ] {
    board.apply(change, 0)
  }

  expect board.debriefs.owed.is_empty()
}
