// Which entries list a debrief, and for what reason.
import ./nights { Step, board_after, call, past_call, step }

fn reasons(steps: [List<Step>]) -> List<Reason> {
  board_after(steps).debriefs.owed.map(debrief => debrief.reason)
}

test "a harrowing call and a request each call for a debrief, but one heavy call doesn't" {
  board =
    board_after([call(0, 1, 5, :heavy), call(1, 6, 9, :harrowing), step(2, 10, :ask_for_support)])
  expect board.debriefs.owed == [
    Debrief { name: "Bo", reason: :harrowing_call, at: 360 },
    Debrief { name: "Cy", reason: :asked, at: 600 },
  ]
}

test "two hard calls count if they're one person's, and at most 90 minutes apart" {
  expect reasons([call(0, 0, 10, :heavy), call(0, 100, 130, :heavy)]) == [:hard_calls]
  expect reasons([call(0, 0, 10, :heavy), call(0, 101, 130, :heavy)]).is_empty()
  expect reasons([call(0, 0, 10, :heavy), call(1, 30, 40, :heavy)]).is_empty()
  expect reasons([call(0, 0, 10, :steady), call(0, 30, 40, :heavy)]).is_empty()
}

test "answering during recovery calls for a debrief" {
  expect reasons([call(0, 0, 10, :heavy), step(0, 19, :start(:call))]) == [:recovery_broken]
  expect reasons([call(0, 0, 10, :heavy), step(0, 20, :start(:call))]).is_empty()
}

test "a call during recovery calls for a debrief, even if it's only added later" {
  missed = past_call(12, 15, :light)
  expect reasons([call(0, 0, 10, :heavy), step(0, 50, :correct(none, missed))])
    == [:recovery_broken]
}

test "recovery that another call earned too counts against a call, though it added no time" {
  (first, second) = (call(0, 0, 10, :harrowing), call(0, 12, 15, :heavy))
  (from, expected) = each((24, 2), (25, 1))
  moved = step(0, 50, :correct(past_call(0, 10, :harrowing), past_call(from, 28, :harrowing)))
  expect reasons([first, second, moved]).count(it => it == :recovery_broken) == expected
}

test "rating a call as milder doesn't add a debrief" {
  milder = step(0, 70, :correct(past_call(30, 40, :harrowing), past_call(30, 40, :heavy)))
  expect reasons([call(0, 0, 10, :heavy), call(0, 30, 40, :harrowing), milder]) == [:harrowing_call]
}

test "a correction can add a debrief, but never repeats or removes one" {
  (light, harrowing) = (past_call(5, 9, :light), past_call(5, 9, :harrowing))
  expect reasons([call(0, 5, 9, :light), step(0, 50, :correct(light, harrowing))])
    == [:harrowing_call]

  right = each(none, some(light), some(past_call(2, 9, :harrowing)))
  expect reasons([call(0, 5, 9, :harrowing), step(0, 50, :correct(harrowing, right))])
    == [:harrowing_call]
}
