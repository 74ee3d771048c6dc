import ./entry { Entry }
import ./nights { Pause, any_night, call, night, rest, step }
import ./period { minute }

test "the least strained is first, and then whoever has been free the longest" {
  shift = night([call(0, 0, 5, :steady), call(1, 6, 9, :light), rest(2, 0, 5)])
  expect order(shift, [], 10 * minute) == [3, 2, 1, 0]
}

test "someone is back in the order at the second that their recovery ends" {
  shift = night([
    call(0, 0, 5, :heavy), step(1, 0, :start(:call)), step(2, 0, :start(:absent(:away))),
    step(3, 0, :start(:absent(:on_break))),
  ])
  expect order(shift, [], 15 * minute - 1).is_empty()
  expect order(shift, [], 15 * minute) == [0]
  expect order(shift, [], -minute).is_empty()
}

test "someone who's waiting for support goes last, however fresh they are and whenever they asked" {
  shift = night([call(3, 0, 5, :steady)])
  owed = [
    Debrief { name: "Ann", reason: :asked, at: 0 },
    Debrief { name: "Bo", reason: :asked, at: -99 },
    Debrief { name: "Cy", reason: :hard_calls, at: 0 },
  ]
  expect order(shift, owed, 10 * minute) == [2, 3, 0, 1]
}

test "the order, the cards and the cover agree on who's free" (
  entries: List<(Pause, Seat, Entry)>,
  later: Pause,
) {
  shift = any_night(entries)
  now = shift.changed_at + later
  for seat in seats {
    is_listed = order(shift, [], now).has(seat)
    expect is_listed == shift.team[seat].is_available(now)
    expect is_listed == (status.of(shift, seat, now) is :free(_))
  }
}
