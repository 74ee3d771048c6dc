import ./entry { Entry }
import ./nights { Pause, any_night, call, minutes, night, rest, step }
import ./shift { Seat }

test "one free counselor is enough to cover the line" {
  expect gaps(night([]), 3600).is_empty()
  shift = night([call(0, 0, 30, :light), call(1, 0, 30, :light), call(3, 0, 30, :light)])
  expect gaps(shift, 3600).is_empty()
}

test "calls, recovery, breaks and time away all take someone off the line" {
  shift = night([
    step(0, 0, :start(:absent(:away))), call(1, 5, 20, :heavy), rest(2, 10, 40),
    step(3, 15, :start(:call)), call(1, 35, 50, :light),
  ])
  expect gaps(shift, 3600) == [minutes(15, 30), minutes(35, 40)]
}

test "a gap that's still open runs until now, across back-to-back calls" {
  shift = night([
    step(0, 0, :start(:call)), step(1, 0, :start(:call)), step(2, 0, :start(:call)),
    call(3, 0, 5, :light), step(3, 5, :start(:call)),
  ])
  expect gaps(shift, 480) == [minutes(0, 8)]
  expect gaps(shift, 0).is_empty()
}

test "the gaps add up to the seconds with nobody available" (entries: List<(Pause, Seat, Entry)>) {
  // Two counselors begin away, since otherwise few generated nights would have a gap.
  opening: List<(Pause, Seat, Entry)> = [
    (0, 2, :start(:absent(:away))), (0, 3, :start(:absent(:away))),
  ]
  shift = any_night(opening + entries)
  now = shift.changed_at + 100
  var seconds = 0
  for time in 0..now {
    if shift.team.all(counselor => not counselor.is_available(time)) { seconds += 1 }
  }

  expect gaps(shift, now).sum(gap => gap.length()) == seconds
}
