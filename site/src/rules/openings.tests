import ./nights { call, night, rest, step }

// Each opening's seat, and the minute when it starts.
fn planned(shift: Shift, minutes: Int) -> List<(Int, Int)> {
  plan(shift, minutes * minute).map(opening => (Int(opening.seat), opening.start / minute))
}

test "the first breaks are staggered, so that the last one starts on time" {
  expect planned(night([]), 104).is_empty()
  expect planned(night([]), 105) == [(0, 105), (1, 120), (2, 135), (3, 150)]
}

test "whoever has waited longest goes first, unless they're on a call" {
  rests = [rest(0, 20, 30), rest(2, 160, 175), rest(3, 175, 190)]
  expect planned(night(rests), 200) == [(1, 200), (0, 215)]
  expect planned(night(rests + [step(1, 199, :start(:call))]), 200) == [(0, 200), (1, 219)]
}

test "the only free counselor waits until someone has recovered" {
  shift = night([
    rest(1, 100, 115), call(1, 140, 152, :harrowing), step(2, 0, :start(:absent(:away))),
    step(3, 0, :start(:absent(:away))),
  ])
  expect plan(shift, 160 * minute) == [Opening { seat: 0, start: 172 * minute, cover: 1 }]
}

test "nobody is sent while another is on a break, even one that overruns" {
  shift = night([step(3, 150, :start(:absent(:on_break)))])
  expect planned(shift, 155) == [(0, 165), (1, 180), (2, 195)]
  expect planned(shift, 170) == [(0, 175), (1, 190), (2, 205)]
}

test "there's no opening if everyone else is away" {
  shift = night(seats[1..].map(seat => step(seat, 0, :start(:absent(:away)))))
  expect breaks.is_overdue(shift, 0, 200 * minute) and planned(shift, 200).is_empty()
}
