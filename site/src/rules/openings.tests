import ./debriefs { Reason }
import ./nights { call, night, rest, step }

// Each opening's seat, and the minute when it starts.
fn planned(shift: Shift, minutes: Int) -> List<(Int, Int)> {
  plan(shift, [], minutes * minute).map(opening => (Int(opening.seat), opening.start / minute))
}

test "the first breaks are staggered, so that the last one starts on time" {
  expect planned(night([]), 104).is_empty()
  expect planned(night([]), 105) == [(0, 105), (1, 120), (2, 135), (3, 150)]
}

test "whoever has waited longest for a break goes first, unless they're on a call" {
  rests = [rest(0, 20, 30), rest(2, 160, 175), rest(3, 175, 190)]
  expect planned(night(rests), 200) == [(1, 200), (0, 215)]
  expect planned(night(rests + [step(1, 199, :start(:call))]), 200) == [(0, 200), (1, 219)]
}

test "the only free counselor's break waits until someone has recovered" {
  shift = night([
    rest(1, 100, 115), call(1, 140, 152, :harrowing), step(2, 0, :start(:absent(:away))),
    step(3, 0, :start(:absent(:away))),
  ])
  expect plan(shift, [], 160 * minute)
    == [Opening { seat: 0, purpose: :rest, start: 172 * minute, cover: 1 }]
}

test "nobody is sent on a break during another's, even one that overruns" {
  shift = night([step(3, 150, :start(:absent(:on_break)))])
  expect planned(shift, 155) == [(0, 165), (1, 180), (2, 195)]
  expect planned(shift, 170) == [(0, 175), (1, 190), (2, 205)]
}

test "there's no opening if everyone else is away" {
  shift = night(seats[1..].map(seat => step(seat, 0, :start(:absent(:away)))))
  expect breaks.is_overdue(shift, 0, 200 * minute) and planned(shift, 200).is_empty()
}

fn owed_at(name: Str, reason: Reason, minutes: Int) -> Debrief {
  Debrief { name, reason, at: minutes * minute }
}

fn queue(shift: Shift, owed: [Debrief], minutes: Int) -> List<Text> {
  plan(shift, owed, minutes * minute).map(opening => {
    "{shift.team[opening.seat].name} {opening.purpose.name} {opening.start / minute}"
  })
}

test "support is first, then overdue breaks, then other debriefs, and then other breaks" {
  shift = night([rest(0, 10, 25), rest(1, 5, 20)])
  owed = [
    owed_at("ann", :harrowing_call, 50), owed_at("Bo", :hard_calls, 40), owed_at("Cy", :asked, 60),
    owed_at("Di", :asked, 90), owed_at("Di", :hard_calls, 30), owed_at("Ed", :asked, 0),
  ]
  expect queue(shift, owed, 150) == [
    "Di debrief 150", "Cy debrief 165", "Cy rest 180", "Di rest 195", "Bo debrief 210",
    "Ann debrief 225", "Bo rest 240", "Ann rest 255",
  ]
}

test "reasons of the same age go by the cards, and whoever can go sooner is ahead of both" {
  owed = [owed_at("Di", :hard_calls, 0), owed_at("Cy", :hard_calls, 0), owed_at("Ann", :asked, 0)]
  expect queue(night([step(0, 0, :start(:call))]), owed, 2)
    == ["Cy debrief 2", "Di debrief 17", "Ann debrief 32"]
}

test "a debrief may begin in that person's own recovery, but not in their cover's" {
  away = [step(2, 0, :start(:absent(:away))), step(3, 0, :start(:absent(:away)))]
  (steps, owed) = (away[..] + [call(0, 0, 10, :harrowing)], [owed_at("Ann", :harrowing_call, 0)])
  expect queue(night(steps), owed, 10) == ["Ann debrief 10"]
  expect queue(night(steps + [call(1, 0, 8, :heavy)]), owed, 10) == ["Ann debrief 18"]
}

test "a debrief in progress holds the queue for its own length, though recovery lasts longer" {
  shift = night([call(0, 0, 10, :harrowing), step(0, 10, :start(:absent(:debrief)))])
  owed = [owed_at("Ann", :harrowing_call, 0), owed_at("Bo", :asked, 0)]
  expect queue(shift, owed, 12) == ["Bo debrief 25"]
  expect queue(shift, owed, 26) == ["Bo debrief 31"]
}

test "a break in progress holds the queue until that person has recovered too" {
  shift = night([call(0, 100, 110, :harrowing), step(0, 110, :start(:absent(:on_break)))])
  expect planned(shift, 112) == [(1, 130), (2, 145), (3, 160)]
}

test "someone in a debrief still gets an opening for their break" {
  shift = night([step(0, 145, :start(:absent(:debrief)))])
  expect planned(shift, 150) == [(0, 160), (1, 175), (2, 190), (3, 205)]
}
