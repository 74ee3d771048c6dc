import ./nights { call, minutes, night, past_call, step }

test "a shift can't end during a call" {
  var shift = night([step(2, 5, :start(:call))])
  expect shift.end(600) fails Refusal.calls_in_progress
}

test "ending a shift ends its breaks and stops its clock" {
  var shift = night([step(2, 5, :start(:absent(:on_break)))])
  shift.end(600)
  expect shift.team[2].spells.map(spell => spell.period) == [minutes(5, 10)]
  expect shift.now(9999) == 600
}

test "a shift that's over takes only corrections, and only within its hours" {
  var shift = night([])
  shift.end(600)
  expect shift.enter(0, :start(:call), 600) fails Refusal.no_shift
  expect shift.enter(0, :correct(none, past_call(5, 11, :light)), 600) fails Refusal.outside_shift
  expect shift.enter(0, :correct(none, past_call(-1, 5, :light)), 600) fails Refusal.outside_shift
  shift.enter(0, :correct(none, past_call(0, 10, :light)), 600)
  expect shift.team[0].calls().size == 1
}

test "a clock that's put back doesn't take the shift back with it" {
  shift = night([call(0, 1, 10, :light)])
  expect shift.now(300) == 600 and shift.now(700) == 700
}

test "a tap is recorded at the shift's own time, if the clock is behind that" {
  var shift = night([call(0, 1, 10, :light)])
  shift.enter(0, :start(:absent(:on_break)), 300)
  shift.end(400)
  expect shift.team[0].spells.map(spell => spell.period) == [minutes(1, 10), minutes(10, 10)]
}

test "a saved shift is read back, unless it has someone doing two things at once" {
  shift = night([call(0, 1, 5, :heavy), step(0, 7, :start(:absent(:on_break)))])
  saved = json.encode(shift)
  expect json.try_decode<Shift>(saved) == shift
  expect json.try_decode<Shift>(saved.replace(`"since":420`, `"since":300`)) is not none
  expect json.try_decode<Shift>(saved.replace(`"since":420`, `"since":299`)) is none
}

test "a shift can't be made, or read back, with two of the same name" {
  expect Names.of(["Ann", "Bo", "Cy", "Ann K"]) is not none
  expect Names.of(["Ann", "Bo", "Cy", each("Ann", "bo", "CY")]) is none

  saved = json.encode(night([]))
  expect json.try_decode<Shift>(saved.replace(`"Di"`, `"Dee"`)) is not none
  expect json.try_decode<Shift>(saved.replace(`"Di"`, `"ANN"`)) is none
}
