import ./nights { call, night, rest }

test "a call's points fade evenly over three hours, but stay in the night's load" {
  ann = night([call(0, 0, 25, :heavy), rest(0, 40, 55)]).team[0]
  expect [24, 25, 85, 115, 205].map(time => from_calls(ann, time * minute)) == [0, 30, 20, 15, 0]
  expect load(ann) == 30
}

test "calls add up, and an overdue break adds to them" {
  shift = night([call(0, 50, 60, :steady), call(0, 146, 150, :light), rest(1, 100, 115)])
  expect of(shift, 0, 150 * minute) == 6 + 4 + 15
  expect of(shift, 1, 150 * minute) == 0
}

expect [0, 19, 20, 44, 45].map(level) == [:low, :low, :raised, :raised, :high]
