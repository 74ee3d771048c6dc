fn after_call(drain: Drain, recorded_at: Int = 100) -> Counselor {
  var maya = Counselor { name: "Maya" }
  maya.record(Spell { kind: :call(drain), period: Period { from: 40, to: 100 } }, recorded_at)
  maya
}

test "a counselor is available on either side of an easy call" {
  maya = after_call(each(Drain.light, Drain.steady))
  expect [39, 40, 99, 100].map(time => maya.is_available(time)) == [true, false, false, true]
}

test "a heavy call earns ten minutes of recovery, and a harrowing one twenty" {
  expect after_call(:heavy).recoveries == [Period { from: 100, to: 700 }]
  expect after_call(:harrowing).recoveries == [Period { from: 100, to: 1300 }]
}

test "a call that's recorded late earns only the recovery that's left" {
  expect after_call(:heavy, recorded_at: 400).recoveries == [Period { from: 400, to: 700 }]
  expect after_call(:heavy, recorded_at: 700).recoveries.is_empty()
}

test "more recovery follows on from what's there, and less changes nothing" {
  var maya = after_call(:heavy)
  maya.protect(200, 500)
  maya.protect(200, 900)
  expect maya.recoveries == [Period { from: 100, to: 700 }, Period { from: 700, to: 900 }]
}
