fn spell(kind: counselor.SpellKind, from: Int, to: Int) -> Spell {
  Spell { kind, period: Period { from, to } }
}

fn after(entries: [(Int, Entry)]) -> Counselor {
  var maya = Counselor { name: "Maya" }
  for (time, entry) in entries { enter(edit maya, entry, time) }
  maya
}

test "answering a call ends a break" {
  maya = after([(10, :start(:absent(:on_break))), (50, :start(:call)), (90, :end_call(:light))])
  expect maya.spells == [spell(:absent(:on_break), 10, 50), spell(:call(:light), 50, 90)]
  expect maya.ongoing is none
}

test "coming back early from a break doesn't end recovery" {
  maya = after([
    (0, :start(:call)), (100, :end_call(:heavy)), (110, :start(:absent(:on_break))),
    (120, :come_back),
  ])
  expect not maya.is_available(699) and maya.is_available(700)
}

test "extra recovery is added to what's left" {
  maya = after([(0, :start(:call)), (100, :end_call(:heavy)), (400, :give_recovery)])
  expect maya.recovered_at(400) == 1300
}

test "an entry that doesn't fit what they're doing is refused" {
  expect after([(0, :end_call(:light))]) fails Refusal.not_on_call
  expect after([(0, :start(:absent(:away))), (1, :end_call(:light))]) fails Refusal.not_on_call
  expect after([(0, :start(:call)), (1, :come_back)]) fails Refusal.not_absent
  expect after([(0, :start(:call)), (1, :start(:call))]) fails Refusal.on_call
  expect after([(0, :start(:call)), (1, :give_recovery)]) fails Refusal.on_call
}

test "a correction can't overlap anything else, and changes nothing if it does" {
  var maya = after([(0, :start(:call)), (50, :end_call(:light)), (80, :start(:call))])
  before = maya
  wrong = spell(:call(:light), 0, 50)
  expect enter(edit maya, :correct(wrong, spell(:call(:light), 0, 81)), 99) fails Refusal.overlap
  expect enter(edit maya, :correct(none, spell(:call(:light), 49, 60)), 99) fails Refusal.overlap
  expect maya == before

  enter(edit maya, :correct(wrong, spell(:call(:steady), 5, 80)), 99)
  expect maya.spells == [spell(:call(:steady), 5, 80)]
  expect enter(edit maya, :correct(wrong, none), 99) fails Refusal.changed_meanwhile
}
