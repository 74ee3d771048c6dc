import random { Rng }
import ./nights { call, minutes, night, past_call, step }

test "a shift can't end during a call" {
  var shift = night([step(2, 5, :start(:call))])
  expect shift.end(600) fails Refusal.calls_in_progress
}

test "ending a shift ends its breaks and stops its clock" {
  var shift = night([step(2, 5, :start(:absent(:on_break)))])
  shift.end(600)
  expect shift.team[2].spells.map(spell => spell.period) == [minutes(5, 10)]
  expect shift.now(9999) == 600
}

test "a shift that's over takes only corrections, and only within its hours" {
  var shift = night([])
  shift.end(600)
  expect shift.enter(0, :start(:call), 600) fails Refusal.no_shift
  expect shift.enter(0, :correct(none, past_call(5, 11, :light)), 600) fails Refusal.outside_shift
  expect shift.enter(0, :correct(none, past_call(-1, 5, :light)), 600) fails Refusal.outside_shift
  shift.enter(0, :correct(none, past_call(0, 10, :light)), 600)
  expect shift.team[0].calls().size == 1
}

test "a clock that's put back doesn't take the shift back with it" {
  shift = night([call(0, 1, 10, :light)])
  expect shift.now(300) == 600 and shift.now(700) == 700
}

test "a tap is recorded at the shift's own time, if the clock is behind that" {
  var shift = night([call(0, 1, 10, :light)])
  shift.enter(0, :start(:absent(:on_break)), 300)
  shift.end(400)
  expect shift.team[0].spells.map(spell => spell.period) == [minutes(1, 10), minutes(10, 10)]
}

test "a saved shift is read back, unless it has someone doing two things at once" {
  shift = night([call(0, 1, 5, :heavy), step(0, 7, :start(:absent(:on_break)))])
  saved = json.encode(shift)
  expect json.try_decode<Shift>(saved) == shift
  expect json.try_decode<Shift>(saved.replace(`"since":420`, `"since":300`)) is not none
  expect json.try_decode<Shift>(saved.replace(`"since":420`, `"since":299`)) is none
}

test "a shift can't be made, or read back, with two of the same name" {
  expect Names.of(["Ann", "Bo", "Cy", "Ann K"]) is not none
  expect Names.of(["Ann", "Bo", "Cy", each("Ann", "bo", "CY")]) is none

  saved = json.encode(night([]))
  expect json.try_decode<Shift>(saved.replace(`"Di"`, `"Dee"`)) is not none
  expect json.try_decode<Shift>(saved.replace(`"Di"`, `"ANN"`)) is none
}

test is_same_name {
  "Ann", "ANN"   => true
  "Ann", "Anne"  => false
  "Ann", "Ann B" => false
}

// The ways to type each letter. No two of these rows are the same letter.
const letters: List<List<Text>> = [
  ["i", "I", "ı", "İ", "I\u{307}", "i\u{307}"],
  ["í", "Í", "i\u{301}", "ı\u{301}", "I\u{200d}\u{301}"],
  ["ị", "Ị", "İ\u{323}", "ı\u{323}"],
  ["z", "Z"],
  ["ż", "Ż", "z\u{307}"],
  ["σ", "Σ", "ς"],
]

const spaces: List<Text> = [" ", "\t", "\u{a0}", "\u{2003}", "\u{202f}", "\u{2800}", "\u{3000}"]

const invisibles: List<Text> = [
  "\u{1}", "\u{ad}", "\u{34f}", "\u{200b}", "\u{200e}", "\u{2060}", "\u{3164}", "\u{fe0f}",
  "\u{feff}", "\u{fff9}", "\u{e0041}",
]

fn pick(edit dice: Rng, choices: [Text]) -> Text { choices[dice.below(choices.size)] }

fn some_of(edit dice: Rng, choices: [Text]) -> Text {
  var text = ""
  for _ in 0..dice.below(3) { text += pick(edit dice, choices) }
  text
}

// Types a name, whose words are lists of rows in `letters`, in any way that reads the same.
fn type_out(edit dice: Rng, words: [List<Int>]) -> Text {
  var text = some_of(edit dice, spaces + invisibles)
  for i, word in words {
    if i > 0 { text += pick(edit dice, spaces) }
    text += some_of(edit dice, spaces + invisibles)
    for letter in word {
      text += pick(edit dice, letters[letter])
      text += some_of(edit dice, invisibles)
    }
  }

  text + some_of(edit dice, spaces + invisibles)
}

const plain_names: List<List<List<Int>>> = [
  [], [[0]], [[1]], [[2]], [[3]], [[4]], [[0, 0]], [[0], [0]], [[0, 4]], [[0, 3]], [[3, 5], [1]],
  [[3], [5, 1]], [[3], [5], [1]],
]

test "names match just if they have the same letters and words, however they're typed" (seed: u32) {
  var dice = random.new(seed)
  for a in plain_names {
    for b in plain_names {
      (first, second) = (type_out(edit dice, a), type_out(edit dice, b))
      expect (first, second, is_same_name(first, second)) == (first, second, a == b)
    }
  }
}

test "a name is empty just if it has nothing visible" (seed: u32) {
  var dice = random.new(seed)
  for words in plain_names {
    expect spelling.is_blank(type_out(edit dice, words)) == words.is_empty()
  }
}
