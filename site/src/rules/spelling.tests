import random { Rng }

test is_same_name {
  "Ann", "ANN"   => true
  "Ann", "Anne"  => false
  "Ann", "Ann B" => false
}

// The ways to type each letter. No two of these rows are the same letter.
const letters: List<List<Text>> = [
  ["i", "I", "ı", "İ", "I\u{307}", "i\u{307}"],
  ["í", "Í", "i\u{301}", "ı\u{301}", "I\u{200d}\u{301}"],
  ["ị", "Ị", "İ\u{323}", "ı\u{323}"],
  ["z", "Z"],
  ["ż", "Ż", "z\u{307}"],
  ["σ", "Σ", "ς"],
]

const spaces: List<Text> = [" ", "\t", "\u{a0}", "\u{2003}", "\u{202f}", "\u{2800}", "\u{3000}"]

const invisibles: List<Text> = [
  "\u{1}", "\u{ad}", "\u{34f}", "\u{200b}", "\u{200e}", "\u{2060}", "\u{3164}", "\u{fe0f}",
  "\u{feff}", "\u{fff9}", "\u{e0041}",
]

fn pick(edit dice: Rng, choices: [Text]) -> Text { choices[dice.below(choices.size)] }

fn some_of(edit dice: Rng, choices: [Text]) -> Text {
  var text = ""
  for _ in 0..dice.below(3) { text += pick(edit dice, choices) }
  text
}

// Types a name, whose words are lists of rows in `letters`, in any way that reads the same.
fn type_out(edit dice: Rng, words: [List<Int>]) -> Text {
  var text = some_of(edit dice, spaces + invisibles)
  for i, word in words {
    if i > 0 { text += pick(edit dice, spaces) }
    text += some_of(edit dice, spaces + invisibles)
    for letter in word {
      text += pick(edit dice, letters[letter])
      text += some_of(edit dice, invisibles)
    }
  }

  text + some_of(edit dice, spaces + invisibles)
}

const plain_names: List<List<List<Int>>> = [
  [], [[0]], [[1]], [[2]], [[3]], [[4]], [[0, 0]], [[0], [0]], [[0, 4]], [[0, 3]], [[3, 5], [1]],
  [[3], [5, 1]], [[3], [5], [1]],
]

test "names match just if they have the same letters and words, however they're typed" (seed: u32) {
  var dice = random.new(seed)
  for a in plain_names {
    for b in plain_names {
      (first, second) = (type_out(edit dice, a), type_out(edit dice, b))
      expect (first, second, is_same_name(first, second)) == (first, second, a == b)
    }
  }
}

test "a name is empty just if it has nothing visible" (seed: u32) {
  var dice = random.new(seed)
  for words in plain_names {
    expect is_blank(type_out(edit dice, words)) == words.is_empty()
  }
}
