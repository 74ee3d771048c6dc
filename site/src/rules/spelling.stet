// Matches names, by leaving out the differences in how one is typed that don't make it another.
import unicode

const dot_above = '\u{307}'
const blank_braille = '\u{2800}'

pub fn is_same_name(a: Str, b: Str) -> Bool {
  claim if a == b { result }

  key(a) == key(b)
}

pub fn is_blank(name: Str) -> Bool { key(name) is none }

// Two names match if they have the same key. One with nothing visible has none.
pub fn key(name: Str) -> Text? {
  // Reading a saved shift calls this.
  claim never panics
  claim terminates

  // The board matches names every second, and most need only their capitals changed.
  folded = if is_plain(name) { name.lower_ascii() } else { fold(name) }
  if folded.is_empty() { none } else { folded }
}

fn fold(name: Str) -> Text {
  var visible = "", is_after_space = false
  for char in name.chars {
    if char.is_space() or char == blank_braille {
      if not is_after_space { visible.push(' ') }
      is_after_space = true
    } else if not is_invisible(char) {
      visible.push_char(char)
      is_after_space = false
    }
  }

  with_one_i(unicode.nfd(unicode.name_key(visible)))
}

// Whether it's ASCII, with just one space between its words and none around them.
fn is_plain(name: Str) -> Bool {
  for i, byte in name.bytes {
    is_one_space = byte == ' ' and 0 < i < name.size - 1 and name[i - 1] != ' '
    if byte is not '!'..='~' and not is_one_space { return false }
  }

  true
}

fn is_invisible(char: Char) -> Bool {
  if char is '!'..='~' { return false }
  unicode.is_default_ignorable(char) or unicode.category(char) is :control | :format
}

// Turkish pairs I with ı and İ with i, so all four are one letter. `text` is in lower case, with
// each accent apart from its letter, so İ has become an i and a dot.
fn with_one_i(text: Str) -> Text {
  var plain = "", is_on_i = false
  for char in text.chars {
    if unicode.mark_category(char) is none { is_on_i = char is 'i' | 'ı' }
    if char == 'ı' {
      plain.push('i')
    } else if not (is_on_i and char == dot_above) {
      plain.push_char(char)
    }
  }

  plain
}
