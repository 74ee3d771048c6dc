// Which differences in how a name is typed don't make it another name.
import unicode

const dot_above = '\u{307}'
const blank_braille = '\u{2800}'

// Two names match if they have the same key.
pub fn key(name: Str) -> Text {
  // The board matches names every second, and most are one word of plain ASCII.
  if name.bytes.all(byte => byte is '!'..='~') { return name.lower_ascii() }

  var visible = ""
  for char in name.chars {
    if char.is_space() or char == blank_braille {
      visible.push(' ')
    } else if not is_invisible(char) {
      visible.push_char(char)
    }
  }

  with_one_i(unicode.nfd(unicode.name_key(unicode.words(visible).join(" "))))
}

pub fn is_blank(name: Str) -> Bool { key(name).is_empty() }

fn is_invisible(char: Char) -> Bool {
  unicode.is_default_ignorable(char) or unicode.category(char) is :control | :format
}

// Turkish pairs I with ı and İ with i, so all four are one letter. `text` is in lower case, with
// each accent apart from its letter, so İ has become an i and a dot.
fn with_one_i(text: Str) -> Text {
  var plain = "", is_on_i = false
  for char in text.chars {
    if unicode.mark_category(char) is none { is_on_i = char is 'i' | 'ı' }
    if char == 'ı' {
      plain.push('i')
    } else if not (is_on_i and char == dot_above) {
      plain.push_char(char)
    }
  }

  plain
}
