// Comparing the names and numbers that people type.
import unicode

// Two names are the same if their keys are. A Japanese keyboard may type wide letters and digits,
// and gives ー for the hyphen key.
pub fn key_of(name: Str) -> Text {
  var key = ""
  for char in unicode.name_key(ordinary_forms(what_shows(name))).chars {
    if not char.is_space() {
      key.push_char(if is_dash(char) { '-' } else { char })
    } else if not key.ends_with(" ") {
      key.add(" ")
    }
  }

  key
}

pub fn shows_nothing(text: Str) -> Bool { what_shows(text).is_blank() }

// Text that's copied from a web page or a spreadsheet may have characters that nobody can see.
fn what_shows(text: Str) -> Text {
  var shown = ""
  for char in text.chars {
    if not is_unseen(char) {
      shown.push_char(if char == blank_braille { ' ' } else { char })
    }
  }

  shown
}

// This looks just like a space, though Unicode calls it a symbol.
const blank_braille = '\u{2800}'

// A tab or a line break is a control character, but a browser draws it as a space.
fn is_unseen(char: Char) -> Bool {
  unicode.is_default_ignorable(char)
    or (unicode.category(char) is :control | :format and char is not '\t' | '\n' | '\r')
}

// NFKC would make a plain digit of the ① in W-1①, which is a fragment of W-1 and not W-11.
fn ordinary_forms(text: Str) -> Text {
  var done = "", waiting = ""
  for char in text.chars {
    if is_marked_digit(char) {
      done.add("{unicode.nfkc(waiting)}{char}")
      waiting.clear()
    } else {
      waiting.push_char(char)
    }
  }

  done + unicode.nfkc(waiting)
}

// Circled, raised or lowered.
fn is_marked_digit(char: Char) -> Bool {
  char is '⓪' | '①'..='⑳' | '㉑'..='㉟' | '㊱'..='㊿' | '⁰' | '¹' | '²' | '³' | '⁴'..='⁹'
    | '₀'..='₉'
}

// NFKC has already turned the wide and narrow forms into these, or into a hyphen.
fn is_dash(char: Char) -> Bool { char is '\u{2010}'..='\u{2015}' | '\u{2212}' | '\u{30FC}' }

expect key_of("Ｗ－１ ") == key_of("w-1") and key_of("W-1") != key_of("W-10")
