// Comparing the names and numbers that people type.
import unicode

// Two names are the same if their keys are. A Japanese keyboard may type wide letters and digits,
// and gives ー for the hyphen key.
pub fn key_of(name: Str) -> Text {
  var key = ""
  for char in unicode.name_key(unicode.nfkc(name)).chars {
    key.push_char(if is_dash(char) { '-' } else { char })
  }

  key
}

// NFKC has already turned the wide and narrow forms into these, or into a hyphen.
fn is_dash(char: Char) -> Bool { char is '\u{2010}'..='\u{2015}' | '\u{2212}' | '\u{30FC}' }

expect key_of("Ｗ－１ ") == key_of("w-1") and key_of("W-1") != key_of("W-10")
