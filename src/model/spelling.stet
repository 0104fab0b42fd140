// Comparing the names and numbers that people type.
import unicode

// Two names are the same if their keys are. A Japanese keyboard may type wide letters and digits.
pub fn key_of(name: Str) -> Text { unicode.name_key(unicode.nfkc(name)) }

expect key_of("Ｗ－１ ") == key_of("w-1") and key_of("W-1") != key_of("W-10")
