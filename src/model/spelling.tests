// A name is built from these, each of which can be typed in several ways.
type Symbol = letter | digit | dash | kanji_one | underscore

fn ways_to_type(symbol: Symbol) -> List<Str> {
  match symbol {
    :letter => ["W", "w", "Ｗ", "ｗ"]
    :digit => ["1", "１"]
    :dash => [
      "-", "\u{2010}", "\u{2011}", "\u{2012}", "\u{2013}", "\u{2014}", "\u{2015}", "\u{2212}",
      "\u{30FC}", "\u{FF0D}", "\u{FF70}",
    ]
    // These only look like a dash.
    :kanji_one => ["一"]
    :underscore => ["_", "＿"]
  }
}

// The number beside each symbol picks a way to type it.
fn typed(name: [(Symbol, u8)]) -> Text {
  name
    .map(((symbol, choice)) => {
      ways = ways_to_type(symbol)
      Text(ways[Int(choice) % ways.size])
    })
    .join("")
}

test "a name is the same however each symbol is typed" (name: List<(Symbol, u8)>) {
  expect key_of(typed(name)) == key_of(typed(name.map(((symbol, _)) => (symbol, u8(0)))))
}

test "names with different symbols are never the same" (
  one: List<(Symbol, u8)>,
  other: List<(Symbol, u8)>,
) {
  if one.map(it => it.0) != other.map(it => it.0) {
    expect key_of(typed(one)) != key_of(typed(other))
  }
}

test "every kind of dash is the same as a hyphen" {
  expect key_of("W{each(ways_to_type(:dash))}1") == key_of("W-1")
}

test "no character that doesn't show makes a difference, wherever it is" {
  ranges = unicode.property_ranges(each("Default_Ignorable_Code_Point", "Cc")) else never
  for range in ranges.chunks(2) {
    for code in range[0]..=range[1] {
      it = Char(code)
      if it is '\t' | '\n' | '\r' { continue }  // A browser draws these as spaces.
      expect key_of("{it} W{it}-{it}1 {it} か{it}\u{3099} {it}") == key_of("W-1 が")
    }
  }
}

pub table Gap    | text: Str  | is_space: Bool {
  space          | " "        | true
  wide_space     | "\u{3000}" | true
  no_break_space | "\u{A0}"   | true
  tab            | "\t"       | true
  braille        | "\u{2800}" | true
  zero_width     | "\u{200B}" | false
  soft_hyphen    | "\u{AD}"   | false
  null           | "\u{0}"    | false
}

test "what's between two words counts as one space if any of it is a space, and else as none" (
  before: List<Gap>,
  between: List<Gap>,
  after: List<Gap>,
) {
  [start, middle, end] =
    [before, between, after].map(gaps => gaps.map(it => it.text).join("")) else never
  has_space = between.any(it => it.is_space)
  key = key_of("{start}K{middle}5{end}")
  expect (key == key_of("K 5")) == has_space and (key == key_of("K5")) == not has_space
}

// Those whose decomposition in Unicode is <circle>, <super> or <sub>, and then digits.
const marked_digits = "⓪①②③④⑤⑥⑦⑧⑨⑩⑪⑫⑬⑭⑮⑯⑰⑱⑲⑳㉑㉒㉓㉔㉕㉖㉗㉘㉙㉚㉛㉜㉝㉞㉟㊱㊲㊳㊴㊵㊶㊷㊸㊹㊺㊻㊼㊽㊾㊿⁰¹²³⁴⁵⁶⁷⁸⁹₀₁₂₃₄₅₆₇₈₉"

test "each way to mark a digit makes a number of its own" {
  var endings = List.filled_by(51, i => Text("{i}"))
  for digit in marked_digits.chars { endings.push("{digit}") }
  expect Set.of(endings.map(it => key_of("R-1{it}"))).size == endings.size
}

test "every other character is the same as its ordinary form, in either case" {
  set_time_limit(2m)
  for code in 0..0x30000 {
    char = Char.of(code) else continue
    plain = unicode.name_key(unicode.nfkc("R{char}1"))
    if plain != "r{char}1" {
      expect (key_of("R{char}1") == key_of(plain)) == not marked_digits.contains("{char}")
    }
  }
}
