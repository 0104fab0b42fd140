// The strengths of wax that a tank goes through.
import unicode

// The percentage of wax in a bath.
pub type Strength = Int where 1 <= it <= 100, "Enter a strength from 1 to 100."

pub type Ladder = List<Strength>
  where not it.is_empty() and every i in 1..it.size { it[i - 1] < it[i] }

// Reads a list such as "20, 40, 60%", in any order. A Japanese keyboard types wide digits and
// commas, so those are read too.
pub fn parse(text: Str) -> Ladder? {
  var plain = unicode.nfkc(text)
  for separator in [",", "、", "%"] { plain = plain.replace(separator, " ") }

  var strengths = List<Strength>()
  for word in plain.words() { strengths.push(try Strength.of(try word.to_int())) }
  Ladder.of(strengths.sorted())
}

pub fn write(strengths: [Strength]) -> Text { strengths.map(strength => "{strength}").join(", ") }

expect parse("40%, 20 100") == some([20, 40, 100])
expect parse("２０、４０％") == some([20, 40])
expect parse(each("", "20, 20", "0, 20", "20, 101", "20, wax", "12.5")) is none
expect write([20, 40]) == "20, 40"
