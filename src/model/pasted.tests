import ./spelling

// The lab already has W-1, which is a hoe.
fn reading_of(text: Str) -> Reading {
  read(rows(text), number => if spelling.key_of(number) == "w-1" { "Hoe" } else { none })
}

test "spaces, blank lines and empty cells at the end are ignored, and quotes are kept" {
  end = each("\r\n", "\n", "\r")
  lines = [
    "\u{FEFF}W-2\tHoe\tOak\tKawabe",
    "",
    " \u{A0}W-3　\t鍬",
    " \t\t",
    "W-4\t\"Comb\t\tKawabe\"\t\t ",
  ]
  expect reading_of(lines.join(end) + end) == Reading {
    labels: [
      Label { number: "W-2", name: "Hoe", wood: "Oak", site: "Kawabe" },
      Label { number: "W-3", name: "鍬" },
      Label { number: "W-4", name: "\"Comb", site: "Kawabe\"" },
    ],
  }
}

test "every faulty line is reported, with its number as pasted" {
  text =
    "W-5\tHoe\nｗー１\tBowl\n\nW-6\nw−5\tComb\nW-7\tPeg\tOak\tKawabe\tx\n\tPeg\nW-6\t\tOak\t\t\tx"
  expect reading_of(text).faults == [
    "Line 2: ｗー１ is already the number of “Hoe”.",
    "Line 4: it has no name.",
    "Line 5: w−5 is the same number as on line 1.",
    "Line 6: it has too many cells (5, and the most is 4).",
    "Line 7: it has no number.",
    "Line 8: W-6 is the same number as on line 4; it has no name; it has too many cells (6, and the most is 4).",
  ]
}

test "a cell in which nothing shows is empty, and such a line is blank" {
  expect reading_of("\u{200B}\nW-2\t\u{200B}\nW-3\tHoe\t\u{AD} \u{200E}\t\t\u{0}") == Reading {
    labels: [Label { number: "W-3", name: "Hoe" }],
    faults: ["Line 2: it has no name."],
  }
}

test "a cell may have as many characters as the form allows, and no more" {
  (position, column, limit) =
    each((0, "number", 30), (1, "name", 80), (2, "wood", 80), (3, "site", 80))
  var cells: List<Text> = ["W-2", "Hoe", "Oak", "Kawabe"]
  cells[position] = " {"鍬".repeat(limit)} "
  expect reading_of(cells.join("\t")).faults.is_empty()
  cells[position] = "鍬".repeat(limit + 1)
  expect reading_of(cells.join("\t")).faults == ["Line 1: its {column} is over {limit} characters."]
}

table Piece | text: Str {
  tab       | "\t"
  line_end  | "\r\n"
  space     | "\u{3000}"
  quote     | "\""
  letter    | "W"
  wide      | "ｗ"
  one       | "-1"
  two       | "ー2"
}

test "each line is read or reported, and no two that are read share a number" (
  pieces: List<Piece>,
) {
  text = pieces.map(piece => piece.text).join("")
  Reading { labels, faults } = reading_of(text)
  expect labels.size + faults.size == text.lines().count(line => not unicode.trim(line).is_empty())
  keys = Set.of(labels.map(label => spelling.key_of(label.number)))
  expect keys.size == labels.size and not keys.has("w-1")
}

test "a list is read the same if its empty cells have things in them that don't show" (
  pieces: List<Piece>,
  gaps: List<spelling.Gap>,
) {
  text = pieces.map(piece => piece.text).join("")
  litter = gaps.filter(gap => gap is not :tab).map(gap => gap.text).join("")
  expect reading_of("{litter}\n{text.replace("\t", "\t{litter}\t")}")
    == reading_of("\n{text.replace("\t", "\t\t")}")
}
