// Reading a list of objects that was pasted from a spreadsheet. Quotes are ordinary characters.
import unicode
import ./object { Label, ObjectName, ObjectNumber, Remark }
import ./spelling

// `line` counts from 1, and counts blank lines too.
pub data Row { line: Int, cells: List<Text> }

// Leaves out blank lines, the spaces around each cell, and empty cells at a line's end.
pub fn rows(text: Str) -> List<Row> {
  var found = List<Row>()
  for i, line in text.replace("\r\n", "\n").replace("\r", "\n").lines() {
    cells = line.split('\t').list().map(cell => read_cell(cell))
    last = cells.find_last_where(cell => not cell.is_empty()) else continue
    found.push(Row { line: i + 1, cells: cells[..last + 1] })
  }

  found
}

fn read_cell(cell: Str) -> Text {
  if spelling.shows_nothing(cell) { "" } else { unicode.trim(cell) }
}

// Each row gives a label, or else a sentence that says all that's wrong with it.
pub data Reading { labels: List<Label> = [], faults: List<Text> = [] }

// `holder_of` gives the name of the object that already has a number, if there is one.
pub fn read(listed: [Row], holder_of: fn(Str) -> Text?) -> Reading {
  var reading = Reading {}, first_lines = Map<Text, Int>()
  for row in listed {
    var reasons = List<Text>()
    if ObjectNumber.of(row.cell(0)) is some(number) {
      if holder_of(number) is some(name) {
        reasons.push("{number} is already the number of “{name}”")
      }

      first: Int = first_lines.get_or_insert(spelling.key_of(number), row.line)
      if first != row.line {
        reasons.push("{number} is the same number as on line {first}")
      }
    }

    reasons += row.misfits()
    if reasons.is_empty() {
      reading.labels.push(row.label() else panic("misfits has tested each cell"))
    } else {
      reading.faults.push("Line {row.line}: {reasons.join("; ")}.")
    }
  }

  reading
}

fn Row.cell(self, position: Int) -> Text { @cells.get(position) else "" }

fn Row.label(self) -> Label? {
  Label {
    number: try ObjectNumber.of(@cell(0)),
    name: try ObjectName.of(@cell(1)),
    wood: try Remark.of(@cell(2)),
    site: try Remark.of(@cell(3)),
  }
}

fn Row.misfits(self) -> List<Text> {
  var found = List<Text>()
  if ObjectNumber.of(@cell(0)) is none { found.push(misfit("number", @cell(0), 30)) }
  if ObjectName.of(@cell(1)) is none { found.push(misfit("name", @cell(1), 80)) }
  if Remark.of(@cell(2)) is none { found.push(misfit("wood", @cell(2), 80)) }
  if Remark.of(@cell(3)) is none { found.push(misfit("site", @cell(3), 80)) }
  if @cells.size > 4 {
    found.push("it has too many cells ({@cells.size}, and the most is 4)")
  }

  found
}

fn misfit(column: Str, cell: Str, limit: Int) -> Text {
  if cell.is_empty() { "it has no {column}" } else { "its {column} is over {limit} characters" }
}
