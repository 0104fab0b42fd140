// An object's weighings, newest first.
import locale
import extra/data_table
import ../../src/records { WeighingLine }
import ./object_parts { change_text, grams_text }

pub view WeighingsTable(weighings: List<WeighingLine>) {
  live columns = [
    data_table.column("day", "Date"),
    data_table.column("strength", "Strength"),
    data_table.column("grams", "Weight"),
    data_table.column("change", "Change"),
    data_table.column("author", "By", cell_class: "wrap"),
  ]
  live table = data_table.table(weighings.reversed(), line => "{line.position}", @columns)

  <data_table.Table table={@table} label="Weighings" empty="It hasn't been weighed yet.">
    view cell(line, field) { <WeighingCell line={line} field={field}/> }
  </data_table.Table>
  if @table.page_count > 1 { <data_table.Footer table={@table}/> }
}

view WeighingCell(line: WeighingLine, field: Str) {
  match field {
    "day" => "{locale.date(line.day)}, {locale.time(line.time_of_day)}"
    "strength" => "{line.strength}%"
    "grams" if line.strike is none => "{grams_text(line.grams)}"
    "grams" => <del>{grams_text(line.grams)}</del>
    "change" => if line.change is some(percent) { "{change_text(percent)}" }
    else => <span class="titled">
      {line.author}
      if line.strike is some(strike) { <small>{strike}</small> }
    </span>
  }
}
