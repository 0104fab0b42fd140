// An object's weighings, newest first.
import icons { Icon }
import locale
import extra/data_table
import ../../src/records { WeighingLine }
import ./object_parts { change_text, grams_text }
import ./weighing_forms { StrikeDialog }

pub view WeighingsTable(object_id: Text, weighings: List<WeighingLine>) {
  var striking: WeighingLine? = none
  live columns = [
    data_table.column("day", "Date"),
    data_table.column("strength", "Strength"),
    data_table.column("grams", "Weight"),
    data_table.column("change", "Change"),
    data_table.column("author", "By", cell_class: "wrap"),
    data_table.actions_column("Corrections"),
  ]
  live table = data_table.table(weighings.reversed(), line => "{line.position}", @columns)

  <data_table.Table
    table={@table}
    label="Weighings"
    cards={false}
    empty="It hasn't been weighed yet."
  >
    view cell(line, field) {
      <WeighingCell line={line} field={field} on.strike={@striking = line}/>
    }
  </data_table.Table>
  if @table.page_count > 1 { <data_table.Footer table={@table}/> }
  if @striking is some(line) {
    <StrikeDialog object_id={object_id} line={line} on.close={@striking = none}/>
  }
}

view WeighingCell(line: WeighingLine, field: Str, on.strike) {
  match field {
    "day" => <span>
      {locale.date(line.day)}<span class="wide-only">", {locale.time(line.time_of_day)}"</span>
    </span>
    "strength" => "{line.strength}%"
    "grams" if line.strike is none => "{grams_text(line.grams)}"
    "grams" => <del>{grams_text(line.grams)}</del>
    "change" => if line.change is some(percent) { "{change_text(percent)}" }
    "actions" => if line.may_strike {
      <button
        class="ghost icon small"
        aria-label="Strike out {grams_text(line.grams)} on {locale.date(line.day)}"
        data-tip="Strike out"
        on.click={on.strike()}
      >
        <Icon name={icons.strikethrough}/>
      </button>
    }
    else => <span class="titled">
      {line.author}
      if line.strike is some(strike) { <small>{strike}</small> }
    </span>
  }
}
