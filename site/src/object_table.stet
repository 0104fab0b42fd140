// The rows and cells that the tables of objects share.
import fields
import ../../src/progress { ObjectSummary, ShownDays }
import ./object_parts { DaysMeter, StatusBadge, WeightStatus, wood_and_site, status_text }

// The table sorts, filters and searches by these fields.
pub data Row {
  number: Text,
  name: Text,
  wood: Text,
  site: Text,
  tank: Text,
  strength: Int?,
  days: ShownDays?,
  status: Text,
  object: ObjectSummary,
}

pub Row is fields.Fields

pub fn Row.new(object: ObjectSummary) -> Row {
  Row {
    number: object.number,
    name: object.name,
    wood: object.wood,
    site: object.site,
    tank: tank_text(object),
    strength: object.progress?.strength,
    days: object.progress?.days,
    status: status_text(object.status),
    object,
  }
}

pub fn out_of_text(tank_name: Str) -> Text { "Out of {tank_name}" }

fn tank_text(object: ObjectSummary) -> Text {
  if object.lifted_from_name is some(name) { return out_of_text(name) }
  object.tank?.name else ""
}

pub view ObjectCell(object: ObjectSummary, field: Str) {
  match (field, object.progress) {
    ("number", _) => <a class="row-link" href="/objects/{object.id}">{object.number}</a>
    ("name", _) => <span class="titled">
      {object.name}
      <small>{wood_and_site(object)}</small>
    </span>
    ("tank", _) => "{tank_text(object)}"
    ("holdup", _) => if object.holdup is some(holdup) {
      <span class="holdup">{holdup}</span>
    } else {
      <StatusBadge status={object.status}/>
    }
    ("status", _) => <StatusBadge status={object.status}/>
    ("strength", some(progress)) => "{progress.strength}%"
    ("days", some(progress)) => <DaysMeter
      days={progress.days}
      needed={progress.days_needed}
      is_complete={progress.has_days}
    />
    ("weight", _) => <WeightStatus object={object}/>
    else => ""
  }
}
