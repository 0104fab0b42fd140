// Registering objects, and setting the days that they need.
import calls
import time
import unicode
import server/backend { Tx, User }
import ../share/lab_time
import ./access
import ./journal
import ./model/ladder { Strength }
import ./model/object { Days, Label, Object, ObjectNumber, Plan, Step }
import ./model/soaking { Bath, Soaking }
import ./model/tank { Tank }
import ./model/weights { Tolerance }
import ./state { State }

// A strength whose days are blank isn't part of the plan.
pub data StepEntry { key strength: Strength, days: Days? }

// What a conservator fills in for an object.
pub data Entry {
  number: ObjectNumber,
  name: object.ObjectName,
  wood: object.Remark = "",
  site: object.Remark = "",
  notes: object.Notes = "",
  steps: List<StepEntry>,
  tolerance: Tolerance = 0.5,
}

// The strengths that a plan can have, which are those of all the tanks.
export query strengths(user: User, db: State) -> List<Strength> {
  var found = List<Strength>()
  for (_, tank) in access.tanks(db, user) {
    for strength in tank.ladder {
      if not found.has(strength) { found.push(strength) }
    }
  }

  found.sorted()
}

// An object that was soaking before it was registered can say `since` which day.
export mutation register(
  user: User,
  edit db: State,
  edit tx: Tx,
  entry: Entry,
  tank_id: Text?,
  since: time.Date?,
) -> Text {
  access.check_conservator(tx, "register an object")
  id = tx.new_id()
  (label, plan) = (read_label(db, user, id, entry), read_plan(entry))
  var soaking = Soaking { since: tx.now }
  if tank_id is some(chosen) {
    tank = access.tank(db, user, chosen)
    check_first_bath(plan, tank)
    soaking.bath = Bath { tank_id: chosen, strength: tank.strength }
    if since is some(day) { soaking.since = backdated(day, tank, tx.now) }
  } else if since is not none {
    fail calls.invalid("Choose the tank that it has been in since then.", field: "tank_id")
  }

  backdating = if since is some(day) { ", soaking since {day}" } else { "" }
  object = Object { label, plan, soaking }
  journal.write_about(edit db, edit tx, id, object, "Registered {label.number}{backdating}")
  db.objects.insert(id, object)
  id
}

fn read_label(db: State, user: User, id: Str, entry: Entry) -> Label {
  number = ObjectNumber.of(unicode.trim(entry.number))
    else fail calls.invalid("Enter a number.", field: "number")
  if access.object_numbered(db, user, number) is some((other_id, other)) and other_id != id {
    fail calls.invalid("That's already the number of “{other.label.name}”.", field: "number")
  }

  Label { number, name: entry.name, wood: entry.wood, site: entry.site, notes: entry.notes }
}

fn read_plan(entry: Entry) -> Plan {
  var steps = List<Step>()
  for typed in entry.steps.sorted_by(step => step.strength) {
    days = typed.days else continue
    if steps.last()?.strength == typed.strength {
      fail calls.invalid("The plan has {typed.strength}% twice.")
    }

    steps.push(Step { strength: typed.strength, days })
  }

  if steps.is_empty() {
    fail calls.invalid("Set its days for at least one strength.")
  }

  Plan { steps, tolerance: entry.tolerance }
}

fn check_first_bath(plan: Plan, tank: Tank) {
  first = plan.next_after(0) else panic("read_plan refuses an empty plan")
  if first != tank.strength {
    fail calls.invalid(
      "{tank.name} is at {tank.strength}%, but this plan begins at {first}%.",
      field: "tank_id",
    )
  }
}

// It can't have soaked at this strength for longer than the tank has been at it.
fn backdated(day: time.Date, tank: Tank, now: Moment) -> Moment {
  if day > lab_time.date(now) {
    fail calls.invalid("That day hasn't come yet.", field: "since")
  }

  if day < lab_time.date(tank.since) {
    fail calls.invalid(
      "{tank.name} has only been at {tank.strength}% since {lab_time.date(tank.since)}.",
      field: "since",
    )
  }

  max(lab_time.start_of(day), tank.since)
}
