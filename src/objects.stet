// Registering objects, and setting the days that they need.
import calls { Edit, Seen }
import time
import unicode
import server/backend { Tx, User }
import ../share/lab_time
import ./access
import ./backdating
import ./journal
import ./model/ladder { Strength }
import ./model/object { Days, Label, Object, ObjectNumber, Plan, Step }
import ./model/soaking { Bath, Soaking }
import ./model/tank { Tank }
import ./model/weights { Tolerance }
import ./moves { Whereabouts }
import ./rules
import ./state { State }

// A strength whose days are blank isn't part of the plan.
pub data StepEntry { key strength: Strength, days: Days? }

// What a conservator fills in for an object.
pub data Entry {
  number: ObjectNumber,
  name: object.ObjectName,
  wood: object.Remark = "",
  site: object.Remark = "",
  notes: object.Notes = "",
  steps: List<StepEntry>,
  tolerance: Tolerance = 0.5,
}

// The strengths that a plan can have, which are those of all the tanks.
export query strengths(user: User, db: State) -> List<Strength> { all_strengths(db, user, []) }

pub fn all_strengths(db: State, user: User, planned: [Strength]) -> List<Strength> {
  var found: List<Strength> = copy planned
  for (_, tank) in access.tanks(db, user) {
    for strength in tank.ladder {
      if not found.has(strength) { found.push(strength) }
    }
  }

  found.sorted()
}

export query entry_of(user: User, db: State, id: Text) -> Entry {
  to_entry(db, user, access.object(db, user, id))
}

fn to_entry(db: State, user: User, object: Object) -> Entry {
  Label { number, name, wood, site, notes } = object.label
  steps = all_strengths(db, user, object.plan.steps.map(step => step.strength))
    .map(strength => StepEntry { strength, days: object.plan.days_at(strength) })
  Entry { number, name, wood, site, notes, steps, tolerance: object.plan.tolerance }
}

// An object that was soaking before it was registered can say `since` which day.
export mutation register(
  user: User,
  edit db: State,
  edit tx: Tx,
  entry: Entry,
  tank_id: Text?,
  since: time.Date?,
) -> Text {
  access.check_conservator(tx, "register an object")
  id = tx.new_id()
  (label, plan) = (read_label(db, user, id, entry), read_plan(entry.steps, entry.tolerance))
  object = Object { label, plan, soaking: first_soaking(db, user, plan, tank_id, since, tx.now) }
  journal.write_about(edit db, edit tx, id, object, registration_line(label.number, since))
  db.objects.insert(id, object)
  id
}

// Where a new object starts, and from when, whether it's alone or in a list.
pub fn first_soaking(
  db: State,
  user: User,
  plan: Plan,
  tank_id: Text?,
  since: time.Date?,
  now: Moment,
) -> Soaking {
  claim if succeeds {
    is_fresh_start(db, plan, result, now) and result.bath?.tank_id == tank_id
  }

  var soaking = Soaking { since: now }
  if tank_id is some(chosen) {
    tank = access.tank(db, user, chosen)
    check_first_bath(plan, tank)
    soaking.bath = Bath { tank_id: chosen, strength: tank.strength }
    start = if since is some(day) { backdated(day, tank, now) } else { now }

    // It can't have soaked at this strength for longer than the tank has been at it.
    soaking.since = max(start, tank.since)
  } else if since is not none {
    fail calls.invalid("Choose the tank that it has been in since then.", field: "tank_id")
  }

  soaking
}

// It has no past, and if it's in a tank, it's at that tank's strength, which is the first in its
// plan. It's credited from no earlier than the tank came to that, and isn't backdated before 2000.
pub spec fn is_fresh_start(db: State, plan: Plan, soaking: Soaking, now: Moment) -> Bool {
  if not soaking.past.is_empty() { return false }
  bath = soaking.bath else return soaking.since == now
  db.tanks.row(bath.tank_id) is some(tank)
    and tank.strength == bath.strength
    and plan.has(bath.strength)
    and plan.steps.all(step => bath.strength <= step.strength)
    and tank.since <= soaking.since <= max(now, tank.since)
    and min(now, rules.start_of_2000) <= soaking.since
}

pub fn registration_line(what: Str, since: time.Date?) -> Text {
  if since is some(day) { "Registered {what}, soaking since {day}" } else { "Registered {what}" }
}

export mutation update(
  user: User,
  edit db: State,
  edit tx: Tx,
  id: Text,
  change: Edit<Entry>,
) -> Entry {
  access.check_conservator(tx, "change an object")
  var object = access.object(db, user, id)
  entry = change.over(to_entry(db, user, object))
  (label, plan) = (read_label(db, user, id, entry), read_plan(entry.steps, entry.tolerance))
  if amend(edit object, label, plan) is some(line) {
    journal.write_about(edit db, edit tx, id, object, line)
    db.objects.put(id, object)
  }

  to_entry(db, user, object)
}

// Changes an object, whether it's alone or in a batch. Returns the line for its journal, or none if
// it's as it was.
pub fn amend(edit object: Object, label: Label, plan: Plan) -> Text? {
  spec was = old object
  claim succeeds == (was.soaking.strength() is none or plan.has(was.soaking.strength() else 0))
  claim if succeeds { identical(object, Object { ..was, label, plan }) }

  if object.soaking.strength() is some(strength) and not plan.has(strength) {
    fail calls.invalid("It's at {strength}% now, so set its days at {strength}%.")
  }

  amended = Object { ..object, label, plan }
  differences = describe_changes(object, amended)
  object = amended
  if differences.is_empty() { return none }
  "Changed {label.number}: {differences.join("; ")}"
}

// Shortening a plan can make a tank ready, so the journal says just what was changed.
pub fn describe_changes(was: Object, now: Object) -> List<Text> {
  var changes = List<Text>()
  for strength in 1..=100 {
    (before, after) = (days_text(was.plan, strength), days_text(now.plan, strength))
    if before != after { changes.push("days at {strength}% from {before} to {after}") }
  }

  if was.plan.tolerance != now.plan.tolerance {
    changes.push("steady within {now.plan.tolerance}%, not {was.plan.tolerance}%")
  }

  if was.label.number != now.label.number { changes.push("its number, from {was.label.number}") }
  if was.label != Label { ..now.label, number: was.label.number } {
    changes.push("its description")
  }

  changes
}

fn days_text(plan: Plan, strength: Int) -> Text {
  if plan.days_at(strength) is some(days) { "{days}" } else { "none" }
}

// This is for an object that was registered by mistake.
export mutation delete(user: User, edit db: State, edit tx: Tx, seen: Seen<Whereabouts>) {
  access.check_conservator(tx, "delete an object")
  id = seen.value.object_id
  object = access.object(db, user, id)
  seen.check_unchanged(moves.whereabouts(id, object))
  if not object.weighings.is_empty() {
    fail calls.invalid("{object.label.number} has been weighed, so its record has to be kept.")
  }

  journal.write_about(edit db, edit tx, id, object, "Deleted {object.label.number}")
  db.objects.remove(id)
}

fn read_label(db: State, user: User, id: Str, entry: Entry) -> Label {
  number = ObjectNumber.of(unicode.trim(entry.number))
    else fail calls.invalid("Enter a number.", field: "number")

  // An object may keep the number that it has, even if it was saved with a twin.
  holders = access.objects_numbered(db, user, number)
  is_kept = holders.any(((holder_id, holder)) => holder_id == id and holder.label.number == number)
  if not is_kept and holders.first_where(((holder_id, _)) => holder_id != id) is some((_, other)) {
    fail calls.invalid("That's already the number of “{other.label.name}”.", field: "number")
  }

  Label { number, name: entry.name, wood: entry.wood, site: entry.site, notes: entry.notes }
}

pub fn read_plan(entries: [StepEntry], tolerance: Tolerance) -> Plan {
  var steps = List<Step>()
  for typed in entries.sorted_by(step => step.strength) {
    days = typed.days else continue
    if steps.last()?.strength == typed.strength {
      fail calls.invalid("The plan has {typed.strength}% twice.")
    }

    steps.push(Step { strength: typed.strength, days })
  }

  check_not_empty(steps)
  Plan { steps, tolerance }
}

pub fn check_not_empty(steps: [Step]) {
  if steps.is_empty() {
    fail calls.invalid("Set its days for at least one strength.")
  }
}

fn check_first_bath(plan: Plan, tank: Tank) {
  first = plan.next_after(0) else panic("read_plan refuses an empty plan")
  if first != tank.strength {
    fail calls.invalid(
      "{tank.name} is at {tank.strength}%, but this plan begins at {first}%.",
      field: "tank_id",
    )
  }
}

fn backdated(day: time.Date, tank: Tank, now: Moment) -> Moment {
  claim if succeeds { rules.start_of_2000 <= result <= now }

  start = backdating.start_of(day, now)
  if day < lab_time.date(tank.since) {
    fail calls.invalid(
      "{tank.name} has only been at {tank.strength}% since {lab_time.date(tank.since)}.",
      field: "since",
    )
  }

  start
}
