// Moving, lifting out, putting back, finishing or replanning many objects at once.
import calls { Seen }
import extra/text_order
import server/backend { Now, Tx, User }
import ./access
import ./batch_wording
import ./journal
import ./model/ladder { Strength }
import ./model/object { Object, Plan }
import ./model/revision { Revision }
import ./model/soaking { Bath }
import ./model/tank { Tank }
import ./moves
import ./objects
import ./state { State }

const most_objects = 500

pub fn check_size(count: Int, field: Str? = none) {
  if not (1 <= count <= most_objects) {
    fail calls.invalid(
      "A batch has to have 1 to {most_objects} objects, and this has {count}.",
      field: field,
    )
  }
}

// What a conservator asks to have done.
pub type Action = move(tank_id: Text) | lift_out | put_back | finish | set_days(Revision)

// What they agree to, once they have seen its question. `chosen` is by id.
pub data Batch { terms: Terms, chosen: Map<Text, Shown> }

// An action, with whatever else it alone depends on, as that was shown. The Maps are by object id.
// The revision is Frozen so that each object's Outcome shares it, and doesn't copy it.
pub type Terms =
  | move(to: Target)
  | lift_out
  | put_back(lifted_from: Map<Text, Target>)
  | finish
  | set_days(revision: Frozen<Revision>, plans: Map<Text, Plan>)

// An object as it was when the question was shown. `number` names it if it has been deleted.
// `past_stay_count` tells if it has been away and come back since, which `moves.Whereabouts`
// doesn't.
pub data Shown { number: Text, bath: Bath?, past_stay_count: Int }

// A tank that objects are to go into. `since` tells this bath from a later one of the same
// strength, which the plain Bath in a `moves.Move` or a `moves.Return` doesn't.
pub data Target { bath: Bath, since: Moment }

fn Target.new(tank_id: Str, tank: Tank) -> Target {
  Target { bath: Bath { tank_id, strength: tank.strength }, since: tank.since }
}

// An object that stops a batch.
pub data Stop { key id: Text, number: Text, reason: Text }

// An object that could go through. `fate` says what would happen to it.
pub data Listed { key id: Text, number: Text, name: Text, fate: Text }

// `detail` says what the batch would do. Each chosen object is in `stops` if it would stop the
// batch now, and otherwise in `objects`.
pub data Question {
  action: Action,
  batch: Batch,
  detail: Text,
  objects: List<Listed>,
  stops: List<Stop>,
}

// The strengths that Set days offers. A plan may have one that no tank has any longer.
export query strengths(user: User, db: State, ids: Set<Text>) -> List<Strength> {
  access.check_may_batch(user.role)
  var planned = Set<Strength>()
  for id in ids {
    object = access.find_object(db, user, id) else continue
    for step in object.plan.steps { planned.add(step.strength) }
  }

  objects.all_strengths(db, user, planned.into_list())
}

// An object that has been deleted since it was ticked is left out.
export query ask(user: User, db: State, now: Now, action: Action, ids: Set<Text>) -> Question {
  access.check_may_batch(user.role)
  var rows = List<(Text, Object)>()
  for id in ids {
    if access.find_object(db, user, id) is some(object) { rows.push((id, object)) }
  }

  check_size(rows.size)
  text_order.sort_by(edit rows, ((_, object)) => object.label.number)
  chosen = Map.of(rows, ((id, object)) => (id, shown(object)))
  batch = Batch { terms: terms_of(db, user, action, rows), chosen }
  Trial { changes, stops } = try_out(db, user, batch, now)
  listed = rows.filter_map(((id, object)) => {
    change = try changes.get(id)
    fate = batch_wording.fate_text(db, user, object, change.object, change.outcome)
    Listed { id, number: object.label.number, name: object.label.name, fate }
  })

  detail = batch_wording.detail_text(db, user, action)
  Question { action, batch, detail, objects: listed, stops }
}

fn shown(object: Object) -> Shown {
  Shown {
    number: object.label.number,
    bath: object.soaking.bath,
    past_stay_count: object.soaking.past.size,
  }
}

fn terms_of(db: State, user: User, action: Action, rows: [(Text, Object)]) -> Terms {
  match action {
    :move(tank_id) => :move(target_of(db, user, tank_id))
    :lift_out => :lift_out
    :put_back => {
      var lifted_from = Map<Text, Target>()
      for (id, object) in rows {
        tank_id = object.lifted_from_id() else continue
        lifted_from[id] = target_of(db, user, tank_id)
      }

      :put_back(lifted_from)
    }
    :finish => :finish
    :set_days(revision) => {
      check_clear(revision)
      :set_days(Frozen.of(revision), Map.of(rows, ((id, object)) => (id, object.plan)))
    }
  }
}

fn target_of(db: State, user: User, tank_id: Str) -> Target {
  Target(tank_id, access.tank(db, user, tank_id))
}

fn check_clear(revision: Revision) {
  if revision.unclear_strength() is some(strength) {
    fail calls.invalid("Choose one thing for {strength}%: give it days, or take it out.")
  }
}

// Returns the objects that stop the batch, and changes nothing if there are any. They aren't a
// failure, since the page needs their ids to untick them.
export mutation confirm(user: User, edit db: State, edit tx: Tx, seen: Seen<Batch>) -> List<Stop> {
  spec asked = seen.value
  claim succeeds
    == (access.is_conservator(tx.role)
      and 1 <= asked.chosen.size <= 500
      and (asked.terms is not :set_days(revision, _) or revision.unclear_strength() is none)
      and (asked.terms is not :move(to) or is_as_shown(old db, to.bath.tank_id, to)))

  // It names just the objects that stop it.
  claim if succeeds { names_stops(old db, asked, result, tx.now) }

  // It's all or nothing, at one moment, and changes no tank and no object that wasn't chosen.
  claim if succeeds and not result.is_empty() { identical(db, old db) }
  claim if succeeds and result.is_empty() {
    identical(db.tanks, (old db).tanks) and every id: Text {
      if asked.chosen.has(id) {
        db.objects.row(id) is some(object) and is_done(old db, id, object, asked.terms, tx.now)
      } else {
        identical(db.objects.row(id), (old db).objects.row(id))
      }
    }
  }

  access.check_may_batch(tx.role)
  batch = seen.value
  check_size(batch.chosen.size)
  if batch.terms is :set_days(revision, _) { check_clear(revision) }
  if batch.terms is :move(to) {
    seen.check_unchanged(
      Batch { ..batch, terms: :move(target_of(db, user, to.bath.tank_id)) },
      message: "That tank has been refilled or advanced since you were asked, so nothing was moved.",
    )
  }

  Trial { changes, stops } = try_out(db, user, batch, tx.now)
  if not stops.is_empty() { return stops }

  write_journal(edit db, edit tx, changes)
  save(edit db, changes)
  []
}

fn save(edit db: State, changes: Map<Text, Change>) {
  claim identical(db, State { ..old db, objects: db.objects })
  claim every id: Text {
    identical(
      db.objects.row(id),
      if changes.has(id) { changes.get(id)?.object } else { (old db).objects.row(id) },
    )
  }

  for id, change in changes {
    invariant every other: Text {
      if changes.has(other) and not _rest.has(other) {
        identical(db.objects.row(other), changes.get(other)?.object)
      } else {
        identical(db.objects.row(other), (old db).objects.row(other))
      }
    }

    db.objects.put(id, change.object)
  }
}

// What was done to an object. A Tank here is the one that it went into.
pub type Outcome =
  | moved(Tank)
  | lifted_out
  | put_back(Tank)
  | finished
  | replanned(Frozen<Revision>)

data Change {
  object: Object,  // as the batch would leave it
  outcome: Outcome,
  line: Text?,          // for its own journal, unless it's as it was
  tank_ids: Set<Text>,  // the tanks that it's in before and after
}

// Each chosen object is in one of these. `changes` is by id.
data Trial { changes: Map<Text, Change> = Map(), stops: List<Stop> = [] }

fn try_out(db: State, user: User, batch: Batch, now: Moment) -> Trial {
  claim names_stops(db, batch, result.stops, now)
  claim if result.stops.is_empty() {
    every id, _ in batch.chosen { result.changes.has(id) }
  }

  claim every id, change in result.changes {
    batch.chosen.has(id) and is_done(db, id, change.object, batch.terms, now)
  }

  var trial = Trial {}
  for id, seen in batch.chosen {
    invariant every stop in trial.stops {
      batch.chosen.get(stop.id) is some(was) and not may_join(db, stop.id, was, batch.terms, now)
    }

    invariant every other, was in batch.chosen {
      _rest.has(other)
        or if may_join(db, other, was, batch.terms, now) {
          trial.changes.has(other)
        } else {
          trial.stops.any(stop => stop.id == other)
        }
    }

    invariant every other, change in trial.changes {
      batch.chosen.has(other) and is_done(db, other, change.object, batch.terms, now)
    }

    change = change_of(db, user, id, seen, batch.terms, now) catch e {
      trial.stops.push(Stop { id, number: seen.number, reason: e.message })
      continue
    }

    trial.changes[id] = change
  }

  trial
}

// Fails with the reason if the object stops the batch.
fn change_of(db: State, user: User, id: Str, seen: Shown, terms: Terms, now: Moment) -> Change {
  claim succeeds == may_join(db, id, seen, terms, now)
  claim if succeeds { is_done(db, id, result.object, terms, now) }

  var object = access.find_object(db, user, id) else fail calls.invalid("It has been deleted.")

  // Put back has its own reason for a finished object.
  if object.is_finished and terms is not :put_back(_) {
    fail calls.invalid("Its treatment is finished. It can only be changed from its own screen.")
  }

  if object.soaking.bath != seen.bath or object.soaking.past.size != seen.past_stay_count {
    fail calls.invalid("It has changed tank or strength since you were asked.")
  }

  was_in = object.tank_id()
  (outcome, line): (Outcome, Text?) = match terms {
    :move(to) => {
      tank_id = to.bath.tank_id
      tank = access.tank(db, user, tank_id)
      bath = Bath { tank_id, strength: tank.strength }
      (:moved(tank), moves.put_in(edit object, bath, tank.name, now))
    }
    :lift_out => (:lifted_out, moves.take_out(edit object, now))
    :put_back(lifted_from) => {
      (tank_id, tank) = moves.tank_lifted_from(db, user, object)
      if lifted_from.get(id) != Target(tank_id, tank) {
        fail calls.invalid("{tank.name} has been refilled or advanced since you were asked.")
      }

      (:put_back(tank), moves.go_back(db, user, edit object, now))
    }
    :finish => (:finished, moves.end_treatment(edit object, now))
    :set_days(revision, plans) => {
      if object.plan != plans.get(id) {
        fail calls.invalid("Its plan has changed since you were asked.")
      }

      plan = revision.applied_to(object.plan)
      objects.check_not_empty(plan.steps)
      (:replanned(revision), objects.amend(edit object, copy object.label, plan))
    }
  }

  tank_ids = Set.of([was_in, object.tank_id()].filter_map(it => it))
  Change { object, outcome, line, tank_ids }
}

// The objects that a batch counts for one tank all have the same outcome.
data Tally { outcome: Outcome, count: Int = 0 }

// Each object gets its own line, and each tank gets one for them all.
fn write_journal(edit db: State, edit tx: Tx, changes: Map<Text, Change>) {
  claim succeeds and identical(db, State { ..old db, journal: db.journal })

  var tallies = Map<Text, Tally>()
  for id, change in changes {
    line = change.line else continue
    journal.write(edit db, edit tx, [id], line)
    for tank_id in change.tank_ids {
      tallies.get_or_insert(tank_id, Tally { outcome: change.outcome }).count += 1
    }
  }

  for tank_id, tally in tallies {
    journal.write(edit db, edit tx, [tank_id], batch_wording.tank_line(tally.outcome, tally.count))
  }
}

// ## What the claims mean

spec fn bath_in(db: State, tank_id: Text) -> Bath? {
  Bath { tank_id, strength: (try db.tanks.row(tank_id)).strength }
}

spec fn is_as_shown(db: State, tank_id: Text, target: Target?) -> Bool {
  db.tanks.row(tank_id) is some(tank)
    and target == Target { bath: Bath { tank_id, strength: tank.strength }, since: tank.since }
}

spec fn names_stops(db: State, batch: Batch, stops: [Stop], now: Moment) -> Bool {
  stops.all(stop => batch.chosen.has(stop.id)) and every id, seen in batch.chosen {
    may_join(db, id, seen, batch.terms, now) != stops.any(stop => stop.id == id)
  }
}

// The object isn't finished, is as it was shown, and could have the same done to it alone.
spec fn may_join(db: State, id: Text, seen: Shown, terms: Terms, now: Moment) -> Bool {
  object = db.objects.row(id) else return false
  not object.is_finished
    and object.soaking.bath == seen.bath
    and object.soaking.past.size == seen.past_stay_count
    and match terms {
      :move(to) => bath_in(db, to.bath.tank_id) is some(bath) and moves.may_move(object, bath, now)
      :lift_out => object.soaking.bath is not none and not object.is_weighed_after(now)
      :put_back(lifted_from) => moves.may_go_back(db, object, now)
        and object.soaking.past.last() is some(stay)
        and is_as_shown(db, stay.bath.tank_id, lifted_from.get(id))
      :finish => object.may_finish(now) and not object.is_weighed_after(now)
      :set_days(revision, plans) => object.plan == plans.get(id)
        and match object.soaking.strength() {
          some(strength) => revision.days_at(strength, object.plan) is not none
          none => any strength in 1..=100 { revision.days_at(strength, object.plan) is not none }
        }
    }
}

// `after` is the object with the action done to it, and nothing else.
spec fn is_done(db: State, id: Text, after: Object, terms: Terms, now: Moment) -> Bool {
  before = db.objects.row(id) else return false
  not before.is_finished and after.is_finished == (terms is :finish) and match terms {
    :move(to) => bath_in(db, to.bath.tank_id) is some(bath)
      and moves.may_move(before, bath, now)
      and moves.is_moved(before, after, bath, now)
    :lift_out => moves.is_moved(before, after, none, now)
    :put_back(_) => moves.may_go_back(db, before, now)
      and moves.is_moved(before, after, moves.bath_to_go_back_to(db, before), now)
    :finish => before.may_finish(now) and moves.is_moved(before, after, none, now)
    :set_days(revision, _) => identical(after, Object { ..before, plan: after.plan })
      and after.plan.tolerance == (revision.tolerance else before.plan.tolerance)
      and every strength in 1..=100 {
        after.plan.days_at(strength) == revision.days_at(strength, before.plan)
      }
  }
}
