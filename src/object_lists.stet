// Registering a list of objects that was pasted from a spreadsheet.
import calls
import time
import server/backend { Now, Tx, User }
import ./access
import ./batches
import ./journal
import ./model/object { Label, Object, Plan }
import ./model/pasted
import ./model/weights { Tolerance }
import ./objects { StepEntry }
import ./state { State }

// The pasted text, and the plan that each of its objects starts with.
pub data Listing { lines: Text = "", steps: List<StepEntry>, tolerance: Tolerance = 0.5 }

// The objects as they're read, for a conservator to look over. It refuses what `register` would.
export query preview(
  user: User,
  db: State,
  now: Now,
  listing: Listing,
  tank_id: Text?,
  since: time.Date?,
) -> List<Label> {
  access.check_may_batch(user.role)
  new_objects(db, user, listing, tank_id, since, now).map(object => object.label)
}

export mutation register(
  user: User,
  edit db: State,
  edit tx: Tx,
  listing: Listing,
  tank_id: Text?,
  since: time.Date?,
) {
  // It changes no tank, and no object that was there before.
  claim if succeeds {
    identical(db.tanks, (old db).tanks) and every id: Text {
      (old db).objects.row(id) is none or identical(db.objects.row(id), (old db).objects.row(id))
    }
  }

  access.check_may_batch(tx.role)
  listed = new_objects(db, user, listing, tank_id, since, tx.now)
  for object in listed {
    id = tx.new_id()
    journal.write(edit db, edit tx, [id], objects.registration_line(object.label.number, since))
    db.objects.insert(id, object)
  }

  if tank_id is some(chosen) {
    line = objects.registration_line(listed.size.with_noun("object", "objects"), since)
    journal.write(edit db, edit tx, [chosen], line)
  }
}

fn new_objects(
  db: State,
  user: User,
  listing: Listing,
  tank_id: Text?,
  since: time.Date?,
  now: Moment,
) -> List<Object> {
  claim if succeeds {
    every it in result {
      objects.is_fresh_start(db, it.plan, it.soaking, now)
        and it.weighings.is_empty()
        and not it.is_finished
    }
  }

  labels = read_labels(db, user, listing.lines)
  plan = objects.read_plan(listing.steps, listing.tolerance)
  soaking = objects.first_soaking(db, user, plan, tank_id, since, now)
  labels.map(label => Object { label, plan, soaking })
}

fn read_labels(db: State, user: User, text: Str) -> List<Label> {
  rows = pasted.rows(text)
  batches.check_size(rows.size, field: "lines")
  reading =
    pasted.read(rows, number => access.objects_numbered(db, user, number).first()?.1.label.name)

  if not reading.faults.is_empty() {
    fail calls.invalid(reading.faults.join("\n"), field: "lines")
  }

  reading.labels
}
