// Taking a tank to its next strength.
import calls { Seen }
import server/backend { Tx, User }
import ./access
import ./journal
import ./model/holdups
import ./model/ladder { Strength }
import ./model/object { Object }
import ./model/soaking { Bath }
import ./model/tank { Tank }
import ./moves
import ./rules
import ./state { State }

// The step that a conservator agrees to. `since` tells this bath from a later one of the same
// strength.
pub data Advance { tank_id: Text, strength: Int, since: Moment, next: Strength }

pub fn next_advance(tank_id: Str, tank: Tank) -> Advance? {
  Advance { tank_id, strength: tank.strength, since: tank.since, next: try tank.next_strength() }
}

// `reason` is a sentence that has its number.
pub data ShutOut { id: Text, number: Text, reason: Text }

// The objects that are out of a tank, and couldn't be put back if it were at this strength.
pub fn shut_out(db: State, user: User, tank_id: Str, strength: Int, now: Moment) -> List<ShutOut> {
  claim every id: Text {
    result.any(it => it.id == id) == is_shut_out(db.objects.row(id), tank_id, strength, now)
  }

  access.objects_lifted_from(db, user, tank_id).filter_map(((id, object)) => {
    ShutOut { id, number: object.label.number, reason: try moves.refusal(object, strength, now) }
  })
}

// It was last lifted out of this tank, and couldn't go back if that were at this strength.
spec fn is_shut_out(object: Object?, tank_id: Str, strength: Int, now: Moment) -> Bool {
  object is some(it)
    and it.lifted_from_id() == tank_id
    and not (it.plan.has(strength)
      and (strength <= it.soaking.strongest() or it.may_go_up_to(strength, now)))
}

// `warned_of` has the ids of the objects that the question said couldn't be put back.
export mutation advance(
  user: User,
  edit db: State,
  edit tx: Tx,
  seen: Seen<Advance>,
  warned_of: List<Text>,
) {
  access.check_conservator(tx, "advance a tank")
  Advance { tank_id, strength, next, .. } = seen.value
  make_advance(edit db, user, seen.value, warned_of, tx.now)

  subjects = access.object_ids_in(db, user, tank_id) + [tank_id]
  name = access.tank(db, user, tank_id).name
  journal.write(edit db, edit tx, subjects, "Advanced {name} from {strength}% to {next}%")
}

fn make_advance(edit db: State, user: User, asked: Advance, warned_of: [Text], now: Moment) {
  // The rules would all hold if every advance were refused, so this says when one goes through.
  claim succeeds
    == ((old db).tanks.row(asked.tank_id) is some(was)
      and next_advance(asked.tank_id, was) == asked
      and every it in (old db).contents(asked.tank_id) {
        it.is_ready(now) and it.next_strength() == asked.next and not it.is_weighed_after(now)
      }
      and every id: Text {
        warned_of.has(id)
          or not is_shut_out((old db).objects.row(id), asked.tank_id, asked.next, now)
      })

  // Afterwards, Put back takes any object that's out of it, unless the conservator was warned, or
  // the clock is behind its last weighing.
  claim if succeeds {
    every id: Text {
      if db.objects.row(id) is some(it) and it.lifted_from_id() == asked.tank_id {
        moves.may_go_back(db, it, now) or warned_of.has(id) or it.is_weighed_after(now)
      }
    }
  }

  // Then the tank and its objects are at the next strength from now, and nothing else changes.
  claim if succeeds {
    (old db).tanks.row(asked.tank_id) is some(was)
      and identical(
        db.tanks.row(asked.tank_id),
        some(Tank { ..was, strength: asked.next, since: now }),
      )
      and db.tanks.differs_only_at((old db).tanks, asked.tank_id)
      and identical(db, State { ..old db, tanks: db.tanks, objects: db.objects })
  }

  spec bath = Bath { tank_id: asked.tank_id, strength: asked.next }
  claim if succeeds {
    every id: Text {
      follows((old db).objects.row(id), db.objects.row(id), bath, now)
    }
  }

  var tank = access.tank(db, user, asked.tank_id)
  check_still_offered(asked, tank)
  contents = db.contents(asked.tank_id)
  check_all_ready(contents, asked.next, now)
  for object in contents { moves.check_clock(object, now) }
  if shut_out(db, user, asked.tank_id, asked.next, now).first_where(it => not warned_of.has(it.id))
      is some(missed) {
    fail calls.invalid(
      "{tank.name} wasn't advanced, since the question didn't count {missed.number}, which is out of it and couldn't be put back at {asked.next}%. Look again before you advance it."
    )
  }

  take_contents_to(edit db, user, Bath { tank_id: asked.tank_id, strength: asked.next }, now)
  tank.strength = asked.next
  tank.since = now
  db.tanks.put(asked.tank_id, tank)
}

// Starts a new stay for each object in the tank.
fn take_contents_to(edit db: State, user: User, bath: Bath, now: Moment) {
  claim succeeds and identical(db, State { ..old db, objects: db.objects })
  claim every id: Text {
    follows((old db).objects.row(id), db.objects.row(id), bath, now)
  }

  ids = access.object_ids_in(db, user, bath.tank_id)
  for done, id in ids {
    invariant every other: Text {
      if ids[..done].has(other) {
        follows((old db).objects.row(other), db.objects.row(other), bath, now)
      } else {
        identical((old db).objects.row(other), db.objects.row(other))
      }
    }

    var object = access.object(db, user, id)
    object.soaking.move_to(bath, now)
    db.objects.put(id, object)
  }
}

// An object in the tank goes into the new bath with its credit, and any other is left alone.
spec fn follows(before: Object?, after: Object?, bath: Bath, now: Moment) -> Bool {
  was = before else return after is none
  if was.tank_id() != bath.tank_id { return identical(before, after) }
  after is some(object)
    and object.soaking.bath == bath
    and rules.keeps_credit(before, after, now)
    and rules.keeps_stays(before, after, now)
    and (was.is_weighed_after(now) or rules.keeps_weighings_filed(before, after))
    and identical(object, Object { ..was, soaking: object.soaking })
}

fn check_still_offered(asked: Advance, tank: Tank) {
  if tank.strength == asked.next {
    fail calls.invalid(
      "{tank.name} has already been advanced to {tank.strength}%, so it wasn't advanced again."
    )
  }

  if next_advance(asked.tank_id, tank) != asked {
    fail calls.invalid("{tank.name} has changed since you looked, so it wasn't advanced.")
  }
}

fn check_all_ready(objects: [Object], next: Strength, now: Moment) {
  require every object in objects { object.soaking.bath is not none }
  claim succeeds
    == every object in objects { object.is_ready(now) and object.next_strength() == next }

  behind = objects.first_where(object => not object.may_go_up_to(next, now)) else return
  reasons = holdups.describe(holdups.until_stronger(behind, next, now))
  fail calls.invalid("This tank can't advance yet: {behind.label.number} {reasons}.")
}

// Nothing calls this. It proves that if two conservators agree to the same step, the second is
// refused, and the tank is one strength above where they both saw it.
pub fn advances_once(
  edit db: State,
  users: (User, User),
  asked: Advance,
  warned_of: (List<Text>, List<Text>),
  times: (Moment, Moment),
) -> Bool fails nothing {
  claim result

  before = db.tanks.get(asked.tank_id) else return true
  make_advance(edit db, users.0, asked, warned_of.0, times.0) catch _ { return true }
  make_advance(edit db, users.1, asked, warned_of.1, times.1) catch _ {
    return db.tanks.get(asked.tank_id)?.strength == before.next_strength()
  }

  false
}
