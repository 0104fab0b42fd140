// Moving an object between tanks, lifting it out, putting it back, and finishing its treatment.
import calls { Seen }
import extra/text_order
import server/backend { Now, Tx, User }
import ./access
import ./journal
import ./model/holdups
import ./model/object { Object }
import ./model/soaking { Bath }
import ./model/tank { Tank }
import ./rules
import ./state { State }

// Where an object was when a conservator decided what to do with it. This only tells if it's
// somewhere else now, so a decision stands if the object has been away and come back meanwhile.
//
// A batch notices more: it's stopped by an object that has moved at all (`batches.Shown`), and by a
// tank that has been refilled at the same strength (`batches.Target`). Keep that difference. This
// is about one object that the conservator has before them, and a batch is about up to 500, on a
// list that's never refreshed. Either way, the rules are checked when it's confirmed.
pub data Whereabouts { object_id: Text, bath: Bath?, is_finished: Bool }

pub fn whereabouts(object_id: Str, object: Object) -> Whereabouts {
  Whereabouts { object_id, bath: object.soaking.bath, is_finished: object.is_finished }
}

pub data Move { from: Whereabouts, to: Bath }

pub data Destination { key tank_id: Text, name: Text, move: Move, refusal: Text? }

// Every other tank, with the reason if the object can't go there.
export query destinations(user: User, db: State, now: Now, id: Text) -> List<Destination> {
  object = access.object(db, user, id)
  var found = List<Destination>()
  for (tank_id, tank) in access.tanks(db, user) {
    if object.tank_id() == tank_id { continue }
    found.push(Destination {
      tank_id,
      name: tank.name,
      move: Move { from: whereabouts(id, object), to: Bath { tank_id, strength: tank.strength } },
      refusal: refusal(object, tank.strength, now),
    })
  }

  text_order.sort_by(edit found, destination => destination.name)
  found
}

// What a conservator agrees to in Put back. `past_stay_count` tells if the object has been in a
// tank, and out again, since they were asked, which may have changed the tank that it was lifted
// from. Like a Move, and unlike a batch, this doesn't notice a refill at the same strength.
pub data Return { object_id: Text, past_stay_count: Int, to: Bath }

// What a conservator is asked before an object is put back. `tank` is that tank's name.
pub data PutBackQuestion { tank: Text, offer: Return, refusal: Text? }

pub fn put_back_question(
  db: State,
  user: User,
  id: Str,
  object: Object,
  now: Moment,
) -> PutBackQuestion? {
  tank_id = try object.lifted_from_id()
  tank = access.tank(db, user, tank_id)
  to = Bath { tank_id, strength: tank.strength }
  PutBackQuestion {
    tank: tank.name,
    offer: Return { object_id: id, past_stay_count: object.soaking.past.size, to },
    refusal: refusal(object, tank.strength, now),
  }
}

// The tank that an object was last lifted out of, with its id. Fails with the reason if there's
// none.
pub fn tank_lifted_from(db: State, user: User, object: Object) -> (Text, Tank) {
  if object.lifted_from_id() is some(id) { return (id, access.tank(db, user, id)) }
  reason = match (object.is_finished, object.soaking.bath) {
    (true, _) => "Its treatment is finished"
    (false, some(_)) => "It's in a tank"
    (false, none) => "It has never been in a tank"
  }

  fail calls.invalid("{reason}, so it has nowhere to go back to.")
}

// An object may always go back to a strength that it has been at, which is how a wrong move is
// undone. To go any higher it has to be ready, or a move would get round the rule for tanks.
pub fn refusal(object: Object, strength: Int, now: Moment) -> Text? {
  claim (result is none)
    == (object.plan.has(strength)
      and (strength <= object.soaking.strongest() or object.may_go_up_to(strength, now)))

  number = object.label.number
  if not object.plan.has(strength) { return "{number} has no days planned at {strength}%." }
  if strength <= object.soaking.strongest() or object.may_go_up_to(strength, now) { return none }
  reasons = holdups.describe(holdups.until_stronger(object, strength, now))
  "{number} can't go up to {strength}% yet: it {reasons}."
}

// A move that was dated before a weighing would have the object in another bath at that time.
pub fn check_clock(object: Object, now: Moment) {
  if object.is_weighed_after(now) {
    fail calls.invalid(
      "The server's clock is behind {object.label.number}'s last weighing. Try again once it has caught up, or strike that weighing out if its date is wrong."
    )
  }
}

// This also takes a finished object back into treatment.
export mutation move(user: User, edit db: State, edit tx: Tx, seen: Seen<Move>) {
  // The rules would all hold if every move were refused, so this says when one goes through.
  spec asked = seen.value
  claim succeeds
    == (access.is_conservator(tx.role)
      and (old db).objects.row(asked.from.object_id) is some(was)
      and asked.from == whereabouts(asked.from.object_id, was)
      and (old db).tanks.row(asked.to.tank_id)?.strength == asked.to.strength
      and was.tank_id() != asked.to.tank_id
      and refusal(was, asked.to.strength, tx.now) is none
      and not was.is_weighed_after(tx.now))
  claim if succeeds { keeps_plans(old db, db) }
  claim if succeeds {
    moves_one(old db, db, asked.from.object_id, asked.to, tx.now)
  }

  access.check_conservator(tx, "move an object")
  (id, to) = (seen.value.from.object_id, seen.value.to)
  var object = access.object(db, user, id)
  tank = access.tank(db, user, to.tank_id)
  bath = Bath { tank_id: to.tank_id, strength: tank.strength }
  seen.check_unchanged(Move { from: whereabouts(id, object), to: bath })

  subjects = journal.subjects_of(id, object) + [to.tank_id]
  line = put_in(edit object, bath, tank.name, tx.now)
  journal.write(edit db, edit tx, subjects, line)
  db.objects.put(id, object)
}

// Its days stop until it goes back in, as for an examination.
export mutation lift_out(user: User, edit db: State, edit tx: Tx, seen: Seen<Whereabouts>) {
  claim if succeeds { keeps_plans(old db, db) }
  claim if succeeds { moves_one(old db, db, seen.value.object_id, none, tx.now) }

  access.check_conservator(tx, "lift an object out")
  id = seen.value.object_id
  var object = access.object(db, user, id)
  seen.check_unchanged(whereabouts(id, object))

  subjects = journal.subjects_of(id, object)
  line = take_out(edit object, tx.now)
  journal.write(edit db, edit tx, subjects, line)
  db.objects.put(id, object)
}

export mutation put_back(user: User, edit db: State, edit tx: Tx, seen: Seen<Return>) {
  spec asked = seen.value
  claim succeeds
    == (access.is_conservator(tx.role)
      and (old db).objects.row(asked.object_id) is some(was)
      and may_go_back(old db, was, tx.now)
      and was.soaking.past.size == asked.past_stay_count
      and bath_to_go_back_to(old db, was) == asked.to)
  claim if succeeds { moves_one(old db, db, asked.object_id, asked.to, tx.now) }
  claim if succeeds {
    db.objects.differs_only_at((old db).objects, asked.object_id)
  }

  access.check_conservator(tx, "put an object back")
  id = seen.value.object_id
  var object = access.object(db, user, id)
  (tank_id, tank) = tank_lifted_from(db, user, object)
  if object.soaking.past.size != seen.value.past_stay_count {
    fail calls.invalid("It has been in a tank since you were asked, so it wasn't put back.")
  }

  seen.check_unchanged(
    Return { ..seen.value, to: Bath { tank_id, strength: tank.strength } },
    message: "{tank.name} has changed strength since you were asked, so nothing was put back.",
  )

  line = go_back(db, user, edit object, tx.now)
  journal.write_about(edit db, edit tx, id, object, line)
  db.objects.put(id, object)
}

export mutation finish(user: User, edit db: State, edit tx: Tx, seen: Seen<Whereabouts>) {
  claim succeeds
    == (access.is_conservator(tx.role)
      and (old db).objects.row(seen.value.object_id) is some(was)
      and seen.value == whereabouts(seen.value.object_id, was)
      and not was.is_finished
      and was.may_finish(tx.now)
      and not was.is_weighed_after(tx.now))
  claim if succeeds { db.objects.row(seen.value.object_id)?.is_finished == true }
  claim if succeeds { keeps_plans(old db, db) }
  claim if succeeds { moves_one(old db, db, seen.value.object_id, none, tx.now) }

  access.check_conservator(tx, "finish a treatment")
  id = seen.value.object_id
  var object = access.object(db, user, id)
  seen.check_unchanged(whereabouts(id, object))

  subjects = journal.subjects_of(id, object)
  line = end_treatment(edit object, tx.now)
  journal.write(edit db, edit tx, subjects, line)
  db.objects.put(id, object)
}

fn why_unfinished(object: Object, now: Moment) -> Text {
  reasons = match object.next_strength() {
    some(next) => "still has to go through {next}%"
    none => holdups.describe(holdups.until_ready(object, now))
  }

  "{object.label.number} can't be finished yet: it {reasons}."
}

// ## What's done to the object, whether it's alone or in a batch
// Each of these fails with the reason, or else returns the line for the object's journal.

pub fn put_in(edit object: Object, bath: Bath, tank_name: Str, now: Moment) -> Text {
  claim succeeds == may_move(old object, bath, now)
  claim if succeeds {
    is_moved(old object, object, bath, now) and not object.is_finished
  }

  if object.tank_id() == bath.tank_id { fail calls.invalid("It's already in {tank_name}.") }
  if refusal(object, bath.strength, now) is some(reason) { fail calls.invalid(reason) }
  check_clock(object, now)

  object.is_finished = false
  object.soaking.move_to(bath, now)
  "Moved {object.label.number} to {tank_name} at {bath.strength}%"
}

pub fn take_out(edit object: Object, now: Moment) -> Text {
  claim succeeds == ((old object).tank_id() is not none and not (old object).is_weighed_after(now))
  claim if succeeds {
    is_moved(old object, object, none, now) and object.is_finished == (old object).is_finished
  }

  if object.tank_id() is none { fail calls.invalid("It isn't in a tank.") }
  check_clock(object, now)

  object.soaking.move_to(none, now)
  "Lifted {object.label.number} out of its bath"
}

// The tank may have changed strength since the object left it, so this has all of a move's checks.
pub fn go_back(db: State, user: User, edit object: Object, now: Moment) -> Text {
  claim succeeds == may_go_back(db, old object, now)
  claim if succeeds {
    is_moved(old object, object, bath_to_go_back_to(db, old object), now) and not object.is_finished
  }

  (tank_id, tank) = tank_lifted_from(db, user, object)
  _ = put_in(edit object, Bath { tank_id, strength: tank.strength }, tank.name, now) catch e {
    fail calls.invalid("It can't go back in {tank.name}. {e.message}")
  }

  "Put {object.label.number} back in {tank.name} at {tank.strength}%"
}

pub fn end_treatment(edit object: Object, now: Moment) -> Text {
  spec was = old object
  claim succeeds == (not was.is_finished and was.may_finish(now) and not was.is_weighed_after(now))
  claim if succeeds { is_moved(was, object, none, now) and object.is_finished }

  if object.is_finished {
    fail calls.invalid("Its treatment has already been finished.")
  }

  if not object.may_finish(now) { fail calls.invalid(why_unfinished(object, now)) }
  check_clock(object, now)

  object.soaking.move_to(none, now)
  object.is_finished = true
  "Finished {object.label.number}'s treatment"
}

// ## What lifting out and putting back add up to

// Nothing calls this. It proves that an object that's lifted out and put back ends up in the tank
// that it was in, whatever has become of the tanks meanwhile, and earns nothing while it's out.
pub fn there_and_back(later: State, user: User, edit object: Object, lifted: Moment, back: Moment) {
  claim if succeeds { object.tank_id() == (old object).tank_id() }
  claim if succeeds and (old object).soaking.since <= lifted <= back {
    every strength in 1..=100 {
      object.soaking.credit(strength, back) == (old object).soaking.credit(strength, lifted)
    }
  }

  _ = take_out(edit object, lifted)
  _ = go_back(later, user, edit object, back)
}

// ## What the claims mean

// The rules let a conservator change a plan, so they wouldn't notice a move that did.
spec fn keeps_plans(before: State, after: State) -> Bool {
  every id: Text {
    identical(after.objects.row(id)?.plan, before.objects.row(id)?.plan)
  }
}

// A batch claims the same of each of its objects.
spec fn moves_one(before: State, after: State, id: Text, bath: Bath?, now: Moment) -> Bool {
  (some(was), some(object)) = (before.objects.row(id), after.objects.row(id)) else return false
  is_moved(was, object, bath, now)
}

pub spec fn may_move(object: Object, bath: Bath, now: Moment) -> Bool {
  object.tank_id() != bath.tank_id
    and object.plan.has(bath.strength)
    and (bath.strength <= object.soaking.strongest() or object.may_go_up_to(bath.strength, now))
    and not object.is_weighed_after(now)
}

// The bath that's now in the tank where the object's last stay was.
pub spec fn bath_to_go_back_to(db: State, object: Object) -> Bath? {
  tank_id = (try object.soaking.past.last()).bath.tank_id
  Bath { tank_id, strength: (try db.tanks.row(tank_id)).strength }
}

// It's out of the bath and isn't finished, and it could be moved to that tank.
pub spec fn may_go_back(db: State, object: Object, now: Moment) -> Bool {
  object.soaking.bath is none
    and not object.is_finished
    and bath_to_go_back_to(db, object) is some(bath)
    and may_move(object, bath, now)
}

// It goes into `bath` now with its credit, and keeps its label, its plan and its weighings.
pub spec fn is_moved(before: Object, after: Object, bath: Bath?, now: Moment) -> Bool {
  after.soaking.bath == bath
    and rules.has_just_moved(before.soaking, after.soaking, now)
    and rules.keeps_credit(before, after, now)
    and rules.keeps_weighings_filed(before, after)
    and identical(after, Object {
      ..before,
      soaking: after.soaking,
      is_finished: after.is_finished,
    })
}
