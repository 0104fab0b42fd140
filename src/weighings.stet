// Logging weighings, and striking out the wrong ones.
import calls { Seen }
import time
import server/backend { Tx, User }
import ../share/lab_time
import ./access
import ./journal
import ./model/object { Object }
import ./model/weights { Grams, Reason, Strike, Weighing }
import ./state { State }

// An object, and the strength that it was shown at when it was weighed.
pub data OnScale { object_id: Text, strength: Int }

// `day` is the one that the sheet had when the weight was typed. If that ends or the tank advances
// before this call arrives, the weight belongs to the old day or strength, so it's refused.
export mutation log(
  user: User,
  edit db: State,
  edit tx: Tx,
  seen: Seen<OnScale>,
  day: time.Date,
  grams: Grams,
) {
  // Anyone can weigh an object in a bath once a day, on the day and at the strength that they saw.
  claim succeeds
    == ((old db).objects.row(seen.value.object_id) is some(was)
      and day == lab_time.date(tx.now)
      and was.soaking.bath?.strength == seen.value.strength
      and was.soaking.since <= tx.now
      and not was.is_finished
      and every it in was.weighings {
        it.strike is not none
          or it.strength != seen.value.strength
          or lab_time.date(it.at) != lab_time.date(tx.now)
      })

  // What's saved is the weight that they typed, for the day and the strength that they typed it
  // for.
  claim if succeeds {
    db.objects.row(seen.value.object_id)?.weighings.last() is some(saved)
      and saved.grams == grams
      and saved.at == tx.now
      and lab_time.date(saved.at) == day
      and saved.strength == seen.value.strength
  }

  id = seen.value.object_id
  var object = access.object(db, user, id)
  if day != lab_time.date(tx.now) {
    fail calls.invalid(
      "{object.label.number}'s {grams} g wasn't logged, since it was typed on the sheet for {day}, and it's now {lab_time.date(tx.now)} in Japan. Log it on its own page, as an earlier weighing."
    )
  }

  bath = object.soaking.bath
    else fail calls.invalid("{object.label.number} isn't in a bath, so its weight wouldn't count.")
  seen.check_unchanged(
    OnScale { object_id: id, strength: bath.strength },
    message: "{object.label.number} has just gone to {bath.strength}%. If you weighed it before that, log it on its own page, with the time.",
  )

  // Its record has it somewhere else at this time, so the weight would be filed wrongly.
  if tx.now < object.soaking.since {
    fail calls.invalid(
      "The server's clock is behind {object.label.number}'s last move. Log this once it has caught up."
    )
  }

  add(edit object, grams, tx.now, tx.user_id, tx.now)
  db.objects.put(id, object)
}

// Logs a weighing that was written down at the time. It counts at the strength that the object was
// in then.
export mutation log_earlier(
  user: User,
  edit db: State,
  edit tx: Tx,
  id: Text,
  grams: Grams,
  day: time.Date,
  time_of_day: time.TimeOfDay,
) {
  claim if succeeds {
    db.objects.row(id)?.weighings.last() is some(saved) and lab_time.date(saved.at) == day
  }

  var object = access.object(db, user, id)
  minute = lab_time.moment(day, time.TimeOfDay { ..time_of_day, second: 0, ms: 0 })
  add_in_minute(edit object, grams, minute, tx.user_id, tx.now)
  db.objects.put(id, object)
}

// Nobody sees or types seconds, so a time stands for all of the minute that begins at `minute`.
fn add_in_minute(edit object: Object, grams: Grams, minute: Moment, author_id: Str, now: Moment) {
  claim if succeeds {
    object.weighings.last() is some(saved)
      and saved.grams == grams
      and minute <= saved.at < minute + 1m
      and saved.at <= now
  }

  // Whenever in that minute it was really weighed, it's filed at the strength that it was in.
  claim if succeeds and object.soaking.is_in_order() {
    every taken: Moment {
      every strength: Int {
        if minute <= taken < minute + 1m and object.soaking.is_at(strength, taken) {
          object.weighings.last()?.strength == strength
        }
      }
    }
  }

  stays = object.soaking.parts_between(minute, minute + 1m)
  at = stays.first()?.since else minute
  if at > now {
    fail calls.invalid("That time hasn't come yet in Japan.", field: "day")
  }

  first = stays.first() else fail not_in_a_bath(object)
  if stays.any(stay => stay.bath.strength != first.bath.strength) {
    strengths = Set.of(stays.map(stay => Text("{stay.bath.strength}%"))).into_list().join(" and ")
    fail calls.invalid(
      "{object.label.number} was at {strengths} during that minute. Enter the minute before or the minute after, whichever has the strength that it was weighed at.",
      field: "time_of_day",
    )
  }

  add(edit object, grams, at, author_id, now)
}

fn not_in_a_bath(object: Object) -> calls.CallError {
  calls.invalid("{object.label.number} wasn't in a bath then.", field: "day")
}

// Files a weighing at the strength that the object was in when it was taken.
pub fn add(edit object: Object, grams: Grams, at: Moment, author_id: Str, now: Moment) {
  stay = object.soaking.stays(now).last_where(stay => stay.since <= at <= stay.until)
    else fail not_in_a_bath(object)
  if object.is_finished {
    fail calls.invalid("{object.label.number} has finished its treatment.")
  }

  // Two readings on one day would always agree, and make any object look steady.
  weighing = Weighing { grams, at, strength: stay.bath.strength, author_id }
  if object.weighing_on(lab_time.date(at), weighing.strength) is some(other) {
    fail calls.invalid(
      "{object.label.number} was already weighed that day, at {other.grams} g. If that was wrong, strike it out first."
    )
  }

  object.weighings.push(weighing)
}

// Weighings are never removed or reordered, so a `position` always means the same one.
export mutation strike_out(
  user: User,
  edit db: State,
  edit tx: Tx,
  id: Text,
  position: Int,
  reason: Reason,
) {
  var object = access.object(db, user, id)
  weighing = object.weighings.get(position) else fail calls.not_found("There's no such weighing.")
  if not access.may_strike(tx.user_id, tx.role, weighing) {
    fail calls.forbidden("Only a conservator can strike out someone else's weighing.")
  }

  if weighing.strike is not none { fail calls.invalid("That has already been struck out.") }
  text: Text = "Struck out {object.label.number}'s weight of {weighing.grams} g: {reason}"
  journal.write(edit db, edit tx, [id], text)
  object.weighings[position].strike = Strike { reason, author_id: tx.user_id }
  db.objects.put(id, object)
}
