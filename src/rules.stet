// The tests that `State.rules` makes of each row that a change touches. A row is none before it's
// added, and after it's removed. No mutation calls these, so they're a second opinion.
import server/members { Member }
import ../share/lab_time
import ./model/object { Object }
import ./model/soaking { Soaking, Stay }
import ./model/tank { Tank }
import ./model/weights { Weighing }

pub const start_of_2000 = Moment.from_seconds(946_652_400)  // in Japan

expect "{start_of_2000 + 9h}".starts_with("2000-01-01T00:00:00")

// Until an invitation is accepted, its sender can sign in, with at least the rank that they sent it
// with.
pub fn may_stay_invited(invitee: Member?, sender: Member?, sent_with: Int) -> Bool {
  invitee?.invited != true or (sender is some(it) and not it.disabled and it.role >= sent_with)
}

// Whether a tank may change strength like this while the object is in it. A tank that's being added
// has no objects yet.
pub fn may_follow(object: Object, before: Tank?, after: Tank?, now: Moment) -> Bool {
  was = before else return true
  tank = after else return false
  was.next_strength() == tank.strength and object.is_ready(now)
}

pub fn has_no_stay_in(object: Object, tank_id: Str) -> Bool {
  object.soaking.past.all(stay => stay.bath.tank_id != tank_id)
}

// A tank's date limits how far back an object in it can be credited, so it has to be true.
pub fn dates_its_bath(before: Tank?, after: Tank?, now: Moment) -> Bool {
  tank = after else return true
  was = before else return tank.since <= now
  tank.since == now or (tank.since == was.since and tank.strength == was.strength)
}

// A new object has no past. If it's in a bath, that's the first in its plan, and it's credited from
// no earlier than when `tank` came to that strength, and no later than now. It's never backdated to
// before 2000, even in a tank whose saved date is earlier.
pub fn starts_afresh(object: Object, tank: Tank?, now: Moment) -> Bool {
  Soaking { past, bath, since } = object.soaking
  if object.is_finished or not past.is_empty() { return false }
  strength = bath?.strength else return since == now
  filled = tank?.since else return false
  object.plan.steps.all(step => strength <= step.strength)
    and filled <= since <= max(now, filled)
    and min(now, start_of_2000) <= since
}

pub fn keeps_credit(before: Object?, after: Object?, now: Moment) -> Bool {
  (some(was), some(object)) = (before, after) else return true
  every strength in 1..=100 {
    object.soaking.credit(strength, now) == was.soaking.credit(strength, now)
  }
}

// All that can happen to an object's stays is that the present one ends now, and the next begins.
// `keeps_credit` alone would let a change rewrite the past, or put off when the next stay begins.
pub fn keeps_stays(before: Object?, after: Object?, now: Moment) -> Bool {
  (some(was), some(object)) = (before, after) else return true
  object.soaking == was.soaking or has_just_moved(was.soaking, object.soaking, now)
}

// So whatever the change, an object that's out of the bath has the tank that it last left at the
// end of its record, and one that has been in and out again has more stays. Put back goes by those.
pub proof fn last_stay_is_where_it_was_lifted(before: Object, after: Object, now: Moment) {
  require keeps_stays(before, after, now)
  claim after.soaking.past.size >= before.soaking.past.size
  claim if after.soaking.bath is none {
    if before.soaking.bath is some(bath) {
      after.soaking.past.last()?.bath == bath and after.soaking.past.size > before.soaking.past.size
    } else {
      after.soaking.past == before.soaking.past
    }
  }
}

pub fn has_just_moved(before: Soaking, after: Soaking, now: Moment) -> Bool {
  // A move between tanks of one strength never gains or loses it any time, now or later.
  claim if result and after.bath?.strength == before.bath?.strength {
    every strength: Int {
      every later: Moment {
        later < now or after.credit(strength, later) == before.credit(strength, later)
      }
    }
  }

  // After any move, it earns just the time that passes, and only at its new bath's strength.
  claim if result and before.since <= now {
    every strength: Int {
      every later: Moment {
        earned = if after.bath?.strength == strength { later - now } else { 0s }
        later < now or after.credit(strength, later) == before.credit(strength, now) + earned
      }
    }
  }

  // Its stays never come to overlap.
  claim if result and before.is_in_order() { after.is_in_order() }

  // If the clock has been set back, no time is credited twice.
  if after.since != max(now, before.since) { return false }
  bath = before.bath else return after.past == before.past
  after.past.last() == Stay { bath, since: before.since, until: after.since }
    and after.past[..after.past.size - 1] == before.past
}

pub fn goes_on_when_ready(before: Object?, after: Object?, now: Moment) -> Bool {
  (some(was), some(object)) = (before, after) else return true
  if object.is_finished and not was.is_finished and not was.may_finish(now) { return false }
  bath = object.soaking.bath else return true
  bath.strength <= was.soaking.strongest() or was.may_go_up_to(bath.strength, now)
}

pub fn only_weighings_differ(before: Object?, after: Object?) -> Bool {
  (some(was), some(now)) = (before, after) else return false
  Object { label, plan, soaking, is_finished, weighings: _ } = now
  label == was.label
    and plan == was.plan
    and soaking == was.soaking
    and is_finished == was.is_finished
}

// All that can happen to a weighing is to be struck out, once, by its author or a conservator.
pub fn keeps_weighings(
  before: Object?,
  after: Object?,
  user_id: Str,
  is_conservator: Bool,
) -> Bool {
  was = before else return true
  kept = after else return was.weighings.is_empty()
  was.weighings.size <= kept.weighings.size and every i in 0..was.weighings.size {
    kept.weighings[i] == was.weighings[i]
      or is_struck_out(was.weighings[i], kept.weighings[i], user_id, is_conservator)
  }
}

fn is_struck_out(was: Weighing, now: Weighing, user_id: Str, is_conservator: Bool) -> Bool {
  was == Weighing { ..now, strike: none }
    and now.strike?.author_id == user_id
    and (is_conservator or was.author_id == user_id)
}

pub fn signs_new_weighings(before: Object?, after: Object?, user_id: Str, now: Moment) -> Bool {
  object = after else return true
  every i in (before?.weighings.size else 0)..object.weighings.size {
    weighing = object.weighings[i]
    weighing.author_id == user_id and weighing.at <= now and weighing.strike is none
  }
}

pub fn files_new_weighings(before: Object?, after: Object?) -> Bool {
  object = after else return true
  every i in (before?.weighings.size else 0)..object.weighings.size {
    is_from_its_bath(object.weighings[i], object.soaking)
  }
}

// No later change has the object somewhere else at the time of a weighing that stands. Otherwise a
// weight from before it left a strength could pass for one from after it came back.
pub fn keeps_weighings_filed(before: Object?, after: Object?) -> Bool {
  (some(was), some(object)) = (before, after) else return true
  object.soaking == was.soaking or was.weighings.all(weighing => {
    weighing.strike is not none
      or not is_from_its_bath(weighing, was.soaking)
      or is_from_its_bath(weighing, object.soaking)
  })
}

fn is_from_its_bath(weighing: Weighing, soaking: Soaking) -> Bool {
  Weighing { strength, at, .. } = weighing
  (soaking.bath?.strength == strength and soaking.since <= at)
    or soaking.past.any(stay => stay.bath.strength == strength and stay.since <= at <= stay.until)
}

pub fn spaces_new_weighings(before: Object?, after: Object?) -> Bool {
  object = after else return true
  every later in (before?.weighings.size else 0)..object.weighings.size {
    every earlier in 0..later {
      are_apart(object.weighings[earlier], object.weighings[later])
    }
  }
}

fn are_apart(one: Weighing, other: Weighing) -> Bool {
  one.strike is not none
    or other.strike is not none
    or one.strength != other.strength
    or lab_time.date(one.at) != lab_time.date(other.at)
}

// ## What the rules for weighings add up to

spec fn are_all_apart(weighings: [Weighing]) -> Bool {
  every later in 0..weighings.size {
    every earlier in 0..later { are_apart(weighings[earlier], weighings[later]) }
  }
}

// The rule only tests new weighings, but that's enough, since the old ones can only be struck out.
pub proof fn weighings_stay_apart(
  before: Object?,
  after: Object,
  user_id: Str,
  is_conservator: Bool,
) {
  require if before is some(was) { are_all_apart(was.weighings) }
  require keeps_weighings(before, after, user_id, is_conservator)
  require spaces_new_weighings(before, after)
  claim are_all_apart(after.weighings)
}

// So the two weights that make an object steady are never from one day, or from one moment.
pub proof fn steadiness_takes_two_days(object: Object) {
  require are_all_apart(object.weighings)
  claim if weights.last_two(object.counted_weighings()) is some((earlier, later)) {
    earlier.at < later.at and lab_time.date(earlier.at) != lab_time.date(later.at)
  }

  if weights.last_two(object.counted_weighings()) is some((earlier, later)) {
    counts_once_a_day(object.weighings, earlier)
    prove object.counted_weighings().count(it => not are_apart(it, earlier)) <= 1
  }
}

// Nor is an object ever ready on weights from the same 12 hours, however it was moved about.
pub proof fn readiness_takes_12_hours(object: Object, now: Moment) {
  require object.soaking.is_in_order() and object.is_ready(now)
  claim weights.last_two(object.counted_weighings()) is some((earlier, later))
    and later.at - earlier.at >= 12h

  if weights.last_two(object.counted_weighings()) is some((earlier, later)) {
    object.soaking.fits_between(earlier.at, later.at)
  }
}

proof fn counts_once_a_day(weighings: [Weighing], one: Weighing) {
  require are_all_apart(weighings)
  claim weighings.count(it => not are_apart(it, one)) <= 1

  if weighings.size > 0 { counts_once_a_day(weighings[..weighings.size - 1], one) }
}
