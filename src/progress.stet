// How far an object has come, as the screens show it.
import time
import server/backend { User }
import ../share/lab_time
import ./access
import ./model/holdups
import ./model/object { Object }
import ./model/weights { Grams, Hundredths, Steadiness }
import ./state { State }

// Days as they're shown. They're rounded down, so that 30.0 means that 30 have passed.
pub type ShownDays = Decimal(1)

pub fn shown_days(time: Duration) -> ShownDays { ShownDays.units(time / (24h / 10)) }

pub data LastWeight { grams: Grams, day: time.Date, strength: Int }

// An object at its present strength.
pub data Progress {
  strength: Int,
  days: ShownDays,
  days_needed: Int,
  has_days: Bool,
  weighings: Int,
  today: time.Date,
  is_weighed_today: Bool,
  change: Hundredths?,  // between its last two weights, as a percentage
  steadiness: Steadiness,
}

pub type Status = ready | ready_to_finish | soaking | out_of_bath | finished

pub data TankLink { id: Text, name: Text }

pub data ObjectSummary {
  key id: Text,
  number: Text,
  name: Text,
  wood: Text,
  site: Text,
  status: Status,
  tank: TankLink?,
  lifted_from_name: Text?,  // the tank that it would be put back in
  last_weight: LastWeight?,
  progress: Progress?,  // none until it has been in a bath
  holdup: Text?,        // why its tank can't advance, or at the last strength, why it isn't ready
}

pub fn summarize(db: State, user: User, id: Str, object: Object, now: Moment) -> ObjectSummary {
  // It's listed as holding up its tank just when its days, weights or plan would stop an advance.
  claim if succeeds
      and object.soaking.bath is some(bath)
      and db.tanks.row(bath.tank_id)?.next_strength() is some(next) {
    (result.holdup is none) == (object.is_ready(now) and object.next_strength() == next)
  }

  tank = object.tank_id().map(tank_id => (copy tank_id, access.tank(db, user, tank_id)))
  waiting_for = match tank {
    some((_, its_tank)) if its_tank.next_strength() is some(next) =>
      holdups.until_stronger(object, next, now)
    some(_) => holdups.until_ready(object, now)
    none => []
  }

  ObjectSummary {
    id,
    number: object.label.number,
    name: object.label.name,
    wood: object.label.wood,
    site: object.label.site,
    status: status_of(object, now),
    tank: tank.map(((tank_id, its_tank)) => TankLink { id: tank_id, name: its_tank.name }),
    lifted_from_name: object.lifted_from_id().map(tank_id => access.tank(db, user, tank_id).name),
    last_weight: last_weight(object),
    progress: progress_of(object, now),
    holdup: if waiting_for.is_empty() { none } else { holdups.describe(waiting_for) },
  }
}

fn status_of(object: Object, now: Moment) -> Status {
  if object.is_finished { return :finished }
  if object.may_finish(now) { return :ready_to_finish }
  if object.tank_id() is none { return :out_of_bath }
  if object.is_ready(now) { :ready } else { :soaking }
}

fn last_weight(object: Object) -> LastWeight? {
  last = try object.weighings.filter(it => it.strike is none).max_by(it => it.at)
  LastWeight { grams: last.grams, day: lab_time.date(last.at), strength: last.strength }
}

fn progress_of(object: Object, now: Moment) -> Progress? {
  strength = try object.soaking.strength()
  (counted, today) = (object.counted_weighings(), lab_time.date(now))
  Progress {
    strength,
    days: shown_days(object.soaking.credit(strength, now)),
    days_needed: try object.plan.days_at(strength),
    has_days: object.time_left(now) == 0s,
    weighings: counted.size,
    today,
    is_weighed_today: object.weighing_on(today, strength) is not none,
    change: weights.last_two(counted)
      .map(((earlier, later)) => weights.percent_change(earlier.grams, later.grams)),
    steadiness: object.steadiness(now),
  }
}

expect shown_days(24h * 30 - 1ms) == 29.9 and shown_days(24h * 30) == 30
