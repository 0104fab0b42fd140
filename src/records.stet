// An object's whole record, as its own screen shows it.
import fields
import time
import server/backend { Now, User }
import ../share/lab_time
import ./access
import ./account
import ./model/object { Object }
import ./model/weights { Grams, Hundredths, Weighing }
import ./moves { PutBackQuestion, Whereabouts }
import ./progress { ObjectSummary, ShownDays }
import ./state { State }

pub data StepLine { key strength: Int, days: ShownDays, days_needed: Int, has_days: Bool }

pub data StayLine {
  tank: Text,
  strength: Int,
  first_day: time.Date,
  last_day: time.Date,
  days: ShownDays,
}

pub data WeighingLine {
  key position: Int,
  day: time.Date,
  time_of_day: time.TimeOfDay,
  strength: Int,
  grams: Grams,
  change: Hundredths?,  // from the weighing before it at the same strength, as a percentage
  author: Text,
  strike: Text?,  // who struck it out, and why
  may_strike: Bool,
}

pub WeighingLine is fields.Fields

pub data Record {
  summary: ObjectSummary,
  whereabouts: Whereabouts,
  put_back_question: PutBackQuestion?,
  notes: Text,
  tolerance: Hundredths,
  steps: List<StepLine>,
  stays: List<StayLine>,          // oldest first
  weighings: List<WeighingLine>,  // oldest first
}

export query of_object(user: User, db: State, now: Now, id: Text) -> Record {
  object = access.object(db, user, id)
  Record {
    summary: progress.summarize(db, user, id, object, now),
    whereabouts: moves.whereabouts(id, object),
    put_back_question: moves.put_back_question(db, user, id, object, now),
    notes: object.label.notes,
    tolerance: object.plan.tolerance,
    steps: step_lines(object, now),
    stays: stay_lines(db, user, object, now),
    weighings: weighing_lines(db, user, object),
  }
}

fn step_lines(object: Object, now: Moment) -> List<StepLine> {
  object.plan.steps.map(step => {
    credit = object.soaking.credit(step.strength, now)
    StepLine {
      strength: step.strength,
      days: progress.shown_days(credit),
      days_needed: step.days,
      has_days: credit >= 24h * step.days,
    }
  })
}

fn stay_lines(db: State, user: User, object: Object, now: Moment) -> List<StayLine> {
  object.soaking.stays(now).map(stay => StayLine {
    tank: access.tank(db, user, stay.bath.tank_id).name,
    strength: stay.bath.strength,
    first_day: lab_time.date(stay.since),
    last_day: lab_time.date(stay.until),
    days: progress.shown_days(stay.until - stay.since),
  })
}

pub fn weighing_lines(db: State, user: User, object: Object) -> List<WeighingLine> {
  positions = List.filled_by(object.weighings.size, i => i).sorted_by(i => object.weighings[i].at)
  var lines = List<WeighingLine>(), previous: Weighing? = none
  for position in positions {
    weighing = object.weighings[position]
    lines.push(WeighingLine {
      position,
      day: lab_time.date(weighing.at),
      time_of_day: lab_time.time_of_day(weighing.at),
      strength: weighing.strength,
      grams: weighing.grams,
      change: change_between(previous, weighing),
      author: account.name_of(db, weighing.author_id),
      strike: weighing.strike.map(
        it => "Struck out by {account.name_of(db, it.author_id)}: {it.reason}"
      ),
      may_strike: weighing.strike is none and access.may_strike(user.id, user.role, weighing),
    })

    if weighing.strike is none { previous = weighing }
  }

  lines
}

fn change_between(previous: Weighing?, weighing: Weighing) -> Hundredths? {
  earlier = try previous
  if weighing.strike is not none or earlier.strength != weighing.strength { return none }
  weights.percent_change(earlier.grams, weighing.grams)
}
