// A piece of wood, with its plan and its record.
import time
import ../../share/lab_time
import ./ladder { Strength }
import ./soaking { Soaking }
import ./weights { Steadiness, Tolerance, Weighing }

pub type ObjectNumber = Text
  where not it.is_blank() and it.char_count() <= 30, "Enter a number of up to 30 characters."

pub type ObjectName = Text
  where not it.is_blank() and it.char_count() <= 80, "Enter a name of up to 80 characters."

pub type Remark = Text where it.char_count() <= 80, "Keep this to 80 characters."
pub type Notes = Text where it.char_count() <= 2_000, "Keep the notes to 2,000 characters."

// What the object is. None of this affects its treatment.
pub data Label {
  number: ObjectNumber,
  name: ObjectName,
  wood: Remark = "",
  site: Remark = "",
  notes: Notes = "",
}

pub type Days = Int where 0 <= it <= 9_999, "Enter a whole number of days, up to 9,999."

pub data Step { strength: Strength, days: Days }

pub data Plan { steps: List<Step>, tolerance: Tolerance = 0.5 }

pub fn Plan.days_at(self, strength: Int) -> Days? {
  claim (result is none) == every step in @steps { step.strength != strength }
  claim if result is some(days) {
    @steps.any(it => it.strength == strength and it.days == days)
  }

  @steps.first_where(step => step.strength == strength)?.days
}

pub fn Plan.time_at(self, strength: Int) -> Duration? { 24h * (try @days_at(strength)) }

pub fn Plan.has(self, strength: Int) -> Bool { @steps.any(step => step.strength == strength) }

pub fn Plan.next_after(self, strength: Int) -> Strength? {
  claim if result is some(next) { next > strength and @has(next) }
  claim every step in @steps {
    step.strength <= strength or (result is some(next) and next <= step.strength)
  }

  @steps.map(step => step.strength).filter(other => other > strength).min()
}

pub data Object {
  label: Label,
  plan: Plan,
  soaking: Soaking,
  weighings: List<Weighing> = [],  // in the order that they were logged
  is_finished: Bool = false,
}
  // It's never at a strength for which nobody has set its days.
  where soaking.strength() is none or plan.has(soaking.strength() else 0)

pub fn Object.tank_id(self) -> Text? { @soaking.bath?.tank_id }

// The id of the tank that it was last lifted out of, unless it has nowhere to go back to.
pub fn Object.lifted_from_id(self) -> Text? {
  claim (result is none) == (@is_finished or @soaking.bath is not none or @soaking.past.is_empty())

  // It hasn't been in another tank since.
  claim if result is some(tank_id) and @soaking.is_in_order() {
    any last in @soaking.past {
      last.bath.tank_id == tank_id and @soaking.past.all(stay => stay.until <= last.until)
    }
  }

  if @is_finished or @soaking.bath is not none { return none }
  @soaking.past.last()?.bath.tank_id
}

// The weighings that say anything about the object at its present strength.
pub fn Object.counted_weighings(self) -> List<Weighing> {
  claim result == @weighings.filter(it => @counts(it))

  (strength, arrival) = (@soaking.strength(), @soaking.arrival())
  @weighings.filter(
    it => it.strike is none and strength == it.strength and (arrival else it.at) <= it.at
  )
}

// A weighing counts unless it was struck out, is from another strength, or the object has been at
// another since.
pub spec fn Object.counts(self, weighing: Weighing) -> Bool {
  weighing.strike is none
    and @soaking.strength() == weighing.strength
    and every stay in @soaking.past {
      stay.bath.strength == weighing.strength or stay.until <= weighing.at
    }
}

// The weighing that rules out another on this day at this strength. It does so even if it no longer
// counts, because the object has been at another strength since.
pub fn Object.weighing_on(self, day: time.Date, strength: Int) -> Weighing? {
  @weighings.first_where(
    it => it.strike is none and it.strength == strength and lab_time.date(it.at) == day
  )
}

// This can only be true of the present if the clock has been set back.
pub fn Object.is_weighed_after(self, moment: Moment) -> Bool {
  // The claims that a move goes through share this with the code, and would allow it to say true.
  claim (not result) == every it in @weighings { it.strike is not none or it.at <= moment }

  @weighings.any(it => it.strike is none and it.at > moment)
}

// If several reasons apply, this gives the first.
pub fn Object.steadiness(self, now: Moment) -> Steadiness {
  (earlier, later) = weights.last_two(@counted_weighings()) else return :too_few
  if not weights.are_close(earlier.grams, later.grams, @plan.tolerance) { return :changing }
  if @soaking.time_since(later.at, now) > weights.most_time_unweighed { return :too_old }
  if @soaking.time_between(earlier.at, later.at) < weights.least_time_between { return :too_close }
  :steady
}

pub fn Object.is_steady(self, now: Moment) -> Bool {
  claim result
    == (weights.last_two(@counted_weighings()) is some((earlier, later))
      and weights.are_close(earlier.grams, later.grams, @plan.tolerance)
      and @soaking.time_between(earlier.at, later.at) >= 12h
      and @soaking.time_between(later.at, max(now, @soaking.since)) <= 24h * 14)

  @steadiness(now) is :steady
}

// How much longer it needs at a strength. That's none if the strength isn't in its plan.
pub fn Object.time_left_at(self, strength: Int, now: Moment) -> Duration? {
  max(0s, (try @plan.time_at(strength)) - @soaking.credit(strength, now))
}

pub fn Object.time_left(self, now: Moment) -> Duration? {
  @time_left_at(try @soaking.strength(), now)
}

pub fn Object.is_ready(self, now: Moment) -> Bool {
  // It has had all the days that its plan gives for this strength.
  claim if result {
    @soaking.strength() is some(strength) and any step in @plan.steps {
      step.strength == strength and @soaking.credit(strength, now) >= 24h * step.days
    }
  }

  // It has really been weighed twice there, so one weighing is never compared with itself.
  claim if result { @weighings.count(it => @counts(it)) >= 2 }

  // Its last two weights there are within its tolerance.
  claim if result {
    weights.last_two(@counted_weighings()) is some((earlier, later))
      and (later.grams.units - earlier.grams.units).abs() * 10_000
        <= earlier.grams.units * @plan.tolerance.units
  }

  // It spent at least 12 hours in a bath between them.
  claim if result {
    weights.last_two(@counted_weighings()) is some((earlier, later))
      and @soaking.time_between(earlier.at, later.at) >= 12h
  }

  // It has spent at most 14 days in a bath since, even if the clock has been set back past a move.
  claim if result {
    weights.last_two(@counted_weighings()) is some((_, later))
      and @soaking.time_between(later.at, max(now, @soaking.since)) <= 24h * 14
  }

  // So one that's left in its bath is never ready without a weighing from the last 14 days.
  claim if result and @soaking.bath is not none and now - @soaking.since > 24h * 14 {
    @weighings.any(it => it.strike is none and now - it.at <= 24h * 14)
  }

  // Nothing else is asked of it.
  claim if @is_steady(now) and @soaking.strength() is some(strength) {
    result
      == (@plan.days_at(strength) is some(days) and @soaking.credit(strength, now) >= 24h * days)
  }

  @time_left(now) == 0s and @is_steady(now)
}

// The strength that its plan has next, which is the first if it hasn't been in a bath yet.
pub fn Object.next_strength(self) -> Strength? { @plan.next_after(@soaking.strength() else 0) }

// The mutations and `State.rules` both ask this and `may_finish`, so only these claims would notice
// a slip in either.
pub fn Object.may_go_up_to(self, strength: Int, now: Moment) -> Bool {
  // It's ready, unless this is its first bath, and it skips nothing in its plan to get there.
  spec present = @soaking.strength() else 0
  claim result
    == ((present == 0 or @is_ready(now))
      and present < strength
      and (any step in @plan.steps { step.strength == strength })
      and every step in @plan.steps { step.strength <= present or strength <= step.strength })

  @next_strength() == strength and (@soaking.strength() is none or @is_ready(now))
}

pub fn Object.may_finish(self, now: Moment) -> Bool {
  // It's ready, and its plan has nothing stronger.
  claim result
    == (@is_ready(now)
      and every step in @plan.steps { step.strength <= (@soaking.strength() else 0) })

  @is_ready(now) and @next_strength() is none
}
