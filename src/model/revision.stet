// A change to the plans of many objects. Whatever it leaves blank stays as each object has it.
import ./ladder { Strength }
import ./object { Days, Plan, Step }
import ./weights { Tolerance }

pub data StepChange { key strength: Strength, days: Days? = none, is_taken_out: Bool = false }

pub data Revision { steps: List<StepChange> = [], tolerance: Tolerance? = none }

// A strength for which it says two things, so that neither can be taken for what was meant.
pub fn Revision.unclear_strength(self) -> Strength? {
  // The claim that a batch goes through shares this with the code, and would allow it to name any.
  claim (result is none) == every step in @steps {
    (step.days is none or not step.is_taken_out)
      and @steps.count(it => it.strength == step.strength) <= 1
  }

  @steps.first_where(step => {
    (step.is_taken_out and step.days is not none)
      or @steps.count(other => other.strength == step.strength) > 1
  })?.strength
}

pub fn Revision.applied_to(self, plan: Plan) -> Plan {
  claim every strength in 1..=100 { result.days_at(strength) == @days_at(strength, plan) }
  claim result.tolerance == (@tolerance else plan.tolerance)

  var steps = List<Step>()
  for strength in 1..=100 {
    invariant every step in steps { @days_at(step.strength, plan) == step.days }

    if @days_at(strength, plan) is some(days) { steps.push(Step { strength, days }) }
  }

  Plan { steps, tolerance: @tolerance else plan.tolerance }
}

// The days that a plan is left with at a strength, which are none if it doesn't have that one.
pub fn Revision.days_at(self, strength: Int, plan: Plan) -> Days? {
  claim if @steps.all(it => it.strength != strength or (it.days is none and not it.is_taken_out)) {
    result == plan.days_at(strength)
  }

  claim every step in @steps {
    if step.strength == strength and @steps.count(it => it.strength == strength) == 1 {
      if step.is_taken_out { result is none } else { step.days is none or result == step.days }
    }
  }

  change = @steps.first_where(step => step.strength == strength) else return plan.days_at(strength)
  if change.is_taken_out { return none }
  if change.days is none { plan.days_at(strength) } else { change.days }
}

// Such as "15 days at 40%; 60% taken out".
pub fn Revision.text(self) -> Text {
  var parts = List<Text>()
  for step in @steps.sorted_by(it => it.strength) {
    if step.days is some(days) {
      parts.push("{days.with_noun("day", "days")} at {step.strength}%")
    }

    if step.is_taken_out { parts.push("{step.strength}% taken out") }
  }

  if @tolerance is some(tolerance) { parts.push("steady within {tolerance}%") }
  parts.join("; ")
}

test "a revision adds, changes and takes out strengths, and leaves the rest" {
  steps = [20, 60, 80].map(strength => Step { strength, days: 10 })
  revision = Revision {
    steps: [
      StepChange { strength: 80, is_taken_out: true },
      StepChange { strength: 60, days: 0 },
      StepChange { strength: 40, days: 1 },
      StepChange { strength: 20 },
    ],
  }

  revised = revision.applied_to(Plan { steps, tolerance: 1 })
  expect revised.steps.map(it => "{it.days} at {it.strength}") == ["10 at 20", "1 at 40", "0 at 60"]
  expect revised.tolerance == 1
  expect revision.text() == "1 day at 40%; 0 days at 60%; 80% taken out"
}
