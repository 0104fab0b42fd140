// The tests that `State.rules` makes of each row that a change touches. A row is none before it's
// added, and after it's removed. No mutation calls these, so they're a second opinion.
import ./model/object { Object }

pub fn only_weighings_differ(before: Object?, after: Object?) -> Bool {
  (some(was), some(now)) = (before, after) else return false
  Object { label, plan, soaking, is_finished, weighings: _ } = now
  label == was.label
    and plan == was.plan
    and soaking == was.soaking
    and is_finished == was.is_finished
}
