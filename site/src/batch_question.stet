// The question that comes before a batch, and its refusal.
import widgets/dialog
import ../../src/batches { Listed, Question }
import ./move_controls { effect_text }

// Once `is_refused`, it can't be confirmed, and the rest have to be asked about afresh.
pub view QuestionDialog(question: Question, is_refused: Bool, on.confirm, on.untick, on.close) {
  live deed = deed_text(question)
  live stopped = Set.of(question.stops.map(stop => stop.id))

  <dialog.AlertDialog aria-label={@deed} on.close={on.close()}>
    <form on.submit={await on.confirm()}>
      if is_refused {
        <h2>"Nothing was changed"</h2>
      } else {
        <hgroup><h2>"{@deed}?"</h2><p>{detail_text(question)}</p></hgroup>
      }
      if not question.stops.is_empty() {
        <div class="alert warning row">
          <span role="alert">
            "{question.stops.size.with_noun("object stops", "objects stop")} this batch."
          </span>
          <button type="button" class="primary end" on.click={await on.untick()}>
            if question.stops.size == 1 {
              "Untick it"
            } else {
              "Untick those {question.stops.size}"
            }
          </button>
        </div>
      }
      <ul class="list batch-list" aria-label="Objects" tabindex="0" autofocus>
        for stop in question.stops {
          <li class="stop"><div>{stop.number} <small>{stop.reason}</small></div></li>
        }
        for object in question.objects if not is_refused and not @stopped.has(object.id) {
          <li>
            <div>"{object.number} {object.name}" <small>{fate_text(question, object)}</small></div>
          </li>
        }
      </ul>
      <footer>
        if not is_refused {
          <button class.primary={question.stops.is_empty()}>{@deed}</button>
        }
        <button type="button" on.click={on.close()}>"Cancel"</button>
      </footer>
    </form>
  </dialog.AlertDialog>
}

fn deed_text(question: Question) -> Text {
  counted = question.objects.size.with_noun("object", "objects")
  match question.batch.action {
    :move(_) => "Move {counted}"
    :lift_out => "Lift out {counted}"
    :put_back => "Put back {counted}"
    :finish => "Finish {counted}"
    :set_days(_) => "Replan {counted}"
  }
}

fn detail_text(question: Question) -> Text {
  if (question.tank, question.batch.target) is (some(name), some(target)) {
    return "Each goes into {name} at {target.bath.strength}%, and keeps all the days that it has been credited."
  }

  match question.batch.action {
    :lift_out => "Their days stop until they go back into a tank."
    :put_back => "Each goes into the tank that it was lifted out of, and keeps all the days that it has been credited."
    :finish => "They leave their tanks, and their records are kept."
    else => "The days that they have been credited stay as they are."
  }
}

// Where an object is, and what the batch would do to it in particular.
fn fate_text(question: Question, object: Listed) -> Text {
  if (object.lifted_from_name, question.batch.chosen.get(object.id)?.lifted_from)
      is (some(name), some(lifted_from)) {
    strength = lifted_from.bath.strength
    return "Back in {name} at {strength}%. {effect_text(object.strength, strength)}"
  }

  place: Text = match (object.tank, object.strength) {
    (some(name), some(strength)) => "In {name} at {strength}%."
    else => "In no tank."
  }

  if question.batch.target is some(target) {
    return "{place} {effect_text(object.strength, target.bath.strength)}"
  }

  if question.batch.action is not :set_days(_) { return place }
  if object.plan_changes.is_empty() { return "No change." }
  "Changes: {object.plan_changes.join("; ")}."
}
