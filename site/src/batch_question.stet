// The question that comes before a batch, and its refusal.
import widgets/dialog
import ../../src/batches { Question }

// Once `is_refused`, it can't be confirmed, and the rest have to be asked about afresh.
pub view QuestionDialog(question: Question, is_refused: Bool, on.confirm, on.untick, on.close) {
  live deed = deed_text(question)

  <dialog.AlertDialog aria-label={@deed} on.close={on.close()}>
    <form on.submit={await on.confirm()}>
      if is_refused {
        <h2>"Nothing was changed"</h2>
      } else {
        <hgroup><h2>"{@deed}?"</h2><p>{question.detail}</p></hgroup>
      }
      if not question.stops.is_empty() {
        <div class="alert warning row">
          <span role="alert">
            "{question.stops.size.with_noun("object stops", "objects stop")} this batch."
          </span>
          <button type="button" class="primary end" on.click={await on.untick()}>
            if question.stops.size == 1 {
              "Untick it"
            } else {
              "Untick those {question.stops.size}"
            }
          </button>
        </div>
      }
      <ul class="list batch-list" aria-label="Objects" tabindex="0" autofocus>
        for stop in question.stops {
          <li class="stop"><div>{stop.number} <small>{stop.reason}</small></div></li>
        }
        for object in question.objects if not is_refused {
          <li>
            <div>"{object.number} {object.name}" <small>{object.fate}</small></div>
          </li>
        }
      </ul>
      <footer>
        if not is_refused {
          <button class.primary={question.stops.is_empty()}>{@deed}</button>
        }
        <button type="button" on.click={on.close()}>"Cancel"</button>
      </footer>
    </form>
  </dialog.AlertDialog>
}

fn deed_text(question: Question) -> Text {
  counted = question.batch.chosen.size.with_noun("object", "objects")
  match question.action {
    :move(_) => "Move {counted}"
    :lift_out => "Lift out {counted}"
    :put_back => "Put back {counted}"
    :finish => "Finish {counted}"
    :set_days(_) => "Replan {counted}"
  }
}
