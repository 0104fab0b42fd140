// The buttons with which a conservator moves an object, lifts it out, puts it back or finishes it.
import calls { Seen }
import icons { Icon }
import widgets/dialog
import ../../share/move_effect { effect_text }
import ../../src/moves { Destination, PutBackQuestion, Whereabouts }
import ../../src/progress { ObjectSummary }
import ./layout { FormButtons }

pub view MoveControls(
  object: ObjectSummary,
  whereabouts: Whereabouts,
  put_back_question: PutBackQuestion?,
) {
  live decision = calls.deciding_on(whereabouts)
  live may_finish = object.status is :ready_to_finish
  var is_moving = false

  // This doesn't follow other people's changes, so what's confirmed is what was shown.
  var asked: PutBackQuestion? = none

  action lift_out() {
    skip if running

    detail = "Its days stop until it goes back into a tank."
    if await dialog.confirm("Lift {object.number} out?", detail: detail, accept: "Lift it out") {
      await Server.moves.lift_out(@decision.seen)
    }
  }

  action finish() {
    skip if running

    detail = "It leaves its tank, and its record is kept."
    if await dialog.confirm("Finish {object.number}?", detail: detail, accept: "Finish it") {
      await Server.moves.finish(@decision.seen)
    }
  }

  if object.tank is not none { <button on.click={lift_out()}>"Lift out"</button> }
  if put_back_question is some(shown) {
    <button on.click={@asked = shown}>"Put back in {shown.tank}"</button>
  }
  <button
    class.primary={not @may_finish and object.status is not :finished}
    on.click={@is_moving = true}
  >
    <Icon name={icons.arrow_right_left}/>
    if object.tank is none { "Put in a tank" } else { "Move" }
  </button>
  if @may_finish {
    <button class="primary" on.click={finish()}>
      <Icon name={icons.check}/>"Finish treatment"
    </button>
  }
  if @is_moving {
    <MoveDialog object={object} on.close={@is_moving = false}/>
  }
  if @asked is some(shown) {
    <PutBackDialog object={object} question={shown} on.close={@asked = none}/>
  }
}

// dialog.confirm would drop its question when the button goes, and this stays to give the reason.
view PutBackDialog(object: ObjectSummary, question: PutBackQuestion, on.close) {
  live strength = question.offer.to.strength

  <dialog.AlertDialog aria-label="Put back" on.close={on.close()}>
    <form
      on.submit={
        // allow(unchecked-edit): no refresh changes a question, and the server says what has changed
        await Server.moves.put_back(Seen.of(question.offer))
        await on.close()
      }
    >
      <hgroup>
        <h2>"Put {object.number} back in {question.tank} at {@strength}%?"</h2>
        <p>"It keeps all the days that it has been credited."</p>
      </hgroup>
      if question.refusal is some(reason) {
        <p class="alert warning">{reason}</p>
      } else {
        <p>{effect_text(object.progress?.strength, @strength)}</p>
      }
      <FormButtons label="Put it back" on.cancel={on.close()}/>
    </form>
  </dialog.AlertDialog>
}

view MoveDialog(object: ObjectSummary, on.close) {
  live found = Server.moves.destinations(object.id)

  <dialog.Dialog aria-label="Choose a tank" on.close={on.close()}>
    <div class="stack">
      <hgroup>
        <h2>"Where should {object.number} go?"</h2>
        <p>"It keeps all the days that it has been credited."</p>
      </hgroup>
      if @found is some(destinations) {
        if destinations.is_empty() { <p class="empty">"There's no other tank."</p> }
        <ul class="list destinations">
          for destination in destinations.sorted_by(it => order_of(it, object)) {
            <DestinationRow
              destination={destination}
              from={object.progress?.strength}
              on.moved={on.close()}
            />
          }
        </ul>
      }
      <div class="row"><button class="end" on.click={on.close()}>"Cancel"</button></div>
    </div>
  </dialog.Dialog>
}

// The likeliest choices come first: tanks at the object's own strength, and then the strongest.
fn order_of(destination: Destination, object: ObjectSummary) -> (Bool, Bool, Int) {
  strength = destination.move.to.strength
  (destination.refusal is not none, object.progress?.strength != strength, -strength)
}

view DestinationRow(destination: Destination, from: Int?, on.moved) {
  live decision = calls.deciding_on(destination.move)

  <li>
    <div>
      "{destination.name}, {destination.move.to.strength}%"
      <small>{destination.refusal else effect_text(from, destination.move.to.strength)}</small>
    </div>
    if destination.refusal is none {
      <button
        aria-label="Move here: {destination.name}"
        on.click={
          await Server.moves.move(@decision.seen)
          await on.moved()
        }
      >
        "Move here"
      </button>
    }
  </li>
}
