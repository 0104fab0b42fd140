// The buttons with which a conservator acts on the objects that are ticked.
import calls { Seen }
import widgets/dialog
import widgets/toasts
import ../../src/batches { Action, Question }
import ../../src/model/revision { Revision }
import ../../src/overview
import ./batch_question { QuestionDialog }
import ./choosing { ticks }
import ./layout { Field, FormButtons }

// What has to be filled in before a question can be asked.
type Form = tank | days

// A tank's screen lists nothing that could be put back.
pub view BatchControls(chosen: ticks, offers_put_back: Bool = false) {
  live is_empty = chosen.ids.is_empty()
  var filling: Form? = none

  // This doesn't follow other people's changes, so what's confirmed is what was shown.
  var question: Question? = none
  var is_refused = false

  fn ask(action: Action) {
    asked = await Server.batches.ask(action, chosen.ids)
    (@question, @is_refused, @filling) = (asked, false, none)
  }

  fn confirm(asked: Question) {
    // allow(unchecked-edit): no refresh changes a question, and the server says what has changed
    stops = await Server.batches.confirm(Seen.of(asked.batch))
    if not stops.is_empty() {
      (@question, @is_refused) = (Question { ..asked, stops }, true)
      return
    }

    @question = none
    chosen.clear()
    toasts.show(
      "Done for {asked.batch.chosen.size.with_noun("object", "objects")}.",
      kind: :success,
    )
  }

  fn untick_stops(asked: Question) {
    @is_refused = true
    chosen.set(asked.stops.map(stop => stop.id), false)
    if chosen.ids.is_empty() { @question = none } else { await ask(asked.action) }
  }

  <button disabled={@is_empty} on.click={@filling = :tank}>"Move"</button>
  <button disabled={@is_empty} on.click={await ask(:lift_out)}>"Lift out"</button>
  if offers_put_back {
    <button disabled={@is_empty} on.click={await ask(:put_back)}>"Put back"</button>
  }
  <button disabled={@is_empty} on.click={await ask(:finish)}>"Finish"</button>
  <button disabled={@is_empty} on.click={@filling = :days}>"Set days"</button>
  if @filling is some(:tank) {
    <TankDialog on.choose={await ask(:move(value))} on.close={@filling = none}/>
  }
  if @filling is some(:days) {
    <DaysDialog
      ids={chosen.ids}
      on.revise={await ask(:set_days(value))}
      on.close={@filling = none}
    />
  }
  if @question is some(asked) {
    <QuestionDialog
      question={asked}
      is_refused={@is_refused}
      on.confirm={await confirm(asked)}
      on.untick={await untick_stops(asked)}
      on.close={@question = none}
    />
  }
}

view TankDialog(on.choose: Text, on.close) {
  live found = Server.overview.tanks()

  <dialog.Dialog aria-label="Choose a tank" on.close={on.close()}>
    <div class="stack">
      <h2>"Where should they go?"</h2>
      if @found is some(tanks) {
        if tanks.is_empty() { <p class="empty">"There are no tanks yet."</p> }
        <ul class="list destinations">
          for tank in tanks {
            <li>
              <div>
                "{tank.name}, {tank.strength}%"
                <small>"It holds {tank.objects.size.with_noun("object", "objects")}."</small>
              </div>
              <button aria-label="Move here: {tank.name}" on.click={await on.choose(tank.id)}>
                "Move here"
              </button>
            </li>
          }
        </ul>
      }
      <div class="row"><button class="end" on.click={on.close()}>"Cancel"</button></div>
    </div>
  </dialog.Dialog>
}

view DaysDialog(ids: Set<Text>, on.revise: Revision, on.close) {
  // The fields stay while someone else's change takes an object out of `ids`.
  live latest = Server.batches.strengths(ids)
  live found = calls.keep_previous(@latest)

  strengths = @found.value else return

  <dialog.Dialog aria-label="Set days" on.close={on.close()}>
    // allow(unchecked-edit): the fields start blank, and the question shows what they replace
    <form on.submit={await on.revise(form)}>
      <hgroup>
        <h2>"Set days for {ids.size.with_noun("object", "objects")}"</h2>
        <p>"Whatever you leave blank stays as each object has it."</p>
      </hgroup>
      <div class="plan-fields">
        for strength in strengths {
          <div class="step-change">
            <input type="hidden" name="steps[{strength}].strength" value="{strength}"/>
            <Field label="Days at {strength}%" name="steps[{strength}].days" inputmode="numeric"/>
            <label>
              <input
                type="checkbox"
                name="steps[{strength}].is_taken_out"
                aria-label="Take out {strength}%"
              />
              "Take out"
            </label>
          </div>
        }
      </div>
      <Field label="Steady within (%)" name="tolerance" inputmode="decimal"/>
      <FormButtons label="Continue" on.cancel={on.close()}/>
    </form>
  </dialog.Dialog>
}
