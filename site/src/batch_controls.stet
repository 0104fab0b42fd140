// The buttons with which a conservator acts on the objects that are ticked.
import calls { Seen }
import widgets/dialog
import widgets/toasts
import ../../src/batches { Action, Question }
import ../../src/overview
import ./batch_question { QuestionDialog }
import ./choosing { ticks }

pub view BatchControls(chosen: ticks) {
  live is_empty = chosen.ids.is_empty()
  var is_choosing_tank = false

  // This doesn't follow other people's changes, so what's confirmed is what was shown.
  var question: Question? = none
  var is_refused = false

  fn ask(action: Action) {
    asked = await Server.batches.ask(action, chosen.ids)
    (@question, @is_refused, @is_choosing_tank) = (asked, false, false)
  }

  fn confirm(asked: Question) {
    stops = await Server.batches.confirm(Seen.of(asked.batch))
    if not stops.is_empty() {
      (@question, @is_refused) = (Question { ..asked, stops }, true)
      return
    }

    @question = none
    chosen.clear()
    toasts.show("Done for {asked.objects.size.with_noun("object", "objects")}.", kind: :success)
  }

  fn untick_stops(asked: Question) {
    @is_refused = true
    chosen.set(asked.stops.map(stop => stop.id), false)
    if chosen.ids.is_empty() { @question = none } else { await ask(asked.batch.action) }
  }

  <button disabled={@is_empty} on.click={@is_choosing_tank = true}>"Move"</button>
  <button disabled={@is_empty} on.click={await ask(:lift_out)}>"Lift out"</button>
  <button disabled={@is_empty} on.click={await ask(:finish)}>"Finish"</button>
  if @is_choosing_tank {
    <TankDialog on.choose={await ask(:move(value))} on.close={@is_choosing_tank = false}/>
  }
  if @question is some(asked) {
    <QuestionDialog
      question={asked}
      is_refused={@is_refused}
      on.confirm={await confirm(asked)}
      on.untick={await untick_stops(asked)}
      on.close={@question = none}
    />
  }
}

view TankDialog(on.choose: Text, on.close) {
  live found = Server.overview.tanks()

  <dialog.Dialog aria-label="Choose a tank" on.close={on.close()}>
    <div class="stack">
      <h2>"Where should they go?"</h2>
      if @found is some(tanks) {
        if tanks.is_empty() { <p class="empty">"There are no tanks yet."</p> }
        <ul class="list destinations">
          for tank in tanks {
            <li>
              <div>
                "{tank.name}, {tank.strength}%"
                <small>"It holds {tank.objects.size.with_noun("object", "objects")}."</small>
              </div>
              <button aria-label="Move here: {tank.name}" on.click={await on.choose(tank.id)}>
                "Move here"
              </button>
            </li>
          }
        </ul>
      }
      <div class="row"><button class="end" on.click={on.close()}>"Cancel"</button></div>
    </div>
  </dialog.Dialog>
}
