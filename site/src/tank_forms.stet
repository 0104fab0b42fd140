// The dialogs in which a conservator sets up a tank.
import calls
import editing { Draft }
import router
import widgets/dialog
import ../../src/model/soaking { Bath }
import ../../src/overview { TankSummary }
import ../../src/tanks
import ./layout { Field, FormButtons }

pub view NewTankDialog(on.close) {
  <dialog.Dialog aria-label="New tank" on.close={on.close()}>
    <form
      on.submit={
        _ = await Server.tanks.add(form)
        on.close()
      }
    >
      <h2>"New tank"</h2>
      <Field label="Name" name="name" required autofocus autocomplete="off"/>
      <Field
        label="Strengths (%)"
        hint="Each strength of wax that this tank goes through."
        name="strengths"
        value="20, 40, 60, 80, 100"
        required
      />
      <fieldset>
        <legend>"If it's already in use"</legend>
        <div class="pair">
          <Field label="Strength now (%)" name="strength" inputmode="numeric"/>
          <Field label="At that strength since" name="since" type="date"/>
        </div>
      </fieldset>
      <FormButtons label="Add tank" on.cancel={on.close()}/>
    </form>
  </dialog.Dialog>
}

pub view EditTankDialog(tank: TankSummary, on.close) {
  var draft = Draft.of(tank.setup)

  action delete() {
    skip if running

    if await dialog.confirm("Delete {tank.name}?", accept: "Delete it", is_destructive: true) {
      await Server.tanks.delete(tank.id)
      router.replace("/")
    }
  }

  <dialog.Dialog aria-label="Edit tank" on.close={on.close()}>
    <form
      edits={edit @draft}
      key={tank.id}
      on.submit={
        await Server.tanks.update(tank.id, form)
        on.close()
      }
    >
      <h2>"Edit tank"</h2>
      <Field label="Name" value={edit @draft.name} required autofocus autocomplete="off"/>
      <Field label="Strengths (%)" value={edit @draft.strengths} required/>
      if tank.objects.is_empty() {
        <button type="button" class="link" on.click={delete()}>"Delete this tank"</button>
      }
      <FormButtons label="Save" on.cancel={on.close()}/>
    </form>
  </dialog.Dialog>
}

pub view RefillDialog(tank: TankSummary, on.close) {
  live decision = calls.deciding_on(Bath { tank_id: tank.id, strength: tank.strength })

  <dialog.Dialog aria-label="Refill tank" on.close={on.close()}>
    <form
      on.submit={
        await Server.tanks.refill(@decision.seen, form)
        on.close()
      }
    >
      <hgroup>
        <h2>"Refill {tank.name}"</h2>
        <p>"An empty tank can start again at any of its strengths."</p>
      </hgroup>
      <label>
        "Strength"
        <select name="strength">
          for step in tank.ladder { <option value={step}>"{step}%"</option> }
        </select>
      </label>
      <FormButtons label="Refill it" on.cancel={on.close()}/>
    </form>
  </dialog.Dialog>
}
