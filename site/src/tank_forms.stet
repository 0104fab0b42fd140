// The dialogs in which a conservator sets up a tank.
import widgets/dialog
import ../../src/tanks
import ./layout { Field, FormButtons }

pub view NewTankDialog(on.close) {
  <dialog.Dialog aria-label="New tank" on.close={on.close()}>
    <form
      on.submit={
        _ = await Server.tanks.add(form)
        on.close()
      }
    >
      <h2>"New tank"</h2>
      <Field label="Name" name="name" required autofocus autocomplete="off"/>
      <Field
        label="Strengths (%)"
        hint="Each strength of wax that this tank goes through."
        name="strengths"
        value="20, 40, 60, 80, 100"
        required
      />
      <fieldset>
        <legend>"If it's already in use"</legend>
        <div class="pair">
          <Field label="Strength now (%)" name="strength" inputmode="numeric"/>
          <Field label="At that strength since" name="since" type="date"/>
        </div>
      </fieldset>
      <FormButtons label="Add tank" on.cancel={on.close()}/>
    </form>
  </dialog.Dialog>
}
