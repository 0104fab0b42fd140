// The dialogs that add to an object's weighings, and correct them.
import locale
import widgets/dialog
import ../../share/lab_time
import ../../src/records { WeighingLine }
import ../../src/weighings
import ./layout { Field, FormButtons }
import ./object_parts { grams_text }

pub view EarlierWeighingDialog(object_id: Text, on.close) {
  var today = lab_time.date(Clock.now())

  <dialog.Dialog aria-label="Log an earlier weighing" on.close={on.close()}>
    <form
      on.submit={
        // allow(unchecked-edit): The form only suggests today's date, and replaces nothing.
        await Server.weighings.log_earlier(object_id, form)
        on.close()
      }
    >
      <hgroup>
        <h2>"Log an earlier weighing"</h2>
        <p>"It counts at the strength that the object was in at the time."</p>
      </hgroup>
      <Field label="Weight (g)" name="grams" inputmode="decimal" required autofocus/>
      <div class="pair">
        <Field label="Date" name="day" type="date" value={@today} required/>
        <Field label="Time in Japan" name="time_of_day" type="time" required/>
      </div>
      <FormButtons label="Log it" on.cancel={on.close()}/>
    </form>
  </dialog.Dialog>
}

pub view StrikeDialog(object_id: Text, line: WeighingLine, on.close) {
  <dialog.Dialog aria-label="Strike out a weighing" on.close={on.close()}>
    <form
      on.submit={
        await Server.weighings.strike_out(object_id, line.position, form)
        on.close()
      }
    >
      <hgroup>
        <h2>"Strike out {grams_text(line.grams)} on {locale.date(line.day)}?"</h2>
        <p>"It stays in the record, but no longer counts. This can't be undone."</p>
      </hgroup>
      <Field label="What was wrong with it?" name="reason" required autofocus autocomplete="off"/>
      <FormButtons label="Strike it out" on.cancel={on.close()}/>
    </form>
  </dialog.Dialog>
}
