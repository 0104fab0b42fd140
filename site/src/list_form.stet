// The screen on which a conservator pastes a list of objects, and looks it over before saving it.
import calls { CallError }
import editing { Draft }
import fields
import locale
import router
import time
import extra/code_view
import extra/data_table
import widgets/dialog
import widgets/toasts
import ../../src/account
import ../../src/model/object { Label }
import ../../src/object_lists { Listing }
import ../../src/objects { StepEntry }
import ../../src/overview { TankSummary }
import ./layout { FormButtons, Shell }
import ./object_form { PlaceFields, PlanFields }

view NewListScreen(tank: Text = "") at "/objects/paste" in Shell {
  live me = await Server.account.me()
  live tanks = await Server.overview.tanks()
  live strengths = await Server.objects.strengths()

  <title>"Register a list"</title>
  <h1>"Register a list"</h1>
  if @me.is_conservator {
    <ListForm tanks={@tanks} strengths={@strengths} tank={tank}/>
  } else {
    <p class="empty">"Only a conservator can register objects."</p>
  }
}

// What was typed, and the objects that the server read from it.
data Preview { listing: Listing, tank_id: Text?, since: time.Date?, labels: List<Label> }

view ListForm(tanks: [TankSummary], strengths: [Int], tank: Str) {
  var draft = Draft<Listing>.blank().preset((edit new) => {
    new.steps.set(strengths.map(strength => StepEntry { strength, days: none }))
  })

  var preview: Preview? = none

  // A field's own message would go at the first keystroke, and these stay while they're mended.
  var faults = List<Text>()

  fn show_faults(refusal: CallError) {
    if refusal.field != "lines" { fail refusal }
    (@faults, @preview) = (refusal.message.lines().map(line => Text(line)), none)
    Window.focus("faults")
  }

  fn look_over(listing: Listing, tank_id: Text?, since: time.Date?) {
    @faults = []
    labels = await Server.object_lists.preview(listing, tank_id, since) catch e {
      return show_faults(e)
    }

    @preview = Preview { listing, tank_id, since, labels }
  }

  fn register(shown: Preview) {
    await Server.object_lists.register(shown.listing, shown.tank_id, shown.since) catch e {
      return show_faults(e)
    }

    toasts.show("Registered {shown.labels.size.with_noun("object", "objects")}.", kind: :success)
    if shown.tank_id is some(id) {
      router.replace("/tanks/{id}")
    } else {
      router.replace("/objects")
    }
  }

  <form
    class="card long-form list-form"
    edits={edit @draft}
    key={1}
    on.submit={await look_over(form)}
  >
    <div>
      <p class="muted">
        "Paste up to 500 rows from a spreadsheet, with no heading row. Each has a number, a name, and optionally a wood and a site. The plan and the tank below are for each of them."
      </p>
      <code_view.DraftCodeField aria-label="Objects" indent="\t" value={edit @draft.lines}/>
    </div>
    if not @faults.is_empty() {
      <div id="faults" class="alert danger" role="alert" tabindex="0">
        <ul>
          for i, fault in @faults key i { <li>{fault}</li> }
        </ul>
      </div>
    }
    <PlanFields steps={edit @draft.steps} tolerance={edit @draft.tolerance} wording={:many}/>
    <PlaceFields tanks={tanks} tank={tank} wording={:many}/>
    <FormButtons label="Check the list" on.cancel={router.return_to("/objects")}/>
  </form>
  if @preview is some(shown) {
    <PreviewDialog
      preview={shown}
      tank_name={tanks.first_where(it => it.id == shown.tank_id)?.name}
      on.confirm={await register(shown)}
      on.close={@preview = none}
    />
  }
}

data LabelRow { number: Text, name: Text, wood: Text, site: Text }

LabelRow is fields.Fields

view PreviewDialog(preview: Preview, tank_name: Text?, on.confirm, on.close) {
  live deed: Text = "Register {preview.labels.size.with_noun("object", "objects")}"
  live columns = [
    data_table.column("number", "Number"),
    data_table.column("name", "Name", cell_class: "wrap"),
    data_table.column("wood", "Wood", cell_class: "wrap"),
    data_table.column("site", "Site", cell_class: "wrap"),
  ]
  live rows = preview.labels.map(it => LabelRow {
    number: it.number,
    name: it.name,
    wood: it.wood,
    site: it.site,
  })

  live table = data_table.table(@rows, row => row.number, @columns)

  <dialog.AlertDialog class="list-preview" aria-label={@deed} on.close={on.close()}>
    <div class="stack">
      <hgroup><h2>"{@deed}?"</h2><p>{treatment_text(preview, tank_name)}</p></hgroup>
      <data_table.Table table={@table} label="Objects as read" style.max-height="45dvh"/>
      if @table.page_count > 1 { <data_table.Footer table={@table}/> }
      <form on.submit={await on.confirm()}>
        <FormButtons label={@deed} on.cancel={on.close()}/>
      </form>
    </div>
  </dialog.AlertDialog>
}

fn treatment_text(preview: Preview, tank_name: Text?) -> Text {
  days = preview.listing.steps.filter_map(
    step => step.days.map(it => "{it.with_noun("day", "days")} at {step.strength}%")
  )
  place: Text = match (tank_name, preview.since) {
    (some(name), some(day)) => "They have been in {name} since {locale.date(day)}."
    (some(name), none) => "They go into {name} now."
    (none, _) => "They aren't in a tank yet."
  }

  tolerance = locale.number(preview.listing.tolerance)
  "{place} Each needs {days.join(", ")}, and is steady within {tolerance}%."
}
