// The screens on which a conservator registers an object, and edits one.
import calls
import editing { Draft }
import router
import widgets/dialog
import ../../src/model/weights { Tolerance }
import ../../src/objects { Entry, StepEntry }
import ../../src/overview { TankSummary }
import ../../src/records { Record }
import ./layout { Field, FormButtons, Shell }

view NewObjectScreen(tank: Text = "") at "/objects/new" in Shell {
  live tanks = await Server.overview.tanks()
  live strengths = await Server.objects.strengths()
  var draft = Draft<Entry>.blank().preset((edit new) => {
    new.steps.set(@strengths.map(strength => StepEntry { strength, days: none }))
  })

  <title>"Register an object"</title>
  <h1>"Register an object"</h1>
  <form
    class="card long-form"
    edits={edit @draft}
    key={1}
    on.submit={
      id = await Server.objects.register(form)
      form.reset()
      router.replace("/objects/{id}")
    }
  >
    <EntryFields entry={edit @draft}/>
    <PlaceFields tanks={@tanks} tank={tank} wording={:one}/>
    <FormButtons label="Register" on.cancel={router.return_to("/objects")}/>
  </form>
}

view EditObjectScreen(id: Text) at "/objects/{id}/edit" in Shell {
  live entry = await Server.objects.entry_of(id)
  live record = await Server.records.of_object(id)
  var draft = Draft.of(@entry)

  <title>"Edit {@entry.number}"</title>
  <header>
    <h1>"Edit {@entry.number} {@entry.name}"</h1>
    if @record.weighings.is_empty() { <DeleteButton record={@record}/> }
  </header>
  <form
    class="card long-form"
    edits={edit @draft}
    key={id}
    on.submit={
      await Server.objects.update(id, form)
      router.return_to("/objects/{id}")
    }
  >
    <EntryFields entry={edit @draft}/>
    <FormButtons label="Save" on.cancel={router.return_to("/objects/{id}")}/>
  </form>
}

view DeleteButton(record: Record) {
  live decision = calls.deciding_on(record.whereabouts)

  <button
    on.click={
      question: Text = "Delete {record.summary.number}?"
      detail = "Any days that it has been credited go with it."
      if await dialog.confirm(question, detail: detail, accept: "Delete it", is_destructive: true) {
        await Server.objects.delete(@decision.seen)
        router.replace("/objects")
      }
    }
  >
    "Delete"
  </button>
}

view EntryFields(edit entry: Draft<Entry>) {
  <div class="pair">
    <Field label="Number" value={edit @entry.number} required autocomplete="off"/>
    <Field label="Name" value={edit @entry.name} required autocomplete="off"/>
    <Field label="Wood" value={edit @entry.wood}/>
    <Field label="Site" value={edit @entry.site}/>
  </div>
  <label>"Notes" <textarea value={edit @entry.notes}></textarea></label>
  <PlanFields steps={edit @entry.steps} tolerance={edit @entry.tolerance} wording={:one}/>
}

// Whether the fields are for one object, or for a list of them.
pub type Wording = one | many

fn Wording.pick(self, for_one: Str, for_many: Str) -> Text {
  if self is :one { for_one } else { for_many }
}

pub view PlanFields(
  edit steps: Draft<List<StepEntry>>,
  edit tolerance: Draft<Tolerance>,
  wording: Wording,
) {
  <fieldset>
    <legend>"Days that {wording.pick("it needs", "they need")} at each strength"</legend>
    if @steps.is_empty() {
      <p class="alert warning">"Add a tank first. Its strengths will be listed here."</p>
    } else {
      <small class="muted">
        "Leave a strength blank if {wording.pick("this object", "these objects")} won't go through it."
      </small>
    }
    <div class="plan-fields">
      for i, step in @steps {
        <Field
          label="Days at {step.strength.text()}%"
          inputmode="numeric"
          value={edit @steps[i].days}
        />
      }
    </div>
    <div class="pair">
      <Field
        label="Steady within (%)"
        hint="How close {wording.pick("its", "each one's")} last two weights have to be."
        inputmode="decimal"
        value={edit @tolerance}
        required
      />
    </div>
  </fieldset>
}

// `tank` is the id of the one that's chosen to begin with.
pub view PlaceFields(tanks: [TankSummary], tank: Str, wording: Wording) {
  <fieldset>
    <legend>"Where {wording.pick("it goes", "they go")}"</legend>
    <div class="pair">
      <div>
        <label>
          "Tank"
          <select name="tank_id" value={tank}>
            <option value="">"Not in a tank yet"</option>
            for choice in tanks {
              <option value={choice.id}>"{choice.name} ({choice.strength}%)"</option>
            }
          </select>
        </label>
      </div>
      <Field
        label="Soaking since"
        hint="Leave this blank if {wording.pick("it goes", "they go")} in now."
        name="since"
        type="date"
      />
    </div>
  </fieldset>
}
