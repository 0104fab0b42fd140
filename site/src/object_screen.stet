// One object, with its plan, its weighings and where it has been.
import locale
import ../../src/account
import ../../src/journal
import ../../src/progress { ObjectSummary }
import ../../src/records { Record, StayLine, StepLine }
import ./journal_list { JournalList }
import ./layout { Shell }
import ./move_controls { MoveControls }
import ./object_parts { DaysMeter, StatusBadge, WeightStatus, grams_text, wood_and_site }
import ./weighing_forms { EarlierWeighingDialog }
import ./weighings_table { WeighingsTable }
import ./weight_chart { WeightChart }

view ObjectScreen(id: Text) at "/objects/{id}" in Shell {
  live me = await Server.account.me()
  live record = await Server.records.of_object(id)
  live lines = await Server.journal.about(id)
  live object = @record.summary
  var is_logging = false

  <title>"{@object.number} {@object.name}"</title>
  <header>
    <hgroup>
      <h1>"{@object.number} {@object.name}"</h1>
      <p>{wood_and_site(@object)}</p>
    </hgroup>
    if @me.is_conservator {
      <a class="button" href="/objects/{id}/edit">"Edit plan"</a>
      <MoveControls
        object={@object}
        whereabouts={@record.whereabouts}
        put_back_question={@record.put_back_question}
      />
    }
  </header>
  <Figures record={@record}/>
  if @object.holdup is some(holdup) { <p class="alert warning">"This object {holdup}."</p> }
  if not @record.notes.is_blank() { <p class="notes">{@record.notes}</p> }
  <div class="main-and-side">
    <section>
      <div class="row">
        <h2>"Weighings"</h2>
        <span class="end"></span>
        if @object.progress is not none and @object.status is not :finished {
          <button class="ghost" on.click={@is_logging = true}>"Log an earlier weighing"</button>
        }
        if @object.tank is some(tank) {
          <a class="button" href="/weigh?tank={tank.id}">"Weigh now"</a>
        }
      </div>
      <WeightChart weighings={@record.weighings} stays={@record.stays}/>
      <WeighingsTable object_id={id} weighings={@record.weighings}/>
      if not @record.weighings.is_empty() {
        <p><a href="/downloads/weighings/{id}" download="">"Download these as a spreadsheet"</a></p>
      }
    </section>
    <div class="stack">
      <Steps steps={@record.steps} object={@object}/>
      <Stays stays={@record.stays}/>
      <JournalList lines={@lines}/>
    </div>
  </div>
  if @is_logging {
    <EarlierWeighingDialog object_id={id} on.close={@is_logging = false}/>
  }
}

view Figures(record: Record) {
  live object = record.summary

  <dl class="stats">
    <div>
      <dt>"Where it is"</dt>
      <dd>
        if @object.tank is some(tank) {
          <a class="name-link" href="/tanks/{tank.id}">{tank.name}</a>
        } else {
          "No tank"
        }
      </dd>
      <dd><StatusBadge status={@object.status}/></dd>
    </div>
    if @object.progress is some(progress) {
      <div>
        <dt>"Days at {progress.strength}%"</dt>
        <dd>"{progress.days}"</dd>
        <dd>"of {progress.days_needed} needed"</dd>
      </div>
      <div>
        <dt>"Last weight"</dt>
        <dd>{@object.last_weight.map(last => grams_text(last.grams)) else "None"}</dd>
        <dd><WeightStatus object={@object}/></dd>
      </div>
    }
    <div>
      <dt>"Steady within"</dt>
      <dd>"{locale.number(record.tolerance)}%"</dd>
      <dd>"between its last two weights"</dd>
    </div>
  </dl>
}

view Steps(steps: [StepLine], object: ObjectSummary) {
  <section>
    <h2>"Days at each strength"</h2>
    <ul class="list steps">
      for step in steps {
        <li aria-current={if object.progress?.strength == step.strength { "step" }}>
          <span>"{step.strength}%"</span>
          <DaysMeter days={step.days} needed={step.days_needed} is_complete={step.has_days}/>
        </li>
      }
    </ul>
  </section>
}

view Stays(stays: [StayLine]) {
  <section>
    <h2>"Where it has soaked"</h2>
    if stays.is_empty() { <p class="muted">"It hasn't been in a bath yet."</p> }
    <ul class="list stays">
      for i, stay in stays.reversed() key i {
        <li>
          <div>
            "{stay.tank}, {stay.strength}%"
            <small>"{locale.date(stay.first_day)} to {locale.date(stay.last_day)}"</small>
          </div>
          <span class="number">"{stay.days} days"</span>
        </li>
      }
    </ul>
  </section>
}
