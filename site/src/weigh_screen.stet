// The sheet that a technician takes round the tanks, with a field for each object.
import calls
import locale
import widgets/dialog
import ../../src/model/weights { Grams }
import ../../src/overview { TankSummary }
import ../../src/progress { LastWeight, ObjectSummary, Progress }
import ../../src/weighings { OnScale }
import ./layout { Shell }
import ./object_parts { ObjectLink, WeightStatus, grams_text, wood_and_site }

view WeighScreen(edit tank: Text = "", edit only_unsteady: Bool = false) at "/weigh" in Shell {
  live tanks = await Server.overview.tanks()
  live in_use = @tanks.filter(it => not it.objects.is_empty())
  live chosen = @tanks.first_where(it => it.id == @tank)
  live is_empty_or_gone = not @tank.is_empty() and not @in_use.any(it => it.id == @tank)

  <title>"Weigh"</title>
  <header>
    <hgroup><h1>"Weigh"</h1><p>"Type each weight in grams, and press Enter."</p></hgroup>
    <label>
      <input type="checkbox" role="switch" checked={edit @only_unsteady}/>
      "Hide steady objects"
    </label>
    <select aria-label="Tank" class="fitted" value={edit @tank}>
      <option value="">"All tanks"</option>
      if @is_empty_or_gone {
        <option value={@tank}>{@chosen?.name else "Unknown tank"}</option>
      }
      for choice in @in_use { <option value={choice.id}>{choice.name}</option> }
    </select>
  </header>
  if @is_empty_or_gone {
    <NothingToWeigh chosen={@chosen} others={@in_use} on.choose={@tank = value}/>
  } else if @in_use.is_empty() {
    <p class="empty">"There's nothing in the tanks to weigh."</p>
  }
  for shown in @in_use if @tank.is_empty() or shown.id == @tank {
    <TankSheet tank={shown} only_unsteady={@only_unsteady}/>
  }
}

// `chosen` is none if the tank is gone.
view NothingToWeigh(chosen: TankSummary?, others: [TankSummary], on.choose: Text) {
  <div class="empty">
    <p>
      "The chosen tank has nothing to weigh. "
      if chosen is some(tank) { "{tank.name} is empty." } else { "It may have been deleted." }
    </p>
    if others.is_empty() {
      <p>"There's nothing in any other tank either."</p>
    } else {
      <div class="row other-tanks">
        for other in others {
          <button on.click={on.choose(other.id)}>"Go to {other.name}"</button>
        }
      </div>
    }
  </div>
}

view TankSheet(tank: TankSummary, only_unsteady: Bool) {
  live done = tank.objects.count(object => is_weighed(object))

  // One that has just become steady stays, so that the rows don't move under the technician.
  live listed = tank.objects.filter(
    it => not only_unsteady or it.progress?.steadiness != :steady or is_weighed(it)
  )

  fn focus_after(position: Int) {
    rest = @listed[min(position + 1, @listed.size)..]
    if rest.first_where(object => not is_weighed(object)) is some(next) {
      Window.focus("weight-{next.id}")
    }
  }

  <article class="card stack">
    <hgroup>
      <h2>"{tank.name}, {tank.strength}%"</h2>
      <p>"{@done} of {tank.objects.size} weighed today"</p>
    </hgroup>
    if @listed.is_empty() { <p class="muted">"Every object in this tank is steady."</p> }
    <ul class="list weigh-sheet">
      for position, object in @listed {
        progress = object.progress else continue
        <WeighRow object={object} progress={progress} on.logged={focus_after(position)}/>
      }
    </ul>
  </article>
}

fn is_weighed(object: ObjectSummary) -> Bool { object.progress?.is_weighed_today == true }

view WeighRow(object: ObjectSummary, progress: Progress, on.logged) {
  live decision = calls.deciding_on(OnScale { object_id: object.id, strength: progress.strength })

  action log(grams: Grams) {
    skip if running

    day = copy progress.today  // The sheet may refresh while its question is open.
    if object.last_weight is some(last) and is_surprising(last, grams) {
      if not await confirm_weight(object.number, last, grams) { return }
    }

    await Server.weighings.log(@decision.seen, day, grams)
    await on.logged()
  }

  <li tabindex="-1">
    <div class="titled"><ObjectLink object={object}/><small>{wood_and_site(object)}</small></div>
    <div class="titled last-weight">
      if object.last_weight is some(last) {
        <span class="number">{grams_text(last.grams)}</span>
        <small>"{locale.date(last.day, :month_and_day)}, at {last.strength}%"</small>
      }
    </div>
    <WeightStatus object={object}/>
    if progress.is_weighed_today {
      <span class="badge success">"Weighed today"</span>
    } else {
      // A weight belongs to one strength and one day. If either changes before it's sent, the key
      // has the page quote it in a notice, and not leave it in the field or put it back there.
      <form class="row" key="{progress.strength}% on {progress.today}" on.submit={log(form)}>
        <label class="input">
          <input
            id="weight-{object.id}"
            name="grams"
            aria-label="Weight of {object.number}"
            inputmode="decimal"
            autocomplete="off"
            required
          />
          <span>"g"</span>
        </label>
        <button aria-label="Log {object.number}">"Log"</button>
      </form>
    }
  </li>
}

// A change of more than a tenth is likelier to be a slip of the finger than a real one.
fn is_surprising(last: LastWeight, grams: Grams) -> Bool {
  (grams.units - last.grams.units).abs() * 10 > last.grams.units
}

fn confirm_weight(number: Str, last: LastWeight, grams: Grams) -> Bool {
  await dialog.confirm(
    "Is {grams_text(grams)} right?",
    detail: "{number} was {grams_text(last.grams)} when it was last weighed.",
    accept: "Log it",
    decline: "Go back",
  )
}
