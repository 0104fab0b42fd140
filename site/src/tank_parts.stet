// The parts that show a tank, on its card and on its own screen.
import calls
import icons { Icon }
import locale
import widgets/dialog
import widgets/toasts
import ../../src/advancing { Advance }
import ../../src/overview { TankSummary }
import ../../src/progress { ObjectSummary }
import ./object_parts { percent_done }

// The objects that the tank is waiting for, with the one that needs the most days first.
pub fn holding_up(tank: TankSummary) -> List<ObjectSummary> {
  tank.objects.filter(object => object.holdup is not none).sorted_by(object => -tenths_left(object))
}

fn tenths_left(object: ObjectSummary) -> Int {
  progress = object.progress else return 0
  max(0, progress.days_needed * 10 - progress.days.units)
}

// An empty tank could advance too, but nobody needs to be told so.
pub fn is_ready(tank: TankSummary) -> Bool {
  tank.advance is not none and not tank.objects.is_empty() and holding_up(tank).is_empty()
}

pub view TankBadge(tank: TankSummary) {
  live waiting = holding_up(tank).size

  if tank.objects.is_empty() {
    <span class="badge">"Empty"</span>
  } else if tank.advance is none {
    <span class="badge primary">"Last strength"</span>
  } else if @waiting == 0 {
    <span class="badge success">"Ready to advance"</span>
  } else {
    <span class="badge warning">"Waiting for {@waiting} of {tank.objects.size}"</span>
  }
}

pub view DaysComplete(tank: TankSummary) {
  <span class="muted days-complete">
    if tank.days_complete is some(day) { "Days complete on {locale.date(day)}" }
  </span>
}

pub view LiftedOut(tank: TankSummary) {
  if tank.lifted_out > 0 {
    <p class="lifted-out">
      "{tank.lifted_out.with_noun("object is", "objects are")} out of this tank."
    </p>
  }
}

// A tank's strengths, with the ones that it has been through filled in.
pub view LadderSteps(ladder: [Int], strength: Int) {
  <ol class="ladder" aria-label="Strengths">
    for step in ladder {
      <li class.reached={step <= strength} aria-current={if step == strength { "step" }}>
        "{step}%"
      </li>
    }
  </ol>
}

// A stronger bath is drawn darker.
pub fn wax_opacity(strength: Int) -> F64 { 0.15 + F64(strength) * 0.007 }

// Each object is a plank, which fills up as its days pass.
pub view TankDrawing(tank: TankSummary) {
  <div class="tank-drawing" aria-hidden="true">
    <div class="bath" style.opacity={wax_opacity(tank.strength)}></div>
    <div class="planks">
      for object in tank.objects {
        progress = object.progress else continue
        <span class="plank" class.ready={object.holdup is none}>
          <span style.height="{percent_done(progress.days, progress.days_needed)}%"></span>
        </span>
      }
    </div>
  </div>
}

// A tank that has nothing in it, and nothing to come back, is refilled instead.
pub fn offered_advance(tank: TankSummary) -> Advance? {
  if tank.objects.is_empty() and tank.lifted_out == 0 { none } else { tank.advance }
}

const most_named = 10

fn advance_detail(tank: TankSummary, next: Int) -> Text {
  effect: Text = if tank.objects.is_empty() {
    "There's nothing in this tank."
  } else {
    "Its objects start their days at {next}%, and will need weighing afresh. This can't be undone."
  }

  count = tank.shut_out.size
  if count == 0 { return effect }
  var lines = tank.shut_out[..min(count, most_named)].map(it => Text("• {it.reason}"))
  if count > most_named { lines.push("and {count - most_named} more") }
  counted = count.with_noun("object that's", "objects that are")
  "{effect}\n\n{counted} out of this tank couldn't be put back at {next}%:\n{lines.join("\n")}"
}

// This stays drawn while the tank isn't ready, so that it notices if someone else advances it.
pub view AdvanceButton(tank: TankSummary, advance: Advance) {
  live decision = calls.deciding_on(advance)

  action confirm_and_advance() {
    skip if running

    (name, next) = (copy tank.name, advance.next)
    warned_of = tank.shut_out.map(it => it.id)
    is_sure = await dialog.confirm(
      "Advance {name} to {next}%?",
      detail: advance_detail(tank, next),
      accept: "Advance",
    )

    if not is_sure { return }
    await Server.advancing.advance(@decision.seen, warned_of)
    toasts.show("{name} is now at {next}%.", kind: :success)
  }

  <button
    class.primary={is_ready(tank)}
    disabled={not holding_up(tank).is_empty()}
    aria-label="Advance to {advance.next}%: {tank.name}"
    on.click={confirm_and_advance()}
  >
    <Icon name={icons.chevrons_up}/>
    "Advance to {advance.next}%"
  </button>
}
