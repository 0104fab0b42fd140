// The parts that show how far an object has come.
import locale
import ../../src/model/weights { Grams, Hundredths }
import ../../src/progress { ObjectSummary, ShownDays, Status }

pub fn grams_text(grams: Grams) -> Text { "{locale.number(grams)} g" }

pub fn change_text(percent: Hundredths) -> Text {
  if percent > 0 { "+{percent}%" } else { "{percent}%" }
}

// Either is left out if it isn't known.
pub fn wood_and_site(object: ObjectSummary) -> Text {
  [object.wood, object.site].filter(part => not part.is_blank()).join(" · ")
}

pub view ObjectLink(object: ObjectSummary) {
  <a class="name-link" href="/objects/{object.id}">"{object.number} {object.name}"</a>
}

pub table status_text(status: Status) -> Str {
  :ready           => "Ready"
  :ready_to_finish => "Ready to finish"
  :soaking         => "Soaking"
  :out_of_bath     => "Out of the bath"
  :finished        => "Finished"
}

pub view StatusBadge(status: Status) {
  <span
    class="badge"
    class.success={status is :ready | :ready_to_finish}
    class.primary={status is :soaking}
    class.warning={status is :out_of_bath}
  >
    {status_text(status)}
  </span>
}

pub fn percent_done(days: ShownDays, needed: Int) -> Int {
  if needed == 0 { 100 } else { min(100, days.units * 10 / needed) }
}

pub view DaysMeter(days: ShownDays, needed: Int, is_complete: Bool) {
  <span class="days" class.complete={is_complete}>
    <span class="number">"{days} of {needed}"</span>
    <span class="meter" aria-hidden="true">
      <span style.width="{percent_done(days, needed)}%"></span>
    </span>
  </span>
}

pub view WeightStatus(object: ObjectSummary) {
  progress = object.progress else return

  // A finished object can't be weighed, and nothing waits for its weight.
  if object.status is :finished { return }
  match (progress.change, progress.steadiness) {
    (none, _) | (_, :too_few) => <span class="status">
      if progress.weighings == 0 { "Not weighed yet" } else { "Weighed once" }
    </span>
    (some(percent), :steady) => <span class="status success">"Steady, {change_text(percent)}"</span>
    (some(percent), :changing) => <span class="status warning">
      "Changing, {change_text(percent)}"
    </span>
    (_, :too_old) => <span class="status warning">"Weigh again: last weighing too old"</span>
    (_, :too_close) => <span class="status warning">
      "Weigh again: last two too close together"
    </span>
  }
}
