// The parts that show how far an object has come.
import locale
import ../../src/model/weights { Grams, Hundredths }
import ../../src/progress { Progress, Status }

pub fn grams_text(grams: Grams) -> Text { "{locale.number(grams)} g" }

pub fn change_text(percent: Hundredths) -> Text {
  if percent > 0 { "+{percent}%" } else { "{percent}%" }
}

pub table status_text(status: Status) -> Str {
  :ready           => "Ready"
  :ready_to_finish => "Ready to finish"
  :soaking         => "Soaking"
  :out_of_bath     => "Out of the bath"
  :finished        => "Finished"
}

pub view StatusBadge(status: Status) {
  <span
    class="badge"
    class.success={status is :ready | :ready_to_finish}
    class.primary={status is :soaking}
    class.warning={status is :out_of_bath}
  >
    {status_text(status)}
  </span>
}

pub fn percent_done(progress: Progress) -> Int {
  if progress.has_days { 100 } else { progress.days.units * 10 / progress.days_needed }
}

pub view DaysMeter(progress: Progress) {
  <span class="days" class.complete={progress.has_days}>
    <span class="number">"{progress.days} of {progress.days_needed}"</span>
    <span class="meter" aria-hidden="true">
      <span style.width="{percent_done(progress)}%"></span>
    </span>
  </span>
}

pub view WeightStatus(progress: Progress) {
  if progress.change is some(percent) {
    if progress.is_steady {
      <span class="status success">"Steady, {change_text(percent)}"</span>
    } else {
      <span class="status warning">"Changing, {change_text(percent)}"</span>
    }
  } else if progress.weighings == 0 {
    <span class="status">"Not weighed yet"</span>
  } else {
    <span class="status">"Weighed once"</span>
  }
}
