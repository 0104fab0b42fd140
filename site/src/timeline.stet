// A row for each tank, with a bar for each strength that it has still to go through.
import locale
import time
import ../../src/calendar { Course, Span }
import ./scales { DayScale }
import ./tank_parts { wax_opacity }

const days_back = 30
const most_month_labels = 10

pub view Timeline(courses: [Course], today: time.Date) {
  live last = courses.filter_map(course => course.spans.last()?.last_day).max() else today
  live days = DayScale { first: today.plus_days(-days_back) else today, last: @last }

  <div class="card timeline">
    <div class="timeline-rows">
      <div class="track months">
        for month in labeled_months(@days) key month {
          <span style.left="{@days.middle_of(month.first_day())}%">{month_label(month)}</span>
        }
      </div>
      for course in courses {
        <a class="name-link" href="/tanks/{course.tank_id}">{course.name}</a>
        <div class="track">
          for span in course.spans { <Bar span={span} days={@days}/> }
          <span class="today" style.left="{@days.middle_of(today)}%" data-tip="Today"></span>
        </div>
      }
    </div>
  </div>
}

view Bar(span: Span, days: DayScale) {
  live left = max(0.0, days.middle_of(span.first_day))
  live dates: Text =
    "{span.strength}%: {locale.date(span.first_day)} to {locale.date(span.last_day)}"

  <span
    class="bar"
    role="img"
    aria-label={@dates}
    data-tip={@dates}
    style.left="{@left}%"
    style.width="{days.middle_of(span.last_day) - @left}%"
  >
    <span class="wax" style.opacity={wax_opacity(span.strength)}></span>
    <span>"{span.strength}%"</span>
  </span>
}

// The months that begin within these days, thinned out so that their names fit.
fn labeled_months(days: DayScale) -> List<time.YearMonth> {
  months = days.first.year_month()
    .through(days.last.year_month())
    .filter(month => month.first_day() >= days.first)
  months.chunks(max(1, months.size.ceil_div(most_month_labels))).map(group => group[0])
}

fn month_label(month: time.YearMonth) -> Text {
  "{locale.date(month.first_day(), :short_month)} ’{(month.year % 100).zero_pad(2)}"
}
