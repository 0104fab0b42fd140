// What's coming, as a timeline of the tanks and a month of days.
import icons { Icon }
import locale
import time
import ../../src/calendar { Event }
import ./layout { Shell }
import ./timeline { Timeline }

view CalendarScreen(edit month: time.YearMonth? = none) at "/calendar" in Shell {
  live ahead = await Server.calendar.ahead()
  live this_month = @ahead.today.year_month()
  live shown = @month else @this_month

  <title>"Calendar"</title>
  <header>
    <hgroup>
      <h1>"Calendar"</h1>
      <p>
        "These are the earliest dates, by days alone. A weight that hasn't settled will delay them."
      </p>
    </hgroup>
  </header>
  if @ahead.courses.is_empty() {
    <p class="empty">"Nothing is soaking, so there's nothing to forecast."</p>
  } else {
    <Timeline courses={@ahead.courses} today={@ahead.today}/>
    <div class="row month-heading">
      <h2>{locale.date(@shown.first_day(), :month_and_year)}</h2>
      <button
        class="icon end"
        aria-label="Previous month"
        disabled={@shown <= @this_month}
        on.click={@month = @shown.plus_months(-1)}
      >
        <Icon name={icons.chevron_left}/>
      </button>
      <button class="icon" aria-label="Next month" on.click={@month = @shown.plus_months(1)}>
        <Icon name={icons.chevron_right}/>
      </button>
    </div>
    <Month month={@shown} today={@ahead.today} events={@ahead.events}/>
  }
}

// On a phone this becomes a list of just the days that have something in them.
view Month(month: time.YearMonth, today: time.Date, events: [Event]) {
  live days = month.first_day().through(month.last_day())

  if not events.any(event => event.day.year_month() == month) {
    <p class="muted">"Nothing falls due in this month."</p>
  }
  <div class="month">
    for day in @days[..7].sorted_by(day => day.weekday()) key day {
      <div class="weekday" aria-hidden="true">{locale.date(day, :short_weekday)}</div>
    }
    for day in @days key day {
      due = events.filter(event => event.day == day)
      <div
        class="day weekday-{day.weekday()}"
        class.quiet={due.is_empty()}
        aria-current={if day == today { "date" }}
      >
        <time>
          <span class="wide-only">{day.day}</span>
          <span class="narrow-only">{locale.date(day, :month_and_day)}</span>
        </time>
        for i, event in due key i { <EventLink event={event}/> }
      </div>
    }
  </div>
}

view EventLink(event: Event) {
  match event.subject {
    :tank => <a class="event of-tank" href="/tanks/{event.id}">{event.text}</a>
    :object => <a class="event" href="/objects/{event.id}">{event.text}</a>
  }
}
