// When each tank and object will have its days.
import time
import extra/text_order
import server/backend { Now, User }
import ../share/lab_time
import ./access
import ./model/forecast { Stage }
import ./model/object { Object }
import ./model/tank { Tank }
import ./state { State }

pub data Span { key strength: Int, first_day: time.Date, last_day: time.Date }

pub data Course { key tank_id: Text, name: Text, spans: List<Span> }

pub type Subject = tank | object

// `id` is the subject's.
pub data Event { day: time.Date, subject: Subject, id: Text, text: Text }

pub data Calendar { today: time.Date, courses: List<Course> = [], events: List<Event> = [] }

export query ahead(user: User, db: State, now: Now) -> Calendar {
  var calendar = Calendar { today: lab_time.date(now) }
  for (id, tank) in access.tanks(db, user) {
    rows = access.objects_in(db, user, id)
    objects = rows.map(((_, object)) => object)
    stages = forecast.stages(tank, objects, now)
    if stages.is_empty() { continue }

    calendar.courses.push(Course { tank_id: id, name: tank.name, spans: stages.map(span_of) })
    for i, stage in stages {
      text = stage_end(tank, objects, stage, stages.get(i + 1)?.strength, now)
      calendar.events.push(Event { day: lab_time.date(stage.until), subject: :tank, id, text })
    }

    calendar.events += rows.filter_map(((object_id, object)) => days_done(object_id, object, now))
  }

  text_order.sort_by(edit calendar.courses, course => course.name)
  calendar.events.sort_by(event => (event.day, Int(event.subject)))
  calendar
}

fn span_of(stage: Stage) -> Span {
  Span {
    strength: stage.strength,
    first_day: lab_time.date(stage.since),
    last_day: lab_time.date(stage.until),
  }
}

// A tank whose days are already complete is listed today, so say whether it's really ready.
fn stage_end(tank: Tank, objects: [Object], stage: Stage, next: Int?, now: Moment) -> Text {
  strength = next else return "{tank.name}: last day at {stage.strength}%"
  if stage.strength != tank.strength or stage.until > now {
    "{tank.name}: earliest for {strength}%"
  } else if objects.all(object => object.may_go_up_to(strength, now)) {
    "{tank.name}: ready for {strength}%"
  } else {
    "{tank.name}: has its days, but is held up"
  }
}

fn days_done(id: Str, object: Object, now: Moment) -> Event? {
  left = try object.time_left(now)
  if left == 0s { return none }
  text: Text = "{object.label.number} has its days"
  Event { day: lab_time.date(now + left), subject: :object, id, text }
}
