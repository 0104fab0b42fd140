// The lists of tanks and objects that the screens show.
import time
import extra/text_order
import server/backend { Now, User }
import ../share/lab_time
import ./access
import ./advancing { Advance, ShutOut }
import ./model/ladder { Strength }
import ./model/object { Object }
import ./model/tank { Tank }
import ./progress { ObjectSummary }
import ./state { State }
import ./tanks { Setup }

pub data TankSummary {
  key id: Text,
  name: Text,
  setup: Setup,
  ladder: List<Strength>,
  strength: Strength,
  since: time.Date,
  days_complete: time.Date?,  // when its objects will all have their days, unless they have now
  advance: Advance?,          // none at its last strength
  objects: List<ObjectSummary>,
  lifted_out: Int,
  shut_out: List<ShutOut>,  // those of them that couldn't go back after the advance
}

export query tanks(user: User, db: State, now: Now) -> List<TankSummary> {
  var summaries = access.tanks(db, user).map(((id, tank)) => summarize(db, user, id, tank, now))
  text_order.sort_by(edit summaries, summary => summary.name)
  summaries
}

export query tank(user: User, db: State, now: Now, id: Text) -> TankSummary {
  summarize(db, user, id, access.tank(db, user, id), now)
}

export query objects(user: User, db: State, now: Now) -> List<ObjectSummary> {
  by_number(db, user, access.objects(db, user), now)
}

fn summarize(db: State, user: User, id: Str, tank: Tank, now: Moment) -> TankSummary {
  rows = access.objects_in(db, user, id)
  longest = rows.filter_map(((_, object)) => object.time_left(now)).max() else 0s
  var shut_out =
    tank.next_strength().map(next => advancing.shut_out(db, user, id, next, now)) else []
  text_order.sort_by(edit shut_out, it => it.number)
  TankSummary {
    id,
    name: tank.name,
    setup: Setup(tank),
    ladder: tank.ladder,
    strength: tank.strength,
    since: lab_time.date(tank.since),
    days_complete: if longest > 0s { lab_time.date(now + longest) } else { none },
    advance: advancing.next_advance(id, tank),
    objects: by_number(db, user, rows, now),
    lifted_out: access.objects_lifted_from(db, user, id).size,
    shut_out,
  }
}

fn by_number(db: State, user: User, rows: [(Text, Object)], now: Moment) -> List<ObjectSummary> {
  var summaries = rows.map(((id, object)) => progress.summarize(db, user, id, object, now))
  text_order.sort_by(edit summaries, summary => summary.number)
  summaries
}
