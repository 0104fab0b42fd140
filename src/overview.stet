// What the screens show of the tanks.
import time
import extra/text_order
import server/backend { User }
import ../share/lab_time
import ./access
import ./model/ladder { Strength }
import ./model/tank { Tank }
import ./state { State }

pub data TankSummary {
  key id: Text,
  name: Text,
  ladder: List<Strength>,
  strength: Strength,
  since: time.Date,
}

export query tanks(user: User, db: State) -> List<TankSummary> {
  var summaries = access.tanks(db, user).map(((id, tank)) => summarize(id, tank))
  text_order.sort_by(edit summaries, summary => summary.name)
  summaries
}

fn summarize(id: Str, tank: Tank) -> TankSummary {
  TankSummary {
    id,
    name: tank.name,
    ladder: tank.ladder,
    strength: tank.strength,
    since: lab_time.date(tank.since),
  }
}
