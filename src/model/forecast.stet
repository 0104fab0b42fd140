// The earliest that a tank could go through its remaining strengths. It goes by days alone, since
// nobody can tell when a weight will settle.
import ./object { Object }
import ./tank { Tank }

pub data Stage { strength: Int, since: Moment, until: Moment }

// Begins with the present strength, and ends when no object is left. An object leaves when its plan
// doesn't have the tank's next strength next, since the tank can't advance with it.
pub fn stages(tank: Tank, objects: [Object], now: Moment) -> List<Stage> {
  var found = List<Stage>(), start = now, staying: List<Object> = copy objects
  for strength in tank.ladder.filter(step => step >= tank.strength) {
    if found.last() is some(previous) {
      staying.retain(object => object.plan.next_after(previous.strength) == strength)
    }

    longest = staying.filter_map(object => object.time_left_at(strength, now)).max() else break
    since = if found.is_empty() { tank.since } else { start }
    found.push(Stage { strength, since, until: start + longest })
    start += longest
  }

  found
}
