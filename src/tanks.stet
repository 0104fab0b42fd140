// Setting up tanks.
import calls
import time
import unicode
import server/backend { Tx, User }
import ../share/lab_time
import ./access
import ./journal
import ./model/ladder { Ladder, Strength }
import ./model/spelling
import ./model/tank { Tank, TankName }
import ./state { State }

// `strengths` is a list as it's typed, such as "20, 40, 60".
pub data Setup { name: TankName, strengths: Text }

// A tank that was in use before the app was can say what `strength` it's at, and `since` when.
export mutation add(
  user: User,
  edit db: State,
  edit tx: Tx,
  setup: Setup,
  strength: Strength?,
  since: time.Date?,
) -> Text {
  access.check_conservator(tx, "add a tank")
  id = tx.new_id()
  name = free_name(db, user, id, setup.name)
  steps = read_ladder(setup.strengths)
  first = strength else steps[0]
  if not steps.has(first) {
    fail calls.invalid("Choose one of this tank's strengths.", field: "strength")
  }

  start = since.map(day => lab_time.start_of(day)) else tx.now
  if start > tx.now {
    fail calls.invalid("That day hasn't come yet.", field: "since")
  }

  journal.write(edit db, edit tx, [id], "Added {name} at {first}%")
  db.tanks.insert(id, Tank { name, ladder: steps, strength: first, since: start })
  id
}

// Returns the name as it's to be saved, unless a tank other than `id` has it.
fn free_name(db: State, user: User, id: Str, typed: TankName) -> TankName {
  name = TankName.of(unicode.trim(typed)) else fail calls.invalid("Enter a name.", field: "name")
  for (other_id, other) in access.tanks(db, user) {
    if other_id != id and spelling.key_of(other.name) == spelling.key_of(name) {
      fail calls.invalid("There's already a tank called {other.name}.", field: "name")
    }
  }

  name
}

fn read_ladder(typed: Str) -> Ladder {
  ladder.parse(typed) else fail calls.invalid(
    "List each strength once, as a whole number from 1 to 100, such as 20, 40, 60.",
    field: "strengths",
  )
}
