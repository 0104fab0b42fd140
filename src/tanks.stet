// Setting up tanks.
import calls { Edit, Seen }
import time
import unicode
import server/backend { Tx, User }
import ./access
import ./backdating
import ./journal
import ./model/ladder { Ladder, Strength }
import ./model/soaking { Bath }
import ./model/spelling
import ./model/tank { Tank, TankName }
import ./rules
import ./state { State }

// `strengths` is a list as it's typed, such as "20, 40, 60".
pub data Setup { name: TankName, strengths: Text }

pub fn Setup.new(tank: Tank) -> Setup {
  Setup { name: tank.name, strengths: ladder.write(tank.ladder) }
}

// A tank that was in use before the app was can say what `strength` it's at, and `since` when.
export mutation add(
  user: User,
  edit db: State,
  edit tx: Tx,
  setup: Setup,
  strength: Strength?,
  since: time.Date?,
) -> Text {
  // It's never backdated to before 2000. The rules can't say so, as the sample's tanks have a past.
  claim if succeeds {
    db.tanks.row(result) is some(tank) and min(tx.now, rules.start_of_2000) <= tank.since
  }

  access.check_conservator(tx, "add a tank")
  id = tx.new_id()
  name = free_name(db, user, id, setup.name)
  steps = read_ladder(setup.strengths)
  first = strength else steps[0]
  check_listed(steps, first)

  start = since.map(day => backdating.start_of(day, tx.now)) else tx.now
  journal.write(edit db, edit tx, [id], "Added {name} at {first}%")
  db.tanks.insert(id, Tank { name, ladder: steps, strength: first, since: start })
  id
}

export mutation update(
  user: User,
  edit db: State,
  edit tx: Tx,
  id: Text,
  change: Edit<Setup>,
) -> Setup {
  access.check_conservator(tx, "change a tank")
  saved = access.tank(db, user, id)
  setup = change.over(Setup(saved))
  tank = Tank {
    ..saved,
    name: free_name(db, user, id, setup.name),
    ladder: read_ladder(setup.strengths),
  }

  if not tank.ladder.has(tank.strength) {
    fail calls.invalid(
      "It's at {tank.strength}% now, so keep that in the list.",
      field: "strengths",
    )
  }

  if tank.name != saved.name {
    journal.write(edit db, edit tx, [id], "Renamed {saved.name} to {tank.name}")
  }

  if tank.ladder != saved.ladder {
    journal.write(
      edit db,
      edit tx,
      [id],
      "Set {tank.name}'s strengths to {ladder.write(tank.ladder)}",
    )
  }

  db.tanks.put(id, tank)
  Setup(tank)
}

// Gives an empty tank a fresh bath, at any of its strengths.
export mutation refill(
  user: User,
  edit db: State,
  edit tx: Tx,
  seen: Seen<Bath>,
  strength: Strength,
) {
  access.check_conservator(tx, "refill a tank")
  id = seen.value.tank_id
  tank = access.tank(db, user, id)
  seen.check_unchanged(Bath { tank_id: id, strength: tank.strength })
  if not db.contents(id).is_empty() {
    fail calls.invalid("{tank.name} has objects in it. Move them out before you refill it.")
  }

  check_listed(tank.ladder, strength)
  journal.write(edit db, edit tx, [id], "Refilled {tank.name} at {strength}%")
  db.tanks.put(id, Tank { ..tank, strength, since: tx.now })
}

// This is for a tank that was added by mistake.
export mutation delete(user: User, edit db: State, edit tx: Tx, id: Text) {
  access.check_conservator(tx, "delete a tank")
  tank = access.tank(db, user, id)
  is_used = not db.contents(id).is_empty()
    or access.objects(db, user).any(((_, object)) => object.soaking.has_left(id))
  if is_used {
    fail calls.invalid("{tank.name} is part of an object's record, so it has to be kept.")
  }

  db.tanks.remove(id)
}

fn check_listed(steps: Ladder, strength: Strength) {
  if not steps.has(strength) {
    fail calls.invalid("Choose one of this tank's strengths.", field: "strength")
  }
}

// Returns the name as it's to be saved, unless a tank other than `id` has it.
fn free_name(db: State, user: User, id: Str, typed: TankName) -> TankName {
  name = TankName.of(unicode.trim(typed)) else fail calls.invalid("Enter a name.", field: "name")

  // A tank may keep the name that it has, even if it was saved with a twin.
  tanks = access.tanks(db, user)
  if tanks.any(((tank_id, tank)) => tank_id == id and tank.name == name) { return name }
  for (other_id, other) in tanks {
    if other_id != id and spelling.key_of(other.name) == spelling.key_of(name) {
      fail calls.invalid("There's already a tank called {other.name}.", field: "name")
    }
  }

  name
}

fn read_ladder(typed: Str) -> Ladder {
  ladder.parse(typed) else fail calls.invalid(
    "List each strength once, as a whole number from 1 to 100, such as 20, 40, 60.",
    field: "strengths",
  )
}
