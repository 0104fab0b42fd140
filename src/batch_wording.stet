// What's said of each kind of batch, in its question and in the tanks' journals.
import server/backend { User }
import ../share/move_effect { effect_text }
import ./access
import ./batches { Action, Outcome }
import ./model/object { Object }
import ./objects
import ./state { State }

// What the question says of the batch as a whole.
pub fn detail_text(db: State, user: User, action: Action) -> Text {
  match action {
    :move(tank_id) => {
      tank = access.tank(db, user, tank_id)
      "Each goes into {tank.name} at {tank.strength}%, and keeps all the days that it has been credited."
    }
    :lift_out => "Their days stop until they go back into a tank."
    :put_back => "Each goes into the tank that it was lifted out of, and keeps all the days that it has been credited."
    :finish => "They leave their tanks, and their records are kept."
    :set_days(_) => "The days that they have been credited stay as they are."
  }
}

// What the question says of one object: where it is, and what would happen to it in particular.
pub fn fate_text(db: State, user: User, before: Object, after: Object, outcome: Outcome) -> Text {
  strength = before.soaking.strength()
  match outcome {
    :moved(tank) => "{place_text(db, user, before)} {effect_text(strength, tank.strength)}"
    :lifted_out | :finished => place_text(db, user, before)
    :put_back(tank) =>
      "Back in {tank.name} at {tank.strength}%. {effect_text(strength, tank.strength)}"
    :replanned(_) => {
      changes = objects.describe_changes(before, after)
      if changes.is_empty() { "No change." } else { "Changes: {changes.join("; ")}." }
    }
  }
}

fn place_text(db: State, user: User, object: Object) -> Text {
  bath = object.soaking.bath else return "In no tank."
  "In {access.tank(db, user, bath.tank_id).name} at {bath.strength}%."
}

// The line for a tank's journal, when `count` objects in it, or going into it, had this outcome.
pub fn tank_line(outcome: Outcome, count: Int) -> Text {
  counted = count.with_noun("object", "objects")
  match outcome {
    :moved(tank) => "Moved {counted} to {tank.name} at {tank.strength}%"
    :lifted_out => "Lifted {counted} out of the bath"
    :put_back(tank) => "Put {counted} back in {tank.name} at {tank.strength}%"
    :finished => "Finished the treatment of {counted}"
    :replanned(revision) => "Replanned {counted}: {revision.text()}"
  }
}
