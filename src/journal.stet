// Who did what to each tank and object.
import time
import server/backend { Tx, User }
import ../share/lab_time
import ./access
import ./account
import ./model/object { Object }
import ./state { JournalEntry, State }

pub data Line {
  key id: Text,
  day: time.Date,
  time_of_day: time.TimeOfDay,
  author: Text,
  text: Text,
}

// `subjects` has the ids of the tanks and objects whose screens should show this.
pub fn write(edit db: State, edit tx: Tx, subjects: [Text], text: Str) {
  entry = JournalEntry { at: tx.now, author_id: tx.user_id, subjects, text }
  db.journal.insert(tx.new_id(), entry)
}

// Writes a line for an object, and for the tank that it's in.
pub fn write_about(edit db: State, edit tx: Tx, id: Str, object: Object, text: Str) {
  write(edit db, edit tx, subjects_of(id, object), text)
}

pub fn subjects_of(id: Str, object: Object) -> List<Text> {
  if object.tank_id() is some(tank_id) { [id, tank_id] } else { [id] }
}

// Gives the newest lines first. `id` is a tank's or an object's.
export query about(user: User, db: State, id: Text) -> List<Line> {
  access.journal_about(db, user, id).reversed().map(((line_id, entry)) => Line {
    id: line_id,
    day: lab_time.date(entry.at),
    time_of_day: lab_time.time_of_day(entry.at),
    author: account.name_of(db, entry.author_id),
    text: entry.text,
  })
}
