// Who may do what. Queries and mutations get their rows from these functions, and don't test the
// user themselves. Everyone who has been invited may see every row, so reading only takes a User.
import calls
import server/backend { Tx, User }
import ./model/object { Object }
import ./model/spelling
import ./model/tank { Tank }
import ./model/weights { Weighing }
import ./roles { Role }
import ./state { JournalEntry, State }

pub fn is_conservator(rank: Int) -> Bool { rank >= Role.conservator.rank() }

// `deed` ends the sentence that a technician is shown.
pub fn check_conservator(tx: Tx, deed: Str) {
  if not is_conservator(tx.role) { fail calls.forbidden("Only a conservator can {deed}.") }
}

// This takes a rank, since the questions that come before a batch are queries.
pub fn check_may_batch(rank: Int) {
  if not is_conservator(rank) {
    fail calls.forbidden("Only a conservator can work on a batch.")
  }
}

pub fn may_strike(user_id: Str, rank: Int, weighing: Weighing) -> Bool {
  weighing.author_id == user_id or is_conservator(rank)
}

// Returns every tank with its id, oldest first.
pub fn tanks(db: State, _user: User) -> List<(Text, Tank)> { db.tanks.all().to_list() }

pub fn tank(db: State, _user: User, id: Str) -> Tank {
  db.tanks.get(id) else fail calls.not_found("There's no such tank.")
}

pub fn objects(db: State, _user: User) -> List<(Text, Object)> { db.objects.all().to_list() }

pub fn object(db: State, _user: User, id: Str) -> Object {
  db.objects.get(id) else fail calls.not_found("There's no such object. It may have been deleted.")
}

pub fn find_object(db: State, _user: User, id: Str) -> Object? { db.objects.get(id) }

pub fn objects_in(db: State, _user: User, tank_id: Str) -> List<(Text, Object)> {
  db.objects.all_with_key(it => it.tank, tank_id).to_list()
}

pub fn object_ids_in(db: State, _user: User, tank_id: Str) -> List<Text> {
  db.objects.all_with_key(it => it.tank, tank_id).keys()
}

// The objects that Put back would send to this tank.
pub fn objects_lifted_from(db: State, _user: User, tank_id: Str) -> List<(Text, Object)> {
  claim every (id, object) in result {
    identical(db.objects.row(id), some(object)) and object.lifted_from_id() == tank_id
  }

  claim every id: Text {
    if db.objects.row(id) is some(object) and object.lifted_from_id() == tank_id {
      result.any(it => it.0 == id)
    }
  }

  db.objects.all_with_key(it => it.lifted_from, tank_id).to_list()
}

pub fn objects_numbered(db: State, _user: User, number: Str) -> List<(Text, Object)> {
  db.objects.all_with_key(it => it.number, spelling.key_of(number)).to_list()
}

// Returns the oldest entries first.
pub fn journal_about(db: State, _user: User, id: Str) -> List<(Text, JournalEntry)> {
  db.journal.all_with_key(it => it.subject, id).to_list()
}
