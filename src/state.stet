// What the server saves, and the rules that it follows. Rows are held in memory, and each change is
// synced to a log on disk before the reply is sent.
import server/members
import server/saved_state { Tx }
import server/store
import ./model/object { Object }
import ./model/spelling
import ./model/tank { Tank }
import ./roles { Role }
import ./rules

// A form shows the message that follows each `where`.
pub type UserName = Text
  where not it.is_blank() and it.char_count() <= 100, "Enter a name of up to 100 characters."

pub data ObjectIndexes {
  tank: store.Index<Text>,         // the id of the tank that it's in
  lifted_from: store.Index<Text>,  // the id of the tank that it would be put back in
  number: store.Index<Text>,
}

pub ObjectIndexes is store.Indexes<Text, Object> {
  fn add_keys(edit self, _id: Text, object: Object) {
    if object.soaking.bath is some(bath) { @tank.add(bath.tank_id) }
    if object.lifted_from_id() is some(tank_id) { @lifted_from.add(tank_id) }

    // This can't be unique, since a lab may have twins that were saved when more was told apart.
    @number.add(spelling.key_of(object.label.number))
  }
}

pub data JournalEntry { at: Moment, author_id: Text, subjects: List<Text>, text: Text }

pub data JournalIndexes { subject: store.Index<Text> }

pub JournalIndexes is store.Indexes<Text, JournalEntry> {
  fn add_keys(edit self, _id: Text, entry: JournalEntry) {
    for subject in entry.subjects { @subject.add(subject) }
  }
}

// Who last sent someone's invitation, and the rank that they had then.
pub data Sender { id: Text, rank: Int }

// Everyone in the lab may see all of these rows.
pub type State {
  // By user id. Show these to others, and not email addresses.
  pub names: store.Table<Text, UserName> = store.Table(),
  pub tanks: store.Table<Text, Tank> = store.Table(),                                     // by id
  pub objects: store.Table<Text, Object, store.InMemory, ObjectIndexes> = store.Table(),  // by id
  pub journal: store.Table<Text, JournalEntry, store.InMemory, JournalIndexes> = store.Table(),
  // By the invited person's id. An invitation that was sent before these were saved has no row.
  pub senders: store.Table<Text, Sender> = store.Table(),
}

pub State is store.Tables

// The objects that are in a tank.
pub fn State.contents(self, tank_id: Str) -> List<Object> {
  claim every object in result { object.tank_id() == tank_id }
  claim every object in result {
    any id: Text { identical(@objects.row(id), some(object)) }
  }

  claim every id: Text {
    if @objects.row(id) is some(object) and object.tank_id() == tank_id { result.has(object) }
  }

  @objects.all_with_key(it => it.tank, tank_id).values()
}

pub const database = saved_state.Database<State>.new()

// Users sign in with an email address that they've shown is theirs. Their session is in a cookie.
pub const store_options: saved_state.Options = saved_state.Options {
  members: members.Options {
    token_transport: :cookie,
    names: :confirmed_emails,
    // This lets an admin who leaves be removed by another.
    top_role: Role.admin.rank(),
  },
}

pub State is saved_state.Stored {
  keeps_members = true
  keeps_jobs = true
  staff_role = Role.conservator.rank()  // The lowest rank for an export that takes `Staff`.

  // This runs after every change, whichever mutation made it. If a rule is broken, nothing is
  // saved.
  fn rules(before: State, after: State, edit tx: Tx) {
    // A new table won't compile until it's listed here. Give it rules too.
    State { names: _, senders: _, tanks: _, objects: _, journal } = after

    check_people(before, after, edit tx)
    check_tanks(before, after, edit tx)
    check_objects(before, after, edit tx)
    check_weighings(before, after, edit tx)

    // The journal's rules stay here, since the `proved require` lines in those functions only pass
    // on to the mutations, which have to prove them, if this function has such a line too.
    old_lines_stand = journal.all_old_rows(before.journal, _ => false)
    kept_old_lines_stand = tx.keeps_rule("the journal is never changed", old_lines_stand)
    proved require kept_old_lines_stand

    new_lines_are_signed = journal.all_new_values(
      before.journal,
      entry => (copy entry.author_id, entry.at),
      ((author_id, at)) => author_id == tx.user_id and at == tx.now,
    )

    kept_new_lines_are_signed =
      tx.keeps_rule("the journal says who made a change, and when", new_lines_are_signed)
    proved require kept_new_lines_are_signed
  }

  // These run after every change too, and on every row when a release first starts.
  fn invariants(before: State, after: State, edit checks: saved_state.Checks) {
    State { tanks, objects, .. } = after

    // This takes two tests, since either an object or its tank may change.
    objects_match = objects.all_new_values(
      before.objects,
      object => object.soaking.bath,
      bath => bath is none or tanks.get(bath?.tank_id else "")?.strength == bath?.strength,
    )
    tanks_match = tanks.all_changes(before.tanks, (id, old_tank, new_tank) => {
      old_tank is none
        or old_tank?.strength == new_tank?.strength
        or after.contents(id).all(object => object.soaking.bath?.strength == new_tank?.strength)
    })

    kept_strengths = checks.keeps_rule(
      "an object is counted at its tank's strength",
      objects_match and tanks_match,
    )
    proved require kept_strengths

    finished_ones_are_out = objects.all_new_values(
      before.objects,
      object => object.is_finished and object.soaking.bath is not none,
      is_left_in => not is_left_in,
    )

    kept_finished = checks.keeps_rule("a finished object isn't in a bath", finished_ones_are_out)
    proved require kept_finished
  }
}

// ## The rules for a change, by subject
// Each is checked before a change is saved. Those that use `keeps_rule` are also proved for every
// mutation. The three that use `guard_rule` aren't, and each says why.

fn is_conservator(tx: Tx) -> Bool { tx.role >= Role.conservator.rank() }

fn check_people(before: State, after: State, edit tx: Tx) {
  // This came with the starter as a check, and stays one, since no treatment depends on a name.
  only_own_name = after.names.all_changes(before.names, (id, _, _) => id == tx.user_id)
  tx.guard_rule(
    "only a conservator can set someone else's name",
    only_own_name or is_conservator(tx),
  )

  // This looks at every row, since it's a change to the sender's account that would break it. A
  // proof starts from any rows and accounts at all, so it can't know that the untouched ones pass.
  senders_stand = after.senders.all().to_list().all(((id, sender)) => {
    rules.may_stay_invited(tx.members.get(id), tx.members.get(sender.id), sender.rank)
  })

  tx.guard_rule("an invitation doesn't outlast its sender's role", senders_stand)
}

fn check_tanks(before: State, after: State, edit tx: Tx) {
  tanks = after.tanks

  may_change_tanks = tanks.all_changes(before.tanks, (_, _, _) => is_conservator(tx))
  kept_may_change_tanks = tx.keeps_rule("only a conservator can change a tank", may_change_tanks)
  proved require kept_may_change_tanks

  advances_are_earned = tanks.all_changes(before.tanks, (id, old_tank, new_tank) => {
    old_tank?.strength == new_tank?.strength
      or before.contents(id).all(object => rules.may_follow(object, old_tank, new_tank, tx.now))
  })

  kept_advances_are_earned =
    tx.keeps_rule("a tank advances one step, when every object in it is ready", advances_are_earned)
  proved require kept_advances_are_earned

  used_tanks_stay = tanks.all_changes(before.tanks, (id, _, new_tank) => {
    new_tank is not none
      or after.objects.all().to_list().all(((_, object)) => rules.has_no_stay_in(object, id))
  })

  kept_used_tanks_stay =
    tx.keeps_rule("a tank that's in an object's record is kept", used_tanks_stay)
  proved require kept_used_tanks_stay

  baths_are_dated = tanks.all_changes(before.tanks, (_, old_tank, new_tank) => {
    rules.dates_its_bath(old_tank, new_tank, tx.now)
  })

  kept_baths_are_dated =
    tx.keeps_rule("a tank's date is when it came to its strength", baths_are_dated)
  proved require kept_baths_are_dated
}

fn check_objects(before: State, after: State, edit tx: Tx) {
  objects = after.objects

  // A proof would need claims that a pasted list's numbers, and the sample's, differ from each
  // other and from the lab's in every spelling. `spelling.key_of` and the list's reader are only
  // tested.
  numbers_are_free = objects.all_changes(before.objects, (_, old_object, new_object) => {
    number = new_object?.label.number else return true
    old_object?.label.number == number
      or objects.count_by(it => it.number, spelling.key_of(number)) == 1
  })

  tx.guard_rule("an object isn't given a number that's taken", numbers_are_free)

  starts_are_fair = objects.all_changes(before.objects, (_, old_object, new_object) => {
    (none, some(object)) = (old_object, new_object) else return true
    tank = if object.tank_id() is some(id) { after.tanks.get(id) } else { none }

    // Only the sample's objects have a past. They come with the lab's first tanks.
    is_sample = tank is not none and before.tanks.size() == 0
    is_sample or rules.starts_afresh(object, tank, tx.now)
  })

  kept_starts_are_fair =
    tx.keeps_rule("an object starts at its first strength, with no unearned days", starts_are_fair)
  proved require kept_starts_are_fair

  credit_is_exact = objects.all_changes(before.objects, (_, old_object, new_object) => {
    rules.keeps_credit(old_object, new_object, tx.now)
  })

  kept_credit_is_exact = tx.keeps_rule("an object keeps its exact credited days", credit_is_exact)
  proved require kept_credit_is_exact

  stays_stand = objects.all_changes(before.objects, (_, old_object, new_object) => {
    rules.keeps_stays(old_object, new_object, tx.now)
  })

  kept_stays_stand = tx.keeps_rule("a stay begins at the move, and is never rewritten", stays_stand)
  proved require kept_stays_stand

  steps_are_earned = objects.all_changes(before.objects, (_, old_object, new_object) => {
    rules.goes_on_when_ready(old_object, new_object, tx.now)
  })

  kept_steps_are_earned =
    tx.keeps_rule("an object goes up or finishes only when it's ready", steps_are_earned)
  proved require kept_steps_are_earned

  may_change_objects = objects.all_changes(before.objects, (_, old_object, new_object) => {
    is_conservator(tx) or rules.only_weighings_differ(old_object, new_object)
  })

  kept_may_change_objects =
    tx.keeps_rule("a technician can only change weighings", may_change_objects)
  proved require kept_may_change_objects
}

fn check_weighings(before: State, after: State, edit tx: Tx) {
  objects = after.objects

  // These two protect the weighings that an object already had.
  old_ones_stand = objects.all_changes(before.objects, (_, old_object, new_object) => {
    rules.keeps_weighings(old_object, new_object, tx.user_id, is_conservator(tx))
  })

  kept_old_ones_stand = tx.keeps_rule("a weighing is never erased or rewritten", old_ones_stand)
  proved require kept_old_ones_stand

  moves_misfile_none = objects.all_changes(before.objects, (_, old_object, new_object) => {
    rules.keeps_weighings_filed(old_object, new_object)
  })

  kept_moves_misfile_none = tx.keeps_rule("a move doesn't misfile a weighing", moves_misfile_none)
  proved require kept_moves_misfile_none

  // These three test the weighings that a change adds.
  new_ones_are_signed = objects.all_changes(before.objects, (_, old_object, new_object) => {
    rules.signs_new_weighings(old_object, new_object, tx.user_id, tx.now)
  })

  kept_new_ones_are_signed =
    tx.keeps_rule("a weighing is its author's, and isn't postdated", new_ones_are_signed)
  proved require kept_new_ones_are_signed

  new_ones_match_their_bath = objects.all_changes(before.objects, (_, old_object, new_object) => {
    rules.files_new_weighings(old_object, new_object)
  })

  kept_new_ones_match_their_bath = tx.keeps_rule(
    "a weighing is filed at the strength that it was taken at",
    new_ones_match_their_bath,
  )
  proved require kept_new_ones_match_their_bath

  new_ones_are_apart = objects.all_changes(before.objects, (_, old_object, new_object) => {
    rules.spaces_new_weighings(old_object, new_object)
  })

  kept_new_ones_are_apart =
    tx.keeps_rule("only one weighing a day counts at a strength", new_ones_are_apart)
  proved require kept_new_ones_are_apart
}
