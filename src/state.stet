// What the server saves, and the rules that it follows. Rows are held in memory, and each change is
// synced to a log on disk before the reply is sent.
import server/members
import server/saved_state
import server/store
import ./model/object { Object }
import ./model/spelling
import ./model/tank { Tank }
import ./roles { Role }
import ./rules

// A form shows the message that follows each `where`.
pub type UserName = Text
  where not it.is_blank() and it.char_count() <= 100, "Enter a name of up to 100 characters."

pub data ObjectIndexes {
  tank: store.Index<Text>,         // the id of the tank that it's in
  lifted_from: store.Index<Text>,  // the id of the tank that it would be put back in
  number: store.Index<Text>,
}

pub ObjectIndexes is store.Indexes<Text, Object> {
  fn add_keys(edit self, _id: Text, object: Object) {
    if object.soaking.bath is some(bath) { @tank.add(bath.tank_id) }
    if object.lifted_from_id() is some(tank_id) { @lifted_from.add(tank_id) }

    // This can't be unique, since a lab may have twins that were saved when more was told apart.
    @number.add(spelling.key_of(object.label.number))
  }
}

pub data JournalEntry { at: Moment, author_id: Text, subjects: List<Text>, text: Text }

pub data JournalIndexes { subject: store.Index<Text> }

pub JournalIndexes is store.Indexes<Text, JournalEntry> {
  fn add_keys(edit self, _id: Text, entry: JournalEntry) {
    for subject in entry.subjects { @subject.add(subject) }
  }
}

// Who last sent someone's invitation, and the rank that they had then.
pub data Sender { id: Text, rank: Int }

// Everyone in the lab may see all of these rows.
pub type State {
  // By user id. Show these to others, and not email addresses.
  pub names: store.Table<Text, UserName> = store.Table(),
  pub tanks: store.Table<Text, Tank> = store.Table(),                                     // by id
  pub objects: store.Table<Text, Object, store.InMemory, ObjectIndexes> = store.Table(),  // by id
  pub journal: store.Table<Text, JournalEntry, store.InMemory, JournalIndexes> = store.Table(),
  // By the invited person's id. An invitation that was sent before these were saved has no row.
  pub senders: store.Table<Text, Sender> = store.Table(),
}

pub State is store.Tables

// The objects that are in a tank.
pub fn State.contents(self, tank_id: Str) -> List<Object> {
  claim every object in result { object.tank_id() == tank_id }
  claim every object in result {
    any id: Text { identical(@objects.row(id), some(object)) }
  }

  claim every id: Text {
    if @objects.row(id) is some(object) and object.tank_id() == tank_id { result.has(object) }
  }

  @objects.all_with_key(it => it.tank, tank_id).values()
}

pub const database = saved_state.Database<State>.new()

// Users sign in with an email address that they've shown is theirs. Their session is in a cookie.
pub const store_options: saved_state.Options = saved_state.Options {
  members: members.Options {
    token_transport: :cookie,
    names: :confirmed_emails,
    // This lets an admin who leaves be removed by another.
    top_role: Role.admin.rank(),
  },
}

pub State is saved_state.Stored {
  keeps_members = true
  keeps_jobs = true
  staff_role = Role.conservator.rank()  // The lowest rank for an export that takes `Staff`.

  // This runs after every change, whichever mutation made it. If a rule is broken, nothing is
  // saved.
  fn rules(before: State, after: State, edit tx: saved_state.Tx) {
    State { names, tanks, objects, journal, senders } = after
    is_conservator = tx.role >= Role.conservator.rank()

    only_own_name = names.all_changes(before.names, (member_id, _, _) => member_id == tx.user_id)
    tx.guard_rule("only a conservator can set someone else's name", only_own_name or is_conservator)

    // This looks at every row, since it's a change to the sender's account that would break it.
    senders_stand = senders.all().to_list().all(((id, sender)) => {
      rules.may_stay_invited(tx.members.get(id), tx.members.get(sender.id), sender.rank)
    })

    tx.guard_rule("an invitation doesn't outlast its sender's role", senders_stand)

    numbers_are_free = objects.all_changes(before.objects, (_, old_object, new_object) => {
      number = new_object?.label.number else return true
      old_object?.label.number == number
        or objects.count_by(it => it.number, spelling.key_of(number)) == 1
    })

    tx.guard_rule("an object isn't given a number that's taken", numbers_are_free)

    may_change_tanks = tanks.all_changes(before.tanks, (_, _, _) => is_conservator)
    kept_tanks = tx.keeps_rule("only a conservator can change a tank", may_change_tanks)
    proved require kept_tanks

    advances_are_earned = tanks.all_changes(before.tanks, (id, old_tank, new_tank) => {
      old_tank?.strength == new_tank?.strength
        or before.contents(id).all(object => rules.may_follow(object, old_tank, new_tank, tx.now))
    })

    kept_advances = tx.keeps_rule(
      "a tank advances one step, when every object in it is ready",
      advances_are_earned,
    )
    proved require kept_advances

    used_tanks_stay = tanks.all_changes(before.tanks, (id, _, new_tank) => {
      new_tank is not none
        or objects.all().to_list().all(((_, object)) => rules.has_no_stay_in(object, id))
    })

    kept_used = tx.keeps_rule("a tank that's in an object's record is kept", used_tanks_stay)
    proved require kept_used

    baths_are_dated = tanks.all_changes(before.tanks, (_, old_tank, new_tank) => {
      rules.dates_its_bath(old_tank, new_tank, tx.now)
    })

    kept_dates = tx.keeps_rule("a tank's date is when it came to its strength", baths_are_dated)
    proved require kept_dates

    starts_are_fair = objects.all_changes(before.objects, (_, old_object, new_object) => {
      (none, some(object)) = (old_object, new_object) else return true
      tank = if object.tank_id() is some(id) { tanks.get(id) } else { none }

      // Only the sample's objects have a past. They come with the lab's first tanks.
      is_sample = tank is not none and before.tanks.size() == 0
      is_sample or rules.starts_afresh(object, tank, tx.now)
    })

    kept_starts = tx.keeps_rule(
      "an object starts at its first strength, with no unearned days",
      starts_are_fair,
    )
    proved require kept_starts

    credit_is_exact = objects.all_changes(before.objects, (_, old_object, new_object) => {
      rules.keeps_credit(old_object, new_object, tx.now)
    })

    kept_credit = tx.keeps_rule("an object keeps its exact credited days", credit_is_exact)
    proved require kept_credit

    stays_stand = objects.all_changes(before.objects, (_, old_object, new_object) => {
      rules.keeps_stays(old_object, new_object, tx.now)
    })

    kept_stays = tx.keeps_rule("a stay begins at the move, and is never rewritten", stays_stand)
    proved require kept_stays

    steps_are_earned = objects.all_changes(before.objects, (_, old_object, new_object) => {
      rules.goes_on_when_ready(old_object, new_object, tx.now)
    })

    kept_steps =
      tx.keeps_rule("an object goes up or finishes only when it's ready", steps_are_earned)
    proved require kept_steps

    may_change_objects = objects.all_changes(before.objects, (_, old_object, new_object) => {
      is_conservator or rules.only_weighings_differ(old_object, new_object)
    })

    kept_objects = tx.keeps_rule("a technician can only change weighings", may_change_objects)
    proved require kept_objects

    weighings_stand = objects.all_changes(before.objects, (_, old_object, new_object) => {
      rules.keeps_weighings(old_object, new_object, tx.user_id, is_conservator)
    })

    kept_weighings = tx.keeps_rule("a weighing is never erased or rewritten", weighings_stand)
    proved require kept_weighings

    weighings_are_honest = objects.all_changes(before.objects, (_, old_object, new_object) => {
      rules.signs_new_weighings(old_object, new_object, tx.user_id, tx.now)
    })

    kept_honest =
      tx.keeps_rule("a weighing is its author's, and isn't postdated", weighings_are_honest)
    proved require kept_honest

    weighings_are_filed = objects.all_changes(before.objects, (_, old_object, new_object) => {
      rules.files_new_weighings(old_object, new_object)
    })

    kept_filing =
      tx.keeps_rule("a weighing is filed at the strength that it was taken at", weighings_are_filed)
    proved require kept_filing

    weighings_stay_filed = objects.all_changes(before.objects, (_, old_object, new_object) => {
      rules.keeps_weighings_filed(old_object, new_object)
    })

    kept_filed = tx.keeps_rule("a move doesn't misfile a weighing", weighings_stay_filed)
    proved require kept_filed

    weighings_are_apart = objects.all_changes(before.objects, (_, old_object, new_object) => {
      rules.spaces_new_weighings(old_object, new_object)
    })

    kept_apart = tx.keeps_rule("only one weighing a day counts at a strength", weighings_are_apart)
    proved require kept_apart

    journal_stands = journal.all_old_rows(before.journal, _ => false)
    kept_journal = tx.keeps_rule("the journal is never changed", journal_stands)
    proved require kept_journal

    journal_is_signed = journal.all_new_values(
      before.journal,
      entry => (copy entry.author_id, entry.at),
      ((author_id, at)) => author_id == tx.user_id and at == tx.now,
    )

    kept_signed = tx.keeps_rule("the journal says who made a change, and when", journal_is_signed)
    proved require kept_signed
  }

  fn invariants(before: State, after: State, edit checks: saved_state.Checks) {
    State { tanks, objects, .. } = after

    // This takes two tests, since either an object or its tank may change.
    objects_match = objects.all_new_values(
      before.objects,
      object => object.soaking.bath,
      bath => bath is none or tanks.get(bath?.tank_id else "")?.strength == bath?.strength,
    )
    tanks_match = tanks.all_changes(before.tanks, (id, old_tank, new_tank) => {
      old_tank is none
        or old_tank?.strength == new_tank?.strength
        or after.contents(id).all(object => object.soaking.bath?.strength == new_tank?.strength)
    })

    kept_strengths = checks.keeps_rule(
      "an object is counted at its tank's strength",
      objects_match and tanks_match,
    )
    proved require kept_strengths

    finished_ones_are_out = objects.all_new_values(
      before.objects,
      object => object.is_finished and object.soaking.bath is not none,
      is_left_in => not is_left_in,
    )

    kept_finished = checks.keeps_rule("a finished object isn't in a bath", finished_ones_are_out)
    proved require kept_finished
  }
}
