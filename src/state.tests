// These tests break each rule on purpose. The mutations never do, so nothing else would notice if a
// rule were weakened or removed.

import server/members { Member }
import ./model/object { Label, Step, bowl, on_day, start, steady_bowl, weigh, weigh_at }
import ./model/soaking { Bath, Soaking, Stay }
import ../share/lab_time
import ./model/weights { Strike, Weighing }

const now = on_day(10)

// Tank A has a bowl that's ready, and tank B has one that hasn't been weighed. Both are at 20%.
fn sample_lab() -> State {
  var lab = State {}
  for id in ["a", "b"] {
    lab.tanks.insert(id, Tank { name: id, ladder: [20, 40, 60], strength: 20, since: start })
  }

  var unweighed = bowl()
  unweighed.label.number = "W-2"
  unweighed.soaking.bath = Bath { tank_id: "b", strength: 20 }
  var ready = steady_bowl()
  ready.weighings[0].author_id = "other"
  lab.objects.insert("ready", ready)
  lab.objects.insert("unweighed", unweighed)
  lab.journal.insert("1", line("Added A"))
  lab
}

fn line(text: Str) -> JournalEntry {
  JournalEntry { at: now, author_id: "me", subjects: ["a"], text }
}

// Returns the name of the rule that refuses this edit of the lab, or "" if none does.
fn refusal(role: Role, make_edit: fn(edit State)) -> Text {
  refusal_in(sample_lab(), role, make_edit)
}

fn refusal_in(before: State, role: Role, make_edit: fn(edit State)) -> Text {
  var after = copy before, tx = saved_state.fake_tx("me", now, role.rank())
  make_edit(edit after)
  saved_state.run_rules(before, after, edit tx)
  tx.broken_rule?.text() else ""
}

test "only a conservator can set someone else's name" {
  expect refusal(:technician, lab => lab.names.put("me", "Taro")) == ""
  expect refusal(:conservator, lab => lab.names.put("other", "Taro")) == ""
  expect refusal(:technician, lab => lab.names.put("other", "Taro"))
    == "only a conservator can set someone else's name"
}

// A test's Tx has no accounts, so this asks the rule's function.
test "an invitation doesn't outlast its sender's role" {
  (mika, ben) =
    (Member { id: "m", name: "", role: 5, invited: true }, Member { id: "b", name: "", role: 5 })
  expect rules.may_stay_invited(mika, ben, each(1, 5))
  for sender in [some(Member { ..ben, disabled: true }), Member { ..ben, role: 1 }, none] {
    expect not rules.may_stay_invited(mika, sender, 5)
    expect rules.may_stay_invited(Member { ..mika, invited: false }, sender, 5)
  }
}

test "an object isn't given a number that's taken, but may keep one that it was saved with" {
  rule = "an object isn't given a number that's taken"
  twin = each("W-2", "w-2", "Wー2")
  expect object_refusal(:admin, "ready", it => { it.label.number = twin }) == rule
  expect registration_refusal(it => { it.label.number = twin }) == rule

  var lab = sample_lab()
  _ = lab.objects.update("ready", it => { it.label.number = "W−2" })
  expect object_refusal_in(lab, it => { it.plan.tolerance = 1 }) == ""
  expect object_refusal_in(lab, it => { it.label.number = "W-3" }) == ""
  expect object_refusal_in(lab, it => { it.label.number = twin }) == rule
}

fn rename_tank(edit lab: State) {
  _ = lab.tanks.update("a", tank => { tank.name = "B" })
}

test "only a conservator can change a tank" {
  expect refusal(:conservator, lab => rename_tank(edit lab)) == ""
  expect refusal(:technician, lab => rename_tank(edit lab))
    == "only a conservator can change a tank"
}

// Returns the rule that refuses this edit of one of the sample lab's objects.
fn object_refusal(role: Role, id: Str, make_edit: fn(edit Object)) -> Text {
  refusal(role, lab => { _ = lab.objects.update(id, object => make_edit(edit object)) })
}

// The same for an admin's edit of the bowl in tank A, in a lab that the test has prepared.
fn object_refusal_in(lab: State, make_edit: fn(edit Object)) -> Text {
  refusal_in(lab, :admin, it => {
    _ = it.objects.update("ready", object => make_edit(edit object))
  })
}

test "a technician can only change weighings" {
  rule = "a technician can only change weighings"
  expect object_refusal(:technician, "ready", object => weigh(edit object, 10, 1006)) == ""
  expect object_refusal(:technician, "ready", object => { object.plan.tolerance = 5 }) == rule
  expect object_refusal(:conservator, "ready", object => { object.plan.tolerance = 5 }) == ""
  expect refusal(:technician, lab => lab.objects.remove("unweighed")) == rule
}

test "an object is counted at its tank's strength" {
  rule = "an object is counted at its tank's strength"
  wrong = each(Bath { tank_id: "b", strength: 40 }, Bath { tank_id: "gone", strength: 20 })
  expect object_refusal(:conservator, "ready", object => object.soaking.move_to(wrong, now)) == rule
  expect refusal(:conservator, lab => set_strength(edit lab, "a", 40)) == rule
}

fn strike(edit object: Object, position: Int, author_id: Str = "me") {
  object.weighings[position].strike = Strike { reason: "A slip", author_id }
}

test "a weighing is never erased or rewritten" {
  rule = "a weighing is never erased or rewritten"
  expect object_refusal(:admin, "ready", object => { object.weighings[1].grams = 1 }) == rule
  expect object_refusal(:admin, "ready", object => object.weighings.truncate(1)) == rule
  expect refusal(:admin, lab => lab.objects.remove("ready")) == rule
  expect refusal(:admin, lab => lab.objects.remove("unweighed")) == ""

  expect object_refusal(:technician, "ready", object => strike(edit object, 1)) == ""
  expect object_refusal(:technician, "ready", object => strike(edit object, 0)) == rule
  expect object_refusal(:conservator, "ready", object => strike(edit object, 0)) == ""
  expect object_refusal(:conservator, "ready", object => strike(edit object, 0, "other")) == rule
}

test "a weighing is its author's, and isn't postdated" {
  rule = "a weighing is its author's, and isn't postdated"
  expect object_refusal(:admin, "ready", object => weigh(edit object, 11, 1006)) == rule
  expect object_refusal(:admin, "ready", object => {
    weigh(edit object, 10, 1006)
    object.weighings[2].author_id = "other"
  }) == rule
}

test "a weighing can't come already struck out, in anyone's name" {
  expect object_refusal(:admin, "ready", object => {
    weigh(edit object, 10, 1006)
    strike(edit object, 2, "other")
  }) == "a weighing is its author's, and isn't postdated"
}

// The bowl in tank A has been at 20% for five days, out for one, and at 40% for four.
fn lab_with_a_past() -> State {
  var lab = sample_lab(), object = bowl()
  object.soaking.move_to(none, on_day(5))
  object.soaking.move_to(Bath { tank_id: "a", strength: 40 }, on_day(6))
  set_strength(edit lab, "a", 40)
  lab.objects.put("ready", object)
  lab
}

fn add_weighing(edit lab: State, at: Moment, strength: Int) {
  weighing = Weighing { grams: 1000, at, strength, author_id: "me" }
  _ = lab.objects.update("ready", object => object.weighings.push(weighing))
}

test "a weighing is filed at the strength that it was taken at" {
  rule = "a weighing is filed at the strength that it was taken at"
  expect refusal(:admin, lab => add_weighing(edit lab, now, 40)) == rule

  (at, strength, verdict) = each(
    (start, 20, ""),
    (on_day(5), 20, ""),
    (on_day(6), 40, ""),
    (start - 1ms, 20, rule),
    (on_day(5) + 1ms, 20, rule),
    (on_day(6) - 1ms, 40, rule),
    (on_day(3), 40, rule),
    (now, 20, rule),
  )

  expect refusal_in(lab_with_a_past(), :admin, lab => add_weighing(edit lab, at, strength))
    == verdict
}

test "a move doesn't misfile a weighing" {
  (rule, bath) = ("a move doesn't misfile a weighing", Bath { tank_id: "b", strength: 20 })
  var lab = sample_lab()
  add_weighing(edit lab, now, 20)
  expect object_refusal_in(lab, it => it.soaking.move_to(none, now)) == ""

  // The clock has been set back since this one.
  add_weighing(edit lab, now + 24h, 20)
  expect object_refusal_in(lab, it => it.soaking.move_to(none, now)) == rule
  expect object_refusal_in(lab, it => it.soaking.move_to(bath, now)) == ""

  _ = lab.objects.update("ready", it => strike(edit it, 3))
  expect object_refusal_in(lab, it => it.soaking.move_to(none, now)) == ""
}

test "only one weighing a day counts at a strength" {
  rule = "only one weighing a day counts at a strength"
  midnight = lab_time.start_of(lab_time.date(on_day(9))) + 24h
  for at in [on_day(9), on_day(8), midnight - 1ms] {
    expect refusal(:admin, lab => add_weighing(edit lab, at, 20)) == rule
  }

  expect refusal(:admin, lab => add_weighing(edit lab, midnight, 20)) == ""
  expect refusal(:admin, lab => {
    for _ in 0..2 { add_weighing(edit lab, now, 20) }
  }) == rule

  expect object_refusal(:admin, "ready", object => {
    strike(edit object, 1)
    weigh(edit object, 9, 1004)
  }) == ""
}

fn set_strength(edit lab: State, id: Str, strength: Int, since: Moment = now) {
  _ = lab.tanks.update(id, tank => { tank = Tank { ..tank, strength, since } })
}

test "a tank's date is when it came to its strength" {
  rule = "a tank's date is when it came to its strength"
  var lab = sample_lab()
  lab.objects.remove("unweighed")
  expect refusal_in(lab, :admin, it => set_strength(edit it, "b", 40)) == ""
  expect refusal_in(lab, :admin, it => set_strength(edit it, "b", 40, since: start)) == rule
  expect refusal_in(lab, :admin, it => set_strength(edit it, "b", 20, since: start - 1ms)) == rule

  postdated = Tank { name: "C", ladder: [20], strength: 20, since: now + 1ms }
  expect refusal(:admin, it => it.tanks.insert("c", postdated)) == rule
}

// Returns the rule that refuses a new bowl, which is in tank A since `start` until it's edited.
fn registration_refusal(make_edit: fn(edit Object)) -> Text {
  var object = bowl()
  object.label.number = "W-3"
  make_edit(edit object)
  refusal(:conservator, lab => lab.objects.insert("new", object))
}

test "an object starts at its first strength, with no unearned days" {
  rule = "an object starts at its first strength, with no unearned days"
  expect registration_refusal(_ => {}) == ""
  expect registration_refusal(it => { it.soaking.since = now }) == ""
  expect registration_refusal(it => { it.soaking = Soaking { since: now } }) == ""

  expect registration_refusal(it => it.plan.steps.push(Step { strength: 10, days: 5 })) == rule
  expect registration_refusal(it => { it.soaking.since = start - 1ms }) == rule
  expect registration_refusal(it => { it.soaking.since = now + 1ms }) == rule
  expect registration_refusal(it => { it.soaking = Soaking { since: now + 1ms } }) == rule
  expect registration_refusal(it => it.soaking.move_to(none, now)) == rule
  expect registration_refusal(it => {
    it.soaking = Soaking { since: now }
    it.is_finished = true
  }) == rule
}

test "a tank that was saved with a date before 2000 gives a new object no days from then" {
  rule = "an object starts at its first strength, with no unearned days"
  (since, verdict) = each((rules.start_of_2000, ""), (rules.start_of_2000 - 1us, rule))
  var lab = sample_lab(), object = bowl()
  set_strength(edit lab, "a", 20, since: Moment.from_seconds(0))
  object.label.number = "W-3"
  object.soaking.since = since
  expect refusal_in(lab, :conservator, it => it.objects.insert("new", object)) == verdict
}

test "only an object that comes with the lab's first tanks may have a past" {
  rule = "an object starts at its first strength, with no unearned days"
  var object = bowl()
  object.soaking.move_to(Bath { tank_id: "c", strength: 40 }, now)
  expect refusal_in(State {}, :admin, lab => add_with_tank(edit lab, object)) == ""
  expect refusal(:admin, lab => add_with_tank(edit lab, object)) == rule

  object.soaking.move_to(none, now)
  expect refusal_in(State {}, :admin, lab => add_with_tank(edit lab, object)) == rule
}

fn add_with_tank(edit lab: State, object: Object) {
  lab.tanks.insert("c", Tank { name: "C", ladder: [20, 40], strength: 40, since: now })
  lab.objects.insert("new", Object { ..object, label: Label { number: "W-3", name: "Bowl" } })
}

fn force_advance(edit lab: State, tank_id: Str, object_id: Str, strength: Int) {
  set_strength(edit lab, tank_id, strength)
  _ = lab.objects.update(object_id, it => it.soaking.move_to(Bath { tank_id, strength }, now))
}

test "a tank advances one step, when every object in it is ready" {
  rule = "a tank advances one step, when every object in it is ready"
  expect refusal(:conservator, lab => force_advance(edit lab, "a", "ready", 40)) == ""
  expect refusal(:conservator, lab => force_advance(edit lab, "a", "ready", 60)) == rule
  expect refusal(:conservator, lab => force_advance(edit lab, "b", "unweighed", 40)) == rule
}

test "an object keeps its exact credited days" {
  other_tank = Bath { tank_id: "b", strength: 20 }
  expect object_refusal(:conservator, "ready", it => it.soaking.move_to(other_tank, now)) == ""
  expect object_refusal(:conservator, "ready", it => { it.soaking.since += each(-1ms, 1ms) })
    == "an object keeps its exact credited days"
}

test "a stay begins at the move" {
  expect object_refusal(:conservator, "ready", object => {
    object.soaking.move_to(Bath { tank_id: "b", strength: 20 }, now)
    object.soaking.since += each(1ms, 240h)
  }) == "a stay begins at the move, and is never rewritten"
}

test "a stay is never rewritten, dropped or made up, even if the credit is the same" {
  var lab = sample_lab()
  _ = lab.objects.update("ready", object => {
    object.soaking.move_to(Bath { tank_id: "b", strength: 20 }, start)
    object.soaking.move_to(Bath { tank_id: "a", strength: 20 }, on_day(4))
  })

  var soaking = (lab.objects.get("ready") else never).soaking
  match each(Forgery.all) {
    :other_tank => soaking.past[1].bath.tank_id = "a"
    :other_days => soaking.past[1] = Stay { ..soaking.past[1], since: on_day(-1), until: on_day(3) }
    :dropped => soaking.past = soaking.past[1..]
    // This would let it go straight into any bath.
    :made_up => soaking.past.push(Stay { bath: strongest_bath(), since: now, until: now })
    :unrecorded_move => soaking.bath = Bath { tank_id: "b", strength: 20 }
  }

  expect object_refusal_in(lab, it => { it.soaking = soaking })
    == "a stay begins at the move, and is never rewritten"
}

type Forgery = other_tank | other_days | dropped | made_up | unrecorded_move

fn strongest_bath() -> Bath { Bath { tank_id: "b", strength: 100 } }

fn move_to_stronger_tank(edit lab: State, id: Str, strength: Int) {
  lab.tanks.insert("c", Tank { name: "C", ladder: [strength], strength, since: start })
  _ = lab.objects.update(id, it => it.soaking.move_to(Bath { tank_id: "c", strength }, now))
}

test "an object goes up or finishes only when it's ready" {
  rule = "an object goes up or finishes only when it's ready"
  expect refusal(:conservator, lab => move_to_stronger_tank(edit lab, "ready", 40)) == ""
  expect refusal(:conservator, lab => move_to_stronger_tank(edit lab, "ready", 60)) == rule
  expect refusal(:conservator, lab => move_to_stronger_tank(edit lab, "unweighed", 40)) == rule
  expect object_refusal(:conservator, "ready", it => { it.is_finished = true }) == rule
}

fn finish(edit lab: State, id: Str) {
  _ = lab.objects.update(id, object => {
    object.soaking.move_to(none, now)
    object.is_finished = true
  })
}

test "an object that has all its days isn't finished without a steady weight" {
  var lab = sample_lab()
  for id in ["ready", "unweighed"] { _ = lab.objects.update(id, it => it.plan.steps.truncate(1)) }
  expect refusal_in(lab, :conservator, it => finish(edit it, "ready")) == ""
  expect refusal_in(lab, :conservator, it => finish(edit it, "unweighed"))
    == "an object goes up or finishes only when it's ready"
}

test "nothing advances, moves up or is finished on weights that are too close or too old" {
  (earlier, later) = each((on_day(9), on_day(9) + 12h - 1us), (on_day(-9), on_day(-4) - 1us))
  var lab = sample_lab(), object = bowl()
  object.soaking.since = on_day(-10)
  for at in [earlier, later] { weigh_at(edit object, at, 1000) }
  lab.objects.put("ready", object)
  expect refusal_in(lab, :conservator, it => force_advance(edit it, "a", "ready", 40))
    == "a tank advances one step, when every object in it is ready"

  rule = "an object goes up or finishes only when it's ready"
  expect refusal_in(lab, :conservator, it => move_to_stronger_tank(edit it, "ready", 40)) == rule
  _ = lab.objects.update("ready", it => it.plan.steps.truncate(1))
  expect refusal_in(lab, :conservator, it => finish(edit it, "ready")) == rule
}

test "a finished object isn't in a bath" {
  rule = "a finished object isn't in a bath"
  var lab = sample_lab()
  _ = lab.objects.update("ready", it => it.plan.steps.truncate(1))
  expect object_refusal_in(lab, it => { it.is_finished = true }) == rule

  finish(edit lab, "ready")
  bath = Bath { tank_id: "a", strength: 20 }
  expect object_refusal_in(lab, it => it.soaking.move_to(bath, now)) == rule
  expect object_refusal_in(lab, it => {
    it.soaking.move_to(bath, now)
    it.is_finished = false
  }) == ""
}

test "a tank that's in an object's record is kept" {
  var lab = sample_lab()
  lab.objects.remove("unweighed")
  expect refusal_in(lab, :admin, it => it.tanks.remove("b")) == ""

  _ = lab.objects.update("ready", it => it.soaking.move_to(none, now))
  expect refusal_in(lab, :admin, it => it.tanks.remove("a"))
    == "a tank that's in an object's record is kept"
}

test "the journal says who made a change, and when" {
  honest = line("Something new")
  forged = each(JournalEntry { ..honest, author_id: "other" }, JournalEntry { ..honest, at: start })
  expect refusal(:admin, lab => lab.journal.put("2", forged))
    == "the journal says who made a change, and when"
}

test "the journal is never changed" {
  rule = "the journal is never changed"
  expect refusal(:technician, lab => lab.journal.put("2", line("Something new"))) == ""
  expect refusal(:admin, lab => lab.journal.put("1", line("Something else"))) == rule
  expect refusal(:admin, lab => lab.journal.remove("1")) == rule
}
