// These tests break each rule on purpose. The mutations never do, so nothing else would notice if a
// rule were weakened or removed.

const start = Moment.from_seconds(1_800_000_000)

fn sample_lab() -> State {
  var lab = State {}
  lab.tanks.insert("a", Tank { name: "A", ladder: [20, 40, 60], strength: 20, since: start })
  lab
}

// Returns the name of the rule that refuses this edit of the sample lab, or "" if none does.
fn refusal(role: Role, make_edit: fn(edit State)) -> Text {
  before = sample_lab()
  var after = copy before, tx = saved_state.fake_tx("me", start, role.rank())
  make_edit(edit after)
  saved_state.run_rules(before, after, edit tx)
  tx.broken_rule?.text() else ""
}

test "only a conservator can set someone else's name" {
  expect refusal(:technician, lab => lab.names.put("me", "Taro")) == ""
  expect refusal(:conservator, lab => lab.names.put("other", "Taro")) == ""
  expect refusal(:technician, lab => lab.names.put("other", "Taro"))
    == "only a conservator can set someone else's name"
}

fn rename_tank(edit lab: State) {
  _ = lab.tanks.update("a", tank => { tank.name = "B" })
}

test "only a conservator can change a tank" {
  expect refusal(:conservator, lab => rename_tank(edit lab)) == ""
  expect refusal(:technician, lab => rename_tank(edit lab))
    == "only a conservator can change a tank"
}
