import calls { Edit, ExportCall }
import tasks
import server/scenarios { TestClient, kill, move_clock, start, stored_rows, wait }
import ./main { play }
import ./model/revision { StepChange }
import ./objects { StepEntry }
import ./records
import ./scenes {
  act, add_object, add_tank, advance_tank, batch_call, conservator, delete_object, entry,
  four_tanks, journal_of, lab_rows, lift_out, make_steady, move_call, move_object, put_back, refill,
  stops_of, summary, tank_summary, technician, weigh,
}

with scenarios

fn tanks_of(client: TestClient, ids: [Text]) -> List<Text> {
  ids.map(id => summary(client, id).tank?.name else "none")
}

fn days_at_20(client: TestClient, ids: [Text]) -> List<Text> {
  ids.map(id => "{client.send(Server.records.of_object(id)).steps[0].days}")
}

fn plan_of(client: TestClient, id: Str) -> Text {
  record = client.send(Server.records.of_object(id))
  "{record.steps.map(it => "{it.days_needed} at {it.strength}").join(", ")}, {record.tolerance}%"
}

fn setting(strength: Int, days: Int) -> Action {
  :set_days(Revision { steps: [StepChange { strength, days }] })
}

fn taking_out(strength: Int) -> Action {
  :set_days(Revision { steps: [StepChange { strength, is_taken_out: true }] })
}

const is_finished = "Its treatment is finished. It can only be changed from its own screen."
const has_moved = "It has changed tank or strength since you were asked."

test "objects that aren't ready stop a move up, and the rest go together with their days" {
  play(() => {
    aiko = conservator()
    (a, b, c, _) = four_tanks(aiko)
    one = add_object(aiko, a, "W-1")
    wait(48h)
    (two, four) = (add_object(aiko, b, "W-2"), add_object(aiko, b, "W-4"))
    wait(24h * 6)
    three = add_object(aiko, a, "W-3")
    wait(72h)
    weigh(aiko, four, 1000)
    make_steady(aiko, [one, two, three])
    weigh(aiko, four, 1006)

    expect act(aiko, :move(c), [four, three, two, one]) == [
      "W-3: W-3 can't go up to 40% yet: it needs 6 more days.",
      "W-4: W-4 can't go up to 40% yet: it is still gaining weight (+0.60%).",
    ]
    earlier = [a, b, c].map(tank => journal_of(aiko, tank))
    expect act(aiko, :move(c), [one, two]).is_empty()
    expect tanks_of(aiko, [one, two, three, four]) == ["Tank C", "Tank C", "Tank A", "Tank B"]
    expect days_at_20(aiko, [one, two]) == ["12.0", "10.0"]
    expect summary(aiko, each(one, two)).holdup == "needs 10 more days and 2 more weighings"

    expect journal_of(aiko, a) == ["Moved 1 object to Tank C at 40%"] + earlier[0]
    expect journal_of(aiko, b) == ["Moved 1 object to Tank C at 40%"] + earlier[1]
    expect journal_of(aiko, c) == ["Moved 2 objects to Tank C at 40%"] + earlier[2]
    expect journal_of(aiko, two) == ["Moved W-2 to Tank C at 40%", "Registered W-2"]
  })
}

test "objects that are lifted out and put back together keep their own days" {
  play(() => {
    aiko = conservator()
    (a, b, _, _) = four_tanks(aiko)
    two = add_object(aiko, a, "W-2")
    wait(48h)
    one = add_object(aiko, a, "W-1")
    [three, shelved] = ["W-3", "W-5"].map(
      number => aiko.send(Server.objects.register(entry(number), none, none))
    ) else never
    wait(72h)
    expect act(aiko, :lift_out, [one, two]).is_empty()
    expect journal_of(aiko, a)[..2] == ["Lifted 2 objects out of the bath", "Registered W-1"]
    expect journal_of(aiko, one)[0] == "Lifted W-1 out of its bath"
    wait(48h)
    expect act(aiko, :move(b), [one, two, three]).is_empty()
    expect journal_of(aiko, b) == ["Moved 3 objects to Tank B at 20%", "Added Tank B at 20%"]
    wait(24h)
    expect days_at_20(aiko, [one, two, three]) == ["4.0", "6.0", "1.0"]

    four = add_object(aiko, a, "W-4")
    expect act(aiko, :move(b), [one, four]) == ["W-1: It's already in Tank B."]
    expect act(aiko, :lift_out, [one, shelved]) == ["W-5: It isn't in a tank."]
  })
}

test "an old weighing stops a finish, and a finished object stops any batch" {
  play(() => {
    aiko = conservator()
    (_, _, _, d) = four_tanks(aiko)
    [one, two, three] = ["W-1", "W-2", "W-3"].map(
      number => aiko.send(Server.objects.register(entry(number, 10, [60]), d, none))
    ) else never
    make_steady(aiko, [three], strength: 60)
    wait(24h * 14)
    make_steady(aiko, [one, two], strength: 60)

    expect act(aiko, :finish, [one, two, three]) == [
      "W-3: W-3 can't be finished yet: it needs another weighing (its last weighing is too old).",
    ]
    expect act(aiko, :finish, [one, two]).is_empty()
    expect [one, two, three].map(id => summary(aiko, id).status) == [:finished, :finished, :soaking]
    expect journal_of(aiko, d)[..2] == ["Finished the treatment of 2 objects", "Registered W-3"]
    expect journal_of(aiko, one)[0] == "Finished W-1's treatment"

    for action in [Action.move(d), :lift_out, :finish, setting(60, 20)] {
      expect act(aiko, action, [one]) == ["W-1: {is_finished}"]
    }

    move_object(aiko, one, d)
    expect summary(aiko, one).status == :ready_to_finish
  })
}

test "Set days changes just what's given, and the journal has each object's own days" {
  play(() => {
    aiko = conservator()
    (a, b, _, _) = four_tanks(aiko)
    one = add_object(aiko, a, "W-1")
    var its_own = entry("W-2")
    its_own.steps = [StepEntry { strength: 20, days: 20 }, StepEntry { strength: 60, days: 30 }]
    its_own.tolerance = 1
    two = aiko.send(Server.objects.register(its_own, a, none))
    wait(36h)

    expect act(aiko, setting(40, 15), [one, two]).is_empty()
    expect plan_of(aiko, one) == "10 at 20, 15 at 40, 10 at 60, 0.50%"
    expect plan_of(aiko, two) == "20 at 20, 15 at 40, 30 at 60, 1.00%"
    expect journal_of(aiko, one)[0] == "Changed W-1: days at 40% from 10 to 15"
    expect journal_of(aiko, two)[0] == "Changed W-2: days at 40% from none to 15"
    expect journal_of(aiko, a)[..2] == ["Replanned 2 objects: 15 days at 40%", "Registered W-2"]

    before = lab_rows()
    expect act(aiko, setting(40, 15), [one, two]).is_empty() and lab_rows() == before
    expect act(aiko, taking_out(20), [one, two])
      == ["W-1", "W-2"].map(it => "{it}: It's at 20% now, so set its days at 20%.")
    expect act(aiko, taking_out(60), [one, two]).is_empty()
    expect plan_of(aiko, two) == "20 at 20, 15 at 40, 1.00%"
    expect days_at_20(aiko, [one, two]) == ["1.5", "1.5"]

    // Only the objects that change are counted, so Tank B gets no line.
    three = aiko.send(Server.objects.register(objects.Entry { ..its_own, number: "W-3" }, b, none))
    expect act(aiko, :set_days(Revision { tolerance: 1 }), [one, two, three]).is_empty()
    expect journal_of(aiko, a)[0] == "Replanned 1 object: steady within 1.00%"
    expect journal_of(aiko, b)[0] == "Registered W-3"
  })
}

test "Set days can't empty a plan, or say two things about a strength" {
  play(() => {
    aiko = conservator()
    bowl = aiko.send(Server.objects.register(entry("W-1", 1, [30]), none, none))
    _ = add_tank(aiko, "Tank A")
    expect aiko.send(Server.batches.strengths(Set.of([bowl]))) == [20, 30, 40, 60]
    expect act(aiko, taking_out(30), [bowl]) == ["W-1: Set its days for at least one strength."]

    steps: List<StepChange> = if each(true, false) {
      [StepChange { strength: 40, days: 5, is_taken_out: true }]
    } else {
      [StepChange { strength: 40, days: 5 }, StepChange { strength: 40, days: 6 }]
    }

    var batch = aiko.send(Server.batches.ask(setting(40, 5), Set.of([bowl]))).batch
    :set_days(_, plans) = copy batch.terms else never
    batch.terms = :set_days(Frozen.of(Revision { steps }), plans)
    expect aiko.send(Server.batches.confirm(Seen.of(batch))) fails e
      and e.message == "Choose one thing for 40%: give it days, or take it out."
  })
}

test "a plan that has changed since the question stops Set days, but a new name doesn't" {
  play(() => {
    aiko = conservator()
    a = add_tank(aiko, "Tank A")
    ids = ["W-1", "W-2"].map(number => add_object(aiko, a, number))
    (replan, lift) = (batch_call(aiko, setting(40, 5), ids), batch_call(aiko, :lift_out, ids))
    _ = aiko.send(Server.objects.update(ids[0], Edit.of(entry("W-1"), entry("W-9"))))
    _ = aiko.send(Server.objects.update(ids[1], Edit.of(entry("W-2"), entry("W-2", days: 11))))
    expect stops_of(aiko, replan) == ["W-2: Its plan has changed since you were asked."]
    expect stops_of(aiko, lift).is_empty()
  })
}

test "readiness is judged when a batch is confirmed" {
  play(() => {
    aiko = conservator()
    (a, _, c, _) = four_tanks(aiko)
    (one, two) = (add_object(aiko, a, "W-1", days: 1), add_object(aiko, a, "W-2", days: 2))
    make_steady(aiko, [one, two])
    expect aiko.send(Server.batches.ask(:move(c), Set.of([one, two]))).stops.map(it => it.id)
      == [two]
    (was_ready, was_not) = (batch_call(aiko, :move(c), [one]), batch_call(aiko, :move(c), [two]))
    wait(24h)
    weigh(aiko, one, 1100)
    expect stops_of(aiko, was_ready).size == 1 and stops_of(aiko, was_not).is_empty()
  })
}

test "a weighing that a fast clock dated stops a batch" {
  play(() => {
    aiko = conservator()
    (a, b, _, _) = four_tanks(aiko)
    ids = ["W-1", "W-2"].map(it => aiko.send(Server.objects.register(entry(it, 1, [20]), a, none)))
    make_steady(aiko, ids)
    move_clock(48h)
    weigh(aiko, ids[1], 1002)
    move_clock(-48h)
    for action in [Action.move(b), :lift_out, :finish] {
      expect act(aiko, action, ids) is [stop] and stop.starts_with("W-2: The server's clock is")
    }
  })
}

type Meanwhile = deleted | moved | moved_and_back | lifted_out | advanced

test "an object that has been deleted or moved since the question stops the batch" {
  play(() => {
    aiko = conservator()
    (a, b, _, _) = four_tanks(aiko)
    spare = add_tank(aiko, "Spare")
    (one, two) = (add_object(aiko, a, "W-1"), add_object(aiko, b, "W-2", days: 1))
    asked = [Action.move(spare), :lift_out, setting(40, 5)].map(action => batch_call(aiko, action, [
      one,
      two,
    ]))
    meanwhile = each(Meanwhile.all)
    match meanwhile {
      :deleted => delete_object(aiko, two)
      :moved => move_object(aiko, two, a)
      :moved_and_back => for tank in [a, b] { move_object(aiko, two, tank) }
      :lifted_out => lift_out(aiko, two)
      :advanced => {
        make_steady(aiko, [two])
        advance_tank(aiko, b)
      }
    }

    reason = if meanwhile is :deleted { "It has been deleted." } else { has_moved }
    for call in asked { expect stops_of(aiko, call) == ["W-2: {reason}"] }
  })
}

test "having been out and back since the question stops a batch, but not a move alone" {
  play(() => {
    aiko = conservator()
    (a, b, _, _) = four_tanks(aiko)
    bowl = add_object(aiko, a, "W-1")
    (alone, as_batch) = (move_call(aiko, bowl, b), batch_call(aiko, :move(b), [bowl]))
    lift_out(aiko, bowl)
    put_back(aiko, bowl)
    expect stops_of(aiko, as_batch) == ["W-1: {has_moved}"]
    aiko.send(alone)
    expect tanks_of(aiko, [bowl]) == ["Tank B"]
  })
}

test "a batch isn't moved to a tank that has been refilled since the question" {
  play(() => {
    aiko = conservator()
    (a, b, _, _) = four_tanks(aiko)
    ids = ["W-1", "W-2"].map(number => add_object(aiko, a, number, days: 1))
    make_steady(aiko, ids)
    asked = batch_call(aiko, :move(b), ids)
    refill(aiko, b, 40)
    if each(true, false) { refill(aiko, b, 20) }

    expect aiko.send(asked) fails e and e.message.starts_with("That tank has been refilled")
    expect tanks_of(aiko, ids) == ["Tank A", "Tank A"]
  })
}

test "of two batches that share an object and are confirmed at once, just one happens" {
  play(() => {
    both = [conservator("Aiko"), conservator("Ken")]
    (a, b, _, _) = four_tanks(both[0])
    ids = ["W-1", "W-2", "W-3"].map(number => add_object(both[0], a, number))
    racing = [batch_call(both[0], :move(b), ids[..2]), batch_call(both[1], :lift_out, ids[1..])]
    simulate(only: [], () => {
      stopped = tasks.map_index(2, i => both[i].send(racing[i]).size)
      expect (stopped, tanks_of(both[0], ids)) is ([0, 1], ["Tank B", "Tank B", "Tank A"])
        | ([1, 0], ["Tank A", "none", "none"])
    })
  })
}

test "a batch is all or nothing if the server crashes or its disk fails, and is done once" {
  set_time_limit(3m)
  play(() => {
    aiko = conservator()
    (a, b) = (add_tank(aiko, "Tank A"), add_tank(aiko, "Tank B"))
    ids = ["W-1", "W-2"].map(number => add_object(aiko, a, number))
    (same_call, asked) =
      (aiko.with_header("idempotency-key", "once"), batch_call(aiko, :move(b), ids))
    _ = simulate(() => same_call.post_call(asked))
    kill()
    start([])
    expect (tank_summary(aiko, b).objects.size, journal_of(aiko, b).size) is (0, 1) | (2, 2)

    expect same_call.send(asked).is_empty()
    expect tanks_of(aiko, ids) == ["Tank B", "Tank B"] and journal_of(aiko, b).size == 2
  })
}

test "an empty batch is refused with the limit, and so is one of 501" {
  play(() => {
    aiko = conservator()
    expect aiko.send(Server.batches.ask(:lift_out, Set.of(["gone"]))) fails e
      and e.message == "A batch has to have 1 to 500 objects, and this has 0."
    for count in [0, 501] {
      ids = List.filled_by(count, i => "{i}")
      chosen = Map.of(ids, id => (id, Shown { number: id, bath: none, past_stay_count: 0 }))
      batch = Batch { terms: :lift_out, chosen }
      expect aiko.send(Server.batches.confirm(Seen.of(batch))) fails e
        and e.message == "A batch has to have 1 to 500 objects, and this has {count}."
    }
  })
}

test "a technician can't ask about a batch or confirm one" {
  play(() => {
    (aiko, taro) = (conservator(), technician())
    (a, b, _, _) = four_tanks(aiko)
    ids = [add_object(aiko, a, "W-1")]
    for action in [Action.move(b), :lift_out, :put_back, :finish, setting(40, 5)] {
      expect batch_call(taro, action, ids) fails e and e.kind is :forbidden
      expect taro.send(batch_call(aiko, action, ids)) fails e and e.kind is :forbidden
    }
  })
}
