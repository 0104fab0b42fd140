import tasks
import test_tabs { css }
import server/scenarios { kill, start, wait }
import ./main { play }
import ./scenes {
  add_object, add_tank, advance_call, advance_tank, conservator, make_steady, summary, tank_summary,
  technician, weigh,
}
import ./weighings

with scenarios

test "a tank waits for its slowest object's days, and then they all start afresh" {
  play(() => {
    aiko = conservator()
    tank = add_tank(aiko, "Tank A")
    (quick, slow) = (add_object(aiko, tank, "W-1", days: 1), add_object(aiko, tank, "W-2", days: 3))
    make_steady(aiko, [quick, slow])
    wait(47h)
    expect advance_tank(aiko, tank) fails e
      and e.message == "This tank can't advance yet: W-2 needs 1 more hour."

    wait(1h)
    advance_tank(aiko, tank)
    expect tank_summary(aiko, tank).strength == 40
    expect summary(aiko, quick).holdup == "needs 1 more day and 2 more weighings"
    expect summary(aiko, slow).progress?.strength == 40
  })
}

test "a tank waits for an object whose weight is still changing" {
  play(() => {
    aiko = conservator()
    tank = add_tank(aiko, "Tank A")
    bowl = add_object(aiko, tank, "W-1", days: 1)
    weigh(aiko, bowl, 1000)
    wait(24h)
    weigh(aiko, bowl, 1005.01)
    expect advance_tank(aiko, tank) fails e
      and e.message == "This tank can't advance yet: W-1 is still gaining weight (+0.51%)."
  })
}

test "a tank that was ready isn't advanced once it no longer is" {
  play(() => {
    aiko = conservator()
    tank = add_tank(aiko, "Tank A")
    bowl = add_object(aiko, tank, "W-1", days: 1)
    make_steady(aiko, [bowl])
    decided = advance_call(aiko, tank)
    if each(true, false) {
      _ = add_object(aiko, tank, "W-2")
    } else {
      aiko.send(Server.weighings.strike_out(bowl, 1, "The scale wasn't level"))
    }

    expect aiko.send(decided) fails e and e.message.starts_with("This tank can't advance yet")
  })
}

// Nothing would hold an empty tank back from a second step, so that's the harder case.
test "if several conservators advance a tank at once, it moves up only one strength" {
  play(() => {
    everyone = ["Aiko", "Ken", "Mei"].map(name => conservator(name))
    tank = add_tank(everyone[0], "Tank A")
    if each(true, false) {
      make_steady(everyone[0], [add_object(everyone[0], tank, "W-1", days: 0)])
    }

    decided = advance_call(everyone[0], tank)
    simulate(only: [], () => {
      replies = tasks.map_index(3, i => everyone[i].post_call(decided))
      expect replies.count(reply => reply.contains("has already been advanced to 40%")) == 2
      expect tank_summary(everyone[0], tank).strength == 40
    })
  })
}

test "an advance is all or nothing, even if the server crashes or its disk fails" {
  set_time_limit(3m)
  play(() => {
    aiko = conservator()
    tank = add_tank(aiko, "Tank A")
    make_steady(aiko, ["W-1", "W-2"].map(number => add_object(aiko, tank, number, days: 1)))
    (same_call, decided) = (aiko.with_header("idempotency-key", "once"), advance_call(aiko, tank))
    _ = simulate(() => same_call.post_call(decided))
    same_call.send(decided)
    kill()
    start([])
    shown = tank_summary(aiko, tank)
    expect shown.strength == 40 and shown.objects.all(object => object.progress?.strength == 40)
  })
}

test "a caller can't choose a strength of their own" {
  play(() => {
    aiko = conservator()
    tank = add_tank(aiko, "Tank A")
    offered = tank_summary(aiko, tank).advance else never
    forged = Advance { ..offered, next: each(10, 30, 60) }
    expect aiko.send(Server.advancing.advance(Seen.of(forged), [])) fails e
      and e.message == "Tank A has changed since you looked, so it wasn't advanced."
  })
}

test "a technician can't advance a tank" {
  play(() => {
    tank = add_tank(conservator(), "Tank A")
    expect advance_tank(technician(), tank) fails e
      and e.message == "Only a conservator can advance a tank."
  })
}

test "a weight that was taken before an advance isn't counted after it" {
  play(() => {
    aiko = conservator()
    tank = add_tank(aiko, "Tank A")
    bowl = add_object(aiko, tank, "W-1", days: 1)
    make_steady(aiko, [bowl])
    advance_tank(aiko, tank)
    expect weigh(technician(), bowl, 1000, strength: 20) fails e
      and e.message.starts_with("W-1 has just gone to 40%.")
  })
}

// ## Through the page

test "a conservator advances a tank, once, whatever the network does" with test_tabs {
  play(() => {
    aiko = conservator()
    tank = add_tank(aiko, "Tank A")
    make_steady(aiko, [add_object(aiko, tank, "W-1", days: 1)])
    tab = aiko.open_tab("/")
    tab.click("Advance to 40%: Tank A")
    tab.set_network(each(:ok, :lost_reply(1), :repeat(5s)))
    tab.click("Advance")
    wait(45s)
    expect tab.is_visible("At 40% since Mar 2, 2027") and tab.is_disabled("Advance to 60%: Tank A")
    expect not tab.screen().contains("already been advanced")
  })
}

test "of two conservators who both press Advance, the second is told what happened" with test_tabs {
  play(() => {
    (aiko, ken) = (conservator("Aiko"), conservator("Ken"))
    tank = add_tank(aiko, "Tank A")
    make_steady(aiko, [add_object(aiko, tank, "W-1", days: 1)])
    (first, second) = (aiko.open_tab("/"), ken.open_tab("/"))
    first.click("Advance to 40%: Tank A")
    second.click("Advance to 40%: Tank A")

    second.set_network(:late_request(2s))
    second.click("Advance")
    first.click("Advance")
    wait(5s)
    expect second.has_text(css("body"), "Tank A has already been advanced to 40%")
    expect tank_summary(aiko, tank).strength == 40
  })
}

test "an answer to a question that another conservator has overtaken does nothing" with test_tabs {
  play(() => {
    (aiko, ken) = (conservator("Aiko"), conservator("Ken"))
    tank = add_tank(aiko, "Tank A")
    make_steady(aiko, [add_object(aiko, tank, "W-1", days: 0)])
    tab = ken.open_tab("/")
    tab.click("Advance to 40%: Tank A")
    advance_tank(aiko, tank)
    wait(5s)
    tab.click("Advance")
    expect tab.has_text(css("body"), "has changed since")
    expect tank_summary(aiko, tank).strength == 40 and not tab.is_visible("Tank A is now at 40%.")
  })
}

test "a technician who was weighing an object is stopped if the tank advances" with test_tabs {
  play(() => {
    (aiko, taro) = (conservator(), technician())
    tank = add_tank(aiko, "Tank A")
    bowl = add_object(aiko, tank, "W-1", days: 0)
    make_steady(aiko, [bowl])
    wait(24h)
    tab = taro.open_tab("/weigh")
    advance_tank(aiko, tank)
    wait(5s)
    tab.type("Weight of W-1", "1002")
    tab.click("Log W-1")
    expect tab.has_text(css("body"), "has changed since") and tab.value("Weight of W-1") == "1002"
    expect summary(taro, bowl).progress?.weighings == 0
  })
}
