import tasks
import test_tabs { css }
import server/scenarios { kill, move_clock, start, wait }
import ./main { play }
import ./scenes {
  add_object, add_tank, advance_call, advance_tank, bowl_in_a_tank, conservator, entry, finish,
  lift_out, make_steady, move_call, move_object, summary, tank_summary, technician, weigh,
  whereabouts_of,
}
import ./objects
import ./weighings

with scenarios

test "an object keeps its days through moves and a restart, and earns none while it's out" {
  play(() => {
    aiko = conservator()
    (a, b) = (add_tank(aiko, "Tank A"), add_tank(aiko, "Tank B"))
    bowl = add_object(aiko, a, "W-1")
    wait(13h)
    move_object(aiko, bowl, b)
    wait(13h)
    lift_out(aiko, bowl)
    wait(30h)
    expect summary(aiko, bowl).status == :out_of_bath
    kill()
    start([])
    move_object(aiko, bowl, a)
    wait(10h)
    expect summary(aiko, bowl).progress?.days == 1.5 and summary(aiko, bowl).tank?.name == "Tank A"
  })
}

test "moving the slowest object out lets its tank advance" {
  play(() => {
    aiko = conservator()
    (a, b) = (add_tank(aiko, "Tank A"), add_tank(aiko, "Tank B"))
    (quick, slow) = (add_object(aiko, a, "W-1", days: 1), add_object(aiko, a, "W-2", days: 9))
    make_steady(aiko, [quick, slow])
    move_object(aiko, slow, b)
    advance_tank(aiko, a)
    expect summary(aiko, quick).progress?.strength == 40
    expect summary(aiko, slow).progress?.strength == 20
    expect summary(aiko, slow).holdup == "needs 8 more days"
  })
}

test "an object goes to a stronger tank only when it's ready, and a wrong move can be undone" {
  play(() => {
    aiko = conservator()
    [weak, middle, strong] = [20, 40, 60].map(it => add_tank(aiko, "Tank {it}", it)) else never
    bowl = add_object(aiko, weak, "W-1", days: 1)
    expect move_object(aiko, bowl, middle) fails e
      and e.message == "W-1 can't go up to 40% yet: it needs 1 more day and 2 more weighings."
    make_steady(aiko, [bowl])
    expect move_object(aiko, bowl, strong) fails e
      and e.message == "W-1 can't go up to 60% yet: it is planned for 40% next, not 60%."

    move_object(aiko, bowl, middle)
    wait(12h)
    move_object(aiko, bowl, weak)
    move_object(aiko, bowl, middle)
    expect summary(aiko, bowl).progress?.days == 0.5
  })
}

test "old weights don't count after a return, even if the server's clock was set back" {
  play(() => {
    aiko = conservator()
    (weak, strong) = (add_tank(aiko, "Tank A"), add_tank(aiko, "Tank B", 40))
    bowl = add_object(aiko, weak, "W-1", days: 0)
    wait(1h)
    make_steady(aiko, [bowl])
    move_clock(-24h - 30m)
    expect move_object(aiko, bowl, strong) fails e
      and e.message.starts_with("The server's clock is behind W-1's last weighing")

    wait(25h)
    move_object(aiko, bowl, strong)
    move_object(aiko, bowl, weak)
    expect summary(aiko, bowl).holdup == "needs 2 more weighings"
  })
}

test "a weighing that a fast clock dated stops every kind of move, until it's struck out" {
  play(() => {
    aiko = conservator()
    (a, b) = (add_tank(aiko, "Tank A"), add_tank(aiko, "Tank B"))
    way = each("move", "lift out", "finish", "advance")
    plan: List<Int> = if way == "finish" { [20] } else { [20, 40] }
    bowl = aiko.send(Server.objects.register(entry("W-1", 1, plan), a, none))
    make_steady(aiko, [bowl])
    move_clock(48h)
    weigh(aiko, bowl, 1002)
    move_clock(-48h)

    call = match way {
      "move" => move_call(aiko, bowl, b)
      "lift out" => Server.moves.lift_out(Seen.of(whereabouts_of(aiko, bowl)))
      "finish" => Server.moves.finish(Seen.of(whereabouts_of(aiko, bowl)))
      else => advance_call(aiko, a)
    }

    expect aiko.send(call) fails e and e.message.starts_with("The server's clock is behind W-1's")
    aiko.send(Server.weighings.strike_out(bowl, 2, "The clock was fast"))
    aiko.send(call)
  })
}

test "a move is refused if the object or the tank has changed since it was chosen" {
  play(() => {
    aiko = conservator()
    [a, b, c] = ["A", "B", "C"].map(name => add_tank(aiko, name)) else never
    bowl = add_object(aiko, a, "W-1", days: 1)
    make_steady(aiko, [bowl])
    decided = move_call(aiko, bowl, b)
    if each(true, false) { move_object(aiko, bowl, c) } else { advance_tank(aiko, b) }
    expect aiko.send(decided) fails e and e.code == "changed_elsewhere"
  })
}

test "if a tank advances just as an unready object is moved in, only one of the two happens" {
  play(() => {
    both = [conservator("Aiko"), conservator("Ken")]
    (a, b) = (add_tank(both[0], "Tank A"), add_tank(both[0], "Tank B"))
    bowl = add_object(both[0], a, "W-1")
    racing = [move_call(both[0], bowl, b), advance_call(both[1], b)]
    simulate(only: [], () => {
      _ = tasks.map_index(2, i => both[i].post_call(racing[i]))
      shown = tank_summary(both[0], b)
      expect (shown.strength, shown.objects.size) is (20, 1) | (40, 0)
      expect summary(both[0], bowl).progress?.strength == 20
    })
  })
}

test "a treatment is finished only when it's ready at its last strength, and can be reopened" {
  play(() => {
    aiko = conservator()
    (a, _) = (add_tank(aiko, "Tank A"), add_tank(aiko, "Tank B"))
    bowl = aiko.send(Server.objects.register(entry("W-1", 1, [20]), a, none))
    paddle = add_object(aiko, a, "W-2", days: 1)
    expect finish(aiko, bowl) fails e
      and e.message == "W-1 can't be finished yet: it needs 1 more day and 2 more weighings."
    make_steady(aiko, [bowl, paddle])
    expect finish(aiko, paddle) fails e
      and e.message == "W-2 can't be finished yet: it still has to go through 40%."
    expect advance_tank(aiko, a) fails e and e.message.contains("W-1 has no days planned at 40%")

    finish(aiko, bowl)
    expect summary(aiko, bowl).status == :finished and tank_summary(aiko, a).objects.size == 1
    move_object(aiko, bowl, a)
    expect summary(aiko, bowl).status == :ready_to_finish
  })
}

test "a technician can't move an object, lift it out or finish it" {
  play(() => {
    (aiko, taro) = (conservator(), technician())
    (a, b) = (add_tank(aiko, "Tank A"), add_tank(aiko, "Tank B"))
    bowl = add_object(aiko, a, "W-1")
    seen = Seen.of(whereabouts_of(aiko, bowl))
    for call in [move_call(aiko, bowl, b), Server.moves.lift_out(seen), Server.moves.finish(seen)] {
      expect taro.send(call) fails e and e.message.starts_with("Only a conservator can")
    }
  })
}

// ## Through the page

test "a conservator moves an object, lifts it out and finishes it" with test_tabs {
  play(() => {
    aiko = conservator()
    (a, _, _) = (add_tank(aiko, "Tank A"), add_tank(aiko, "Tank B"), add_tank(aiko, "Tank C", 40))
    bowl = aiko.send(Server.objects.register(entry("W-1", 1, [20]), a, none))
    make_steady(aiko, [bowl])
    tab = aiko.open_tab("/objects/{bowl}")
    tab.click("Move")
    expect tab.is_visible("W-1 has no days planned at 40%.")
      and not tab.is_visible("Move here: Tank C")
    expect tab.has_text(css(".destinations li:first-child"), "The same strength.")
    tab.click("Move here: Tank B")
    expect tab.texts(css(".stats dd:first-of-type"))[..2] == ["Tank B", "1.0"]

    tab.click("Lift out")
    tab.click("Lift it out")
    expect tab.is_visible("No tank") and tab.is_visible("Put in a tank")
    tab.click("Finish treatment")
    tab.click("Finish it")
    expect tab.is_visible("Finished") and not tab.is_visible("Finish treatment")
  })
}

test "a technician isn't offered any of that" with test_tabs {
  play(() => {
    aiko = conservator()
    bowl = bowl_in_a_tank(aiko)
    expect technician().open_tab("/objects/{bowl}").count(css("main > header button")) == 0
  })
}
