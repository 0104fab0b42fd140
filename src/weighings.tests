import tasks
import test_tabs { css, role }
import server/scenarios { TestClient, kill, move_clock, start, wait }
import ./main { play }
import ./model/object
import ./model/soaking { Bath }
import ./records
import ./scenes {
  add_object, add_tank, advance_tank, conservator, delete_object, lift_out, log_at, make_steady,
  move_object, put_back, summary, technician, wait_until, weigh, weigh_call,
}
import ./tanks

with scenarios

fn bowl_in_a_tank(aiko: TestClient) -> Text { add_object(aiko, add_tank(aiko, "Tank A"), "W-1") }

// An object's weighings, oldest first, as in "1000.00 g on 2027-03-01 at 20%".
fn filed(client: TestClient, id: Str) -> List<Text> {
  client.send(Server.records.of_object(id)).weighings
    .map(it => "{it.grams} g on {it.day} at {it.strength}%")
}

test "an object is steady once its last two weights are close" {
  play(() => {
    (bowl, taro) = (bowl_in_a_tank(conservator()), technician())
    for (grams, is_steady) in [(1000, false), (1020, false), (1025, true)] {
      weigh(taro, bowl, Grams(grams))
      expect summary(taro, bowl).progress?.is_steady == is_steady
      wait(24h)
    }

    expect summary(taro, bowl).progress?.change == 0.5
  })
}

test "of two technicians who weigh the same object at once, the second is told" {
  play(() => {
    simulate(only: [], () => {
      bowl = bowl_in_a_tank(conservator())
      both = [technician("Taro"), technician("Yui")]
      logging = weigh_call(bowl, 1000)
      replies = tasks.map_index(2, i => both[i].post_call(logging))
      expect replies.count(reply => reply.status() == 200 or reply.status() == 204) == 1
      expect replies.any(reply => reply.contains("was already weighed that day, at 1000.00 g"))
      expect summary(both[0], bowl).holdup == "needs 10 more days and 1 more weighing"
    })
  })
}

test "a weighing that's sent again after a restart is saved once" {
  play(() => {
    (bowl, taro) = (bowl_in_a_tank(conservator()), technician())
    (same_call, logging) = (taro.with_header("idempotency-key", "first"), weigh_call(bowl, 1000))
    same_call.send(logging)
    kill()
    start([])
    wait(7h)  // It's now the next day in Japan.
    same_call.send(logging)
    expect summary(taro, bowl).holdup == "needs 10 more days and 1 more weighing"
  })
}

test "an earlier weighing has to be from a time when the object was in a bath" {
  play(() => {
    (bowl, taro) = (bowl_in_a_tank(conservator()), technician())
    wait(48h)
    weigh(taro, bowl, 1004)
    log_at(taro, bowl, 1000, "2027-03-02", "08:30")
    expect summary(taro, bowl).progress?.change == 0.4
    expect summary(taro, bowl).last_weight?.grams == 1004

    expect log_at(taro, bowl, 1000, "2027-03-01", "17:59") fails e
      and e.message == "W-1 wasn't in a bath then."
    expect log_at(taro, bowl, 1000, "2027-03-03", "18:30") fails e
      and e.message == "That time hasn't come yet in Japan."
    expect log_at(taro, bowl, 1000, "2027-03-02", "23:59") fails e
      and e.message.contains("already weighed that day")
  })
}

test "a weighing from before an advance is filed at the old strength" {
  play(() => {
    aiko = conservator()
    tank = add_tank(aiko, "Tank A")
    bowl = add_object(aiko, tank, "W-1", days: 1)
    make_steady(aiko, [bowl])
    wait(24h)
    advance_tank(aiko, tank)
    log_at(aiko, bowl, 1002, "2027-03-03", "09:00")
    expect summary(aiko, bowl).last_weight?.strength == 20
    expect summary(aiko, bowl).progress?.weighings == 0
  })
}

test "a minute in which a tank advanced is refused, and those beside it are filed" {
  play(() => {
    aiko = conservator()
    tank = add_tank(aiko, "Tank A")
    bowl = add_object(aiko, tank, "W-1", days: 1)
    make_steady(aiko, [bowl])
    wait_until("2027-03-03", "10:00:05")
    advance_tank(aiko, tank)
    wait(5m)
    expect log_at(aiko, bowl, 1040, "2027-03-03", "10:00") fails e
      and e.message
        == "W-1 was at 20% and 40% during that minute. Enter the minute before or the minute after, whichever has the strength that it was weighed at."

    log_at(aiko, bowl, 1040, "2027-03-03", "10:01")
    log_at(aiko, bowl, 1002, "2027-03-03", "09:59")
    expect filed(aiko, bowl)[2..]
      == ["1002.00 g on 2027-03-03 at 20%", "1040.00 g on 2027-03-03 at 40%"]
  })
}

test "a minute that was spent partly in a bath is filed there, and shown as typed" with test_tabs {
  play(() => {
    aiko = conservator()
    (b, c) = (add_tank(aiko, "Tank B"), add_tank(aiko, "Tank C"))
    (returned, lifted) = (add_object(aiko, b, "W-2"), add_object(aiko, b, "W-4"))
    moved = add_object(aiko, c, "W-5")
    wait_until("2027-03-02", "10:00")
    lift_out(aiko, returned)
    wait_until("2027-03-03", "10:00:05")
    put_back(aiko, returned)
    registered = add_object(aiko, b, "W-3")
    wait_until("2027-03-03", "10:00:20")
    move_object(aiko, moved, b)
    wait_until("2027-03-03", "10:00:30")
    lift_out(aiko, lifted)
    wait(each(0m, 5m))
    expect log_at(aiko, returned, 1000, "2027-03-03", "09:59") fails e
      and e.message == "W-2 wasn't in a bath then."

    tab = aiko.open_tab("/")
    for id in [returned, registered, lifted, moved] {
      log_at(aiko, id, 1000, "2027-03-03", "10:00")
      expect filed(aiko, id) == ["1000.00 g on 2027-03-03 at 20%"]
      expect summary(aiko, id).progress?.weighings == 1
      tab.visit("/objects/{id}")
      expect tab.has_text(css("tbody"), "10:00 AM")
    }
  })
}

table Place | strength: Int? {
  out       | none
  weak      | 20
  also_weak | 20
  middle    | 40
  strong    | 60
}

type Quarters = Int where 1 <= it <= 6

test "a typed minute is filed just when all its soaking was at one strength" (
  legs: List<(Place, Quarters)>,
) {
  // This has the object's strength in each quarter of a minute. The last has only just begun.
  var moved = object.bowl(), quarters: List<Int?> = [20]
  for (place, length) in legs {
    bath = place.strength.map(strength => Bath { tank_id: place.name, strength })
    moved.soaking.move_to(bath, object.start + 15s * quarters.size)
    quarters.grow_by(length, place.strength)
  }

  now = object.start + 15s * (quarters.size - 1)
  for i, in_minute in quarters.chunks(4).list() {
    var weighed = copy moved, refusal = ""
    add_in_minute(edit weighed, 1000, object.start + 1m * i, "me", now) catch e {
      refusal = e.message
    }

    match Set.of(in_minute.filter_map(it => it)).into_list() {
      [] => expect refusal == "W-1 wasn't in a bath then."
      [only] => {
        expect refusal == ""
        saved = weighed.weighings[0]
        quarter = (saved.at - object.start) / 15s
        expect saved.strength == only and quarter / 4 == i and quarters[quarter] == only
      }
      several => expect [20, 40, 60].all(it => refusal.contains("{it}%") == several.has(it))
    }
  }
}

test "a weight isn't filed at a strength that, by the server's clock, it hasn't come to yet" {
  play(() => {
    aiko = conservator()
    tank = add_tank(aiko, "Tank A")
    bowl = add_object(aiko, tank, "W-1", days: 1)
    make_steady(aiko, [bowl])
    advance_tank(aiko, tank)
    move_clock(-10m)
    expect weigh(aiko, bowl, 1002, strength: 40) fails e
      and e.message.starts_with("The server's clock is behind W-1's last move")

    wait(11m)
    weigh(aiko, bowl, 1002, strength: 40)
    expect summary(aiko, bowl).progress?.weighings == 1
  })
}

test "a wrong weighing is struck out by its author or a conservator, and can be logged again" {
  play(() => {
    (aiko, taro, yui) = (conservator(), technician("Taro"), technician("Yui"))
    bowl = bowl_in_a_tank(aiko)
    weigh(taro, bowl, 10_000)
    striking = Server.weighings.strike_out(bowl, 0, "One zero too many")
    expect yui.send(striking) fails e and e.kind is :forbidden

    each(copy aiko, copy taro).send(striking)
    expect summary(taro, bowl).last_weight is none
    expect aiko.send(striking) fails e and e.message == "That has already been struck out."
    expect aiko.send(Server.weighings.strike_out(bowl, -1, "No")) fails e and e.kind is :not_found
    weigh(taro, bowl, 1000)
  })
}

// ## Through the page

test "a technician goes round a tank, and sees what each weight shows" with test_tabs {
  play(() => {
    (aiko, taro) = (conservator(), technician())
    tank = add_tank(aiko, "Tank A")
    for number in ["W-1", "W-2", "W-3"] { weigh(taro, add_object(aiko, tank, number), 2000) }
    wait(24h)

    tab = taro.open_tab("/weigh")
    expect tab.is_visible("0 of 3 weighed today")
    for (number, typed) in [("W-1", "2008.5"), ("W-2", "1980")] {
      tab.type("Weight of {number}", typed)
      tab.press_in("Weight of {number}", "enter")
    }

    expect tab.is_visible("2 of 3 weighed today") and tab.is_focused("Weight of W-3")
    expect tab.texts(css(".status")) == ["Steady, +0.43%", "Changing, -1.00%", "Weighed once"]
    expect tab.texts(css(".last-weight .number")) == ["2,008.5 g", "1,980 g", "2,000 g"]
    tab.close()

    wait(24h)
    next_day = taro.open_tab("/weigh")
    next_day.click("Hide steady objects")
    expect next_day.texts(css(".status")) == ["Changing, -1.00%", "Weighed once"]
  })
}

test "the sheet doesn't ask again for an object that left and came back today" with test_tabs {
  play(() => {
    aiko = conservator()
    (weak, strong) = (add_tank(aiko, "Tank A"), add_tank(aiko, "Tank B", 40))
    bowl = add_object(aiko, weak, "W-1", days: 0)
    make_steady(aiko, [bowl])
    move_object(aiko, bowl, strong)
    move_object(aiko, bowl, weak)
    tab = technician().open_tab("/weigh")
    expect tab.is_visible("1 of 1 weighed today") and not tab.is_visible("Log W-1")
  })
}

test "a weight that looks like a slip is queried before it's logged" with test_tabs {
  play(() => {
    (bowl, taro) = (bowl_in_a_tank(conservator()), technician())
    weigh(taro, bowl, 1000)
    wait(24h)
    tab = taro.open_tab("/weigh")
    tab.type("Weight of W-1", "0")
    tab.click("Log W-1")
    expect tab.is_visible("Enter a weight in grams, such as 1250.5.")

    tab.type("Weight of W-1", "10020")
    tab.click("Log W-1")
    expect tab.is_visible("Is 10,020 g right?")
    tab.click("Go back")
    expect tab.value("Weight of W-1") == "10020" and summary(taro, bowl).last_weight?.grams == 1000
    tab.click("Log W-1")
    tab.click("Log it")
    expect summary(taro, bowl).last_weight?.grams == 10_020
  })
}

test "a weight is logged once, whatever the network does" with test_tabs {
  play(() => {
    (bowl, taro) = (bowl_in_a_tank(conservator()), technician())
    tab = taro.open_tab("/weigh")
    tab.type("Weight of W-1", "1000")
    tab.set_network(each(:lost_request(1), :lost_reply(1), :repeat(5s)))
    tab.click("Log W-1")
    wait(45s)
    expect summary(taro, bowl).progress?.weighings == 1
    expect tab.is_visible("Weighed today") and not tab.screen().contains("already weighed")
  })
}

test "a technician logs yesterday's weighing, and can strike out only their own" with test_tabs {
  play(() => {
    (aiko, taro) = (conservator(), technician())
    bowl = bowl_in_a_tank(aiko)
    wait(48h)
    weigh(aiko, bowl, 1002)
    tab = taro.open_tab("/objects/{bowl}")
    tab.click("Log an earlier weighing")
    expect tab.value("Date") == "2027-03-03"
    tab.type("Weight (g)", "1000")
    tab.type("Date", "2027-03-02")
    tab.type("Time in Japan", "09:15")
    tab.click("Log it")
    expect tab.is_visible("Steady, +0.20%") and tab.count(css("tbody button")) == 1

    tab.click("Strike out 1,000 g on Mar 2, 2027")
    tab.type("What was wrong with it?", "It was another bowl")
    tab.click("Strike it out")
    expect tab.is_visible("Weighed once") and tab.texts(css("del")) == ["1,000 g"]
  })
}

test "a tank's screen leads to a sheet of just its objects" with test_tabs {
  play(() => {
    aiko = conservator()
    _ = bowl_in_a_tank(aiko)
    other = add_tank(aiko, "Tank B")
    _ = add_object(aiko, other, "W-2")
    tab = technician().open_tab("/tanks/{other}")
    tab.click("Weigh these")
    expect tab.texts(css(".weigh-sheet a")) == ["W-2 Bowl"]
  })
}

test "a sheet whose tank is emptied says so, and leads on to another" with test_tabs {
  play(() => {
    aiko = conservator()
    (a, b) = (add_tank(aiko, "Tank A"), add_tank(aiko, "Tank B"))
    bowl = add_object(aiko, a, "W-1")
    tab = technician().open_tab("/weigh?tank={a}")
    move_object(aiko, bowl, b)
    wait(5s)
    expect tab.is_visible("The chosen tank has nothing to weigh. Tank A is empty.")
    tab.click("Go to Tank B")
    expect tab.texts(css(".weigh-sheet a")) == ["W-1 Bowl"] and tab.address() == "/weigh?tank={b}"
  })
}

test "a link to the sheet of a deleted tank says so, and leads on to another" with test_tabs {
  play(() => {
    aiko = conservator()
    gone = add_tank(aiko, "Tank A")
    _ = add_object(aiko, add_tank(aiko, "Tank B"), "W-1")
    aiko.send(Server.tanks.delete(gone))
    tab = technician().open_tab("/weigh?tank={gone}")
    expect tab.is_visible("The chosen tank has nothing to weigh. It may have been deleted.")
    tab.click("Go to Tank B")
    expect tab.texts(css(".weigh-sheet a")) == ["W-1 Bowl"]
  })
}

type Choice = all_tanks | in_use | emptied | deleted

test "the sheet always lists objects or says why not, and offers every tank in use" with test_tabs {
  set_time_limit(2m)
  (choice, others, was_open) = (each(Choice.all), each(0..3), each(true, false))
  play(() => {
    aiko = conservator()
    tank = add_tank(aiko, "Chosen")
    bowl = add_object(aiko, tank, "W-1")
    var in_use = List.filled_by(others, i => Text("Other {i}"))
    for name in in_use { _ = add_object(aiko, add_tank(aiko, name), name) }
    address: Text = if choice is :all_tanks { "/weigh" } else { "/weigh?tank={tank}" }
    tab = technician().open_tab(if was_open { address } else { "/" })

    if choice is :in_use { in_use.insert(0, "Chosen") } else { delete_object(aiko, bowl) }

    if choice is :deleted { aiko.send(Server.tanks.delete(tank)) }
    if was_open { wait(5s) } else { tab.visit(address) }
    rows = match choice {
      :all_tanks => others
      :in_use => 1
      :emptied | :deleted => 0
    }

    expect tab.count(css(".weigh-sheet a")) == rows
    expect tab.texts(css("main .empty")).is_empty() == (rows > 0)
    expect tab.value("Tank") == if choice is :all_tanks { "" } else { tank }
    if choice is :emptied | :deleted {
      expect tab.has_text(css("main .empty"), "The chosen tank has nothing to weigh.")
      expect tab.texts(css("main .empty button")) == in_use.map(name => "Go to {name}")
    }

    for name in in_use {
      tab.type("Tank", name)
      expect tab.texts(css("main h2")) == ["{name}, 20%"] and tab.count(css("main .empty")) == 0
    }
  })
}

test "a weight that was left unsent isn't filed at the tank's new strength" with test_tabs {
  play(() => {
    (aiko, taro) = (conservator(), technician())
    tank = add_tank(aiko, "Tank A")
    bowl = add_object(aiko, tank, "W-1", days: 0)
    make_steady(aiko, [bowl])
    wait(24h)
    tab = taro.open_tab("/weigh")
    tab.type("Weight of W-1", "1002")
    tab.click("Objects")
    advance_tank(aiko, tank)
    tab.back()
    tab.click("Log W-1")
    expect summary(taro, bowl).progress?.weighings == 0
    expect tab.has_text(css("body"), "You had typed: “1002”")
  })
}

type Absence = stays | goes_back | follows_link | reloads | closes_tab
type Meanwhile = nothing | advance | stronger_tank | midnight

test "a typed weight is logged only for the strength and day that it was typed on" with test_tabs {
  set_time_limit(2m)
  (absence, meanwhile) = (each(Absence.all), each(Meanwhile.all))
  play(() => {
    (aiko, taro) = (conservator(), technician())
    (tank, stronger) = (add_tank(aiko, "Tank A"), add_tank(aiko, "Tank B", 40))
    bowl = add_object(aiko, tank, "W-1", days: 0)
    make_steady(aiko, [bowl])
    wait(24h)
    first_tab = taro.open_tab("/weigh")
    first_tab.type("Weight of W-1", "1002")
    if absence is :goes_back | :follows_link { first_tab.click("Objects") }
    if absence is :closes_tab { first_tab.close() }

    // A hidden tab doesn't hear of changes, and a phone may reload it when it's next shown.
    if absence is :reloads { first_tab.hide() }
    match meanwhile {
      :nothing => {}
      :advance => advance_tank(aiko, tank)
      :stronger_tank => move_object(aiko, bowl, stronger)
      :midnight => move_clock(7h)
    }

    tab = if absence is :closes_tab { taro.open_tab("/weigh") } else { first_tab }
    match absence {
      :stays | :closes_tab => wait(5s)
      :goes_back => tab.back()
      :follows_link => tab.click("Weigh")
      :reloads => {
        tab.reload()
        tab.show()
      }
    }

    tab.click("Log W-1")
    if meanwhile is :nothing {
      expect summary(taro, bowl).last_weight?.grams == 1002
    } else {
      // Pressing again doesn't get it through, and the figure isn't lost.
      if tab.is_visible("Log W-1") { tab.click("Log W-1") }
      expect summary(taro, bowl).last_weight?.grams == 1001
      expect tab.has_text(css("body"), "You had typed: “1002”")
    }
  })
}

test "a sheet that hasn't refreshed doesn't log yesterday's weight as today's" with test_tabs {
  play(() => {
    (aiko, taro) = (conservator(), technician())
    bowl = add_object(aiko, add_tank(aiko, "Tank A"), "W-1", days: 1)
    wait_until("2027-03-01", "23:00")
    weigh(taro, bowl, 1000)
    wait_until("2027-03-02", "08:00")
    tab = taro.open_tab("/weigh")
    tab.type("Weight of W-1", "1002")
    tab.hide()
    wait_until("2027-03-03", "09:00")
    tab.set_network(:late_reply(5s), only: "overview/tanks")
    tab.show()

    // It's pressed twice before the sheet has refreshed, and once after.
    for pause in [1s, 10s, 1s] {
      tab.click("Log W-1")
      wait(pause)
      expect filed(taro, bowl) == ["1000.00 g on 2027-03-01 at 20%"]
      expect tab.has_text(css("body"), "1002")
    }

    log_at(taro, bowl, 1002, "2027-03-02", "08:00")
    expect summary(taro, bowl).holdup
      == "needs another weighing (its last two weighings are too close together)"
  })
}

test "a weight that reaches the server after midnight is quoted, and not saved" with test_tabs {
  play(() => {
    (bowl, taro) = (bowl_in_a_tank(conservator()), technician())
    wait_until("2027-03-01", "23:59:58")
    tab = taro.open_tab("/weigh")
    tab.type("Weight of W-1", "1002")
    tab.set_network(:late_request(5s))
    tab.click("Log W-1")
    wait(2m)
    expect filed(taro, bowl).is_empty() and tab.has_text(css("body"), "1002")
  })
}

test "a weight that's saved before midnight and sent again after it is saved once" with test_tabs {
  play(() => {
    (bowl, taro) = (bowl_in_a_tank(conservator()), technician())
    wait_until("2027-03-01", "23:59:58")
    tab = taro.open_tab("/weigh")
    tab.type("Weight of W-1", "1002")
    tab.set_network(each(:lost_reply(4), :repeat(5s)))
    tab.click("Log W-1")
    wait(2m)
    expect filed(taro, bowl) == ["1002.00 g on 2027-03-01 at 20%"]
    expect not tab.screen().contains("wasn't logged") and tab.value("Weight of W-1") == ""
  })
}

test "a weight that's queried before midnight isn't logged after it" with test_tabs {
  play(() => {
    (bowl, taro) = (bowl_in_a_tank(conservator()), technician())
    weigh(taro, bowl, 1000)
    wait_until("2027-03-02", "23:59")
    tab = taro.open_tab("/weigh")
    tab.type("Weight of W-1", "1200")
    tab.click("Log W-1")
    wait(5m)
    if tab.is_visible(role(:button, "Log it")) { tab.click("Log it") }
    expect filed(taro, bowl) == ["1000.00 g on 2027-03-01 at 20%"]
    expect tab.has_text(css("body"), "1,200 g")
  })
}

// How far a typed weight has got when its day or its strength changes.
type Stage = typed | queried | on_its_way | waiting_for_network

test "however slow the network, a weight is logged as it was typed or else quoted" with test_tabs {
  set_time_limit(3m)
  (stage, meanwhile, is_stale) = (each(Stage.all), each(Meanwhile.all), each(false, true))
  play(() => {
    (aiko, taro) = (conservator(), technician())
    (tank, stronger) = (add_tank(aiko, "Tank A"), add_tank(aiko, "Tank B", 40))
    bowl = add_object(aiko, tank, "W-1", days: 0)
    make_steady(aiko, [bowl])

    // The page sends a slow request again after two seconds, so that has to be too late as well.
    wait_until("2027-03-03", if meanwhile is :midnight { "23:59:59" } else { "12:00" })
    (tab, before) = (taro.open_tab("/weigh"), filed(taro, bowl))

    // The sheet queries 888, which is more than a tenth away from 1001.
    weight = if stage is :queried { "888" } else { "999" }
    tab.type("Weight of W-1", weight)
    if stage is :on_its_way { tab.set_network(:late_request(8s)) }
    if stage is :waiting_for_network { tab.set_network(:offline) }
    if stage is not :typed { tab.click("Log W-1") }
    tab.hide()
    match meanwhile {
      :nothing | :midnight => {}
      :advance => advance_tank(aiko, tank)
      :stronger_tank => move_object(aiko, bowl, stronger)
    }

    wait(10s)
    tab.set_network(:ok)
    if is_stale {
      tab.set_network(:late_reply(5s), only: "overview/tanks", optional: true)
    }

    tab.show()

    // They press whatever is offered, again and again, and may begin before the sheet refreshes.
    for pause in [if is_stale { 0s } else { 1m }, 1s, 1m] {
      wait(pause)
      if tab.is_visible(role(:button, "Log it")) {
        tab.click("Log it")
      } else if tab.is_visible("Log W-1") {
        tab.click("Log W-1")
      }
    }

    if meanwhile is :nothing {
      expect filed(taro, bowl) == before + ["{weight}.00 g on 2027-03-03 at 20%"]
    } else {
      expect filed(taro, bowl) == before and tab.has_text(css("body"), weight)
    }
  })
}
