// The sheet that a technician takes round the tanks.
import test_tabs { css }
import server/scenarios { wait }
import ./main { play }
import ./people
import ./tanks
import ./scenes {
  add_object, add_tank, bowl_in_a_tank, conservator, delete_object, invited, make_steady,
  move_object, signed_in, summary, technician, weigh,
}

with scenarios, test_tabs

test "a technician goes round a tank, and sees what each weight shows" {
  play(() => {
    (aiko, taro) = (conservator(), technician())
    tank = add_tank(aiko, "Tank A")
    for number in ["W-1", "W-2", "W-3"] { weigh(taro, add_object(aiko, tank, number), 2000) }
    wait(24h)

    tab = taro.open_tab("/weigh")
    expect tab.is_visible("0 of 3 weighed today")
    for (number, typed) in [("W-1", "2008.5"), ("W-2", "1980")] {
      tab.type("Weight of {number}", typed)
      tab.press_in("Weight of {number}", "enter")
    }

    expect tab.is_visible("2 of 3 weighed today") and tab.is_focused("Weight of W-3")
    expect tab.texts(css(".status")) == ["Steady, +0.43%", "Changing, -1.00%", "Weighed once"]
    expect tab.texts(css(".last-weight .number")) == ["2,008.5 g", "1,980 g", "2,000 g"]
    tab.close()

    wait(24h)
    next_day = taro.open_tab("/weigh")
    next_day.click("Hide steady objects")
    expect next_day.texts(css(".status")) == ["Changing, -1.00%", "Weighed once"]
  })
}

test "the sheet doesn't ask again for an object that left and came back today" {
  play(() => {
    aiko = conservator()
    (weak, strong) = (add_tank(aiko, "Tank A"), add_tank(aiko, "Tank B", 40))
    bowl = add_object(aiko, weak, "W-1", days: 0)
    make_steady(aiko, [bowl])
    move_object(aiko, bowl, strong)
    move_object(aiko, bowl, weak)
    tab = technician().open_tab("/weigh")
    expect tab.is_visible("1 of 1 weighed today") and not tab.is_visible("Log W-1")
  })
}

test "a weight that looks like a slip is queried before it's logged" {
  play(() => {
    (bowl, taro) = (bowl_in_a_tank(conservator()), technician())
    weigh(taro, bowl, 1000)
    wait(24h)
    tab = taro.open_tab("/weigh")
    tab.type("Weight of W-1", "0")
    tab.click("Log W-1")
    expect tab.is_visible("Enter a weight in grams, such as 1250.5.")

    tab.type("Weight of W-1", "10020")
    tab.click("Log W-1")
    expect tab.is_visible("Is 10,020 g right?")
    tab.click("Go back")
    expect tab.value("Weight of W-1") == "10020" and summary(taro, bowl).last_weight?.grams == 1000
    tab.click("Log W-1")
    tab.click("Log it")
    expect summary(taro, bowl).last_weight?.grams == 10_020
  })
}

test "a weight is logged once, whatever the network does" {
  play(() => {
    (bowl, taro) = (bowl_in_a_tank(conservator()), technician())
    tab = taro.open_tab("/weigh")
    tab.type("Weight of W-1", "1000")
    tab.set_network(each(:lost_request(1), :lost_reply(1), :repeat(5s)))
    tab.click("Log W-1")
    wait(45s)
    expect summary(taro, bowl).progress?.weighings == 1
    expect tab.is_visible("Weighed today") and not tab.screen().contains("already weighed")
  })
}

test "a tank's screen leads to a sheet of just its objects" {
  play(() => {
    aiko = conservator()
    _ = bowl_in_a_tank(aiko)
    other = add_tank(aiko, "Tank B")
    _ = add_object(aiko, other, "W-2")
    tab = technician().open_tab("/tanks/{other}")
    tab.click("Weigh these")
    expect tab.texts(css(".weigh-sheet a")) == ["W-2 Bowl"]
  })
}

test "a sheet whose tank is emptied says so, and leads on to another" {
  play(() => {
    aiko = conservator()
    (a, b) = (add_tank(aiko, "Tank A"), add_tank(aiko, "Tank B"))
    bowl = add_object(aiko, a, "W-1")
    tab = technician().open_tab("/weigh?tank={a}")
    move_object(aiko, bowl, b)
    wait(5s)
    expect tab.is_visible("The chosen tank has nothing to weigh. Tank A is empty.")
    tab.click("Go to Tank B")
    expect tab.texts(css(".weigh-sheet a")) == ["W-1 Bowl"] and tab.address() == "/weigh?tank={b}"
  })
}

test "a link to the sheet of a deleted tank says so, and leads on to another" {
  play(() => {
    aiko = conservator()
    gone = add_tank(aiko, "Tank A")
    _ = add_object(aiko, add_tank(aiko, "Tank B"), "W-1")
    aiko.send(Server.tanks.delete(gone))
    tab = technician().open_tab("/weigh?tank={gone}")
    expect tab.is_visible("The chosen tank has nothing to weigh. It may have been deleted.")
    tab.click("Go to Tank B")
    expect tab.texts(css(".weigh-sheet a")) == ["W-1 Bowl"]
  })
}

type Choice = all_tanks | in_use | emptied | deleted

test "the sheet always lists objects or says why not, and offers every tank in use" {
  set_time_limit(2m)
  (choice, others, was_open) = (each(Choice.all), each(0..3), each(true, false))
  play(() => {
    aiko = conservator()
    tank = add_tank(aiko, "Chosen")
    bowl = add_object(aiko, tank, "W-1")
    var in_use = List.filled_by(others, i => Text("Other {i}"))
    for name in in_use { _ = add_object(aiko, add_tank(aiko, name), name) }
    address: Text = if choice is :all_tanks { "/weigh" } else { "/weigh?tank={tank}" }
    tab = technician().open_tab(if was_open { address } else { "/" })

    if choice is :in_use { in_use.insert(0, "Chosen") } else { delete_object(aiko, bowl) }

    if choice is :deleted { aiko.send(Server.tanks.delete(tank)) }
    if was_open { wait(5s) } else { tab.visit(address) }
    rows = match choice {
      :all_tanks => others
      :in_use => 1
      :emptied | :deleted => 0
    }

    expect tab.count(css(".weigh-sheet a")) == rows
    expect tab.texts(css("main .empty")).is_empty() == (rows > 0)
    expect tab.value("Tank") == if choice is :all_tanks { "" } else { tank }
    if choice is :emptied | :deleted {
      expect tab.has_text(css("main .empty"), "The chosen tank has nothing to weigh.")
      expect tab.texts(css("main .empty button")) == in_use.map(name => "Go to {name}")
    }

    for name in in_use {
      tab.type("Tank", name)
      expect tab.texts(css("main h2")) == ["{name}, 20%"] and tab.count(css("main .empty")) == 0
    }
  })
}

test "a technician who's disabled while their sheet is open is shown only the sign-in form" {
  play(() => {
    _ = bowl_in_a_tank(conservator())
    (taro, taro_id) = invited("Taro")
    tab = taro.open_tab("/weigh")
    expect tab.is_visible("W-1 Bowl")
    signed_in("admin").send(Server.people.set_disabled(taro_id, true))
    wait(5s)
    expect tab.is_visible("Your session has ended.") and tab.is_visible("Sign in")
    for word in ["W-1", "Tank A", "Weigh"] { expect not tab.screen().contains(word) }
  })
}
