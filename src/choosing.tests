// Ticking objects, and working on those that are ticked, through the page.
import calls { Seen }
import test_tabs { BrowserTab, css }
import server/scenarios { TestClient, wait }
import ./main { play }
import ./objects
import ./scenes {
  add_object, add_tank, bowl_in_a_tank, conservator, delete_object, entry, four_tanks, journal_of,
  lift_out, list_call, make_steady, move_object, refill, stakes, summary, tank_summary, technician,
}

with scenarios, test_tabs

fn count_shown(tab: BrowserTab) -> Text { tab.texts(css(".choice-bar [role=status]")).join("") }

// Tank A has W-1 to W-60 from Kawabe, and X-1 to X-5 from elsewhere.
fn fill_tank(client: TestClient) -> Text {
  tank = add_tank(client, "Tank A")
  client.send(list_call(stakes(60) + stakes(5, site: "Aoya").replace("W-", "X-"), tank))
  tank
}

test "ticks last through paging, sorting and searching" {
  is_on_tank = each(true, false)
  play(() => {
    aiko = conservator()
    tank = fill_tank(aiko)
    tab = aiko.open_tab(if is_on_tank { "/tanks/{tank}" } else { "/objects" })
    tab.click("Choose W-1")
    tab.click("Next page")
    tab.click("Choose W-26")
    tab.type("Search", "Aoya")
    wait(1s)
    expect count_shown(tab) == "2 chosen"
    tab.click("Choose all 5")
    tab.click("Choose X-2")
    tab.click(css("th button", text: "Number"))
    tab.type("Search", "")
    wait(1s)
    expect count_shown(tab) == "6 chosen"
    expect tab.is_checked("Choose W-1") and not tab.is_checked("Choose W-2")
    tab.click("Untick all")
    expect count_shown(tab) == "0 chosen" and not tab.is_checked("Choose W-1")
  })
}

test "choosing all goes by the filters too" {
  play(() => {
    aiko = conservator()
    _ = fill_tank(aiko)
    _ = add_object(aiko, add_tank(aiko, "Tank B"), "Y-1")
    tab = aiko.open_tab("/objects?filter=tank:Tank%20B")
    tab.click("Choose all 1")
    expect count_shown(tab) == "1 chosen" and tab.is_checked("Choose Y-1")
  })
}

test "an object that leaves a tank loses its tick there, even if it comes back" {
  play(() => {
    aiko = conservator()
    (a, b) = (add_tank(aiko, "Tank A"), add_tank(aiko, "Tank B"))
    (bowl, _) = (add_object(aiko, a, "W-1"), add_object(aiko, a, "W-2"))
    tab = aiko.open_tab("/tanks/{a}")
    tab.click("Choose all 2")
    for tank in [b, a] {
      move_object(aiko, bowl, tank)
      wait(5s)
      expect count_shown(tab) == "1 chosen"
    }
  })
}

// A row's link covers the whole row, so only a real browser can tell that a tick is above it.
test "on a phone, a tap on a tick chooses its object, and doesn't open it" {
  play(() => {
    aiko = conservator()
    _ = bowl_in_a_tank(aiko)
    tab = aiko.open_tab("/objects")
    tab.resize(390, 800)
    expect tab.bounding_box(css(".tick")).height >= 40.0
    tab.tap(css(".tick"))
    expect count_shown(tab) == "1 chosen" and tab.address() == "/objects"
    expect not tab.overflows_horizontally(css("main"))
  })
}

test "a technician sees no ticks" {
  play(() => {
    tank = fill_tank(conservator())
    tab = technician().open_tab(if each(true, false) { "/tanks/{tank}" } else { "/objects" })
    expect tab.count(css("tbody tr")) == 25 and tab.count(css(".tick, .choice-bar")) == 0
  })
}

// ## Acting on them

test "choosing all takes every page of a search, but not an object that arrives later" {
  (is_on_tank, width) = (each(true, false), each(1280, 390))
  play(() => {
    aiko = conservator()
    tank = fill_tank(aiko)
    tab = aiko.open_tab(if is_on_tank { "/tanks/{tank}" } else { "/objects" })
    tab.resize(width, 800)
    expect tab.is_disabled("Lift out")
    tab.type("Search", "Kawabe")
    wait(1s)
    expect tab.count(css("tbody tr")) == 25
    tab.click("Choose all 60")
    conservator("Ken").send(list_call("W-61\tPeg\t\tKawabe", tank))
    wait(5s)
    expect count_shown(tab) == "60 chosen" and tab.is_visible("Choose all 61")

    tab.click("Lift out")
    expect tab.count(css(".batch-list li")) == 60 and tank_summary(aiko, tank).objects.size == 66
    tab.click("Lift out 60 objects")
    expect tank_summary(aiko, tank).objects.map(it => it.number)
      == ["W-61", "X-1", "X-2", "X-3", "X-4", "X-5"]
    expect count_shown(tab) == "0 chosen" and tab.is_visible("Done for 60 objects.")
  })
}

test "a refusal names the objects that stop a move, and the rest are confirmed again" {
  play(() => {
    aiko = conservator()
    (a, b, c, _) = four_tanks(aiko)
    ids = [(a, "W-1", 1), (b, "W-2", 1), (a, "W-3", 7)].map(
      ((tank, number, days)) => add_object(aiko, tank, number, days)
    )
    make_steady(aiko, ids)
    _ = add_object(aiko, b, "W-4", days: 0)
    tab = aiko.open_tab("/objects")
    tab.click("Choose all 4")
    tab.click("Move")
    tab.click("Move here: Tank C")
    expect tab.has_text(css("dialog hgroup"), "Each goes into Tank C at 40%")
    tab.click("Move 4 objects")
    expect tab.is_visible("Nothing was changed")
      and tab.count(css("button", text: "Move 4 objects")) == 0
    expect tab.texts(css(".stop small")) == [
      "W-3 can't go up to 40% yet: it needs 6 more days.",
      "W-4 can't go up to 40% yet: it needs 2 more weighings.",
    ]

    tab.click("Untick those 2")
    expect count_shown(tab) == "2 chosen" and tank_summary(aiko, c).objects.is_empty()
    expect tab.texts(css(".batch-list small"))
      == ["A", "B"].map(it => "In Tank {it} at 20%. Stronger. It will need weighing afresh.")
    tab.click("Move 2 objects")
    expect tank_summary(aiko, c).objects.map(it => it.number) == ["W-1", "W-2"]
  })
}

test "a move's question says where each object is, and only the tanks that it touches get a line" {
  play(() => {
    aiko = conservator()
    (a, b, c, _) = four_tanks(aiko)
    _ = aiko.send(Server.objects.register(entry("W-1"), none, none))
    (two, three) = (add_object(aiko, b, "W-2"), add_object(aiko, b, "W-3", days: 1))
    make_steady(aiko, [three])
    lift_out(aiko, two)
    move_object(aiko, three, c)
    earlier = [a, b, c].map(tank => journal_of(aiko, tank))

    tab = aiko.open_tab("/objects")
    tab.click("Choose all 3")
    tab.click("Move")
    tab.click("Move here: Tank A")
    expect tab.texts(css(".batch-list small")) == [
      "In no tank. Its first bath.",
      "In no tank. The same strength. Its weights still count.",
      "In Tank C at 40%. Weaker. It will need weighing afresh.",
    ]
    tab.click("Move 3 objects")
    expect journal_of(aiko, a) == ["Moved 3 objects to Tank A at 20%"] + earlier[0]
    expect journal_of(aiko, b) == earlier[1]
    expect journal_of(aiko, c) == ["Moved 1 object to Tank A at 20%"] + earlier[2]
  })
}

test "a lifted-out object is finished with the rest, and the tank that it left gets no line" {
  play(() => {
    aiko = conservator()
    (a, b, _, _) = four_tanks(aiko)
    ids = [(a, "W-1"), (b, "W-2")].map(
      ((tank, number)) => aiko.send(Server.objects.register(entry(number, 1, [20]), tank, none))
    )
    make_steady(aiko, ids)
    lift_out(aiko, ids[1])
    earlier = [a, b].map(tank => journal_of(aiko, tank))

    tab = aiko.open_tab("/objects")
    tab.click("Choose all 2")
    tab.click("Finish")
    expect tab.texts(css(".batch-list small")) == ["In Tank A at 20%.", "In no tank."]
    tab.click("Finish 2 objects")
    expect journal_of(aiko, a) == ["Finished the treatment of 1 object"] + earlier[0]
    expect journal_of(aiko, b) == earlier[1]
    expect journal_of(aiko, ids[1])[0] == "Finished W-2's treatment"
  })
}

// Reads the question that these presses lead to, and cancels it.
fn question_after(tab: BrowserTab, presses: [Str]) -> List<Text> {
  for press in presses { tab.click(press) }
  shown = tab.texts(css("dialog hgroup > *, .batch-list li"))
  tab.click("Cancel")
  shown
}

test "each question counts every chosen object, says what will happen, and lists stops first" {
  play(() => {
    aiko = conservator()
    (a, b, _, _) = four_tanks(aiko)
    _ = add_object(aiko, a, "W-1")
    lift_out(aiko, add_object(aiko, b, "W-2"))
    tab = aiko.open_tab("/objects")
    tab.click("Choose all 2")

    expect question_after(tab, ["Move", "Move here: Tank A"]) == [
      "Move 2 objects?",
      "Each goes into Tank A at 20%, and keeps all the days that it has been credited.",
      "W-1 It's already in Tank A.",
      "W-2 Bowl In no tank. The same strength. Its weights still count.",
    ]
    expect question_after(tab, ["Lift out"]) == [
      "Lift out 2 objects?",
      "Their days stop until they go back into a tank.",
      "W-2 It isn't in a tank.",
      "W-1 Bowl In Tank A at 20%.",
    ]
    expect question_after(tab, ["Put back"]) == [
      "Put back 2 objects?",
      "Each goes into the tank that it was lifted out of, and keeps all the days that it has been credited.",
      "W-1 It's in a tank, so it has nowhere to go back to.",
      "W-2 Bowl Back in Tank B at 20%. The same strength. Its weights still count.",
    ]
    expect question_after(tab, ["Finish"]) == [
      "Finish 2 objects?",
      "They leave their tanks, and their records are kept.",
      "W-1 W-1 can't be finished yet: it still has to go through 40%.",
      "W-2 W-2 can't be finished yet: it still has to go through 40%.",
    ]
    expect question_after(tab, ["Set days", "Continue"]) == [
      "Replan 2 objects?",
      "The days that they have been credited stay as they are.",
      "W-1 Bowl No change.",
      "W-2 Bowl No change.",
    ]
  })
}

test "a batch is finished from the page, once, whatever the network does" {
  play(() => {
    aiko = conservator()
    a = add_tank(aiko, "Tank A")
    ids = ["W-1", "W-2"].map(it => aiko.send(Server.objects.register(entry(it, 1, [20]), a, none)))
    make_steady(aiko, ids)
    tab = aiko.open_tab("/tanks/{a}")
    tab.click("Choose all 2")
    tab.click("Finish")
    tab.set_network(each(:ok, :lost_reply(1), :repeat(5s)))
    tab.click("Finish 2 objects")
    wait(45s)
    expect tab.is_visible("There's nothing in this tank.") and tab.count(css("dialog")) == 0
    expect journal_of(aiko, a)[..2] == ["Finished the treatment of 2 objects", "Registered W-2"]
  })
}

test "an open question doesn't follow other people's changes, so they stop its batch" {
  change = each("deleted", "moved", "refilled")
  play(() => {
    (aiko, ken) = (conservator(), conservator("Ken"))
    (a, b, c, _) = four_tanks(aiko)
    (one, two) = (add_object(aiko, a, "W-1", days: 1), add_object(aiko, a, "W-2", days: 1))
    if change != "deleted" { make_steady(aiko, [one, two]) }
    tab = aiko.open_tab("/tanks/{a}")
    tab.click("Choose all 2")
    tab.click("Move")
    tab.click("Move here: Tank B")
    match change {
      "deleted" => delete_object(ken, two)
      "moved" => move_object(ken, two, c)
      else => refill(ken, b, 40)
    }

    wait(5s)
    tab.click("Move 2 objects")
    expect summary(aiko, one).tank?.name == "Tank A"
    if change == "refilled" {
      expect tab.has_text(css("dialog"), "That tank has been refilled or advanced")
      return
    }

    expect tab.has_text(css(".stop"), "W-2")
    tab.click("Untick it")
    tab.click("Move 1 object")
    expect summary(aiko, one).tank?.name == "Tank B"
  })
}

test "Set days shows each object's own changes, and leaves what's blank" {
  play(() => {
    aiko = conservator()
    a = add_tank(aiko, "Tank A")
    ids = [entry("W-1"), entry("W-2", 20, [20, 60, 70]), entry("W-3", 15, [20, 40])].map(
      it => aiko.send(Server.objects.register(it, a, none))
    )
    tab = aiko.open_tab("/objects")
    tab.click("Choose all 3")
    tab.click("Set days")
    tab.type("Days at 40%", "15")
    tab.click("Take out 40%")
    tab.click("Continue")
    expect tab.is_visible("Choose one thing for 40%: give it days, or take it out.")
    tab.click("Take out 40%")
    tab.click("Take out 70%")
    tab.click("Continue")
    expect tab.texts(css(".batch-list small")) == [
      "Changes: days at 40% from 10 to 15.",
      "Changes: days at 40% from none to 15; days at 70% from 20 to none.",
      "No change.",
    ]
    tab.click("Replan 3 objects")
    expect journal_of(aiko, a)[0] == "Replanned 2 objects: 15 days at 40%; 70% taken out"

    // Nothing that was typed for one batch comes back for the next.
    tab.click("Choose W-3")
    tab.click("Set days")
    expect tab.value("Days at 40%") == ""
    tab.type("Steady within (%)", "0.2")
    tab.click("Continue")
    tab.click("Replan 1 object")
    expect journal_of(aiko, ids[2])[0] == "Changed W-3: steady within 0.20%, not 0.50%"
  })
}

test "a choice of 501 is refused with the limit" {
  set_time_limit(3m)
  play(() => {
    aiko = conservator()
    aiko.send(list_call(stakes(500), none))
    aiko.send(list_call("X-1\tPeg", none))
    tab = aiko.open_tab("/objects")
    tab.click("Choose all 501")
    tab.click("Lift out")
    expect tab.has_text(css("body"), "A batch has to have 1 to 500 objects, and this has 501.")
  })
}
