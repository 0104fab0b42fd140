import calls { Edit, ExportCall }
import tasks
import test_tabs { BrowserTab, css }
import server/scenarios { TestClient, kill, start, wait }
import ./main { play }
import ./overview
import ./scenes {
  add_object, add_tank, bowl_in_a_tank, conservator, day, entry, four_tanks, journal_of, lab_rows,
  list_call, listing_of, stakes, tank_summary, technician,
}
import ./tanks { Setup }

with scenarios

fn numbers(client: TestClient) -> List<Text> {
  client.send(Server.overview.objects()).map(object => object.number)
}

const three_objects =
  "W-1\tHoe\tOak\tKawabe\r\n\r\n W-2 \t鍬\r\nW-3\tComb, \"small\"\t\tKawabe\t\t\r\n"

const six_lines = "W-5\tHoe\nｗー１\tBowl\n\nW-6\nw−5\tComb\nW-7\tPeg\tOak\tKawabe\tx"

test "a number isn't free for having a character that doesn't show, or another space" {
  play(() => {
    aiko = conservator()
    tank = add_tank(aiko, "Tank A")
    _ = ["W-1", "K 5"].map(number => add_object(aiko, tank, number))
    other = add_object(aiko, tank, "K5")
    unseen = ["\u{200B}", "\u{200D}", "\u{AD}", "\u{200E}", "\u{FEFF}", "\u{0}"]
    for twin in unseen.flat_map(it => [Text("{it}W-1"), "W-{it}1", "W-1{it}"]) + ["K  5"] {
      expect aiko.send(list_call("{twin}\tHoe", tank)) fails e
        and e.message.ends_with("is already the number of “Bowl”.")
      expect add_object(aiko, tank, twin) fails e
        and e.message == "That's already the number of “Bowl”."
      expect aiko.send(Server.objects.update(other, Edit.of(entry("K5"), entry(twin)))) fails e
        and e.message == "That's already the number of “Bowl”."
    }

    for twin in ["Tank  A", "Tank A\u{200B}"] {
      expect add_tank(aiko, twin) fails e and e.message == "There's already a tank called Tank A."
    }
  })
}

test "a circled, raised or lowered digit isn't a plain one" {
  play(() => {
    aiko = conservator()
    tank = ["Tank 1", "Tank ①", "Tank ¹"].map(name => add_tank(aiko, name))[0]
    typed: List<Text> = ["R-1①", "R-1②", "R-11", "R-12", "R-1²", "R-1₂"]
    aiko.send(list_call(typed.map(it => "{it}\tPart {it}\n").join(""), tank))
    expect numbers(aiko).sorted() == typed.sorted()
    for (twin, holder) in [("ｒー１①", "R-1①"), ("Ｒ－１１", "R-11")] {
      expect add_object(aiko, tank, twin) fails e
        and e.message == "That's already the number of “Part {holder}”."
    }
  })
}

test "a list is saved as it was shown, and then each object has a plan of its own" {
  play(() => {
    aiko = conservator()
    a = add_tank(aiko, "Tank A")
    shown = aiko.send(Server.object_lists.preview(listing_of(three_objects), a, none))
    expect shown.map(it => [it.number, it.name, it.wood, it.site].join("|"))
      == ["W-1|Hoe|Oak|Kawabe", "W-2|鍬||", "W-3|Comb, \"small\"||Kawabe"]
    expect numbers(aiko).is_empty()

    aiko.send(list_call(three_objects, a))
    wait(240h - 1s)
    expect tank_summary(aiko, a).objects.all(it => it.progress?.has_days == false)
    wait(1s)
    saved = tank_summary(aiko, a).objects
    expect saved.all(it => it.progress?.has_days == true and it.progress?.days == 10.0)
    expect saved.map(it => Label { number: it.number, name: it.name, wood: it.wood, site: it.site })
      == shown
    expect journal_of(aiko, a) == ["Registered 3 objects", "Added Tank A at 20%"]
    expect journal_of(aiko, saved[1].id) == ["Registered W-2"]

    was = aiko.send(Server.objects.entry_of(saved[1].id))
    change = Edit.of(was, objects.Entry { ..was, steps: entry("-", days: 30).steps })
    _ = aiko.send(Server.objects.update(saved[1].id, change))
    expect tank_summary(aiko, a).objects.map(it => it.progress?.days_needed else 0) == [10, 30, 10]
  })
}

test "a list with a faulty line, a wrong tank or too many lines saves nothing" {
  play(() => {
    aiko = conservator()
    (a, _, c, _) = four_tanks(aiko)
    _ = add_object(aiko, a, "W-1")
    before = lab_rows()
    expect aiko.send(list_call(six_lines, a)) fails e
      and e.message.lines().map(line => line.first_bytes(6))
        == ["Line 2", "Line 4", "Line 5", "Line 6"]
    expect aiko.send(list_call("W-5\tHoe", c)) fails e
      and e.message == "Tank C is at 40%, but this plan begins at 20%."
    for (lines, count) in [(" \n\t", 0), (stakes(501), 501)] {
      expect aiko.send(list_call(lines, a)) fails e
        and e.message == "A batch has to have 1 to 500 objects, and this has {count}."
    }

    expect lab_rows() == before
  })
}

test "a list may have 500 objects, and blank lines besides" {
  set_time_limit(3m)
  play(() => {
    aiko = conservator()
    a = add_tank(aiko, "Tank A")
    aiko.send(list_call("\n\n{stakes(500)}", a))
    expect tank_summary(aiko, a).objects.size == 500
  })
}

test "a list is backdated, or left out of any tank, as one object is" {
  play(() => {
    aiko = conservator()
    setup = Setup { name: "Tank A", strengths: "20, 40" }
    a = aiko.send(Server.tanks.add(setup, none, day("2027-02-01")))
    listing = listing_of(stakes(2))
    (tank_id, since, reason): (Text?, Str, Str) = each(
      (a, "2027-01-31", "Tank A has only been at 20% since 2027-02-01."),
      (a, "2027-03-02", "That day hasn't come yet."),
      (a, "1999-12-31", "Check the year: the earliest date is 2000-01-01."),
      (none, "2027-02-20", "Choose the tank that it has been in since then."),
    )

    expect aiko.send(Server.object_lists.register(listing, tank_id, day(since))) fails e
      and e.message == reason
    aiko.send(Server.object_lists.register(listing, a, day("2027-02-20")))
    aiko.send(list_call("W-3\tPeg", none))
    expect aiko.send(Server.overview.objects()).map(it => it.progress?.days) == [9.7, 9.7, none]
    expect journal_of(aiko, a)[0] == "Registered 2 objects, soaking since 2027-02-20"
  })
}

test "of two lists that share a number and are sent at once, just one is saved" {
  play(() => {
    both = [conservator("Aiko"), conservator("Ken")]
    racing = [list_call("W-1\tHoe\nW-2\tPeg", none), list_call("W-3\tComb\nｗー２\tBowl", none)]
    simulate(only: [], () => {
      replies = tasks.map_index(2, i => both[i].post_call(racing[i]))
      expect replies.count(reply => reply.contains("is already the number of")) == 1
      expect numbers(both[0]).sorted() is ["W-1", "W-2"] | ["W-3", "ｗー２"]
    })
  })
}

test "a list is all or nothing if the server crashes or its disk fails, and is saved once" {
  set_time_limit(3m)
  play(() => {
    aiko = conservator()
    a = add_tank(aiko, "Tank A")
    (same_call, sent) = (aiko.with_header("idempotency-key", "once"), list_call(stakes(3), a))
    _ = simulate(() => same_call.post_call(sent))
    kill()
    start([])
    expect (numbers(aiko).size, journal_of(aiko, a).size) is (0, 1) | (3, 2)

    same_call.send(sent)
    expect numbers(aiko).size == 3 and journal_of(aiko, a).size == 2
  })
}

test "a technician can't preview a list or register one" {
  play(() => {
    taro = technician()
    expect taro.send(Server.object_lists.preview(listing_of(stakes(1)), none, none)) fails e
      and e.kind is :forbidden
    expect taro.send(list_call(stakes(1), none)) fails e and e.kind is :forbidden
  })
}

// ## Through the page

fn fill_in(tab: BrowserTab, lines: Str) {
  tab.paste(css("textarea"), lines)
  for strength in [20, 40, 60] { tab.type("Days at {strength}%", "10") }
  tab.click("Check the list")
}

test "a conservator pastes a list, looks it over, and saves it once" with test_tabs {
  play(() => {
    aiko = conservator()
    a = add_tank(aiko, "Tank A")
    tab = aiko.open_tab("/tanks/{a}")
    tab.click("Register a list")
    fill_in(tab, three_objects)
    expect tab.texts(css("dialog hgroup > *")) == [
      "Register 3 objects?",
      "They go into Tank A now. Each needs 10 days at 20%, 10 days at 40%, 10 days at 60%, and is steady within 0.5%.",
    ]
    expect tab.texts(css("dialog tbody tr > *")).join("|")
      == "W-1|Hoe|Oak|Kawabe|W-2|鍬|||W-3|Comb, \"small\"||Kawabe"
    expect numbers(aiko).is_empty()

    tab.set_network(each(:ok, :lost_reply(1)))
    tab.click("Register 3 objects")
    wait(45s)
    expect tab.address() == "/tanks/{a}" and tab.texts(css(".row-link")) == ["W-1", "W-2", "W-3"]

    // A list that has been saved isn't offered again.
    tab.click("Register a list")
    expect tab.value(css("textarea")) == "" and not tab.screen().contains("Hoe")
  })
}

test "the page reports every faulty line, and keeps what was typed" with test_tabs {
  play(() => {
    aiko = conservator()
    _ = bowl_in_a_tank(aiko)
    tab = aiko.open_tab("/objects")
    tab.click("Register a list")
    fill_in(tab, six_lines)
    expect tab.texts(css("#faults li")).map(line => line.first_bytes(6))
      == ["Line 2", "Line 4", "Line 5", "Line 6"]
    expect tab.is_focused(css("#faults"))
    expect tab.value(css("textarea")) == six_lines and tab.value("Days at 20%") == "10"
    expect numbers(aiko) == ["W-1"] and tab.count(css("dialog")) == 0

    tab.type(css("textarea"), "W-5\tHoe")
    expect tab.count(css("#faults li")) == 4
    tab.type("Days at 20%", "")
    tab.type("Tank", "Tank A (20%)")
    tab.click("Check the list")
    expect tab.is_visible("Tank A is at 20%, but this plan begins at 40%.")
    expect tab.count(css("#faults")) == 0
  })
}

test "a number that's taken while the list is being looked over stops it" with test_tabs {
  play(() => {
    aiko = conservator()
    a = add_tank(aiko, "Tank A")
    tab = aiko.open_tab("/objects/paste")
    fill_in(tab, stakes(3))
    _ = add_object(aiko, a, "w-2")
    tab.click("Register 3 objects")
    expect tab.texts(css("#faults li")) == ["Line 2: W-2 is already the number of “Bowl”."]
    expect tab.value(css("textarea")) == stakes(3) and numbers(aiko) == ["w-2"]
  })
}

test "the list's headings and hints speak of many objects, and the single form's of one"
    with test_tabs {
  play(() => {
    aiko = conservator()
    _ = add_tank(aiko, "Tank A")
    wording = css("legend, fieldset small")
    expect aiko.open_tab("/objects/paste").texts(wording) == [
      "Days that they need at each strength",
      "Leave a strength blank if these objects won't go through it.",
      "How close each one's last two weights have to be.",
      "Where they go",
      "Leave this blank if they go in now.",
    ]
    expect aiko.open_tab("/objects/new").texts(wording) == [
      "Days that it needs at each strength",
      "Leave a strength blank if this object won't go through it.",
      "How close its last two weights have to be.",
      "Where it goes",
      "Leave this blank if it goes in now.",
    ]
  })
}

test "a technician has no way to paste a list" with test_tabs {
  play(() => {
    a = add_tank(conservator(), "Tank A")
    tab = technician().open_tab("/objects/paste")
    expect tab.is_visible("Only a conservator can register objects.")
    expect tab.count(css("textarea")) == 0
    for address in ["/objects", "/tanks/{a}"] {
      tab.visit(address)
      expect not tab.is_visible("Register a list")
    }
  })
}
