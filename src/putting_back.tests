// Where a lifted-out object came from, and putting it back there.
import calls { Edit, Seen }
import tasks
import test_tabs { BrowserTab, css, role }
import server/scenarios { TestClient, kill, move_clock, start, wait }
import ./main { play }
import ./model/soaking { Bath }
import ./moves { Return }
import ./objects
import ./scenes {
  act, add_object, add_tank, advance_tank, batch_call, conservator, entry, finish, four_tanks,
  journal_of, lab_rows, lift_out, list_call, make_steady, move_object, put_back, put_back_call,
  refill, rename, signed_in, stakes, stops_of, summary, tank_summary, technician, weigh,
}
import ./overview

with scenarios, test_tabs

// The Tank column of the Objects screen.
fn tanks_shown(tab: BrowserTab) -> List<Text> { tab.texts(css("tbody tr > :nth-child(3)")) }

fn tank_filter() -> Text { css("button:not(th *)", text: "Tank") }

// Such as "Tank A, 3.0 days at 20%".
fn place_of(client: TestClient, id: Str) -> Text {
  shown = summary(client, id)
  progress = shown.progress else return "never in a tank"
  "{shown.tank?.name else "No tank"}, {progress.days} days at {progress.strength}%"
}

// W-1 was lifted out of the tank, W-2 is in it, W-3 has never been in one, and W-4 is finished.
fn one_of_each(client: TestClient, tank_id: Str) -> List<Text> {
  (one, two) = (add_object(client, tank_id, "W-1"), add_object(client, tank_id, "W-2"))
  three = client.send(Server.objects.register(entry("W-3"), none, none))
  four = client.send(Server.objects.register(entry("W-4", 1, [20]), tank_id, none))
  make_steady(client, [four])
  lift_out(client, one)
  if each(true, false) { lift_out(client, four) }
  finish(client, four)
  [one, two, three, four]
}

// Thirty objects were lifted out of Tank A and 5 out of Tank B, and 10 more are still in Tank A.
// Returns Tank A's id.
fn lift_many_out(client: TestClient) -> Text {
  (a, b, _, _) = four_tanks(client)
  client.send(list_call(stakes(30), a))
  client.send(list_call(stakes(5).replace("W-", "X-"), b))
  ids = [a, b].flat_map(tank => tank_summary(client, tank).objects.map(it => it.id))
  expect act(client, :lift_out, ids).is_empty()
  client.send(list_call(stakes(10).replace("W-", "Y-"), a))
  a
}

// ## Where it came from

test "only a lifted-out object reads as out of a tank, and has the button" {
  play(() => {
    aiko = conservator()
    ids = one_of_each(aiko, four_tanks(aiko).0)
    tab = aiko.open_tab("/objects")
    expect tanks_shown(tab) == ["Out of Tank A", "Tank A", "", ""]
    for i, id in ids {
      tab.visit("/objects/{id}")
      expect tab.screen().contains("Put back") == (i == 0)
    }
  })
}

test "it's out of the last tank that it was in, by its present name, and goes back there" {
  play(() => {
    aiko = conservator()
    (a, b, _, _) = four_tanks(aiko)
    bowl = add_object(aiko, a, "W-1")
    move_object(aiko, bowl, b)
    lift_out(aiko, bowl)
    rename(aiko, b, "Trough")
    expect tanks_shown(aiko.open_tab("/objects")) == ["Out of Trough"]
    put_back(aiko, bowl)
    expect summary(aiko, bowl).tank?.id == b
    expect journal_of(aiko, bowl)[0] == "Put W-1 back in Trough at 20%"

    lift_out(aiko, bowl)
    move_object(aiko, bowl, a)
    lift_out(aiko, bowl)
    put_back(aiko, bowl)
    expect summary(aiko, bowl).tank?.id == a
  })
}

test "anyone can filter or search for what's out of a tank, apart from what's in it" {
  play(() => {
    aiko = conservator()
    _ = lift_many_out(aiko)
    tab = (if each(true, false) { aiko } else { technician() }).open_tab("/objects?page_size=50")
    tab.click(tank_filter())
    for (choice, count) in [("Out of Tank A", 30), ("Tank A", 10)] {
      tab.click(role(:checkbox, choice))
      expect tanks_shown(tab) == List.filled(count, Text(choice))
      tab.click(role(:checkbox, choice))
    }

    tab.press("escape")
    for (search, count) in [("Out of Tank A", 30), (" out of  tank b", 5), ("out of", 35)] {
      tab.type("Search", search)
      wait(1s)
      expect tanks_shown(tab).size == count
    }
  })
}

test "only a search for just what's out of a tank is taken as a phrase" {
  play(() => {
    aiko = conservator()
    (a, b, _, _) = four_tanks(aiko)
    for (tank, number) in [(a, "W-1"), (b, "W-2")] {
      lift_out(aiko, add_object(aiko, tank, number))
    }

    tab = aiko.open_tab("/objects")
    for (search, found) in [
      ("Out of Tank A", "W-1"),
      ("Out of Tank B", "W-2"),
      ("Out of Tank A Bowl", "W-1 W-2"),
      ("Out of Tank D", ""),
    ] {
      tab.type("Search", search)
      wait(1s)
      expect tab.texts(css(".row-link")).join(" ") == found
    }
  })
}

// ## One object

test "an object is put back from its own screen, once, and its days go on from the confirming" {
  play(() => {
    aiko = conservator()
    a = four_tanks(aiko).0
    bowl = add_object(aiko, a, "W-1")
    wait(72h)
    lift_out(aiko, bowl)
    wait(42h)
    tab = aiko.open_tab("/objects/{bowl}")
    expect tab.is_visible("Put in a tank")
    tab.click("Put back in Tank A")
    tab.click("Cancel")
    tab.click("Put back in Tank A")
    expect tab.is_visible("Put W-1 back in Tank A at 20%?")
    expect tab.has_text(css("dialog"), "The same strength. Its weights still count.")
    wait(6h)
    expect place_of(aiko, bowl) == "No tank, 3.0 days at 20%"

    tab.set_network(each(:ok, :lost_reply(1)))
    tab.click("Put it back")
    wait(45s)
    expect tab.is_visible("Lift out") and tab.count(css("dialog")) == 0
    tab.close()
    wait(24h)
    expect place_of(aiko, bowl) == "Tank A, 4.0 days at 20%"
    expect tanks_shown(aiko.open_tab("/objects")) == ["Tank A"]
    for id in [bowl, a] {
      expect journal_of(aiko, id)[..2]
        == ["Put W-1 back in Tank A at 20%", "Lifted W-1 out of its bath"]
    }
  })
}

test "a ready object that's out while its tank is cleaned is ready as soon as it's back" {
  play(() => {
    aiko = conservator()
    a = four_tanks(aiko).0
    bowl = add_object(aiko, a, "W-1")
    wait(24h * 9)
    weigh(aiko, bowl, 1000)
    wait(24h)
    weigh(aiko, bowl, 1002)
    lift_out(aiko, bowl)
    refill(aiko, a, 20)
    wait(24h * 20)

    later = signed_in("Aiko")
    put_back(later, bowl)
    expect place_of(later, bowl) == "Tank A, 10.0 days at 20%"
    expect summary(later, bowl).status == :ready
  })
}

test "an object goes back in a tank that has advanced without it only if it's ready" {
  play(() => {
    aiko = conservator()
    a = four_tanks(aiko).0
    (quick, slow) = (add_object(aiko, a, "W-1", days: 1), add_object(aiko, a, "W-2", days: 3))
    make_steady(aiko, [quick, slow])
    for id in [quick, slow] { lift_out(aiko, id) }
    advance_tank(aiko, a)

    reason = "W-2 can't go up to 40% yet: it needs 2 more days."
    tab = aiko.open_tab("/objects/{slow}")
    tab.click("Put back in Tank A")
    expect tab.has_text(css("dialog"), reason)
    tab.click("Put it back")
    expect tab.screen().contains("It can't go back in Tank A. {reason}")
    expect place_of(aiko, slow) == "No tank, 1.0 days at 20%"

    tab.click("Cancel")
    tab.visit("/objects/{quick}")
    tab.click("Put back in Tank A")
    expect tab.has_text(css("dialog"), "Stronger. It will need weighing afresh.")
    tab.click("Put it back")
    expect journal_of(aiko, quick)[0] == "Put W-1 back in Tank A at 40%"
  })
}

test "it isn't put back at a strength that its plan lacks, or before its last weighing" {
  play(() => {
    aiko = conservator()
    c = four_tanks(aiko).2
    bowl = aiko.send(Server.objects.register(entry("W-1", 10, [40, 60]), c, none))
    wait(2h)
    weigh(aiko, bowl, 1000, strength: 40)
    lift_out(aiko, bowl)
    move_clock(-1h)
    expect put_back(aiko, bowl) fails e and e.message.contains("The server's clock is behind")
    move_clock(1h)
    refill(aiko, c, 20)
    expect put_back(aiko, bowl) fails e and e.message.ends_with("W-1 has no days planned at 20%.")
  })
}

table Meanwhile    | refusal: Str {
  in_another_tank  | "It's in a tank, so it has nowhere to go back to."
  out_of_another   | "It has been in a tank since you were asked, so it wasn't put back."
  out_of_the_same  | "It has been in a tank since you were asked, so it wasn't put back."
  finished         | "Its treatment is finished, so it has nowhere to go back to."
  tank_is_stronger | "Tank A has changed strength since you were asked, so nothing was put back."
}

test "a question that's open on an object's screen is refused once it's out of date" {
  meanwhile = each(Meanwhile.all)
  play(() => {
    (aiko, ken) = (conservator(), conservator("Ken"))
    (a, b, _, _) = four_tanks(aiko)
    plan: List<Int> = if meanwhile is :finished { [20] } else { [20, 40] }
    bowl = aiko.send(Server.objects.register(entry("W-2", 1, plan), a, none))
    make_steady(aiko, [bowl])
    lift_out(aiko, bowl)
    tab = aiko.open_tab("/objects/{bowl}")
    tab.click("Put back in Tank A")
    match meanwhile {
      :in_another_tank | :out_of_another => move_object(ken, bowl, b)
      :out_of_the_same => put_back(ken, bowl)
      :finished => finish(ken, bowl)
      :tank_is_stronger => refill(ken, a, 40)
    }

    wait(5s)
    if meanwhile is :out_of_another | :out_of_the_same { lift_out(ken, bowl) }
    wait(5s)
    before = lab_rows()
    tab.click("Put it back")
    expect tab.screen().contains(meanwhile.refusal) and lab_rows() == before
  })
}

test "the button fits on a phone, however long its tank's name is" {
  play(() => {
    aiko = conservator()
    bowl = add_object(aiko, add_tank(aiko, "槽".repeat(40)), "W-1")
    lift_out(aiko, bowl)
    tab = aiko.open_tab("/objects/{bowl}")
    tab.resize(390, 800)
    expect not tab.overflows_horizontally(css("main > header"))
    expect not tab.overflows_horizontally("Put back in {"槽".repeat(40)}")
  })
}

test "a call that names another tank is refused" {
  play(() => {
    aiko = conservator()
    (a, b, _, _) = four_tanks(aiko)
    bowl = add_object(aiko, a, "W-1")
    lift_out(aiko, bowl)
    forged = Return { object_id: bowl, past_stay_count: 1, to: Bath { tank_id: b, strength: 20 } }
    expect aiko.send(Server.moves.put_back(Seen.of(forged))) fails e
      and e.code == "changed_elsewhere"
  })
}

test "if two conservators put an object back at once, it goes back once" {
  play(() => {
    both = [conservator("Aiko"), conservator("Ken")]
    bowl = add_object(both[0], four_tanks(both[0]).0, "W-1")
    lift_out(both[0], bowl)
    racing = both.map(client => put_back_call(client, bowl))
    simulate(only: [], () => {
      replies = tasks.map_index(2, i => both[i].post_call(racing[i]))
      expect replies.count(reply => reply.contains("nowhere to go back to")) == 1
      expect journal_of(both[0], bowl)
        == ["Put W-1 back in Tank A at 20%", "Lifted W-1 out of its bath", "Registered W-1"]
    })
  })
}

test "a technician isn't offered Put back, and is refused it" {
  play(() => {
    (aiko, taro) = (conservator(), technician())
    bowl = add_object(aiko, four_tanks(aiko).0, "W-1")
    lift_out(aiko, bowl)
    for address in ["/objects/{bowl}", "/objects"] {
      expect not taro.open_tab(address).screen().contains("Put back")
    }

    expect taro.send(batch_call(aiko, :put_back, [bowl])) fails e and e.kind is :forbidden
    expect put_back(taro, bowl) fails e and e.kind is :forbidden
  })
}

// ## A batch

test "each object goes back in its own tank, and each tank gets one line" {
  play(() => {
    aiko = conservator()
    (a, b, c, d) = four_tanks(aiko)
    var ids = [(a, "W-1"), (a, "W-2"), (b, "W-3")].map(((tank, it)) => add_object(aiko, tank, it))
    ids.push(aiko.send(Server.objects.register(entry("W-4", 10, [40, 60]), c, none)))
    wait(24h * 5)
    expect act(aiko, :lift_out, ids).is_empty()
    wait(24h)
    earlier = [a, b, c, d].map(tank => journal_of(aiko, tank))
    tab = aiko.open_tab("/objects")
    tab.click("Choose all 4")
    tab.click("Put back")
    expect tab.texts(css(".batch-list small"))
      == ["A at 20%", "A at 20%", "B at 20%", "C at 40%"].map(
        it => "Back in Tank {it}. The same strength. Its weights still count."
      )
    tab.click("Put back 4 objects")
    expect ids.map(id => place_of(aiko, id)) == [
      "Tank A, 5.0 days at 20%",
      "Tank A, 5.0 days at 20%",
      "Tank B, 5.0 days at 20%",
      "Tank C, 5.0 days at 40%",
    ]
    expect journal_of(aiko, a) == ["Put 2 objects back in Tank A at 20%"] + earlier[0]
    expect journal_of(aiko, b) == ["Put 1 object back in Tank B at 20%"] + earlier[1]
    expect journal_of(aiko, c) == ["Put 1 object back in Tank C at 40%"] + earlier[2]
    expect journal_of(aiko, d) == earlier[3]
    expect journal_of(aiko, ids[3])[..2]
      == ["Put W-4 back in Tank C at 40%", "Lifted W-4 out of its bath"]

    tab.visit("/tanks/{a}")
    expect tab.is_visible("Lift out") and not tab.is_visible("Put back")
  })
}

test "objects with nowhere to go back to stop a batch, and the rest go once they're unticked" {
  play(() => {
    aiko = conservator()
    _ = one_of_each(aiko, four_tanks(aiko).0)
    tab = aiko.open_tab("/objects")
    tab.click("Choose all 4")
    tab.click("Put back")
    before = lab_rows()
    tab.click("Put back 4 objects")
    expect tab.is_visible("Nothing was changed") and lab_rows() == before
    expect tab.texts(css(".stop")) == [
      "W-2 It's in a tank, so it has nowhere to go back to.",
      "W-3 It has never been in a tank, so it has nowhere to go back to.",
      "W-4 Its treatment is finished, so it has nowhere to go back to.",
    ]

    tab.click("Untick those 3")
    tab.click("Put back 1 object")
    expect tanks_shown(tab) == ["Tank A", "Tank A", "", ""]
  })
}

test "an object that has been in any tank since the question stops the batch" {
  play(() => {
    (aiko, ken) = (conservator(), conservator("Ken"))
    (a, b, _, _) = four_tanks(aiko)
    ids = ["W-1", "W-2"].map(number => add_object(aiko, a, number))
    expect act(aiko, :lift_out, ids).is_empty()
    tab = aiko.open_tab("/objects")
    tab.click("Choose all 2")
    tab.click("Put back")
    move_object(ken, ids[1], if each(true, false) { a } else { b })
    lift_out(ken, ids[1])
    wait(5s)
    before = lab_rows()
    tab.click("Put back 2 objects")
    expect tab.texts(css(".stop")) == ["W-2 It has changed tank or strength since you were asked."]
    expect lab_rows() == before
  })
}

test "a tank that has changed since the question stops its own objects, as does one too strong" {
  play(() => {
    aiko = conservator()
    (a, b, _, _) = four_tanks(aiko)
    ids = [add_object(aiko, a, "W-1"), add_object(aiko, b, "W-2")]
    expect act(aiko, :lift_out, ids).is_empty()
    asked = batch_call(aiko, :put_back, ids)
    rename(aiko, a, "Trough")
    for strength in [20, 40] {
      refill(aiko, b, strength)
      expect stops_of(aiko, asked)
        == ["W-2: Tank B has been refilled or advanced since you were asked."]
    }

    expect act(aiko, :put_back, ids) == [
      "W-2: It can't go back in Tank B. W-2 can't go up to 40% yet: it needs 10 more days and 2 more weighings.",
    ]
  })
}

test "a refill at the same strength stops a batch, but not an object that's put back alone" {
  play(() => {
    aiko = conservator()
    a = four_tanks(aiko).0
    (one, two) = (add_object(aiko, a, "W-1"), add_object(aiko, a, "W-2"))
    for id in [one, two] { lift_out(aiko, id) }
    (alone, as_batch) = (put_back_call(aiko, one), batch_call(aiko, :put_back, [two]))
    wait(1m)
    refill(aiko, a, 20)
    aiko.send(alone)
    expect summary(aiko, one).tank?.id == a
    expect stops_of(aiko, as_batch)
      == ["W-2: Tank A has been refilled or advanced since you were asked."]
  })
}

test "all that's out of one tank is chosen by the filter and put back, on a phone too" {
  width = each(1280, 390)
  play(() => {
    aiko = conservator()
    a = lift_many_out(aiko)
    tab = aiko.open_tab("/objects?filter=tank:Out%20of%20Tank%20A")
    tab.resize(width, 800)
    tab.click("Choose all 30")
    expect not tab.overflows_horizontally(css("main"))
    tab.click("Put back")
    tab.click("Put back 30 objects")
    expect tank_summary(aiko, a).objects.size == 40
    expect aiko.send(Server.overview.objects()).filter_map(it => it.lifted_from_name)
      == List.filled(5, Text("Tank B"))
  })
}

test "once they're all back, a search or a filter for what's out of that tank finds no others" {
  query = each("search=", "filter=tank:")
  play(() => {
    aiko = conservator()
    _ = lift_many_out(aiko)
    tab = aiko.open_tab("/objects?{query}Out%20of%20Tank%20A")
    tab.click("Choose all 30")
    tab.click("Put back")
    tab.click("Put back 30 objects")
    expect tab.count(css(".row-link")) == 0 and not tab.screen().contains("registered yet")
  })
}

test "if one conservator puts an object back alone as another does in a batch, just one happens" {
  play(() => {
    (aiko, ken) = (conservator(), conservator("Ken"))
    (a, b, _, _) = four_tanks(aiko)
    ids = [add_object(aiko, a, "W-1"), add_object(aiko, b, "W-2")]
    expect act(aiko, :lift_out, ids).is_empty()
    (alone, together) = (put_back_call(aiko, ids[0]), batch_call(ken, :put_back, ids))
    simulate(only: [], () => {
      replies = tasks.map_index(2, i => if i == 0 {
        aiko.post_call(alone)
      } else {
        ken.post_call(together)
      })

      expect journal_of(aiko, ids[0]).count(line => line.starts_with("Put")) == 1
      expect (summary(aiko, ids[1]).tank is none) == (replies[0].status() < 300)
    })
  })
}

test "a batch goes back in all its tanks or none if the server crashes or its disk fails" {
  set_time_limit(3m)
  play(() => {
    aiko = conservator()
    (a, b, _, _) = four_tanks(aiko)
    ids = [add_object(aiko, a, "W-1"), add_object(aiko, b, "W-2")]
    expect act(aiko, :lift_out, ids).is_empty()
    asked = batch_call(aiko, :put_back, ids)
    _ = simulate(() => aiko.post_call(asked))
    kill()
    start([])
    expect [a, b].map(
      tank => (tank_summary(aiko, tank).objects.size, journal_of(aiko, tank).size)
    ) is [(0, 3), (0, 3)] | [(1, 4), (1, 4)]
  })
}
