// Where a lifted-out object came from, and putting it back there.
import calls { Edit }
import test_tabs { BrowserTab, css, role }
import server/scenarios { TestClient, wait }
import ./batches { act }
import ./main { play }
import ./object_lists { list_call, stakes }
import ./objects
import ./scenes {
  add_object, conservator, entry, finish, four_tanks, lift_out, make_steady, move_object,
  tank_summary, technician,
}
import ./tanks { Setup }

with scenarios, test_tabs

// The Tank column of the Objects screen.
fn tanks_shown(tab: BrowserTab) -> List<Text> { tab.texts(css("tbody tr > :nth-child(3)")) }

fn tank_filter() -> Text { css("button:not(th *)", text: "Tank") }

fn rename(client: TestClient, tank_id: Str, name: Str) {
  setup = tank_summary(client, tank_id).setup
  _ = client.send(Server.tanks.update(tank_id, Edit.of(setup, Setup { ..setup, name })))
}

// W-1 was lifted out of the tank, W-2 is in it, W-3 has never been in one, and W-4 is finished.
fn one_of_each(client: TestClient, tank_id: Str) -> List<Text> {
  (one, two) = (add_object(client, tank_id, "W-1"), add_object(client, tank_id, "W-2"))
  three = client.send(Server.objects.register(entry("W-3"), none, none))
  four = client.send(Server.objects.register(entry("W-4", 1, [20]), tank_id, none))
  make_steady(client, [four])
  lift_out(client, one)
  if each(true, false) { lift_out(client, four) }
  finish(client, four)
  [one, two, three, four]
}

// Thirty objects were lifted out of Tank A and 5 out of Tank B, and 10 more are still in Tank A.
// Returns Tank A's id.
fn lift_many_out(client: TestClient) -> Text {
  (a, b, _, _) = four_tanks(client)
  client.send(list_call(stakes(30), a))
  client.send(list_call(stakes(5).replace("W-", "X-"), b))
  ids = [a, b].flat_map(tank => tank_summary(client, tank).objects.map(it => it.id))
  expect act(client, :lift_out, ids).is_empty()
  client.send(list_call(stakes(10).replace("W-", "Y-"), a))
  a
}

// ## Where it came from

test "only a lifted-out object reads as out of a tank" {
  play(() => {
    aiko = conservator()
    _ = one_of_each(aiko, four_tanks(aiko).0)
    expect tanks_shown(aiko.open_tab("/objects")) == ["Out of Tank A", "Tank A", "", ""]
  })
}

test "it's out of the last tank that it was in, by that tank's present name" {
  play(() => {
    aiko = conservator()
    (a, b, _, _) = four_tanks(aiko)
    bowl = add_object(aiko, a, "W-1")
    move_object(aiko, bowl, b)
    lift_out(aiko, bowl)
    rename(aiko, b, "Trough")
    expect tanks_shown(aiko.open_tab("/objects")) == ["Out of Trough"]
  })
}

test "anyone can filter or search for what's out of a tank, apart from what's in it" {
  play(() => {
    aiko = conservator()
    _ = lift_many_out(aiko)
    tab = (if each(true, false) { aiko } else { technician() }).open_tab("/objects?page_size=50")
    tab.click(tank_filter())
    for (choice, count) in [("Out of Tank A", 30), ("Tank A", 10)] {
      tab.click(role(:checkbox, choice))
      expect tanks_shown(tab) == List.filled(count, Text(choice))
      tab.click(role(:checkbox, choice))
    }

    tab.press("escape")
    for (search, count) in [("Out of Tank A", 30), (" out of  tank b", 5), ("out of", 35)] {
      tab.type("Search", search)
      wait(1s)
      expect tanks_shown(tab).size == count
    }
  })
}
