import calls { Edit }
import test_tabs { css }
import server/scenarios { TestClient }
import ./main { play }
import ./objects { Entry }
import ./scenes {
  add_object, add_tank, advance_tank, conservator, delete_object, entry, make_steady, move_object,
  refill, rename, technician, weigh,
}
import ./weighings

with scenarios

fn story(client: TestClient, id: Str) -> List<Text> {
  client.send(Server.journal.about(id)).map(line => "{line.day} {line.author}: {line.text}")
}

test "each tank and object has its own story, newest first" {
  play(() => {
    (aiko, ken, taro) = (conservator("Aiko"), conservator("Ken"), technician())
    (a, b) = (add_tank(aiko, "Tank A"), add_tank(aiko, "Tank B"))
    bowl = add_object(aiko, a, "W-1", days: 1)
    move_object(ken, bowl, b)
    weigh(taro, bowl, 10)
    taro.send(Server.weighings.strike_out(bowl, 0, "Wrong object"))
    make_steady(taro, [bowl])
    advance_tank(ken, b)

    expect story(taro, bowl) == [
      "2027-03-02 Ken: Advanced Tank B from 20% to 40%",
      "2027-03-01 Taro: Struck out W-1's weight of 10.00 g: Wrong object",
      "2027-03-01 Ken: Moved W-1 to Tank B at 20%",
      "2027-03-01 Aiko: Registered W-1",
    ]
    expect story(taro, a) == [
      "2027-03-01 Ken: Moved W-1 to Tank B at 20%",
      "2027-03-01 Aiko: Registered W-1",
      "2027-03-01 Aiko: Added Tank A at 20%",
    ]
  })
}

test "a tank's screen shows its six newest lines, and offers the rest" with test_tabs {
  play(() => {
    aiko = conservator()
    tank = add_tank(aiko, "Tank A")
    rename(aiko, tank, "Trough")
    refill(aiko, tank, 20)
    bowl = add_object(aiko, tank, "W-1")
    change = Edit.of(entry("W-1"), Entry { ..entry("W-2"), name: "Comb" })
    _ = aiko.send(Server.objects.update(bowl, change))
    delete_object(aiko, bowl)
    _ = add_object(aiko, tank, "W-3")

    lines: List<Text> = [
      "Registered W-3",
      "Deleted W-2",
      "Changed W-2: its number, from W-1; its description",
      "Registered W-1",
      "Refilled Trough at 20%",
      "Renamed Tank A to Trough",
      "Added Tank A at 20%",
    ]
    shown = lines.map(line => Text("{line} Aiko, Mar 1, 2027, 6:00 PM"))
    tab = aiko.open_tab("/tanks/{tank}")
    expect tab.texts(css(".journal li")) == shown[..6]
    tab.click("Show all 7")
    expect tab.texts(css(".journal li")) == shown
  })
}
