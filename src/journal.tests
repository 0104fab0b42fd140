import server/scenarios { TestClient }
import ./main { play }
import ./scenes {
  add_object, add_tank, advance_tank, conservator, make_steady, move_object, technician, weigh,
}
import ./weighings

with scenarios

fn story(client: TestClient, id: Str) -> List<Text> {
  client.send(Server.journal.about(id)).map(line => "{line.day} {line.author}: {line.text}")
}

test "each tank and object has its own story, newest first" {
  play(() => {
    (aiko, ken, taro) = (conservator("Aiko"), conservator("Ken"), technician())
    (a, b) = (add_tank(aiko, "Tank A"), add_tank(aiko, "Tank B"))
    bowl = add_object(aiko, a, "W-1", days: 1)
    move_object(ken, bowl, b)
    weigh(taro, bowl, 10)
    taro.send(Server.weighings.strike_out(bowl, 0, "Wrong object"))
    make_steady(taro, [bowl])
    advance_tank(ken, b)

    expect story(taro, bowl) == [
      "2027-03-02 Ken: Advanced Tank B from 20% to 40%",
      "2027-03-01 Taro: Struck out W-1's weight of 10.00 g: Wrong object",
      "2027-03-01 Ken: Moved W-1 to Tank B at 20%",
      "2027-03-01 Aiko: Registered W-1",
    ]
    expect story(taro, a) == [
      "2027-03-01 Ken: Moved W-1 to Tank B at 20%",
      "2027-03-01 Aiko: Registered W-1",
      "2027-03-01 Aiko: Added Tank A at 20%",
    ]
  })
}
