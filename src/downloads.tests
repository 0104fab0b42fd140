import server/scenarios { anonymous, wait }
import ./main { play }
import ./objects
import ./scenes { add_tank, conservator, entry, technician, weigh }
import ./weighings

with scenarios

test "the spreadsheet has every weighing, and says which were struck out" {
  play(() => {
    (aiko, taro) = (conservator(), technician())
    number = each("W-1", "木製品/\"1\"")
    bowl = aiko.send(Server.objects.register(entry(number), add_tank(aiko, "Tank A"), none))
    weigh(taro, bowl, 1000.5)
    wait(25h)
    weigh(taro, bowl, 100)
    aiko.send(Server.weighings.strike_out(bowl, 1, "A slip"))

    sheet = taro.get("/downloads/weighings/{bowl}")
    expect sheet.contains("\r\n2027-03-01,18:00,20,1000.50,Taro,\r\n")
    expect sheet.contains("\r\n2027-03-02,19:00,20,100.00,Taro,Struck out by Aiko: A slip\r\n")
    expect anonymous().get("/downloads/weighings/{bowl}").status() == 401
    expect taro.get("/downloads/weighings/nothing").status() == 404
  })
}
