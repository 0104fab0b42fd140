import test_tabs { BrowserTab, css }
import server/scenarios { wait }
import ./main { play }
import ./scenes { add_object, add_tank, advance_tank, conservator, move_object, technician, weigh }
import ./weighings

with scenarios, test_tabs

fn column(tab: BrowserTab, number: Int) -> List<Text> {
  tab.texts(css("tbody tr > :nth-child({number})"))
}

test "an object's screen shows its days, its stays and its weighings" {
  play(() => {
    (aiko, taro) = (conservator(), technician())
    (a, b) = (add_tank(aiko, "Tank A"), add_tank(aiko, "Tank B"))
    bowl = add_object(aiko, a, "W-1", days: 2)
    weigh(taro, bowl, 1000)
    wait(36h)
    move_object(aiko, bowl, b)
    weigh(taro, bowl, 1400)
    aiko.send(Server.weighings.strike_out(bowl, 1, "Still dripping"))
    weigh(aiko, bowl, 1004)
    wait(24h)
    advance_tank(aiko, b)
    wait(12h)
    weigh(taro, bowl, 1010, strength: 40)

    tab = taro.open_tab("/objects")
    tab.click("W-1")
    expect tab.texts(css(".stats dd:first-of-type")) == ["Tank B", "0.5", "1,010 g", "0.5%"]
    expect tab.is_visible("This object needs 2 more days and 1 more weighing.")
    expect tab.texts(css(".steps .days")) == ["2.5 of 2", "0.5 of 2", "0.0 of 2"]
    expect tab.count(css(".steps .complete")) == 1
    expect tab.texts(css(".stays .number")) == ["0.5 days", "1.0 days", "1.5 days"]
    expect tab.has_text(css(".stays li:last-child"), "Mar 1, 2027 to Mar 3, 2027")

    expect column(tab, 2) == ["40%", "20%", "20%", "20%"]
    expect column(tab, 3) == ["1,010 g", "1,004 g", "1,400 g", "1,000 g"]
    expect column(tab, 4) == ["", "+0.40%", "", ""]
    expect tab.texts(css("del")) == ["1,400 g"]
      and tab.is_visible("Struck out by Aiko: Still dripping")
    expect tab.has_text(css("tbody tr:last-child"), "Mar 1, 2027, 6:00")
    expect tab.has_text(css(".journal li:first-child"), "Advanced Tank B from 20% to 40%")
  })
}

test "an address that names no object says so" {
  play(() => {
    tab = technician().open_tab("/objects/nothing")
    expect tab.is_visible("There's no such object. It may have been deleted.")
  })
}
