import test_tabs { BrowserTab, css }
import server/scenarios { wait }
import ./main { play }
import ./model/weights { Grams }
import ./scenes {
  add_object, add_tank, advance_tank, bowl_in_a_tank, conservator, move_object, technician, weigh,
}
import ./weighings

with scenarios, test_tabs

fn column(tab: BrowserTab, number: Int) -> List<Text> {
  tab.texts(css("tbody tr > :nth-child({number})"))
}

test "an object's screen shows its days, its stays and its weighings" {
  play(() => {
    (aiko, taro) = (conservator(), technician())
    (a, b) = (add_tank(aiko, "Tank A"), add_tank(aiko, "Tank B"))
    bowl = add_object(aiko, a, "W-1", days: 2)
    weigh(taro, bowl, 1000)
    wait(36h)
    move_object(aiko, bowl, b)
    weigh(taro, bowl, 1400)
    aiko.send(Server.weighings.strike_out(bowl, 1, "Still dripping"))
    weigh(aiko, bowl, 1004)
    wait(24h)
    advance_tank(aiko, b)
    wait(12h)
    weigh(taro, bowl, 1010, strength: 40)

    tab = taro.open_tab("/objects")
    tab.click("W-1")
    expect tab.texts(css(".stats dd:first-of-type")) == ["Tank B", "0.5", "1,010 g", "0.5%"]
    expect tab.is_visible("This object needs 2 more days and 1 more weighing.")
    expect tab.texts(css(".steps .days")) == ["2.5 of 2", "0.5 of 2", "0.0 of 2"]
    expect tab.count(css(".steps .complete")) == 1
    expect tab.texts(css(".stays .number")) == ["0.5 days", "1.0 days", "1.5 days"]
    expect tab.has_text(css(".stays li:last-child"), "Mar 1, 2027 to Mar 3, 2027")

    expect column(tab, 2) == ["40%", "20%", "20%", "20%"]
    expect column(tab, 3) == ["1,010 g", "1,004 g", "1,400 g", "1,000 g"]
    expect column(tab, 4) == ["", "+0.40%", "", ""]
    expect tab.texts(css("del")) == ["1,400 g"]
      and tab.is_visible("Struck out by Aiko: Still dripping")
    expect tab.has_text(css("tbody tr:last-child"), "Mar 1, 2027, 6:00")
    expect tab.has_text(css(".journal li:first-child"), "Advanced Tank B from 20% to 40%")
  })
}

test "an address that names no object says so" {
  play(() => {
    tab = technician().open_tab("/objects/nothing")
    expect tab.is_visible("There's no such object. It may have been deleted.")
  })
}

test "the chart puts each weight at its day and its height, and leaves out a struck one" {
  play(() => {
    aiko = conservator()
    bowl = bowl_in_a_tank(aiko)
    for grams in [1000, 1075, 5000, 1100] {
      weigh(aiko, bowl, Grams(grams))
      wait(24h)
    }

    aiko.send(Server.weighings.strike_out(bowl, 2, "A slip"))
    tab = aiko.open_tab("/objects/{bowl}")
    expect tab.texts(css(".weight-axis span")) == ["1,100 g", "1,000 g"]
    expect tab.count(css(".weight-chart circle")) == 3

    // Five days share the width, and the weights span from 90% down the chart up to 22%.
    band = css(".weight-chart rect")
    expect percentage(tab, band, "x") == 10.0 and percentage(tab, band, "width") == 80.0
    (number, x, y) = each((1, 10.0, 90.0), (2, 30.0, 39.0), (3, 70.0, 22.0))
    dot = css(".weight-chart circle:nth-of-type({number})")
    expect percentage(tab, dot, "cx") == x and percentage(tab, dot, "cy") == y
  })
}

fn percentage(tab: BrowserTab, target: Str, attribute: Str) -> F64? {
  (try tab.attribute(target, attribute)).replace("%", "").to_float()
}
