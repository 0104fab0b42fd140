// Reads back what the screens show of the sample lab, and of labs that are built by hand.
import test_tabs { css }
import server/scenarios { wait }
import ./main { play }
import ./scenes { add_object, add_tank, conservator, entry, make_steady, technician }
import ./sample
import ./objects

with scenarios, test_tabs

test "the first screen shows which objects are holding up each tank" {
  play(() => {
    tab = conservator().open_tab("/")
    tab.click("Load a sample lab")
    tab.click("Load it")
    expect tab.texts(css(".stats dd")) == ["16", "1", "1", "1"]
    expect tab.texts(css(".tank-card h2"))
      == ["Long trough", "Tank 1", "Tank 2", "Tank 3", "Tank 4", "Spare tank"]
    expect tab.texts(css(".tank-card .badge")) == [
      "Waiting for 2 of 2", "Ready to advance", "Waiting for 2 of 5", "Waiting for 3 of 3",
      "Last strength", "Empty",
    ]

    // Tank 2 has been at 60% for 38 days. The plank needs 60, and the mortar 35.
    holdups = tab.texts(css(".tank-card:nth-child(3) .holdups li"))
    expect holdups.size == 2 and holdups[0] == "W-105 Well frame plank needs 22 more days"
    expect holdups[1].starts_with("W-106 Mortar is still gaining weight")
    expect tab.count(css(".tank-card:nth-child(3) .plank.ready")) == 3
    expect tab.attribute(css(".tank-card:nth-child(3) .plank:first-child span"), "style")
        ?.contains("63%")
      == true
    expect tab.texts(css(".days-complete"))[..3]
      == ["Days complete on Apr 19, 2027", "", "Days complete on Mar 23, 2027"]
    expect tab.is_visible("W-113 Footed tray is ready to finish")
    expect tab.is_disabled("Advance to 80%: Tank 2") and tab.is_enabled("Advance to 60%: Tank 1")
  })
}

test "a card names the four slowest objects, and counts the rest" {
  play(() => {
    aiko = conservator()
    tank = add_tank(aiko, "Tank A")
    for days in 1..=6 { _ = add_object(aiko, tank, "W-{days}", days) }
    shown = aiko.open_tab("/").texts(css(".holdups li"))
    expect shown.map(line => line.first_bytes(3)) == ["W-6", "W-5", "W-4", "W-3", "and"]
    expect shown[4] == "and 2 more"
  })
}

test "a screen that's left open shows when the days are complete" {
  play(() => {
    (aiko, taro) = (conservator(), technician())
    make_steady(aiko, [add_object(aiko, add_tank(aiko, "Tank A"), "W-1", days: 2)])
    wait(24h - 30s)
    tab = taro.open_tab("/")
    expect tab.is_visible("W-1 Bowl needs 1 more hour")
    wait(40s)
    expect tab.is_visible("Ready to advance") and not tab.screen().contains("Advance to")
  })
}

test "a tank's screen lists its own objects, with those that hold it up first" {
  play(() => {
    conservator().send(Server.sample.load())
    tab = technician().open_tab("/")
    tab.click("Tank 2")
    expect tab.texts(css("tbody .row-link")) == ["W-105", "W-106", "W-107", "W-108", "W-109"]
    expect tab.texts(css("tbody .days"))
      == ["38.0 of 60", "38.0 of 35", "38.0 of 30", "38.0 of 35", "38.0 of 30"]
    expect tab.texts(css("tbody .holdup"))[0] == "needs 22 more days"
    expect tab.texts(css("tbody .badge")) == ["Ready", "Ready", "Ready"]
    expect tab.count(css("main > header button")) == 0

    tab.visit("/")
    tab.click("Tank 3")
    expect tab.texts(css("tbody .row-link")) == ["W-112", "W-111", "W-110"]
  })
}

test "each total counts its own kind of object" {
  play(() => {
    aiko = conservator()
    (a, b) = (add_tank(aiko, "Tank A"), add_tank(aiko, "Tank B"))
    var steady: List<Text> = [
      add_object(aiko, a, "ready", days: 1),
      add_object(aiko, b, "young", days: 9),
    ]
    for i in 0..2 {
      steady.push(aiko.send(Server.objects.register(entry("last {i}", 1, [20]), b, none)))
    }

    for i in 0..3 { _ = add_object(aiko, b, "unweighed {i}", days: 1) }
    _ = aiko.send(Server.objects.register(entry("on the shelf"), none, none))
    make_steady(aiko, steady)
    expect aiko.open_tab("/").texts(css(".stats dd")) == ["7", "1", "3", "2"]
  })
}

test "the list of objects shows each one's place and progress" {
  play(() => {
    aiko = conservator()
    aiko.send(Server.sample.load())
    tab = aiko.open_tab("/objects?search=W-111")
    expect tab.texts(css("tbody tr > *"))[2..]
      == ["Tank 3", "40%", "5.0 of 21", "Weighed once", "Soaking"]
  })
}
