// A weight that's typed on the sheet, but whose day or strength has ended before it's saved.
import test_tabs { css, role }
import server/scenarios { move_clock, wait }
import ./main { play }
import ./scenes {
  add_object, add_tank, advance_tank, bowl_in_a_tank, conservator, filed, log_at, make_steady,
  move_object, summary, technician, wait_until, weigh,
}

with scenarios, test_tabs

test "a weight that was left unsent isn't filed at the tank's new strength" {
  play(() => {
    (aiko, taro) = (conservator(), technician())
    tank = add_tank(aiko, "Tank A")
    bowl = add_object(aiko, tank, "W-1", days: 0)
    make_steady(aiko, [bowl])
    wait(24h)
    tab = taro.open_tab("/weigh")
    tab.type("Weight of W-1", "1002")
    tab.click("Objects")
    advance_tank(aiko, tank)
    tab.back()
    tab.click("Log W-1")
    expect summary(taro, bowl).progress?.weighings == 0
    expect tab.has_text(css("body"), "You had typed: “1002”")
  })
}

type Absence = stays | goes_back | follows_link | reloads | closes_tab
type Meanwhile = nothing | advance | stronger_tank | midnight

test "a typed weight is logged only for the strength and day that it was typed on" {
  set_time_limit(2m)
  (absence, meanwhile) = (each(Absence.all), each(Meanwhile.all))
  play(() => {
    (aiko, taro) = (conservator(), technician())
    (tank, stronger) = (add_tank(aiko, "Tank A"), add_tank(aiko, "Tank B", 40))
    bowl = add_object(aiko, tank, "W-1", days: 0)
    make_steady(aiko, [bowl])
    wait(24h)
    first_tab = taro.open_tab("/weigh")
    first_tab.type("Weight of W-1", "1002")
    if absence is :goes_back | :follows_link { first_tab.click("Objects") }
    if absence is :closes_tab { first_tab.close() }

    // A hidden tab doesn't hear of changes, and a phone may reload it when it's next shown.
    if absence is :reloads { first_tab.hide() }
    match meanwhile {
      :nothing => {}
      :advance => advance_tank(aiko, tank)
      :stronger_tank => move_object(aiko, bowl, stronger)
      :midnight => move_clock(7h)
    }

    tab = if absence is :closes_tab { taro.open_tab("/weigh") } else { first_tab }
    match absence {
      :stays | :closes_tab => wait(5s)
      :goes_back => tab.back()
      :follows_link => tab.click("Weigh")
      :reloads => {
        tab.reload()
        tab.show()
      }
    }

    tab.click("Log W-1")
    if meanwhile is :nothing {
      expect summary(taro, bowl).last_weight?.grams == 1002
    } else {
      // Pressing again doesn't get it through, and the figure isn't lost.
      if tab.is_visible("Log W-1") { tab.click("Log W-1") }
      expect summary(taro, bowl).last_weight?.grams == 1001
      expect tab.has_text(css("body"), "You had typed: “1002”")
    }
  })
}

test "a sheet that hasn't refreshed doesn't log yesterday's weight as today's" {
  play(() => {
    (aiko, taro) = (conservator(), technician())
    bowl = add_object(aiko, add_tank(aiko, "Tank A"), "W-1", days: 1)
    wait_until("2027-03-01", "23:00")
    weigh(taro, bowl, 1000)
    wait_until("2027-03-02", "08:00")
    tab = taro.open_tab("/weigh")
    tab.type("Weight of W-1", "1002")
    tab.hide()
    wait_until("2027-03-03", "09:00")
    tab.set_network(:late_reply(5s), only: "overview/tanks")
    tab.show()

    // It's pressed twice before the sheet has refreshed, and once after.
    for pause in [1s, 10s, 1s] {
      tab.click("Log W-1")
      wait(pause)
      expect filed(taro, bowl) == ["1000.00 g on 2027-03-01 at 20%"]
      expect tab.has_text(css("body"), "1002")
    }

    log_at(taro, bowl, 1002, "2027-03-02", "08:00")
    expect summary(taro, bowl).holdup
      == "needs another weighing (its last two weighings are too close together)"
  })
}

test "a weight that reaches the server after midnight is quoted, and not saved" {
  play(() => {
    (bowl, taro) = (bowl_in_a_tank(conservator()), technician())
    wait_until("2027-03-01", "23:59:58")
    tab = taro.open_tab("/weigh")
    tab.type("Weight of W-1", "1002")
    tab.set_network(:late_request(5s))
    tab.click("Log W-1")
    wait(2m)
    expect filed(taro, bowl).is_empty() and tab.has_text(css("body"), "1002")
  })
}

test "a weight that's saved before midnight and sent again after it is saved once" {
  play(() => {
    (bowl, taro) = (bowl_in_a_tank(conservator()), technician())
    wait_until("2027-03-01", "23:59:58")
    tab = taro.open_tab("/weigh")
    tab.type("Weight of W-1", "1002")
    tab.set_network(each(:lost_reply(4), :repeat(5s)))
    tab.click("Log W-1")
    wait(2m)
    expect filed(taro, bowl) == ["1002.00 g on 2027-03-01 at 20%"]
    expect not tab.screen().contains("wasn't logged") and tab.value("Weight of W-1") == ""
  })
}

test "a weight that's queried before midnight isn't logged after it" {
  play(() => {
    (bowl, taro) = (bowl_in_a_tank(conservator()), technician())
    weigh(taro, bowl, 1000)
    wait_until("2027-03-02", "23:59")
    tab = taro.open_tab("/weigh")
    tab.type("Weight of W-1", "1200")
    tab.click("Log W-1")
    wait(5m)
    if tab.is_visible(role(:button, "Log it")) { tab.click("Log it") }
    expect filed(taro, bowl) == ["1000.00 g on 2027-03-01 at 20%"]
    expect tab.has_text(css("body"), "1,200 g")
  })
}

// How far a typed weight has got when its day or its strength changes.
type Stage = typed | queried | on_its_way | waiting_for_network

test "however slow the network, a weight is logged as it was typed or else quoted" {
  set_time_limit(3m)
  (stage, meanwhile, is_stale) = (each(Stage.all), each(Meanwhile.all), each(false, true))
  play(() => {
    (aiko, taro) = (conservator(), technician())
    (tank, stronger) = (add_tank(aiko, "Tank A"), add_tank(aiko, "Tank B", 40))
    bowl = add_object(aiko, tank, "W-1", days: 0)
    make_steady(aiko, [bowl])

    // The page sends a slow request again after two seconds, so that has to be too late as well.
    wait_until("2027-03-03", if meanwhile is :midnight { "23:59:59" } else { "12:00" })
    (tab, before) = (taro.open_tab("/weigh"), filed(taro, bowl))

    // The sheet queries 888, which is more than a tenth away from 1001.
    weight = if stage is :queried { "888" } else { "999" }
    tab.type("Weight of W-1", weight)
    if stage is :on_its_way { tab.set_network(:late_request(8s)) }
    if stage is :waiting_for_network { tab.set_network(:offline) }
    if stage is not :typed { tab.click("Log W-1") }
    tab.hide()
    match meanwhile {
      :nothing | :midnight => {}
      :advance => advance_tank(aiko, tank)
      :stronger_tank => move_object(aiko, bowl, stronger)
    }

    wait(10s)
    tab.set_network(:ok)
    if is_stale {
      tab.set_network(:late_reply(5s), only: "overview/tanks", optional: true)
    }

    tab.show()

    // They press whatever is offered, again and again, and may begin before the sheet refreshes.
    for pause in [if is_stale { 0s } else { 1m }, 1s, 1m] {
      wait(pause)
      if tab.is_visible(role(:button, "Log it")) {
        tab.click("Log it")
      } else if tab.is_visible("Log W-1") {
        tab.click("Log W-1")
      }
    }

    if meanwhile is :nothing {
      expect filed(taro, bowl) == before + ["{weight}.00 g on 2027-03-03 at 20%"]
    } else {
      expect filed(taro, bowl) == before and tab.has_text(css("body"), weight)
    }
  })
}
