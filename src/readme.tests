// The example in README.md, step by step. Change the two together.
import test_tabs { css, open_tab }
import server/scenarios { move_clock }
import ./main { play }
import ./scenes { sign_in_by_form }

with scenarios, test_tabs

test "the example runs as it's shown, at any hour of any day" {
  play(() => {
    move_clock(each(0h, 7h, 24h * 3000))
    tab = open_tab("/")
    sign_in_by_form(tab, "admin", "a-password")

    tab.click("Add a tank")
    tab.type("Name", "Tank A")
    tab.type("Strengths (%)", "20, 40")
    tab.type("At that strength since", "2026-01-05")
    tab.click("Add tank")

    tab.click("Tank A")
    tab.click("Register an object")
    tab.type("Number", "W-1")
    tab.type("Name", "Bowl")
    tab.type("Days at 20%", "30")
    tab.type("Days at 40%", "30")
    tab.type("Soaking since", "2026-01-05")
    tab.click("Register")
    expect tab.is_visible("This object needs 2 more weighings.")

    tab.click("Log an earlier weighing")
    tab.type("Weight (g)", "1000")
    tab.type("Date", "2026-02-02")
    tab.type("Time in Japan", "10:00")
    tab.click("Log it")

    tab.click("Tanks")
    expect tab.texts(css(".holdups li")) == ["W-1 Bowl needs 1 more weighing"]
    expect tab.is_disabled("Advance to 40%: Tank A")

    tab.click("Weigh")
    tab.type("Weight of W-1", "1002")
    tab.press_in("Weight of W-1", "enter")
    expect tab.is_visible("Steady, +0.20%")

    tab.click("Tanks")
    expect tab.is_visible("Ready to advance")
    tab.click("Advance to 40%: Tank A")
    tab.click("Advance")
    expect tab.has_text(css(".tank-card"), "At 40% since")
    expect tab.texts(css(".holdups li")) == ["W-1 Bowl needs 30 more days and 2 more weighings"]
  })
}
