import test_tabs { css }
import server/scenarios { wait }
import ./main { play }
import ./scenes {
  add_object, add_tank, advance_call, advance_tank, conservator, day, move_object, refill,
  tank_summary, technician,
}
import ./overview

with scenarios

test "a conservator adds a tank that's already in use" with test_tabs {
  play(() => {
    tab = conservator().open_tab("/")
    expect tab.is_visible("There are no tanks yet.")
    tab.click("Add a tank")
    tab.type("Name", "Tank A")
    tab.type("Strengths (%)", "60 20 40")
    tab.type("Strength now (%)", "40")
    tab.type("At that strength since", "2027-01-15")
    tab.click("Add tank")
    expect tab.is_visible("At 40% since Jan 15, 2027")
    expect tab.texts(css(".ladder li")) == ["20%", "40%", "60%"]
    expect tab.texts(css(".ladder .reached")) == ["20%", "40%"]
  })
}

test "each mistake in a new tank is explained" with test_tabs {
  play(() => {
    aiko = conservator()
    _ = add_tank(aiko, "Tank A")
    (field, typed, reason) = each(
      ("Name", " tank a", "There's already a tank called Tank A."),
      ("Strengths (%)", "20, 120", "List each strength once"),
      ("Strength now (%)", "30", "Choose one of this tank's strengths."),
      ("At that strength since", "2027-03-02", "That day hasn't come yet."),
      ("At that strength since", "0027-01-05", "Enter the year in full."),
      ("At that strength since", "1999-12-31", "Check the year: the earliest date is 2000-01-01."),
    )

    tab = aiko.open_tab("/")
    tab.click("Add a tank")
    tab.type("Name", "Tank B")
    tab.type(field, typed)
    tab.click("Add tank")
    expect tab.has_text(css(".field-error"), reason)
    expect aiko.send(Server.overview.tanks()).size == 1
  })
}

test "the server refuses a tank with a mistyped year, whatever the page lets through" {
  play(() => {
    aiko = conservator()
    setup = Setup { name: "Tank A", strengths: "20, 40" }
    expect aiko.send(Server.tanks.add(setup, none, day("0027-01-05"))) fails e
      and e.field == "since"
    expect aiko.send(Server.overview.tanks()).is_empty()
  })
}

test "a name with another kind of dash is taken" {
  play(() => {
    aiko = conservator()
    _ = add_tank(aiko, "A-1")
    expect add_tank(aiko, "Aー1") fails e and e.message == "There's already a tank called A-1."
  })
}

test "a technician can't add a tank" with test_tabs {
  play(() => {
    taro = technician()
    expect not taro.open_tab("/").is_visible("Add a tank")
    expect add_tank(taro, "Tank A") fails e and e.message == "Only a conservator can add a tank."
  })
}

test "a conservator changes a tank's strengths, but has to keep the present one" with test_tabs {
  play(() => {
    aiko = conservator()
    tab = aiko.open_tab("/tanks/{add_tank(aiko, "Tank A")}")
    tab.click("Edit")
    tab.type("Strengths (%)", "30, 50")
    tab.click("Save")
    expect tab.is_visible("It's at 20% now, so keep that in the list.")
    tab.type("Strengths (%)", "50 20 30")
    tab.click("Save")
    expect tab.texts(css(".ladder li")) == ["20%", "30%", "50%"]
    expect tab.has_text(css(".journal"), "Set Tank A's strengths to 20, 30, 50")
  })
}

test "an empty tank is refilled, and an advance from its last bath no longer works" with test_tabs {
  play(() => {
    aiko = conservator()
    tank = add_tank(aiko, "Tank A")
    decided = advance_call(aiko, tank)
    advance_tank(aiko, tank)
    wait(24h)
    tab = aiko.open_tab("/tanks/{tank}")
    tab.click("Refill")
    tab.type("Strength", "20%")
    tab.click("Refill it")
    expect tab.is_visible("At 20% since Mar 2, 2027")
    expect aiko.send(decided) fails e and e.message.contains("has changed since you looked")
  })
}

test "a tank with an object in it can't be refilled, and one with a past can't be deleted" {
  play(() => {
    aiko = conservator()
    (a, b) = (add_tank(aiko, "Tank A"), add_tank(aiko, "Tank B"))
    move_object(aiko, add_object(aiko, a, "W-1"), b)
    expect refill(aiko, b, 60) fails e
      and e.message == "Tank B has objects in it. Move them out before you refill it."
    expect aiko.send(Server.tanks.delete(each(copy a, copy b))) fails e
      and e.message.ends_with("is part of an object's record, so it has to be kept.")
  })
}

test "only a conservator can change, refill or delete a tank" with test_tabs {
  play(() => {
    (aiko, taro) = (conservator(), technician())
    tank = add_tank(aiko, "Tank A")
    setup = tank_summary(taro, tank).setup
    expect taro.send(Server.tanks.update(tank, Edit.of(setup, setup))) fails e
      and e.kind is :forbidden
    expect refill(taro, tank, 40) fails e and e.kind is :forbidden
    expect taro.send(Server.tanks.delete(tank)) fails e and e.kind is :forbidden

    tab = aiko.open_tab("/tanks/{tank}")
    tab.click("Edit")
    tab.click("Delete this tank")
    tab.click("Delete it")
    expect tab.address() == "/" and tab.is_visible("There are no tanks yet.")
  })
}
