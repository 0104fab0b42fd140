import test_tabs { css }
import server/scenarios
import ./main { play }
import ./scenes { add_tank, conservator, technician }
import ./overview

with scenarios

test "a conservator adds a tank that's already in use" with test_tabs {
  play(() => {
    tab = conservator().open_tab("/")
    expect tab.is_visible("There are no tanks yet.")
    tab.click("Add a tank")
    tab.type("Name", "Tank A")
    tab.type("Strengths (%)", "60 20 40")
    tab.type("Strength now (%)", "40")
    tab.type("At that strength since", "2027-01-15")
    tab.click("Add tank")
    expect tab.is_visible("At 40% since Jan 15, 2027")
    expect tab.texts(css(".ladder li")) == ["20%", "40%", "60%"]
    expect tab.texts(css(".ladder .reached")) == ["20%", "40%"]
  })
}

test "each mistake in a new tank is explained" with test_tabs {
  play(() => {
    aiko = conservator()
    _ = add_tank(aiko, "Tank A")
    (field, typed, reason) = each(
      ("Name", " tank a", "There's already a tank called Tank A."),
      ("Strengths (%)", "20, 120", "List each strength once"),
      ("Strength now (%)", "30", "Choose one of this tank's strengths."),
      ("At that strength since", "2027-03-02", "That day hasn't come yet."),
    )

    tab = aiko.open_tab("/")
    tab.click("Add a tank")
    tab.type("Name", "Tank B")
    tab.type(field, typed)
    tab.click("Add tank")
    expect tab.has_text(css(".field-error"), reason)
    expect aiko.send(Server.overview.tanks()).size == 1
  })
}

test "a technician can't add a tank" with test_tabs {
  play(() => {
    taro = technician()
    expect not taro.open_tab("/").is_visible("Add a tank")
    expect add_tank(taro, "Tank A") fails e and e.message == "Only a conservator can add a tank."
  })
}
