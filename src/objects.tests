import test_tabs { css }
import server/scenarios { move_clock, wait }
import ./main { play }
import ./journal
import ./overview
import ./scenes {
  add_object, add_tank, advance_tank, bowl_in_a_tank, conservator, day, entry, make_steady, summary,
  technician, whereabouts_of,
}
import ./tanks { Setup }

with scenarios

test "an object's days are counted from when it goes into a tank" {
  play(() => {
    aiko = conservator()
    bowl = bowl_in_a_tank(aiko)
    wait(61h)
    shown = summary(aiko, bowl)
    expect shown.progress?.days == 2.5 and shown.progress?.days_needed == 10
    expect shown.holdup == "needs 8 more days and 2 more weighings"
  })
}

test "an object that was already soaking is credited from then, but not from before its bath" {
  play(() => {
    aiko = conservator()
    setup = Setup { name: "Tank A", strengths: "20, 40" }
    tank = aiko.send(Server.tanks.add(setup, none, day("2027-02-01")))
    bowl = aiko.send(Server.objects.register(entry("W-1"), tank, day("2027-02-20")))
    expect summary(aiko, bowl).progress?.days == 9.7

    expect aiko.send(Server.objects.register(entry("W-2"), tank, day("2027-01-31"))) fails e
      and e.message == "Tank A has only been at 20% since 2027-02-01."
    expect aiko.send(Server.objects.register(entry("W-2"), tank, day("2027-03-02"))) fails e
      and e.message == "That day hasn't come yet."
  })
}

test "an object that's backdated to the day of an advance is credited from the advance" {
  play(() => {
    aiko = conservator()
    tank = add_tank(aiko, "Tank A")
    advance_tank(aiko, tank)
    wait(24h)
    bowl = aiko.send(Server.objects.register(entry("W-1", 10, [40]), tank, day("2027-03-01")))
    expect summary(aiko, bowl).progress?.days == 1.0
  })
}

test "a clock that's wrong for a while gives an object no days from before its tank's advance" {
  play(() => {
    aiko = conservator()
    tank = add_tank(aiko, "Tank A")
    advance_tank(aiko, tank)
    move_clock(-72h)
    bowl = aiko.send(Server.objects.register(entry("W-1", 10, [40]), tank, none))
    move_clock(72h)
    wait(24h)
    expect summary(aiko, bowl).progress?.days == 1.0
  })
}

test "a registration that makes no sense is refused, with the reason" {
  play(() => {
    aiko = conservator()
    tank = add_tank(aiko, "Tank A")
    _ = add_object(aiko, tank, "W-1")
    (mistake, reason) = each(
      (entry("ｗ-1 "), "That's already the number of “Bowl”."),
      (entry("W-2", strengths: []), "Set its days for at least one strength."),
      (entry("W-2", strengths: [20, 40, 20]), "The plan has 20% twice."),
      (entry("W-2", strengths: [10, 20]), "Tank A is at 20%, but this plan begins at 10%."),
      (entry("W-2", strengths: [40]), "Tank A is at 20%, but this plan begins at 40%."),
    )

    expect aiko.send(Server.objects.register(mistake, tank, none)) fails e and e.message == reason
  })
}

test "a number with another kind of dash is taken, and a free one is shown as it was typed" {
  play(() => {
    aiko = conservator()
    tank = add_tank(aiko, "Tank A")
    _ = add_object(aiko, tank, "W-1")
    other = add_object(aiko, tank, "W1")
    for twin in ["Wー1", "W−1", "W–1", "ｗｰ１"] {
      expect add_object(aiko, tank, twin) fails e
        and e.message == "That's already the number of “Bowl”."
      expect aiko.send(Server.objects.update(other, Edit.of(entry("W1"), entry(twin)))) fails e
        and e.message == "That's already the number of “Bowl”."
    }

    expect summary(aiko, add_object(aiko, tank, "Wー2")).number == "Wー2"
  })
}

test "a technician can't register an object" {
  play(() => {
    tank = add_tank(conservator(), "Tank A")
    expect add_object(technician(), tank, "W-1") fails e
      and e.message == "Only a conservator can register an object."
  })
}

test "a plan has to keep the strength that its object is at" {
  play(() => {
    aiko = conservator()
    bowl = bowl_in_a_tank(aiko)
    change = Edit.of(entry("W-1"), entry("W-1", strengths: [40, 60]))
    expect aiko.send(Server.objects.update(bowl, change)) fails e
      and e.message == "It's at 20% now, so set its days at 20%."
    expect technician().send(Server.objects.update(bowl, change)) fails e and e.kind is :forbidden
  })
}

test "an object that has been weighed can't be deleted" {
  play(() => {
    aiko = conservator()
    bowl = bowl_in_a_tank(aiko)
    seen = Seen.of(whereabouts_of(aiko, bowl))
    expect technician().send(Server.objects.delete(seen)) fails e and e.kind is :forbidden
    make_steady(aiko, [bowl])
    expect aiko.send(Server.objects.delete(seen)) fails e
      and e.message == "W-1 has been weighed, so its record has to be kept."
  })
}

// ## Through the page

test "a conservator registers an object, and finds it in the list" with test_tabs {
  play(() => {
    aiko = conservator()
    _ = add_object(aiko, add_tank(aiko, "Tank A"), "W-10")
    _ = add_tank(aiko, "Tank B", strength: 40)
    tab = aiko.open_tab("/objects")
    tab.click("Register an object")
    tab.type("Number", "W-9")
    tab.type("Name", "Paddle")
    tab.type("Wood", "Cedar")
    tab.type("Days at 40%", "30")
    tab.type("Days at 60%", "45")
    tab.type("Tank", "Tank A (20%)")
    tab.click("Register")
    expect tab.is_visible("Tank A is at 20%, but this plan begins at 40%.")
    tab.type("Tank", "Tank B (40%)")
    tab.click("Register")

    expect tab.is_visible("W-9 Paddle")
    tab.visit("/objects")
    expect tab.texts(css("tbody .days")) == ["0.0 of 30", "0.0 of 10"]
    tab.visit("/objects?search=cedar")
    expect tab.count(css("tbody tr")) == 1 and tab.has_text(css("tbody tr"), "Tank B")
  })
}

test "an object can have been soaking since 2000, but a mistyped year is refused" with test_tabs {
  play(() => {
    aiko = conservator()
    setup = Setup { name: "Tank A", strengths: "20, 40" }
    tank = aiko.send(Server.tanks.add(setup, none, day("2000-01-01")))
    tab = aiko.open_tab("/objects/new?tank={tank}")
    for (field, typed) in [("Number", "W-1"), ("Name", "Plank"), ("Days at 20%", "30")] {
      tab.type(field, typed)
    }

    tab.type("Soaking since", each("1027-01-05", "1999-12-31"))
    tab.click("Register")
    expect tab.texts(css("div:has(> label > [name=since]) > .field-error"))
      == ["Check the year: the earliest date is 2000-01-01."]
    expect aiko.send(Server.overview.objects()).is_empty()

    tab.type("Soaking since", "2000-01-01")
    tab.click("Register")
    expect tab.texts(css(".steps .days")) == ["9921.7 of 30"]
  })
}

test "a technician sees the list, but isn't offered the form" with test_tabs {
  play(() => {
    tab = technician().open_tab("/objects")
    expect tab.is_visible("No objects have been registered yet.")
    expect not tab.is_visible("Register an object")
  })
}

test "two conservators edit one plan, and neither undoes the other" with test_tabs {
  play(() => {
    (aiko, ken) = (conservator("Aiko"), conservator("Ken"))
    bowl = bowl_in_a_tank(aiko)
    make_steady(aiko, [bowl])
    (first, second) = (aiko.open_tab("/objects/{bowl}"), ken.open_tab("/objects/{bowl}/edit"))
    second.type("Days at 60%", "")
    first.click("Edit plan")
    first.type("Days at 20%", "1")
    first.type("Steady within (%)", "0.2")
    first.click("Save")
    expect first.is_visible("Ready")

    // The first press is stopped, to show what has changed.
    wait(3s)
    second.click("Save")
    second.click("Save")
    expect second.texts(css(".steps .days")) == ["1.0 of 1", "0.0 of 10"]
    expect aiko.send(Server.journal.about(bowl))[..2].map(line => line.text) == [
      "Changed W-1: days at 60% from 10 to none",
      "Changed W-1: days at 20% from 10 to 1; steady within 0.20%, not 0.50%",
    ]
  })
}

test "an object that was registered by mistake is deleted, which frees its number" with test_tabs {
  play(() => {
    aiko = conservator()
    tank = add_tank(aiko, "Tank A")
    tab = aiko.open_tab("/objects/{add_object(aiko, tank, "W-1")}/edit")
    tab.click("Delete")
    tab.click("Delete it")
    expect tab.address() == "/objects" and tab.is_visible("No objects have been registered yet.")
    _ = add_object(aiko, tank, "W-1")
  })
}
