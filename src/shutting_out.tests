// What a conservator is told, before an advance, of the objects that are out of the tank.
import calls { Edit }
import test_tabs { css, role }
import server/scenarios { wait }
import ./main { play }
import ./objects
import ./scenes {
  act, add_object, add_tank, conservator, entry, finish, lift_out, list_call, make_steady, put_back,
  signed_in, stakes, tank_summary,
}
import ./weighings

with scenarios, test_tabs

const usual_detail =
  "Its objects start their days at 40%, and will need weighing afresh. This can't be undone."

test "a tank says what's out of it, and its question names what couldn't go back" {
  play(() => {
    var aiko = conservator()
    (a, b) = (add_tank(aiko, "Tank A"), add_tank(aiko, "Tank B"))
    (slow, elsewhere) = (add_object(aiko, a, "S-1", 60), add_object(aiko, b, "S-4", 60))
    (staying, ready) = (add_object(aiko, a, "S-2", 30), add_object(aiko, a, "S-3", 30))
    finished = aiko.send(Server.objects.register(entry("S-5", 30, [20]), a, none))
    wait(24h * 29)
    aiko = signed_in("Aiko")  // A sign-in lasts 30 days.
    make_steady(aiko, [slow, staying, ready, finished])
    for id in [slow, ready, elsewhere] { lift_out(aiko, id) }
    finish(aiko, finished)

    tab = aiko.open_tab("/")
    expect tab.texts(css(".lifted-out"))
      == ["2 objects are out of this tank.", "1 object is out of this tank."]
    if each(false, true) { tab.click("Tank A") }
    expect tab.is_visible("Ready to advance") and tab.is_visible("2 objects are out of this tank.")
    tab.click("Advance to 40%: Tank A")
    expect tab.texts(css("dialog p")) == [
      "{usual_detail} 1 object that's out of this tank couldn't be put back at 40%: • S-1 can't go up to 40% yet: it needs 30 more days.",
    ]

    tab.click("Advance")
    expect tank_summary(aiko, a).strength == 40
    put_back(aiko, ready)
    expect put_back(aiko, slow) fails e and e.message.contains("it needs 30 more days")
  })
}

test "an empty tank's question counts them all, names ten, and fits a phone" {
  play(() => {
    aiko = conservator()
    tank = add_tank(aiko, "Tank A")
    prefix = each("W-", "W".repeat(28))
    aiko.send(list_call(stakes(12).replace("W-", prefix), tank))
    expect act(aiko, :lift_out, tank_summary(aiko, tank).objects.map(it => it.id)).is_empty()

    tab = aiko.open_tab(each("/", "/tanks/{tank}"))
    tab.resize(390, 660)
    tab.click("Advance to 40%: Tank A")
    question = tab.texts(css("dialog p"))[0]
    expect question.contains("12 objects that are out of this tank couldn't be put back at 40%:")
    for i in 1..=12 {
      expect question.contains("{prefix}{i} can't go up to 40% yet: it needs 10 more days")
        == (i <= 10)
    }

    expect not tab.overflows_horizontally(css("html, dialog, dialog p"))
    for box in tab.bounding_boxes(css("dialog, dialog h2, dialog button")) {
      expect box.y >= 0 and box.y + box.height <= 660
    }

    tab.click("Advance")
    expect tank_summary(aiko, tank).strength == 40
  })
}

test "with nothing out, a tank says nothing of it, and an empty one offers no advance" {
  play(() => {
    aiko = conservator()
    (a, b) = (add_tank(aiko, "Tank A"), add_tank(aiko, "Tank B"))
    make_steady(aiko, [add_object(aiko, a, "W-1", days: 1)])
    tab = aiko.open_tab("/")
    expect not tab.screen().contains("out of this tank")
    expect not tab.is_visible(role(:button, "Advance to 40%: Tank B"))
    tab.click("Advance to 40%: Tank A")
    expect tab.texts(css("dialog p")) == [usual_detail]
    tab.visit("/tanks/{b}")
    expect tab.is_visible("Refill") and not tab.screen().contains("Advance")
  })
}

type Meanwhile = lifted_out | struck_out | replanned

test "an advance is asked about again if its question has missed an object" {
  (meanwhile, has_refreshed) = (each(Meanwhile.all), each(false, true))
  play(() => {
    (aiko, ken) = (conservator(), conservator("Ken"))
    tank = add_tank(aiko, "Tank A")
    (staying, out) = (add_object(aiko, tank, "S-2", 1), add_object(aiko, tank, "S-3", 1))
    make_steady(aiko, [staying, out])
    lift_out(aiko, out)
    tab = aiko.open_tab("/")
    tab.click("Advance to 40%: Tank A")
    expect tab.texts(css("dialog p")) == [usual_detail]

    if not has_refreshed { tab.hide() }
    match meanwhile {
      :lifted_out => lift_out(ken, add_object(ken, tank, "S-1"))
      :struck_out => ken.send(Server.weighings.strike_out(out, 1, "A slip"))
      :replanned => _ =
        ken.send(Server.objects.update(out, Edit.of(entry("S-3", 1), entry("S-3", 1, [20, 60]))))
    }

    wait(5s)
    tab.show()
    tab.click("Advance")
    wait(5s)
    expect tank_summary(aiko, tank).strength == 20 and tab.has_text(css("body"), "wasn't advanced")

    tab.click("Advance to 40%: Tank A")
    expect tab.has_text(
      css("dialog p"),
      if meanwhile is :lifted_out { "S-1 can't" } else { "S-3 " },
    )
    tab.click("Advance")
    expect tank_summary(aiko, tank).strength == 40
  })
}
