// Ticking objects, and working on those that are ticked, through the page.
import test_tabs { BrowserTab, css }
import server/scenarios { TestClient, wait }
import ./main { play }
import ./object_lists { list_call, stakes }
import ./scenes { add_object, add_tank, conservator, move_object, technician }

with scenarios, test_tabs

fn count_shown(tab: BrowserTab) -> Text { tab.texts(css(".choice-bar [role=status]")).join("") }

// Tank A has W-1 to W-60 from Kawabe, and X-1 to X-5 from elsewhere.
fn fill_tank(client: TestClient) -> Text {
  tank = add_tank(client, "Tank A")
  client.send(list_call(stakes(60) + stakes(5, site: "Aoya").replace("W-", "X-"), tank))
  tank
}

test "ticks last through paging, sorting and searching" {
  is_on_tank = each(true, false)
  play(() => {
    aiko = conservator()
    tank = fill_tank(aiko)
    tab = aiko.open_tab(if is_on_tank { "/tanks/{tank}" } else { "/objects" })
    tab.click("Choose W-1")
    tab.click("Next page")
    tab.click("Choose W-26")
    tab.type("Search", "Aoya")
    wait(1s)
    expect count_shown(tab) == "2 chosen"
    tab.click("Choose all 5")
    tab.click("Choose X-2")
    tab.click(css("th button", text: "Number"))
    tab.type("Search", "")
    wait(1s)
    expect count_shown(tab) == "6 chosen"
    expect tab.is_checked("Choose W-1") and not tab.is_checked("Choose W-2")
    tab.click("Untick all")
    expect count_shown(tab) == "0 chosen" and not tab.is_checked("Choose W-1")
  })
}

test "choosing all goes by the filters too" {
  play(() => {
    aiko = conservator()
    _ = fill_tank(aiko)
    _ = add_object(aiko, add_tank(aiko, "Tank B"), "Y-1")
    tab = aiko.open_tab("/objects?filter=tank:Tank%20B")
    tab.click("Choose all 1")
    expect count_shown(tab) == "1 chosen" and tab.is_checked("Choose Y-1")
  })
}

test "an object that leaves a tank loses its tick there, even if it comes back" {
  play(() => {
    aiko = conservator()
    (a, b) = (add_tank(aiko, "Tank A"), add_tank(aiko, "Tank B"))
    (bowl, _) = (add_object(aiko, a, "W-1"), add_object(aiko, a, "W-2"))
    tab = aiko.open_tab("/tanks/{a}")
    tab.click("Choose all 2")
    for tank in [b, a] {
      move_object(aiko, bowl, tank)
      wait(5s)
      expect count_shown(tab) == "1 chosen"
    }
  })
}

test "a technician sees no ticks" {
  play(() => {
    tank = fill_tank(conservator())
    tab = technician().open_tab(if each(true, false) { "/tanks/{tank}" } else { "/objects" })
    expect tab.count(css("tbody tr")) == 25 and tab.count(css(".tick, .choice-bar")) == 0
  })
}
