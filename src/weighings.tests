// Which weighings the server takes, where it files them, and striking them out.
import tasks
import test_tabs { css }
import server/scenarios { kill, move_clock, start, wait }
import ./main { play }
import ./model/object
import ./model/soaking { Bath }
import ./model/weights { Steadiness }
import ./scenes {
  add_object, add_tank, advance_tank, bowl_in_a_tank, conservator, entry, filed, finish, lift_out,
  log_at, make_steady, move_object, put_back, summary, technician, wait_until, weigh, weigh_call,
}
import ./objects

with scenarios

test "an object is steady once its last two weights are close" {
  play(() => {
    (bowl, taro) = (bowl_in_a_tank(conservator()), technician())
    for (grams, steadiness) in [(1000, Steadiness.too_few), (1020, :changing), (1025, :steady)] {
      weigh(taro, bowl, Grams(grams))
      expect summary(taro, bowl).progress?.steadiness == steadiness
      wait(24h)
    }

    expect summary(taro, bowl).progress?.change == 0.5
  })
}

test "of two technicians who weigh the same object at once, the second is told" {
  play(() => {
    simulate(only: [], () => {
      bowl = bowl_in_a_tank(conservator())
      both = [technician("Taro"), technician("Yui")]
      logging = weigh_call(bowl, 1000)
      replies = tasks.map_index(2, i => both[i].post_call(logging))
      expect replies.count(reply => reply.status() == 200 or reply.status() == 204) == 1
      expect replies.any(reply => reply.contains("was already weighed that day, at 1000.00 g"))
      expect summary(both[0], bowl).holdup == "needs 10 more days and 1 more weighing"
    })
  })
}

test "a weighing that's sent again after a restart is saved once" {
  play(() => {
    (bowl, taro) = (bowl_in_a_tank(conservator()), technician())
    (same_call, logging) = (taro.with_header("idempotency-key", "first"), weigh_call(bowl, 1000))
    same_call.send(logging)
    kill()
    start([])
    wait(7h)  // It's now the next day in Japan.
    same_call.send(logging)
    expect summary(taro, bowl).holdup == "needs 10 more days and 1 more weighing"
  })
}

test "an earlier weighing has to be from a time when the object was in a bath" {
  play(() => {
    (bowl, taro) = (bowl_in_a_tank(conservator()), technician())
    wait(48h)
    weigh(taro, bowl, 1004)
    log_at(taro, bowl, 1000, "2027-03-02", "08:30")
    expect summary(taro, bowl).progress?.change == 0.4
    expect summary(taro, bowl).last_weight?.grams == 1004

    expect log_at(taro, bowl, 1000, "2027-03-01", "17:59") fails e
      and e.message == "W-1 wasn't in a bath then."
    expect log_at(taro, bowl, 1000, "2027-03-03", "18:30") fails e
      and e.message == "That time hasn't come yet in Japan."
    expect log_at(taro, bowl, 1000, "2027-03-02", "23:59") fails e
      and e.message.contains("already weighed that day")
  })
}

test "a weighing from before an advance is filed at the old strength" {
  play(() => {
    aiko = conservator()
    tank = add_tank(aiko, "Tank A")
    bowl = add_object(aiko, tank, "W-1", days: 1)
    make_steady(aiko, [bowl])
    wait(24h)
    advance_tank(aiko, tank)
    log_at(aiko, bowl, 1002, "2027-03-03", "09:00")
    expect summary(aiko, bowl).last_weight?.strength == 20
    expect summary(aiko, bowl).progress?.weighings == 0
  })
}

test "a minute in which a tank advanced is refused, and those beside it are filed" {
  play(() => {
    aiko = conservator()
    tank = add_tank(aiko, "Tank A")
    bowl = add_object(aiko, tank, "W-1", days: 1)
    make_steady(aiko, [bowl])
    wait_until("2027-03-03", "10:00:05")
    advance_tank(aiko, tank)
    wait(5m)
    expect log_at(aiko, bowl, 1040, "2027-03-03", "10:00") fails e
      and e.message
        == "W-1 was at 20% and 40% during that minute. Enter the minute before or the minute after, whichever has the strength that it was weighed at."

    log_at(aiko, bowl, 1040, "2027-03-03", "10:01")
    log_at(aiko, bowl, 1002, "2027-03-03", "09:59")
    expect filed(aiko, bowl)[2..]
      == ["1002.00 g on 2027-03-03 at 20%", "1040.00 g on 2027-03-03 at 40%"]
  })
}

test "a minute that was spent partly in a bath is filed there, and shown as typed" with test_tabs {
  play(() => {
    aiko = conservator()
    (b, c) = (add_tank(aiko, "Tank B"), add_tank(aiko, "Tank C"))
    (returned, lifted) = (add_object(aiko, b, "W-2"), add_object(aiko, b, "W-4"))
    moved = add_object(aiko, c, "W-5")
    wait_until("2027-03-02", "10:00")
    lift_out(aiko, returned)
    wait_until("2027-03-03", "10:00:05")
    put_back(aiko, returned)
    registered = add_object(aiko, b, "W-3")
    wait_until("2027-03-03", "10:00:20")
    move_object(aiko, moved, b)
    wait_until("2027-03-03", "10:00:30")
    lift_out(aiko, lifted)
    wait(each(0m, 5m))
    expect log_at(aiko, returned, 1000, "2027-03-03", "09:59") fails e
      and e.message == "W-2 wasn't in a bath then."

    tab = aiko.open_tab("/")
    for id in [returned, registered, lifted, moved] {
      log_at(aiko, id, 1000, "2027-03-03", "10:00")
      expect filed(aiko, id) == ["1000.00 g on 2027-03-03 at 20%"]
      expect summary(aiko, id).progress?.weighings == 1
      tab.visit("/objects/{id}")
      expect tab.has_text(css("tbody"), "10:00 AM")
    }
  })
}

table Place | strength: Int? {
  out       | none
  weak      | 20
  also_weak | 20
  middle    | 40
  strong    | 60
}

type Quarters = Int where 1 <= it <= 6

test "a typed minute is filed just when all its soaking was at one strength" (
  legs: List<(Place, Quarters)>,
) {
  // This has the object's strength in each quarter of a minute. The last has only just begun.
  var moved = object.bowl(), quarters: List<Int?> = [20]
  for (place, length) in legs {
    bath = place.strength.map(strength => Bath { tank_id: place.name, strength })
    moved.soaking.move_to(bath, object.start + 15s * quarters.size)
    quarters.grow_by(length, place.strength)
  }

  now = object.start + 15s * (quarters.size - 1)
  for i, in_minute in quarters.chunks(4).list() {
    var weighed = copy moved, refusal = ""
    add_in_minute(edit weighed, 1000, object.start + 1m * i, "me", now) catch e {
      refusal = e.message
    }

    match Set.of(in_minute.filter_map(it => it)).into_list() {
      [] => expect refusal == "W-1 wasn't in a bath then."
      [only] => {
        expect refusal == ""
        saved = weighed.weighings[0]
        quarter = (saved.at - object.start) / 15s
        expect saved.strength == only and quarter / 4 == i and quarters[quarter] == only
      }
      several => expect [20, 40, 60].all(it => refusal.contains("{it}%") == several.has(it))
    }
  }
}

test "a weight isn't filed at a strength that, by the server's clock, it hasn't come to yet" {
  play(() => {
    aiko = conservator()
    tank = add_tank(aiko, "Tank A")
    bowl = add_object(aiko, tank, "W-1", days: 1)
    make_steady(aiko, [bowl])
    advance_tank(aiko, tank)
    move_clock(-10m)
    expect weigh(aiko, bowl, 1002, strength: 40) fails e
      and e.message.starts_with("The server's clock is behind W-1's last move")

    wait(11m)
    weigh(aiko, bowl, 1002, strength: 40)
    expect summary(aiko, bowl).progress?.weighings == 1
  })
}

test "a weight that arrives after its object was lifted out is refused, and quoted if it's late" {
  play(() => {
    (aiko, taro) = (conservator(), technician())
    bowl = bowl_in_a_tank(aiko)
    typed = weigh_call(bowl, 1000)
    lift_out(aiko, bowl)
    expect taro.send(typed) fails e
      and e.message == "W-1 isn't in a bath, so its weight wouldn't count."
    wait(24h)
    expect taro.send(typed) fails e
      and e.message
        == "W-1's 1000.00 g wasn't logged, since it was typed on the sheet for 2027-03-01, and it's now 2027-03-02 in Japan. Log it on its own page, as an earlier weighing."
  })
}

test "a finished object takes no earlier weighing, even from a day when it was soaking" {
  play(() => {
    aiko = conservator()
    bowl = aiko.send(Server.objects.register(entry("W-1", 1, [20]), add_tank(aiko, "Tank A"), none))
    wait(48h)
    make_steady(aiko, [bowl])
    finish(aiko, bowl)
    expect log_at(aiko, bowl, 1000, "2027-03-02", "09:00") fails e
      and e.message == "W-1 has finished its treatment."
  })
}

test "a wrong weighing is struck out by its author or a conservator, and can be logged again" {
  play(() => {
    (aiko, taro, yui) = (conservator(), technician("Taro"), technician("Yui"))
    bowl = bowl_in_a_tank(aiko)
    weigh(taro, bowl, 10_000)
    striking = Server.weighings.strike_out(bowl, 0, "One zero too many")
    expect yui.send(striking) fails e and e.kind is :forbidden

    each(copy aiko, copy taro).send(striking)
    expect summary(taro, bowl).last_weight is none
    expect aiko.send(striking) fails e and e.message == "That has already been struck out."
    expect aiko.send(Server.weighings.strike_out(bowl, -1, "No")) fails e and e.kind is :not_found
    weigh(taro, bowl, 1000)
  })
}

// ## Through the page

test "a technician logs yesterday's weighing, and can strike out only their own" with test_tabs {
  play(() => {
    (aiko, taro) = (conservator(), technician())
    bowl = bowl_in_a_tank(aiko)
    wait(48h)
    weigh(aiko, bowl, 1002)
    tab = taro.open_tab("/objects/{bowl}")
    tab.click("Log an earlier weighing")
    expect tab.value("Date") == "2027-03-03"
    tab.type("Weight (g)", "1000")
    tab.type("Date", "2027-03-02")
    tab.type("Time in Japan", "09:15")
    tab.click("Log it")
    expect tab.is_visible("Steady, +0.20%") and tab.count(css("tbody button")) == 1

    tab.click("Strike out 1,000 g on Mar 2, 2027")
    tab.type("What was wrong with it?", "It was another bowl")
    tab.click("Strike it out")
    expect tab.is_visible("Weighed once") and tab.texts(css("del")) == ["1,000 g"]
  })
}
