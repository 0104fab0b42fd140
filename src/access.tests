import calls { Seen }
import server/access_test { Customer }
import server/scenarios { Reply, TestClient, anonymous, checkpoint, wait }
import server/two_worlds
import ./main { play }
import ./model/revision { Revision, StepChange }
import ./model/soaking { Bath }
import ./moves { Return }
import ./object_lists
import ./objects
import ./reset
import ./scenes {
  act, add_object, add_tank, advance_call, advance_tank, day, entry, invited, lift_out, list_call,
  listing_of, log_at, log_at_call, mailed_code, move_object, put_back, signed_in, technician, weigh,
  weigh_call, whereabouts_of,
}
import ./weighings
import ./people

// The whole lab works on the same data, so this is about roles and people who have left. It finds
// each export by itself, and fails if one lets in somebody whom `set_up_users` lists as refused.
test "each route refuses those who may not use it" with scenarios {
  set_time_limit(5m)
  access_test.run(play, set_up_users, [:shared("/*")])
}

// This plays a scene twice, changing only a secret, and fails if any route then sends an outsider
// something different.
test "only conservators can tell what a member's email address is" with scenarios {
  set_time_limit(5m)
  two_worlds.run(play, worlds => {
    (admin, (bo, _)) = (signed_in("admin"), invited("bo"))
    _ = worlds.secretly_either(
      owner: admin,
      outsiders: [bo, anonymous()],
      () => admin.post_call(Server.people.invite("Ann", "ann@example.com", :technician)),
      () => admin.post_call(Server.people.invite("Ann", "amy@example.com", :technician)),
    )
  })
}

// Outsiders copy the scene's requests, and one has Ann's password. So signing in is left to the
// test above, where she hasn't chosen one.
test "nor does an address show in the records of its owner's work" with scenarios {
  set_time_limit(5m)
  two_worlds.run(play, except: ["POST /_calls/account/sign_in"], worlds => {
    (admin, (bo, _)) = (signed_in("admin"), invited("bo"))
    (tank, _) = (add_tank(admin, "Tank A"), add_tank(admin, "Tank B"))
    bowl = add_object(admin, tank, "W-1")
    wait(48h)
    _ = worlds.secretly_either(
      owner: admin,
      outsiders: [copy bo, anonymous()],
      () => join_and_work("ann", admin, bowl),
      () => join_and_work("amy", admin, bowl),
    )

    // These are refused, and a refusal might say too much about who got there first.
    seen = Seen.of(whereabouts_of(bo, bowl))
    returning = Return {
      object_id: bowl,
      past_stay_count: 0,
      to: Bath { tank_id: tank, strength: 20 },
    }

    for outsider in [copy bo, anonymous()] {
      for call in [
        weigh_call(bowl, 1000),
        log_at_call(bowl, 1000, "2027-03-03", "09:00"),
        Server.weighings.strike_out(bowl, 1, "Not mine"),
        Server.moves.lift_out(seen),
        Server.moves.finish(seen),
        Server.moves.put_back(Seen.of(returning)),
        advance_call(bo, tank),
        list_call("W-1\tHoe", tank),
      ] {
        expect outsider.send(call) fails _
      }
    }
  })
}

// Ann leaves her name on weighings, a correction and the journal, where her address could follow.
fn join_and_work(mailbox: Str, admin: TestClient, bowl: Str) -> Reply {
  since = checkpoint()
  admin.send(Server.people.invite("Ann", "{mailbox}@example.com", :technician))
  anonymous().send(Server.reset.set_password(mailed_code(mailbox, since), "a-password"))
  ann = signed_in(mailbox)
  log_at(ann, bowl, 1000, "2027-03-02", "09:00")
  ann.send(Server.weighings.strike_out(bowl, 0, "A slip"))
  ann.post_call(weigh_call(bowl, 1000))
}

// List what a lower role may use after `except`, so that a route that's added later is refused too.
const only_for_admins = """
  /_calls/people/* except /_calls/people/list /_calls/people/invite /_calls/people/withdraw
  /_calls/people/set_disabled
  """

const closed_to_technicians = """
  /_calls/* except /_calls/account/* /_calls/reset/* /_calls/session /_calls/sign_out
  /_calls/overview/* /_calls/objects/strengths /_calls/weighings/* /_calls/moves/destinations
  /_calls/journal/about /_calls/records/* /_calls/calendar/* /_calls/objects/entry_of
  """

const closed_to_strangers = """
  /downloads/* /_calls/* except /_calls/account/join /_calls/account/sign_in /_calls/reset/* /_calls/session
  /_calls/sign_out
  """

// This is called twice on one server.
fn set_up_users(name: Str) -> Customer {
  (admin, signed_out) = (signed_in("admin"), technician("old-{name}"))
  expect signed_out.post("/_calls/sign_out", "").status() == 204
  ((leaver, leaver_id), (keeper, _)) =
    (invited("left-{name}", :conservator), invited("keeper-{name}", :conservator))
  admin.send(Server.people.set_disabled(leaver_id, true))
  helper = technician(name)

  // The test needs rows to work on, and calls that work, to copy.
  (first, second) = (add_tank(keeper, "{name} 1"), add_tank(keeper, "{name} 2"))
  bowl = add_object(keeper, first, "{name}-1")
  move_object(keeper, bowl, second)
  lift_out(keeper, bowl)
  put_back(keeper, bowl)
  weigh(helper, bowl, 1000)
  _ = keeper.send(Server.objects.register(entry("{name}-2"), first, day("2027-03-01")))
  expect act(keeper, :lift_out, [3, 4].map(i => add_object(keeper, first, "{name}-{i}"))).is_empty()
  (listing, today) = (listing_of("{name}-5\tHoe"), day("2027-03-01"))
  _ = keeper.send(Server.object_lists.preview(listing, first, today))
  keeper.send(Server.object_lists.register(listing, first, today))
  steps = [40, 60].map(strength => StepChange { strength, days: 5 })
  expect act(keeper, :set_days(Revision { steps }), [bowl]).is_empty()
  advance_tank(keeper, add_tank(keeper, "{name} 3"))

  Customer {
    people: [admin, copy keeper, copy helper],
    refused: [
      (signed_out, closed_to_strangers),
      (leaver, closed_to_strangers),
      (helper, closed_to_technicians),
      (keeper, only_for_admins),
    ],
  }
}
