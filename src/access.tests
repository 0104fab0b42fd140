import server/access_test { Customer }
import server/scenarios { anonymous }
import server/two_worlds
import ./account { joined, signed_in }
import ./main { play }
import ./people { invited }
import ./scenes { add_object, add_tank, move_object, weigh }

// The whole lab works on the same data, so this is about roles and people who have left. It finds
// each export by itself, and fails if one lets in somebody whom `set_up_users` lists as refused.
test "each route refuses those who may not use it" with scenarios {
  set_time_limit(5m)
  access_test.run(play, set_up_users, [:shared("/*")])
}

// This plays a scene twice, changing only a secret, and fails if any route then sends an outsider
// something different.
test "only conservators can tell what a member's email address is" with scenarios {
  set_time_limit(5m)
  two_worlds.run(play, worlds => {
    (admin, (bo, _)) = (signed_in("admin"), invited("bo"))
    _ = worlds.secretly_either(
      owner: admin,
      outsiders: [bo, anonymous()],
      () => admin.post_call(Server.people.invite("Ann", "ann@example.com", :technician)),
      () => admin.post_call(Server.people.invite("Ann", "amy@example.com", :technician)),
    )
  })
}

// List what a lower role may use after `except`, so that a route that's added later is refused too.
const only_for_admins = """
  /_calls/people/* except /_calls/people/list /_calls/people/invite /_calls/people/withdraw
  /_calls/people/set_disabled
  """

const closed_to_technicians = """
  /_calls/* except /_calls/account/* /_calls/reset/* /_calls/session /_calls/sign_out
  /_calls/overview/* /_calls/objects/strengths /_calls/weighings/* /_calls/moves/destinations
  /_calls/journal/about /_calls/records/* /_calls/calendar/* /_calls/objects/entry_of
  """

const closed_to_strangers = """
  /downloads/* /_calls/* except /_calls/account/join /_calls/account/sign_in /_calls/reset/* /_calls/session
  /_calls/sign_out
  """

// This is called twice on one server.
fn set_up_users(name: Str) -> Customer {
  (admin, signed_out) = (signed_in("admin"), joined("old-{name}"))
  expect signed_out.post("/_calls/sign_out", "").status() == 204
  ((leaver, leaver_id), (keeper, _)) =
    (invited("left-{name}", :conservator), invited("keeper-{name}", :conservator))
  admin.send(Server.people.set_disabled(leaver_id, true))
  helper = joined(name)

  // The test needs rows to work on, and a move that works, to copy.
  (first, second) = (add_tank(keeper, "{name} 1"), add_tank(keeper, "{name} 2"))
  bowl = add_object(keeper, first, "{name}-1")
  move_object(keeper, bowl, second)
  weigh(helper, bowl, 1000)

  Customer {
    people: [admin, copy keeper, copy helper],
    refused: [
      (signed_out, closed_to_strangers),
      (leaver, closed_to_strangers),
      (helper, closed_to_technicians),
      (keeper, only_for_admins),
    ],
  }
}
