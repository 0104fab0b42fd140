import tasks
import test_tabs { open_tab }
import server/scenarios { TestClient, anonymous, checkpoint, kill, start, wait }
import ./main { play }
import ./people
import ./reset
import ./roles { Role }
import ./scenes { id_of, invited, mailed_code, signed_in }

test "an admin invites a conservator, demotes them, and disables them" with scenarios, test_tabs {
  play(() => {
    (office, since) = (signed_in("admin").open_tab("/account"), checkpoint())
    office.click("People")
    office.type("Their name", "ann")
    office.type("Their email", "ann@example.com")
    office.type("Their role", "conservator")
    office.click("Invite")
    anonymous().send(Server.reset.set_password(mailed_code("ann", since), "a-password"))

    ann = signed_in("ann")
    expect ann.send(Server.people.list()).size == 2
    office.click("Make ann@example.com technician")
    expect ann.send(Server.people.list()) fails e and e.kind is :forbidden
    office.click("Disable ann@example.com")
    expect ann.send(Server.people.list()) fails e and e.kind is :signed_out
  })
}

test "a conservator can't give a role, or change their equals or an admin" with scenarios {
  play(() => {
    ((ann, _), _) = (invited("ann", :conservator), invited("bo", :conservator))
    inviting = Server.people.invite("cy", "cy@example.com", :conservator)
    expect ann.send(inviting) fails e and e.kind is :forbidden
    for person in ann.send(Server.people.list()) {
      expect ann.send(Server.people.set_disabled(person.id, true)) fails e and e.kind is :forbidden
    }
  })
}

test "a conservator invites a technician, but can't use an invitation to demote anyone"
    with scenarios {
  play(() => {
    ((ann, _), _) = (invited("ann", :conservator), invited("bo", :conservator))
    signed_in("admin").send(Server.people.invite("cy", "cy@example.com", :conservator))
    for name in ["admin", "bo", "cy"] {
      expect ann.send(Server.people.invite("Renamed", "{name}@example.com", :technician)) fails _
    }

    ann.send(Server.people.invite("di", "di@example.com", :technician))
    expect ann.send(Server.people.list()).map(it => "{it.name}: {it.role.name}").sorted() == [
      "Admin: admin", "ann: conservator", "bo: conservator", "cy: conservator", "di: technician",
    ]
  })
}

test "an admin can disable another, even the first, but not themselves" with scenarios {
  play(() => {
    ((ann, ann_id), first) = (invited("ann", :admin), signed_in("admin"))
    ann.send(Server.people.set_disabled(id_of(ann, "admin"), true))
    expect first.send(Server.people.list()) fails e and e.kind is :signed_out
    expect ann.send(Server.people.set_disabled(ann_id, true)) fails e and e.kind is :forbidden
  })
}

// Returns the code in their link.
fn invite_by(sender: TestClient, name: Str, role: Role) -> Text {
  since = checkpoint()
  sender.send(Server.people.invite(name, "{name}@example.com", role))
  mailed_code(name, since)
}

fn is_let_in(code: Str) -> Bool {
  anonymous().send(Server.reset.set_password(code, "a-password")) catch e {
    expect e.code == "bad-link"
    return false
  }

  true
}

test "disabling or demoting someone withdraws the invitations that they were the last to send"
    with scenarios, test_tabs {
  play(() => {
    ((ben, _), (aiko, _)) = (invited("ben", :admin), invited("aiko", :conservator))
    mikas_link = invite_by(ben, "mika", :admin)
    expect is_let_in(invite_by(ben, "yui", :technician))
    _ = invite_by(ben, "ken", :technician)
    kens_link = invite_by(aiko, "ken", :technician)

    office = signed_in("admin").open_tab("/people")
    (taking_away, giving_back) = each(
      ("Disable ben@example.com", "Enable ben@example.com"),
      ("Make ben@example.com conservator", "Make ben@example.com admin"),
    )
    office.click(taking_away)
    office.click(giving_back)
    expect not is_let_in(mikas_link) and not office.screen().contains("mika")

    wait(11m)  // so that the limit on mail to one address isn't what stops it
    since = checkpoint()
    anonymous().send(Server.reset.send_link("mika@example.com"))
    wait(1m)
    expect since.outgoing_calls("MAIL mika@example.com").is_empty()
    expect signed_in("yui").send(Server.account.me()).name == "yui" and is_let_in(kens_link)
  })
}

test "an admin can withdraw an invitation to any role by hand" with scenarios {
  play(() => {
    (admin, link) =
      (signed_in("admin"), invite_by(invited("ben", :admin).0, "mika", each(Role.all)))
    admin.send(Server.people.withdraw(id_of(admin, "mika")))
    expect not is_let_in(link)
  })
}

test "an invitation that's sent as its sender is disabled or demoted doesn't last" with scenarios {
  play(() => {
    ((ben, ben_id), admin) = (invited("ben", :admin), signed_in("admin"))
    racing = [
      (ben, Server.people.invite("mika", "mika@example.com", :admin)),
      (
        copy admin,
        each(
          Server.people.set_disabled(ben_id, true),
          Server.people.set_role(ben_id, :conservator),
        ),
      ),
    ]
    simulate(only: [], () => {
      _ = tasks.map_index(2, i => racing[i].0.post_call(racing[i].1))
      expect admin.send(Server.people.list()).map(it => it.name) == ["Admin", "ben"]
    })
  })
}

// ## Against a plain model

type Inviter = ben | aiko
type Guest = mika | yui | ken

type Deed =
  | invite(Inviter, Guest)
  | accept(Guest)
  | give_role(Inviter, Role)
  | disable_and_enable(Inviter)
  | restart

type Deeds = List<Deed> where 8 <= it.size <= 14

data Link { sender: Inviter, code: Text, is_withdrawn: Bool = false }

fn withdraw_links(edit links: Map<Guest, Link>, sender: Inviter) {
  for _, edit link in links {
    if link.sender == sender { link.is_withdrawn = true }
  }
}

test "a link works just if its last sender hasn't been disabled or demoted since" (deeds: Deeds)
    with scenarios {
  set_time_limit(2m)
  play(() => {
    admin = signed_in("admin")
    var ranks = [Role.admin, :conservator]
    var inviters = Inviter.all.map(it => invited(it.name, ranks[Int(it)]))
    var links = Map<Guest, Link>(), joined = Set<Guest>()
    for deed in deeds + Guest.all.map(guest => Deed.accept(guest)) {
      match deed {
        :invite(sender, guest) => if ranks[Int(sender)] is not :technician
            and not joined.has(guest) {
          links[guest] = Link {
            sender,
            code: invite_by(inviters[Int(sender)].0, guest.name, :technician),
          }
        }
        :accept(guest) => if links.swap_remove(guest) is some(link) {
          expect is_let_in(link.code) == not link.is_withdrawn
          if not link.is_withdrawn { _ = joined.add(guest) }
        }
        :give_role(who, role) => {
          admin.send(Server.people.set_role(inviters[Int(who)].1, role))
          if Int(role) < Int(ranks[Int(who)]) { withdraw_links(edit links, who) }
          ranks[Int(who)] = role
        }
        :disable_and_enable(who) => {
          for is_disabled in [true, false] {
            admin.send(Server.people.set_disabled(inviters[Int(who)].1, is_disabled))
          }

          withdraw_links(edit links, who)
          inviters[Int(who)].0 = signed_in(who.name)
        }
        :restart => {
          kill()
          start([])
        }
      }

      listed = admin.send(Server.people.list()).map(it => it.name)
      for guest in Guest.all {
        expect listed.has(guest.name)
          == (joined.has(guest) or links.get(guest)?.is_withdrawn == false)
      }
    }
  })
}
