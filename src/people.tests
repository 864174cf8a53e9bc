import tasks
import test_tabs
import server/scenarios { TestClient, anonymous, checkpoint, kill, start }
import ./account
import ./helpers { accepts, id_of, invited, link_from, mailed_code, signed_in }
import ./main { play }
import ./reset
import ./roles { Role }

fn names_listed(staff: TestClient) -> List<Text> {
  staff.send(Server.people.list()).map(it => Text(it.email.cut('@').0)).sorted()
}

test "an admin invites an evaluator, demotes them, and disables them" with scenarios, test_tabs {
  play(() => {
    (office, since) = (signed_in("admin").open_tab("/account"), checkpoint())
    office.click("People")
    office.type("Their name", "ann")
    office.type("Their email", "ann@example.com")
    office.type("Their role", "evaluator")
    office.click("Invite")
    anonymous().send(Server.reset.set_password(mailed_code("ann", since), "a-password"))

    ann = signed_in("ann")
    expect ann.send(Server.people.list()).size == 2
    office.click("Make ann@example.com curator")
    expect ann.send(Server.people.list()) fails e and e.kind is :forbidden
    office.click("Disable ann@example.com")
    expect ann.send(Server.people.list()) fails e and e.kind is :signed_out
  })
}

test "deleting an invitation ends its link, and the address can be invited again"
    with scenarios, test_tabs {
  play(() => {
    admin = signed_in("admin")
    first_link = link_from(admin, "cy")
    office = admin.open_tab("/people")
    office.click("Delete cy@example.com")
    expect not office.screen().contains("cy@example.com") and names_listed(admin) == ["admin"]
    expect not accepts(first_link)

    expect accepts(link_from(admin, "cy"))
    expect signed_in("cy").send(Server.account.my_name()) == "cy"
    office.reload()
    expect office.is_visible("Disable cy@example.com")
    expect not office.is_visible("Delete cy@example.com")
  })
}

test "staff can't give a role, or change their equals or an admin" with scenarios {
  play(() => {
    ((ann, _), _) = (invited("ann", :evaluator), invited("bo", :evaluator))
    inviting = Server.people.invite("cy", "cy@example.com", :evaluator)
    expect ann.send(inviting) fails e and e.kind is :forbidden
    for person in ann.send(Server.people.list()) {
      expect ann.send(Server.people.set_disabled(person.id, true)) fails e and e.kind is :forbidden
    }
  })
}

test "an admin can disable another, even the first, but not themselves" with scenarios {
  play(() => {
    ((ann, ann_id), first) = (invited("ann", :admin), signed_in("admin"))
    ann.send(Server.people.set_disabled(id_of(ann, "admin"), true))
    expect first.send(Server.people.list()) fails e and e.kind is :signed_out
    expect ann.send(Server.people.set_disabled(ann_id, true)) fails e and e.kind is :forbidden
  })
}

test "disabling or demoting an admin withdraws the invitations that they last sent"
    with scenarios, test_tabs {
  play(() => {
    (admin, (bo, _)) = (signed_in("admin"), invited("bo", :admin))
    own_link = link_from(bo, "bo2", :admin)
    expect accepts(link_from(bo, "cy"))
    _ = link_from(bo, "di")
    newer_link = link_from(admin, "di")

    (ending, undoing) = each(
      ("Disable bo@example.com", "Enable bo@example.com"),
      ("Make bo@example.com evaluator", "Make bo@example.com admin"),
    )

    office = admin.open_tab("/people")
    expect office.screen().contains("bo2@example.com")
    for button in [ending, undoing] {
      office.click(button)
      expect not accepts(own_link)
      expect not office.screen().contains("bo2@example.com")
      expect names_listed(admin) == ["admin", "bo", "cy", "di"]
    }

    expect signed_in("cy").send(Server.account.my_name()) == "cy"
    expect accepts(newer_link)
    expect accepts(link_from(admin, "bo2"))
    expect not signed_in("bo2").send(Server.account.is_evaluator())
  })
}

test "an evaluator's invitation ends when they're disabled" with scenarios {
  play(() => {
    (admin, (eve, eve_id)) = (signed_in("admin"), invited("eve", :evaluator))
    link = link_from(eve, "cy")
    admin.send(Server.people.set_disabled(eve_id, true))
    expect not accepts(link) and names_listed(admin) == ["admin", "eve"]
  })
}

// ## Against a plain list of invitations

type Sender = bo | eve
type Guest = cy | di

type Step =
  | invite(Sender, Guest, Role)
  | accept(Guest)
  | set_role(Sender, Role)
  | set_disabled(Sender, Bool)
  | crash

// The newest invitation to someone who hasn't accepted.
data Pending { sender: Sender, link: Text }

fn expect_links_follow_senders(steps: [Step]) {
  admin = signed_in("admin")
  ids = Sender.all.map(sender => invited(sender.name, :admin).1)
  var ranks = [Role.admin.rank(); 2], is_disabled = [false; 2]
  var pending = Map<Guest, Pending>(), joined = Set<Guest>(), ended_links = List<Text>()
  for step in steps {
    var fallen: Sender? = none
    match step {
      :invite(sender, guest, role) => {
        if is_disabled[Int(sender)] { continue }
        (client, since) = (signed_in(sender.name), checkpoint())
        inviting = Server.people.invite(guest.name, "{guest.name}@example.com", role)
        if client.post_call(inviting).status() != 200 { continue }
        pending[guest] = Pending { sender, link: mailed_code(guest.name, since) }
      }
      :accept(guest) => {
        invitation = pending.swap_remove(guest) else continue
        expect accepts(invitation.link)
        joined.add(guest)
      }
      :set_role(sender, role) => {
        admin.send(Server.people.set_role(ids[Int(sender)], role))
        if role.rank() < ranks[Int(sender)] { fallen = sender }
        ranks[Int(sender)] = role.rank()
      }
      :set_disabled(sender, disabling) => {
        admin.send(Server.people.set_disabled(ids[Int(sender)], disabling))
        if disabling { fallen = sender }
        is_disabled[Int(sender)] = disabling
      }
      :crash => {
        kill()
        start([])
      }
    }

    ended_links += pending.values().filter(it => it.sender == fallen).map(it => it.link)
    pending.retain((_, invitation) => invitation.sender != fallen)
    guests = Guest.all.filter(it => pending.has(it) or joined.has(it)).map(it => Text(it.name))
    expect names_listed(admin) == ["admin", "bo"] + guests + ["eve"]
  }

  expect not ended_links.any(link => accepts(link))
  expect pending.values().all(invitation => accepts(invitation.link))
}

test "a link works unless its sender has since been disabled or demoted" (
  roles_given: [Role; 2],
  steps: [Step; 8],
) with scenarios {
  set_time_limit(2m)
  invitations = [Step.invite(:bo, :cy, roles_given[0]), :invite(:eve, :di, roles_given[1])]
  play(() => expect_links_follow_senders(invitations[..] + steps))
}

// Drawn steps seldom come in this order.
test "a promotion keeps a link, and a demotion back to the same role ends it" with scenarios {
  play(() => expect_links_follow_senders([
    :set_role(:bo, :evaluator), :invite(:bo, :cy, :curator), :set_role(:bo, :evaluator),
    :set_role(:bo, :admin), :crash, :set_role(:bo, :evaluator), :invite(:bo, :cy, :curator),
  ]))
}

test "nobody is left invited by someone who is disabled at that moment" with scenarios {
  play(() => {
    (admin, (bo, bo_id)) = (signed_in("admin"), invited("bo", :admin))
    link = link_from(bo, "cy", :admin)
    simulate(only: [], () => {
      have_worked = tasks.map_index(3, caller => match caller {
        0 => accepts(link)
        1 => bo.post_call(Server.people.invite("di", "di@example.com", :admin)).status() == 200
        else => admin.post_call(Server.people.set_disabled(bo_id, true)).status() == 200
      })

      // Cy keeps an account that was accepted in time.
      expect have_worked[2] and admin.send(Server.people.list()).all(it => not it.is_invited)
      expect names_listed(admin).has("cy") == have_worked[0]
    })
  })
}
