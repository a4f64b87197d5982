import tasks
import test_tabs { css, open_tab }
import server/scenarios { TestClient, anonymous, checkpoint }
import ./account { mailed_code, signed_in }
import ./main { play }
import ./people
import ./reset
import ./roles { Role }

// Returns someone whom the admin has invited, and their account's id.
pub fn invited(name: Str, role: Role = :photographer) -> (TestClient, Text) {
  (admin, since) = (signed_in("admin"), checkpoint())
  admin.send(Server.people.invite(name, "{name.lower_ascii()}@example.com", role))
  anonymous().send(Server.reset.set_password(mailed_code(name, since), "a-password"))
  (signed_in(name), id_of(admin, name))
}

pub fn id_of(staff: TestClient, name: Str) -> Text {
  everyone = staff.send(Server.people.list())
  copy (everyone.first_where(it => it.email == "{name.lower_ascii()}@example.com")
    else panic("not listed")).id
}

test "an admin invites someone as a guide, demotes them, and disables them"
    with scenarios, test_tabs {
  play(() => {
    (office, since) = (signed_in("admin").open_tab("/account"), checkpoint())
    office.click("People")
    office.click("Invite someone")
    office.type("Their name", "ann")
    office.type("Their email", "ann@example.com")
    office.type("Their role", "guide")
    office.click("Invite")
    anonymous().send(Server.reset.set_password(mailed_code("ann", since), "a-password"))

    ann = signed_in("ann")
    expect ann.send(Server.account.me()).may_post
    office.click("Change ann@example.com")
    office.click("Make photographer")
    expect not ann.send(Server.account.me()).may_post
    office.click("Change ann@example.com")
    office.click("Disable")
    office.click("Disable them")
    expect office.texts(css("td .badge")) == ["admin", "photographer", "disabled"]
    expect ann.send(Server.account.me()) fails e and e.kind is :signed_out
  })
}

test "an admin withdraws an invitation, and lets a disabled account back in"
    with scenarios, test_tabs {
  play(() => {
    (admin, (_, ann_id)) = (signed_in("admin"), invited("ann"))
    admin.send(Server.people.set_disabled(ann_id, true))
    admin.send(Server.people.invite("bo", "bo@example.com", :guide))
    office = admin.open_tab("/people")
    office.click("Change bo@example.com")
    office.click("Withdraw the invitation")
    office.click("Change ann@example.com")
    office.click("Enable")
    expect office.texts(css("td .badge")) == ["admin", "photographer"]
  })
}

test "a guide can't list, invite, promote or disable anyone" with scenarios {
  play(() => {
    ((gus, gus_id), (_, ann_id)) = (invited("gus", :guide), invited("ann"))
    inviting = Server.people.invite("cy", "cy@example.com", :photographer)
    expect gus.send(inviting) fails e and e.kind is :forbidden
    expect gus.send(Server.people.list()) fails e and e.kind is :forbidden
    expect gus.send(Server.people.set_role(gus_id, :admin)) fails e and e.kind is :forbidden
    expect gus.send(Server.people.set_disabled(ann_id, true)) fails e and e.kind is :forbidden
  })
}

test "an admin can disable another, even the first, but not themselves" with scenarios {
  play(() => {
    ((ann, ann_id), first) = (invited("ann", :admin), signed_in("admin"))
    ann.send(Server.people.set_disabled(id_of(ann, "admin"), true))
    expect first.send(Server.people.list()) fails e and e.kind is :signed_out
    expect ann.send(Server.people.set_disabled(ann_id, true)) fails e and e.kind is :forbidden
  })
}

test "of two admins who disable or demote each other at once, one is left" with scenarios {
  is_disabling = each(true, false)
  play(() => {
    ((ann, ann_id), first) = (invited("ann", :admin), signed_in("admin"))
    racers = [(copy ann, id_of(ann, "admin")), (first, ann_id)].map(((admin, other_id)) => {
      admin.new_call(
        if is_disabling {
          Server.people.set_disabled(other_id, true)
        } else {
          Server.people.set_role(other_id, :guide)
        }
      )
    })

    simulate(only: [], () => {
      is_saved = tasks.map_index(2, i => racers[i].send().status() < 300)
      expect is_saved[0] != is_saved[1]
    })
  })
}
