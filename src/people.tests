import test_tabs { open_tab }
import server/scenarios { TestClient, anonymous, checkpoint, wait }
import ./account { mailed_code, signed_in }
import ./main { play }
import ./people
import ./reset
import ./roles { Role }

// Returns someone whom the coordinator has invited, and their account's id.
pub fn invited(name: Str, role: Role = :hire) -> (TestClient, Text) {
  (admin, since) = (signed_in("admin"), checkpoint())
  id = admin.send(Server.people.invite(name, "{name}@example.com", role))
  anonymous().send(Server.reset.set_password(mailed_code(name, since), "a-password"))
  (signed_in(name), id)
}

fn id_of(staff: TestClient, name: Str) -> Text {
  everyone = staff.send(Server.people.list())
  copy (everyone.first_where(it => it.email == "{name}@example.com") else panic("not listed")).id
}

test "a coordinator invites another, demotes them, and disables them" with scenarios, test_tabs {
  play(() => {
    (office, since) = (signed_in("admin").open_tab("/account"), checkpoint())
    office.click("People")
    office.click("Invite a colleague")
    office.type("Their name", "ann")
    office.type("Their email", "ann@example.com")
    office.type("Their role", "coordinator")
    office.click("Invite")
    anonymous().send(Server.reset.set_password(mailed_code("ann", since), "a-password"))

    wait(5s)
    ann = signed_in("ann")
    expect ann.send(Server.people.list()).size == 2
    office.click("Change ann@example.com")
    office.click("Make author")
    expect ann.send(Server.people.list()) fails e and e.kind is :forbidden
    office.click("Change ann@example.com")
    office.click("Disable")
    expect ann.send(Server.people.list()) fails e and e.kind is :signed_out
  })
}

test "only a coordinator can invite someone or give a role" with scenarios {
  play(() => {
    (ann, ann_id) = invited("ann", each(Role.hire, Role.author))
    inviting = Server.people.invite("cy", "cy@example.com", :hire)
    expect ann.send(inviting) fails e and e.kind is :forbidden
    expect ann.send(Server.people.set_role(ann_id, :coordinator)) fails e and e.kind is :forbidden
  })
}

test "a coordinator can disable another, even the first, but not themselves" with scenarios {
  play(() => {
    ((ann, ann_id), first) = (invited("ann", :coordinator), signed_in("admin"))
    ann.send(Server.people.set_disabled(id_of(ann, "admin"), true))
    expect first.send(Server.people.list()) fails e and e.kind is :signed_out
    expect ann.send(Server.people.set_disabled(ann_id, true)) fails e and e.kind is :forbidden
  })
}

test "someone who is made a hire is given a start date from the table" with scenarios, test_tabs {
  play(() => {
    (ann, _) = invited("ann", :author)
    office = signed_in("admin").open_tab("/people")
    office.click("Change ann@example.com")
    office.click("Make hire")
    office.click("Set a start date")
    office.type("Start date", "2027-03-06")
    office.click("Make their plan")
    expect not office.is_visible("Set a start date")
    expect ann.open_tab("/").is_visible("See you on Monday, Mar 8")
  })
}

test "an invitation can be sent again until it's accepted" with scenarios, test_tabs {
  play(() => {
    _ = signed_in("admin").send(Server.people.invite("ann", "ann@example.com", :author))
    wait(1h)
    (admin, since) = (signed_in("admin"), checkpoint())
    office = admin.open_tab("/people")
    office.click("Change ann@example.com")
    office.click("Send the invitation again")
    anonymous().send(Server.reset.set_password(mailed_code("ann", since), "a-password"))
    expect signed_in("ann").send(Server.account.me()).role is :author
    expect admin.send(Server.people.invite_again(id_of(admin, "ann"))) fails e
      and e.message == "They've already accepted their invitation."
  })
}
