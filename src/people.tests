import test_tabs { open_tab }
import server/scenarios { TestClient, anonymous, checkpoint, wait }
import ./account { mailed_code, signed_in }
import ./hires { NewHire, usual }
import ./main { play }
import ./people
import ./reset
import ./roles { Role }

// Returns someone whom the coordinator has invited, and their account's id.
pub fn invited(name: Str, role: Role = :hire) -> (TestClient, Text) {
  (admin, since) = (signed_in("admin"), checkpoint())
  id = admin.send(Server.people.invite(name, "{name}@example.com", role))
  anonymous().send(Server.reset.set_password(mailed_code(name, since), "a-password"))
  (signed_in(name), id)
}

fn id_of(staff: TestClient, name: Str) -> Text {
  everyone = staff.send(Server.people.list())
  copy (everyone.first_where(it => it.email == "{name}@example.com") else panic("not listed")).id
}

test "a coordinator invites another, demotes them, and disables them" with scenarios, test_tabs {
  play(() => {
    (office, since) = (signed_in("admin").open_tab("/account"), checkpoint())
    office.click("People")
    office.click("Invite a colleague")
    office.type("Their name", "ann")
    office.type("Their email", "ann@example.com")
    office.type("Their role", "coordinator")
    office.click("Invite")
    anonymous().send(Server.reset.set_password(mailed_code("ann", since), "a-password"))

    wait(5s)
    ann = signed_in("ann")
    expect ann.send(Server.people.list()).size == 2
    office.click("Change ann@example.com")
    office.click("Make author")
    expect ann.send(Server.people.list()) fails e and e.kind is :forbidden
    office.click("Change ann@example.com")
    office.click("Disable")
    expect ann.send(Server.people.list()) fails e and e.kind is :signed_out
  })
}

test "only a coordinator can invite someone or give a role" with scenarios {
  play(() => {
    (ann, ann_id) = invited("ann", each(Role.hire, Role.author))
    inviting = Server.people.invite("cy", "cy@example.com", :hire)
    expect ann.send(inviting) fails e and e.kind is :forbidden
    expect ann.send(Server.people.set_role(ann_id, :coordinator)) fails e and e.kind is :forbidden
  })
}

test "a coordinator can disable another, even the first, but not themselves" with scenarios {
  play(() => {
    ((ann, ann_id), first) = (invited("ann", :coordinator), signed_in("admin"))
    ann.send(Server.people.set_disabled(id_of(ann, "admin"), true))
    expect first.send(Server.people.list()) fails e and e.kind is :signed_out
    expect ann.send(Server.people.set_disabled(ann_id, true)) fails e and e.kind is :forbidden
  })
}

test "someone who is made a hire is given a start date from the table" with scenarios, test_tabs {
  play(() => {
    (ann, _) = invited("ann", :author)
    office = signed_in("admin").open_tab("/people")
    office.click("Change ann@example.com")
    office.click("Make hire")
    office.click("Set a start date")
    office.type("Start date", "2027-03-06")
    office.click("Make their plan")
    expect not office.is_visible("Set a start date")
    expect ann.open_tab("/").is_visible("See you on Monday, Mar 8")
  })
}

test "an invitation can be sent again until it's accepted" with scenarios, test_tabs {
  play(() => {
    _ = signed_in("admin").send(Server.people.invite("ann", "ann@example.com", :author))
    wait(1h)
    (admin, since) = (signed_in("admin"), checkpoint())
    office = admin.open_tab("/people")
    office.click("Change ann@example.com")
    office.click("Send the invitation again")
    anonymous().send(Server.reset.set_password(mailed_code("ann", since), "a-password"))
    expect signed_in("ann").send(Server.account.me()).role is :author
    expect admin.send(Server.people.invite_again(id_of(admin, "ann"))) fails e
      and e.message == "They've already accepted their invitation."
  })
}

const already_invited = "That address has already been invited. You can send the invitation again, or withdraw it, from People."

test "a second invitation leaves a waiting hire as she was" with scenarios, test_tabs {
  play(() => {
    (admin, since) = (signed_in("admin"), checkpoint())
    ida = NewHire { name: "Ida", email: "ida@example.com", schedule: usual }
    id = admin.send(Server.hires.add(ida))
    (first_code, profile) = (mailed_code("ida", since), admin.send(Server.hires.profile(id)))

    office = admin.open_tab("/people")
    office.click("Invite a colleague")
    office.type("Their name", "Harriet")
    office.type("Their email", "IDA@example.com")
    office.click("Invite")
    expect admin.send(Server.hires.profile(id)) == profile
    expect office.is_visible(already_invited)

    anonymous().send(Server.reset.set_password(first_code, "a-password"))
    expect signed_in("ida").send(Server.account.me()) == account.Me { name: "Ida", role: :hire }
  })
}

test "an invited author's address is free for a hire only once that's withdrawn" with scenarios {
  play(() => {
    admin = signed_in("admin")
    id = admin.send(Server.people.invite("Ann", "ann@example.com", :author))
    adding = Server.hires.add(NewHire { name: "Anna", email: "ann@example.com", schedule: usual })
    expect admin.send(adding) fails e and e.message == already_invited
    admin.send(Server.people.withdraw(id))
    expect admin.send(Server.hires.profile(admin.send(adding))).name == "Anna"
  })
}
