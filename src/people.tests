import tasks
import test_tabs
import server/scenarios { anonymous, checkpoint, wait }
import ./hires { NewHire }
import ./main { play }
import ./reports
import ./reset
import ./roles { Role }
import ./scene_helpers {
  accept_invitation, id_of, mailed_code, new_user, send_invitation, signed_in, usual,
}

test "a coordinator invites another, demotes them, and disables them" with scenarios, test_tabs {
  play(() => {
    (office, since) = (signed_in("admin").open_tab("/account"), checkpoint())
    office.click("People")
    office.click("Invite a colleague")
    office.type("Their name", "ann")
    office.type("Their email", "ann@example.com")
    office.type("Their role", "coordinator")
    office.click("Invite")
    accept_invitation("ann", since)

    wait(5s)
    ann = signed_in("ann")
    expect ann.send(Server.people.list()).size == 2
    office.click("Change ann@example.com")
    office.click("Make author")
    expect ann.send(Server.people.list()) fails e and e.kind is :forbidden
    office.click("Change ann@example.com")
    office.click("Disable")
    expect ann.send(Server.people.list()) fails e and e.kind is :signed_out
  })
}

test "only a coordinator can invite someone or give a role" with scenarios {
  play(() => {
    (ann, ann_id) = new_user("ann", each(Role.hire, Role.author))
    inviting = Server.people.invite("cy", "cy@example.com", :hire)
    expect ann.send(inviting) fails e and e.kind is :forbidden
    expect ann.send(Server.people.set_role(ann_id, :coordinator)) fails e and e.kind is :forbidden
  })
}

test "a coordinator can disable another, even the first, but not themselves" with scenarios {
  play(() => {
    ((ann, ann_id), first) = (new_user("ann", :coordinator), signed_in("admin"))
    _ = ann.send(Server.people.set_disabled(id_of(ann, "admin"), true))
    expect first.send(Server.people.list()) fails e and e.kind is :signed_out
    expect ann.send(Server.people.set_disabled(ann_id, true)) fails e and e.kind is :forbidden
  })
}

test "someone who is made a hire is given a start date from the table" with scenarios, test_tabs {
  play(() => {
    (ann, _) = new_user("ann", :author)
    office = signed_in("admin").open_tab("/people")
    office.click("Change ann@example.com")
    office.click("Make hire")
    office.click("Set a start date")
    office.type("Start date", "2027-03-06")
    office.click("Make their plan")
    expect not office.is_visible("Set a start date")
    expect ann.open_tab("/").is_visible("See you on Monday, Mar 8")
  })
}

test "an invitation can be sent again until it's accepted" with scenarios, test_tabs {
  play(() => {
    _ = send_invitation(signed_in("admin"), "ann", :author)
    wait(1h)
    (admin, since) = (signed_in("admin"), checkpoint())
    office = admin.open_tab("/people")
    office.click("Change ann@example.com")
    office.click("Send the invitation again")
    accept_invitation("ann", since)
    expect signed_in("ann").send(Server.account.me()).role is :author
    expect admin.send(Server.people.invite_again(id_of(admin, "ann"))) fails e
      and e.message == "They've already accepted their invitation."
  })
}

const already_invited = "That address has already been invited. You can send the invitation again, or withdraw it, from People."

test "a second invitation leaves a waiting hire as she was" with scenarios, test_tabs {
  play(() => {
    (admin, since) = (signed_in("admin"), checkpoint())
    id = send_invitation(admin, "Ida", :hire)
    (first_code, profile) = (mailed_code("ida", since), admin.send(Server.hires.profile(id)))

    office = admin.open_tab("/people")
    office.click("Invite a colleague")
    office.type("Their name", "Harriet")
    office.type("Their email", "IDA@example.com")
    office.click("Invite")
    expect admin.send(Server.hires.profile(id)) == profile
    expect office.is_visible(already_invited)

    anonymous().send(Server.reset.set_password(first_code, "a-password"))
    expect signed_in("ida").send(Server.account.me()) == account.Me { name: "Ida", role: :hire }
  })
}

test "an invited author's address is free for a hire only once that's withdrawn" with scenarios {
  play(() => {
    admin = signed_in("admin")
    id = send_invitation(admin, "Ann", :author)
    adding = Server.hires.add(NewHire { name: "Anna", email: "ann@example.com", schedule: usual })
    expect admin.send(adding) fails e and e.message == already_invited
    admin.send(Server.people.withdraw(id))
    expect admin.send(Server.hires.profile(admin.send(adding))).name == "Anna"
  })
}

type Stage = waiting | expired | disabled_while_waiting | accepted | disabled

test "no invitation changes or mails someone who's invited or has an account" with scenarios {
  set_time_limit(5m)
  (stage, first_role, second_role) = (each(Stage.all), each(Role.all), each(Role.all))
  play(() => {
    (admin, at_start) = (signed_in("admin"), checkpoint())
    id = send_invitation(admin, "Ida", first_role)
    accepting = Server.reset.set_password(mailed_code("ida", at_start), "a-password")
    has_account = stage is :accepted | :disabled
    if has_account { anonymous().send(accepting) }
    if stage is :disabled | :disabled_while_waiting {
      _ = admin.send(Server.people.set_disabled(id, true))
    }

    if stage is :expired { wait(200h) }

    (office, since) = (signed_in("admin"), checkpoint())
    (listed, hires) = (office.send(Server.people.list()), office.send(Server.reports.everyone()))
    for email in ["ida@example.com", "IDA@example.com", "ida@EXAMPLE.com", " Ida@example.com "] {
      as_taken = if email.has(' ') { "isn't a valid" } else { "already has an account" }
      expect send_invitation(office, "Harriet", second_role, email: email) fails e
        and e.message.contains(if has_account { as_taken } else { already_invited })
    }

    wait(1m)
    expect office.send(Server.people.list()) == listed
    expect office.send(Server.reports.everyone()) == hires
    expect since.outgoing_calls("MAIL").is_empty()
    if stage is :waiting { anonymous().send(accepting) }
  })
}

test "of invitations that race for an address, just one is taken" with scenarios {
  play(() => {
    admin = signed_in("admin")
    are_taken = simulate(only: [], () => tasks.map(Role.all, role => {
      _ = send_invitation(admin, "The {role.name}", role, email: "ida@example.com") catch _ {
        return false
      }

      true
    }))

    taken = Role.all.filter(role => are_taken[Int(role)])
    waiting = admin.send(Server.people.list()).filter(it => it.invitation is :waiting)
    expect taken.size == 1
    expect waiting.map(it => (copy it.name, it.role)) == [("The {taken[0].name}", taken[0])]
  })
}
