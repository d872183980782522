// A coordinator gives people roles and names, and disables them.
import calls { Edit }
import test_tabs { BrowserTab, css }
import server/scenarios { checkpoint, wait }
import ./main { play }
import ./reading
import ./roles { Role }
import ./scene_helpers {
  accept_invitation, blame, choose_for, column, dates, hired, id_of, new_user, posted,
  send_invitation, signed_in,
}
import ./value_helpers { march }

with scenarios, test_tabs

test "a coordinator invites another, demotes them, and disables them" {
  play(() => {
    (office, since) = (signed_in("admin").open_tab("/account"), checkpoint())
    office.click("People")
    office.click("Invite a colleague")
    office.type("Their name", "ann")
    office.type("Their email", "ann@example.com")
    office.type("Their role", "coordinator")
    office.click("Invite")
    accept_invitation("ann", since)

    wait(5s)
    ann = signed_in("ann")
    expect ann.send(Server.people.list()).size == 2
    office.click("Change ann@example.com")
    office.click("Make author")
    expect ann.send(Server.people.list()) fails e and e.kind is :forbidden
    office.click("Change ann@example.com")
    office.click("Disable")
    expect ann.send(Server.people.list()) fails e and e.kind is :signed_out
  })
}

test "only a coordinator can invite someone or give a role" {
  play(() => {
    (ann, ann_id) = new_user("ann", each(Role.hire, Role.author))
    inviting = Server.people.invite("cy", "cy@example.com", :hire)
    expect ann.send(inviting) fails e and e.kind is :forbidden
    expect ann.send(Server.people.set_role(ann_id, :coordinator)) fails e and e.kind is :forbidden
  })
}

test "a coordinator can disable another, even the first, but not themselves" {
  play(() => {
    ((ann, ann_id), first) = (new_user("ann", :coordinator), signed_in("admin"))
    _ = ann.send(Server.people.set_disabled(id_of(ann, "admin"), true))
    expect first.send(Server.people.list()) fails e and e.kind is :signed_out
    expect ann.send(Server.people.set_disabled(ann_id, true)) fails e and e.kind is :forbidden
  })
}

test "someone who is made a hire is given a start date from the table" {
  play(() => {
    (ann, _) = new_user("ann", :author)
    office = signed_in("admin").open_tab("/people")
    office.click("Change ann@example.com")
    office.click("Make hire")
    office.click("Set a start date")
    office.type("Start date", "2027-03-06")
    office.click("Make their plan")
    expect not office.is_visible("Set a start date")
    expect ann.open_tab("/").is_visible("See you on Monday, Mar 8")
  })
}

test "a hire who's disabled and enabled stays finished, and isn't behind once they're resumed" {
  play(() => {
    (_, id) = hired("hal")
    _ = posted(signed_in("admin"), "Welcome", 10, due: 1)
    monday = choose_for("hal", "Disable")
    expect column(monday, 4) == ["Active", "Disabled"]
    monday.click("Hires")
    expect column(monday, 7) == ["Finished"]
    monday.close()

    wait(24h)
    tuesday = choose_for("hal", "Enable")
    expect column(tuesday, 4) == ["Active", "Active"]
    hal = signed_in("hal")
    expect hal.open_tab("/").is_visible("Your first weeks are over")

    tuesday.visit("/hires/{id}")
    tuesday.click("Resume onboarding")
    expect dates(hal) == "Welcome 2" and blame(id) == (0, [:scheduled_late(march(2))])
  })
}

// ## Names

fn rename_by_form(office: BrowserTab, email: Str, name: Str) {
  office.click("Change {email}")
  office.click("Change name")
  office.type("New name", name)
  office.click("Save")
}

test "the first coordinator can give themselves a name" {
  play(() => {
    admin = signed_in("admin")
    tab = admin.open_tab("/account")
    tab.click("the list of people")
    rename_by_form(tab, "admin@example.com", "Cy")
    expect admin.send(Server.account.me()).name == "Cy"
    tab.click("Change admin@example.com")
    expect tab.texts(css("[role=menuitem]")) == ["Change name"]
  })
}

test "an author can't have their posts shown under a colleague's name" {
  play(() => {
    (_, (bob, bob_id), (hal, hal_id)) =
      (new_user("ann", :author), new_user("bob", :author), hired("hal"))
    id = posted(bob, "Welcome")
    expect bob.send(Server.people.rename(bob_id, Edit.of("bob", "ann"))) fails e
      and e.kind is :forbidden
    expect hal.send(Server.people.rename(hal_id, Edit.of("hal", "ann"))) fails e
      and e.kind is :forbidden
    expect hal.send(Server.reading.open(id)).author == "bob"
    expect bob.open_tab("/account").texts(css("[aria-label='Your name'] hgroup > *"))
      == ["bob", "A coordinator can change your name."]
  })
}

test "a coordinator renames an author, and hires see that on his posts" {
  play(() => {
    (admin, (bob, bob_id), (hal, _)) = (signed_in("admin"), new_user("bob", :author), hired("hal"))
    (id, office) = (posted(bob, "Welcome"), admin.open_tab("/people"))
    rename_by_form(office, "bob@example.com", "  ")
    expect office.is_visible("Enter a name of up to 100 characters.")
    blank = `{"id": "ID", "change": {"was": "bob", "now": " "}}`.replace("ID", bob_id)
    expect admin.post("/_calls/people/rename", blank).contains("Enter a name")

    office.type("New name", "Robert")
    office.click("Save")
    expect office.texts(css("tbody strong")) == ["Coordinator", "hal", "Robert"]
    expect hal.open_tab("/read/{id}").is_visible("Robert · 10 min")
  })
}

test "someone who's still invited can be renamed, even to a name in use" {
  play(() => {
    (admin, _, since) = (signed_in("admin"), new_user("ann", :author), checkpoint())
    id = send_invitation(admin, "Anne", :author)
    rename_by_form(admin.open_tab("/people"), "anne@example.com", "ann")
    stale = Server.people.rename(id, Edit.of("Anne", "Annie"))
    expect admin.send(stale) fails e and e.code == "changed_elsewhere"
    accept_invitation("anne", since)
    expect signed_in("anne").send(Server.account.me()).name == "ann"
  })
}
