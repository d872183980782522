import calls { Edit }
import test_tabs { BrowserTab, css, open_tab }
import server/scenarios { anonymous, checkpoint, wait }
import ./main { play }
import ./people
import ./reading
import ./scene_helpers {
  accept_invitation, hired, new_user, posted, send_invitation, sign_in_by_form, signed_in,
}

test "signing in takes the right password, which its owner can change" with scenarios, test_tabs {
  play(() => {
    (_, tab) = (new_user("ann", :hire), open_tab("/"))
    sign_in_by_form(tab, "ann", "a-wrong-one")
    expect tab.is_visible("Those details don't match an account.")
    sign_in_by_form(tab, "ann", "a-password")
    tab.visit("/account")
    tab.type("Current password", "a-password")
    tab.type("New password", "another-password")
    tab.click("Change password")
    expect tab.is_visible("Your password has been changed.")
  })
}

test "a visitor is offered no way to join, and a request to join is refused"
    with scenarios, test_tabs {
  play(() => {
    (tab, since) = (open_tab("/"), checkpoint())
    expect tab.is_visible("New here? Your coordinator will email you an invitation.")
    expect tab.texts(css("main :is(button, a)"))
      == ["First Weeks", "Sign in", "Forgot your password?"]

    code: Text? = each(none, some(""), some("k7qm-2x9d-ht4b"))
    expect anonymous().send(Server.account.join("bo", "bo@example.com", "a-password", code)) fails e
      and e.kind is :forbidden
      and e.message == "You need an invitation to join."
    wait(1m)
    expect since.outgoing_calls("MAIL").is_empty()
    expect anonymous().send(Server.account.sign_in("bo@example.com", "a-password")) fails _
  })
}

fn rename_by_form(office: BrowserTab, email: Str, name: Str) {
  office.click("Change {email}")
  office.click("Change name")
  office.type("New name", name)
  office.click("Save")
}

test "the first coordinator can give themselves a name" with scenarios, test_tabs {
  play(() => {
    admin = signed_in("admin")
    tab = admin.open_tab("/account")
    tab.click("the list of people")
    rename_by_form(tab, "admin@example.com", "Cy")
    expect admin.send(Server.account.me()).name == "Cy"
    tab.click("Change admin@example.com")
    expect tab.texts(css("[role=menuitem]")) == ["Change name"]
  })
}

test "an author can't have their posts shown under a colleague's name" with scenarios, test_tabs {
  play(() => {
    (_, (bob, bob_id), (hal, hal_id)) =
      (new_user("ann", :author), new_user("bob", :author), hired("hal"))
    id = posted(bob, "Welcome")
    expect bob.send(Server.people.rename(bob_id, Edit.of("bob", "ann"))) fails e
      and e.kind is :forbidden
    expect hal.send(Server.people.rename(hal_id, Edit.of("hal", "ann"))) fails e
      and e.kind is :forbidden
    expect hal.send(Server.reading.open(id)).author == "bob"
    expect bob.open_tab("/account").texts(css("[aria-label='Your name'] hgroup > *"))
      == ["bob", "A coordinator can change your name."]
  })
}

test "a coordinator renames an author, and hires see that on his posts" with scenarios, test_tabs {
  play(() => {
    (admin, (bob, bob_id), (hal, _)) = (signed_in("admin"), new_user("bob", :author), hired("hal"))
    (id, office) = (posted(bob, "Welcome"), admin.open_tab("/people"))
    rename_by_form(office, "bob@example.com", "  ")
    expect office.is_visible("Enter a name of up to 100 characters.")
    blank = `{"id": "ID", "change": {"was": "bob", "now": " "}}`.replace("ID", bob_id)
    expect admin.post("/_calls/people/rename", blank).contains("Enter a name")

    office.type("New name", "Robert")
    office.click("Save")
    expect office.texts(css("tbody strong")) == ["Coordinator", "hal", "Robert"]
    expect hal.open_tab("/read/{id}").is_visible("Robert · 10 min")
  })
}

test "someone who's still invited can be renamed, even to a name in use" with scenarios, test_tabs {
  play(() => {
    (admin, _, since) = (signed_in("admin"), new_user("ann", :author), checkpoint())
    id = send_invitation(admin, "Anne", :author)
    rename_by_form(admin.open_tab("/people"), "anne@example.com", "ann")
    stale = Server.people.rename(id, Edit.of("Anne", "Annie"))
    expect admin.send(stale) fails e and e.code == "changed_elsewhere"
    accept_invitation("anne", since)
    expect signed_in("anne").send(Server.account.me()).name == "ann"
  })
}
