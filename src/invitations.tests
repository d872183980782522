// What becomes of an invitation that hasn't been accepted, and what a coordinator is told of it.
import test_tabs { css }
import server/scenarios { anonymous, checkpoint, kill, start, wait }
import ./account { mailed_code, signed_in }
import ./hires { NewHire, usual }
import ./main { play }
import ./people
import ./posts { posted }
import ./reports { blame }
import ./reset
import ./rows { Schedule }
import ./workdays { march }

with scenarios, test_tabs

fn is_accepted(code: Str) -> Bool {
  anonymous().post_call(Server.reset.set_password(code, "a-password")).status() < 300
}

// What a screen says of invitations, from top to bottom.
fn said_on(path: Str) -> List<Text> {
  tab = signed_in("admin").open_tab(path)
  said = tab.texts(css("main :is(.status, .badge)")).filter(it => it.starts_with("Invit"))
  tab.close()
  said
}

// On Hires, the hire's page and People.
fn said_of(hire_id: Str) -> List<Text> {
  ["/hires", "/hires/{hire_id}", "/people"].map(path => said_on(path).join(", "))
}

test "an invitation is shown until it's accepted, and as expired after a week" {
  play(() => {
    admin = signed_in("admin")
    schedule = Schedule { ..usual, start: march(15) }
    ivy = admin.send(Server.hires.add(NewHire { name: "Ivy", email: "ivy@example.com", schedule }))
    _ = admin.send(Server.people.invite("Ann", "ann@example.com", :author))
    _ = posted(admin, "Welcome", 20)
    wait(24h * 6)
    expect said_of(ivy) == ["Invited", "Invited", "Invited, Invited"]

    wait(48h)
    expired = "Invitation expired"
    expect said_of(ivy) == [expired, expired, "{expired}, {expired}"]
    kill()
    start([])
    expect said_of(ivy) == [expired, expired, "{expired}, {expired}"]

    wait(24h * 7)
    expect blame(ivy) == (20, [:fell_behind])
    (office, since) = (admin.open_tab("/hires/{ivy}"), checkpoint())
    office.click("Send the invitation again")
    expect office.is_visible("A new invitation is on its way.")
    expect said_of(ivy) == ["Invited", "Invited", "{expired}, Invited"]

    expect is_accepted(mailed_code("ivy", since))
    wait(5s)
    expect said_of(ivy) == ["", "", expired] and not office.is_visible("Send the invitation again")
    expect blame(ivy) == (20, [:fell_behind])
  })
}
