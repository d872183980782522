// What becomes of an invitation that hasn't been accepted, and what a coordinator is told of it.
import tasks
import test_tabs { css }
import server/scenarios { anonymous, checkpoint, kill, start, stored_rows, wait }
import ./hires { NewHire }
import ./main { play }
import ./people
import ./reports
import ./reset
import ./rows { Schedule }
import ./scene_helpers {
  accept_invitation, blame, choose_for, created, id_of, mailed_code, new_user, posted, put_in_teams,
  send_invitation, signed_in, start_on_older_data, usual,
}
import ./value_helpers { march }

with scenarios, test_tabs

fn is_accepted(code: Str) -> Bool {
  anonymous().post_call(Server.reset.set_password(code, "a-password")).status() < 300
}

// ## Sending and withdrawing

test "an invitation can be sent again until it's accepted" {
  play(() => {
    _ = send_invitation(signed_in("admin"), "ann", :author)
    wait(1h)
    (admin, since) = (signed_in("admin"), checkpoint())
    office = admin.open_tab("/people")
    office.click("Change ann@example.com")
    office.click("Send the invitation again")
    accept_invitation("ann", since)
    expect signed_in("ann").send(Server.account.me()).role is :author
    expect admin.send(Server.people.invite_again(id_of(admin, "ann"))) fails e
      and e.message == "They've already accepted their invitation."
  })
}

test "withdrawing a hire's invitation removes their schedule, and the posts that they'd gained" {
  play(() => {
    admin = signed_in("admin")
    id = send_invitation(admin, "Hal", :hire)
    sales = created("Sales")
    _ = posted(admin, "Price list", audience: :teams([sales]))
    put_in_teams(admin, id, [sales])
    expect stored_rows("gained").size == 1
    admin.send(Server.people.withdraw(id))
    expect stored_rows("gained").is_empty()
    expect admin.send(Server.hires.profile(id)) fails e and e.kind is :not_found
  })
}

test "a hire whose invitation is withdrawn from People is gone from every screen" {
  play(() => {
    (admin, since) = (signed_in("admin"), checkpoint())
    ivy = send_invitation(admin, "Ivy", :hire)
    code = mailed_code("ivy", since)

    office = choose_for("ivy", "Withdraw the invitation")
    expect office.texts(css("tbody strong")) == ["Coordinator"]
    office.click("Hires")
    expect office.has_text(css("main"), "There are no hires yet.")
    office.visit("/hires/{ivy}")
    expect office.is_visible("There's no such hire.")
    expect not is_accepted(code)
    expect admin.send(Server.people.invite_again(ivy)) fails e
      and e.message == "That invitation has been withdrawn."
  })
}

const already_invited = "That address has already been invited. You can send the invitation again, or withdraw it, from People."

test "a second invitation leaves a waiting hire as she was" {
  play(() => {
    (admin, since) = (signed_in("admin"), checkpoint())
    id = send_invitation(admin, "Ida", :hire)
    (first_code, profile) = (mailed_code("ida", since), admin.send(Server.hires.profile(id)))

    office = admin.open_tab("/people")
    office.click("Invite a colleague")
    office.type("Their name", "Harriet")
    office.type("Their email", "IDA@example.com")
    office.click("Invite")
    expect admin.send(Server.hires.profile(id)) == profile
    expect office.is_visible(already_invited)

    anonymous().send(Server.reset.set_password(first_code, "a-password"))
    expect signed_in("ida").send(Server.account.me()) == account.Me { name: "Ida", role: :hire }
  })
}

test "an invited author's address is free for a hire only once that's withdrawn" {
  play(() => {
    admin = signed_in("admin")
    id = send_invitation(admin, "Ann", :author)
    adding = Server.hires.add(NewHire { name: "Anna", email: "ann@example.com", schedule: usual })
    expect admin.send(adding) fails e and e.message == already_invited
    admin.send(Server.people.withdraw(id))
    expect admin.send(Server.hires.profile(admin.send(adding))).name == "Anna"
  })
}

type Stage = waiting | expired | disabled_while_waiting | accepted | disabled

test "no invitation changes or mails someone who's invited or has an account" {
  set_time_limit(5m)
  (stage, first_role, second_role) = (each(Stage.all), each(Role.all), each(Role.all))
  play(() => {
    (admin, at_start) = (signed_in("admin"), checkpoint())
    id = send_invitation(admin, "Ida", first_role)
    accepting = Server.reset.set_password(mailed_code("ida", at_start), "a-password")
    has_account = stage is :accepted | :disabled
    if has_account { anonymous().send(accepting) }
    if stage is :disabled | :disabled_while_waiting {
      _ = admin.send(Server.people.set_disabled(id, true))
    }

    if stage is :expired { wait(200h) }

    (office, since) = (signed_in("admin"), checkpoint())
    (listed, hires) = (office.send(Server.people.list()), office.send(Server.reports.everyone()))
    for email in ["ida@example.com", "IDA@example.com", "ida@EXAMPLE.com", " Ida@example.com "] {
      as_taken = if email.has(' ') { "isn't a valid" } else { "already has an account" }
      expect send_invitation(office, "Harriet", second_role, email: email) fails e
        and e.message.contains(if has_account { as_taken } else { already_invited })
    }

    wait(1m)
    expect office.send(Server.people.list()) == listed
    expect office.send(Server.reports.everyone()) == hires
    expect since.outgoing_calls("MAIL").is_empty()
    if stage is :waiting { anonymous().send(accepting) }
  })
}

test "of invitations that race for an address, just one is taken" {
  play(() => {
    admin = signed_in("admin")
    are_taken = simulate(only: [], () => tasks.map(Role.all, role => {
      _ = send_invitation(admin, "The {role.name}", role, email: "ida@example.com") catch _ {
        return false
      }

      true
    }))

    taken = Role.all.filter(role => are_taken[Int(role)])
    waiting = admin.send(Server.people.list()).filter(it => it.invitation is :waiting)
    expect taken.size == 1
    expect waiting.map(it => (copy it.name, it.role)) == [("The {taken[0].name}", taken[0])]
  })
}

// ## What the screens say

// What a screen says of invitations, from top to bottom.
fn said_on(path: Str) -> List<Text> {
  tab = signed_in("admin").open_tab(path)
  said = tab.texts(css("main :is(.status, .badge)")).filter(it => it.starts_with("Invit"))
  tab.close()
  said
}

// On Hires, the hire's page and People.
fn said_of(hire_id: Str) -> List<Text> {
  ["/hires", "/hires/{hire_id}", "/people"].map(path => said_on(path).join(", "))
}

test "an invitation is shown until it's accepted, and as expired after a week" {
  play(() => {
    admin = signed_in("admin")
    ivy = send_invitation(admin, "Ivy", :hire, schedule: Schedule { ..usual, start: march(15) })
    _ = send_invitation(admin, "Ann", :author)
    _ = posted(admin, "Welcome", 20)
    wait(24h * 6)
    expect said_of(ivy) == ["Invited", "Invited", "Invited, Invited"]

    wait(48h)
    expired = "Invitation expired"
    expect said_of(ivy) == [expired, expired, "{expired}, {expired}"]
    kill()
    start([])
    expect said_of(ivy) == [expired, expired, "{expired}, {expired}"]

    wait(24h * 7)
    expect blame(ivy) == (20, [:fell_behind])
    (office, since) = (admin.open_tab("/hires/{ivy}"), checkpoint())
    office.click("Send the invitation again")
    expect office.is_visible("A new invitation is on its way.")
    expect said_of(ivy) == ["Invited", "Invited", "{expired}, Invited"]

    expect is_accepted(mailed_code("ivy", since))
    wait(5s)
    expect said_of(ivy) == ["", "", expired] and not office.is_visible("Send the invitation again")
    expect blame(ivy) == (20, [:fell_behind])
  })
}

test "Invited becomes Invitation expired as the link stops working, even with no start date" {
  play(() => {
    (admin, since, is_in_time) = (signed_in("admin"), checkpoint(), each(true, false))
    _ = send_invitation(admin, "Ivy", :hire, schedule: none)
    code = mailed_code("ivy", since)
    wait(if is_in_time { 168h - 1m } else { 168h })
    expect said_on("/people") == [if is_in_time { "Invited" } else { "Invitation expired" }]
    expect admin.open_tab("/people").is_visible("Set a start date")
    expect is_accepted(code) == is_in_time
  })
}

test "an older invitation stays Invited, until a week after it's sent again" {
  play(() => {
    start_on_older_data(:before_senders)
    wait(24h * 10)
    ivy = id_of(signed_in("admin"), "ivy")
    expect said_of(ivy) == ["Invited", "Invited", "Invited, Invited, Invited"]
    signed_in("admin").send(Server.people.invite_again(ivy))
    wait(168h)
    expect said_on("/people") == ["Invited", "Invited", "Invitation expired"]
  })
}

// ## When a coordinator leaves

fn listed_names() -> List<Text> {
  signed_in("admin").send(Server.people.list()).map(it => copy it.name).sorted()
}

test "disabling a coordinator withdraws their invitations, apart from a hire's" {
  play(() => {
    (admin, (cora, cora_id), since) =
      (signed_in("admin"), new_user("cora", :coordinator), checkpoint())
    _ = send_invitation(cora, "Dan", :coordinator)
    _ = send_invitation(cora, "Eve", :author)
    _ = send_invitation(cora, "Ivy", :hire)
    _ = send_invitation(admin, "Fay", :author)
    codes = Map.of(["dan", "eve", "ivy", "fay"], name => (Text(name), mailed_code(name, since)))
    expect is_accepted(codes["eve"])
    kill()
    start([])

    office = choose_for("cora", "Disable")
    expect not is_accepted(codes["dan"])
    expect office.is_visible("The invitation for Dan has been withdrawn.")
    expect office.texts(css("tbody strong")) == ["Coordinator", "cora", "Eve", "Fay", "Ivy"]
    expect signed_in("eve").send(Server.account.me()).role is :author
    expect is_accepted(codes["ivy"]) and is_accepted(codes["fay"])

    _ = admin.send(Server.people.set_disabled(cora_id, false))
    expect not is_accepted(codes["dan"]) and not listed_names().has("Dan")
    expect send_invitation(admin, "Dan", :author) succeeds
  })
}

test "demoting a coordinator withdraws the invitation of someone whom they gave a role" {
  play(() => {
    (admin, (cora, _), since) = (signed_in("admin"), new_user("cora", :coordinator), checkpoint())
    gus = send_invitation(admin, "Gus", :hire)
    code = mailed_code("gus", since)
    _ = cora.send(Server.people.set_role(gus, :coordinator))

    office = choose_for("cora", "Make author")
    expect not is_accepted(code)
    expect office.is_visible("The invitation for Gus has been withdrawn.")
    expect admin.send(Server.reports.everyone()).is_empty()
  })
}

test "an invitation outlasts a coordinator if the role that they gave has since been replaced" {
  play(() => {
    (admin, (cora, cora_id), since) =
      (signed_in("admin"), new_user("cora", :coordinator), checkpoint())
    gus = send_invitation(admin, "Gus", :author)
    first_code = mailed_code("gus", since)
    _ = cora.send(Server.people.set_role(gus, :coordinator))
    _ = admin.send(Server.people.set_role(gus, :author))

    expect admin.send(Server.people.set_disabled(cora_id, true)).withdrawn.is_empty()
    expect is_accepted(first_code) and signed_in("gus").send(Server.account.me()).role is :author
  })
}

test "disabling a coordinator withdraws an invitation that they only sent again" {
  play(() => {
    (admin, (cora, _)) = (signed_in("admin"), new_user("cora", :coordinator))
    ann = send_invitation(admin, "Ann", :author)
    wait(1h)
    since = checkpoint()
    cora.send(Server.people.invite_again(ann))
    new_code = mailed_code("ann", since)

    expect choose_for("cora", "Disable").is_visible("The invitation for Ann has been withdrawn.")
    expect not is_accepted(new_code)
  })
}

test "a hire's link from someone who has left is replaced if the hire is given a role" {
  play(() => {
    ((cora, _), since) = (new_user("cora", :coordinator), checkpoint())
    _ = send_invitation(cora, "Ivy", :hire)
    old_code = mailed_code("ivy", since)
    expect not choose_for("cora", "Disable").screen().contains("withdrawn")

    later = checkpoint()
    expect choose_for("ivy", "Make coordinator")
      .is_visible("Their old link no longer works, and a new invitation is on its way.")
    expect not is_accepted(old_code) and is_accepted(mailed_code("ivy", later))
  })
}

// Dan's link in the older data.
const older_code = "5f8f653369851bae0ea9c3ddc0e1b70n"

test "an older invitation counts as any leaver's, even once it's been sent again" {
  play(() => {
    start_on_older_data(:before_senders)
    admin = signed_in("admin")
    admin.send(Server.people.invite_again(id_of(admin, "fay")))

    // Neither a hire nor a coordinator who never accepted can have sent it.
    zed = send_invitation(admin, "Zed", :coordinator)
    for id in [id_of(admin, "hal"), zed] {
      expect admin.send(Server.people.set_disabled(id, true)).withdrawn.is_empty()
    }

    if each(true, false) {
      expect is_accepted(older_code)
      return
    }

    office = choose_for("cora", "Make hire")
    wait(1m)
    expect office.is_visible("The invitations for Dan and Fay have been withdrawn.")
    expect not is_accepted(older_code)
    expect listed_names() == ["Coordinator", "Ivy", "Zed", "cora", "hal"]
  })
}

test "nobody who's invited or accepts just as their coordinator leaves is left with a link" {
  is_disabled = each(true, false)
  play(() => {
    (admin, (cora, id), since) = (signed_in("admin"), new_user("cora", :coordinator), checkpoint())
    _ = send_invitation(cora, "Dan", :coordinator)
    accepting = Server.reset.set_password(mailed_code("dan", since), "a-password")
    inviting = Server.people.invite("Eve", "eve@example.com", :coordinator)
    leaving = if is_disabled {
      Server.people.set_disabled(id, true)
    } else {
      Server.people.set_role(id, :author)
    }

    calls = [anonymous().new_call(accepting), cora.new_call(inviting), admin.new_call(leaving)]
    replies = simulate(only: [], () => tasks.map(calls, call => call.send()))

    (has_dan_accepted, was_eve_invited) = (replies[0].status() < 300, replies[1].status() == 200)
    expect replies[2].status() == 200
    expect replies[2].contains("Dan") != has_dan_accepted
    expect replies[2].contains("Eve") == was_eve_invited
    expect listed_names().has("Dan") == has_dan_accepted and not listed_names().has("Eve")
  })
}

// ## Generated invitations

// These are in the order of their names, as People lists them.
type Guest = dan | eve | gus

type Boss = admin | bob | cora

// The model's record of someone who's invited, or has accepted.
data Invitee {
  id: Text,
  role: Role,
  code: Text,
  sent_at: Moment,
  link_from: Boss,
  invited_by: List<Boss>,
  role_from: List<Boss>,
  has_accepted: Bool = false,
}

fn Invitee.get_new_link(edit self, code: Str, boss: Boss) {
  (@code, @sent_at, @link_from) = (Text(code), Clock.now(), boss)
  @invited_by.push(boss)
}

fn Invitee.has_live_link(self) -> Bool { not @has_accepted and Clock.now() < @sent_at + 168h }

fn Invitee.status(self) -> List<Text> {
  if @has_accepted { [] } else if @has_live_link() { ["Invited"] } else { ["Invitation expired"] }
}

type Step =
  | invite(Guest, Role)  // or send it again, if they're already invited
  | ask_for_link(Guest)
  | accept(Guest)
  | withdraw(Guest)

data Office { invitees: Map<Guest, Invitee> = Map(), gone: Set<Boss> = Set() }

fn Office.take_step(edit self, step: Step, boss: Boss = :admin) {
  (staff, since) = (signed_in(boss.name), checkpoint())
  match step {
    :invite(guest, role) => if edit @invitees.get(guest) is some(invitee) {
      if invitee.has_accepted { return }
      staff.send(Server.people.invite_again(invitee.id))
      invitee.get_new_link(mailed_code(guest.name, since), boss)
    } else {
      id = send_invitation(staff, guest.name, role)
      @invitees[guest] = Invitee {
        id,
        role,
        code: mailed_code(guest.name, since),
        sent_at: Clock.now(),
        link_from: boss,
        invited_by: [boss],
        role_from: [boss],
      }
    }
    // "Forgot your password?" may mail another link, which gives them no more time.
    :ask_for_link(guest) => if edit @invitees.get(guest) is some(invitee) {
      if invitee.has_accepted { return }
      anonymous().send(Server.reset.send_link("{guest.name}@example.com"))
      wait(5s)
      if not since.outgoing_calls("MAIL").is_empty() {
        invitee.code = mailed_code(guest.name, since)
      }
    }
    :accept(guest) => if edit @invitees.get(guest) is some(invitee) {
      expect is_accepted(invitee.code) == invitee.has_live_link()
      if not invitee.has_live_link() { return }
      invitee.has_accepted = true
      role = signed_in(guest.name).send(Server.account.me()).role
      expect role == invitee.role

      // This is the harm, whatever the rest of the model allows.
      expect role is :hire or not @gone.has(invitee.link_from)
    }
    :withdraw(guest) => if @invitees.get(guest) is some(invitee) and not invitee.has_accepted {
      staff.send(Server.people.withdraw(invitee.id))
      @invitees.swap_remove(guest)
    }
  }
}

fn Office.expect_shown(self) {
  listed = Guest.all.filter_map(guest => @invitees.get(guest).map(it => copy it))
  hires = listed.filter(it => it.role is :hire)
  expect said_on("/people") == listed.flat_map(it => it.status())
  expect said_on("/hires").sorted() == hires.flat_map(it => it.status()).sorted()
  for hire in hires { expect said_on("/hires/{hire.id}") == hire.status() }
}

table Pause     | length: Duration {
  short         | 20m
  days          | 75h
  nearly_a_week | 168h - 10m
}

data Round { steps: [Step; 3], then_wait: Pause, is_restarted: Bool }

test "every screen says Invited just while the person's link would let them in" (
  rounds: [Round; 4],
) {
  set_time_limit(5m)
  play(() => {
    var office = Office {}
    for round in rounds {
      for step in round.steps { office.take_step(step) }
      if round.is_restarted { kill() }
      wait(round.then_wait.length)
      if round.is_restarted { start([]) }
      office.expect_shown()
    }

    for guest in Guest.all { office.take_step(:accept(guest)) }
  })
}

type Leaving = disabled | made_author | made_hire

type Change =
  | step(Boss, Step)
  | give_role(Boss, Guest, Role)
  | leave_or_return(Boss, Leaving)
  | restart

fn Office.make_change(edit self, change: Change) {
  match change {
    :step(boss, step) => @take_step(step, boss: @stand_in_for(boss))
    :give_role(boss, guest, role) => @give_role(@stand_in_for(boss), guest, role)
    :leave_or_return(:admin, _) => {}
    :leave_or_return(boss, how) => if @gone.has(boss) {
      @bring_back(boss)
    } else {
      @remove_coordinator(boss, how)
    }
    :restart => {
      kill()
      start([])
    }
  }
}

fn Office.stand_in_for(self, boss: Boss) -> Boss {
  if @gone.has(boss) { :admin } else { boss }
}

fn Office.give_role(edit self, boss: Boss, guest: Guest, role: Role) {
  edit invitee = @invitees.get(guest) else return
  since = checkpoint()
  _ = signed_in(boss.name).send(Server.people.set_role(invitee.id, role))
  if role != invitee.role { invitee.role_from = [] }
  invitee.role = role
  invitee.role_from.push(boss)

  // A link from someone who has left may only make a hire, so it has to be replaced.
  wait(5s)
  is_replaced = not invitee.has_accepted and role is not :hire and @gone.has(invitee.link_from)
  expect since.outgoing_calls("MAIL").is_empty() != is_replaced
  if is_replaced {
    expect not is_accepted(invitee.code)
    invitee.get_new_link(mailed_code(guest.name, since), boss)
  }
}

fn Office.remove_coordinator(edit self, boss: Boss, how: Leaving) {
  admin = signed_in("admin")
  id = id_of(admin, boss.name)
  changes = admin.send(match how {
    :disabled => Server.people.set_disabled(id, true)
    :made_author => Server.people.set_role(id, :author)
    :made_hire => Server.people.set_role(id, :hire)
  })

  @gone.add(boss)
  withdrawn = @invitees.filter((_, it) => {
    not it.has_accepted and it.role is not :hire and (it.invited_by + it.role_from).has(boss)
  })

  expect changes.withdrawn == withdrawn.keys().map(it => Text(it.name)).sorted()
  for guest, invitee in withdrawn {
    expect not is_accepted(invitee.code)
    @invitees.swap_remove(guest)
  }
}

fn Office.bring_back(edit self, boss: Boss) {
  admin = signed_in("admin")
  _ = admin.send(Server.people.set_disabled(id_of(admin, boss.name), false))
  _ = admin.send(Server.people.set_role(id_of(admin, boss.name), :coordinator))
  @gone.swap_remove(boss)
}

test "a coordinator's leaving ends just the invitations that would make their people staff" (
  first: [(Boss, Role); 3],
  changes: [Change; 16],
  how: Leaving,
) {
  set_time_limit(5m)
  play(() => {
    for name in ["bob", "cora"] { _ = new_user(name, :coordinator) }
    var office = Office {}
    for i, (boss, role) in first { office.take_step(:invite(Guest.all[i], role), boss: boss) }
    for change in changes[..] + [Change.leave_or_return(:cora, how)] {
      office.make_change(change)
      names = ["Coordinator", "bob", "cora"] + office.invitees.keys().map(it => Text(it.name))
      expect listed_names() == names.sorted()
    }

    for guest in Guest.all { office.take_step(:accept(guest)) }
  })
}
