// What the scenes share. `play`, which starts the server for one, is in main.tests.
//
// `Server.FILE.NAME(…)` makes the call that the page would. A client's `send` sends it and returns
// the result, or fails as it would on the page. `post_call` returns the whole reply.
import calls { Edit, Seen }
import test_tabs { BrowserTab, css }
import time { Date }
import server/scenarios {
  Checkpoint, TestClient, anonymous, as_user, becomes_true, checkpoint, kill, last_as_reply, start,
  wait, write_file,
}
import ./account
import ./hires { NewHire }
import ./lateness { Cause }
import ./people
import ./posts { Details, Version }
import ./reading { Content }
import ./reports
import ./reset
import ./roles { Role }
import ./rows { Audience, DueDay, Minutes, Schedule, TeamName, Timing, Title, UserName }
import ./teams { Team }
import ./value_helpers { march }

// ## People

// The settings in `play` add a coordinator, who is `signed_in("admin")`.
pub fn signed_in(name: Str) -> TestClient {
  signing_in = Server.account.sign_in("{name}@example.com", "a-password")
  as_user(name).with_login(anonymous().post_call(signing_in))
}

pub fn sign_in_by_form(tab: BrowserTab, name: Str, password: Str) {
  tab.type("Email", "{name}@example.com")
  tab.type("Password", password)
  tab.click("Sign in")
}

// Returns the code in the newest mail to them, which starts with a link that ends in it.
pub fn mailed_code(name: Str, since: Checkpoint) -> Text {
  to_them: Text = "MAIL {name.lower_ascii()}@example.com"
  expect becomes_true(20s, () => not since.outgoing_calls(to_them).is_empty())
  line = copy last_as_reply(since.outgoing_calls(to_them)).body.lines()[0]
  Text(line.cut('#').1 else panic("it's a link"))
}

// Returns the person's id. A hire with a schedule is added from Hires, and anyone else is invited
// from People.
pub fn send_invitation(
  sender: TestClient,
  name: UserName,
  role: Role,
  email: Text? = none,
  schedule: Schedule? = usual,
  team_ids: List<Text> = [],
) -> Text {
  address: Text = email else "{name.lower_ascii()}@example.com"
  if role is :hire and schedule is some(theirs) {
    sender.send(Server.hires.add(NewHire { name, email: address, schedule: theirs, team_ids }))
  } else {
    sender.send(Server.people.invite(name, address, role))
  }
}

pub fn accept_invitation(name: Str, since: Checkpoint) {
  anonymous().send(Server.reset.set_password(mailed_code(name, since), "a-password"))
}

// Returns someone who has accepted the first coordinator's invitation and signed in, and their id.
pub fn new_user(
  name: UserName,
  role: Role,
  schedule: Schedule? = none,
  team_ids: List<Text> = [],
) -> (TestClient, Text) {
  (admin, since) = (signed_in("admin"), checkpoint())
  id = send_invitation(admin, name, role, schedule: schedule, team_ids: team_ids)
  accept_invitation(name, since)
  (signed_in(name), id)
}

// A new user who's a hire with a schedule.
pub fn hired(
  name: UserName,
  limit: Minutes = 30,
  start: Date = march(1),
  zone: Str = "UTC",
  team_ids: List<Text> = [],
) -> (TestClient, Text) {
  new_user(name, :hire, schedule: Schedule { start, daily_limit: limit, zone }, team_ids: team_ids)
}

pub fn id_of(staff: TestClient, name: Str) -> Text {
  everyone = staff.send(Server.people.list())
  copy (everyone.first_where(it => it.email == "{name}@example.com") else panic("not listed")).id
}

// ## Schedules and teams

pub const usual = Schedule { start: march(1), zone: "UTC" }

pub fn edit_schedule(admin: TestClient, id: Str, make_edit: fn(edit Schedule)) {
  saved = admin.send(Server.hires.profile(id)).schedule
  var edited = copy saved
  make_edit(edit edited)
  _ = admin.send(Server.hires.reschedule(id, Edit.of(saved, edited)))
}

// Returns the new team's id.
pub fn created(name: TeamName) -> Text { signed_in("admin").send(Server.teams.add(name)) }

pub fn delete_team(admin: TestClient, id: Str, name: TeamName) {
  admin.send(Server.teams.delete(Seen.of(Team { id, name })))
}

pub fn put_in_teams(admin: TestClient, id: Str, team_ids: List<Text>) {
  saved = admin.send(Server.hires.profile(id)).team_ids
  _ = admin.send(Server.hires.set_teams(id, Edit.of(saved, team_ids)))
}

// ## Posts

pub fn details_of(
  title: Title,
  minutes: Minutes,
  due_day: DueDay,
  needs: List<Text> = [],
  audience: Audience = :everyone,
) -> Details {
  timing = Timing { minutes, due_day, prerequisites: needs }
  Details { title, department: "People", text: "All about {title}.", timing, audience }
}

// Returns the new post's id.
pub fn posted(
  author: TestClient,
  title: Title,
  minutes: Minutes = 10,
  due: DueDay = 1,
  needs: List<Text> = [],
  audience: Audience = :everyone,
) -> Text {
  author.send(Server.posts.add(details_of(title, minutes, due, needs, audience)))
}

pub fn seen_by(author: TestClient, id: Str) -> Seen<Version> {
  Seen.of(author.send(Server.posts.one(id)).version)
}

pub fn edit_post(author: TestClient, id: Str, make_edit: fn(edit Details)) {
  saved = copy seen_by(author, id).value.details
  var edited = copy saved
  make_edit(edit edited)
  _ = author.send(Server.posts.update(id, Edit.of(saved, edited)))
}

// ## Reading

pub fn as_opened(hire: TestClient, id: Str) -> Seen<Content> {
  Seen.of(hire.send(Server.reading.open(id)).content)
}

pub fn read_through(hire: TestClient, id: Str) {
  hire.send(Server.reading.mark_read(as_opened(hire, id)))
}

// Opens the post on the page, and leaves it unticked.
pub fn look_at(hire: TestClient, id: Str) {
  tab = hire.open_tab("/read/{id}")
  expect tab.is_visible("Mark as read")
  tab.close()
}

// Each unread post with its date in March, as in "Keys 1, Vault 2".
pub fn dates(hire: TestClient) -> Text {
  agenda = hire.send(Server.reading.my_agenda()) else panic("they have a schedule")
  agenda.days
    .flat_map(
      day => day.entries.filter(it => not it.is_read).map(it => "{it.title} {day.date.day}")
    )
    .join(", ")
}

// How far behind the hire is, and the reason for each post that's late.
pub fn blame(hire_id: Str) -> (Int, List<Cause>) {
  report = signed_in("admin").send(Server.reports.one(hire_id))
  (report.summary.minutes_behind, report.troubles.map(it => copy it.cause))
}

// ## Screens

pub fn column(tab: BrowserTab, number: Int) -> List<Text> {
  tab.texts(css("tbody td:nth-child({number})"))
}

pub fn choose_team(tab: BrowserTab, name: Str) {
  tab.type(css("#chosen-teams"), name)
  tab.click(css("[role=option]", text: name))
}

pub fn toggle_filter(tab: BrowserTab, filter: Str, choice: Str) {
  tab.click(css("button:not(th *)", showing: filter))
  tab.click(css("[popover] label", showing: choice))
  tab.press("escape")
}

// Returns the first coordinator's tab, in which they've chosen that from the person's menu on
// People.
pub fn choose_for(name: Str, choice: Str) -> BrowserTab {
  office = signed_in("admin").open_tab("/people")
  office.click("Change {name}@example.com")
  office.click(choice)
  office
}

// ## Starting points

// It ends on Tuesday. Hal has kept up, but Handbook is too long for him. Ivy read only Welcome of
// Monday's three posts. Jo starts next week, and Kit's onboarding is finished.
pub fn set_up_company() {
  admin = signed_in("admin")
  (welcome, laptop) = (posted(admin, "Welcome", 10, due: 1), posted(admin, "Laptop", 15, due: 1))
  _ = posted(admin, "Payroll", 12, due: 2)
  _ = posted(admin, "Quiz", 5, due: 4, needs: [posted(admin, "Handbook", 35, due: 3)])

  admin.send(Server.hires.set_finished(hired("kit").1, true))
  _ = hired("jo", limit: 45, start: march(8))
  ((ivy, _), (hal, _)) = (hired("ivy", limit: 40), hired("hal"))
  for id in [copy welcome, laptop] { read_through(hal, id) }
  read_through(ivy, welcome)
  wait(24h)
}

// The last release before teams saved these files, in a scene on Monday morning. Hal ticked off
// Welcome, had his limit raised to 40 and began Handbook, and then Safety was posted.
const saved_before_teams = embed "before_teams/"

// The last release that didn't record invitations saved these files. On Monday, Cora and Hal had
// accepted. Cora invited Dan as a coordinator and added Ivy as a hire, and the first coordinator
// invited Fay as an author. Hal missed that day, when he had Handbook (30 minutes, day 1) and then
// Parking (5, day 3). On Tuesday at 09:00, Handbook was moved to day 4.
const saved_before_senders = embed "before_senders/"

pub type OlderData = before_teams | before_senders

// Starts the server again on those files, an hour after they were saved.
pub fn start_on_older_data(sample: OlderData) {
  (files, downtime) = match sample {
    :before_teams => (saved_before_teams[..], 1h)
    :before_senders => (saved_before_senders[..], 25h)
  }

  kill()
  for (name, bytes) in files { write_file("data/{name}", bytes) }
  wait(downtime)
  start([])
}
