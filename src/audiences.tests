// Each hire gets only the posts that are for them.
import calls { Edit, Seen }
import test_tabs { BrowserTab, css }
import server/scenarios { TestClient, kill, start, wait }
import ./hires
import ./lateness { Cause }
import ./main { play }
import ./posts
import ./reach { Reach }
import ./reading { Content }
import ./reports
import ./rows { Audience }
import ./scene_helpers {
  as_opened, blame, choose_team, column, created, dates, delete_team, details_of, edit_post,
  edit_schedule, hired, look_at, new_user, posted, put_in_teams, read_through, seen_by, signed_in,
  toggle_filter,
}
import ./teams
import ./value_helpers { march }

with scenarios, test_tabs

data Starter { client: TestClient, id: Text }

// Hal is in Engineering, Ivy in Sales, Jo in both and Kit in neither.
data Firm {
  admin: TestClient,
  engineering: Text,
  sales: Text,
  hal: Starter,
  ivy: Starter,
  jo: Starter,
  kit: Starter,
}

fn Firm.new() -> Firm {
  (engineering, sales) = (created("Engineering"), created("Sales"))
  Firm {
    admin: signed_in("admin"),
    hal: Starter("hal", [engineering]),
    ivy: Starter("ivy", [sales]),
    jo: Starter("jo", [engineering, sales]),
    kit: Starter("kit", []),
    engineering,
    sales,
  }
}

fn Starter.new(name: Str, team_ids: List<Text>) -> Starter {
  (client, id) = hired(name, team_ids: team_ids)
  Starter { client, id }
}

fn Firm.post_price_list(self) -> Text {
  posted(@admin, "Price list", 20, audience: :teams([@sales]))
}

// Returns the ids of Welcome, Code review and Price list.
fn Firm.post_all(self) -> (Text, Text, Text) {
  welcome = posted(@admin, "Welcome", 10)
  code_review = posted(@admin, "Code review", 20, audience: :teams([@engineering]))
  (welcome, code_review, @post_price_list())
}

fn Firm.set_audience(self, id: Str, audience: Audience) {
  edit_post(@admin, id, post => post.audience = audience)
}

// As in "0 of 2".
fn Firm.posts_read(self, hire: Starter) -> Text {
  summary = @admin.send(Server.reports.one(hire.id)).summary
  "{summary.read_count} of {summary.post_count}"
}

// The replies to opening, beginning and ticking off a post.
fn answers(hire: Starter, id: Str) -> List<(Int, Text)> {
  content = Content { id, title: "Price list", text: "All about Price list.", minutes: 20 }
  [
    hire.client.post_call(Server.reading.open(id)),
    hire.client.post_call(Server.reading.begin(id)),
    hire.client.post_call(Server.reading.mark_read(Seen.of(content))),
  ].map(reply => (Int(reply.status()), copy reply.body))
}

test "each hire's list, and each count, has just the posts for their teams" {
  play(() => {
    firm = Firm()
    Firm { admin, hal, ivy, jo, kit, .. } = firm
    (_, _, price_list) = firm.post_all()
    expect dates(hal.client) == "Welcome 1, Code review 1"
    expect dates(jo.client) == "Welcome 1, Code review 1, Price list 2"
    expect dates(ivy.client) == "Welcome 1, Price list 1" and dates(kit.client) == "Welcome 1"

    expect admin.open_tab("/late").texts(css("nav .badge, article a")) == ["1", "Price list", "jo"]
    expect admin.send(Server.reach.of_post(price_list)) == Reach { on_time: 1, late: 1 }
    expect firm.posts_read(hal) == "0 of 2"
    expect hal.client.open_tab("/").is_visible("You've read 0 of 2 posts.")

    demo = details_of("Demo", 10, 2).timing
    expect admin.send(Server.reach.forecast(none, demo, :teams([firm.sales])))?.reach
      == Reach { on_time: 2 }
    expect admin.send(Server.reach.forecast(none, demo, :everyone))?.reach == Reach { on_time: 4 }

    _ = created("Legal")
    admin.send(Server.posts.withdraw(seen_by(admin, posted(admin, "Old news", 7))))
    tab = admin.open_tab("/teams")
    expect column(tab, 1) == ["Engineering", "Legal", "Sales"]
    expect column(tab, 2) == ["2", "0", "2"] and column(tab, 3) == ["30 min", "10 min", "30 min"]
  })
}

test "a post that isn't theirs is refused as one that doesn't exist is" {
  play(() => {
    firm = Firm()
    (_, _, price_list) = firm.post_all()
    locked =
      posted(firm.admin, "Discounts", 99, needs: [price_list], audience: :teams([firm.sales]))
    if each(false, true) {
      firm.admin.send(Server.hires.set_finished(firm.hal.id, true))
    }

    for id in [price_list, locked] { expect answers(firm.hal, id) == answers(firm.hal, "nothing") }
    expect answers(firm.hal, "nothing").all(answer => answer.0 == 404)
  })
}

test "another team's long post isn't reported for a hire, and gets them no suggested limit" {
  play(() => {
    firm = Firm()
    _ = posted(firm.admin, "Catalog", 99, audience: :teams([firm.sales]))
    report = firm.admin.send(Server.reports.one(firm.hal.id))
    expect report.troubles.is_empty()
      and report.advice is none
      and report.agenda.unplanned.is_empty()
    expect firm.admin.send(Server.reports.one(firm.ivy.id)).advice?.daily_limit == 100
  })
}

test "what a hire has read stays read, opens and counts when they change teams" {
  play(() => {
    firm = Firm()
    Firm { admin, hal, .. } = firm
    (_, code_review, _) = firm.post_all()
    read_through(hal.client, code_review)
    put_in_teams(admin, hal.id, [firm.sales])
    expect as_opened(hal.client, code_review).value.text == "All about Code review."
    expect admin.send(Server.reach.of_post(code_review)) == Reach { have_read: 1, on_time: 1 }
    expect dates(hal.client) == "Welcome 1, Price list 2" and firm.posts_read(hal) == "1 of 3"

    timing = seen_by(admin, code_review).value.details.timing
    expect admin.send(Server.reach.forecast(code_review, timing, :teams([firm.engineering])))?.reach
      == Reach { have_read: 1, on_time: 1 }
    expect admin.send(Server.reach.forecast(code_review, timing, :teams([firm.sales])))
      == reach.Forecast { reach: Reach { have_read: 1, on_time: 2 }, pushed_late: ["Price list"] }
    expect admin.send(Server.reach.forecast(code_review, timing, :teams([created("Legal")])))?.reach
      == Reach { have_read: 1 }

    put_in_teams(admin, hal.id, [firm.engineering])
    expect dates(hal.client) == "Welcome 1" and firm.posts_read(hal) == "1 of 2"
  })
}

test "a begun post loses its place while it isn't theirs, and then has its old turn" {
  play(() => {
    firm = Firm()
    Firm { admin, hal, .. } = firm
    (_, code_review, price_list) = firm.post_all()
    look_at(hal.client, code_review)
    put_in_teams(admin, hal.id, [firm.sales])
    expect answers(hal, code_review) == answers(hal, "nothing")
    expect dates(hal.client) == "Welcome 1, Price list 1"

    look_at(hal.client, price_list)
    put_in_teams(admin, hal.id, [firm.sales, firm.engineering])
    expect dates(hal.client) == "Welcome 1, Code review 1, Price list 2"
  })
}

test "a team isn't deleted while a withdrawn post has it, and a post needs a team that's there" {
  play(() => {
    (admin, legal) = (signed_in("admin"), created("Legal"))
    id = posted(admin, "Contracts", audience: :teams([legal, legal]))
    expect seen_by(admin, id).value.details.audience == :teams([legal])
    admin.send(Server.posts.withdraw(seen_by(admin, id)))
    expect delete_team(admin, legal, "Legal") fails e
      and e.message == "“Contracts” is for this team, so it can't be deleted."

    edit_post(admin, id, post => post.audience = :everyone)
    delete_team(admin, legal, "Legal")
    expect edit_post(admin, id, post => post.audience = :teams([legal])) fails e
      and e.message.contains("has been deleted")
    expect posted(admin, "For nobody", audience: :teams([])) fails e
      and e.message == "Choose a team, or make the post for everyone."
  })
}

// ## Prerequisites

test "a prerequisite has to be for everyone that the post which needs it is for" {
  play(() => {
    firm = Firm()
    Firm { admin, engineering, sales, .. } = firm
    (welcome, code_review, _) = firm.post_all()
    edit_post(admin, code_review, post => post.timing.prerequisites = [welcome])
    expect firm.set_audience(welcome, :teams([sales])) fails e
      and e.message
        == "“Code review” needs this post to be read first, so this has to be for everyone that it's for."
    timing = seen_by(admin, welcome).value.details.timing
    expect admin.send(Server.reach.forecast(welcome, timing, :teams([sales]))) is none

    firm.set_audience(welcome, :teams([engineering, sales]))
    too_narrow = "“Welcome” has to be read first, but it isn't for everyone that this post is for."
    expect firm.set_audience(code_review, :everyone) fails e and e.message == too_narrow
    expect posted(admin, "Values", needs: [welcome]) fails e and e.message == too_narrow

    admin.send(Server.posts.withdraw(seen_by(admin, code_review)))
    firm.set_audience(welcome, :teams([sales]))
    expect admin.send(Server.posts.restore(seen_by(admin, code_review))) fails e
      and e.message == too_narrow
  })
}

test "a post that's been read doesn't give away a prerequisite that it has since been given" {
  play(() => {
    firm = Firm()
    Firm { admin, ivy, .. } = firm
    price_list = firm.post_price_list()
    read_through(ivy.client, price_list)
    put_in_teams(admin, ivy.id, [])
    margins = posted(admin, "Margins", audience: :teams([firm.sales]))
    edit_post(admin, price_list, post => post.timing.prerequisites = [margins])
    expect not ivy.client.post_call(Server.reading.my_agenda()).contains("Margins")
    expect as_opened(ivy.client, price_list) succeeds
    expect firm.posts_read(ivy) == "1 of 1"
  })
}

// ## Falling behind

test "a post arrives when a change of teams makes it theirs, or the next day if that's after work" {
  play(() => {
    firm = Firm()
    Firm { admin, hal, .. } = firm
    _ = (posted(admin, "Welcome", 10), firm.post_price_list())
    is_after_work = each(false, true)
    wait(if is_after_work { 56h } else { 48h })
    put_in_teams(admin, hal.id, [firm.engineering, firm.sales])
    expect dates(hal.client) == "Welcome 3, Price list 3"
    tab = admin.open_tab("/hires/{hal.id}")
    expect tab.texts(css(".stats dd"))[1] == "10 min"
    expect tab.texts(css(".why")) == [
      "They've fallen behind. It would be on time if they had kept up.",
      "It only became theirs on Wed, Mar 3, after it was due.",
    ]
    tab.close()

    kill()
    wait(24h)
    start([])
    expect blame(hal.id)
      == (if is_after_work { 10 } else { 30 }, [:fell_behind, :gained_late(march(3))])
  })
}

test "a wider audience arrives for the new hires alone, and a move forgives nothing that stays" {
  play(() => {
    firm = Firm()
    Firm { admin, hal, ivy, .. } = firm
    price_list = firm.post_price_list()
    wait(48h)
    firm.set_audience(price_list, :teams([firm.sales, firm.engineering]))
    expect blame(hal.id) == (0, [:gained_late(march(3))]) and blame(ivy.id) == (20, [:fell_behind])
    put_in_teams(admin, ivy.id, [firm.engineering])
    expect blame(ivy.id) == (20, [:fell_behind])
    put_in_teams(admin, ivy.id, [])
    expect blame(ivy.id) == (0, [])
  })
}

test "a post that's gained late is put down to being posted or scheduled late, if it also was" {
  play(() => {
    firm = Firm()
    wait(24h)
    _ = firm.post_price_list()
    wait(24h)
    put_in_teams(firm.admin, firm.hal.id, [firm.sales])
    expect blame(firm.hal.id) == (0, [:posted_late(march(2))])
    edit_schedule(firm.admin, firm.hal.id, it => it.zone = "Europe/London")
    expect blame(firm.hal.id) == (0, [:scheduled_late(march(3))])
  })
}

test "losing and regaining a post that they read late changes nothing that they're blamed for" {
  play(() => {
    firm = Firm()
    Firm { admin, ivy, sales, .. } = firm
    price_list = firm.post_price_list()
    _ = posted(admin, "Handbook", 30, due: 2)
    wait(24h)
    read_through(ivy.client, price_list)
    expect blame(ivy.id) == (0, [:fell_behind])

    is_moved = each(true, false)
    wait(1h + each(0h, 8h))
    for team_id in [copy firm.engineering, sales] {
      if is_moved {
        put_in_teams(admin, ivy.id, [team_id])
      } else {
        firm.set_audience(price_list, :teams([team_id]))
      }

      expect blame(ivy.id) == (0, [:fell_behind])
    }
  })
}

// Each has whether it names Engineering, and Sales. An audience that names neither is everyone.
type Change = set_teams(Bool, Bool) | set_audience(Bool, Bool)
type Hours = Int where 0 <= it <= 20

test "however a post came and went, it counts from when it last became the hire's" (
  changes: [(Hours, Change); 5],
) {
  set_time_limit(5m)
  play(() => {
    firm = Firm()
    Firm { admin, hal, engineering, sales, .. } = firm
    id = firm.post_price_list()
    var teams = (true, false), audience = (false, true), hour = 9, theirs_since: Int? = none
    for (hours, change) in changes {
      wait(1h * hours)
      hour += hours
      match change {
        :set_teams(a, b) => teams = (a, b)
        :set_audience(a, b) => audience = (a, b)
      }

      named = if change is :set_teams(_, _) { teams } else { audience }
      ids = [copy engineering, copy sales].filter(it => if it == sales { named.1 } else { named.0 })
      match change {
        :set_teams(_, _) => put_in_teams(admin, hal.id, ids)
        :set_audience(_, _) =>
          firm.set_audience(id, if ids.is_empty() { :everyone } else { :teams(ids) })
      }

      is_theirs = audience == (false, false) or (audience.0 and teams.0) or (audience.1 and teams.1)
      theirs_since = if is_theirs { theirs_since else hour } else { none }
      expect blame(hal.id) == expected_blame(theirs_since, hour)
    }
  })
}

// For a post of 20 minutes that's due on Monday. The hours are counted from that day's start.
fn expected_blame(theirs_since: Int?, hour: Int) -> (Int, List<Cause>) {
  since = theirs_since else return (0, [])
  (today, came_on) = (hour / 24 + 1, since / 24 + 1)
  counts_from = if since % 24 < 17 { came_on } else { came_on + 1 }
  if today == 1 { return (0, []) }
  cause: Cause = if counts_from == 1 { :fell_behind } else { :gained_late(march(came_on)) }
  (if counts_from < today { 20 } else { 0 }, [cause])
}

// ## An author's screens

test "Posts shows each audience, is filtered by team, and has a true total" {
  play(() => {
    firm = Firm()
    _ = firm.post_all()
    _ = posted(firm.admin, "Demo", 5, due: 2, audience: :teams([firm.sales, firm.engineering]))
    tab = new_user("ann", :author).0.open_tab("/")
    expect tab.is_visible(
      "1 post for every hire (10 min) and 3 for some teams (45 min), 55 min of reading in all"
    )
    expect column(tab, 3) == ["Everyone", "Engineering", "Sales", "Engineering Sales"]
    toggle_filter(tab, "Audience", "Sales")
    expect tab.texts(css(".row-link")) == ["Price list", "Demo"]
    toggle_filter(tab, "Audience", "Everyone")
    expect tab.texts(css(".row-link")) == ["Welcome", "Price list", "Demo"]
    tab.type(css("[type=search]"), firm.sales)
    wait(1s)
    expect tab.texts(css(".row-link")) == []
  })
}

fn start_writing(author: TestClient, title: Str) -> BrowserTab {
  tab = author.open_tab("/posts/new")
  for field in ["Title", "Department", "Text"] { tab.type(field, title) }
  tab.type("Reading time in minutes", "10")
  tab.type("Due on working day", "2")
  tab
}

fn forecast_in(tab: BrowserTab) -> List<Text> {
  wait(1s)
  tab.texts(css(".reach p"))
}

test "an author chooses an audience, and the forecast follows it" {
  play(() => {
    _ = Firm().post_all()
    tab = start_writing(new_user("ann", :author).0, "Demo")
    expect forecast_in(tab) == ["On time for 4 hires"]
    tab.type("Audience", "teams")
    expect forecast_in(tab) == []
    choose_team(tab, "Sales")
    expect forecast_in(tab) == ["On time for 2 hires"]
    tab.click("Post it")
    expect tab.texts(css("[aria-label=Audience] p, .reach p")) == ["Sales", "On time for 2 hires"]

    tab.click("Edit")
    choose_team(tab, "Engineering")
    expect forecast_in(tab) == ["On time for 3 hires"]
    tab.type("Audience", "everyone")
    tab.click("Save")
    expect tab.texts(css("[aria-label=Audience] p, .reach p"))
      == ["Everyone", "On time for 4 hires"]
  })
}

test "a post for a team that's deleted before it's saved is refused, and its text is kept" {
  play(() => {
    (firm, legal) = (Firm(), created("Legal"))
    tab = start_writing(new_user("ann", :author).0, "Contracts")
    tab.type("Audience", "teams")
    choose_team(tab, "Legal")
    delete_team(firm.admin, legal, "Legal")
    if each(true, false) { wait(5s) }  // The page may have heard of it, or not.
    tab.click("Post it")
    expect tab.is_visible("One of those teams has been deleted. Remove it, and choose again.")
    expect tab.value("Text") == "Contracts"

    wait(5s)
    expect tab.has_text(css(".chip"), "A deleted team")
    tab.click(css(".chip-remove"))
    tab.click("Post it")
    expect tab.is_visible("Choose a team, or make the post for everyone.")
    expect firm.admin.send(Server.posts.list()).is_empty() and dates(firm.kit.client) == ""
  })
}

test "a team's new name shows on its posts and its hires, and changes no plan" {
  play(() => {
    firm = Firm()
    Firm { admin, ivy, .. } = firm
    (_, _, price_list) = firm.post_all()
    (reports, agenda) =
      (admin.send(Server.reports.everyone()), ivy.client.send(Server.reading.my_agenda()))
    _ = admin.send(Server.teams.rename(firm.sales, Edit.of("Sales", "Revenue")))
    for path in ["/posts/{price_list}", "/hires/{ivy.id}"] {
      expect admin.open_tab(path).texts(css(".team")) == ["Revenue"]
    }

    expect ivy.client.open_tab("/").is_visible("Your team: Revenue")
    expect admin.send(Server.reports.everyone()) == reports
    expect ivy.client.send(Server.reading.my_agenda()) == agenda
  })
}
