// What a hire sees on their screens.
import test_tabs { BrowserTab, css }
import server/scenarios { becomes_true, kill, start, wait }
import ./hires
import ./main { play }
import ./posts
import ./reading
import ./scene_helpers {
  edit_post, edit_schedule, hired, new_user, posted, read_through, seen_by, signed_in,
}
import ./value_helpers { march }

with scenarios, test_tabs

// At 30 minutes a day, Welcome, Laptop and Lunch go on day 1, Payroll on day 2 and Values on day 3.
fn post_five() {
  admin = signed_in("admin")
  _ = posted(admin, "Values", 25, due: 5)
  _ = posted(admin, "Laptop", 15, due: 1, needs: [posted(admin, "Welcome", 10, due: 2)])
  _ = posted(admin, "Lunch", 3, due: 9)
  edit_post(admin, posted(admin, "Payroll", 20, due: 2), post => post.department = "Finance")
}

fn todays(tab: BrowserTab, part: Str = ".title") -> List<Text> {
  tab.texts(css("[aria-label^='Today'] {part}"))
}

fn headline(tab: BrowserTab) -> Text { copy tab.texts(css("h1"))[0] }

test "a hire reads through today's list, and each tick unlocks what waits for it" {
  play(() => {
    post_five()
    tab = hired("hal").0.open_tab("/")
    expect headline(tab) == "28 minutes to read today"
      and tab.is_visible("Monday, Mar 1 · your day 1")
    expect todays(tab) == ["Welcome", "Laptop", "Lunch"]
      and todays(tab, "a") == ["Welcome", "Lunch"]
    expect todays(tab, "small")
      == ["due Tue, Mar 2", "due today · opens after “Welcome”", "due Thu, Mar 11"]
    expect todays(tab, ".minutes") == ["10 min", "15 min", "3 min"]
    expect tab.texts(css(".later header > *, .later .title"))
      == ["Coming up on Tuesday, Mar 2", "20 min", "Payroll"]
    expect tab.count(css(".later a")) == 0

    tab.click("Start reading")
    expect tab.is_visible("All about Welcome.")
    tab.click("Mark as read")
    expect headline(tab) == "18 minutes to read today" and tab.is_visible("10 of 28 min read")
    expect todays(tab, "a") == ["Welcome", "Laptop", "Lunch"]

    for _ in 0..2 {
      tab.click("Keep reading")
      tab.click("Mark as read")
    }

    expect headline(tab) == "That's all for today" and tab.is_visible("You've read 3 of 5 posts.")
    expect tab.texts(css("aside li span")) == ["Finance", "0 of 1", "People", "3 of 4"]
    tab.click("Welcome")
    expect tab.is_visible("You read this on Monday, Mar 1.") and not tab.is_visible("Mark as read")
  })
}

test "a hire who falls behind gets a new list that's no longer, even after a restart" {
  play(() => {
    post_five()
    (hal, _) = hired("hal")
    read_through(hal, hal.send(Server.reading.my_agenda())?.today.entries[0].id else "")
    kill()
    wait(48h)
    start([])
    tab = hal.open_tab("/")
    expect todays(tab) == ["Laptop", "Lunch"] and todays(tab, ".warning") == ["was due Mon, Mar 1"]
    expect tab.is_visible("Wednesday, Mar 3 · your day 3")
  })
}

test "a list that's left open follows a new limit, and turns over at midnight" {
  play(() => {
    post_five()
    (hal, id) = hired("hal")
    wait(14h + 58m)
    tab = hal.open_tab("/")
    edit_schedule(signed_in("admin"), id, it => it.daily_limit = 15)
    expect becomes_true(5s, () => todays(tab) == ["Welcome", "Lunch"])
    expect becomes_true(3m, () => tab.is_visible("Tuesday, Mar 2 · your day 2"))
  })
}

test "a tick is saved once, whatever the network does" {
  play(() => {
    post_five()
    tab = hired("hal").0.open_tab("/")
    tab.click("Welcome")
    tab.set_network(each(:lost_request(1), :lost_reply(1), :repeat(5s)))
    tab.click("Mark as read")
    wait(45s)
    expect tab.is_visible("10 of 28 min read")
  })
}

test "a post that was read keeps its place and its minutes when it's edited and withdrawn" {
  play(() => {
    (admin, (hal, _)) = (signed_in("admin"), hired("hal"))
    id = posted(admin, "Welcome", 10)
    read_through(hal, id)
    edit_post(admin, id, post => post.timing.minutes = 99)
    admin.send(Server.posts.withdraw(seen_by(admin, id)))
    tab = hal.open_tab("/")
    expect tab.is_visible("10 of 10 min read") and todays(tab, "a").is_empty()
    expect todays(tab, "small") == ["read, and since withdrawn"]
  })
}

test "a day with no reading says why" {
  play(() => {
    (admin, (hal, id)) = (signed_in("admin"), hired("hal", start: march(3)))
    expect headline_for(hal) == "See you on Wednesday, Mar 3"
    wait(48h)
    expect headline_for(hal) == "Nothing to read today"
    post_five()
    wait(72h)
    expect headline_for(hal) == "Enjoy your weekend"
    admin.send(Server.hires.set_finished(id, true))
    expect headline_for(hal) == "Your first weeks are over"
    expect new_user("ivy", :hire).0
      .open_tab("/")
      .has_text(css("main"), "once a coordinator has set your start date")
  })
}

fn headline_for(hire: scenarios.TestClient) -> Text {
  tab = hire.open_tab("/")
  shown = headline(tab)
  tab.close()
  shown
}

test "the calendar has each post on its day, with the day's total and what's late" {
  play(() => {
    post_five()
    _ = posted(signed_in("admin"), "Handbook", 31)
    (hal, _) = hired("hal", start: march(3))
    wait(48h)
    read_through(hal, hal.send(Server.reading.my_agenda())?.today.entries[0].id else "")
    wait(24h)

    tab = hal.open_tab("/plan")
    expect tab.texts(css(".day:not(.free) h3, .load, .title, .state")).join("|")
      == "Wed, Mar 3|10 of 30 min|Welcome|Read|"
        + "Today|18 of 30 min|Laptop|Due Wed, Mar 3|Lunch|"
        + "Fri, Mar 5|20 of 30 min|Payroll|Due Thu, Mar 4|"
        + "Mon, Mar 8|25 of 30 min|Values"
    expect tab.count(css(".day")) == 10
      and tab.texts(css(".day a")) == ["Welcome", "Laptop", "Lunch"]
    expect tab.has_text(css(".alert"), "Your daily limit leaves no day for “Handbook”.")
    tab.visit("/today")
    expect tab.is_visible("You've read 1 of 6 posts.")
  })
}

test "a link to a locked post says what to read first" {
  play(() => {
    admin = signed_in("admin")
    id = posted(admin, "Vault", needs: [posted(admin, "Keys")])
    tab = hired("hal").0.open_tab("/read/{id}")
    expect headline(tab) == "Read “Keys” first." and not tab.screen().contains("All about")
  })
}
