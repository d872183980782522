// What a coordinator sees on their screens.
import test_tabs { BrowserTab, css }
import server/scenarios { wait }
import ./main { play }
import ./scene_helpers { column, hired, posted, read_through, set_up_company, signed_in }
import ./value_helpers { march }

with scenarios, test_tabs

test "the table has each hire's figures, with those who need help first" {
  play(() => {
    set_up_company()
    tab = signed_in("admin").open_tab("/")
    expect tab.texts(css(".row-link")) == ["hal", "ivy", "jo", "kit"]
    expect column(tab, 3) == ["Mar 1, 2027", "Mar 1, 2027", "Mar 8, 2027", "Mar 1, 2027"]
    expect column(tab, 4) == ["30 min", "40 min", "45 min", "30 min"]
    expect column(tab, 5) == ["2 of 5", "1 of 5", "0 of 5", "0 of 0"]
    expect column(tab, 6) == ["–", "27 min", "–", "–"]
    expect column(tab, 7) == ["2 can't fit", "1 late", "On track", "Finished"]
    expect tab.texts(css(".stats dd")) == ["3", "1", "1", "1"]
  })
}

test "a coordinator adds a hire, and is told of each slip" {
  play(() => {
    tab = signed_in("admin").open_tab("/")
    expect tab.has_text(css("main"), "There are no hires yet.")
    tab.click("Add a hire")
    tab.type("Name", "Hal")
    tab.type("Email", "admin@example.com")
    tab.type(css("dialog [type=date]"), "2072-03-08")
    tab.type("Time zone", "new york")
    tab.click(css("[role=option]", text: "America/New_York"))
    tab.click("Add and invite")
    expect tab.is_visible("That name or email address already has an account.")
    tab.type("Email", "hal@example.com")
    tab.click("Add and invite")
    expect tab.is_visible("Choose a start date within a year of today.")
    tab.type(css("dialog [type=date]"), "2027-03-08")
    tab.click("Add and invite")
    expect column(tab, 3) == ["Mar 8, 2027"] and column(tab, 4) == ["30 min"]
  })
}

fn reasons(tab: BrowserTab) -> List<Text> { tab.texts(css(".trouble a, .why, .when > *")) }

test "a hire who has fallen behind is shown with the post that it makes late" {
  play(() => {
    set_up_company()
    tab = signed_in("admin").open_tab("/")
    tab.click("ivy")
    expect tab.texts(css(".stats dd")) == ["1 of 5", "27 min", "1", "Wed, Mar 3"]
    expect reasons(tab) == [
      "Laptop",
      "They've fallen behind. It would be on time if they had kept up.",
      "Due Mon, Mar 1",
      "Planned for Tue, Mar 2",
    ]
    expect tab.texts(css(".load")) == ["10 of 40 min", "27 of 40 min", "40 of 40 min"]
    expect tab.count(css(".day a")) == 0
  })
}

test "on a phone, the last day with reading stays on one line" {
  play(() => {
    (admin, (_, id)) = (signed_in("admin"), hired("hal", start: march(10)))
    _ = posted(admin, "Welcome")
    tab = admin.open_tab("/hires/{id}")
    tab.resize(each(320, 360, 390), 800)
    (date, count) = (css(".stats dd", text: "Wed, Mar 10"), css(".stats dd", text: "0 of 1"))
    expect tab.bounding_box(date).height <= tab.bounding_box(count).height
    expect not tab.overflows_horizontally(date) and not tab.overflows_horizontally(css(".stats"))
  })
}

test "posts that can't fit are reported until the limit is raised" {
  play(() => {
    set_up_company()
    tab = signed_in("admin").open_tab("/")
    tab.click("hal")
    expect reasons(tab) == [
      "Handbook",
      "It takes 35 min, and their daily limit is 30.",
      "Due Wed, Mar 3",
      "Can't fit",
      "Quiz",
      "It has to follow “Handbook”, which is longer than their daily limit.",
      "Due Thu, Mar 4",
      "Can't fit",
    ]

    tab.click("Change schedule")
    tab.type("Daily limit in minutes", "36")
    tab.click("Save and plan again")
    expect reasons(tab).is_empty() and tab.is_visible("From Monday, Mar 1 · 36 min a day · UTC")
    expect tab.texts(css(".load"))
      == ["25 of 30 min", "12 of 36 min", "35 of 36 min", "5 of 36 min"]
  })
}

test "a hire who is finished and then resumed isn't behind for the days between" {
  play(() => {
    set_up_company()
    tab = signed_in("admin").open_tab("/")
    tab.click("ivy")
    tab.click("Finish onboarding")
    tab.click("Finish it")
    expect tab.texts(css(".stats dd")) == ["1 of 1", "0 min", "0", "Mon, Mar 1"]
    wait(1s)
    tab.click("Resume onboarding")
    expect tab.texts(css(".stats dd")) == ["1 of 5", "0 min", "1", "Wed, Mar 3"]
  })
}

test "a coordinator takes the suggested limit with one click" {
  play(() => {
    set_up_company()
    tab = signed_in("admin").open_tab("/")
    tab.click("hal")
    expect tab.is_visible("At 35 min a day, every post would be on time.")
    _ = posted(signed_in("admin"), "Afterthought", 5, due: 1)
    wait(5s)
    expect tab.is_visible("At 35 min a day, every post would have a day, and 1 would be late.")
    tab.click("Raise the limit to 35 min")
    expect tab.texts(css(".trouble a")) == ["Afterthought"] and tab.count(css(".suggestion")) == 0
  })
}

test "each late post is listed once, with the hires that it's late for" {
  play(() => {
    empty = signed_in("admin").open_tab("/late")
    expect empty.is_visible("Every unread post fits, and is planned in time.")
    empty.close()

    set_up_company()
    _ = hired("lu", limit: 34, start: march(2))
    tab = signed_in("admin").open_tab("/late")
    expect tab.texts(css("article a"))
      == ["Handbook", "hal", "lu", "Quiz", "hal", "lu", "Laptop", "ivy"]
    expect tab.is_visible("Coordinator · 35 min · due on day 3")
    expect tab.texts(css(".why"))[1] == "It takes 35 min, and their daily limit is 34."
    expect tab.texts(css("nav .badge")) == ["3"]
  })
}

test "what can't fit is listed first, then what's late for most, and each total is its own" {
  play(() => {
    admin = signed_in("admin")
    for title in ["A", "B", "C"] { _ = posted(admin, title, 20, due: 1) }
    _ = posted(admin, "Long", 35, due: 9)
    _ = (hired("hal"), hired("ivy", limit: 40), hired("jo", limit: 60))

    tab = admin.open_tab("/")
    expect tab.texts(css(".stats dd")) == ["3", "0", "2", "1"]
    tab.visit("/late")
    expect tab.texts(css("article a")) == ["Long", "hal", "C", "hal", "ivy", "B", "hal"]
  })
}

test "a hire who has read everything is shown so, with what they read late" {
  play(() => {
    (admin, (hal, _)) = (signed_in("admin"), hired("hal"))
    ids = [posted(admin, "A", due: 1), posted(admin, "B", due: 2)]
    wait(24h)
    for id in ids { read_through(hal, id) }
    tab = admin.open_tab("/")
    expect column(tab, 7) == ["All read"]
    tab.click("hal")
    expect tab.texts(css(".state")) == ["Read late", "Read"]
  })
}
