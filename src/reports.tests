// What a coordinator sees on their screens.
import test_tabs { BrowserTab, css }
import tzdata
import server/scenarios { kill, start, wait }
import ./hires
import ./lateness { Cause }
import ./main { play }
import ./posts
import ./reading
import ./scene_helpers {
  blame, column, dates, edit_post, edit_schedule, hired, id_of, posted, read_through, seen_by,
  set_up_company, signed_in, start_on_older_data,
}
import ./value_helpers { Place, march }

with scenarios, test_tabs

test "the table has each hire's figures, with those who need help first" {
  play(() => {
    set_up_company()
    tab = signed_in("admin").open_tab("/")
    expect tab.texts(css(".row-link")) == ["hal", "ivy", "jo", "kit"]
    expect column(tab, 3) == ["Mar 1, 2027", "Mar 1, 2027", "Mar 8, 2027", "Mar 1, 2027"]
    expect column(tab, 4) == ["30 min", "40 min", "45 min", "30 min"]
    expect column(tab, 5) == ["2 of 5", "1 of 5", "0 of 5", "0 of 0"]
    expect column(tab, 6) == ["–", "27 min", "–", "–"]
    expect column(tab, 7) == ["2 can't fit", "1 late", "On track", "Finished"]
    expect tab.texts(css(".stats dd")) == ["3", "1", "1", "1"]
  })
}

test "a coordinator adds a hire, and is told of each slip" {
  play(() => {
    tab = signed_in("admin").open_tab("/")
    expect tab.has_text(css("main"), "There are no hires yet.")
    tab.click("Add a hire")
    tab.type("Name", "Hal")
    tab.type("Email", "admin@example.com")
    tab.type(css("dialog [type=date]"), "2072-03-08")
    tab.type("Time zone", "new york")
    tab.click(css("[role=option]", text: "America/New_York"))
    tab.click("Add and invite")
    expect tab.is_visible("That name or email address already has an account.")
    tab.type("Email", "hal@example.com")
    tab.click("Add and invite")
    expect tab.is_visible("Choose a start date within a year of today.")
    tab.type(css("dialog [type=date]"), "2027-03-08")
    tab.click("Add and invite")
    expect column(tab, 3) == ["Mar 8, 2027"] and column(tab, 4) == ["30 min"]
  })
}

fn reasons(tab: BrowserTab) -> List<Text> { tab.texts(css(".trouble a, .why, .when > *")) }

test "a hire who has fallen behind is shown with the post that it makes late" {
  play(() => {
    set_up_company()
    tab = signed_in("admin").open_tab("/")
    tab.click("ivy")
    expect tab.texts(css(".stats dd")) == ["1 of 5", "27 min", "1", "Wed, Mar 3"]
    expect reasons(tab) == [
      "Laptop",
      "They've fallen behind. It would be on time if they had kept up.",
      "Due Mon, Mar 1",
      "Planned for Tue, Mar 2",
    ]
    expect tab.texts(css(".load")) == ["10 of 40 min", "27 of 40 min", "40 of 40 min"]
    expect tab.count(css(".day a")) == 0
  })
}

test "on a phone, the last day with reading stays on one line" {
  play(() => {
    (admin, (_, id)) = (signed_in("admin"), hired("hal", start: march(10)))
    _ = posted(admin, "Welcome")
    tab = admin.open_tab("/hires/{id}")
    tab.resize(each(320, 360, 390), 800)
    (date, count) = (css(".stats dd", text: "Wed, Mar 10"), css(".stats dd", text: "0 of 1"))
    expect tab.bounding_box(date).height <= tab.bounding_box(count).height
    expect not tab.overflows_horizontally(date) and not tab.overflows_horizontally(css(".stats"))
  })
}

test "posts that can't fit are reported until the limit is raised" {
  play(() => {
    set_up_company()
    tab = signed_in("admin").open_tab("/")
    tab.click("hal")
    expect reasons(tab) == [
      "Handbook",
      "It takes 35 min, and their daily limit is 30.",
      "Due Wed, Mar 3",
      "Can't fit",
      "Quiz",
      "It has to follow “Handbook”, which is longer than their daily limit.",
      "Due Thu, Mar 4",
      "Can't fit",
    ]

    tab.click("Change schedule")
    tab.type("Daily limit in minutes", "36")
    tab.click("Save and plan again")
    expect reasons(tab).is_empty() and tab.is_visible("From Monday, Mar 1 · 36 min a day · UTC")
    expect tab.texts(css(".load"))
      == ["25 of 30 min", "12 of 36 min", "35 of 36 min", "5 of 36 min"]
  })
}

test "a hire who is finished and then resumed isn't behind for the days between" {
  play(() => {
    set_up_company()
    tab = signed_in("admin").open_tab("/")
    tab.click("ivy")
    tab.click("Finish onboarding")
    tab.click("Finish it")
    expect tab.texts(css(".stats dd")) == ["1 of 1", "0 min", "0", "Mon, Mar 1"]
    wait(1s)
    tab.click("Resume onboarding")
    expect tab.texts(css(".stats dd")) == ["1 of 5", "0 min", "1", "Wed, Mar 3"]
  })
}

test "a coordinator takes the suggested limit with one click" {
  play(() => {
    set_up_company()
    tab = signed_in("admin").open_tab("/")
    tab.click("hal")
    expect tab.is_visible("At 35 min a day, every post would be on time.")
    _ = posted(signed_in("admin"), "Afterthought", 5, due: 1)
    wait(5s)
    expect tab.is_visible("At 35 min a day, every post would have a day, and 1 would be late.")
    tab.click("Raise the limit to 35 min")
    expect tab.texts(css(".trouble a")) == ["Afterthought"] and tab.count(css(".suggestion")) == 0
  })
}

test "each late post is listed once, with the hires that it's late for" {
  play(() => {
    empty = signed_in("admin").open_tab("/late")
    expect empty.is_visible("Every unread post fits, and is planned in time.")
    empty.close()

    set_up_company()
    _ = hired("lu", limit: 34, start: march(2))
    tab = signed_in("admin").open_tab("/late")
    expect tab.texts(css("article a"))
      == ["Handbook", "hal", "lu", "Quiz", "hal", "lu", "Laptop", "ivy"]
    expect tab.is_visible("Coordinator · 35 min · due on day 3")
    expect tab.texts(css(".why"))[1] == "It takes 35 min, and their daily limit is 34."
    expect tab.texts(css("nav .badge")) == ["3"]
  })
}

test "what can't fit is listed first, then what's late for most, and each total is its own" {
  play(() => {
    admin = signed_in("admin")
    for title in ["A", "B", "C"] { _ = posted(admin, title, 20, due: 1) }
    _ = posted(admin, "Long", 35, due: 9)
    _ = (hired("hal"), hired("ivy", limit: 40), hired("jo", limit: 60))

    tab = admin.open_tab("/")
    expect tab.texts(css(".stats dd")) == ["3", "0", "2", "1"]
    tab.visit("/late")
    expect tab.texts(css("article a")) == ["Long", "hal", "C", "hal", "ivy", "B", "hal"]
  })
}

test "a hire who has read everything is shown so, with what they read late" {
  play(() => {
    (admin, (hal, _)) = (signed_in("admin"), hired("hal"))
    ids = [posted(admin, "A", due: 1), posted(admin, "B", due: 2)]
    wait(24h)
    for id in ids { read_through(hal, id) }
    tab = admin.open_tab("/")
    expect column(tab, 7) == ["All read"]
    tab.click("hal")
    expect tab.texts(css(".state")) == ["Read late", "Read"]
  })
}

test "a hire isn't blamed for a post that's retimed or restored, or for a start that's moved" {
  play(() => {
    (admin, (_, id)) = (signed_in("admin"), hired("hal", start: march(2)))
    (reworded, retimed, restored) =
      (posted(admin, "A"), posted(admin, "B", due: 9), posted(admin, "C"))
    admin.send(Server.posts.withdraw(seen_by(admin, restored)))
    wait(48h)
    edit_post(admin, reworded, post => post.text = "Other words")
    edit_post(admin, retimed, post => post.timing.due_day = 1)
    admin.send(Server.posts.restore(seen_by(admin, restored)))
    expect admin.send(Server.reports.one(id)).troubles.map(it => copy it.cause)
      == [:fell_behind, :posted_late(march(3)), :posted_late(march(3))]

    edit_schedule(admin, id, it => it.start = march(1))
    expect admin.send(Server.reports.one(id)).troubles[0].cause == :scheduled_late(march(3))
  })
}

test "giving a missed post a later due day doesn't hide that the hire fell behind" {
  play(() => {
    (admin, (_, id)) = (signed_in("admin"), hired("hal"))
    missed = posted(admin, "Welcome", 20, due: 1)
    wait(72h)
    edit_post(admin, missed, post => post.timing.due_day = 2)
    report = admin.send(Server.reports.one(id))
    expect report.summary.minutes_behind == 20 and report.troubles[0].cause is :fell_behind
  })
}

test "nor does it make him less behind, though it changes his plan" {
  play(() => {
    (admin, (hal, id)) = (signed_in("admin"), hired("hal"))
    (handbook, _) = (posted(admin, "Handbook", 30, due: 1), posted(admin, "Parking", 5, due: 3))
    wait(24h)
    expect blame(id) == (30, [:fell_behind])
    edit_post(admin, handbook, post => post.timing.due_day = 4)
    expect blame(id) == (30, [])
    kill()
    start([])
    expect blame(id) == (30, []) and dates(hal) == "Parking 2, Handbook 3"
  })
}

test "nor does it put a hire behind who wasn't" {
  play(() => {
    (admin, (hal, id)) = (signed_in("admin"), hired("hal"))
    (a, _) = (posted(admin, "A", 30), posted(admin, "B", 30))
    wait(24h)
    read_through(hal, a)
    expect blame(id) == (0, [:crowded(0)]) and dates(hal) == "B 3"
    edit_post(admin, a, post => post.timing.due_day = 5)
    expect blame(id) == (0, [:crowded(0)])
  })
}

test "a later due day counts from the hire's own date when it's saved, even after work" {
  play(() => {
    admin = signed_in("admin")
    (in_london, in_new_york) = (hired("hal").1, hired("ivy", zone: "America/New_York").1)
    (handbook, _) = (posted(admin, "Handbook", 30, due: 1), posted(admin, "Parking", 5, due: 3))
    wait(16h)
    edit_post(admin, handbook, post => post.timing.due_day = 4)
    wait(8h)
    expect blame(in_london).0 == 30 and blame(in_new_york).0 == 5
  })
}

test "a due day that an older release moved is taken as it is now" {
  play(() => {
    start_on_older_data(:before_senders)
    expect blame(id_of(signed_in("admin"), "hal")) == (5, [])
  })
}

// None of these changes when a post could have been read, or leaves less time for it.
type MildEdit = reword | postpone | list_prerequisites_backward | repeat_prerequisites

test "nor does any edit that asks nothing new of the hire" (edits: [(u8, MildEdit); 4]) {
  play(() => {
    (admin, (_, id)) = (signed_in("admin"), hired("hal"))
    (first, second) = (posted(admin, "First"), posted(admin, "Second"))
    missed = [first, second, posted(admin, "Third", needs: [first, second])]
    wait(168h)  // to day 6, when even a post that's put off four times is late
    for (n, mild_edit) in edits {
      edit_post(admin, missed[Int(n) % 3], post => {
        match mild_edit {
          :reword => post.text = "Other words"
          :postpone => post.timing.due_day += 1
          :list_prerequisites_backward => post.timing.prerequisites.reverse()
          :repeat_prerequisites => post.timing.prerequisites += copy post.timing.prerequisites
        }
      })

      report = admin.send(Server.reports.one(id))
      expect report.troubles.map(it => copy it.cause) == [:fell_behind, :fell_behind, :fell_behind]
      expect report.summary.minutes_behind == 30
    }
  })
}

test "a hire isn't behind on a post that only an edit would have let them read" {
  play(() => {
    (admin, (_, id)) = (signed_in("admin"), hired("hal"))
    long = posted(admin, "Long", 31)
    locked = posted(admin, "Locked", needs: [long])
    wait(24h)
    edit_post(admin, locked, post => post.timing.prerequisites = [])
    edit_post(admin, long, post => post.timing.minutes = 10)
    expect admin.send(Server.reports.one(id)).summary.minutes_behind == 0
  })
}

test "a post that comes at 17:00 by the hire's clock is offered, but may be left" {
  play(() => {
    (admin, (hal, hal_id)) = (signed_in("admin"), hired("hal"))
    (_, in_new_york) = hired("ivy", zone: "America/New_York")
    is_after_work = each(true, false)
    wait(if is_after_work { 8h } else { 7h + 59m })
    id = posted(admin, "Safety", 20, due: 1)
    expect hal.send(Server.reading.my_agenda())?.today.entries[0].id == id

    wait(16h)
    expect blame(hal_id)
      == if is_after_work { (0, [:posted_late(march(1))]) } else { (20, [:fell_behind]) }
    expect blame(in_new_york) == (20, [:fell_behind])
  })
}

test "a hire who is added in the evening isn't behind next morning" {
  play(() => {
    _ = posted(signed_in("admin"), "Safety", 20, due: 1)
    wait(9h)
    (_, id) = hired("hal")
    wait(15h)
    expect blame(id) == (0, [:scheduled_late(march(1))])
    expect signed_in("admin").open_tab("/late").texts(css(".why"))
      == ["Their plan began, or began again, on Mon, Mar 1, after work on the day this was due."]
  })
}

test "a limit that's raised at 17:00 by the hire's clock gives room, which may be left" {
  play(() => {
    (zone, until_five) = each(("UTC", 8h), ("America/New_York", 13h))
    (admin, (hal, hal_id)) = (signed_in("admin"), hired("hal", zone: zone))
    (a, b) = (posted(admin, "A", 30), posted(admin, "B", 30))
    read_through(hal, a)
    is_after_work = each(true, false)
    wait(if is_after_work { until_five } else { until_five - 1m })
    edit_schedule(admin, hal_id, it => it.daily_limit = 60)
    expect hal.send(Server.reading.my_agenda())?.today.entries[1].id == b

    wait(16h)
    expect blame(hal_id) == if is_after_work { (0, [:crowded(0)]) } else { (30, [:fell_behind]) }
  })
}

type Arriving = written | restored | retimed | added | resumed | new_start | new_zone
type DayInWeek = Int where 8 <= it <= 12
type MinutesAfterWork = Int where -600 <= it < 420

test "however reading arrives, leaving it is falling behind just if it came before 17:00" (
  place: Place,
  day: DayInWeek,
  after_work: MinutesAfterWork,
) {
  set_time_limit(5m)
  (arriving, date) = (each(Arriving.all), march(day))
  play(() => {
    zone = tzdata.load(place.zone) else panic("there's no such zone")
    var hire_id = "", post_id = ""
    if arriving is not :added {
      hire_id = hired(
        "hal",
        start: if arriving is :new_start { march(22) } else { date },
        zone: if arriving is :new_zone { "Etc/GMT+12" } else { place.zone },
      ).1
    }

    early = signed_in("admin")
    if arriving is not :written {
      post_id = posted(early, "Safety", if arriving is :retimed { 99 } else { 20 })
    }

    if arriving is :restored { early.send(Server.posts.withdraw(seen_by(early, post_id))) }
    if arriving is :resumed { early.send(Server.hires.set_finished(hire_id, true)) }

    wait(zone.start_of_day(date) + 17h + 1m * after_work - Clock.now())
    admin = signed_in("admin")
    match arriving {
      :written => _ = posted(admin, "Safety", 20)
      :restored => admin.send(Server.posts.restore(seen_by(admin, post_id)))
      :retimed => edit_post(admin, post_id, post => post.timing.minutes = 20)
      :added => hire_id = hired("hal", start: date, zone: place.zone).1
      :resumed => admin.send(Server.hires.set_finished(hire_id, false))
      :new_start => edit_schedule(admin, hire_id, it => it.start = date)
      :new_zone => edit_schedule(admin, hire_id, it => it.zone = place.zone)
    }

    expect admin.send(Server.reports.one(hire_id)).agenda.today.entries.size == 1
    wait(24h)
    too_late: Cause = match arriving {
      :written | :restored | :retimed => :posted_late(date)
      else => :scheduled_late(date)
    }

    expect blame(hire_id) == if after_work < 0 { (20, [:fell_behind]) } else { (0, [too_late]) }
  })
}
