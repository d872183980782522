import test_tabs { css }
import server/scenarios { wait }
import ./main { play }
import ./scene_helpers { hired, new_user, posted, read_through, seen_by, set_up_company, signed_in }

with scenarios, test_tabs

test "an author sees how each post fares with the hires who aren't finished" {
  play(() => {
    set_up_company()
    tab = new_user("ann", :author).0.open_tab("/")
    tab.click("Laptop")
    expect tab.texts(css(".reach p")) == ["Read by 1 hire", "On time for 1 hire", "Late for 1 hire"]
    tab.click("Posts")
    tab.click("Handbook")
    expect tab.texts(css(".reach p")) == ["On time for 2 hires", "Can't fit for 1 hire"]
  })
}

test "an author is told before posting whose post theirs would make late" {
  play(() => {
    set_up_company()
    tab = new_user("ann", :author).0.open_tab("/posts/new")
    tab.type("Reading time in minutes", "20")
    tab.type("Due on working day", "1")
    wait(1s)

    // Payroll no longer fits on Ivy's Tuesday, and then leaves no room for Handbook on Wednesday.
    expect tab.texts(css(".reach p")) == [
      "On time for 1 hire",
      "Late for 2 hires",
      "“Payroll” and “Handbook” would no longer be on time for someone.",
    ]
    tab.type("Due on working day", "5")
    wait(1s)
    expect tab.texts(css(".reach p")) == ["On time for 3 hires"]
  })
}

test "a new post is forecast behind the older ones that are due on the same day" {
  play(() => {
    (admin, _) = (signed_in("admin"), hired("hal"))
    id = posted(admin, "Welcome", 20)
    timing = Timing { minutes: 25, due_day: 1, prerequisites: [] }
    expect admin.send(Server.reach.forecast(none, timing, :everyone))
      == Forecast { reach: Reach { late: 1 }, pushed_late: [] }
    expect admin.send(Server.reach.forecast(id, timing, :everyone))?.reach == Reach { on_time: 1 }
    expect admin.send(
      Server.reach.forecast(id, Timing { ..timing, prerequisites: [id] }, :everyone)
    ) is none
  })
}

test "a withdrawn post counts just those who had read it, and has no forecast" {
  play(() => {
    (admin, (hal, _), _) = (signed_in("admin"), hired("hal"), hired("ivy"))
    id = posted(admin, "Welcome", 10, due: 1)
    read_through(hal, id)
    editor = admin.open_tab("/posts/{id}/edit")
    wait(1s)
    expect editor.texts(css(".reach p")) == ["Read by 1 hire", "On time for 1 hire"]
    editor.close()
    admin.send(Server.posts.withdraw(seen_by(admin, id)))

    tab = admin.open_tab("/posts/{id}")
    expect tab.is_visible("This post has been withdrawn, so it's in nobody's plan.")
    expect tab.texts(css(".reach p")) == ["Read by 1 hire"]
    tab.click("Edit")
    wait(1s)
    expect tab.value("Title") == "Welcome" and tab.count(css(".reach")) == 0
  })
}
