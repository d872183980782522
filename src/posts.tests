import test_tabs { css }
import server/scenarios { kill, start, wait }
import ./main { play }
import ./scene_helpers { details_of, edit_post, new_user, posted, seen_by, signed_in }

test "only authors and coordinators can list the posts" with scenarios {
  play(() => {
    expect new_user("ann", :author).0.send(Server.posts.list()).is_empty()
    expect new_user("hal", :hire).0.send(Server.posts.list()) fails e
      and e.message == "Only authors and coordinators can work on posts."
  })
}

test "a hire can't write a post, or open one as an author would" with scenarios {
  play(() => {
    (id, (hal, _)) = (posted(signed_in("admin"), "Welcome"), new_user("hal", :hire))
    expect posted(hal, "Mine") fails e and e.kind is :forbidden
    expect hal.send(Server.posts.one(id)) fails e and e.kind is :forbidden
  })
}

test "a post is added once, even if it's sent again after the server is killed" with scenarios {
  play(() => {
    (ann, _) = new_user("ann", :author)
    same_call = ann.with_header("idempotency-key", "k1")
    id = posted(same_call, "Welcome")
    kill()
    start([])
    expect posted(same_call, "Welcome") == id
    expect ann.send(Server.posts.list()).size == 1
  })
}

test "another author can read a post but not change it, and a coordinator can" with scenarios {
  play(() => {
    ((ann, _), (bo, _)) = (new_user("ann", :author), new_user("bo", :author))
    id = posted(ann, "Welcome")
    expect not bo.send(Server.posts.one(id)).may_change
    expect edit_post(bo, id, post => post.title = "Mine") fails e and e.kind is :forbidden
    expect bo.send(Server.posts.withdraw(seen_by(bo, id))) fails e and e.kind is :forbidden
    expect bo.send(Server.posts.restore(seen_by(bo, id))) fails e and e.kind is :forbidden

    edit_post(signed_in("admin"), id, post => post.text = "Hello")
    shown = ann.send(Server.posts.one(id))
    expect shown.version.details.text == "Hello" and shown.author == "ann" and shown.may_change
  })
}

test "prerequisites can't go round in a circle, or name a post that isn't there" with scenarios {
  play(() => {
    ann = signed_in("admin")
    first = posted(ann, "First")
    third = posted(ann, "Third", needs: [posted(ann, "Second", needs: [first])])
    expect edit_post(ann, first, post => post.timing.prerequisites = [third]) fails e
      and e.message == "“Third” already waits for this post, so neither would ever open."
    expect edit_post(ann, first, post => post.timing.prerequisites = [first]) fails e
      and e.message == "A post can't be its own prerequisite."
    expect posted(ann, "Fourth", needs: ["nothing"]) fails e
      and e.message == "One of those prerequisites doesn't exist."
  })
}

test "a department is trimmed, and a prerequisite is listed once" with scenarios {
  play(() => {
    ann = signed_in("admin")
    first = posted(ann, "First")
    second = posted(ann, "Second", needs: [first, first])
    edit_post(ann, second, post => post.department = " IT ")
    saved = copy seen_by(ann, second).value.details
    expect saved.department == "IT" and saved.timing.prerequisites == [first]
  })
}

test "a post isn't withdrawn while another needs it, or restored before its prerequisite"
    with scenarios {
  play(() => {
    ann = signed_in("admin")
    first = posted(ann, "First")
    second = posted(ann, "Second", needs: [first])
    expect ann.send(Server.posts.withdraw(seen_by(ann, first))) fails e
      and e.message == "“Second” needs this post to be read first, so it can't be withdrawn."

    for id in [second, first] { ann.send(Server.posts.withdraw(seen_by(ann, id))) }
    expect ann.send(Server.posts.restore(seen_by(ann, second))) fails e
      and e.message == "“First” has been withdrawn, so it can't be a prerequisite."
    for id in [first, second] { ann.send(Server.posts.restore(seen_by(ann, id))) }
    expect not seen_by(ann, second).value.is_withdrawn
  })
}

test "a screen that's out of date can't overwrite a post or withdraw it" with scenarios {
  play(() => {
    ann = signed_in("admin")
    id = posted(ann, "Welcome")
    stale = seen_by(ann, id)
    edit_post(ann, id, post => post.title = "Hello")

    change = Edit.of(stale.value.details, details_of("Hi", 10, 1))
    expect ann.send(Server.posts.update(id, change)) fails e and e.code == "changed_elsewhere"
    expect ann.send(Server.posts.withdraw(stale)) fails e and e.code == "changed_elsewhere"
  })
}

// ## Through the page

test "the table is in order of due day, and its total leaves out what's withdrawn"
    with scenarios, test_tabs {
  play(() => {
    (ann, _) = new_user("ann", :author)
    welcome = posted(ann, "Welcome", minutes: 5, due: 2)
    _ = posted(ann, "Payroll", minutes: 15, due: 10, needs: [welcome])
    _ = posted(ann, "Parking", minutes: 7, due: 1)

    tab = ann.open_tab("/")
    tab.click("Parking")
    expect tab.is_visible("ann · 7 min · due on day 1") and tab.is_visible("All about Parking.")
    tab.click("Withdraw")
    tab.click("Withdraw it")
    tab.click("Posts")
    expect tab.texts(css(".row-link")) == ["Parking", "Welcome", "Payroll"]
    expect tab.is_visible("After Welcome") and tab.count(css(".badge", text: "Withdrawn")) == 1
    expect tab.is_visible("2 posts for every hire, 20 min of reading in all")

    tab.click("Parking")
    tab.click("Restore")
    tab.click("Posts")
    expect tab.is_visible("3 posts for every hire, 27 min of reading in all")
  })
}

test "a post links to its neighbors, and offers another author no buttons"
    with scenarios, test_tabs {
  play(() => {
    admin = signed_in("admin")
    second = posted(admin, "Second", needs: [posted(admin, "First")])
    _ = posted(admin, "Third", needs: [second])
    tab = new_user("bo", :author).0.open_tab("/posts/{second}")
    expect tab.texts(css("[aria-label='Read first'] a")) == ["First"]
    expect tab.texts(css("[aria-label='Unlocks'] a")) == ["Third"]
    expect not tab.is_visible("Withdraw") and not tab.is_visible("Edit")
    tab.visit("/posts/{second}/edit")
    expect tab.is_visible("Only its author or a coordinator can change this post.")
  })
}

test "an author writes a post with a prerequisite, mends a mistake, and edits it"
    with scenarios, test_tabs {
  play(() => {
    (ann, _) = new_user("ann", :author)
    _ = posted(ann, "Welcome")
    tab = ann.open_tab("/")
    tab.click("Write a post")
    tab.type("Title", "Laptops")
    tab.type("Department", "IT")
    tab.type("Text", "# Setting up\n- See https://it.example/start.")
    tab.type("Reading time in minutes", "0")
    tab.type("Due on working day", "3")
    tab.type("Must be read first", "wel")
    tab.click(css("[role=option]", text: "Welcome"))
    tab.click("Post it")
    expect tab.is_visible("Enter from 1 to 480 minutes.")
    tab.type("Reading time in minutes", "12")
    tab.click("Post it")
    expect tab.is_visible("ann · 12 min · due on day 3") and tab.is_visible("IT")
    expect tab.texts(css("[aria-label='Read first'] a")) == ["Welcome"]
    expect tab.attribute(css(".prose li a"), "href") == "https://it.example/start"

    tab.click("Edit")
    tab.type("Due on working day", "4")
    tab.click(css(".chip-remove"))
    tab.click("Save")
    expect tab.is_visible("ann · 12 min · due on day 4")
      and tab.is_visible("It has no prerequisites.")
  })
}

test "Enter in the search for a prerequisite picks a match, and never posts"
    with scenarios, test_tabs {
  play(() => {
    admin = signed_in("admin")
    _ = posted(admin, "Welcome")
    tab = admin.open_tab("/posts/new")
    for field in ["Title", "Department", "Text", "Reading time in minutes", "Due on working day"] {
      tab.type(field, "3")
    }

    tab.type("Must be read first", "wlecome")
    tab.press("enter")
    wait(1s)
    expect admin.send(Server.posts.list()).size == 1

    tab.type("Must be read first", "wel")
    tab.press("enter")
    tab.click("Post it")
    expect tab.texts(css("[aria-label='Read first'] a")) == ["Welcome"]
  })
}

test "a half-written post survives a reload" with scenarios, test_tabs {
  play(() => {
    tab = signed_in("admin").open_tab("/posts/new")
    tab.type("Text", "Dear all")
    wait(2s)
    tab.reload()
    expect tab.value("Text") == "Dear all"
  })
}
