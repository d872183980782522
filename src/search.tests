// What a hire finds by searching their plan.
import test_tabs { BrowserTab, css }
import server/scenarios { TestClient, becomes_true, wait }
import ./hires
import ./main { play }
import ./posts { Details }
import ./rows { Title }
import ./scene_helpers {
  created, details_of, edit_post, edit_schedule, hired, new_user, posted, put_in_teams,
  read_through, seen_by, signed_in,
}
import ./value_helpers { march, marked }

with scenarios, test_tabs

// Each result's title, its day of March, and any passage.
fn search(hire: TestClient, typed: Str) -> List<Text> {
  hire.send(Server.search.my_posts(typed)).map(found => {
    day = found.date.map(date => "{date.day}") else "unfit"
    "{found.entry.title} {day}{marked(found.passage).map(it => ": {it}") else ""}"
  })
}

test "results are in the calendar's order, with those that can't fit last" {
  play(() => {
    (admin, (hal, _)) = (signed_in("admin"), hired("hal"))
    _ = (posted(admin, "Handbook", 45), posted(admin, "Payroll", 25, due: 2))
    _ = (posted(admin, "Lunch", 5, due: 9), posted(admin, "Welcome", 20))
    expect search(hal, "people") == ["Welcome 1", "Lunch 1", "Payroll 2", "Handbook unfit"]

    // A post that can't be opened yet gives a passage too. One that matches twice comes once.
    expect search(hal, "pay") == ["Payroll 2: All about [Pay]roll."]
    expect search(hal, "book") == ["Handbook unfit: All about Hand[book]."]
    expect search(hal, "lunch people").is_empty()

    wait(48h)
    expect search(hal, "people") == ["Welcome 3", "Lunch 3", "Payroll 4", "Handbook unfit"]
  })
}

test "a locked post is found by its title and department, and by its text once it's unlocked" {
  play(() => {
    (admin, (hal, _)) = (signed_in("admin"), hired("hal"))
    keys = posted(admin, "Keys")
    vault = posted(admin, "Vault", needs: [keys])
    expect search(hal, "vault") == ["Vault 1"] and search(hal, "people") == ["Keys 1", "Vault 1"]
    expect search(hal, "about v").is_empty()

    read_through(hal, keys)
    expect search(hal, "about v") == ["Vault 1: All [about V]ault."]

    // A new prerequisite doesn't lock it once it's read.
    read_through(hal, vault)
    alarm = posted(admin, "Alarm")
    edit_post(admin, vault, post => post.timing.prerequisites = [alarm])
    expect search(hal, "about v") == ["Vault 1: All [about V]ault."]
  })
}

test "an unread post is found by its text only once the start date begins where the hire is" {
  play(() => {
    (ivy, _) = hired("ivy", start: march(15), zone: "Pacific/Auckland")
    _ = signed_in("admin").send(Server.posts.add(Details {
      ..details_of("Office", 5, 1),
      department: "Facilities",
      text: "The door code is 4711.",
    }))

    wait(march(14).start_of_day() + 10h + 59m - Clock.now())
    tab = ivy.open_tab("/plan")
    tab.type(search_box, "door")
    expect tab.is_visible("Nothing found")
    for typed in ["office", "facil"] { expect search(ivy, typed) == ["Office 15"] }

    wait(2m)
    expect in_results(tab, ".title, .passage") == ["Office", "The door code is 4711."]
  })
}

test "a post that was read is still found by its text if the start date is put off" {
  play(() => {
    (admin, (hal, id)) = (signed_in("admin"), hired("hal"))
    (welcome, office) = (posted(admin, "Welcome", 10), posted(admin, "Office", 5))
    edit_post(admin, welcome, post => post.text = "Lunch is at noon.")
    edit_post(admin, office, post => post.text = "The door locks at noon.")
    read_through(hal, welcome)
    edit_schedule(admin, id, it => it.start = march(15))
    expect search(hal, "noon") == ["Welcome 1: Lunch is at [noon]."]
  })
}

test "a withdrawn post is found only if it was read, and never by its text" {
  play(() => {
    (admin, (hal, _)) = (signed_in("admin"), hired("hal"))
    ids = [posted(admin, "Old map"), posted(admin, "Old menu")]
    read_through(hal, ids[0])
    for id in ids { admin.send(Server.posts.withdraw(seen_by(admin, id))) }
    expect search(hal, "old") == ["Old map 1"] and search(hal, "about").is_empty()
  })
}

test "a search finds only what's on the hire's own plan" {
  play(() => {
    (admin, sales) = (signed_in("admin"), created("Sales"))
    (hal, id) = hired("hal", team_ids: [sales])
    read_through(hal, posted(admin, "Prices", audience: :teams([sales])))
    _ = (posted(admin, "Leads", audience: :teams([sales])), posted(admin, "Lunch"))
    put_in_teams(admin, id, [])
    expect search(hal, "all") == ["Prices 1: [All] about Prices.", "Lunch 1: [All] about Lunch."]
    expect search(hal, "leads").is_empty() and search(hired("ivy").0, "prices").is_empty()
    expect search(admin, "all").is_empty() and search(new_user("kit", :hire).0, "all").is_empty()

    admin.send(Server.hires.set_finished(id, true))
    expect search(hal, "all") == ["Prices 1: [All] about Prices."]
  })
}

test "a post is found by its title, however odd that is" {
  title = each(
    "🌱".repeat(100),
    " {"İ".repeat(98)} ",
    "Two  spaces",
    "Two\nlines",
    "\u{feff}Straße\u{200b}",
    "(.*) 100% \\ \"&?#+\"",
  )

  play(() => {
    (admin, (hal, _)) = (signed_in("admin"), hired("hal"))
    details = details_of(Title.of(title) else panic("it's a title"), 10, 1)
    _ = admin.send(Server.posts.add(Details { ..details, text: "Hello" }))
    expect search(hal, title) == ["{title} 1"]
  })
}

// ## On My plan

data Morning { hal: TestClient, hal_id: Text, welcome: Text, laptop: Text, tab: BrowserTab }

// Hal has read Welcome. Laptop is on Monday's list, Expenses is on Tuesday's, and Handbook can't
// fit.
fn first_morning() -> Morning {
  (admin, (hal, hal_id)) = (signed_in("admin"), hired("hal"))
  posts: [Details] = [
    Details {
      ..details_of("Welcome", 10, 1),
      text: "Lunch is at noon.\nThe guest Wi-Fi is called Orchard (5 GHz).",
    },
    Details {
      ..details_of("Laptop", 20, 2),
      department: "IT",
      text: "Join the wi-fi, and then add the Wi-Fi printer.",
    },
    Details { ..details_of("Expenses", 10, 3), department: "Finance", text: "Keep your receipts." },
    Details { ..details_of("Handbook", 45, 5), text: "Ask us anything." },
  ]

  ids = posts.map(details => admin.send(Server.posts.add(details)))
  read_through(hal, ids[0])
  Morning { tab: hal.open_tab("/plan"), hal, hal_id, welcome: ids[0], laptop: ids[1] }
}

const search_box = "Search my posts"

fn in_results(tab: BrowserTab, part: Str) -> List<Text> {
  tab.texts(css("[aria-label=Results] :is({part})"))
}

fn shown(tab: BrowserTab) -> Text { in_results(tab, ".title, .badge, small").join("|") }

fn has_calendar(tab: BrowserTab) -> Bool { tab.count(css(".day")) > 0 }

test "results take the calendar's place, each with its date, link and passage" {
  play(() => {
    tab = first_morning().tab
    tab.type(search_box, " WI-FI ")
    expect shown(tab) == "Welcome|People|Read on Mon, Mar 1|Laptop|IT|Planned for Mon, Mar 1"
    expect in_results(tab, "a") == ["Welcome", "Laptop"] and tab.is_visible("2 posts found")
    expect in_results(tab, ".passage") == [
      "The guest Wi-Fi is called Orchard (5 GHz).",
      "Join the wi-fi, and then add the Wi-Fi printer.",
    ]

    expect in_results(tab, "mark") == ["Wi-Fi", "wi-fi"]
    expect not has_calendar(tab) and not tab.screen().contains("Handbook")

    opened = each("Welcome", "Laptop")
    tab.click(opened)
    expect tab.texts(css("h1")) == [opened]
    tab.back()
    expect tab.value(search_box) == " WI-FI " and in_results(tab, "a") == ["Welcome", "Laptop"]

    tab.click("Today")
    tab.click("My plan")
    expect has_calendar(tab)
  })
}

test "a match in a title or a department has no passage" {
  play(() => {
    tab = first_morning().tab
    tab.type(search_box, "expens")
    expect shown(tab) == "Expenses|Finance|Planned for Tue, Mar 2"
    expect in_results(tab, "a, .passage").is_empty()

    tab.type(search_box, "people")
    expect shown(tab)
      == "Welcome|People|Read on Mon, Mar 1|Handbook|People|Can't fit in your daily limit"
    expect in_results(tab, "a, .passage") == ["Welcome"]
  })
}

test "a phrase is taken as it's typed, a long one is refused, and a blank one is no search" {
  play(() => {
    tab = first_morning().tab
    tab.type(search_box, "(5 g")
    expect in_results(tab, ".title") == ["Welcome"] and not tab.is_visible("Nothing found")
    for typed in ["w.-fi", "noon. The", "a".repeat(100)] {
      tab.type(search_box, typed)
      expect tab.is_visible("Nothing found") and shown(tab) == ""
    }

    tab.type(search_box, "a".repeat(101))
    expect tab.is_visible("Search for up to 100 characters.")
      and not tab.is_visible("Nothing found")
    tab.type(search_box, "orchard")
    expect in_results(tab, ".title") == ["Welcome"] and tab.count(css("main .alert")) == 0

    tab.type(search_box, "   ")
    expect has_calendar(tab) and shown(tab) == "" and tab.has_text(css(".alert"), "“Handbook”")
  })
}

test "a long line is cut, shows its tags as they were typed, and fits on a phone" {
  play(() => {
    Morning { tab, welcome, .. } = first_morning()
    line = "{"a".repeat(50)}<b>Café</b>{"z".repeat(50)}"
    edit_post(signed_in("admin"), welcome, post => post.text = line)
    tab.resize(320, 700)
    tab.type(search_box, "CAFÉ")
    expect in_results(tab, ".passage") == ["…{"a".repeat(37)}<b>Café</b>{"z".repeat(36)}…"]
    expect in_results(tab, "mark") == ["Café"] and in_results(tab, "b").is_empty()
    expect not tab.overflows_horizontally(css("html"))
    expect not tab.overflows_horizontally(css("[aria-label=Results]"))
  })
}

test "the calendar doesn't collapse a title's white space, which a search has to match" {
  play(() => {
    (admin, (hal, _)) = (signed_in("admin"), hired("hal"))
    _ = (posted(admin, "Our map"), posted(admin, "Our\nmap"))
    tab = hal.open_tab("/plan")
    titles = tab.bounding_boxes(css(".day .title"))
    expect titles[1].height > 1.5 * titles[0].height
  })
}

test "a whole post that's pasted in the box is refused like any long phrase" {
  play(() => {
    tab = first_morning().tab
    tab.paste(search_box, "🌱".repeat(50_000))
    expect tab.is_visible("Search for up to 100 characters.")
    tab.reload()
    expect tab.is_visible(search_box)
  })
}

test "finding a post doesn't begin it" {
  play(() => {
    Morning { tab, hal, .. } = first_morning()
    agenda = hal.send(Server.reading.my_agenda())
    tab.type(search_box, "printer")
    expect in_results(tab, "a") == ["Laptop"]
    tab.hover("Laptop")
    wait(10s)
    tab.type(search_box, "")
    expect hal.send(Server.reading.my_agenda()) == agenda

    _ = posted(signed_in("admin"), "Safety", 20)
    expect search(hal, "safety")[0].starts_with("Safety 1:")
      and search(hal, "laptop") == ["Laptop 2"]
  })
}

test "a finished hire can search, and the results follow an edit" {
  play(() => {
    Morning { tab, hal, hal_id, welcome, laptop } = first_morning()
    admin = signed_in("admin")
    read_through(hal, laptop)
    admin.send(Server.hires.set_finished(hal_id, true))
    tab.type(search_box, "wi-fi")
    expect shown(tab) == "Welcome|People|Read on Mon, Mar 1|Laptop|IT|Read on Mon, Mar 1"

    edit_post(admin, welcome, post => post.text = "Lunch is at noon.")
    expect becomes_true(5s, () => in_results(tab, ".title") == ["Laptop"])
  })
}

test "results that are left open turn over at midnight" {
  play(() => {
    Morning { tab, hal, .. } = first_morning()
    tab.close()
    wait(14h + 58m)
    late_tab = hal.open_tab("/plan")
    late_tab.type(search_box, "expens")
    expect in_results(late_tab, ".title") == ["Expenses"] and in_results(late_tab, "a").is_empty()
    expect becomes_true(3m, () => in_results(late_tab, "a") == ["Expenses"])
  })
}

test "a result isn't a link if it's locked or withdrawn, and only a hire's plan has the box" {
  play(() => {
    Morning { tab, hal_id, welcome, laptop, .. } = first_morning()
    admin = signed_in("admin")
    admin.send(Server.posts.withdraw(seen_by(admin, welcome)))
    edit_post(admin, laptop, post => post.timing.minutes = 10)
    _ = posted(admin, "Portal", needs: [laptop])
    tab.type(search_box, "o")
    expect in_results(tab, ".title") == ["Welcome", "Laptop", "Portal", "Expenses", "Handbook"]
    expect in_results(tab, "a") == ["Laptop"]

    coordinators_tab = admin.open_tab("/hires/{hal_id}")
    expect has_calendar(coordinators_tab) and not coordinators_tab.is_visible(search_box)
  })
}

test "a search that can't reach the server says so, and catches up" {
  play(() => {
    tab = first_morning().tab
    tab.type(search_box, "orchard")
    tab.set_network(:offline)
    tab.type(search_box, "printer")
    expect becomes_true(40s, () => tab.count(css("main .alert")) == 1 and shown(tab) == "")
    tab.set_network(:ok)
    expect becomes_true(10s, () => in_results(tab, ".title") == ["Laptop"])
  })
}

// test/large.py times this on the built server.
test "a phrase at the very end of 200 of the longest posts finds just the last" {
  set_time_limit(3m)
  play(() => {
    (admin, (hal, _)) = (signed_in("admin"), hired("hal", limit: 480))
    for number in 1..=200 {
      ending = if number == 200 { "needle" } else { "noodle" }
      text = "{"a".repeat(49_994)}{ending}"
      read_through(hal, admin.send(Server.posts.add(Details {
        ..details_of("Post {number}", 1, 1),
        text,
      })))
    }

    tab = hal.open_tab("/plan")
    tab.paste(search_box, "needle")
    expect in_results(tab, ".title, .passage") == ["Post 200", "…{"a".repeat(40)}needle"]
  })
}
