// What a hire finds by searching their plan.
import server/scenarios { TestClient, wait }
import ./account { signed_in }
import ./hires { hired, put_in_teams }
import ./main { play }
import ./people { invited }
import ./phrases { marked }
import ./posts { Details, details_of, edit_post, posted, seen_by }
import ./reading { read_through }
import ./rows { Title }
import ./teams { created }

with scenarios

// Each result's title, its day of March, and any passage.
fn search(hire: TestClient, typed: Str) -> List<Text> {
  hire.send(Server.search.my_posts(typed)).map(found => {
    day = found.date.map(date => "{date.day}") else "unfit"
    "{found.entry.title} {day}{marked(found.passage).map(it => ": {it}") else ""}"
  })
}

test "results are in the calendar's order, with those that can't fit last" {
  play(() => {
    (admin, (hal, _)) = (signed_in("admin"), hired("hal"))
    _ = (posted(admin, "Handbook", 45), posted(admin, "Payroll", 25, due: 2))
    _ = (posted(admin, "Lunch", 5, due: 9), posted(admin, "Welcome", 20))
    expect search(hal, "people") == ["Welcome 1", "Lunch 1", "Payroll 2", "Handbook unfit"]

    // A post that can't be opened yet gives a passage too. One that matches twice comes once.
    expect search(hal, "pay") == ["Payroll 2: All about [Pay]roll."]
    expect search(hal, "book") == ["Handbook unfit: All about Hand[book]."]
    expect search(hal, "lunch people").is_empty()

    wait(48h)
    expect search(hal, "people") == ["Welcome 3", "Lunch 3", "Payroll 4", "Handbook unfit"]
  })
}

test "a locked post is found by its title and department, and by its text once it's unlocked" {
  play(() => {
    (admin, (hal, _)) = (signed_in("admin"), hired("hal"))
    keys = posted(admin, "Keys")
    vault = posted(admin, "Vault", needs: [keys])
    expect search(hal, "vault") == ["Vault 1"] and search(hal, "people") == ["Keys 1", "Vault 1"]
    expect search(hal, "about v").is_empty()

    read_through(hal, keys)
    expect search(hal, "about v") == ["Vault 1: All [about V]ault."]

    // A new prerequisite doesn't lock it once it's read.
    read_through(hal, vault)
    alarm = posted(admin, "Alarm")
    edit_post(admin, vault, post => post.timing.prerequisites = [alarm])
    expect search(hal, "about v") == ["Vault 1: All [about V]ault."]
  })
}

test "a withdrawn post is found only if it was read, and never by its text" {
  play(() => {
    (admin, (hal, _)) = (signed_in("admin"), hired("hal"))
    ids = [posted(admin, "Old map"), posted(admin, "Old menu")]
    read_through(hal, ids[0])
    for id in ids { admin.send(Server.posts.withdraw(seen_by(admin, id))) }
    expect search(hal, "old") == ["Old map 1"] and search(hal, "about").is_empty()
  })
}

test "a search finds only what's on the hire's own plan" {
  play(() => {
    (admin, sales) = (signed_in("admin"), created("Sales"))
    (hal, id) = hired("hal", team_ids: [sales])
    read_through(hal, posted(admin, "Prices", audience: :teams([sales])))
    _ = (posted(admin, "Leads", audience: :teams([sales])), posted(admin, "Lunch"))
    put_in_teams(admin, id, [])
    expect search(hal, "all") == ["Prices 1: [All] about Prices.", "Lunch 1: [All] about Lunch."]
    expect search(hal, "leads").is_empty() and search(hired("ivy").0, "prices").is_empty()
    expect search(admin, "all").is_empty() and search(invited("kit").0, "all").is_empty()

    admin.send(Server.hires.set_finished(id, true))
    expect search(hal, "all") == ["Prices 1: [All] about Prices."]
  })
}

test "a post is found by its title, however odd that is" {
  title = each(
    "🌱".repeat(100),
    " {"İ".repeat(98)} ",
    "Two  spaces",
    "Two\nlines",
    "\u{feff}Straße\u{200b}",
    "(.*) 100% \\ \"&?#+\"",
  )

  play(() => {
    (admin, (hal, _)) = (signed_in("admin"), hired("hal"))
    details = details_of(Title.of(title) else panic("it's a title"), 10, 1)
    _ = admin.send(Server.posts.add(Details { ..details, text: "Hello" }))
    expect search(hal, title) == ["{title} 1"]
  })
}
