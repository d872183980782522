import tasks
import test_tabs { css }
import server/scenarios { TestClient }
import ./hires
import ./main { play }
import ./people
import ./scene_helpers {
  choose_team, column, created, delete_team, hired, new_user, put_in_teams, signed_in,
  toggle_filter,
}

with scenarios, test_tabs

fn team_names(author: TestClient) -> List<Text> {
  author.send(Server.teams.list()).map(team => Text(team.name))
}

test "a coordinator creates, renames and deletes a team" {
  play(() => {
    tab = signed_in("admin").open_tab("/")
    tab.click("Teams")
    expect tab.has_text(css("main"), "There are no teams yet")
    _ = created("Sales")
    tab.click("Create a team")
    tab.type("Name", " sales ")
    tab.click("Create")
    expect tab.is_visible("There's already a team called “Sales”.")
    tab.type("Name", " Legal ")
    tab.click("Create")
    expect tab.texts(css("tbody strong")) == ["Legal", "Sales"]

    tab.click("Change Sales")
    tab.click("Rename")
    tab.type("New name", "Revenue")
    tab.click("Save")
    tab.click("Change Legal")
    tab.click("Delete")
    tab.click("Delete it")
    expect tab.texts(css("tbody strong")) == ["Revenue"]
  })
}

test "a name is unique whatever its capitals or spaces, isn't blank, and has up to 30 characters" {
  play(() => {
    (admin, _, id) = (signed_in("admin"), created("Équipe"), created("Sales"))
    for name in [
      " équipe ",
      "ÉQUIPE",
      "Équipe\u{a0}",
      "",
      "  ",
      "\u{a0}",
      "\u{feff}",
      "x".repeat(31),
    ] {
      adding = `{"name": "NAME"}`.replace("NAME", name)
      renaming = `{"id": "ID", "change": {"was": "Sales", "now": "NAME"}}`
        .replace("ID", id)
        .replace("NAME", name)
      why = if name.contains("UIPE") or name.contains("uipe") {
        "already a team"
      } else {
        "Enter a name"
      }

      expect admin.post("/_calls/teams/add", adding).contains(why)
      expect admin.post("/_calls/teams/rename", renaming).contains(why)
    }

    _ = admin.send(Server.teams.rename(id, Edit.of("Sales", " SALES ")))
    _ = created("🌱".repeat(30))
    expect team_names(admin) == ["SALES", "Équipe", "🌱".repeat(30)]
  })
}

test "an author sees the teams' names, a hire doesn't, and neither can change a team" {
  play(() => {
    ((ann, _), (hal, _), id) = (new_user("ann", :author), hired("hal"), created("Sales"))
    for caller in [copy ann, copy hal] {
      expect caller.send(Server.teams.add("Legal")) fails e and e.kind is :forbidden
      expect caller.send(Server.teams.rename(id, Edit.of("Sales", "Mine"))) fails e
        and e.kind is :forbidden
      expect delete_team(caller, id, "Sales") fails e and e.kind is :forbidden
    }

    expect team_names(ann) == ["Sales"]
    expect team_names(hal) fails e and e.kind is :forbidden
  })
}

test "a screen that's out of date can't rename a team or delete it" {
  play(() => {
    (admin, id) = (signed_in("admin"), created("Sales"))
    _ = admin.send(Server.teams.rename(id, Edit.of("Sales", "Revenue")))
    expect admin.send(Server.teams.rename(id, Edit.of("Sales", "Shop"))) fails e
      and e.code == "changed_elsewhere"
    expect delete_team(admin, id, "Sales") fails e and e.code == "changed_elsewhere"
    delete_team(admin, id, "Revenue")
    expect admin.send(Server.teams.rename(id, Edit.of("Revenue", "Shop"))) fails e
      and e.kind is :not_found
  })
}

test "of coordinators who race for a name, just one gets it" {
  play(() => {
    (admin, id) = (signed_in("admin"), created("Legal"))
    asks = [Server.teams.add("Sales"), Server.teams.add("sales ")]
    statuses = simulate(only: [], () => tasks.map_index(3, i => {
      if asks.get(i) is some(adding) { return admin.post_call(adding).status() }
      admin.post_call(Server.teams.rename(id, Edit.of("Legal", "SALES"))).status()
    }))

    expect statuses.sorted() == [200, 400, 400]
    expect team_names(admin).count(name => name.lower_ascii() == "sales") == 1
  })
}

// ## Hires' teams

test "a hire's teams are set as they're added or enrolled, and changed later" {
  play(() => {
    _ = (created("Sales"), created("Engineering"), new_user("ivy", :hire))
    tab = signed_in("admin").open_tab("/people")
    tab.click("Set a start date")
    tab.type("Start date", "2027-03-01")
    choose_team(tab, "Sales")
    tab.click("Make their plan")

    tab.click("Hires")
    tab.click("Add a hire")
    tab.type("Name", "jo")
    tab.type("Email", "jo@example.com")
    tab.type(css("dialog [type=date]"), "2027-03-01")
    for name in ["Sales", "Engineering"] { choose_team(tab, name) }
    tab.click("Add and invite")
    expect tab.texts(css(".row-link, .team")) == ["ivy", "Sales", "jo", "Engineering", "Sales"]

    tab.click("ivy")
    tab.click("Change teams")
    tab.click(css(".chip-remove"))
    choose_team(tab, "Engineering")
    tab.click("Save and plan again")
    expect tab.texts(css(".team")) == ["Engineering"]
  })
}

test "Hires is filtered by team, each team has its current hires, and a hire sees their own" {
  play(() => {
    (admin, engineering, sales, _) =
      (signed_in("admin"), created("Engineering"), created("Sales"), created("Legal"))
    (hal, _) = hired("hal", team_ids: [engineering])
    (jo, _) = hired("jo", team_ids: [sales, engineering, sales])
    (kit, _) = hired("kit")
    admin.send(Server.hires.set_finished(hired("lu", team_ids: [sales]).1, true))
    expect hal.open_tab("/").texts(css(".own-teams")) == ["Your team: Engineering"]
    expect jo.open_tab("/").texts(css(".own-teams")) == ["Your teams: Engineering and Sales"]
    expect kit.open_tab("/").count(css(".own-teams")) == 0

    tab = admin.open_tab("/teams")
    expect column(tab, 1) == ["Engineering", "Legal", "Sales"] and column(tab, 2) == ["2", "0", "1"]
    tab.click("Hires")
    toggle_filter(tab, "Teams", "Sales")
    expect tab.texts(css(".row-link")) == ["jo", "lu"]
    toggle_filter(tab, "Teams", "Engineering")
    expect tab.texts(css(".row-link")) == ["hal", "jo", "lu"]
  })
}

test "neither an author nor the hire can change a hire's teams, or count a team's hires" {
  play(() => {
    (sales, (hal, hal_id)) = (created("Sales"), hired("hal"))
    for caller in [hal, new_user("ann", :author).0] {
      expect caller.send(Server.hires.set_teams(hal_id, Edit.of([], [sales]))) fails e
        and e.kind is :forbidden
      expect caller.send(Server.teams.overview()) fails e and e.kind is :forbidden
    }
  })
}

test "a team isn't deleted while a finished hire has it, or given to anyone once it is" {
  play(() => {
    (admin, sales) = (signed_in("admin"), created("Sales"))
    (_, id) = hired("ivy", team_ids: [sales])
    admin.send(Server.hires.set_finished(id, true))
    expect delete_team(admin, sales, "Sales") fails e
      and e.message == "ivy is in this team, so it can't be deleted."

    tab = admin.open_tab("/teams")
    for label in ["Change Sales", "Delete", "Delete it"] { tab.click(label) }
    expect tab.screen().contains("ivy is in this team") and column(tab, 2) == ["0"]

    put_in_teams(admin, id, [])
    expect admin.send(
      Server.hires.set_teams(id, Edit.of([sales], [sales, created("Legal")]))
    ) fails e and e.code == "changed_elsewhere"
    delete_team(admin, sales, "Sales")
    expect put_in_teams(admin, id, [sales]) fails e and e.message.contains("has been deleted")
    expect hired("jo", team_ids: [sales]) fails e and e.message.contains("has been deleted")
    expect admin.send(Server.people.list()).size == 2
  })
}
