import tasks
import test_tabs { css }
import server/scenarios { TestClient }
import ./account { signed_in }
import ./hires { hired }
import ./main { play }
import ./people { invited }

with scenarios, test_tabs

// Returns the new team's id.
pub fn created(name: TeamName) -> Text { signed_in("admin").send(Server.teams.add(name)) }

pub fn delete_team(admin: TestClient, id: Str, name: TeamName) {
  admin.send(Server.teams.delete(Seen.of(Team { id, name })))
}

fn team_names(author: TestClient) -> List<Text> {
  author.send(Server.teams.list()).map(team => Text(team.name))
}

test "a coordinator creates, renames and deletes a team" {
  play(() => {
    tab = signed_in("admin").open_tab("/")
    tab.click("Teams")
    expect tab.has_text(css("main"), "There are no teams yet")
    _ = created("Sales")
    tab.click("Create a team")
    tab.type("Name", " sales ")
    tab.click("Create")
    expect tab.is_visible("There's already a team called “Sales”.")
    tab.type("Name", " Legal ")
    tab.click("Create")
    expect tab.texts(css("tbody strong")) == ["Legal", "Sales"]

    tab.click("Change Sales")
    tab.click("Rename")
    tab.type("New name", "Revenue")
    tab.click("Save")
    tab.click("Change Legal")
    tab.click("Delete")
    tab.click("Delete it")
    expect tab.texts(css("tbody strong")) == ["Revenue"]
  })
}

test "a name is unique whatever its capitals or spaces, isn't blank, and has up to 30 characters" {
  play(() => {
    (admin, _, id) = (signed_in("admin"), created("Équipe"), created("Sales"))
    for name in [
      " équipe ",
      "ÉQUIPE",
      "Équipe\u{a0}",
      "",
      "  ",
      "\u{a0}",
      "\u{feff}",
      "x".repeat(31),
    ] {
      adding = `{"name": "NAME"}`.replace("NAME", name)
      renaming = `{"id": "ID", "change": {"was": "Sales", "now": "NAME"}}`
        .replace("ID", id)
        .replace("NAME", name)
      why = if name.contains("UIPE") or name.contains("uipe") {
        "already a team"
      } else {
        "Enter a name"
      }

      expect admin.post("/_calls/teams/add", adding).contains(why)
      expect admin.post("/_calls/teams/rename", renaming).contains(why)
    }

    _ = admin.send(Server.teams.rename(id, Edit.of("Sales", " SALES ")))
    _ = created("🌱".repeat(30))
    expect team_names(admin) == ["SALES", "Équipe", "🌱".repeat(30)]
  })
}

test "an author sees the teams' names, a hire doesn't, and neither can change a team" {
  play(() => {
    ((ann, _), (hal, _), id) = (invited("ann", :author), hired("hal"), created("Sales"))
    for caller in [copy ann, copy hal] {
      expect caller.send(Server.teams.add("Legal")) fails e and e.kind is :forbidden
      expect caller.send(Server.teams.rename(id, Edit.of("Sales", "Mine"))) fails e
        and e.kind is :forbidden
      expect delete_team(caller, id, "Sales") fails e and e.kind is :forbidden
    }

    expect team_names(ann) == ["Sales"]
    expect team_names(hal) fails e and e.kind is :forbidden
  })
}

test "a screen that's out of date can't rename a team or delete it" {
  play(() => {
    (admin, id) = (signed_in("admin"), created("Sales"))
    _ = admin.send(Server.teams.rename(id, Edit.of("Sales", "Revenue")))
    expect admin.send(Server.teams.rename(id, Edit.of("Sales", "Shop"))) fails e
      and e.code == "changed_elsewhere"
    expect delete_team(admin, id, "Sales") fails e and e.code == "changed_elsewhere"
    delete_team(admin, id, "Revenue")
    expect admin.send(Server.teams.rename(id, Edit.of("Revenue", "Shop"))) fails e
      and e.kind is :not_found
  })
}

test "of coordinators who race for a name, just one gets it" {
  play(() => {
    (admin, id) = (signed_in("admin"), created("Legal"))
    asks = [Server.teams.add("Sales"), Server.teams.add("sales ")]
    statuses = simulate(only: [], () => tasks.map_index(3, i => {
      if asks.get(i) is some(adding) { return admin.post_call(adding).status() }
      admin.post_call(Server.teams.rename(id, Edit.of("Legal", "SALES"))).status()
    }))

    expect statuses.sorted() == [200, 400, 400]
    expect team_names(admin).count(name => name.lower_ascii() == "sales") == 1
  })
}
