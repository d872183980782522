// Scenes run the real main on a simulated network, disk and clock.
import server/scenarios { wait }
import ./posts
import ./reading
import ./reports
import ./scene_helpers { blame, dates, signed_in, start_on_older_data }
import ./teams
import ./value_helpers { march }

// Starts the server and runs a scene.
pub fn play(scene: fn()) {
  settings: [Str] = [
    "ADMIN_EMAIL=admin@example.com",
    "ADMIN_PASSWORD=a-password",
    "SMTP={scenarios.mail_relay_address("smtp")}",
    "MAIL_FROM=app@example.com",
    "SITE_URL=https://app.example",
  ]

  scenarios.run(main, settings: settings, scene)
}

test "data from before teams opens with none, and with each plan, tick and begun post as it was"
    with scenarios {
  play(() => {
    start_on_older_data(:before_teams)
    (admin, hal) = (signed_in("admin"), signed_in("hal"))
    [summary] = admin.send(Server.reports.everyone()) else panic("Hal is the only hire")
    listed = admin.send(Server.posts.list())
    expect admin.send(Server.teams.list()).is_empty() and summary.team_ids.is_empty()
    expect listed.size == 4 and listed.all(post => post.audience is :everyone)
    expect hal.send(Server.reading.open(listed[0].id)).read_on == march(1)
    expect dates(hal) == "Handbook 1, Safety 2" and blame(summary.id) == (0, [:crowded(5)])
    wait(24h)
    expect dates(hal) == "Safety 2, Handbook 3" and blame(summary.id) == (25, [:crowded(5)])
  })
}
