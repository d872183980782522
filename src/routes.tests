// Sends thousands of generated requests, and fails if one breaks a rule, panics or gets a 500.
import calls { Edit }
import server/access_test { Customer }
import server/request_search
import server/scenarios
import ./hires { Enrollment, NewHire }
import ./main { play }
import ./rows { Audience }
import ./scene_helpers {
  delete_team, edit_post, edit_schedule, hired, new_user, posted, put_in_teams, read_through,
  seen_by, usual,
}

test "no request breaks a rule" with scenarios {
  set_time_limit(5m)

  // Joining is always refused, and a password needs a code from a mail, which the search can't
  // read.
  cannot_save = ["POST /_calls/account/join", "POST /_calls/reset/set_password"]

  // A seed takes about 12 seconds, so this tries 8 of the 128.
  request_search.run(play, u8(each(0..8)), set_up_department, except: cannot_save)
}

// Only `people` send the search's requests, so all three roles are there. It copies the requests
// that it sees here, so this makes each change whose arguments it couldn't guess.
fn set_up_department(name: Str) -> Customer {
  (coordinator, _) = new_user("coordinator-{name}", :coordinator)
  ((author, _), (hire, hire_id)) = (new_user("author-{name}", :author), hired(name))

  [sales, other, deleted, _] = ["Sales", "Legal", "Gone", "Unused"].map(
    it => coordinator.send(Server.teams.add("{it} {name}"))
  ) else panic("four were added")
  _ = coordinator.send(Server.teams.rename(other, Edit.of("Legal {name}", "Law {name}")))
  delete_team(coordinator, deleted, "Gone {name}")
  put_in_teams(coordinator, hire_id, [sales])

  first = posted(author, "First for {name}", 2)
  second = posted(author, "Second for {name}", 3, needs: [first])
  third = posted(author, "Third for {name}", 30, needs: [first, second])
  edit_post(author, third, post => post.timing.due_day = 2)
  for audience in [Audience.teams([other]), :teams([sales, other])] {
    edit_post(author, third, post => post.audience = audience)
  }

  author.send(Server.posts.withdraw(seen_by(author, third)))
  author.send(Server.posts.restore(seen_by(author, third)))
  hire.send(Server.reading.begin(first))
  read_through(hire, first)

  edit_schedule(coordinator, hire_id, it => it.daily_limit = 20)
  edit_schedule(coordinator, hire_id, it => it.zone = "America/Los_Angeles")
  unscheduled = ["enrolled", "waiting", "also-waiting"].map(it => {
    coordinator.send(Server.people.invite(name, "{it}-{name}@example.com", :hire))
  })

  coordinator.send(Server.hires.enroll(unscheduled[0], Enrollment { schedule: usual }))
  _ = coordinator.send(Server.people.rename(hire_id, Edit.of(name, "Hire {name}")))

  [gone, _] = ["gone", "pending"].map(it => {
    coordinator.send(Server.hires.add(NewHire {
      name,
      email: "{it}-{name}@example.com",
      schedule: usual,
    }))
  }) else panic("two were added")

  coordinator.send(Server.people.invite_again(gone))
  coordinator.send(Server.people.withdraw(gone))
  Customer { people: [coordinator, author, hire] }
}
