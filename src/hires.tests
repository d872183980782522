import server/scenarios
import ./main { play }
import ./scene_helpers { edit_schedule, hired, new_user, signed_in, usual }
import ./value_helpers { march }
import ./people

test "neither a hire nor an author can see or change a schedule" with scenarios {
  play(() => {
    (hal, id) = hired("hal")
    for caller in [hal, new_user("ann", :author).0] {
      change = Edit.of(usual, Schedule { ..usual, daily_limit: 480 })
      expect caller.send(Server.hires.reschedule(id, change)) fails e and e.kind is :forbidden
      expect caller.send(Server.hires.set_finished(id, true)) fails e and e.kind is :forbidden
      expect caller.send(Server.hires.profile(id)) fails e and e.kind is :forbidden
    }
  })
}

test "a mistyped year or time zone is refused, and nobody is invited" with scenarios {
  play(() => {
    (admin, long_ago) = (signed_in("admin"), time.Date { year: 27, month: 3, day: 1 })
    expect hired("hal", start: long_ago) fails e and e.message.contains("within a year")
    expect hired("hal", zone: "Mars") fails e and e.message.contains("time zone")
    expect admin.send(Server.people.list()).size == 1

    (_, id) = hired("hal")
    expect edit_schedule(admin, id, it => it.start = long_ago) fails e
      and e.message.contains("within a year")
    expect edit_schedule(admin, id, it => it.zone = "Mars") fails e
      and e.message.contains("time zone")
  })
}

test "one coordinator can't overwrite a schedule that another has just set" with scenarios {
  play(() => {
    (admin, (_, id)) = (signed_in("admin"), hired("hal"))
    edit_schedule(admin, id, it => it.daily_limit = 45)
    stale = Edit.of(usual, Schedule { ..usual, start: march(2) })
    expect admin.send(Server.hires.reschedule(id, stale)) fails e and e.code == "changed_elsewhere"
    expect admin.send(Server.hires.enroll(id, Enrollment { schedule: usual })) fails e
      and e.message.contains("already been added")
  })
}

test "a hire who is disabled or given another role is finished, and can't be resumed"
    with scenarios {
  play(() => {
    (admin, (_, id)) = (signed_in("admin"), hired("hal"))
    _ = admin.send(each(Server.people.set_disabled(id, true), Server.people.set_role(id, :author)))
    expect admin.send(Server.hires.profile(id)).is_finished
    expect admin.send(Server.hires.set_finished(id, false)) fails e
      and e.message.contains("role of hire")
  })
}

test "a day keeps the limit that it ended with" {
  var hire = Hire { schedule: usual, scheduled_at: Moment.epoch() }
  for (day, daily_limit) in [(3, 40), (3, 50), (5, 10)] {
    hire.reschedule(Schedule { ..usual, daily_limit }, march(day).start_of_day())
  }

  expect [2, 3, 4, 5, 9].map(day => Int(hire.limit_on(march(day)))) == [30, 50, 50, 10, 10]
}

test "today has the present limit, even if a move west takes the hire back to yesterday" {
  var hire = Hire { schedule: usual, scheduled_at: Moment.epoch() }
  now = march(2).start_of_day()
  hire.reschedule(Schedule { ..usual, daily_limit: 60 }, now)
  hire.reschedule(Schedule { ..hire.schedule, zone: "America/Los_Angeles" }, now)
  expect hire.date_at(now) == march(1) and hire.limit_on(march(1)) == 60
}
