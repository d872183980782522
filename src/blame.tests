// How far behind a hire is, and why a post is late, as posts and schedules change on the server.
import test_tabs { css }
import tzdata
import server/scenarios { kill, start, wait }
import ./hires
import ./lateness { Cause }
import ./main { play }
import ./posts
import ./reading
import ./reports
import ./scene_helpers {
  blame, created, dates, edit_post, edit_schedule, hired, id_of, posted, put_in_teams, read_through,
  seen_by, signed_in, start_on_older_data,
}
import ./value_helpers { Place, march }

with scenarios, test_tabs

// ## Edits

test "a hire isn't blamed for a post that's retimed or restored, or for a start that's moved" {
  play(() => {
    (admin, (_, id)) = (signed_in("admin"), hired("hal", start: march(2)))
    (reworded, retimed, restored) =
      (posted(admin, "A"), posted(admin, "B", due: 9), posted(admin, "C"))
    admin.send(Server.posts.withdraw(seen_by(admin, restored)))
    wait(48h)
    edit_post(admin, reworded, post => post.text = "Other words")
    edit_post(admin, retimed, post => post.timing.due_day = 1)
    admin.send(Server.posts.restore(seen_by(admin, restored)))
    expect admin.send(Server.reports.one(id)).troubles.map(it => copy it.cause)
      == [:fell_behind, :posted_late(march(3)), :posted_late(march(3))]

    edit_schedule(admin, id, it => it.start = march(1))
    expect admin.send(Server.reports.one(id)).troubles[0].cause == :scheduled_late(march(3))
  })
}

test "giving a missed post a later due day doesn't hide that the hire fell behind" {
  play(() => {
    (admin, (_, id)) = (signed_in("admin"), hired("hal"))
    missed = posted(admin, "Welcome", 20, due: 1)
    wait(72h)
    edit_post(admin, missed, post => post.timing.due_day = 2)
    report = admin.send(Server.reports.one(id))
    expect report.summary.minutes_behind == 20 and report.troubles[0].cause is :fell_behind
  })
}

test "a later due day doesn't make a hire less behind, though it changes their plan" {
  play(() => {
    (admin, (hal, id)) = (signed_in("admin"), hired("hal"))
    (handbook, _) = (posted(admin, "Handbook", 30, due: 1), posted(admin, "Parking", 5, due: 3))
    wait(24h)
    expect blame(id) == (30, [:fell_behind])
    edit_post(admin, handbook, post => post.timing.due_day = 4)
    expect blame(id) == (30, [])
    kill()
    start([])
    expect blame(id) == (30, []) and dates(hal) == "Parking 2, Handbook 3"
  })
}

test "a later due day doesn't put a hire behind who wasn't" {
  play(() => {
    (admin, (hal, id)) = (signed_in("admin"), hired("hal"))
    (a, _) = (posted(admin, "A", 30), posted(admin, "B", 30))
    wait(24h)
    read_through(hal, a)
    expect blame(id) == (0, [:crowded(0)]) and dates(hal) == "B 3"
    edit_post(admin, a, post => post.timing.due_day = 5)
    expect blame(id) == (0, [:crowded(0)])
  })
}

test "a post that's put off twice leaves each missed day with the due day that it had" {
  play(() => {
    (admin, (hal, id)) = (signed_in("admin"), hired("hal"))
    handbook = posted(admin, "Handbook", 30, due: 1)
    _ = (posted(admin, "Parking", 5, due: 3), posted(admin, "Payroll", 20, due: 5))
    wait(24h)
    edit_post(admin, handbook, post => post.timing.due_day = 4)
    expect blame(id).0 == 30

    wait(24h)
    expect blame(id).0 == 55
    edit_post(admin, handbook, post => post.timing.due_day = 9)
    expect blame(id).0 == 55 and dates(hal) == "Parking 3, Payroll 3, Handbook 4"

    wait(24h)
    expect blame(id) == (55, [:fell_behind]) and late_titles(id) == ["Parking"]
  })
}

test "a post that's gained and one that's put off on the same day leave the day before as it was" {
  play(() => {
    (admin, (hal, id), sales) = (signed_in("admin"), hired("hal"), created("Sales"))
    (handbook, basics) =
      (posted(admin, "Handbook", 30, due: 1), posted(admin, "Basics", 10, due: 5))
    _ = posted(admin, "Prices", 15, due: 2, needs: [basics], audience: :teams([sales]))
    wait(24h)
    put_in_teams(admin, id, [sales])
    edit_post(admin, handbook, post => post.timing.due_day = 3)
    expect blame(id) == (30, [])

    wait(24h)
    expect dates(hal) == "Basics 3, Prices 3, Handbook 4"
    expect blame(id) == (55, [:fell_behind, :fell_behind])
    expect late_titles(id) == ["Prices", "Handbook"]
  })
}

fn late_titles(hire_id: Str) -> List<Text> {
  signed_in("admin").send(Server.reports.one(hire_id)).troubles.map(it => copy it.title)
}

test "a later due day counts from the hire's own date when it's saved, even after work" {
  play(() => {
    admin = signed_in("admin")
    (in_london, in_new_york) = (hired("hal").1, hired("ivy", zone: "America/New_York").1)
    (handbook, _) = (posted(admin, "Handbook", 30, due: 1), posted(admin, "Parking", 5, due: 3))
    wait(16h)
    edit_post(admin, handbook, post => post.timing.due_day = 4)
    wait(8h)
    expect blame(in_london).0 == 30 and blame(in_new_york).0 == 5
  })
}

test "a due day that an older release moved is taken as it is now" {
  play(() => {
    start_on_older_data(:before_senders)
    expect blame(id_of(signed_in("admin"), "hal")) == (5, [])
  })
}

// None of these changes when a post could have been read, or leaves less time for it.
type MildEdit = reword | postpone | list_prerequisites_backward | repeat_prerequisites

test "no edit that asks nothing new of a hire hides that they fell behind" (
  edits: [(u8, MildEdit); 4],
) {
  play(() => {
    (admin, (_, id)) = (signed_in("admin"), hired("hal"))
    (first, second) = (posted(admin, "First"), posted(admin, "Second"))
    missed = [first, second, posted(admin, "Third", needs: [first, second])]
    wait(168h)  // to day 6, when even a post that's put off four times is late
    for (n, mild_edit) in edits {
      edit_post(admin, missed[Int(n) % 3], post => {
        match mild_edit {
          :reword => post.text = "Other words"
          :postpone => post.timing.due_day += 1
          :list_prerequisites_backward => post.timing.prerequisites.reverse()
          :repeat_prerequisites => post.timing.prerequisites += copy post.timing.prerequisites
        }
      })

      report = admin.send(Server.reports.one(id))
      expect report.troubles.map(it => copy it.cause) == [:fell_behind, :fell_behind, :fell_behind]
      expect report.summary.minutes_behind == 30
    }
  })
}

test "a hire isn't behind on a post that only an edit would have let them read" {
  play(() => {
    (admin, (_, id)) = (signed_in("admin"), hired("hal"))
    long = posted(admin, "Long", 31)
    locked = posted(admin, "Locked", needs: [long])
    wait(24h)
    edit_post(admin, locked, post => post.timing.prerequisites = [])
    edit_post(admin, long, post => post.timing.minutes = 10)
    expect admin.send(Server.reports.one(id)).summary.minutes_behind == 0
  })
}

// ## After work

test "a post that comes at 17:00 by the hire's clock is offered, but may be left" {
  play(() => {
    (admin, (hal, hal_id)) = (signed_in("admin"), hired("hal"))
    (_, in_new_york) = hired("ivy", zone: "America/New_York")
    is_after_work = each(true, false)
    wait(if is_after_work { 8h } else { 7h + 59m })
    id = posted(admin, "Safety", 20, due: 1)
    expect hal.send(Server.reading.my_agenda())?.today.entries[0].id == id

    wait(16h)
    expect blame(hal_id)
      == if is_after_work { (0, [:posted_late(march(1))]) } else { (20, [:fell_behind]) }
    expect blame(in_new_york) == (20, [:fell_behind])
  })
}

test "a hire who is added in the evening isn't behind next morning" {
  play(() => {
    _ = posted(signed_in("admin"), "Safety", 20, due: 1)
    wait(9h)
    (_, id) = hired("hal")
    wait(15h)
    expect blame(id) == (0, [:scheduled_late(march(1))])
    expect signed_in("admin").open_tab("/late").texts(css(".why"))
      == ["Their plan began, or began again, on Mon, Mar 1, after work on the day this was due."]
  })
}

test "a limit that's raised at 17:00 by the hire's clock gives room, which may be left" {
  play(() => {
    (zone, until_five) = each(("UTC", 8h), ("America/New_York", 13h))
    (admin, (hal, hal_id)) = (signed_in("admin"), hired("hal", zone: zone))
    (a, b) = (posted(admin, "A", 30), posted(admin, "B", 30))
    read_through(hal, a)
    is_after_work = each(true, false)
    wait(if is_after_work { until_five } else { until_five - 1m })
    edit_schedule(admin, hal_id, it => it.daily_limit = 60)
    expect hal.send(Server.reading.my_agenda())?.today.entries[1].id == b

    wait(16h)
    expect blame(hal_id) == if is_after_work { (0, [:crowded(0)]) } else { (30, [:fell_behind]) }
  })
}

type Arriving = written | restored | retimed | added | resumed | new_start | new_zone
type DayOfSecondWeek = Int where 8 <= it <= 12
type MinutesAfterWork = Int where -600 <= it < 420

test "however reading arrives, leaving it is falling behind just if it came before 17:00" (
  place: Place,
  day: DayOfSecondWeek,
  after_work: MinutesAfterWork,
) {
  set_time_limit(5m)
  (arriving, date) = (each(Arriving.all), march(day))
  play(() => {
    zone = tzdata.load(place.zone) else panic("there's no such zone")
    var hire_id = "", post_id = ""
    if arriving is not :added {
      hire_id = hired(
        "hal",
        start: if arriving is :new_start { march(22) } else { date },
        zone: if arriving is :new_zone { "Etc/GMT+12" } else { place.zone },
      ).1
    }

    early = signed_in("admin")
    if arriving is not :written {
      post_id = posted(early, "Safety", if arriving is :retimed { 99 } else { 20 })
    }

    if arriving is :restored { early.send(Server.posts.withdraw(seen_by(early, post_id))) }
    if arriving is :resumed { early.send(Server.hires.set_finished(hire_id, true)) }

    wait(zone.start_of_day(date) + 17h + 1m * after_work - Clock.now())
    admin = signed_in("admin")
    match arriving {
      :written => _ = posted(admin, "Safety", 20)
      :restored => admin.send(Server.posts.restore(seen_by(admin, post_id)))
      :retimed => edit_post(admin, post_id, post => post.timing.minutes = 20)
      :added => hire_id = hired("hal", start: date, zone: place.zone).1
      :resumed => admin.send(Server.hires.set_finished(hire_id, false))
      :new_start => edit_schedule(admin, hire_id, it => it.start = date)
      :new_zone => edit_schedule(admin, hire_id, it => it.zone = place.zone)
    }

    expect admin.send(Server.reports.one(hire_id)).agenda.today.entries.size == 1
    wait(24h)
    too_late: Cause = match arriving {
      :written | :restored | :retimed => :posted_late(date)
      else => :scheduled_late(date)
    }

    expect blame(hire_id) == if after_work < 0 { (20, [:fell_behind]) } else { (0, [too_late]) }
  })
}
