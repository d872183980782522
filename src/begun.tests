// A post that a hire has opened keeps its place for the rest of their day.
import test_tabs { BrowserTab, css }
import server/scenarios { anonymous, kill, move_clock, start, stored_rows, wait }
import ./account
import ./main { play }
import ./posts
import ./reach { Reach }
import ./reading
import ./scene_helpers {
  as_opened, blame, dates, details_of, edit_post, edit_schedule, hired, look_at, posted,
  read_through, seen_by, sign_in_by_form, signed_in,
}
import ./value_helpers { Sketch, march }

with scenarios, test_tabs

test "a post that's being read outlasts an urgent new one, and a restart" {
  play(() => {
    (admin, (hal, hal_id)) = (signed_in("admin"), hired("hal"))
    _ = posted(admin, "Handbook", 25, due: 5)
    tab = hal.open_tab("/")
    tab.click("Handbook")
    forecast =
      admin.send(Server.reach.forecast(none, details_of("Safety", 20, 1).timing, :everyone))
    safety = posted(admin, "Safety", 20, due: 1)
    wait(5s)
    expect tab.is_visible("All about Handbook.")
    expect forecast?.reach == Reach { late: 1 }
    expect admin.send(Server.reach.of_post(safety)) == Reach { late: 1 }

    tab.close()
    kill()
    start([])
    expect dates(hal) == "Handbook 1, Safety 2" and blame(hal_id) == (0, [:crowded(5)])
    office = admin.open_tab("/late")
    expect office.texts(css("nav .badge, .why"))
      == ["1", "It takes 20 min, and no day that's early enough has over 5 free."]
    office.close()

    phone = signed_in("hal").open_tab("/")
    phone.click("Handbook")
    phone.click("Mark as read")
    phone.close()
    expect dates(hal) == "Safety 2" and blame(hal_id) == (0, [:crowded(5)])
    wait(24h)
    expect dates(hal) == "Safety 2" and blame(hal_id) == (0, [:crowded(5)])
  })
}

test "a post isn't begun by being listed, or by a coordinator's looking at it" {
  play(() => {
    (admin, (hal, hal_id)) = (signed_in("admin"), hired("hal"))
    id = posted(admin, "Handbook", 25, due: 5)
    for path in ["/today", "/plan"] { hal.open_tab(path).close() }
    for path in ["/posts/{id}", "/read/{id}", "/hires/{hal_id}"] { admin.open_tab(path).close() }
    look_at(hired("ivy").0, id)
    _ = posted(admin, "Safety", 20, due: 1)
    expect dates(hal) == "Safety 1, Handbook 2"
  })
}

test "a post that's unticked at the hire's midnight is planned like any other" {
  play(() => {
    (zone, until_midnight) = each(("UTC", 15h), ("America/New_York", 20h))
    (admin, (hal, hal_id)) = (signed_in("admin"), hired("hal", zone: zone))
    handbook = posted(admin, "Handbook", 25, due: 5)
    look_at(hal, handbook)
    _ = posted(admin, "Safety", 20, due: 1)
    wait(until_midnight - 1m)
    expect dates(hal) == "Handbook 1, Safety 2"
    wait(1m)
    expect dates(hal) == "Safety 2, Handbook 3"
    expect as_opened(hal, handbook) fails e and e.message.ends_with("March 3.")

    // What he left on Monday's list was Handbook, and Safety would be late even if he'd read it.
    expect blame(hal_id) == (25, [:crowded(5)])
  })
}

test "a lower limit keeps the post that was first opened" {
  play(() => {
    (admin, (hal, hal_id)) = (signed_in("admin"), hired("hal"))
    (benefits, access) =
      (posted(admin, "Benefits", 15, due: 5), posted(admin, "Access", 10, due: 4))
    for id in [copy benefits, access, benefits] { look_at(hal, id) }
    edit_schedule(admin, hal_id, it => it.daily_limit = 20)
    expect dates(hal) == "Benefits 1, Access 2"
    wait(24h)
    expect blame(hal_id) == (15, [])
  })
}

test "a begun post loses its place to a new prerequisite" {
  play(() => {
    (admin, (hal, hal_id)) = (signed_in("admin"), hired("hal"))
    handbook = posted(admin, "Handbook", 25, due: 5)
    look_at(hal, handbook)
    values = posted(admin, "Values", 10, due: 5)
    edit_post(admin, handbook, post => post.timing.prerequisites = [values])
    expect as_opened(hal, handbook) fails e and e.message == "Read “Values” first."
    expect dates(hal) == "Values 1, Handbook 2"
    wait(24h)
    expect blame(hal_id) == (10, [])
  })
}

test "only a hire can begin a post, and only one that opens for them" {
  play(() => {
    (admin, (hal, _)) = (signed_in("admin"), hired("hal"))
    _ = posted(admin, "Safety", 20, due: 1)
    beginning = Server.reading.begin(posted(admin, "Handbook", 25, due: 5))
    expect admin.send(beginning) fails e and e.message == "You don't have a reading list."
    expect anonymous().send(beginning) fails e and e.kind is :signed_out
    expect hal.send(beginning) fails e and e.message.ends_with("March 2.")
    expect dates(hal) == "Safety 1, Handbook 2"
  })
}

test "a tab that's left open overnight begins its post again only when the hire comes back to it" {
  play(() => {
    (admin, (hal, _)) = (signed_in("admin"), hired("hal"))
    id = posted(admin, "Handbook", 25, due: 5)
    wait(14h + 59m)
    tab = hal.open_tab("/read/{id}")
    wait(2m)
    tab.hide()
    comes_back = each(true, false)
    if comes_back { tab.show() }
    _ = posted(admin, "Safety", 20, due: 1)
    expect dates(hal) == if comes_back { "Handbook 2, Safety 3" } else { "Safety 2, Handbook 3" }
  })
}

// A tab that's showing asks every two seconds, which would take too long to play out.
fn skip_a_day() {
  move_clock(24h)
  wait(10s)
}

test "a tab that's left showing over a weekend begins its post only when the hire comes back to it" {
  comes_back = each(true, false)
  play(() => {
    (admin, (hal, hal_id)) = (signed_in("admin"), hired("hal"))
    wait(24h * 4)
    tab = hal.open_tab("/read/{posted(admin, "Handbook", 25, due: 9)}")
    skip_a_day()
    expect not tab.is_visible("Mark as read")
    for _ in 0..2 { skip_a_day() }
    expect tab.is_visible("Mark as read")
    if comes_back { come_back(tab, :switch_back) }

    _ = posted(admin, "Safety", 20, due: 6)
    expect dates(hal) == if comes_back { "Handbook 8, Safety 9" } else { "Safety 8, Handbook 9" }
    expect comes_back or blame(hal_id).1.is_empty()
  })
}

test "signing in again counts as coming back to a tab" {
  play(() => {
    (admin, (hal, _)) = (signed_in("admin"), hired("hal"))
    tab = hal.open_tab("/read/{posted(admin, "Handbook", 25, due: 5)}")
    signed_in("hal").send(Server.account.change_password("a-password", "another-password"))
    for _ in 0..each(1, 7) { skip_a_day() }
    sign_in_by_form(tab, "hal", "another-password")
    expect tab.is_visible("Mark as read") and stored_rows("begun").size == 2
  })
}

test "a request to begin a post does nothing if the hire came on another day, however far off" {
  play(() => {
    (admin, (hal, _)) = (signed_in("admin"), hired("hal", zone: "America/New_York"))
    id = posted(admin, "Handbook", 25, due: 5)
    far = 24h * 365 * 36_000
    came_ago = each(4h - 1m, 4h + 1m, far, 0s - far)
    hal.send(Server.reading.begin(id, came_ago))
    expect stored_rows("begun").is_empty() != (came_ago == 4h - 1m)
  })
}

test "a post is begun once the server can be reached, however long that takes" {
  play(() => {
    (admin, (hal, _)) = (signed_in("admin"), hired("hal"))
    _ = posted(admin, "Handbook", 25, due: 5)
    tab = hal.open_tab("/")
    tab.set_network(:lost_request(1000), only: "reading/begin")
    tab.click("Handbook")
    wait(2m)
    tab.set_network(:ok)
    wait(1m)
    _ = posted(admin, "Safety", 20, due: 1)
    expect dates(hal) == "Handbook 1, Safety 2" and not tab.is_visible("Dismiss")
  })
}

type Return = switch_back | reload | go_back
type Happening = next_day | withdraw_or_restore | block_or_unblock_begin | come_back(Return)

test "whatever happens to a tab, its post is begun on just the days when the hire comes to it" (
  happenings: [Happening; 12],
) {
  set_time_limit(5m)
  play(() => {
    (admin, (hal, _)) = (signed_in("admin"), hired("hal"))
    move_clock(24h * 3)
    id = posted(admin, "Handbook", 25, due: 9)
    tab = hal.open_tab("/read/{id}")
    var day = 4, came_on = 4, begun_on = Set.of([4]), is_withdrawn = false, is_blocked = false
    for happening in happenings {
      match happening {
        :next_day => {
          skip_a_day()
          day += 1
        }
        :withdraw_or_restore => {
          seen = seen_by(admin, id)
          admin.send(
            if is_withdrawn { Server.posts.restore(seen) } else { Server.posts.withdraw(seen) }
          )
          is_withdrawn = not is_withdrawn
        }
        :block_or_unblock_begin => {
          is_blocked = not is_blocked
          tab.set_network(
            if is_blocked { :lost_request(100_000) } else { :ok },
            only: "reading/begin",
            optional: true,
          )
        }
        :come_back(how) => {
          come_back(tab, how)
          came_on = day
        }
      }

      wait(1m)
      can_begin = march(day).weekday() <= 5 and not is_withdrawn and not is_blocked
      if came_on == day and can_begin { begun_on.add(day) }
      expect stored_rows("begun").size == begun_on.size
    }
  })
}

fn come_back(tab: BrowserTab, how: Return) {
  match how {
    :switch_back => {
      tab.hide()
      tab.show()
    }
    :reload => tab.reload()
    :go_back => {
      tab.click("My plan")
      wait(1m)
      tab.back()
    }
  }
}

// A number picks one of the posts that the hire could open, or tick off.
data Turn { new_posts: [Sketch; 4], opens: u8, ticks: u8?, is_restarted: Bool }

test "whatever is posted, all that a hire has opened today stays open, and is within their limit" (
  turns: [Turn; 6],
) {
  set_time_limit(5m)
  play(() => {
    (admin, (hal, _)) = (signed_in("admin"), hired("hal"))
    var ids = List<Text>(), opened = Set<Text>()
    for turn, Turn { new_posts, opens, ticks, is_restarted } in turns {
      // Later posts tend to be due sooner, so that they compete for today.
      for Sketch { minutes, due, needs } in new_posts {
        needed = needs[..min(needs.size, 1)].filter(n => n < ids.size).map(n => pick(ids, n))
        ids.push(posted(admin, "A post", minutes, due + 4 * (turns.size - turn), needed))
      }

      if is_restarted {
        kill()
        start([])
      }

      for id in opened { expect as_opened(hal, id) succeeds }
      if ticks is some(n) and not opened.is_empty() { read_through(hal, pick(opened.keys(), n)) }

      today = hal.send(Server.reading.my_agenda())?.today.entries else []
      ready = today.filter(it => not it.is_read and it.waits_for.is_empty()).map(it => copy it.id)
      if not ready.is_empty() {
        look_at(hal, pick(ready, opens))
        opened.add(pick(ready, opens))
      }

      expect opened.keys().sum(id => Int(as_opened(hal, id).value.minutes)) <= 30
    }
  })
}

fn pick(ids: [Text], n: u8) -> Text { copy ids[Int(n) % ids.size] }
