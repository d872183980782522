import ./rows { Minutes, Post, Schedule }
import ./value_helpers { Sketch, march, post, posts_from, starting, tick }

fn causes(progress: Progress) -> List<(Text, Cause)> {
  troubles(progress).map(trouble => (copy trouble.title, copy trouble.cause))
}

test "a post on its due day is on time, and one on the day after is crowded out" {
  progress = starting([post("a", 25, 1), post("b", 22, 2), post("c", 10, 2), post("d", 8, 9)])
  expect causes(progress) == [("c", :crowded(8))]
  expect troubles(progress)[0].due == march(2) and troubles(progress)[0].planned == march(3)
}

test "room that comes before a prerequisite is no use" {
  progress = starting([post("a", 10, 1), post("b", 27, 2), post("c", 10, 2, ["b"])])
  expect causes(progress) == [("c", :crowded(3))]
}

test "a post that's too long is named for all that waits on it" {
  progress = starting([
    post("ok", 30, 1),
    post("a", 31, 5),
    post("b", 5, 5, ["ok", "a"]),
    post("c", 5, 5, ["b"]),
  ])
  expect causes(progress)
    == [("a", :too_long(30)), ("b", :needs_too_long("a")), ("c", :needs_too_long("a"))]
}

test "a post can be late for a prerequisite that isn't" {
  progress = starting([post("a", 20, 1), post("b", 20, 5), post("c", 5, 1, ["b"])])
  expect causes(progress) == [("c", :waits_for("b"))]
}

test "a late post isn't put down to a prerequisite that the hire had read in time" {
  // Leaving "a" on Monday makes a gap for "d" on Tuesday, which would have had just "c".
  posts = [
    post("a", 10, 1),
    post("b", 20, 1),
    post("c", 25, 2),
    post("d", 20, 2),
    post("e", 15, 2, ["d"]),
  ]
  var progress = starting(posts)
  tick(edit progress, "b")
  progress.today = march(2)
  for id in ["a", "d"] { tick(edit progress, id) }
  expect causes(progress) == [("c", :fell_behind), ("e", :crowded(0))]
}

test "falling behind is blamed only for what would have been on time" {
  var progress = starting([post("a", 10, 1), post("b", 20, 1), post("c", 30, 2), post("d", 30, 2)])
  tick(edit progress, "a")
  expect minutes_behind(progress) == 0
  progress.today = march(2)
  expect causes(progress) == [("b", :fell_behind), ("c", :fell_behind), ("d", :crowded(0))]
  expect minutes_behind(progress) == 20
}

test "a hire who reads a prerequisite a day late is still behind on what follows it" {
  var progress = starting([post("a", 30, 1), post("b", 30, 2, ["a"])], today: march(2))
  tick(edit progress, "a")
  expect causes(progress) == [("b", :fell_behind)]
}

test "reading a less urgent post first doesn't excuse the one that was skipped" {
  var progress = starting([post("a", 20, 1), post("b", 10, 1), post("c", 10, 2)])
  tick(edit progress, "b")
  progress.today = march(2)
  tick(edit progress, "c")
  expect causes(progress) == [("a", :fell_behind)] and minutes_behind(progress) == 20
}

test "a hire who skips a day isn't blamed for a post that had no room in time anyway" {
  posts = [post("a", 20, 1), post("b", 25, 2), post("c", 10, 2), post("d", 10, 2)]
  var progress = starting(posts, today: march(2))
  for id in ["a", "c"] { tick(edit progress, id) }
  progress.today = march(3)
  tick(edit progress, "b")
  expect causes(progress) == [("d", :crowded(5))] and minutes_behind(progress) == 0
}

test "a hire who has caught up isn't blamed for a post that comes once their day is full" {
  var progress = starting(
    [post("a", 10, 1), post("b", 30, 9, posted: march(3)), post("c", 30, 3, posted: march(3))],
    today: march(2),
  )
  tick(edit progress, "a")
  progress.today = march(3)
  tick(edit progress, "b")
  progress.today = march(4)
  expect causes(progress) == [("c", :crowded(0))] and minutes_behind(progress) == 0
}

test "a hire isn't behind for a gap that came before a prerequisite could be read" {
  var progress = starting([post("a", 10, 1), post("b", 25, 2), post("c", 10, 3, ["b"])])
  tick(edit progress, "a")
  progress.today = march(2)
  tick(edit progress, "b")
  expect minutes_behind(progress) == 0
}

test "a hire isn't behind on the days before a post was written" {
  progress = starting(
    [post("a", 10, 2, posted: march(3)), post("b", 10, 3, posted: march(3))],
    today: march(3),
  )
  expect causes(progress) == [("a", :posted_late(march(3)))] and minutes_behind(progress) == 0
}

test "a hire isn't behind on the days before they were added" {
  var progress = starting([post("a", 10, 2)], today: march(3))
  progress.hire.scheduled_at = march(3).start_of_day()
  expect causes(progress) == [("a", :scheduled_late(march(3)))] and minutes_behind(progress) == 0
}

test "a gained post doesn't move its prerequisite up on the days before it was theirs" {
  // Monday's list had just "b", which left no room for "c". "a" would have moved "c" ahead of it.
  posts = [post("a", 5, 1, ["c"]), post("b", 30, 1), post("c", 10, 1)]
  var progress = starting(posts, today: march(2))
  progress.gained["a"] = each(march(1).start_of_day() + 17h, march(2).start_of_day())
  expect minutes_behind(progress) == 30
  expect causes(progress).filter(it => it.0 != "a") == [("c", :crowded(0)), ("b", :fell_behind)]
}

fn in_the_evening(take written: Post) -> Post {
  written.timed_at += 17h
  written
}

test "a post that comes on an evening from Friday to Sunday counts from Monday" {
  var progress = starting([in_the_evening(post("a", 10, 6, posted: march(each(5, 6, 7))))])
  progress.today = march(8)
  expect causes(progress) == [] and minutes_behind(progress) == 0
  progress.today = march(9)
  expect causes(progress) == [("a", :fell_behind)] and minutes_behind(progress) == 10
}

test "an evening post doesn't excuse what was on the list all day" {
  progress = starting([post("a", 25, 5), in_the_evening(post("b", 20, 1))], today: march(2))
  expect causes(progress) == [("b", :posted_late(march(1)))] and minutes_behind(progress) == 25
}

test "a hire who's behind isn't blamed for a post that only had room on the evening it came" {
  posts = [
    post("a", 10, 1),
    post("b", 20, 2, posted: march(2)),
    post("c", 30, 3),
    in_the_evening(post("d", 10, 3, posted: march(2))),
  ]
  expect causes(starting(posts, today: march(each(2, 3)))).has(("d", :crowded(0)))
}

test "raising a limit doesn't put a hire behind" {
  var progress = starting([post("a", 45, 2)], today: march(3))
  progress.hire.reschedule(
    Schedule { ..progress.hire.schedule, daily_limit: 60 },
    march(3).start_of_day(),
  )
  expect causes(progress) == [("a", :crowded(30))] and minutes_behind(progress) == 0
}

// Each change is an hour of the day and a new limit.
fn change_limit(edit progress: Progress, changes: [(Int, Minutes)]) {
  for (hour, daily_limit) in changes {
    now = progress.today.start_of_day() + 1h * hour
    progress.hire.reschedule(Schedule { ..progress.hire.schedule, daily_limit }, now)
  }
}

fn behind_after_monday(changes: [(Int, Minutes)]) -> Int {
  var progress = starting(List.filled_by(9, i => post("{i}", 10, 1)))
  change_limit(edit progress, changes)
  progress.today = march(2)
  change_limit(edit progress, [(9, 90)])
  minutes_behind(progress)
}

test "a day is judged by the lower of its limit before 17:00 and its last" {
  expect behind_after_monday([(16, 60)]) == 60
  expect behind_after_monday([(17, 60)]) == 30
  expect behind_after_monday([(17, 10)]) == 10
  expect behind_after_monday([(16, 20), (17, 40), (18, 60)]) == 20
  expect behind_after_monday([(16, 60), (17, 10), (18, 40)]) == 40
}

test "a limit that's raised tonight gets nobody blamed tonight" {
  var on_track = starting([post("a", 40, 1), post("b", 30, 1)])
  change_limit(edit on_track, [(17, 45)])
  expect causes(on_track) == [("b", :crowded(5))]

  var behind = starting([post("a", 30, 1), post("b", 30, 2), post("c", 30, 2)], today: march(2))
  change_limit(edit behind, [(17, 60)])
  expect causes(behind) == [("a", :fell_behind), ("c", :crowded(0))]
}

test "a move to another time zone doesn't put a hire behind on a day before a post was written" {
  // It was posted at midnight in London, when it was still Monday in California.
  var progress = starting([post("a", 10, 1, posted: march(2))], today: march(2))
  moved = Schedule { ..progress.hire.schedule, zone: "America/Los_Angeles" }
  progress.hire.reschedule(moved, march(2).start_of_day() + 12h)
  expect causes(progress) == [("a", :scheduled_late(march(2)))] and minutes_behind(progress) == 0
}

test "withdrawing a post that a hire has read doesn't put them behind" {
  var posts = [post("a", 20, 1), post("b", 20, 3), post("c", 10, 2, ["b"]), post("d", 10, 4, ["b"])]
  var progress = starting(posts)
  tick(edit progress, "a")
  progress.today = march(2)
  for id in ["b", "c"] { tick(edit progress, id) }
  posts[2].is_withdrawn = true
  expect minutes_behind(Progress {
    ..starting(posts, today: march(3)),
    readings: progress.readings,
  }) == 0
}

test "changing a post that was read late doesn't add to what a hire is blamed for" {
  var posts = [post("a", 30, 1), post("b", 30, 2), post("c", 30, 2), post("long", 99, 9)]
  var progress = starting(posts, today: march(2))
  tick(edit progress, "a")
  posts[0] = each(post("a", 5, 1, posted: march(3)), post("a", 30, 1, ["long"], posted: march(2)))
  changed = Progress { ..starting(posts, today: march(3)), readings: progress.readings }
  expect causes(changed).filter(it => it.1 is :fell_behind) == [("b", :fell_behind)]
  expect minutes_behind(changed) == 30
}

test "withdrawing a post that was read late doesn't add to what a hire is blamed for" {
  var progress = starting([post("a", 30, 1), post("b", 30, 1)], today: march(2))
  tick(edit progress, "a")
  progress.posts["a"].is_withdrawn = true
  expect causes(progress) == [("b", :crowded(0))] and minutes_behind(progress) == 0
}

test "a post that was read under a higher limit isn't said to block another" {
  posts = [
    post("missed", 5, 9),
    post("read", 45, 9, posted: march(2)),
    post("long", 99, 9),
    post("blocked", 5, 9, ["read", "long"]),
  ]
  var progress = starting(posts, today: march(2))
  tick(edit progress, "read")
  expect causes(progress) == [("blocked", :needs_too_long("long")), ("long", :too_long(30))]
}

test "a post that was read before its prerequisite isn't said to block another" {
  posts = [
    post("missed", 30, 1),
    post("read", 5, 2, ["added"], posted: march(2)),
    post("added", 30, 9, posted: march(2)),
    post("filler", 25, 1, posted: march(2)),
    post("blocked", 5, 9, ["read", "long"]),
    post("long", 99, 9),
  ]
  var progress = starting(posts, today: march(2))
  for id in ["read", "filler"] { tick(edit progress, id) }
  progress.today = march(3)
  tick(edit progress, "added")
  expect causes(progress).has(("blocked", :needs_too_long("long")))
}

test "a less urgent post that would fill a missed day doesn't count against what's free" {
  progress = starting([post("a", 25, 1), post("b", 10, 1), post("c", 5, 9)], today: march(2))
  expect causes(progress) == [("a", :fell_behind), ("b", :crowded(5))]
}

test "resuming a hire who isn't finished doesn't excuse what they've missed" {
  var progress = starting([post("a", 10, 1)], today: march(2))
  progress.hire.set_finished(false, march(2).start_of_day())
  expect minutes_behind(progress) == 10
}

test "every reason holds up, and a hire who keeps up is never behind" (
  sketches: List<Sketch>,
  reads_on: [Bool; 6],
) {
  var progress = starting(posts_from(sketches)), has_skipped = false
  for i, reads in reads_on {
    progress.today = progress.date_of(i + 1)
    expect has_skipped or minutes_behind(progress) == 0
    for trouble in troubles(progress) {
      if trouble.cause is :crowded(free) { expect free < trouble.minutes }
      if trouble.cause is :fell_behind { expect has_skipped }
    }

    for slot in progress.plan().filter(it => it.day == i + 1) {
      if reads { tick(edit progress, slot.item.id) } else { has_skipped = true }
    }
  }
}
