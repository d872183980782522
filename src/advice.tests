import ./by_hand
import ./rows { Schedule }
import ./value_helpers { Sketch, SomeLimit, march, post, posts_from, starting, tick }

test "there's no advice if nothing is late, or if no limit could help" {
  expect better_limit(starting([post("a", 30, 1)], today: march(each(1, 2)))) is none
}

test "the advice is the lowest round limit that's enough" {
  advice = better_limit(starting([post("a", 30, 1), post("b", 11, 1)]))
  expect advice == Advice { daily_limit: 45, unfit_count: 0, late_count: 0 }
}

test "the advice goes past twice the limit only for a post that's longer" {
  crowded = starting([post("a", 30, 1), post("b", 30, 1), post("c", 30, 1)])
  expect better_limit(crowded) == Advice { daily_limit: 60, unfit_count: 0, late_count: 1 }
  expect better_limit(starting([post("a", 478, 1)]))?.daily_limit == 480
}

test "a lower limit isn't advised, even if the posts happen to pack better under it" {
  lengths: List<Minutes> = [44, 24, 24, 22, 21, 17, 8, 8, 6, 6]
  var progress = starting(List.filled_by(lengths.size, i => post("{i}", lengths[i], 3)))
  expect outcome_by_hand(progress, 60).late_count == 0
  progress.hire.schedule.daily_limit = 61
  expect better_limit(progress)?.daily_limit == 65
}

fn outcome_by_hand(progress: Progress, daily_limit: Minutes) -> Advice {
  schedule = Schedule { ..progress.hire.schedule, daily_limit }
  var counts = Advice { daily_limit, unfit_count: 0, late_count: 0 }
  for (id, planned) in by_hand.plan(progress.posts, schedule, progress.readings, progress.today) {
    in_time = by_hand.weekdays_from(schedule.start, progress.posts[id].timing.due_day)
    match planned {
      none => counts.unfit_count += 1
      some(date) => if not in_time.has(date) { counts.late_count += 1 }
    }
  }

  counts
}

test "the advice is what trying each higher limit by hand would give" (
  sketches: [Sketch; 8],
  limit: SomeLimit,
) {
  var progress = starting(posts_from(sketches))
  progress.hire.schedule.daily_limit = limit
  tick(edit progress, copy progress.unread_ids()[0])

  var highest = limit * 2
  for id in progress.posts.keys().filter(it => not progress.readings.has(it)) {
    highest = max(highest, progress.posts[id].timing.minutes)
  }

  var tried: List<Advice> = [outcome_by_hand(progress, limit)]
  for higher in limit + 1..highest + 5 {
    if higher % 5 == 0 { tried.push(outcome_by_hand(progress, higher)) }
  }

  // Giving every post a day matters more than getting them in on time.
  tried.sort_by(it => (it.unfit_count, it.late_count, it.daily_limit))
  expect better_limit(progress) == if tried[0].daily_limit == limit { none } else { some(tried[0]) }
}
