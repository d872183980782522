import ./by_hand
import ./value_helpers {
  DayInMarch, Sketch, SomeLimit, SomeMinutes, begin, march, post, posts_from, starting, tick,
}

// Each post with its date in March, as in "a 1, b 2".
fn dates(progress: Progress) -> Text {
  progress.plan()
    .map(slot => match slot.day {
      some(day) => "{slot.item.id} {progress.date_of(day).day}"
      none => "{slot.item.id} never"
    })
    .join(", ")
}

test "posts go earliest due first, and the older first if they tie" {
  expect dates(starting([post("a", 30, 9), post("b", 30, 2), post("c", 30, 2)])) == "b 1, c 2, a 3"
}

test "a prerequisite that's due later is moved up, with its own prerequisites" {
  posts = [post("a", 30, 9), post("b", 30, 8, ["a"]), post("c", 30, 4), post("d", 30, 3, ["b"])]
  expect dates(starting(posts)) == "a 1, b 2, d 3, c 4"
}

test "a post's prerequisites go earliest due first too, however its author listed them" {
  needs: List<Text> = each(["a", "b", "c"], ["c", "b", "a"])
  posts = [post("a", 30, 9), post("b", 30, 8), post("c", 30, 8), post("d", 30, 1, needs)]
  expect dates(starting(posts)) == "b 1, c 2, a 3, d 4"
}

test "a withdrawn post isn't planned, and doesn't move its prerequisites up" {
  withdrawn = Post { ..post("c", 30, 1, ["a"]), is_withdrawn: true }
  expect dates(starting([post("a", 30, 9), post("b", 30, 2), withdrawn])) == "b 1, a 2"
}

test "a post that can't fit doesn't move its prerequisites up, until the limit is raised" {
  long_one = each(post("c", 60, 1, ["a"]), post("c", 60, 9))
  var progress =
    starting([post("a", 30, 9), post("b", 30, 2), long_one, post("d", 30, 1, ["a", "c"])])
  expect progress.plan().filter(it => it.day is not none).map(it => copy it.item.id) == ["b", "a"]
  progress.hire.schedule.daily_limit = 60
  expect dates(progress) == "a 1, c 2, d 3, b 1"
}

test "a post doesn't move up a prerequisite that it was given after the hire had read it" {
  posts = [post("a", 30, 9), post("b", 30, 3), post("c", 30, 1, ["a"]), post("d", 30, 2, ["c"])]
  var progress = starting(posts)
  tick(edit progress, "c")
  expect dates(progress) == "d 2, b 3, a 4"
}

const three_days = [post("a", 30, 1), post("b", 30, 2), post("c", 30, 3)]

test "weekends get nothing, and nor do the days before the start" {
  expect dates(starting(three_days, start: march(4))) == "a 4, b 5, c 8"
  expect dates(starting(three_days, today: march(6))) == "a 8, b 9, c 10"
}

test "what's missed is planned again, and what's read isn't" {
  var progress = starting(three_days)
  tick(edit progress, "a")
  expect dates(progress) == "b 2, c 3"
  progress.today = march(5)
  expect dates(progress) == "b 5, c 8"
}

test "a limit that's lowered below today's reading leaves today with no more" {
  var progress = starting([post("a", 20, 1), post("b", 5, 1), post("c", 15, 1)])
  tick(edit progress, "a")
  progress.hire.schedule.daily_limit = 10
  expect dates(progress) == "b 2, c never"
}

test "a begun post that no longer fits leaves its room to one that was begun later" {
  var progress = starting([post("a", 10, 9), post("b", 15, 9), post("c", 5, 9), post("d", 10, 1)])
  for id in ["a", "b", "c"] { begin(edit progress, id) }
  progress.hire.schedule.daily_limit = 20
  expect dates(progress) == "a 1, c 1, d 2, b 3"
  progress.hire.schedule.daily_limit = 30
  expect dates(progress) == "a 1, b 1, c 1, d 2"
}

test "a begun post doesn't go first on a later day, if the start is put off" {
  var progress = starting([post("a", 25, 5), post("b", 20, 1)])
  begin(edit progress, "a")
  progress.hire.schedule.start = march(2)
  expect dates(progress) == "b 2, a 3"
}

// ## Generated posts

fn expect_plan_by_hand(progress: Progress, posts: [Post]) {
  by_id = Map.of(posts, it => (Text(it.title), copy it))
  planned =
    progress.plan().map(slot => (copy slot.item.id, slot.day.map(day => progress.date_of(day))))
  Progress { hire, readings, today, begun, .. } = progress
  expect planned
    == by_hand.plan(by_id, hire.schedule, readings, today, begun_today: begun.get(today) else [])
}

test "the first plan is the one that's made by hand" (sketches: List<Sketch>) {
  posts = posts_from(sketches)
  expect_plan_by_hand(starting(posts), posts)
}

// After an edit or a new schedule, a tick can have other minutes than its post, be dated before the
// start or after today, or be for a post whose prerequisites are unread. So any tick is drawn.
data Fate { is_withdrawn: Bool, ticked: (DayInMarch, SomeMinutes)? }

data Situation {
  drawn: List<(Sketch, Fate)>,
  limit: SomeLimit,
  start: DayInMarch,
  today: DayInMarch,
}

fn Situation.set_up(self) -> (Progress, List<Post>) {
  Situation { drawn, limit, start, today } = self
  var posts = posts_from(drawn.map(it => copy it.0))
  for i in reverse 0..posts.size {
    is_needed = posts.any(it => not it.is_withdrawn and it.timing.prerequisites.has(posts[i].title))
    posts[i].is_withdrawn = drawn[i].1.is_withdrawn and not is_needed
  }

  var progress = starting(posts, march(today), march(start))
  progress.hire.schedule.daily_limit = limit
  for i, it in posts {
    (day, minutes) = drawn[i].1.ticked else continue
    if march(day).weekday() > 5 { continue }  // `State.rules` refuses a tick on a weekend.
    progress.readings[it.title] = Reading { hire_id: "hal", date: march(day), minutes }
  }

  (progress, posts)
}

test "the plan is the one that's made by hand, on any day and whatever is read or withdrawn" (
  situation: Situation,
) {
  (progress, posts) = situation.set_up()
  expect_plan_by_hand(progress, posts)
}

test "the plan is the one that's made by hand, whatever has been begun on this day or another" (
  situation: Situation,
  today: List<u8>,
  earlier: List<(DayInMarch, u8)>,
) {
  (unopened, posts) = situation.set_up()
  if posts.is_empty() { return }
  var progress = unopened
  for (day, n) in earlier + today.map(n => (situation.today, n)) {
    progress.begun.get_or_insert(march(day), []).push(posts[Int(n) % posts.size].title)
  }

  expect_plan_by_hand(progress, posts)
}

test "beginning what's on today's list moves no post" (situation: Situation, picks: [u8; 4]) {
  var progress = situation.set_up().0
  days = Map.of(progress.plan(), slot => (copy slot.item.id, slot.day))
  open = progress.plan().filter(it => it.day == progress.current_day() and it.item.needs.is_empty())
  if open.is_empty() { return }
  for n in picks {
    begin(edit progress, open[Int(n) % open.size].item.id)
    expect Map.of(progress.plan(), slot => (copy slot.item.id, slot.day)) == days
  }
}

// This is from the brief alone, so it holds even if both planners follow a mistaken rule.
test "a post goes ahead of one that's due sooner only to unlock a post that's as urgent" (
  situation: Situation,
) {
  (progress, _) = situation.set_up()
  planned = progress.plan().filter(it => it.day is not none).map(it => copy it.item.id)
  needed_by = planned.map(id => day_needed(progress.posts, planned, id))
  expect needed_by == needed_by.sorted()
}

// The earliest due day of this post and the planned ones that wait for it.
fn day_needed(posts: Map<Text, Post>, planned: [Text], id: Str) -> Int {
  waiting = planned.filter(other => posts[other].timing.prerequisites.has(id))
  var day: Int = posts[id].timing.due_day
  for other in waiting { day = min(day, day_needed(posts, planned, other)) }
  day
}

test "for a hire who keeps up, no tick and no new day moves any post" (
  sketches: List<Sketch>,
  from_the_end: Bool,
) {
  var progress = starting(posts_from(sketches))
  first_plan = Map.of(progress.plan(), slot => (copy slot.item.id, slot.day))
  first_order = progress.reading_order().keys()
  for day in 1..=progress.posts.size {
    progress.today = progress.date_of(day)
    loop {
      plan = progress.plan()
      expect plan.all(slot => first_plan.get(slot.item.id) == some(slot.day))
      expect progress.reading_order().keys() == first_order
      open = plan.filter(slot => slot.day == day and slot.item.needs.is_empty())
      next = (if from_the_end { open.last() } else { open.first() }) else break
      tick(edit progress, next.item.id)
    }
  }

  expect progress.plan().all(slot => slot.day is none)
}
