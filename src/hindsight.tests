// Generated weeks, in which a hire has a twin who leaves nothing on a day's list but what came
// after work. How far behind the hire is, and what's put down to that, are compared with how the
// twin really fared.
import time { Date }
import ./lateness { Trouble, minutes_behind, troubles }
import ./prerequisites
import ./rows { DueDay, Minutes, Post, Reading, Schedule }
import ./value_helpers {
  DayInMarch, Place, Sketch, SomeLimit, begin, march, post, posts_from, starting, tick,
}

// The posts on today's list that aren't locked.
fn ready(progress: Progress) -> List<Text> {
  progress.plan()
    .filter(slot => slot.day is some(day) and progress.date_of(day) == progress.today)
    .filter(slot => slot.item.needs.is_empty())
    .map(slot => copy slot.item.id)
}

fn begin_one(edit progress: Progress, n: u8) {
  open = ready(progress)
  if not open.is_empty() { begin(edit progress, open[Int(n) % open.size]) }
}

fn read_one(edit progress: Progress, n: u8) {
  open = ready(progress)
  if not open.is_empty() { tick(edit progress, open[Int(n) % open.size]) }
}

fn read_all(edit progress: Progress) {
  while ready(progress).first() is some(id) { tick(edit progress, id) }
}

// Reads what today's list would have had without the posts in `left_out`.
fn read_all_but(edit progress: Progress, left_out: [Text]) {
  day = progress.current_day()
  if progress.date_of(day) != progress.today { return }
  unread = progress.unread_ids().filter(id => not left_out.has(id))
  begun = (progress.begun.get(progress.today) else []).filter(
    id => unread.has(id) and progress.titles_needed_for(id).is_empty()
  )
  for id in begun + unread {
    is_ready = not progress.readings.has(id) and progress.titles_needed_for(id).is_empty()
    fits = progress.post(id).timing.minutes <= progress.room_left().on(day)
    if is_ready and fits { tick(edit progress, id) }
  }
}

// This mustn't change how far behind the hire is, whatever has happened so far.
fn postpone(edit progress: Progress, id: Str, days: Int, now: Moment) {
  behind = minutes_behind(progress)
  var timing = copy progress.post(id).timing
  timing.due_day = DueDay.of(timing.due_day + days) else return
  progress.posts[id].retime(timing, now)
  expect minutes_behind(progress) == behind
}

// The minutes that the twin has read, and the hire hasn't.
fn minutes_missed(hire: Progress, twin: Progress) -> Int {
  hire.unread_ids().sum(id => Int(twin.readings.get(id)?.minutes else 0))
}

fn expect_judged_by_twin(hire: Progress, twin: Progress, came_tonight: [Text]) {
  expect minutes_behind(hire) == minutes_missed(hire, twin)
  for trouble in troubles(hire) {
    // The twin is offered this tonight and will leave it, so only tomorrow shows how they fare.
    if came_tonight.has(trouble.post_id) and gets_to(twin, trouble.post_id, twin.today) { continue }
    expect (trouble.cause is :fell_behind) == gets_to(twin, trouble.post_id, trouble.due)
  }
}

// Whether they read the post by that date, or are planned to.
fn gets_to(progress: Progress, id: Str, date: Date) -> Bool {
  if progress.readings.get(id) is some(reading) { return reading.date <= date }
  progress.plan()
    .any(it => it.item.id == id and it.day is some(day) and progress.date_of(day) <= date)
}

type Event = nothing | read_one(u8) | read_all

test "a hire is behind by just what their twin has read, and is blamed for just what that costs" (
  sketches: [Sketch; 8],
  limit: SomeLimit,
  days: [[Event; 2]; 10],
) {
  var hire = starting(posts_from(sketches))
  hire.hire.schedule.daily_limit = limit
  var twin = copy hire
  for i, events in days {
    (hire.today, twin.today) = (march(i + 1), march(i + 1))
    is_level = minutes_missed(hire, twin) == 0
    if is_level { twin = copy hire }
    for event in events {
      match event {
        :nothing => {}
        :read_one(n) => read_one(edit hire, n)
        :read_all => read_all(edit hire)
      }

      expect_judged_by_twin(hire, twin, came_tonight: [])
    }

    read_all(edit twin)
  }
}

type EarlyDay = Int where 1 <= it <= 3
data Tick { day: EarlyDay, is_withdrawn_since: Bool }

// The reasons rely on this, and would name the wrong post or panic without it. After edits, the
// ticks can be in any order, whatever the prerequisites are now.
test "hindsight has a day for every post that's been read" (drawn: [(Sketch, Tick); 12]) {
  posts = posts_from(drawn.map(it => copy it.0))
  var progress = starting(posts)
  for i, (_, Tick { day, is_withdrawn_since }) in reverse drawn {
    id = Text(posts[i].title)
    progress.today = march(day)
    tick(edit progress, id)
    progress.posts[id].is_withdrawn =
      is_withdrawn_since and prerequisites.waiting_for(progress.posts, id).is_empty()
  }

  progress.today = march(3)
  hindsight = Hindsight(progress)
  expect progress.posts.keys().filter(id => not hindsight.has_day(id)) == []
}

// ## With changes along the way

type FewDays = Int where 1 <= it <= 3

type Step =
  | nothing
  | begin_one(u8)
  | begin_then_add(u8, Sketch)
  | read_one(u8)
  | read_all
  | add(Sketch)
  | retime(u8, Sketch)
  | postpone(u8, FewDays)
  | withdraw_or_restore(u8)
  | set_limit(SomeLimit)
  | set_start(DayInMarch)
  | move_to(Place)
  | finish_or_resume
  | gain_new(Sketch)
  | lose_or_regain(u8)

// A hire who isn't behind is their own twin. If a post changes after they've missed something, no
// twin can say how far behind they are, since their past is judged by the posts as they are now.
// A later due day is the exception.
type Pace = never_behind | caught_up | behind(twin: Progress) | unknown

// What came after work counts from the next date.
data Arrival { date: Date, counts_from: Date }

fn Arrival.is_too_late(self, said: Date, due: Date) -> Bool { said == @date and @counts_from > due }

data Weeks {
  now: Moment,
  hire: Progress,
  pace: Pace = :never_behind,
  began: Arrival = Arrival { date: march(1), counts_from: march(1) },
  timed_at: Map<Text, Moment> = Map(),  // for the posts that came or changed along the way
  limits: Map<Date, Int> = Map(),       // what each date has ended with, since the last move
  gained_at: Map<Text, Moment> = Map(),
  lost: Map<Text, Post> = Map(),  // the unread posts that are no longer the hire's
  limit_at_five: Int? = none,     // today's, if it has been changed since
}

fn Weeks.arrival(self, moment: Moment) -> Arrival {
  clock = @hire.hire.zone().to_local(moment)
  next_date = clock.date.plus_days(1) else panic("tests stay in this century")
  Arrival {
    date: clock.date,
    counts_from: if clock.time.hour < 17 { clock.date } else { next_date },
  }
}

fn Weeks.came_tonight(self) -> List<Text> {
  @hire.posts.keys().filter(id => {
    @began.counts_from > @hire.today
      or @is_tonight(@timed_at.get(id))
      or @is_tonight(@gained_at.get(id))
  })
}

fn Weeks.is_tonight(self, moment: Moment?) -> Bool {
  moment is some(it) and @arrival(it).counts_from > @hire.today
}

fn Weeks.take_step(edit self, step: Step) {
  schedule = copy @hire.hire.schedule
  match step {
    :nothing => {}
    :begin_one(n) => begin_one(edit @hire, n)
    :begin_then_add(n, sketch) => {
      @take_step(:begin_one(n))
      @take_step(:add(sketch))
    }
    :read_one(n) => read_one(edit @hire, n)
    :read_all => read_all(edit @hire)
    :add(sketch) => @write("new {@count()}", sketch)
    :retime(n, sketch) => @write(@pick(n), sketch)
    :postpone(n, days) => postpone(edit @hire, @pick(n), days, @now)
    :withdraw_or_restore(n) => {
      saved = copy @hire.post(@pick(n))
      @save(Post { ..saved, is_withdrawn: not saved.is_withdrawn })
    }
    :set_limit(daily_limit) => @reschedule(Schedule { ..schedule, daily_limit })
    :set_start(day) => @reschedule(Schedule { ..schedule, start: march(day) })
    :move_to(place) => @reschedule(Schedule { ..schedule, zone: place.zone })
    :finish_or_resume => {
      @hire.hire.set_finished(not @hire.hire.is_finished, @now)
      @begin_again()
    }
    :gain_new(sketch) => {
      needs = sketch.needs[..min(sketch.needs.size, 2)].map(n => @pick(n))
      @gain(post("gained {@count()}", sketch.minutes, sketch.due, needs))
    }
    :lose_or_regain(n) => if @lost.values().first() is some(lost) {
      @gain(lost)
    } else {
      @lose(@pick(n))
    }
  }
}

fn Weeks.count(self) -> Int { @hire.posts.size + @lost.size }

// The post has been there all along, for other teams. The twin gets it at the same moment.
fn Weeks.gain(edit self, gained: Post) {
  id = Text(gained.title)
  if not gained.timing.prerequisites.all(needed => @hire.posts.get(needed)?.is_withdrawn == false) {
    return
  }

  @lost.swap_remove(id)
  @hire.posts[id] = gained
  @hire.gained[id] = @now
  @gained_at[id] = @now
}

fn Weeks.lose(edit self, id: Str) {
  is_needed = @hire.posts.any((_, it) => it.timing.prerequisites.has(id))
  if is_needed or @hire.readings.has(id) or @hire.posts.size == 1 { return }
  @lost[id] = @hire.posts.swap_remove(id) else panic("it was picked from them")
  @lose_twin()
}

fn Weeks.pick(self, n: u8) -> Text { copy @hire.posts.key_at(Int(n) % @hire.posts.size) }

fn Weeks.write(edit self, id: Str, sketch: Sketch) {
  needs = sketch.needs[..min(sketch.needs.size, 2)].map(n => @pick(n))
  @save(post(id, sketch.minutes, sketch.due, needs))
}

// This does nothing if the server would refuse the change.
fn Weeks.save(edit self, take changed: Post) {
  id = Text(changed.title)
  var posts = copy @hire.posts
  if not changed.is_withdrawn { changed.timed_at = @now }
  posts[id] = changed
  needs_withdrawn = posts.any((_, it) => {
    not it.is_withdrawn and it.timing.prerequisites.any(needed => posts[needed].is_withdrawn)
  })

  if needs_withdrawn or prerequisites.all_before(posts, id).has(id) { return }

  if @hire.posts.has(id) or not changed.timing.prerequisites.is_empty() { @lose_twin() }
  @timed_at[id] = @now
  @hire.posts = posts
}

fn Weeks.reschedule(edit self, schedule: Schedule) {
  was = copy @hire.hire.schedule
  @hire.hire.reschedule(schedule, @now)
  if schedule.start != was.start or schedule.zone != was.zone { @begin_again() }
  if @arrival(@now).counts_from > @hire.today {
    @limit_at_five = @limit_at_five else was.daily_limit
  }

  if schedule.zone != was.zone { (@limits, @limit_at_five) = (Map(), none) }

  changes_what_fits = @hire.posts.any((_, it) => {
    (it.timing.minutes <= was.daily_limit) != (it.timing.minutes <= schedule.daily_limit)
  })

  if changes_what_fits { @lose_twin() }
}

fn Weeks.begin_again(edit self) {
  (arrival, reached) = (@arrival(@now), max(@began.date, @hire.today))
  @began = if arrival.date < reached {
    Arrival { date: reached, counts_from: reached }
  } else {
    arrival
  }

  @hire.today = arrival.date
  @pace = :never_behind
}

fn Weeks.lose_twin(edit self) {
  if @pace is not :never_behind { @pace = :unknown }
}

fn Weeks.twin(self) -> Progress? {
  match @pace {
    :never_behind | :caught_up => @hire
    :behind(twin) => {
      // The twin reads what came after work only if the hire does.
      var readings = copy twin.readings
      for id in @came_tonight() { readings[id] = @hire.readings.get(id) else continue }
      @without_evening_room(Progress { ..@hire, readings, begun: Map() })
    }
    :unknown => none
  }
}

// A made-up tick takes the room that a limit which was raised after work gives today.
fn Weeks.without_evening_room(self, take twin: Progress) -> Progress {
  before = @limit_at_five else return twin
  minutes = Minutes.of(@hire.hire.schedule.daily_limit - before) else return twin
  if twin.today.weekday() > 5 { return twin }
  twin.readings["evening of {twin.today}"] = Reading { hire_id: "hal", date: twin.today, minutes }
  twin
}

fn Weeks.wait(edit self, time: Duration, keeps_up: Bool) {
  @now += time
  next_date = @hire.hire.date_at(@now)
  if next_date == @hire.today { return }

  if keeps_up { read_all(edit @hire) }
  if @hire.today >= @began.counts_from { @let_twin_read() }
  @limits[@hire.today] = @hire.hire.schedule.daily_limit
  (@hire.today, @limit_at_five) = (next_date, none)
}

fn Weeks.let_twin_read(edit self) {
  var twin = @without_evening_room(@twin() else return)
  twin.posts.retain((id, _) => twin.readings.has(id) or not @is_tonight(@gained_at.get(id)))
  read_all_but(edit twin, @came_tonight())
  if minutes_missed(@hire, twin) > 0 {
    @pace = :behind(twin)
  } else if @pace is :behind(_) {
    @pace = :caught_up
  }
}

fn Weeks.is_true(self, trouble: Trouble) -> Bool {
  (limit, needs) =
    (@hire.hire.schedule.daily_limit, @hire.post(trouble.post_id).timing.prerequisites)
  is_late = trouble.planned is some(date) and date > trouble.due
  match trouble.cause {
    :too_long(said) => trouble.planned is none and said == limit and trouble.minutes > limit
    :needs_too_long(id) => trouble.planned is none
      and prerequisites.all_before(@hire.posts, trouble.post_id).has(id)
      and not @hire.readings.has(id)
      and @hire.post(id).timing.minutes > limit
    :posted_late(date) => is_late
      and @timed_at.get(trouble.post_id) is some(moment)
      and @arrival(moment).is_too_late(date, trouble.due)
    :scheduled_late(date) => is_late and @began.is_too_late(date, trouble.due)
    :gained_late(date) => is_late
      and @gained_at.get(trouble.post_id) is some(moment)
      and @arrival(moment).is_too_late(date, trouble.due)
    :fell_behind => is_late
    :waits_for(id) => is_late
      and needs.has(id)
      and not (@twin() is some(twin) and gets_to(twin, id, trouble.due))
      and not (@hire.readings.get(id) is some(reading) and reading.date <= trouble.due)
    :crowded(free) => is_late and free < trouble.minutes
  }
}

test "the blame matches the twin's, and each reason is true, as posts, teams and schedules change" (
  sketches: [Sketch; 6],
  steps: [[Step; 2]; 36],
  keeps_up: Bool,
) {
  var weeks = Weeks {
    now: march(1).start_of_day() + 2h + 30m,
    hire: starting(posts_from(sketches)),
  }

  for pair in steps {
    for step in pair {
      weeks.take_step(step)
      hire = weeks.hire
      if weeks.twin() is some(twin) { expect_judged_by_twin(hire, twin, weeks.came_tonight()) }
      expect troubles(hire).filter(trouble => not weeks.is_true(trouble)) == []
      expect hire.hire.limit_on(hire.today) == hire.hire.schedule.daily_limit
      expect weeks.limits.all((date, limit) => hire.hire.limit_on(date) == limit)
    }

    weeks.wait(8h, keeps_up)
  }
}

// Few of the weeks above keep their twin for long, so in these only due days change. The posts are
// long and all due at first on day 1, so that putting one off changes what a day has room for.
test "a hire is judged by the due days that their twin had on each day" (
  sketches: [Sketch; 10],
  place: Place,
  steps: [(Event, u8, FewDays); 30],
) {
  posts = posts_from(sketches.map(it => Sketch { ..it, minutes: it.minutes % 23 + 8, due: 1 }))
  var weeks = Weeks { now: march(1).start_of_day() + 2h + 30m, hire: starting(posts) }
  weeks.take_step(:move_to(place))
  for i, (event, n, days) in steps {
    if event is :read_one(which) { weeks.take_step(:read_one(which)) }
    if event is :read_all and i % 4 == 0 { weeks.take_step(:read_all) }
    weeks.take_step(:postpone(n, days))
    expect_judged_by_twin(weeks.hire, weeks.twin() else panic("it's kept"), weeks.came_tonight())
    expect troubles(weeks.hire).filter(trouble => not weeks.is_true(trouble)) == []
    weeks.wait(8h, keeps_up: false)
  }
}

// This is from the ticket alone, and needs no twin.
test "gaining a post today changes nothing about the days that were missed" (
  sketches: [Sketch; 8],
  days: [Event; 4],
  gained_on: [EarlyDay?; 8],
) {
  posts = posts_from(sketches)
  var hire = starting([])
  for i, event in days {
    hire.today = march(i + 1)
    behind = minutes_behind(hire)
    for at, it in posts {
      has_prerequisites = it.timing.prerequisites.all(needed => hire.posts.has(needed))
      if hire.posts.has(it.title) or not has_prerequisites or (gained_on[at] else 0) > i {
        continue
      }

      hire.posts[it.title] = it
      hire.gained[it.title] = hire.today.start_of_day()
      expect minutes_behind(hire) == behind
    }

    if event is :read_one(n) { read_one(edit hire, n) }
    if event is :read_all { read_all(edit hire) }
  }
}
