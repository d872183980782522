// The plan that a hire would have now if they had read each day's whole list, ever since they last
// had nothing to catch up on. A post that's late even in this plan isn't late because of them.
import ./arrivals { WorkClock }
import ./order_history { OrderHistory, place_in }
import ./packing { Item, Room, Slot }
import ./plan { Progress }

// `days` has a day for each post that's read or can fit. Some ticks and begun posts are kept where
// they were, and `room` is what those leave. `slots` has the other posts, planned again, in reading
// order.
pub type Hindsight {
  days: Map<Text, Int>,
  slots: List<Slot>,
  room: Room,
  pub readonly clock: WorkClock,
  orders: OrderHistory,
}

pub fn Hindsight.new(progress: Progress) -> Hindsight {
  var replay = Replay(progress)
  for day in 1..progress.current_day() { replay.play_past_day(progress, day) }
  replay.plan_from_today(progress)
  take replay.plan
}

pub fn Hindsight.has_day(self, id: Str) -> Bool { @days.has(id) }

pub fn Hindsight.is_done_by(self, id: Str, last_day: Int) -> Bool {
  @days.get(id) is some(day) and day <= last_day
}

// A post that came this evening may be on today's list, but being on time mustn't depend on that.
pub fn Hindsight.is_on_time(self, progress: Progress, id: Str) -> Bool {
  timing = progress.post(id).timing
  day = @days.get(id) else return false
  if day >= arrivals.first_day(@clock, progress, id) { return day <= timing.due_day }
  timing.minutes <= @most_free_for(progress, id)
}

pub fn Hindsight.unread_minutes_before_today(self, progress: Progress) -> Int {
  today = progress.current_day()
  var minutes = 0
  for id, day in @days {
    if day < today and not progress.readings.has(id) { minutes += progress.post(id).timing.minutes }
  }

  minutes
}

// The most that the posts ahead of this one leave free, on any day when it could be read in time.
pub fn Hindsight.most_free_for(self, progress: Progress, id: Str) -> Int {
  var left = copy @room, is_ahead_now = true
  for slot in @slots {
    if slot.item.id == id { is_ahead_now = false }
    day = slot.day else continue
    was_ahead = match @orders.past_order_on(day) {
      some(order) => place_in(order, slot.item.id) < place_in(order, id)
      none => is_ahead_now
    }

    if was_ahead { left.add(day, -slot.item.minutes) }
  }

  timing = progress.post(id).timing
  unlocked_on = timing.prerequisites.filter_map(needed => @days.get(needed)).max() else 1
  var most = 0
  for day in max(arrivals.first_day(@clock, progress, id), unlocked_on)..=timing.due_day {
    most = max(most, left.on(day))
  }

  most
}

// ## Making it

// The plan so far, as the hire's days are played again from their first.
type Replay {
  plan: Hindsight,
  waiting: List<Waiting>,
  sorted_for: Int,  // `waiting` is in this day's order.
  caught_up: CaughtUp = :on(0),
}

// A post that has no day yet. Its item needs all of its prerequisites, even those that were read.
data Waiting { item: Item, read_on: Int? }

// When the hire had really read all that the plan has given them so far.
type CaughtUp = on(day: Int) | not_yet

fn CaughtUp.is_before(self, day: Int) -> Bool { self is :on(last_day) and last_day < day }

fn CaughtUp.include(edit self, post: Waiting) {
  :on(day) = self else return
  self = if post.read_on is some(read_on) { :on(max(day, read_on)) } else { :not_yet }
}

fn Replay.new(progress: Progress) -> Replay {
  (clock, today) = (WorkClock(progress.hire), progress.current_day())
  var plan = Hindsight {
    days: Map(),
    slots: [],
    room: Room { spare: Map(), limit: progress.hire.schedule.daily_limit },
    orders: OrderHistory(clock, progress),
    clock,
  }

  for day in 1..today { plan.use_limit_of(progress, day) }
  var replay = Replay { waiting: plan.posts_to_plan(progress), plan, sorted_for: today }
  replay.keep_ticks_of_changed_posts(progress)
  replay
}

// The posts that were read, and those that still could be.
fn Hindsight.posts_to_plan(self, progress: Progress) -> List<Waiting> {
  var waiting = List<Waiting>()
  for id in @orders.present {
    post = progress.post(id)
    tick = progress.readings.get(id)
    if tick is none and (post.is_withdrawn or post.timing.minutes > @room.limit) { continue }
    item = Item {
      id,
      minutes: tick?.minutes else post.timing.minutes,
      needs: post.timing.prerequisites,
      first_day: arrivals.first_day(@clock, progress, id),
    }

    waiting.push(Waiting { item, read_on: tick.map(it => progress.day_on(it.date)) })
  }

  waiting
}

// A tick is kept if its post has since been retimed, or the plan has begun again, since what it was
// planned from isn't known any more.
fn Replay.keep_ticks_of_changed_posts(edit self, progress: Progress) {
  @waiting.retain(post => {
    read_on = post.read_on else return true
    has_changed = post.item.first_day > read_on
      or not progress.was_unlocked_on(post.item.id, progress.readings[post.item.id].date)
    if has_changed { @plan.keep(post.item, read_on, read_on) }
    not has_changed
  })
}

// If the hire began the day with nothing to catch up on, what they really did comes first.
fn Replay.play_past_day(edit self, progress: Progress, day: Int) {
  if @caught_up.is_before(day) {
    @keep_ticks(day, (_, read_on) => read_on <= day)
    @keep_begun(progress, day)
  }

  // An order takes a while to work out, and a day that the hire finished doesn't need its own.
  spare = @plan.room.on(day)
  if @waiting.any(post => @plan.can_take(post.item, day, spare)) {
    @sort_for(progress, day)
    @fill(day)
  }
}

fn Replay.keep_ticks(edit self, day: Int, should_keep: fn(Item, Int) -> Bool) {
  @waiting.retain(post => {
    read_on = post.read_on else return true
    if not should_keep(post.item, read_on) { return true }
    @plan.keep(post.item, read_on, day)
    false
  })
}

// What was begun on an earlier day and left unticked was first on that day's list.
fn Replay.keep_begun(edit self, progress: Progress, day: Int) {
  date = progress.date_of(day)
  begun = progress.begun.get(date) else return
  for id in begun {
    if @plan.has_day(id) or not progress.was_unlocked_on(id, date) { continue }
    at = @waiting.find_where(post => post.item.id == id) else continue
    item = @waiting[at].item
    if item.minutes > @plan.room.on(day) or item.first_day > day { continue }
    post = @waiting.remove(at)
    @caught_up.include(post)
    @plan.keep(post.item, day, day)
  }
}

fn Replay.sort_for(edit self, progress: Progress, day: Int) {
  if @plan.orders.is_same_on(@sorted_for, day) { return }
  @plan.orders.work_out(progress, day)
  order = @plan.orders.past_order_on(day) else @plan.orders.present
  @waiting.sort_by(post => place_in(order, post.item.id))
  @sorted_for = day
}

// Gives an earlier day all that it has room for.
fn Replay.fill(edit self, day: Int) {
  var left = @plan.room.on(day)
  @waiting.retain(post => {
    if not @plan.can_take(post.item, day, left) { return true }
    left -= post.item.minutes
    @caught_up.include(post)
    @plan.place(Slot { item: post.item, day })
    false
  })
}

fn Replay.plan_from_today(edit self, progress: Progress) {
  (today, limit) = (progress.current_day(), @plan.room.limit)
  is_caught_up = @caught_up.is_before(today)
  @sort_for(progress, today)

  // A post that was read under a higher limit would get no day now. Nor might one that's withdrawn,
  // since it no longer follows its prerequisites in the order.
  @keep_ticks(today, (item, _) => {
    is_caught_up or item.minutes > limit or progress.post(item.id).is_withdrawn
  })

  // A hire who's caught up has their real plan, or a limit that's raised tonight could get them
  // blamed for what it pushes to tomorrow.
  if is_caught_up {
    held = progress.held_ids()
    for id in held {
      @plan.keep(progress.item(id, first_day: today), today, today)
    }

    @waiting.retain(post => not held.has(post.item.id))
  } else {
    @plan.use_limit_of(progress, today)
  }

  items = @waiting.map(post => Item {
    ..post.item,
    needs: post.item.needs.filter(needed => not @plan.has_day(needed)),
    first_day: today,
  })

  for slot in packing.pack(items, @plan.room) { @plan.place(slot) }
  @plan.slots.sort_by(slot => place_in(@plan.orders.present, slot.item.id))
}

// A day is judged by the lower of the limit that work ended with, and the one that it ended with.
fn Hindsight.use_limit_of(edit self, progress: Progress, day: Int) {
  date = progress.date_of(day)
  at_midnight = progress.hire.limit_on(date)
  replaced_later = progress.hire.past_limits.first_where(past => {
    date < past.until
      or (date == past.until and past.replaced_at is some(at) and day < @clock.arrival_day(at))
  })

  @room.add(day, min(at_midnight, replaced_later?.minutes else at_midnight) - @room.limit)
}

fn Hindsight.can_take(self, item: Item, day: Int, minutes_left: Int) -> Bool {
  item.minutes <= minutes_left
    and item.first_day <= day
    and item.needs.all(needed => @is_done_by(needed, day))
}

// The post takes its room from `day`, and unlocks others from `done_by` on.
fn Hindsight.keep(edit self, item: Item, day: Int, done_by: Int) {
  @room.add(day, -item.minutes)
  @days[item.id] = done_by
}

fn Hindsight.place(edit self, take slot: Slot) {
  if slot.day is some(day) { @days[slot.item.id] = day }
  @slots.push(slot)
}
