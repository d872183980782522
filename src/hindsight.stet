// The plan that a hire would have now if they had read each day's whole list, ever since they last
// had nothing to catch up on. A post that's late even in this plan isn't late because of them.
import ./arrivals { WorkClock }
import ./order_history { OrderHistory, place_in }
import ./packing { Item, Room, Slot }
import ./plan { Progress }

// `days` has a day for each post that's read or can fit. Some ticks and begun posts are kept where
// they were, and `room` is what those leave. `slots` has the other posts, planned again, in reading
// order.
pub type Hindsight {
  days: Map<Text, Int>,
  slots: List<Slot>,
  room: Room,
  pub readonly clock: WorkClock,
  orders: OrderHistory,
}

// A post that has no day yet. Its item needs all of its prerequisites, even those that were read.
data Waiting { item: Item, read_on: Int? }

pub fn Hindsight.new(progress: Progress) -> Hindsight {
  (clock, today) = (WorkClock(progress.hire), progress.current_day())
  var made = Hindsight {
    days: Map(),
    slots: [],
    room: Room { spare: Map(), limit: progress.hire.schedule.daily_limit },
    orders: OrderHistory(clock, progress),
    clock,
  }

  for day in 1..today { made.use_limit_of(progress, day) }
  var waiting = made.posts_to_plan(progress, copy made.orders.present)
  var sorted_for = today
  var caught_up_on = 0  // when the hire had really read all that this plan has so far
  for day in 1..today {
    if caught_up_on < day {
      made.keep_ticks(edit waiting, day, (_, read_on) => read_on <= day)
      caught_up_on = made.keep_begun(progress, edit waiting, day)
    }

    // An order takes a while to work out, and a day that the hire finished doesn't need its own.
    if not waiting.any(post => made.can_take(post.item, day, made.room.on(day))) { continue }
    made.sort_for(progress, edit waiting, edit sorted_for, day)
    caught_up_on = max(caught_up_on, made.fill(edit waiting, day))
  }

  made.sort_for(progress, edit waiting, edit sorted_for, today)
  made.plan_the_rest(progress, waiting, caught_up_on)
  made.slots.sort_by(slot => place_in(made.orders.present, slot.item.id))
  made
}

// `sorted_for` is a day whose order the waiting posts are in.
fn Hindsight.sort_for(
  edit self,
  progress: Progress,
  edit waiting: List<Waiting>,
  edit sorted_for: Int,
  day: Int,
) {
  if @orders.is_same_on(sorted_for, day) { return }
  @orders.work_out(progress, day)
  order = @orders.past_order_on(day) else @orders.present
  waiting.sort_by(post => place_in(order, post.item.id))
  sorted_for = day
}

// A day is judged by the lower of the limit that work ended with, and the one that it ended with.
fn Hindsight.use_limit_of(edit self, progress: Progress, day: Int) {
  date = progress.date_of(day)
  at_midnight = progress.hire.limit_on(date)
  replaced_later = progress.hire.past_limits.first_where(past => {
    date < past.until
      or (date == past.until and past.replaced_at is some(at) and day < @clock.arrival_day(at))
  })

  @room.add(day, min(at_midnight, replaced_later?.minutes else at_midnight) - @room.limit)
}

// A tick is kept if its post has since been retimed, or the plan has begun again, since what it was
// planned from isn't known any more.
fn Hindsight.posts_to_plan(edit self, progress: Progress, order: Set<Text>) -> List<Waiting> {
  var waiting = List<Waiting>()
  for id in order {
    post = progress.post(id)
    reading = progress.readings.get(id)
    item = Item {
      id,
      minutes: reading?.minutes else post.timing.minutes,
      needs: post.timing.prerequisites,
      first_day: arrivals.first_day(@clock, progress, id),
    }

    if reading is some(tick) {
      read_on = progress.day_on(tick.date)
      has_changed = item.first_day > read_on or not progress.was_unlocked_on(id, tick.date)
      if has_changed {
        @keep(item, read_on, read_on)
      } else {
        waiting.push(Waiting { item, read_on })
      }
    } else if not post.is_withdrawn and item.minutes <= @room.limit {
      waiting.push(Waiting { item, read_on: none })
    }
  }

  waiting
}

fn Hindsight.keep_ticks(
  edit self,
  edit waiting: List<Waiting>,
  day: Int,
  should_keep: fn(Item, Int) -> Bool,
) {
  waiting.retain(post => {
    read_on = post.read_on else return true
    if not should_keep(post.item, read_on) { return true }
    @keep(post.item, read_on, day)
    false
  })
}

// What was begun on an earlier day and left unticked was first on that day's list. This returns
// what `fill` does.
fn Hindsight.keep_begun(
  edit self,
  progress: Progress,
  edit waiting: List<Waiting>,
  day: Int,
) -> Int {
  date = progress.date_of(day)
  begun = progress.begun.get(date) else return 0
  var all_read_on = 0
  for id in begun {
    if @has_day(id) or not progress.was_unlocked_on(id, date) { continue }
    at = waiting.find_where(post => post.item.id == id) else continue
    if waiting[at].item.minutes > @room.on(day) or waiting[at].item.first_day > day { continue }
    post = waiting.remove(at)
    all_read_on = max(all_read_on, post.read_on else Int.max_value())
    @keep(post.item, day, day)
  }

  all_read_on
}

// The post takes its room from `day`, and unlocks others from `done_by` on.
fn Hindsight.keep(edit self, item: Item, day: Int, done_by: Int) {
  @room.add(day, -item.minutes)
  @days[item.id] = done_by
}

// Gives an earlier day all that it has room for. It returns the day by which the hire had really
// read those posts, which is the largest Int if they still haven't.
fn Hindsight.fill(edit self, edit waiting: List<Waiting>, day: Int) -> Int {
  var left = @room.on(day), all_read_on = 0
  waiting.retain(post => {
    item = post.item
    if not @can_take(item, day, left) { return true }
    left -= item.minutes
    all_read_on = max(all_read_on, post.read_on else Int.max_value())
    @place(Slot { item, day })
    false
  })

  all_read_on
}

fn Hindsight.can_take(self, item: Item, day: Int, minutes_left: Int) -> Bool {
  item.minutes <= minutes_left
    and item.first_day <= day
    and item.needs.all(needed => @is_done_by(needed, day))
}

fn Hindsight.plan_the_rest(
  edit self,
  progress: Progress,
  take waiting: List<Waiting>,
  caught_up_on: Int,
) {
  // A post that was read under a higher limit would get no day now. Nor might one that's withdrawn,
  // since it no longer follows its prerequisites in the order.
  (today, limit) = (progress.current_day(), @room.limit)
  @keep_ticks(edit waiting, today, (item, _) => {
    caught_up_on < today or item.minutes > limit or progress.post(item.id).is_withdrawn
  })

  // A hire who's caught up has their real plan, or a limit that's raised tonight could get them
  // blamed for what it pushes to tomorrow.
  if caught_up_on < today {
    held = progress.held_ids()
    for id in held { @keep(progress.item(id, first_day: today), today, today) }
    waiting.retain(post => not held.has(post.item.id))
  } else {
    @use_limit_of(progress, today)
  }

  items = waiting.map(post => Item {
    ..post.item,
    needs: post.item.needs.filter(needed => not @has_day(needed)),
    first_day: today,
  })

  for slot in packing.pack(items, @room) { @place(slot) }
}

fn Hindsight.place(edit self, take slot: Slot) {
  if slot.day is some(day) { @days[slot.item.id] = day }
  @slots.push(slot)
}

pub fn Hindsight.has_day(self, id: Str) -> Bool { @days.has(id) }

pub fn Hindsight.is_done_by(self, id: Str, last_day: Int) -> Bool {
  @days.get(id) is some(day) and day <= last_day
}

// A post that came this evening may be on today's list, but being on time mustn't depend on that.
pub fn Hindsight.is_on_time(self, progress: Progress, id: Str) -> Bool {
  timing = progress.post(id).timing
  day = @days.get(id) else return false
  if day >= arrivals.first_day(@clock, progress, id) { return day <= timing.due_day }
  timing.minutes <= @most_free_for(progress, id)
}

pub fn Hindsight.unread_minutes_before_today(self, progress: Progress) -> Int {
  today = progress.current_day()
  var minutes = 0
  for id, day in @days {
    if day < today and not progress.readings.has(id) { minutes += progress.post(id).timing.minutes }
  }

  minutes
}

// The most that the posts ahead of this one leave free, on any day when it could be read in time.
pub fn Hindsight.most_free_for(self, progress: Progress, id: Str) -> Int {
  var left = copy @room, is_ahead_now = true
  for slot in @slots {
    if slot.item.id == id { is_ahead_now = false }
    day = slot.day else continue
    was_ahead = match @orders.past_order_on(day) {
      some(order) => place_in(order, slot.item.id) < place_in(order, id)
      none => is_ahead_now
    }

    if was_ahead { left.add(day, -slot.item.minutes) }
  }

  timing = progress.post(id).timing
  unlocked_on = timing.prerequisites.filter_map(needed => @days.get(needed)).max() else 1
  var most = 0
  for day in max(arrivals.first_day(@clock, progress, id), unlocked_on)..=timing.due_day {
    most = max(most, left.on(day))
  }

  most
}
