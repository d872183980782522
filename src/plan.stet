// A hire's plan. It's never saved, but is worked out from what they've read and begun whenever it's
// needed, so it can't be out of date, and a hire who falls behind is planned again with no job to
// run.
import time { Date }
import ./packing { Item, Room, Slot, day_of, minutes_on }
import ./prerequisites
import ./rows { DueDay, Hire, Post, Reading }
import ./workdays

// All that a plan is made from. It has a copy of each post that's for the hire or that they've
// read, so take the hires one at a time.
pub data Progress {
  hire: Hire,
  today: Date,
  posts: Map<Text, Post>,                // by id
  readings: Map<Text, Reading>,          // by post id
  begun: Map<Date, List<Text>> = Map(),  // post ids, in the order that they were first opened
  gained: Map<Text, Moment> = Map(),     // when a change of teams or audience made a post theirs
}

// Gives each unread post a working day from today on, or none if it can't fit.
pub fn Progress.plan(self) -> List<Slot> {
  // What has been read never comes back, and nothing else is dropped.
  claim result.map(slot => slot.item.id) == @unread_ids()
  claim every slot in result { not @readings.has(slot.item.id) }

  // Apart from those that are held, the posts stay in reading order.
  claim every j in 0..result.size {
    every i in 0..j {
      @held_ids().has(result[i].item.id)
        or prerequisites.comes_before(@reading_order(), result[i].item.id, result[j].item.id)
    }
  }

  // No post is planned twice.
  claim every j in 0..result.size {
    every i in 0..j { result[i].item.id != result[j].item.id }
  }

  // No day is given reading that takes it over the limit, counting what was already read on it.
  claim every slot in result {
    @posts.get(slot.item.id)?.timing.minutes == slot.item.minutes
  }

  claim every day: Int {
    minutes_on(result, day) <= max(0, @hire.schedule.daily_limit - @minutes_read_on(day))
  }

  // Nothing is planned for a day that has gone, or for before the hire starts.
  claim every slot in result {
    if slot.day is some(day) { day >= 1 and day >= @day_on(@today) }
  }

  // A post comes after each of its unread prerequisites, on the same day or a later one.
  claim every i, slot in result {
    if slot.day is some(day) { @is_unlocked_by(slot.item.id, day, result[..i]) }
  }

  // A post takes the first day that it can. On each one before, it's still locked, or what was read
  // and the posts ahead of it leave too little room.
  claim every i, slot in result {
    if slot.day is some(day) {
      every sooner in max(1, @day_on(@today))..day {
        not @is_unlocked_by(slot.item.id, sooner, result[..i])
          or @minutes_read_on(sooner) + minutes_on(result[..i], sooner) + slot.item.minutes
            > @hire.schedule.daily_limit
      }
    }
  }

  // A post is left out just if it's over the limit, or the posts ahead of it never unlock it.
  claim every i, slot in result {
    (slot.day is none)
      == (slot.item.minutes > @hire.schedule.daily_limit
        or not @is_unlocked_by(slot.item.id, Int.max_value(), result[..i]))
  }

  items = @unread_ids().map(id => @item(id, first_day: @current_day()))
  slots = packing.pack(items, @room_left())
  prove every slot in slots { slot.item.first_day == max(1, @day_on(@today)) }
  prove every slot in slots {
    @posts.get(slot.item.id) is some(post) and every needed in slot.item.needs {
      post.timing.prerequisites.has(needed) and not @readings.has(needed)
    }
  }

  slots
}

// A post that holds its place is planned for today.
pub proof fn plans_held_for_today(progress: Progress, plan: List<Slot>, at: Int) {
  require progress.plan() returns _ and progress.plan() == plan
  require progress.held_ids() returns _ and 0 <= at < progress.held_ids().size
  claim plan.get(at) is some(slot)
    and slot.item.id == progress.held_ids().keys()[at]
    and slot.day == progress.day_on(progress.today)

  ids = progress.held_ids().keys()
  today = progress.current_day()
  prove every i in 0..ids.size { i < plan.size and plan[i].item.id == ids[i] }
  prove progress.may_hold(ids[at]) and today == progress.day_on(progress.today)
  takes_at_most_their_minutes(progress, plan, ids, today, at)
  prove ids[..at + 1].sum(id => progress.minutes_of(id)) <= ids.sum(id => progress.minutes_of(id))
  prove minutes_on(plan[..at], today) + plan[at].item.minutes <= progress.room_left().on(today)
  prove progress.is_unlocked_by(ids[at], today, plan[..at])
}

proof fn takes_at_most_their_minutes(
  progress: Progress,
  plan: [Slot],
  ids: [Text],
  day: Int,
  count: Int,
) {
  require 0 <= count <= min(plan.size, ids.size)
  require every i in 0..count { plan[i].item.minutes == progress.minutes_of(ids[i]) }
  claim minutes_on(plan[..count], day) <= ids[..count].sum(id => progress.minutes_of(id))

  if count > 0 {
    takes_at_most_their_minutes(progress, plan, ids, day, count - 1)
  }
}

// No hire is kept from a post that they could read: one that's short enough is only left out along
// with a prerequisite. `State.invariants` checks what this asks of the saved posts.
pub proof fn leaves_out_only_what_cannot_fit(
  progress: Progress,
  depths: Map<Text, Int>,
  plan: List<Slot>,
  at: Int,
) {
  require prerequisites.shows_no_circle(depths, progress.posts)
  require every post_id, post in progress.posts {
    post.is_withdrawn
      or progress.readings.has(post_id)
      or every needed in post.timing.prerequisites {
        progress.posts.get(needed)?.is_withdrawn == false
      }
  }

  require progress.plan() returns _ and progress.plan() == plan
  require plan.get(at) is some(slot) and slot.day is none
  require plan[at].item.minutes <= progress.hire.schedule.daily_limit

  claim progress.posts.get(plan[at].item.id) is some(post) and any other in plan {
    other.day is none and post.timing.prerequisites.has(other.item.id)
  }

  id = plan[at].item.id
  prove progress.posts.get(id)?.is_withdrawn == false
  needs = progress.posts[id].timing.prerequisites
  prove not progress.hire.is_finished
  unfit = progress.unfit_ids()
  if unfit.has(id) {
    gives_no_day_to_unfit(progress, plan, plan.size)
    prove any needed in needs { unfit.has(needed) and not progress.readings.has(needed) }
    prove every needed in needs {
      progress.readings.has(needed) or any other in plan { other.item.id == needed }
    }

    return
  }

  prove not progress.held_ids().has(id)
  prove every needed in needs {
    prerequisites.comes_before(progress.reading_order(), needed, id)
  }

  prove every needed in needs {
    progress.readings.has(needed) or any other in plan { other.item.id == needed }
  }

  prove every i in at..plan.size { not needs.has(plan[i].item.id) }
  prove every needed in needs {
    progress.readings.has(needed) or any i, other in plan { i < at and other.item.id == needed }
  }

  prove every i in 0..at {
    plan[..at][i].day is none or day_of(plan[..at], plan[i].item.id) is not none
  }
}

proof fn gives_no_day_to_unfit(progress: Progress, plan: List<Slot>, count: Int) {
  require progress.plan() returns _ and progress.plan() == plan
  require progress.unfit_ids() returns _
  require 0 <= count <= plan.size
  claim every i in 0..count {
    if progress.unfit_ids().has(plan[i].item.id) { plan[i].day is none }
  }

  if count > 0 { gives_no_day_to_unfit(progress, plan, count - 1) }
}

// Whether each of the post's prerequisites is read, or is planned in `ahead` by that day.
spec fn Progress.is_unlocked_by(self, id: Text, day: Int, ahead: [Slot]) -> Bool {
  @posts.get(id) is some(post) and every needed in post.timing.prerequisites {
    @readings.has(needed) or (day_of(ahead, needed) is some(planned) and planned <= day)
  }
}

// The posts that the hire still has to read: those that are held, and then the rest in reading
// order.
pub fn Progress.unread_ids(self) -> List<Text> {
  claim every id: Text {
    result.has(id)
      == (not @hire.is_finished and @posts.get(id)?.is_withdrawn == false and not @readings.has(id))
  }

  claim @held_ids() returns _ and (@hire.is_finished or @reading_order() returns _)
  claim every i, id in @held_ids().keys() { result.get(i) == id }
  claim every j in 0..result.size {
    every i in 0..j { result[i] != result[j] }
  }

  claim every j in 0..result.size {
    every i in 0..j {
      @held_ids().has(result[i])
        or prerequisites.comes_before(@reading_order(), result[i], result[j])
    }
  }

  held = @held_ids()
  if @hire.is_finished { return [] }
  rest = @reading_order().keys().filter(id => @is_to_read(id) and not held.has(id))
  prove every id: Text { rest.has(id) == (@is_to_read(id) and not held.has(id)) }
  prove every j in 0..rest.size {
    every i in 0..j {
      prerequisites.comes_before(@reading_order(), rest[i], rest[j])
    }
  }

  held.keys() + rest
}

fn Progress.is_to_read(self, id: Str) -> Bool {
  not @hire.is_finished and @posts.get(id)?.is_withdrawn == false and not @readings.has(id)
}

// The posts that were begun today and hold their place, in the order that they were first opened.
pub fn Progress.held_ids(self) -> Set<Text> {
  claim every id in result {
    @begun.get(@today) is some(ids) and ids.has(id) and @may_hold(id)
  }

  claim result.keys().sum(id => @minutes_of(id)) <= @room_left().on(@current_day())

  // A post loses its room only to what's been read, and to held posts that were opened before it.
  claim if @begun.get(@today) is some(ids) {
    every at, id in ids {
      if @may_hold(id) and not result.has(id) {
        @minutes_among(result, ids, at) + @minutes_of(id) > @room_left().on(@current_day())
      }
    }
  }

  var held = Set<Text>()
  begun = @begun.get(@today) else return held
  var left = @room_left().on(@current_day())
  for done, id in begun {
    invariant every kept in held { begun[..done].has(kept) and @may_hold(kept) }
    invariant 0 <= left
      and left + held.keys().sum(it => @minutes_of(it)) == @room_left().on(@current_day())
    invariant every at in 0..done {
      if @may_hold(begun[at]) and not held.has(begun[at]) {
        @minutes_among(held, begun, at) + @minutes_of(begun[at]) > @room_left().on(@current_day())
      }
    }

    if not @may_hold(id) { continue }
    minutes = @post(id).timing.minutes
    if minutes <= left and held.add(id) { left -= minutes }
  }

  held
}

spec fn Progress.minutes_of(self, id: Text) -> Int { @posts.get(id)?.timing.minutes else 0 }

// The minutes of the held posts that are among the first `count` that were begun.
spec fn Progress.minutes_among(self, held: Set<Text>, begun: [Text], count: Int) -> Int {
  held.keys()
    .sum(id => if (any i in 0..count { begun.get(i) == id }) { @minutes_of(id) } else { 0 })
}

// Whether the hire could read the post now, if today had room for it.
fn Progress.may_hold(self, id: Str) -> Bool {
  // The claims above and the code both call this, so only this claim would notice a mistake in it.
  claim result
    == (@today.weekday() <= 5
      and @day_on(@today) >= 1
      and not @hire.is_finished
      and not @readings.has(id)
      and @posts.get(id) is some(post)
      and not post.is_withdrawn
      and every needed in post.timing.prerequisites { @readings.has(needed) })

  @date_of(@current_day()) == @today and @is_to_read(id) and @unread_prerequisites(id).is_empty()
}

// Each post's id. A post keeps its place when it's ticked off, so that can't reshuffle the day.
pub fn Progress.reading_order(self) -> Set<Text> {
  claim every id: Text { result.has(id) == @posts.has(id) }

  // A post that no other needs never goes ahead of one that's due sooner, or ties and is older.
  claim every id in result { prerequisites.keeps_its_turn(@posts, Set(), result, id) }

  prerequisites.reading_order(@posts, set_aside: @set_aside_ids())
}

// The order as it was when some posts had these due days, and nothing moved up for those that the
// hire had still to gain.
pub fn Progress.earlier_order(self, due_days: Map<Text, DueDay>, to_gain: Set<Text>) -> Set<Text> {
  var posts = copy @posts
  for id, due_day in due_days { posts[id].timing.due_day = due_day }
  prerequisites.reading_order(posts, set_aside: @set_aside_ids().union(to_gain))
}

// The posts for which no prerequisite moves up.
fn Progress.set_aside_ids(self) -> Set<Text> { @read_out_of_order().union(@unfit_ids()) }

// The posts that were given a prerequisite after the hire had read them.
fn Progress.read_out_of_order(self) -> Set<Text> {
  claim every id in result { @readings.has(id) }

  var ids = Set<Text>()
  for id, reading in @readings {
    if not @was_unlocked_on(id, reading.date) { ids.add(id) }
  }

  ids
}

// Whether the prerequisites that the post has now had been read by the end of that date.
pub fn Progress.was_unlocked_on(self, id: Str, date: Date) -> Bool {
  @posts.get(id) is some(post)
    and post.timing.prerequisites.all(
      needed => @readings.get(needed) is some(it) and it.date <= date
    )
}

// The unread posts that are over the limit, or wait for one that is.
fn Progress.unfit_ids(self) -> Set<Text> {
  claim every id in result { @is_unfit(id, result) }

  var unfit = Set<Text>()
  if not @posts.any((id, _) => @is_unfit(id, unfit)) { return unfit }
  for id in prerequisites.reading_order(@posts, set_aside: Set()) {
    invariant every found in unfit { @is_unfit(found, unfit) }

    if @is_unfit(id, unfit) { unfit.add(id) }
  }

  unfit
}

fn Progress.is_unfit(self, id: Str, known_unfit: Set<Text>) -> Bool {
  post = @posts.get(id) else return false
  not @readings.has(id)
    and (post.timing.minutes > @hire.schedule.daily_limit
      or post.timing.prerequisites.any(needed => known_unfit.has(needed)))
}

pub fn Progress.post(self, id: Str) -> read Post {
  @posts.get(id) else panic("there's no such post")
}

pub fn Progress.item(self, id: Str, first_day: Int) -> Item {
  Item { id, minutes: @post(id).timing.minutes, needs: @unread_prerequisites(id), first_day }
}

fn Progress.unread_prerequisites(self, id: Str) -> List<Text> {
  claim every needed: Text {
    result.has(needed)
      == (@posts.get(id) is some(post)
        and post.timing.prerequisites.has(needed)
        and not @readings.has(needed))
  }

  @post(id).timing.prerequisites.filter(needed => not @readings.has(needed))
}

pub fn Progress.titles_needed_for(self, id: Str) -> List<Text> {
  @unread_prerequisites(id).map(needed => Text(@post(needed).title))
}

// What each day has left, once the reading that was done on it is taken off.
pub fn Progress.room_left(self) -> Room {
  claim result.limit == @hire.schedule.daily_limit
  claim every day: Int {
    result.on(day) == max(0, @hire.schedule.daily_limit - @minutes_read_on(day))
  }

  limit: Int = @hire.schedule.daily_limit
  var spare = Map<Int, Int>()
  readings = @readings.values()
  for done, reading in readings {
    invariant every day: Int {
      (spare.get(day) else limit) == limit - readings[..done].sum(it => @minutes_toward(it, day))
    }

    spare.get_or_insert(@day_on(reading.date), limit) -= reading.minutes
  }

  Room { spare, limit }
}

spec fn Progress.minutes_read_on(self, day: Int) -> Int {
  @readings.values().sum(reading => @minutes_toward(reading, day))
}

spec fn Progress.minutes_toward(self, reading: Reading, day: Int) -> Int {
  if @day_on(reading.date) == day { reading.minutes } else { 0 }
}

// Today's number, or the next working day's if today isn't one.
pub fn Progress.current_day(self) -> Int { max(1, @day_on(@today)) }

pub fn Progress.day_on(self, date: Date) -> Int { workdays.day_on(@hire.schedule.start, date) }
pub fn Progress.date_of(self, day: Int) -> Date { workdays.date_of(@hire.schedule.start, day) }
