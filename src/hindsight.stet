// The plan that a hire would have now if they had filled each earlier day. A post that's late even
// in this plan isn't late because of them.
import time { Date }
import zone { Zone }
import ./packing { Room, Slot }
import ./plan { Progress }

// `days` has a day for each post that's read or can fit, and `slots` has just the unread ones.
pub type Hindsight { days: Map<Text, Int>, slots: List<Slot>, room: Room, zone: Zone }

pub fn Hindsight.new(progress: Progress) -> Hindsight {
  var made = Hindsight {
    days: Map(),
    slots: [],
    room: room_as_it_was(progress),
    zone: progress.hire.zone(),
  }

  for id, _ in progress.posts { made.move_up_if_read(progress, id) }

  items = progress.unread_ids().map(id => progress.item(id, made.first_chance(progress, id)))
  made.slots = packing.pack(items, made.room)
  for slot in made.slots {
    if slot.day is some(day) { made.days[slot.item.id] = day }
  }

  made
}

// Each earlier day is judged by the limit that it had.
fn room_as_it_was(progress: Progress) -> Room {
  var room = progress.room_left()
  for day in 1..progress.current_day() {
    room.add(day, progress.hire.limit_on(progress.date_of(day)) - room.limit)
  }

  room
}

// A post that was read later than it could have been took that day's room from the others.
fn Hindsight.move_up_if_read(edit self, progress: Progress, id: Str) {
  reading = progress.readings.get(id) else return
  read_on = progress.day_on(reading.date)
  var day = min(@first_chance(progress, id), read_on)
  while day < read_on and @room.on(day) < reading.minutes { day += 1 }
  @room.add(read_on, reading.minutes)
  @room.add(day, -reading.minutes)
  @days[id] = day
}

// The first day on which both the post and the hire's plan existed, and its prerequisites were
// done.
fn Hindsight.first_chance(self, progress: Progress, id: Str) -> Int {
  post = progress.post(id)
  both_existed = @date_at(max(post.timed_at, progress.hire.scheduled_at))
  days_needed = post.timing.prerequisites.filter_map(needed => @days.get(needed))
  max(max(1, progress.day_on(both_existed)), days_needed.max() else 1)
}

pub fn Hindsight.date_at(self, moment: Moment) -> Date { @zone.to_local(moment).date }

pub fn Hindsight.has_day(self, id: Str) -> Bool { @days.has(id) }

pub fn Hindsight.is_done_by(self, id: Str, last_day: Int) -> Bool {
  @days.get(id) is some(day) and day <= last_day
}

pub fn Hindsight.unread_minutes_before(self, today: Int) -> Int {
  @slots.filter(slot => slot.day is some(day) and day < today).sum(slot => Int(slot.item.minutes))
}

// The most that the posts ahead of this one leave free, on any day when it could be read in time.
pub fn Hindsight.most_free_for(self, progress: Progress, id: Str) -> Int {
  var left = copy @room
  for slot in @slots {
    if slot.item.id == id { break }
    if slot.day is some(day) { left.add(day, -slot.item.minutes) }
  }

  var most = 0
  for day in @first_chance(progress, id)..=progress.post(id).timing.due_day {
    most = max(most, left.on(day))
  }

  most
}
