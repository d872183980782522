// A plain planner, written from NOTES.md, for the real one to be compared with. It mustn't call any
// of the program's code, or one slip would change both.
import time { Date }
import ./rows { Post, Reading, Schedule }

// The ids of the unread posts, in the order that they should be read.
pub fn order(posts: Map<Text, Post>, readings: Map<Text, Reading>, limit: Int) -> List<Text> {
  unread = posts.filter((id, post) => not post.is_withdrawn and not readings.has(id))
  var ordered = List<Text>()
  loop {
    var next = due_soonest(unread, unread.keys(), ordered) else return ordered
    while fits(unread, next, limit) {
      next = due_soonest(unread, still_needed(unread, next), ordered) else break
    }

    ordered.push(next)
  }
}

fn still_needed(unread: Map<Text, Post>, id: Str) -> List<Text> {
  unread[id].timing.prerequisites.filter(needed => unread.has(needed))
}

fn fits(unread: Map<Text, Post>, id: Str, limit: Int) -> Bool {
  unread[id].timing.minutes <= limit
    and still_needed(unread, id).all(needed => fits(unread, needed, limit))
}

fn due_soonest(posts: Map<Text, Post>, ids: [Text], taken: [Text]) -> Text? {
  ids.filter(id => not taken.has(id)).min_by(id => (posts[id].timing.due_day, copy id))
}

// Fills one date at a time, as a person with the list and a calendar would. It returns the unread
// posts in the order that they get their turns, each with its date if it gets one.
pub fn plan(
  posts: Map<Text, Post>,
  schedule: Schedule,
  readings: Map<Text, Reading>,
  today: Date,
  begun_today: [Text] = [],
) -> List<(Text, Date?)> {
  unread = order(posts, readings, schedule.daily_limit)
  var planned = Map<Text, Date>(), kept = List<Text>()
  for date in weekdays_from(max(today, schedule.start), posts.size) {
    var left: Int = schedule.daily_limit
    for _, reading in readings {
      if reading.date == date { left -= reading.minutes }
    }

    for id in begun_today.filter(it => date == today and unread.has(it)) {
      timing = posts[id].timing
      is_open = timing.prerequisites.all(needed => readings.has(needed))
      if planned.has(id) or not is_open or timing.minutes > left { continue }
      planned[id] = date
      left -= timing.minutes
      kept.push(id)
    }

    for id in unread {
      timing = posts[id].timing
      is_open = timing.prerequisites.all(needed => readings.has(needed) or planned.has(needed))
      if planned.has(id) or not is_open or timing.minutes > left { continue }
      planned[id] = date
      left -= timing.minutes
    }
  }

  (kept + unread.filter(id => not kept.has(id))).map(id => (copy id, planned.get(id)))
}

pub fn weekdays_from(first: Date, count: Int) -> List<Date> {
  var dates = List<Date>(), date = first
  while dates.size < count {
    if date.weekday() < 6 { dates.push(date) }
    date = date.plus_days(1) else panic("tests stay in this century")
  }

  dates
}
