// Generated weeks, in which a hire has a twin who never leaves anything on a day's list. How far
// behind the hire is, and what's put down to that, are compared with how the twin really fared.
import ./lateness { minutes_behind, troubles }
import ./plan { DayInMarch, Sketch, SomeLimit, posts_from, starting, tick }
import ./workdays { march }

// The posts on today's list that aren't locked.
fn ready(progress: Progress) -> List<Text> {
  progress.plan()
    .filter(slot => slot.day is some(day) and progress.date_of(day) == progress.today)
    .filter(slot => slot.item.needs.is_empty())
    .map(slot => copy slot.item.id)
}

fn read_all(edit progress: Progress) {
  while ready(progress).first() is some(id) { tick(edit progress, id) }
}

// The minutes that the twin has read, and the hire hasn't.
fn minutes_missed(hire: Progress, twin: Progress) -> Int {
  hire.unread_ids().sum(id => Int(twin.readings.get(id)?.minutes else 0))
}

fn expect_judged_by_twin(hire: Progress, twin: Progress) {
  expect minutes_behind(hire) == minutes_missed(hire, twin)
  for trouble in troubles(hire) {
    is_on_time_for_twin = match twin.readings.get(trouble.post_id) {
      some(reading) => reading.date <= trouble.due
      none => troubles(twin).all(it => it.post_id != trouble.post_id)
    }

    expect (trouble.cause is :fell_behind) == is_on_time_for_twin
  }
}

type Event = nothing | read_one(u8) | read_all

test "a hire is behind by just what their twin has read, and is blamed for just what that costs" (
  sketches: [Sketch; 8],
  limit: SomeLimit,
  days: [[Event; 2]; 10],
) {
  var hire = starting(posts_from(sketches))
  hire.hire.schedule.daily_limit = limit
  var twin = copy hire
  for i, events in days {
    (hire.today, twin.today) = (march(i + 1), march(i + 1))
    is_level = minutes_missed(hire, twin) == 0
    if is_level { twin = copy hire }
    for event in events {
      match event {
        :nothing => {}
        :read_one(n) => {
          open = ready(hire)
          if not open.is_empty() { tick(edit hire, open[Int(n) % open.size]) }
        }
        :read_all => read_all(edit hire)
      }

      expect_judged_by_twin(hire, twin)
    }

    read_all(edit twin)
  }
}
