// A hire's reading day by day, with what they've read and what's planned.
import time { Date }
import ./plan { Progress }

pub data Entry {
  key id: Text,
  title: Text,
  department: Text,
  minutes: Int,
  due: Date,
  is_read: Bool,
  is_withdrawn: Bool,
  waits_for: List<Text>,  // the titles of the posts that keep it locked
}

pub data Day { key date: Date, number: Int, limit: Int, entries: List<Entry> }

pub data Agenda {
  today: Day,
  first_date: Date,
  is_finished: Bool,
  days: List<Day>,         // those that have reading, in order
  unplanned: List<Entry>,  // what can't fit
}

pub fn Agenda.new(progress: Progress) -> Agenda {
  planned = Map.of(progress.plan(), slot => (copy slot.item.id, slot.day))
  var by_date = Map<Date, List<Entry>>(), unplanned = List<Entry>()
  for id, _ in progress.posts {
    if progress.readings.get(id) is some(reading) {
      by_date.get_or_insert(reading.date, []).push(Entry(progress, id))
    } else if planned.get(id) is some(some(day)) {
      by_date.get_or_insert(progress.date_of(day), []).push(Entry(progress, id))
    } else if planned.has(id) {
      unplanned.push(Entry(progress, id))
    }
  }

  Agenda {
    today: Day(progress, progress.today, by_date.get(progress.today) else []),
    first_date: progress.date_of(1),
    is_finished: progress.hire.is_finished,
    days: by_date.map((date, entries) => Day(progress, date, entries)).sorted_by(day => day.date),
    unplanned,
  }
}

fn Day.new(progress: Progress, date: Date, entries: [Entry]) -> Day {
  Day { date, number: progress.day_on(date), limit: progress.hire.limit_on(date), entries }
}

fn Entry.new(progress: Progress, id: Str) -> Entry {
  post = progress.post(id)
  is_read = progress.readings.has(id)
  Entry {
    id,
    title: post.title,
    department: post.department,
    minutes: progress.readings.get(id)?.minutes else post.timing.minutes,
    due: progress.date_of(post.timing.due_day),
    is_read,
    is_withdrawn: post.is_withdrawn,
    waits_for: if is_read { [] } else { progress.titles_needed_for(id) },
  }
}
