// A hire's reading day by day, with what they've read and what's planned.
import time { Date }
import ./packing { Slot }
import ./plan { Progress }

pub data Entry {
  key id: Text,
  title: Text,
  department: Text,
  minutes: Int,
  due: Date,
  is_read: Bool,
  is_withdrawn: Bool,
  waits_for: List<Text>,  // the titles of the posts that keep it locked
}

pub data Day { key date: Date, number: Int, limit: Int, entries: List<Entry> }

pub data Agenda {
  today: Day,
  first_date: Date,
  is_finished: Bool,
  days: List<Day>,         // those that have reading, in order
  unplanned: List<Entry>,  // what can't fit
}

pub fn Agenda.new(progress: Progress) -> Agenda {
  claim result.shows(progress)

  plan = progress.plan()
  planned = days_by_id(plan)
  var by_date = Map<Date, List<Entry>>(), unplanned = List<Entry>()
  order = progress.reading_order()
  for id in order {
    invariant every date: Date {
      every post_id: Text {
        times_listed(by_date.get(date) else [], post_id)
          == once_if(not _rest.has(post_id) and belongs_on(progress, plan, post_id, date))
      }
    }

    invariant every post_id: Text {
      times_listed(unplanned, post_id)
        == once_if(not _rest.has(post_id) and has_no_day(plan, post_id))
    }

    if progress.readings.get(id) is some(reading) {
      by_date.get_or_insert(reading.date, []).push(Entry(progress, id))
    } else if planned.get(id) is some(some(day)) {
      by_date.get_or_insert(progress.date_of(day), []).push(Entry(progress, id))
    } else if planned.has(id) {
      unplanned.push(Entry(progress, id))
    }
  }

  Agenda {
    today: Day(progress, progress.today, by_date.get(progress.today) else []),
    first_date: progress.date_of(1),
    is_finished: progress.hire.is_finished,
    days: in_date_order(progress, by_date),
    unplanned,
  }
}

// Each post is listed once, on the date when it was read or is planned, or else as unplanned.
pub spec fn Agenda.shows(self, progress: Progress) -> Bool {
  plan = progress.plan()
  @today.date == progress.today
    and @today.lists_its_posts(progress, plan)
    and every day in @days { day.lists_its_posts(progress, plan) }
    and has_no_date_twice(@days)
    and every id: Text {
      times_listed(@unplanned, id) == once_if(has_no_day(plan, id)) and every date: Date {
        if belongs_on(progress, plan, id, date) {
          any day in @days { day.date == date }
        }
      }
    }
}

pub spec fn Agenda.lists(self, id: Text) -> Bool {
  times_listed(@today.entries, id) + times_listed(@unplanned, id) > 0
    or any day in @days { times_listed(day.entries, id) > 0 }
}

spec fn Day.lists_its_posts(self, progress: Progress, plan: [Slot]) -> Bool {
  every id: Text {
    times_listed(@entries, id) == once_if(belongs_on(progress, plan, id, @date))
  }
}

spec fn belongs_on(progress: Progress, plan: [Slot], id: Text, date: Date) -> Bool {
  if progress.readings.get(id) is some(reading) {
    progress.posts.has(id) and reading.date == date
  } else {
    date.weekday() <= 5
      and any slot in plan { slot.item.id == id and slot.day == progress.day_on(date) }
  }
}

spec fn has_no_day(plan: [Slot], id: Text) -> Bool {
  any slot in plan { slot.item.id == id and slot.day is none }
}

spec fn has_no_date_twice(days: [Day]) -> Bool {
  every j in 0..days.size {
    every i in 0..j { days[i].date != days[j].date }
  }
}

spec fn times_listed(entries: [Entry], id: Text) -> Int { entries.count(entry => entry.id == id) }

spec fn once_if(is_so: Bool) -> Int {
  if is_so { 1 } else { 0 }
}

fn days_by_id(plan: [Slot]) -> Map<Text, Int?> {
  proved require every j in 0..plan.size {
    every i in 0..j { plan[i].item.id != plan[j].item.id }
  }

  claim every slot in plan { result.get(slot.item.id) == some(slot.day) }
  claim every id, _ in result {
    any slot in plan { slot.item.id == id }
  }

  Map.of(plan, slot => (copy slot.item.id, slot.day))
}

fn in_date_order(progress: Progress, by_date: Map<Date, List<Entry>>) -> List<Day> {
  claim every day in result { by_date.get(day.date) == day.entries }
  claim every date, _ in by_date {
    any day in result { day.date == date }
  }

  claim has_no_date_twice(result)

  days = by_date.map((date, entries) => Day(progress, date, entries))
  prove has_no_date_twice(days)
  days.sorted_by(day => day.date)
}

fn Day.new(progress: Progress, date: Date, entries: [Entry]) -> Day {
  Day { date, number: progress.day_on(date), limit: progress.hire.limit_on(date), entries }
}

fn Entry.new(progress: Progress, id: Str) -> Entry {
  post = progress.post(id)
  is_read = progress.readings.has(id)
  Entry {
    id,
    title: post.title,
    department: post.department,
    minutes: progress.readings.get(id)?.minutes else post.timing.minutes,
    due: progress.date_of(post.timing.due_day),
    is_read,
    is_withdrawn: post.is_withdrawn,
    waits_for: if is_read { [] } else { progress.titles_needed_for(id) },
  }
}
