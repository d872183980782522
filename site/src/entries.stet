// What the screens work out from the entries in an agenda.
import time { Date }
import ../../src/agenda { Agenda, Entry }

pub fn minutes_in(entries: [Entry]) -> Int { entries.sum(entry => entry.minutes) }

pub fn minutes_read_in(entries: [Entry]) -> Int { minutes_in(entries.filter(it => it.is_read)) }

pub fn all_entries(agenda: Agenda) -> List<Entry> {
  agenda.days.flat_map(day => copy day.entries) + agenda.unplanned
}

// `date` is when it was read or is planned.
pub fn can_open(entry: Entry, date: Date, today: Date) -> Bool {
  date <= today and entry.waits_for.is_empty() and not entry.is_withdrawn
}

// A prerequisite comes earlier in the list, so the first unread post is never locked.
pub fn next_to_read(agenda: Agenda) -> Entry? {
  agenda.today.entries.first_where(it => not it.is_read)
}
