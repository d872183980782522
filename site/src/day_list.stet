// One day's posts, as a hire sees them.
import icons { Icon }
import time { Date }
import ../../src/agenda { Day, Entry }
import ./post_parts { DepartmentBadge }
import ./wording

pub view DayList(day: Day, today: Date) {
  <ul class="list">
    for entry in day.entries {
      <EntryRow entry={entry} is_for_today={day.date == today} today={today}/>
    }
  </ul>
}

view EntryRow(entry: Entry, is_for_today: Bool, today: Date) {
  live is_locked = not entry.waits_for.is_empty()
  live can_open = not entry.is_withdrawn and (entry.is_read or (is_for_today and not @is_locked))

  <li class.done={entry.is_read} class.ready={@can_open}>
    <span class="mark">
      if entry.is_read {
        <Icon name={icons.check}/>
      } else if @is_locked {
        <Icon name={icons.lock}/>
      } else if is_for_today {
        <Icon name={icons.book_open}/>
      } else {
        <Icon name={icons.clock}/>
      }
    </span>
    <div class="two-lines">
      if @can_open {
        <a class="title" href="/read/{entry.id}">{entry.title}</a>
      } else {
        <span class="title">{entry.title}</span>
      }
      <span class="facts">
        <DepartmentBadge name={entry.department}/>
        <small class={if not entry.is_read and entry.due < today { "warning" } else { "muted" }}>
          {note(entry, today)}
        </small>
      </span>
    </div>
    <span class="minutes muted">"{entry.minutes} min"</span>
  </li>
}

fn note(entry: Entry, today: Date) -> Text {
  if entry.is_withdrawn { return "read, and since withdrawn" }
  if entry.is_read { return "read" }
  due = wording.due(entry.due, today)
  if entry.waits_for.is_empty() { return due }
  "{due} · opens after {wording.quoted(entry.waits_for)}"
}
