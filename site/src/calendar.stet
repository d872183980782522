// A hire's reading as weeks of five days, with how full each day is.
import icons { Icon }
import time { Date }
import ../../src/agenda { Agenda, Day, Entry }
import ./entries { can_open, minutes_in }
import ./wording

// With `has_links`, the posts that the hire can open are links.
pub view Calendar(agenda: Agenda, has_links: Bool = false) {
  live mondays = Set.of(agenda.days.map(day => day.date.monday())).keys()

  <div class="weeks">
    for monday in @mondays key monday {
      <ol class="week" aria-label="Week of {wording.short_date(monday)}">
        for offset in 0..5 {
          date = monday.plus_days(offset) else continue
          day: read Day? = agenda.days.first_where(it => it.date == date)
          <li
            class="day"
            class.free={day is none}
            aria-current={if date == agenda.today.date { "date" }}
          >
            <h3>
              {if date == agenda.today.date { "Today" } else { wording.short_date(date) }}
            </h3>
            if day is some(busy) {
              <DayPosts day={busy} today={agenda.today.date} has_links={has_links}/>
            }
          </li>
        }
      </ol>
    }
  </div>
}

view DayPosts(day: Day, today: Date, has_links: Bool) {
  live minutes = minutes_in(day.entries)

  <small class="load muted">"{@minutes} of {day.limit} min"</small>
  <progress aria-hidden="true" max={day.limit} value={@minutes}></progress>
  for entry in day.entries {
    is_late = day.date > entry.due
    <div class="post" class.done={entry.is_read} class.late={is_late and not entry.is_read}>
      if has_links and can_open(entry, day.date, today) {
        <a class="title" href="/read/{entry.id}">{entry.title}</a>
      } else {
        <span class="title">{entry.title}</span>
      }
      <small class="muted">"{entry.department} · {entry.minutes} min"</small>
      if entry.is_read {
        <small class="state success">
          <Icon name={icons.check}/>if is_late { "Read late" } else { "Read" }
        </small>
      } else if is_late {
        <small class="state warning">
          <Icon name={icons.clock_alert}/>"Due {wording.short_date(entry.due)}"
        </small>
      }
    </div>
  }
}
