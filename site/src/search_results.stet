// The posts in which a hire's phrase is found.
import calls
import time { Date }
import ../../src/search { Found }
import ./entries { can_open }
import ./post_parts { DepartmentBadge }
import ./wording

pub view SearchResults(typed: Text, today: Date) {
  live latest = Server.search.my_posts(typed)
  live kept = calls.keep_previous(@latest)  // Otherwise they would blink at each key.

  if @latest.failure is some(error) {
    <p class="alert warning" role="alert">{error.message}</p>
  } else if @kept.value is some(results) {
    <p role="status" class={if results.is_empty() { "empty" } else { "muted" }}>
      if results.is_empty() {
        "Nothing found"
      } else {
        "{results.size.with_noun("post", "posts")} found"
      }
    </p>
    if not results.is_empty() {
      <ol class="list card" aria-label="Results" aria-busy={@kept.is_stale}>
        for found in results key found.entry.id { <ResultRow found={found} today={today}/> }
      </ol>
    }
  }
}

view ResultRow(found: Found, today: Date) {
  live entry = found.entry

  <li>
    <div class="two-lines">
      if found.date is some(date) and can_open(@entry, date, today) {
        <a class="title" href="/read/{@entry.id}">{@entry.title}</a>
      } else {
        <span class="title">{@entry.title}</span>
      }
      <span class="facts">
        <DepartmentBadge name={@entry.department}/>
        <small class="muted">{when(found)}</small>
      </span>
      if found.passage is some(passage) {
        <p class="passage">{passage.before}<mark>{passage.matched}</mark>{passage.after}</p>
      }
    </div>
  </li>
}

fn when(found: Found) -> Text {
  date = found.date else return "Can't fit in your daily limit"
  "{if found.entry.is_read { "Read on" } else { "Planned for" }} {wording.short_date(date)}"
}
