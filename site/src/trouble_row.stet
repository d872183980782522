// Says when a post will be read, and why that isn't in time.
import time { Date }
import ../../src/lateness { Trouble }
import ./wording { short_date }

// The children say what the row is about, which is a post or a hire.
pub view TroubleRow(trouble: Trouble, children: view()) {
  <li class="trouble">
    <div class="two-lines">
      <strong>children()</strong>
      <span class="why">{explain(trouble)}</span>
    </div>
    <span class="when facts">
      <small class="muted">"Due {short_date(trouble.due)}"</small>
      match trouble.planned {
        some(date) => <span class="badge warning">"Planned for {short_date(date)}"</span>
        none => <span class="badge danger">"Can't fit"</span>
      }
    </span>
  </li>
}

fn explain(trouble: Trouble) -> Text {
  match trouble.cause {
    :too_long(limit) => "It takes {trouble.minutes} min, and their daily limit is {limit}."
    :needs_too_long(title) => "It has to follow “{title}”, which is longer than their daily limit."
    :posted_late(date) => "It was posted or retimed {too_late(date, trouble.due)} it was due."
    :scheduled_late(date) =>
      "Their plan began, or began again, {too_late(date, trouble.due)} this was due."
    :gained_late(date) => "It only became theirs {too_late(date, trouble.due)} it was due."
    :fell_behind => "They've fallen behind. It would be on time if they had kept up."
    :waits_for(title) => "It has to follow “{title}”, which only finds room after this is due."
    :crowded(0) => "Other posts fill every day on which it could be read in time."
    :crowded(free) =>
      "It takes {trouble.minutes} min, and no day that's early enough has over {free} free."
  }
}

fn too_late(date: Date, due: Date) -> Text {
  "on {short_date(date)}, " + if date > due { "after" } else { "after work on the day" }
}
