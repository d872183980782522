// How dates and titles are written on every screen.
import locale
import time { Date }

// As in "Mon, Mar 1".
pub fn short_date(date: Date) -> Text {
  "{locale.date(date, :short_weekday)}, {locale.date(date, :month_and_day)}"
}

// As in "Monday, Mar 1".
pub fn long_date(date: Date) -> Text {
  "{locale.date(date, :weekday)}, {locale.date(date, :month_and_day)}"
}

pub fn due(date: Date, today: Date) -> Text {
  if date == today { return "due today" }
  if date < today { "was due {short_date(date)}" } else { "due {short_date(date)}" }
}

pub fn quoted(titles: [Text]) -> Text { locale.list(titles.map(title => "“{title}”")) }
