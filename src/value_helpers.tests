// What the tests share that needs no server: dates, plans, and the values that are generated.
import time { Date }
import ./phrases { Passage }
import ./plan { Progress }
import ./rows { DueDay, Hire, Minutes, Post, Reading, Schedule, Timing }

// The first of March 2027 is a Monday, and it's the day on which a scene begins.
pub fn march(day: Int) -> Date { Date.of(2027, 3, day) else panic("March has no such day") }

// Writes the match in square brackets.
pub fn marked(passage: Passage?) -> Text? {
  passage.map(it => "{it.before}[{it.matched}]{it.after}")
}

// ## Plans

// In these tests a post's title is also its id.
pub fn post(
  title: Str,
  minutes: Minutes,
  due: DueDay,
  needs: List<Text> = [],
  posted: Date = march(1),
) -> Post {
  timing = Timing { minutes, due_day: due, prerequisites: needs }
  Post { author_id: "ann", title, department: "People", timing, timed_at: posted.start_of_day() }
}

// A hire who has 30 minutes a day, and has read nothing.
pub fn starting(posts: [Post], today: Date = march(1), start: Date = march(1)) -> Progress {
  Progress {
    hire: Hire {
      schedule: Schedule { start, daily_limit: 30, zone: "UTC" },
      scheduled_at: Moment.epoch(),
    },
    today,
    posts: Map.of(posts, it => (Text(it.title), copy it)),
    readings: Map(),
  }
}

pub fn tick(edit progress: Progress, id: Str) {
  minutes = progress.post(id).timing.minutes
  progress.readings[id] = Reading { hire_id: "hal", date: progress.today, minutes }
}

pub fn begin(edit progress: Progress, id: Str) {
  progress.begun.get_or_insert(progress.today, []).push(id)
}

// ## Generated values

// Samoa and Kiribati are 25 hours apart, so a move can skip a whole date.
pub table Place | zone: Str {
  london        | "UTC"
  samoa         | "Pacific/Pago_Pago"
  california    | "America/Los_Angeles"
  auckland      | "Pacific/Auckland"
  kiribati      | "Pacific/Kiritimati"
}

pub type SomeMinutes = Int where 1 <= it <= 33
pub type SomeLimit = Int where 1 <= it <= 60
pub type DayInMarch = Int where 1 <= it <= 14
type SomeDay = Int where 1 <= it <= 8

pub data Sketch { minutes: SomeMinutes, due: SomeDay, needs: List<u8> }

// A post only needs ones before it in the list, so there's no circle. The ids are in another order.
pub fn posts_from(sketches: [Sketch]) -> List<Post> {
  var posts = List<Post>()
  for i, sketch in sketches[..min(sketches.size, 20)] {
    needs =
      sketch.needs[..min(sketch.needs.size, min(i, 2))].map(n => Text(posts[Int(n) % i].title))
    posts.push(post("{(i * 7 + 5) % 20}", sketch.minutes, sketch.due, needs))
  }

  posts
}
