// A hire opens their posts and ticks them off. None of these takes a hire's id, so nobody can ask
// about another person's reading, or do it for them.
import calls { Seen }
import time { Date, Milliseconds }
import server/backend { Now, Tx, User }
import ./access
import ./account
import ./agenda { Agenda }
import ./rows { Minutes, Reading }
import ./state { State }
import ./workdays

// This is none until a coordinator has given them a schedule.
export query my_agenda(user: User, db: State, now: Now) -> Agenda? {
  claim succeeds and match access.own_progress(db, user, now) {
    some(progress) => result is some(agenda) and agenda.shows(progress)
    none => result is none
  }

  // It lists no post that isn't for them, unless they've read it.
  claim if succeeds and result is some(agenda) {
    every id: Text { access.may_know_of(db, user.id, id) or not agenda.lists(id) }
  }

  Agenda(try access.own_progress(db, user, now))
}

// A post as the hire read it. If its author changes this meanwhile, the tick is refused once.
pub data Content { id: Text, title: Text, text: Text, minutes: Minutes }

pub data OpenPost { content: Content, department: Text, author: Text, read_on: Date? }

export query open(user: User, db: State, now: Now, id: Text) -> OpenPost {
  opened(db, user, id, now)
}

fn opened(db: State, user: User, id: Str, now: Moment) -> OpenPost {
  text = access.text_for_hire(db, user, id, now)
  post = db.posts.get(id) else panic("its text has just been found")
  OpenPost {
    content: Content { id, title: post.title, text, minutes: post.timing.minutes },
    department: post.department,
    author: account.name_of(db, post.author_id),
    read_on: db.readings.get((user.id, id))?.date,
  }
}

// A query saves nothing, so the page sends this as it shows an unread post. That then keeps its
// place for the rest of the hire's day. The page says how long ago the hire came to it, and not
// when, since its clock may be wrong.
export mutation begin(
  user: User,
  edit db: State,
  edit tx: Tx,
  id: Text,
  came_ago: Milliseconds = 0s,
) {
  // An unread post is saved as begun today, after those that already were, just if they came today.
  claim if succeeds and not db.has_read(user.id, id) and db.hires.row(user.id) is some(hire) {
    key = (user.id, hire.date_at(tx.now))
    earlier = (old db).begun.row(key) else []
    if hire.date_at(tx.now - came_ago) == hire.date_at(tx.now) {
      db.begun.row(key) is some(ids)
        and ids == if earlier.has(id) { earlier } else { earlier + [id] }
    } else {
      db.begun.row(key) == (old db).begun.row(key)
    }
  }

  if opened(db, user, id, tx.now).read_on is not none { return }
  hire = db.hires.get(user.id) else panic("only a hire can open a post")
  today = hire.date_at(tx.now)
  if hire.date_at(tx.now - came_ago) != today { return }
  var ids = db.begun.get((user.id, today)) else []
  if ids.has(id) { return }
  ids.push(id)
  db.begun.put((user.id, today), ids)
}

export mutation mark_read(user: User, edit db: State, edit tx: Tx, seen: Seen<Content>) {
  // A tick that's accepted is saved. A new one counts for the post's whole reading time, which the
  // rule about the daily limit takes on trust.
  claim if succeeds {
    db.readings.row((user.id, seen.value.id)) is some(reading)
      and ((old db).has_read(user.id, seen.value.id)
        or db.posts.row(seen.value.id)?.timing.minutes == reading.minutes)
  }

  id = seen.value.id
  if db.has_read(user.id, id) { return }  // They've ticked it on another device.
  content = opened(db, user, id, tx.now).content
  seen.check_unchanged(
    content,
    message: "This post has just been edited. Look it over, and mark it again.",
  )

  // The plan only offers what passes these tests. Making them here too means that the rules about
  // saved reading don't depend on the planner.
  hire = db.hires.get(user.id) else panic("only a hire can open a post")
  date = hire.date_at(tx.now)
  total = (db.minutes_read.get((user.id, date)) else 0) + content.minutes
  if not workdays.is_working_day(date)
      or date < hire.schedule.start
      or total > hire.schedule.daily_limit {
    fail calls.forbidden("There's no room for that post today.")
  }

  db.readings.insert((user.id, id), Reading { hire_id: user.id, date, minutes: content.minutes })
  db.minutes_read.put((user.id, date), total)
}
