// Proves that some replies don't depend on what their caller may not see. Each function asks,
// changes the secret, and asks again. Nothing calls them. A query that isn't named here is left to
// the tests in access.tests, which find every export by themselves.
import server/backend { Now, User }
import server/private_rows { Private }
import ./posts
import ./reach
import ./reading
import ./rows { Audience, PostText, Timing, UserName }
import ./search
import ./state { State }

// A refusal could give a secret away too.
type Outcome<T, E> = replied(T) | refused(E)

fn outcome<T, E>(ask: fn() -> T fails E) -> Outcome<T, E> {
  :replied(ask() catch refusal { return :refused(refusal) })
}

// While an unread post is locked for a hire, and until their start date, its text makes no
// difference to their agenda, to what they get by opening any post, or to what they find.
pub fn hides_unread_text(
  edit db: State,
  hire: User,
  now: Now,
  asked_id: Text,
  typed: Text,
  unread_id: Str,
  other_text: Private<PostText>,
) -> ProofOnly<Bool> fails nothing {
  claim result

  is_locked = not db.has_read_prerequisites(hire.id, unread_id)
  is_before_start =
    db.hires.get(hire.id) is some(saved) and saved.date_at(now) < saved.schedule.start
  if db.readings.has((hire.id, unread_id)) or not (is_locked or is_before_start) {
    return proof_only(true)
  }

  agenda = outcome(() => reading.my_agenda(hire, db, now))
  opened = outcome(() => reading.open(hire, db, now, asked_id))
  found = outcome(() => search.my_posts(hire, db, now, typed))
  spec first_db = db
  db.texts.put(unread_id, other_text)
  other_agenda = outcome(() => reading.my_agenda(hire, db, now))
  other_opened = outcome(() => reading.open(hire, db, now, asked_id))
  other_found = outcome(() => search.my_posts(hire, db, now, typed))
  proof search.uses_no_other_text(first_db, db, hire, now, typed)
  proof_only(
    identical(agenda, other_agenda)
      and identical(opened, other_opened)
      and identical(found, other_found)
  )
}

// If an unread post isn't for a hire, they get the same by opening it as if there were no such
// post.
pub fn hides_others_posts(edit db: State, hire: User, now: Now, id: Text) -> ProofOnly<Bool>
    fails nothing {
  claim result

  if db.readings.has((hire.id, id)) or db.is_for(hire.id, id) { return proof_only(true) }

  opened = outcome(() => reading.open(hire, db, now, id))
  db.posts.remove(id)
  db.texts.remove(id)
  other_opened = outcome(() => reading.open(hire, db, now, id))
  proof_only(identical(opened, other_opened))
}

// A hire's name makes no difference to what an author is told about how a post fares.
pub fn hides_names_in_reach(
  edit db: State,
  author: User,
  now: Now,
  asked_id: Text,
  draft: (Text?, Timing, Audience),
  hire_id: Str,
  other_name: UserName,
) -> ProofOnly<Bool> fails nothing {
  claim result

  counts = outcome(() => reach.of_post(author, db, now, asked_id))
  forecast = outcome(() => reach.forecast(author, db, now, draft.0, draft.1, draft.2))
  db.names.put(hire_id, other_name)
  other_counts = outcome(() => reach.of_post(author, db, now, asked_id))
  other_forecast = outcome(() => reach.forecast(author, db, now, draft.0, draft.1, draft.2))
  proof_only(identical(counts, other_counts) and identical(forecast, other_forecast))
}
