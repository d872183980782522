// A hire searches their own plan. It's a query, so it can't begin a post or change anything else.
import time { Date }
import server/backend { Now, User }
import ./access
import ./agenda { Agenda, Entry }
import ./phrases { Passage, Phrase }
import ./reading
import ./state { State }

pub data Found {
  entry: Entry,
  date: Date?,  // when it was read or is planned, or none if it can't fit
  passage: Passage?,
}

// The posts are in the calendar's order, and those that can't fit come last.
export query my_posts(user: User, db: State, now: Now, typed: Text) -> List<Found> {
  claim if typed.char_count() <= 100 { succeeds }

  // A post that's on My plan is always found by its title.
  claim if succeeds and reading.my_agenda(user, db, now) is some(shown) {
    finds_by_title(result, shown.unplanned, typed)
      and every day in shown.days { finds_by_title(result, day.entries, typed) }
  }

  // No post is found that isn't for them, unless they've read it.
  claim if succeeds {
    every it in result { access.may_know_of(db, user.id, it.entry.id) }
  }

  phrase = Phrase(typed)
  agenda = reading.my_agenda(user, db, now) else return []
  matching(phrase, with_passages(db, user, now, phrase, in_order(agenda)))
}

spec fn finds_by_title(found: [Found], entries: [Entry], typed: Str) -> Bool {
  every entry in entries {
    entry.title != typed or any it in found { it.entry.id == entry.id }
  }
}

fn in_order(agenda: Agenda) -> List<(Entry, Date?)> {
  claim every it in result { agenda.lists(it.0.id) }
  claim every entry in agenda.unplanned {
    any it in result { it.0 == entry }
  }

  claim every day in agenda.days {
    every entry in day.entries {
      any it in result { it.0 == entry }
    }
  }

  agenda.days.flat_map(day => day.entries.map(entry => (copy entry, some(day.date))))
    + agenda.unplanned.map(entry => (copy entry, none))
}

fn with_passages(
  db: State,
  user: User,
  now: Moment,
  phrase: Phrase,
  listed: [(Entry, Date?)],
) -> List<Found> {
  listed.map(((entry, date)) => Found {
    entry,
    date,
    passage: passage_for(db, user, now, phrase, entry.id),
  })
}

fn passage_for(db: State, user: User, now: Moment, phrase: Phrase, id: Str) -> Passage? {
  phrase.passage_in(try access.text_to_search(db, user, id, now))
}

fn matching(phrase: Phrase, candidates: [Found]) -> List<Found> {
  candidates.filter(it => {
    it.passage is not none or phrase.is_in(it.entry.title) or phrase.is_in(it.entry.department)
  })
}

// A search goes by the hire's agenda and the text that it may look in, and by nothing else.
pub proof fn uses_no_other_text(db: State, other_db: State, user: User, now: Now, typed: Text) {
  require if reading.my_agenda(user, db, now) returns shown
      and reading.my_agenda(user, other_db, now) returns other_shown {
    identical(shown, other_shown)
  }

  require every id: Text {
    if access.text_to_search(db, user, id, now) returns text
        and access.text_to_search(other_db, user, id, now) returns other_text {
      identical(text, other_text)
    }
  }

  claim if my_posts(user, db, now, typed) returns found
      and my_posts(user, other_db, now, typed) returns other_found {
    identical(found, other_found)
  }

  if Phrase(typed) returns phrase
      and reading.my_agenda(user, db, now) returns some(agenda)
      and with_passages(db, user, now, phrase, in_order(agenda)) returns these
      and with_passages(other_db, user, now, phrase, in_order(agenda)) returns those {
    prove every i in 0..these.size { identical(these[i], those[i]) }
    prove identical(these, those)
  }
}
