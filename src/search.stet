// A hire searches their own plan. It's a query, so it can't begin a post or change anything else.
import time { Date }
import server/backend { Now, User }
import ./access
import ./agenda { Agenda, Entry }
import ./phrases { Passage, Phrase }
import ./state { State }

pub data Found {
  entry: Entry,
  date: Date?,  // when it was read or is planned, or none if it can't fit
  passage: Passage?,
}

// The posts are in the calendar's order, and those that can't fit come last.
export query my_posts(user: User, db: State, now: Now, typed: Text) -> List<Found> {
  phrase = Phrase(typed)
  agenda = Agenda(access.own_progress(db, user, now) else return [])
  var found = List<Found>()
  for day in agenda.days {
    found.append(found_among(db, user, phrase, day.entries, day.date))
  }

  found + found_among(db, user, phrase, agenda.unplanned, none)
}

fn found_among(
  db: State,
  user: User,
  phrase: Phrase,
  entries: [Entry],
  date: Date?,
) -> List<Found> {
  entries.filter_map(entry => {
    passage = passage_for(db, user, phrase, entry.id)
    is_found = passage is not none or phrase.is_in(entry.title) or phrase.is_in(entry.department)
    if is_found { some(Found { entry, date, passage }) } else { none }
  })
}

fn passage_for(db: State, user: User, phrase: Phrase, id: Str) -> Passage? {
  phrase.passage_in(try access.text_to_search(db, user, id))
}
