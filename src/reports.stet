// What a coordinator sees of how the hires are getting on.
import fields
import time { Date }
import server/backend { Now, Staff }
import ./access
import ./account
import ./advice { Advice }
import ./agenda { Agenda }
import ./lateness { Trouble, TroubleCounts }
import ./plan { Progress }
import ./rows { Post }
import ./state { State }

// These are in order of how much they need a coordinator.
pub type Standing = cannot_fit | late | on_track | all_read | finished

pub data Summary {
  key id: Text,
  name: Text,
  team_ids: List<Text>,
  start: Date,
  daily_limit: Int,
  read_count: Int,
  post_count: Int,
  minutes_behind: Int,
  late_count: Int,
  unfit_count: Int,
  standing: Standing,
}

pub Summary is fields.Fields

export query everyone(staff: Staff, db: State, now: Now) -> List<Summary> {
  access.all_hires(db, staff)
    .map((id, _) => Summary(db, id, access.hire_progress(db, staff, id, now)))
}

fn Summary.new(db: State, id: Str, progress: Progress) -> Summary {
  TroubleCounts { unfit_count, late_count } = lateness.count_troubles(progress)
  (read_count, unread_count) = (progress.readings.size, progress.unread_ids().size)
  Summary {
    id,
    name: account.name_of(db, id),
    team_ids: progress.hire.team_ids,
    start: progress.hire.schedule.start,
    daily_limit: progress.hire.schedule.daily_limit,
    read_count,
    post_count: read_count + unread_count,
    minutes_behind: lateness.minutes_behind(progress),
    late_count,
    unfit_count,
    standing: standing(
      progress.hire.is_finished,
      unfit_count > 0,
      late_count > 0,
      unread_count == 0 and read_count > 0,
    ),
  }
}

table standing(is_finished: Bool, has_unfit: Bool, has_late: Bool, has_read_all: Bool) -> Standing {
  true | _    | _    | _    => :finished
  _    | true | _    | _    => :cannot_fit
  _    | _    | true | _    => :late
  _    | _    | _    | true => :all_read
  _    | _    | _    | _    => :on_track
}

pub data Report { summary: Summary, troubles: List<Trouble>, advice: Advice?, agenda: Agenda }

export query one(staff: Staff, db: State, now: Now, id: Text) -> Report {
  claim succeeds == (db.hires.row(id) is not none)
  claim if succeeds and access.hire_progress(db, staff, id, now) returns theirs {
    result.agenda.shows(theirs) and result.troubles == lateness.troubles(theirs)
  }

  progress = access.hire_progress(db, staff, id, now)
  Report {
    summary: Summary(db, id, progress),
    troubles: lateness.troubles(progress),
    advice: advice.better_limit(progress),
    agenda: Agenda(progress),
  }
}

pub data LateHire { key id: Text, name: Text, trouble: Trouble }

pub data LatePost {
  key id: Text,
  title: Text,
  department: Text,
  author: Text,
  minutes: Int,
  due_day: Int,
  hires: List<LateHire> = [],
}

// The posts that can't fit for someone come first, and then those that are late for the most hires.
export query late_posts(staff: Staff, db: State, now: Now) -> List<LatePost> {
  // No post is listed twice, or with nobody under it.
  claim succeeds and every j in 0..result.size {
    every i in 0..j { result[i].id != result[j].id }
  }

  claim succeeds and every post in result { not post.hires.is_empty() }

  // A post has just the hires for whom it's late or can't fit, each once.
  claim succeeds and every post in result {
    every id: Text {
      post.times_listed(id) == if is_troubled_for(db, staff, now, id, post.id) { 1 } else { 0 }
    }
  }

  // Every post that's late or can't fit for someone is listed.
  claim succeeds and every id: Text {
    every post_id: Text {
      if is_troubled_for(db, staff, now, id, post_id) {
        any post in result { post.id == post_id }
      }
    }
  }

  var by_post = Map<Text, LatePost>()
  hires = access.all_hires(db, staff)
  for id, hire in hires {
    invariant is_by_own_id(by_post)
    invariant every post_id: Text {
      every hire_id: Text {
        times_under(by_post, post_id, hire_id)
          == if not _rest.has(hire_id) and is_troubled_for(db, staff, now, hire_id, post_id) {
            1
          } else {
            0
          }
      }
    }

    if hire.is_finished { continue }
    list_hire(edit by_post, db, id, access.hire_progress(db, staff, id, now))
  }

  by_post.values().sorted_by(post => {
    fits_everyone = post.hires.all(hire => hire.trouble.planned is not none)
    (fits_everyone, -post.hires.size, post.due_day)
  })
}

// Puts the hire under each post that's late or can't fit for them.
fn list_hire(edit by_post: Map<Text, LatePost>, db: State, id: Str, progress: Progress) {
  proved require is_by_own_id(by_post)
  claim is_by_own_id(by_post)
  claim every post_id: Text {
    every hire_id: Text {
      times_under(by_post, post_id, hire_id)
        == times_under(old by_post, post_id, hire_id)
          + if hire_id == id and is_troubled(progress, post_id) { 1 } else { 0 }
    }
  }

  troubles = lateness.troubles(progress)
  for done, trouble in troubles {
    invariant is_by_own_id(by_post)
    invariant every post_id: Text {
      every hire_id: Text {
        times_under(by_post, post_id, hire_id)
          == times_under(old by_post, post_id, hire_id)
            + if hire_id == id and (any i in 0..done { troubles[i].post_id == post_id }) {
              1
            } else {
              0
            }
      }
    }

    edit listed = by_post.get_or_insert(trouble.post_id, LatePost(db, progress, trouble.post_id))
    listed.hires.push(LateHire { id, name: account.name_of(db, id), trouble })
  }
}

spec fn is_troubled_for(db: State, staff: Staff, now: Moment, hire_id: Str, post_id: Str) -> Bool {
  db.hires.row(hire_id)?.is_finished == false
    and access.hire_progress(db, staff, hire_id, now) returns progress
    and is_troubled(progress, post_id)
}

spec fn is_troubled(progress: Progress, post_id: Str) -> Bool {
  lateness.in_trouble(progress).any(slot => slot.item.id == post_id)
}

spec fn is_by_own_id(by_post: Map<Text, LatePost>) -> Bool {
  every id, post in by_post { post.id == id and not post.hires.is_empty() }
}

spec fn times_under(by_post: Map<Text, LatePost>, post_id: Text, hire_id: Text) -> Int {
  post = by_post.get(post_id) else return 0
  post.times_listed(hire_id)
}

spec fn LatePost.times_listed(self, hire_id: Text) -> Int {
  @hires.count(hire => hire.id == hire_id)
}

fn LatePost.new(db: State, progress: Progress, id: Str) -> LatePost {
  Post { title, department, author_id, timing, .. } = progress.post(id)
  author = account.name_of(db, author_id)
  LatePost { id, title, department, author, minutes: timing.minutes, due_day: timing.due_day }
}

// Every screen shows this, so that a coordinator needn't go looking.
export query late_post_count(staff: Staff, db: State, now: Now) -> Int {
  var post_ids = Set<Text>()
  for id, hire in access.all_hires(db, staff) {
    if hire.is_finished { continue }
    progress = access.hire_progress(db, staff, id, now)
    for slot in lateness.in_trouble(progress) { post_ids.add(slot.item.id) }
  }

  post_ids.size
}
