// What a coordinator sees of how the hires are getting on.
import fields
import time { Date }
import server/backend { Now, Staff }
import ./access
import ./account
import ./advice { Advice }
import ./agenda { Agenda }
import ./lateness { Trouble }
import ./plan { Progress }
import ./state { State }

// These are in order of how much they need a coordinator.
pub type Standing = cannot_fit | late | on_track | all_read | finished

pub data Summary {
  key id: Text,
  name: Text,
  start: Date,
  daily_limit: Int,
  read_count: Int,
  post_count: Int,
  minutes_behind: Int,
  late_count: Int,
  unfit_count: Int,
  standing: Standing,
}

pub Summary is fields.Fields

export query everyone(staff: Staff, db: State, now: Now) -> List<Summary> {
  access.all_progress(db, staff, now).map((id, progress) => Summary(db, id, progress))
}

fn Summary.new(db: State, id: Str, progress: Progress) -> Summary {
  in_trouble = lateness.in_trouble(progress)
  unfit_count = in_trouble.count(slot => slot.day is none)
  late_count = in_trouble.size - unfit_count
  (read_count, unread_count) = (progress.readings.size, progress.unread_ids().size)
  Summary {
    id,
    name: account.name_of(db, id),
    start: progress.hire.schedule.start,
    daily_limit: progress.hire.schedule.daily_limit,
    read_count,
    post_count: read_count + unread_count,
    minutes_behind: lateness.minutes_behind(progress),
    late_count,
    unfit_count,
    standing: standing(
      progress.hire.is_finished,
      unfit_count > 0,
      late_count > 0,
      unread_count == 0 and read_count > 0,
    ),
  }
}

table standing(is_finished: Bool, has_unfit: Bool, has_late: Bool, has_read_all: Bool) -> Standing {
  true | _    | _    | _    => :finished
  _    | true | _    | _    => :cannot_fit
  _    | _    | true | _    => :late
  _    | _    | _    | true => :all_read
  _    | _    | _    | _    => :on_track
}

pub data Report { summary: Summary, troubles: List<Trouble>, advice: Advice?, agenda: Agenda }

export query one(staff: Staff, db: State, now: Now, id: Text) -> Report {
  progress = access.hire_progress(db, staff, id, now)
  Report {
    summary: Summary(db, id, progress),
    troubles: lateness.troubles(progress),
    advice: advice.better_limit(progress),
    agenda: Agenda(progress),
  }
}
