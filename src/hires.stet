// A coordinator adds hires, and sets their start dates and daily limits.
import calls { Edit }
import time
import tzdata
import server/backend { After, Staff, Tx }
import ./access
import ./account
import ./account_mail
import ./gains
import ./invitations
import ./roles { Role }
import ./rows { Hire, Schedule, UserName }
import ./state { State }
import ./teams

pub data Profile {
  key id: Text,
  name: Text,
  schedule: Schedule,
  team_ids: List<Text>,
  is_finished: Bool,
}

export query profile(staff: Staff, db: State, id: Text) -> Profile {
  Hire { schedule, team_ids, is_finished, .. } = access.hire(db, staff, id)
  Profile { id, name: account.name_of(db, id), schedule, team_ids, is_finished }
}

export query zones(_: Staff) -> List<Text> { tzdata.names() }

pub data NewHire { name: UserName, email: Text, schedule: Schedule, team_ids: List<Text> = [] }

// Invites someone and gives them a schedule, in one change. It returns their id.
export mutation add(_: Staff, hire: NewHire) -> After<NewHire, Text> {
  account_mail.check_can_send()
  After(hire)
}

NewHire is backend.Change {
  fn save(self, staff: Staff, edit db: State, edit tx: Tx) -> Text {
    id = invitations.invite(staff, edit db, edit tx, @name, @email, :hire)
    enroll(staff, edit db, edit tx, id, Enrollment { schedule: @schedule, team_ids: @team_ids })
    id
  }
}

pub data Enrollment { schedule: Schedule, team_ids: List<Text> = [] }

// Gives a first schedule to someone who already has an account.
export mutation enroll(_: Staff, edit db: State, edit tx: Tx, id: Text, enrollment: Enrollment) {
  Enrollment { schedule, team_ids } = enrollment
  check_is_hire(tx, id)
  if db.hires.has(id) {
    fail calls.invalid("They've already been added, and have a start date.")
  }

  check_zone(schedule.zone)
  check_start(schedule.start, tx.now)
  db.hires.insert(id, Hire { schedule, scheduled_at: tx.now, team_ids: teams.chosen(db, team_ids) })
}

export mutation reschedule(
  staff: Staff,
  edit db: State,
  edit tx: Tx,
  id: Text,
  change: Edit<Schedule>,
) -> Schedule {
  var hire = access.hire(db, staff, id)
  schedule = change.over(hire.schedule)
  check_zone(schedule.zone)
  if schedule.start != hire.schedule.start { check_start(schedule.start, tx.now) }
  hire.reschedule(schedule, tx.now)
  db.hires.put(id, hire)
  schedule
}

export mutation set_teams(
  staff: Staff,
  edit db: State,
  edit tx: Tx,
  id: Text,
  change: Edit<List<Text>>,
) -> List<Text> {
  saved = access.hire(db, staff, id)
  team_ids = teams.chosen(db, change.over(saved.team_ids))
  db.hires.put(id, Hire { ..saved, team_ids })
  gains.after_new_teams(edit db, id, saved.team_ids, team_ids, tx.now)
  team_ids
}

export mutation set_finished(
  staff: Staff,
  edit db: State,
  edit tx: Tx,
  id: Text,
  is_finished: Bool,
) {
  var hire = access.hire(db, staff, id)
  if hire.is_finished and not is_finished { check_is_hire(tx, id) }
  hire.set_finished(is_finished, tx.now)
  db.hires.put(id, hire)
}

fn check_is_hire(tx: Tx, id: Str) {
  member = tx.members.get(id) else fail calls.not_found("There's no such person.")
  if member.role != Role.hire.rank() or member.disabled {
    fail calls.invalid("They need the role of hire, and an account that isn't disabled.")
  }
}

fn check_zone(zone: Str) {
  if tzdata.load(zone) is none { fail calls.invalid("Choose a time zone from the list.") }
}

// This catches a slip in the year, which would make every post overdue or hold them all back.
fn check_start(start: time.Date, now: Moment) {
  if time.days_between(time.date(now), start).abs() > 366 {
    fail calls.invalid("Choose a start date within a year of today.")
  }
}
