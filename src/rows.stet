// The rows that the server saves. A form shows the message that follows each `where`.
import time { Date }
import tzdata
import zone { Zone }

pub type UserName = Text
  where not it.is_blank() and it.char_count() <= 100, "Enter a name of up to 100 characters."

// What's known of someone's invitation. Older releases saved none of this, so the defaults
// describe one of theirs.
pub data SentInvitation {
  last_sent_at: Moment? = none,
  sender_ids: List<Text> = [],  // each once, ending with whoever sent the present link
  has_unknown_sender: Bool = true,
  role_giver_ids: List<Text> = [],  // who gave them their present role, once they were invited
}

// ## Teams

pub type TeamName = Text
  where not it.is_blank() and it.char_count() <= 30, "Enter a name of up to 30 characters."

// Who a post is for. The teams are given by their ids.
pub type Audience = everyone | teams(List<Text>)

pub fn Audience.team_ids(self) -> List<Text> {
  if self is :teams(ids) { ids } else { [] }
}

// Whether it has someone who's in just these teams.
pub fn Audience.includes(self, team_ids: [Text]) -> Bool {
  // Claims and code both call this, so only this claim would notice a mistake in it.
  claim result
    == (self is :everyone or (self is :teams(ids) and any id in team_ids { ids.has(id) }))

  :teams(ids) = self else return true
  ids.any(id => team_ids.has(id))
}

// Whether a post for this audience may be a prerequisite of one for the other.
pub fn Audience.covers(self, other: Audience) -> Bool {
  :teams(ids) = self else return true
  other is :teams(other_ids) and other_ids.all(id => ids.has(id))
}

// ## Posts

pub type Title = Text
  where not it.is_blank() and it.char_count() <= 100, "Enter a title of up to 100 characters."

pub type Department = Text
  where not it.is_blank() and it.char_count() <= 30, "Enter a department of up to 30 characters."

pub type PostText = Text
  where not it.is_blank() and it.char_count() <= 50_000, "Write up to 50,000 characters."

pub type Minutes = Int where 1 <= it <= 480, "Enter from 1 to 480 minutes."

// One of a hire's working days. Their first is day 1.
pub type DueDay = Int where 1 <= it <= 90, "Enter a day from 1 to 90."

// All that a plan needs to know about a post.
pub data Timing { minutes: Minutes, due_day: DueDay, prerequisites: List<Text> }

pub fn Timing.without_repeats(self) -> Timing {
  Timing { ..self, prerequisites: Set.of(@prerequisites).keys() }
}

// A due day that was replaced by a later one.
pub data PastDueDay { due_day: DueDay, replaced_at: Moment }

pub data Post {
  author_id: Text,
  title: Title,
  department: Department,
  timing: Timing,
  // When it was posted or restored, or its timing last asked something new of the hires. None of
  // them is counted as behind on it for the days before that.
  timed_at: Moment,
  is_withdrawn: Bool = false,
  audience: Audience = :everyone,
  // Oldest first. Without these, putting a post off would reorder the days that a hire has missed.
  past_due_days: List<PastDueDay> = [],
}

pub fn Post.retime(edit self, timing: Timing, now: Moment) {
  // Even a shorter post asks something new, since it may fit on a day that had no room for it.
  asks_nothing_new = timing.minutes == @timing.minutes
    and timing.due_day >= @timing.due_day
    and Set.of(timing.prerequisites) == Set.of(@timing.prerequisites)
  if not asks_nothing_new { @timed_at = now }
  if timing.due_day > @timing.due_day {
    @past_due_days.push(PastDueDay { due_day: @timing.due_day, replaced_at: now })
  }

  @timing = timing
}

// ## Hires

// What a coordinator sets. `zone` is a name such as Europe/Berlin.
pub data Schedule { start: Date, daily_limit: Minutes = 30, zone: Text }

// A limit that applied to the days before `until`. Older releases didn't save when it was replaced.
pub data PastLimit { until: Date, minutes: Minutes, replaced_at: Moment? = none }

pub data Hire {
  schedule: Schedule,
  // When their start date or time zone was set, or their plan was resumed. They aren't counted as
  // behind for the days before that.
  scheduled_at: Moment,
  // Oldest first. Without these, raising a limit would make earlier days look half used.
  past_limits: List<PastLimit> = [],
  // A hire whose first weeks are over gets no more reading, even if there are new posts.
  is_finished: Bool = false,
  team_ids: List<Text> = [],
}

// This takes a while, so keep the result if there are many moments to convert.
pub fn Hire.zone(self) -> Zone {
  tzdata.load(@schedule.zone) else panic("a zone is checked before it's saved")
}

// The date where the hire is.
pub fn Hire.date_at(self, moment: Moment) -> Date { @zone().to_local(moment).date }

pub fn Hire.limit_on(self, date: Date) -> Minutes {
  @past_limits.first_where(limit => date < limit.until)?.minutes else @schedule.daily_limit
}

pub fn Hire.reschedule(edit self, schedule: Schedule, now: Moment) {
  was = copy @schedule
  reached = @date_at(max(now, @scheduled_at))
  @schedule = schedule
  today = @date_at(now)

  // A move west can take a hire back to yesterday. That day has the present limit again, and they
  // aren't counted as behind until they're back at the date that they had reached.
  if schedule.start != was.start or schedule.zone != was.zone {
    @scheduled_at = max(now, @zone().start_of_day(reached))
  }

  for edit limit in @past_limits { limit.until = min(limit.until, today) }
  if schedule.daily_limit != was.daily_limit {
    @past_limits.push(PastLimit { until: today, minutes: was.daily_limit, replaced_at: now })
  }
}

pub fn Hire.set_finished(edit self, is_finished: Bool, now: Moment) {
  if @is_finished and not is_finished { @scheduled_at = max(now, @scheduled_at) }
  @is_finished = is_finished
}

// A post that a hire has ticked off. It keeps the minutes that the post took then, so a later edit
// can't change what was read on that date.
pub data Reading { hire_id: Text, date: Date, minutes: Minutes }
