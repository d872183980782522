// When a post arrives for a hire, by their own clock. They can't be behind on it before that.
import time { Date }
import zone { Zone }
import ./plan { Progress }
import ./rows { Hire }
import ./workdays

const work_ends_at_hour = 17

// Turns moments into one hire's dates and working days. Making one takes a while, so keep it.
pub type WorkClock { zone: Zone, start: Date }

pub fn WorkClock.new(hire: Hire) -> WorkClock {
  WorkClock { zone: hire.zone(), start: hire.schedule.start }
}

fn WorkClock.date_at(self, moment: Moment) -> Date { @zone.to_local(moment).date }

// The working day that the moment falls on, even if it's after work.
pub fn WorkClock.day_at(self, moment: Moment) -> Int { workdays.day_on(@start, @date_at(moment)) }

// What comes after work counts as arriving on the hire's next working day.
pub fn WorkClock.arrival_day(self, moment: Moment) -> Int {
  local = @zone.to_local(moment)
  is_after_work = workdays.is_working_day(local.date) and local.time.hour >= work_ends_at_hour
  workdays.day_on(@start, local.date) + if is_after_work { 1 } else { 0 }
}

// A post arrives with the latest of these. If several come too late, the first here is the reason.
pub type Milestone =
  | scheduled  // The hire's plan began, or began again.
  | posted     // The post was written, restored or retimed.
  | gained     // A change of teams or audience made it theirs.

// This is none if the post didn't need it, as when it was theirs all along.
fn Milestone.reached_at(self, progress: Progress, id: Str) -> Moment? {
  match self {
    :scheduled => progress.hire.scheduled_at
    :posted => progress.post(id).timed_at
    :gained => try progress.gained.get(id)
  }
}

// The first working day on which the hire is expected to read the post.
pub fn first_day(clock: WorkClock, progress: Progress, id: Str) -> Int {
  var arrived_at = progress.hire.scheduled_at
  for milestone in Milestone.all {
    arrived_at = max(arrived_at, milestone.reached_at(progress, id) else continue)
  }

  max(1, clock.arrival_day(arrived_at))
}

// What kept the post from arriving by its due day, and the date of that. It's none if nothing did.
pub fn late_milestone(
  clock: WorkClock,
  progress: Progress,
  id: Str,
  due_day: Int,
) -> (Milestone, Date)? {
  for milestone in Milestone.all {
    moment = milestone.reached_at(progress, id) else continue
    if clock.arrival_day(moment) > due_day { return (milestone, clock.date_at(moment)) }
  }

  none
}
