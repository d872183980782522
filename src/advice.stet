// Finds a daily limit that would get more of a hire's posts read on time.
import ./lateness { TroubleCounts }
import ./plan { Progress }
import ./rows { Minutes }

// The counts are of the posts that would still be in trouble at that limit.
pub data Advice { daily_limit: Minutes, unfit_count: Int, late_count: Int }

// The lowest round limit that does as well as any, or none if no higher limit would help. It stops
// at twice the present one unless a post is longer still, since the point is to keep days short.
pub fn better_limit(take progress: Progress) -> Advice? {
  limit = progress.hire.schedule.daily_limit
  present = outcome(edit progress, limit)
  if present.unfit_count + present.late_count == 0 { return none }

  longest = progress.unread_ids().map(id => Int(progress.post(id).timing.minutes)).max() else 0
  var best = present
  for fives in limit / 5 + 1..=max(limit * 2, longest).ceil_div(5) {
    tried = outcome(edit progress, Minutes.of(fives * 5) else break)
    if (tried.unfit_count, tried.late_count) < (best.unfit_count, best.late_count) { best = tried }
  }

  if best == present { none } else { best }
}

fn outcome(edit progress: Progress, daily_limit: Minutes) -> Advice {
  progress.hire.schedule.daily_limit = daily_limit
  TroubleCounts { unfit_count, late_count } = lateness.count_troubles(progress)
  Advice { daily_limit, unfit_count, late_count }
}
