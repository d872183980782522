// Which of a hire's posts will be late or can't fit, and why.
import time { Date }
import ./arrivals
import ./hindsight { Hindsight }
import ./packing { Slot }
import ./plan { Progress }

pub type Cause =
  | too_long(limit: Int)
  | needs_too_long(title: Text)  // It waits for this post, which is over the limit.
  | posted_late(on: Date)
  | scheduled_late(on: Date)    // The hire's plan began, or began again, then.
  | gained_late(on: Date)       // A change of teams or audience only made it theirs then.
  | fell_behind                 // It would be on time if they had kept up.
  | waits_for(title: Text)      // This prerequisite has no room until after the due day.
  | crowded(free_minutes: Int)  // That's the most that any day could spare in time.

// `planned` is none for a post that can't fit.
pub data Trouble {
  key post_id: Text,
  title: Text,
  minutes: Int,
  due: Date,
  planned: Date?,
  cause: Cause,
}

pub fn troubles(progress: Progress) -> List<Trouble> {
  // Just the posts that have no day, or one after they're due, are reported.
  claim result.map(trouble => trouble.post_id) == in_trouble(progress).map(slot => slot.item.id)

  claim every j in 0..result.size {
    every i in 0..j { result[i].post_id != result[j].post_id }
  }

  // A post is said not to fit just if it has no day.
  claim result.map(trouble => trouble.planned is none)
    == in_trouble(progress).map(slot => slot.day is none)

  hindsight = Hindsight(progress)
  in_trouble(progress).map(slot => {
    post = progress.post(slot.item.id)
    Trouble {
      post_id: slot.item.id,
      title: post.title,
      minutes: slot.item.minutes,
      due: progress.date_of(post.timing.due_day),
      planned: slot.day.map(day => progress.date_of(day)),
      cause: if slot.day is none {
        why_unplanned(progress, hindsight, slot.item.id)
      } else {
        why_late(progress, hindsight, slot.item.id)
      },
    }
  })
}

pub fn in_trouble(progress: Progress) -> List<Slot> {
  // No unread post goes unnoticed.
  claim every id in progress.unread_ids() {
    result.any(slot => slot.item.id == id)
      or progress.plan().any(
        slot => slot.item.id == id
          and slot.day is some(day)
          and day <= progress.post(id).timing.due_day
      )
  }

  // No post is reported if it's on time, and none is reported twice.
  claim every slot in result {
    progress.plan().has(slot)
      and progress.posts.get(slot.item.id) is some(post)
      and (slot.day else Int.max_value()) > post.timing.due_day
  }

  claim every j in 0..result.size {
    every i in 0..j { result[i].item.id != result[j].item.id }
  }

  progress.plan().filter(slot => outlook(progress, slot) is not :on_time)
}

pub type Outlook = on_time | late | unfit

pub fn outlook(progress: Progress, slot: Slot) -> Outlook {
  day = slot.day else return :unfit
  if day > progress.post(slot.item.id).timing.due_day { :late } else { :on_time }
}

pub data TroubleCounts { unfit_count: Int = 0, late_count: Int = 0 }

pub fn count_troubles(progress: Progress) -> TroubleCounts {
  var counts = TroubleCounts {}
  for slot in progress.plan() {
    match outlook(progress, slot) {
      :unfit => counts.unfit_count += 1
      :late => counts.late_count += 1
      :on_time => {}
    }
  }

  counts
}

// The unread minutes that they'd have read before today if they had kept up.
pub fn minutes_behind(progress: Progress) -> Int {
  if progress.hire.is_finished { return 0 }
  Hindsight(progress).unread_minutes_before_today(progress)
}

fn why_unplanned(progress: Progress, hindsight: Hindsight, id: Str) -> Cause {
  limit = progress.hire.schedule.daily_limit
  var blocker: Text = id
  while progress.post(blocker).timing.minutes <= limit {
    blocker = progress.post(blocker).timing.prerequisites
        .first_where(it => not hindsight.has_day(it))
      else panic("a post that's short enough is only left out along with a prerequisite")
  }

  if blocker == id { :too_long(limit) } else { :needs_too_long(progress.post(blocker).title) }
}

fn why_late(progress: Progress, hindsight: Hindsight, id: Str) -> Cause {
  timing = progress.post(id).timing
  too_late = arrivals.late_milestone(hindsight.clock, progress, id, timing.due_day)
  if too_late is some((milestone, date)) {
    return match milestone {
      :scheduled => :scheduled_late(date)
      :posted => :posted_late(date)
      :gained => :gained_late(date)
    }
  }

  if hindsight.is_on_time(progress, id) { return :fell_behind }

  // A hire who's behind may have read a prerequisite sooner than if they had kept up.
  late_prerequisite = timing.prerequisites.first_where(it => {
    was_read_in_time =
      progress.readings.get(it) is some(tick) and progress.day_on(tick.date) <= timing.due_day
    not was_read_in_time and not hindsight.is_done_by(it, timing.due_day)
  })

  match late_prerequisite {
    some(needed) => :waits_for(progress.post(needed).title)
    none => :crowded(hindsight.most_free_for(progress, id))
  }
}
