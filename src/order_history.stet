// The reading order that a hire had on each of their days. With just the present one, a gained post
// would move its prerequisites up on the days before it came, and a later due day would move its
// post down on the days before it was saved. Either would change what the hire missed.
import ./arrivals { WorkClock }
import ./plan { Progress }
import ./rows { DueDay }

pub type OrderHistory {
  pub readonly present: Set<Text>,
  changes: List<Change>,  // A post's oldest is first.
  periods: List<Period>,  // Earliest first. The days after the last have the present order.
}

// What happened to the post `id`, and the day from which that counts.
data Change { id: Text, day: Int, kind: ChangeKind }
type ChangeKind = gained | put_off(old_due_day: DueDay)

// The days from one change until the next. An order takes a while to work out, so this has none
// until one of its days needs it.
data Period { until: Int, order: Set<Text>? = none }

pub fn OrderHistory.new(clock: WorkClock, progress: Progress) -> OrderHistory {
  changes = changes_so_far(clock, progress)
  periods = Set.of(changes.map(it => it.day)).keys().sorted().map(until => Period { until })
  OrderHistory { present: progress.reading_order(), changes, periods }
}

fn changes_so_far(clock: WorkClock, progress: Progress) -> List<Change> {
  today = progress.current_day()
  var changes = List<Change>()
  for id, moment in progress.gained {
    post = progress.posts.get(id) else continue
    if post.timing.prerequisites.is_empty() { continue }  // It moves nothing up.
    day = min(clock.arrival_day(moment), today)
    if day > 1 { changes.push(Change { id, day, kind: :gained }) }
  }

  // A later due day counts from the day when it's saved, even after work.
  for id, post in progress.posts {
    for past in post.past_due_days {
      day = min(clock.day_at(past.replaced_at), today)
      if day > 1 {
        changes.push(Change { id, day, kind: :put_off(past.due_day) })
      }
    }
  }

  changes
}

fn OrderHistory.period_of(self, day: Int) -> Int { @periods.partition_point(it => it.until <= day) }

pub fn OrderHistory.is_same_on(self, day: Int, other_day: Int) -> Bool {
  @period_of(day) == @period_of(other_day)
}

// Call this before asking for a day's order.
pub fn OrderHistory.work_out(edit self, progress: Progress, day: Int) {
  at = @period_of(day)
  if at == @periods.size { return }

  var old_due_days = Map<Text, DueDay>(), still_to_gain = Set<Text>()
  for change in @changes {
    if change.day <= day { continue }
    match change.kind {
      :gained => still_to_gain.add(change.id)
      :put_off(due_day) => _ = old_due_days.get_or_insert(change.id, due_day)
    }
  }

  @periods[at].order = progress.earlier_order(old_due_days, still_to_gain)
}

// This is none if the day has the present order.
pub fn OrderHistory.past_order_on(self, day: Int) -> read Set<Text>? {
  period = try @periods.get(@period_of(day))
  period.order else panic("that day's order hasn't been worked out")
}

pub fn place_in(order: Set<Text>, id: Str) -> Int {
  order.position(id) else panic("an order has every post")
}
