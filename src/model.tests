// The whole server is compared with a plain model: which requests it accepts, and then what each
// hire and the coordinator are shown. Requests that race have to end as some order of them would.
import calls { Edit, Seen }
import tasks
import time { Date }
import tzdata
import server/scenarios { Reply, TestClient, kill, start, wait }
import ./agenda { Agenda, Entry }
import ./by_hand
import ./hires
import ./main { play }
import ./posts { Details, Version }
import ./reach { Reach }
import ./reading { Content }
import ./reports
import ./rows { Audience, Post, Reading, Schedule, Timing }
import ./scene_helpers { created, hired, signed_in, usual }
import ./search
import ./teams { Team }
import ./value_helpers { DayInMarch, Place, Sketch, SomeLimit, march }

with scenarios

type Who = hal | ivy
type Group = engineering | sales | legal

data Reader {
  id: Text,
  schedule: Schedule = usual,
  is_finished: Bool = false,
  team_ids: List<Text> = [],
  readings: Map<Text, Reading> = Map(),
  openings: List<(Date, Text)> = [],
}

data Model {
  posts: Map<Text, Post> = Map(),
  hires: List<Reader>,
  team_ids: List<Text>,  // in the order of `Group`
  is_legal_deleted: Bool = false,
}

// Each has what its sender's screen showed, which may be out of date by the time that it arrives.
type Request =
  | begin(Who, Text)
  | tick(Who, Content)
  | add(Timing, Audience)
  | save(Version, Timing, Audience)
  | set_withdrawn(Version, Bool)
  | reschedule(Who, Schedule, Schedule)
  | set_finished(Who, Bool)
  | set_teams(Who, List<Text>, List<Text>)
  | delete_legal

// ## The model

fn Reader.today(self) -> Date {
  tzdata.load(@schedule.zone)?.to_local(Clock.now()).date else panic("there's no such zone")
}

fn is_for(audience: Audience, team_ids: [Text]) -> Bool {
  match audience {
    :everyone => true
    :teams(ids) => team_ids.any(id => ids.has(id))
  }
}

fn Model.posts_of(self, hire: Reader) -> Map<Text, Post> {
  @posts.filter((_, post) => is_for(post.audience, hire.team_ids))
}

fn Model.plan_for(self, hire: Reader) -> List<(Text, Date?)> {
  if hire.is_finished { return [] }
  begun = hire.openings.filter(it => it.0 == hire.today()).map(it => copy it.1)
  by_hand.plan(@posts_of(hire), hire.schedule, hire.readings, hire.today(), begun_today: begun)
}

fn Model.can_open(self, hire: Reader, id: Str) -> Bool {
  if hire.readings.has(id) { return not @posts[id].is_withdrawn }
  @plan_for(hire).any(((it, date)) => it == id and date == hire.today())
    and @posts[id].timing.prerequisites.all(needed => hire.readings.has(needed))
}

fn Model.leads_to(self, id: Str, target: Str) -> Bool {
  id == target or @posts[id].timing.prerequisites.any(needed => @leads_to(needed, target))
}

// Whether nobody, in no team or in any one, would get the later post without the one it needs.
fn Model.reaches_all_of(self, needed: Audience, later: Audience) -> Bool {
  alone: List<List<Text>> = [[]] + @team_ids.map(id => [copy id])
  alone.all(team_ids => is_for(needed, team_ids) or not is_for(later, team_ids))
}

fn Model.legal(self) -> Text { copy @team_ids[Int(Group.legal)] }

fn Model.may_have(self, id: Str, timing: Timing, audience: Audience) -> Bool {
  if @is_legal_deleted and audience is :teams(ids) and ids.has(@legal()) { return false }
  for needed in timing.prerequisites {
    if @posts[needed].is_withdrawn or @leads_to(needed, id) { return false }
    if not @reaches_all_of(@posts[needed].audience, audience) { return false }
  }

  @posts.all((_, later) => {
    later.is_withdrawn
      or not later.timing.prerequisites.has(id)
      or @reaches_all_of(audience, later.audience)
  })
}

fn details_with(timing: Timing, audience: Audience) -> Details {
  Details { title: "A post", department: "People", text: "Hello", timing, audience }
}

fn Model.version(self, id: Str) -> Version {
  Post { timing, audience, is_withdrawn, .. } = @posts[id]
  Version { id, details: details_with(timing, audience), is_withdrawn }
}

// Returns whether the request is accepted. A new post gets `new_id`.
fn Model.accept(edit self, request: Request, new_id: Str) -> Bool {
  match request {
    :begin(who, id) => {
      if not @can_open(@hires[Int(who)], id) { return false }
      edit hire = @hires[Int(who)]
      hire.openings.push((hire.today(), id))
    }
    :tick(who, Content { id, minutes, .. }) => {
      hire = copy @hires[Int(who)]
      if hire.readings.has(id) { return true }
      if not @can_open(hire, id) or minutes != @posts[id].timing.minutes { return false }
      @hires[Int(who)].readings[id] = Reading { hire_id: hire.id, date: hire.today(), minutes }
    }
    :add(timing, audience) => {
      if not @may_have(new_id, timing, audience) { return false }
      @posts[new_id] = Post {
        author_id: "",
        title: "A post",
        department: "People",
        timing,
        audience,
        timed_at: Moment.epoch(),
      }
    }
    :save(seen, timing, audience) => {
      if @version(seen.id).details != seen.details { return false }
      if not @may_have(seen.id, timing, audience) { return false }
      @posts[seen.id].timing = timing
      @posts[seen.id].audience = audience
    }
    :set_withdrawn(seen, is_withdrawn) => {
      is_blocked = if is_withdrawn {
        @posts.any((_, it) => not it.is_withdrawn and it.timing.prerequisites.has(seen.id))
      } else {
        not @may_have(seen.id, seen.details.timing, seen.details.audience)
      }

      if is_blocked or seen != @version(seen.id) { return false }
      @posts[seen.id].is_withdrawn = is_withdrawn
    }
    :reschedule(who, seen, schedule) => {
      edit hire = @hires[Int(who)]
      if hire.schedule != seen { return false }
      hire.schedule = schedule
    }
    :set_finished(who, is_finished) => @hires[Int(who)].is_finished = is_finished
    :set_teams(who, seen, team_ids) => {
      if @is_legal_deleted and team_ids.has(@legal()) { return false }
      edit hire = @hires[Int(who)]
      if hire.team_ids != seen { return false }
      hire.team_ids = team_ids
    }
    :delete_legal => {
      has_posts = @posts.any((_, post) => post.audience is :teams(ids) and ids.has(@legal()))
      has_hires = @hires.any(hire => hire.team_ids.has(@legal()))
      if @is_legal_deleted or has_posts or has_hires { return false }
      @is_legal_deleted = true
    }
  }

  true
}

// ## What's shown

data Line { id: Text, date: Date?, minutes: Int, is_read: Bool, is_locked: Bool }

data Shown {
  schedule: Schedule,
  team_ids: List<Text>,
  agenda: List<Line>,  // by date and then in reading order, with what can't fit last
  today: List<Text>,
  opens: List<Text>,
  passages: List<Text>,  // the posts whose text a search finds
  late: List<(Text, Date?)>,
}

fn Model.shown_for(self, hire: Reader) -> Shown {
  plan = @plan_for(hire)
  var agenda = hire.readings
    .map((id, it) => Line {
      id,
      date: it.date,
      minutes: it.minutes,
      is_read: true,
      is_locked: false,
    })
    .sorted_by(line => copy line.id)
  for id in by_hand.order(@posts_of(hire), hire.readings, hire.schedule.daily_limit) {
    (_, date) = plan.first_where(it => it.0 == id) else continue
    Timing { minutes, prerequisites, .. } = @posts[id].timing
    is_locked = prerequisites.any(needed => not hire.readings.has(needed))
    agenda.push(Line { id, date, minutes, is_read: false, is_locked })
  }

  agenda.sort_by(line => line.date?.day_number() else Int.max_value())
  Shown {
    schedule: hire.schedule,
    team_ids: hire.team_ids,
    today: agenda.filter(line => line.date == hire.today()).map(line => copy line.id).sorted(),
    passages: agenda
      .filter(line => not line.is_locked and not @posts[line.id].is_withdrawn)
      .filter(line => line.is_read or hire.today() >= hire.schedule.start)
      .map(line => copy line.id)
      .sorted(),
    agenda,
    opens: @posts.keys().filter(id => @can_open(hire, id)),
    late: plan.filter(((id, date)) => {
      in_time = by_hand.weekdays_from(hire.schedule.start, @posts[id].timing.due_day)
      not in_time.any(it => date == it)
    }),
  }
}

fn Model.reach(self, id: Str) -> Reach {
  var reach = Reach {}
  for hire in @hires.filter(it => not it.is_finished) {
    if hire.readings.has(id) { reach.have_read += 1 }
    (_, planned) = @plan_for(hire).first_where(it => it.0 == id) else continue
    in_time = by_hand.weekdays_from(hire.schedule.start, @posts[id].timing.due_day)
    match planned {
      none => reach.unfit += 1
      some(date) => if in_time.has(date) { reach.on_time += 1 } else { reach.late += 1 }
    }
  }

  reach
}

// Within a day, the model doesn't say where the posts that are read go, so this puts them first.
fn lines_of(agenda: Agenda) -> List<Line> {
  days =
    agenda.days.map(day => (some(day.date), copy day.entries)) + [(none, copy agenda.unplanned)]
  days.flat_map(((date, entries)) => {
    in_order = entries.filter(it => it.is_read).sorted_by(it => copy it.id)
      + entries.filter(it => not it.is_read)
    in_order.map(it => Line {
      id: it.id,
      date,
      minutes: it.minutes,
      is_read: it.is_read,
      is_locked: not it.waits_for.is_empty(),
    })
  })
}

fn dated_entries(agenda: Agenda) -> List<(Entry, Date?)> {
  agenda.days.flat_map(day => day.entries.map(it => (copy it, some(day.date))))
    + agenda.unplanned.map(it => (copy it, none))
}

// ## The server

data Company { admin: TestClient, hires: List<TestClient> }

// Two hires in no team, and four posts for everyone, of 10 minutes and due on day 1. The second
// needs the first.
fn set_up() -> (Company, Model) {
  ((hal, hal_id), (ivy, ivy_id)) = (hired("hal"), hired("ivy"))
  company = Company { admin: signed_in("admin"), hires: [hal, ivy] }
  var model = Model {
    hires: [Reader { id: hal_id }, Reader { id: ivy_id }],
    team_ids: Group.all.map(group => created(group.name)),
  }

  for i in 0..4 {
    sketch = Sketch { minutes: 10, due: 1, needs: if i == 1 { [0] } else { [] } }
    company.send_to_both(edit model, :add(sketch))
  }

  (company, model)
}

fn Company.send(self, model: Model, request: Request) -> Reply {
  reply = match request {
    :begin(who, id) => @hires[Int(who)].post_call(Server.reading.begin(id))
    :tick(who, content) => @hires[Int(who)].post_call(Server.reading.mark_read(Seen.of(content)))
    :add(timing, audience) => @admin.post_call(Server.posts.add(details_with(timing, audience)))
    :save(seen, timing, audience) => @admin.post_call(
      Server.posts.update(seen.id, Edit.of(seen.details, details_with(timing, audience)))
    )
    :set_withdrawn(seen, true) => @admin.post_call(Server.posts.withdraw(Seen.of(seen)))
    :set_withdrawn(seen, false) => @admin.post_call(Server.posts.restore(Seen.of(seen)))
    :reschedule(who, seen, schedule) =>
      @admin.post_call(Server.hires.reschedule(model.hires[Int(who)].id, Edit.of(seen, schedule)))
    :set_finished(who, is_finished) =>
      @admin.post_call(Server.hires.set_finished(model.hires[Int(who)].id, is_finished))
    :set_teams(who, seen, team_ids) =>
      @admin.post_call(Server.hires.set_teams(model.hires[Int(who)].id, Edit.of(seen, team_ids)))
    :delete_legal =>
      @admin.post_call(Server.teams.delete(Seen.of(Team { id: model.legal(), name: "legal" })))
  }

  expect reply.status() < 500
  reply
}

fn Model.agrees_with(edit self, request: Request, reply: Reply) -> Bool {
  @accept(request, new_id: reply.body.replace("\"", "")) == (reply.status() == 200)
}

fn Company.send_to_both(self, edit model: Model, action: Action) {
  request = model.request_for(action)
  agrees = model.agrees_with(request, @send(model, request))
  expect agrees
}

// This also expects the coordinator's reports to agree with each other, and with each hire's
// agenda.
fn Company.shown(self, model: Model) -> List<Shown> {
  (late_posts, everyone) =
    (@admin.send(Server.reports.late_posts()), @admin.send(Server.reports.everyone()))
  expect @admin.send(Server.reports.late_post_count()) == late_posts.size
  Who.all.map(who => {
    (hire, id) = (copy @hires[Int(who)], copy model.hires[Int(who)].id)
    report = @admin.send(Server.reports.one(id))
    expect hire.send(Server.reading.my_agenda()) == report.agenda and everyone.has(report.summary)

    // Every post has an o in its title and in its text.
    found = hire.send(Server.search.my_posts("O"))
    expect found.map(it => (copy it.entry, it.date)) == dated_entries(report.agenda)

    listed = late_posts.flat_map(post => post.hires.filter(it => it.id == id))
    expect listed.map(it => copy it.trouble).sorted_by(it => copy it.post_id)
      == report.troubles.sorted_by(it => copy it.post_id)
    expect report.summary.unfit_count == report.troubles.count(it => it.planned is none)
    expect report.summary.late_count == report.troubles.count(it => it.planned is not none)
    Shown {
      schedule: @admin.send(Server.hires.profile(id)).schedule,
      team_ids: report.summary.team_ids,
      agenda: lines_of(report.agenda),
      today: report.agenda.today.entries.map(it => copy it.id).sorted(),
      opens: model.posts.keys()
        .filter(it => hire.post_call(Server.reading.open(it)).status() == 200),
      passages: found.filter(it => it.passage is not none).map(it => copy it.entry.id).sorted(),
      late: report.troubles.map(it => (copy it.post_id, it.planned)),
    }
  })
}

// ## Generated requests

// A number picks one of the posts.
type Action =
  | begin(Who, u8)
  | begin_last(Who)
  | tick(Who, u8)
  | tick_next(Who)
  | add(Sketch)
  | retime(u8, Sketch)
  | withdraw_or_restore(u8)
  | set_limit(Who, SomeLimit)
  | set_start(Who, DayInMarch)
  | move_to(Who, Place)
  | set_finished(Who, Bool)
  | add_for(Sketch, List<Group>)
  | set_audience(u8, List<Group>)
  | set_teams(Who, List<Group>)
  | delete_legal

fn Model.request_for(self, action: Action) -> Request {
  match action {
    :begin(who, n) => :begin(who, @pick(n))
    :begin_last(who) => {
      hire = @hires[Int(who)]
      :begin(who, @plan_for(hire).last_where(it => @can_open(hire, it.0))?.0 else @pick(0))
    }
    :tick(who, n) => @tick(who, @pick(n))
    :tick_next(who) => @tick(who, @plan_for(@hires[Int(who)]).first()?.0 else @pick(0))
    :add(sketch) => :add(@timing(sketch), :everyone)
    :retime(n, sketch) => :save(@version(@pick(n)), @timing(sketch), @posts[@pick(n)].audience)
    :withdraw_or_restore(n) => :set_withdrawn(@version(@pick(n)), not @posts[@pick(n)].is_withdrawn)
    :set_limit(who, limit) => @reschedule(who, it => it.daily_limit = limit)
    :set_start(who, day) => @reschedule(who, it => it.start = march(day))
    :move_to(who, place) => @reschedule(who, it => it.zone = place.zone)
    :set_finished(who, is_finished) => :set_finished(who, is_finished)
    :add_for(sketch, groups) => :add(@timing(sketch), @audience(groups))
    :set_audience(n, groups) =>
      :save(@version(@pick(n)), @posts[@pick(n)].timing, @audience(groups))
    :set_teams(who, groups) => :set_teams(who, @hires[Int(who)].team_ids, @ids_of(groups))
    :delete_legal => :delete_legal
  }
}

fn Model.ids_of(self, groups: [Group]) -> List<Text> {
  Set.of(groups[..min(groups.size, 2)].map(group => copy @team_ids[Int(group)])).keys()
}

fn Model.audience(self, groups: [Group]) -> Audience {
  if groups.is_empty() { :everyone } else { :teams(@ids_of(groups)) }
}

fn Model.pick(self, n: u8) -> Text { copy @posts.key_at(Int(n) % @posts.size) }

fn Model.timing(self, sketch: Sketch) -> Timing {
  needs = sketch.needs[..min(sketch.needs.size, 2)].map(n => @pick(n))
  Timing { minutes: sketch.minutes, due_day: sketch.due, prerequisites: Set.of(needs).keys() }
}

fn Model.tick(self, who: Who, id: Str) -> Request {
  :tick(who, Content { id, title: "A post", text: "Hello", minutes: @posts[id].timing.minutes })
}

fn Model.reschedule(self, who: Who, make_edit: fn(edit Schedule)) -> Request {
  var edited = copy @hires[Int(who)].schedule
  make_edit(edit edited)
  :reschedule(who, @hires[Int(who)].schedule, edited)
}

type Hours = Int where 0 <= it <= 40
data Round { actions: [Action; 4], then_wait: Hours, is_down_meanwhile: Bool }

test "the server accepts and shows just what the model does" (rounds: [Round; 8]) {
  set_time_limit(5m)
  play(() => {
    (company, first_model) = set_up()
    var model = first_model
    for round in rounds {
      for action in round.actions { company.send_to_both(edit model, action) }
      expect company.shown(model) == model.hires.map(hire => model.shown_for(hire))
      for id, _ in model.posts {
        expect company.admin.send(Server.reach.of_post(id)) == model.reach(id)
      }

      if round.is_down_meanwhile { kill() }
      wait(1h * round.then_wait)
      if round.is_down_meanwhile { start([]) }
    }
  })
}

// ## Races

// Hal has read post 3, so 20 minutes are left today. Post 1 needs post 0.
const races: List<List<Action>> = [
  // The lower limit has room for only one of the ticks, and one of them is sent twice.
  [:tick(:hal, 0), :tick(:hal, 0), :tick(:hal, 2), :set_limit(:hal, 20)],
  // Post 2 can be begun only once post 1 is put off, and the lower limit has room for just one.
  [
    :begin(:hal, 2),
    :begin(:hal, 0),
    :retime(1, Sketch { minutes: 10, due: 2, needs: [] }),
    :set_limit(:hal, 20),
  ],
  // A post races its prerequisite, which the other hire is ticking too.
  [:tick(:hal, 0), :tick(:hal, 1), :tick(:ivy, 0), :set_finished(:hal, true)],
  // A post is ticked as it's locked and withdrawn, and as the hire's date becomes Sunday.
  [
    :tick(:hal, 2),
    :retime(2, Sketch { minutes: 10, due: 1, needs: [0] }),
    :withdraw_or_restore(2),
    :move_to(:hal, :samoa),
  ],
  // Each of these is fine alone. Together they'd make a circle, or need a withdrawn post.
  [
    :retime(2, Sketch { minutes: 10, due: 1, needs: [1] }),
    :retime(0, Sketch { minutes: 10, due: 1, needs: [2] }),
    :withdraw_or_restore(2),
    :add(Sketch { minutes: 10, due: 1, needs: [2] }),
  ],
  // A team is deleted as it's given to a post and to the hire who's ticking that post off.
  [:delete_legal, :set_audience(2, [:legal]), :set_teams(:hal, [:legal]), :tick(:hal, 2)],
  // A post is narrowed as others come to need it, and as a later one is narrowed too.
  [
    :set_audience(2, [:sales]),
    :retime(0, Sketch { minutes: 10, due: 1, needs: [2] }),
    :add_for(Sketch { minutes: 10, due: 1, needs: [2] }, [:sales, :engineering]),
    :set_audience(1, [:sales]),
  ],
]

fn orders_of(count: Int) -> List<List<Int>> {
  if count == 0 { return [[]] }
  orders_of(count - 1).flat_map(order => List.filled_by(count, at => {
    var longer = copy order
    longer.insert(at, count - 1)
    longer
  }))
}

// Every request is made from the same screens. Some order of them has to explain each caller's
// reply, and all that's shown afterward. It returns the orders that do.
fn race(
  actions: [Action],
  send_all: fn(Company, Model, [Request]) -> List<Reply>,
) -> List<List<Int>> {
  (company, first_model) = set_up()
  var model = first_model
  for action in [Action.set_limit(:hal, 40), :tick(:hal, 3), :set_limit(:hal, 30)] {
    company.send_to_both(edit model, action)
  }

  requests = actions.map(action => model.request_for(action))
  replies = send_all(company, model, requests)

  endings = orders_of(requests.size).filter_map(order => {
    var ending = copy model
    for i in order {
      if not ending.agrees_with(requests[i], replies[i]) { return none }
    }

    some((copy order, ending))
  })

  expect not endings.is_empty()
  shown = company.shown(endings[0].1)
  fitting = endings.filter(((_, ending)) => ending.hires.map(it => ending.shown_for(it)) == shown)
  expect not fitting.is_empty()
  fitting.map(((order, _)) => copy order)
}

test "requests that are sent together end as some order of them would" {
  actions = races[each(0..races.size)]
  play(() => {
    _ = race(actions, (company, model, requests) => {
      simulate(only: [], () => tasks.map_index(4, i => company.send(model, requests[i])))
    })
  })
}

// A simulation only has time for a dozen orders, so this tries all 24, overlapping and apart.
test "requests end as some order of them would, whichever order they arrive in" {
  set_time_limit(5m)
  actions = races[each(0..races.size)]
  (order, gap) = (copy orders_of(4)[each(0..24)], each(0.1ms, 1s))
  play(() => {
    explained_by = race(actions, (company, model, requests) => tasks.map_index(4, i => {
      wait(gap * (order.find(i) else panic("an order has every request")))
      company.send(model, requests[i])
    }))

    expect gap < 1s or explained_by.has(order)
  })
}
