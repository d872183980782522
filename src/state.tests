// These tests break each rule in `State.rules` on purpose. The mutations never do, so nothing else
// would notice if a rule were weakened or removed.
import ./rows { Audience, Minutes, Schedule, Timing }
import ./value_helpers { march }

fn post_by(author_id: Str, minutes: Minutes = 10, needs: List<Text> = []) -> Post {
  Post {
    author_id,
    title: "Welcome",
    department: "People",
    timing: Timing { minutes, due_day: 1, prerequisites: needs },
    timed_at: Moment.epoch(),
  }
}

// Ann has written two posts, and the second needs the first. Hal has 30 minutes a day from Tuesday.
fn sample_state() -> State {
  var sample = State {}
  sample.posts.insert("first", post_by("ann"))
  sample.posts.insert("second", post_by("ann", needs: ["first"]))
  sample.hires.insert("hal", Hire {
    schedule: Schedule { start: march(2), zone: "UTC" },
    scheduled_at: Moment.epoch(),
  })

  sample
}

fn is_allowed(user_id: Str, role: Role, make_edit: fn(edit State)) -> Bool {
  is_allowed_from(sample_state(), march(2), user_id, role, make_edit)
}

fn is_allowed_from(
  before: State,
  today: Date,
  user_id: Str,
  role: Role,
  make_edit: fn(edit State),
) -> Bool {
  var after = copy before, tx = saved_state.fake_tx(user_id, today.start_of_day(), role.rank())
  make_edit(edit after)
  saved_state.run_rules(before, after, edit tx)
  tx.broken_rule is none
}

test "only a coordinator can change a name" {
  var before = sample_state()
  before.names.insert("ann", "Ann")
  (user_id, role, is_removed) = (each("ann", "bo"), each(Role.all), each(true, false))
  is_taken = is_allowed_from(before, march(2), user_id, role, db => {
    if is_removed { db.names.remove("ann") } else { db.names.put("ann", "Bo") }
  })

  expect is_taken == (role is :coordinator)
}

test "only a coordinator can set someone else's name" {
  expect is_allowed("ann", :hire, db => db.names.put("ann", "Ann"))
  expect not is_allowed("bo", :author, db => db.names.put("ann", "Ann"))
  expect is_allowed("bo", :coordinator, db => db.names.put("ann", "Ann"))
}

test "only a coordinator can change an invitation" {
  role = each(Role.all)
  is_taken = is_allowed("ann", role, db => db.invitations.put("ann", SentInvitation {}))
  expect is_taken == (role is :coordinator)
}

test "a post stays in the name of whoever wrote it" {
  expect is_allowed("bo", :author, db => db.posts.put("new", post_by("bo")))
  expect not is_allowed("bo", :coordinator, db => db.posts.put("new", post_by("ann")))
  expect not is_allowed("bo", :coordinator, db => db.posts.put("first", post_by("bo")))
  expect not is_allowed("bo", :coordinator, db => db.posts.remove("second"))
}

test "only its author or a coordinator can write a post" {
  longer = post_by("ann", minutes: 20)
  expect is_allowed("ann", :author, db => db.posts.put("first", longer))
  expect is_allowed("bo", :coordinator, db => db.posts.put("first", longer))
  expect not is_allowed("bo", :author, db => db.posts.put("first", longer))
  expect not is_allowed("ann", :hire, db => db.posts.put(each("first", "new"), longer))
}

test "only its author or a coordinator can write a post's text" {
  text = Private<PostText>.new("ann", "Hello")
  expect is_allowed("ann", :author, db => db.texts.put("first", text))
  expect is_allowed("bo", :coordinator, db => db.texts.put("first", text))
  expect not is_allowed("bo", :author, db => db.texts.put("first", text))
  expect not is_allowed("ann", :hire, db => db.texts.put("first", text))
}

test "a post that's put off keeps its earlier due days" {
  (is_put_off, day) = (each(true, false), each(none, some(1), some(2)))
  var post = post_by("ann")
  if is_put_off { post.timing.due_day = 2 }
  if day is some(it) {
    post.past_due_days = [PastDueDay { due_day: 1, replaced_at: march(it).start_of_day() }]
  }

  is_taken = is_allowed("ann", :author, db => db.posts.put("first", post))
  expect is_taken == if is_put_off { day == 2 } else { day is none }
}

test "no post waits for itself" {
  in_a_circle = post_by("ann", needs: [each("first", "second")])
  expect not is_allowed("ann", :author, db => db.posts.put("first", in_a_circle))
}

test "no post waits for one that's withdrawn" {
  withdrawn = Post { ..post_by("ann"), is_withdrawn: true }
  expect is_allowed("ann", :author, db => db.posts.put("second", withdrawn))
  expect not is_allowed("ann", :author, db => db.posts.put("first", withdrawn))
  expect not is_allowed("ann", :author, db => db.posts.put("new", post_by("ann", needs: ["gone"])))

  var before = sample_state()
  before.posts.put("second", withdrawn)
  is_needed = each(true, false)
  is_taken = is_allowed_from(before, march(2), "ann", :author, db => {
    db.posts.put("second", Post { ..withdrawn, title: "Edited" })
    if is_needed { db.posts.put("new", post_by("ann", needs: ["second"])) }
  })

  expect is_taken != is_needed
}

test "only a coordinator can set a schedule" {
  hire = Hire {
    schedule: Schedule { start: march(1), daily_limit: 60, zone: "UTC" },
    scheduled_at: Moment.epoch(),
  }

  expect is_allowed("cy", :coordinator, db => db.hires.put("hal", hire))
  expect not is_allowed("hal", each(Role.hire, Role.author), db => db.hires.put("hal", hire))
}

test "only a coordinator can change a team" {
  var before = sample_state()
  before.teams.insert("legal", "Legal")
  (role, id, is_removed) = (each(Role.all), each("legal", "new"), each(true, false))
  is_taken = is_allowed_from(before, march(2), "cy", role, db => {
    if is_removed { db.teams.remove("legal") } else { db.teams.put(id, "Law") }
  })

  expect is_taken == (role is :coordinator)
}

test "a hire's teams exist, and can't be deleted" {
  var before = sample_state()
  before.teams.insert("sales", "Sales")
  (id, is_finished) = (each("sales", "gone"), each(true, false))
  is_taken = is_allowed_from(before, march(2), "cy", :coordinator, db => {
    _ = db.hires.update("hal", hire => { hire.team_ids = [id] })
  })

  expect is_taken == (id == "sales")

  _ = before.hires.update("hal", hire => {
    (hire.team_ids, hire.is_finished) = (["sales"], is_finished)
  })

  expect not is_allowed_from(before, march(2), "cy", :coordinator, db => db.teams.remove("sales"))
}

test "a post's teams exist, and can't be deleted" {
  var before = sample_state()
  before.teams.insert("sales", "Sales")
  ids: List<Text> = each(["sales"], ["sales", "gone"], [])
  is_taken = is_allowed_from(before, march(2), "ann", :author, db => {
    db.posts.put("new", Post { ..post_by("ann"), audience: :teams(ids) })
  })

  expect is_taken == (ids == ["sales"])

  before.posts.put("new", Post {
    ..post_by("ann"),
    audience: :teams(["sales"]),
    is_withdrawn: true,
  })

  expect not is_allowed_from(before, march(2), "cy", :coordinator, db => db.teams.remove("sales"))
}

test "a prerequisite is for everyone who needs it" {
  var before = sample_state()
  for id in ["sales", "legal"] { before.teams.insert(id, id) }
  widest_first: List<Audience> = [:everyone, :teams(["sales", "legal"]), :teams(["sales"])]
  (first, second, is_withdrawn) = (each(0..3), each(0..3), each(true, false))
  needed = Post { ..post_by("ann"), audience: widest_first[first] }
  later = Post { ..post_by("ann", needs: ["first"]), audience: widest_first[second], is_withdrawn }

  // Either of the two may be the one that changes.
  (id, changed, other_id, other) =
    each(("first", needed, "second", later), ("second", later, "first", needed))
  before.posts.put(other_id, other)
  before.posts.put(id, Post { ..changed, title: "As it was" })
  is_taken = is_allowed_from(before, march(2), "ann", :author, db => db.posts.put(id, changed))
  expect is_taken == (is_withdrawn or first <= second)
}

// Records that Hal has read a post, without any of the mutation's checks.
fn force_tick(edit db: State, post_id: Str, minutes: Minutes = 10, date: Date = march(2)) {
  db.readings.insert(("hal", post_id), Reading { hire_id: "hal", date, minutes })
  db.minutes_read.put(("hal", date), (db.minutes_read.get(("hal", date)) else 0) + minutes)
}

fn is_allowed_after_first_tick(make_edit: fn(edit State)) -> Bool {
  var before = sample_state()
  force_tick(edit before, "first")
  is_allowed_from(before, march(2), "hal", :hire, make_edit)
}

test "only the hire can mark their reading done" {
  expect is_allowed("hal", :hire, db => force_tick(edit db, "first"))
  expect not is_allowed("cy", each(Role.hire, Role.coordinator), db => force_tick(edit db, "first"))
}

test "a hire only ticks off a post that's for them" {
  var before = sample_state()
  for id in ["sales", "legal"] { before.teams.insert(id, id) }
  before.posts.put("new", Post { ..post_by("ann"), audience: :teams(["sales"]) })
  team_id = each("sales", "legal")
  _ = before.hires.update("hal", hire => { hire.team_ids = [team_id] })
  is_taken = is_allowed_from(before, march(2), "hal", :hire, db => force_tick(edit db, "new"))
  expect is_taken == (team_id == "sales")
}

test "an unread post is only gained as it becomes the hire's" {
  var before = sample_state()
  before.teams.insert("sales", "Sales")
  for_sales = Post { ..post_by("ann"), audience: :teams(["sales"]) }
  (was_theirs, is_theirs, is_read, day) =
    (each(true, false), each(true, false), each(true, false), each(2, 3))
  before.posts.put("new", if was_theirs { post_by("ann") } else { copy for_sales })
  if is_read { force_tick(edit before, "new") }
  is_taken = is_allowed_from(before, march(2), "ann", :author, db => {
    db.posts.put("new", if is_theirs { post_by("ann") } else { copy for_sales })
    db.gained.put(("hal", "new"), march(day).start_of_day())
  })

  expect is_taken == (is_theirs and not was_theirs and not is_read and day == 2)
}

test "when a post was gained is only forgotten along with the hire" {
  var before = sample_state()
  before.gained.put(("hal", "first"), march(1).start_of_day())
  is_removed = each(true, false)
  is_taken = is_allowed_from(before, march(2), "cy", :coordinator, db => {
    if is_removed { db.hires.remove("hal") }
    db.gained.remove(("hal", "first"))
  })

  expect is_taken == is_removed
}

test "only the hire can begin a post" {
  (user_id, role) = (each("hal", "cy"), each(Role.all))
  is_taken = is_allowed(user_id, role, db => db.begun.put(("hal", march(2)), ["first"]))
  expect is_taken == (user_id == "hal")
}

test "what's been read never comes back" {
  expect not is_allowed_after_first_tick(db => {
    db.readings.remove(("hal", "first"))
    db.minutes_read.remove(("hal", march(2)))
    if each(true, false) { force_tick(edit db, "first", minutes: 5) }
  })
}

test "no post is read before its prerequisites" {
  expect not is_allowed("hal", :hire, db => force_tick(edit db, "second"))
  expect is_allowed_after_first_tick(db => force_tick(edit db, "second"))
}

test "reading is only done on the hire's working days" {
  date = march(each(1, 2, 5, 6, 7))
  is_taken = is_allowed_from(
    sample_state(),
    date,
    "hal",
    :hire,
    db => force_tick(edit db, "first", date: date),
  )
  expect is_taken == (date.day is 2 | 5)
  expect not is_allowed("hal", :hire, db => force_tick(edit db, "first", date: march(3)))
}

test "no day's reading exceeds the limit" {
  expect is_allowed_after_first_tick(db => force_tick(edit db, "second", minutes: 20))
  expect not is_allowed_after_first_tick(db => force_tick(edit db, "second", minutes: 21))
}

test "a day's total is the sum of its readings" {
  expect not is_allowed_after_first_tick(db => db.minutes_read.put(("hal", march(2)), 0))
}
