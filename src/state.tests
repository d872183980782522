// These tests break each rule in `State.rules` on purpose. The mutations never do, so nothing else
// would notice if a rule were weakened or removed.
import ./rows { Minutes, Schedule, Timing }
import ./workdays { march }

fn post_by(author_id: Str, minutes: Minutes = 10, needs: List<Text> = []) -> Post {
  Post {
    author_id,
    title: "Welcome",
    department: "People",
    timing: Timing { minutes, due_day: 1, prerequisites: needs },
    timed_at: Moment.epoch(),
  }
}

// Ann has written two posts, and the second needs the first.
fn sample_state() -> State {
  var sample = State {}
  sample.posts.insert("first", post_by("ann"))
  sample.posts.insert("second", post_by("ann", needs: ["first"]))
  sample
}

fn is_allowed(user_id: Str, role: Role, make_edit: fn(edit State)) -> Bool {
  before = sample_state()
  var after = copy before, tx = saved_state.fake_tx(user_id, Moment.epoch(), role.rank())
  make_edit(edit after)
  saved_state.run_rules(before, after, edit tx)
  tx.broken_rule is none
}

test "only a coordinator can set someone else's name" {
  expect is_allowed("ann", :hire, db => db.names.put("ann", "Ann"))
  expect not is_allowed("bo", :author, db => db.names.put("ann", "Ann"))
  expect is_allowed("bo", :coordinator, db => db.names.put("ann", "Ann"))
}

test "a post stays in the name of whoever wrote it" {
  expect is_allowed("bo", :author, db => db.posts.put("new", post_by("bo")))
  expect not is_allowed("bo", :coordinator, db => db.posts.put("new", post_by("ann")))
  expect not is_allowed("bo", :coordinator, db => db.posts.put("first", post_by("bo")))
  expect not is_allowed("bo", :coordinator, db => db.posts.remove("second"))
}

test "only its author or a coordinator can write a post" {
  longer = post_by("ann", minutes: 20)
  expect is_allowed("ann", :author, db => db.posts.put("first", longer))
  expect is_allowed("bo", :coordinator, db => db.posts.put("first", longer))
  expect not is_allowed("bo", :author, db => db.posts.put("first", longer))
  expect not is_allowed("ann", :hire, db => db.posts.put(each("first", "new"), longer))
}

test "only its author or a coordinator can write a post's text" {
  text = Private<PostText>.new("ann", "Hello")
  expect is_allowed("ann", :author, db => db.texts.put("first", text))
  expect is_allowed("bo", :coordinator, db => db.texts.put("first", text))
  expect not is_allowed("bo", :author, db => db.texts.put("first", text))
  expect not is_allowed("ann", :hire, db => db.texts.put("first", text))
}

test "no post waits for itself" {
  in_a_circle = post_by("ann", needs: [each("first", "second")])
  expect not is_allowed("ann", :author, db => db.posts.put("first", in_a_circle))
}

test "no post waits for one that's withdrawn" {
  withdrawn = Post { ..post_by("ann"), is_withdrawn: true }
  expect is_allowed("ann", :author, db => db.posts.put("second", withdrawn))
  expect not is_allowed("ann", :author, db => db.posts.put("first", withdrawn))
  expect not is_allowed("ann", :author, db => db.posts.put("new", post_by("ann", needs: ["gone"])))
}

test "only a coordinator can set a schedule" {
  hire = Hire { schedule: Schedule { start: march(1), daily_limit: 60, zone: "UTC" } }
  expect is_allowed("cy", :coordinator, db => db.hires.put("hal", hire))
  expect not is_allowed("hal", each(Role.hire, Role.author), db => db.hires.put("hal", hire))
}
