import calls { Edit }
import server/access_test { Customer }
import server/scenarios { TestClient, anonymous }
import server/two_worlds
import ./hires { Enrollment }
import ./main { play }
import ./people
import ./posts { Details }
import ./reading
import ./scene_helpers {
  as_opened, created, details_of, hired, new_user, posted, read_through, seen_by, signed_in, usual,
}
import ./search

// This fails if a hire can see or change what's another's, or if a role can use what isn't meant
// for it. It finds each export by itself.
test "each route keeps users apart" with scenarios {
  set_time_limit(5m)
  access_test.run(play_with_posts, set_up_users, [
    :shared("/_calls/account/join"),
    :shared("/_calls/reset/*"),
    // A post for everyone is for every hire, so the same post works for them all.
    :shared_input("/_calls/reading/*", "id"),
    :shared_input("/_calls/reading/mark_read", "seen"),
  ])
}

// The test above lets a `:shared` route send anything. This one plays a scene twice, changing only
// a secret, and fails if any route then sends an outsider something different.
test "only a coordinator can tell what someone's email address is" with scenarios {
  set_time_limit(5m)
  two_worlds.run(play, worlds => {
    (admin, (bo, bo_id)) = (signed_in("admin"), new_user("bo", :author))
    _ = worlds.secretly_either(
      owner: admin,
      outsiders: [bo, anonymous()],
      () => admin.post_call(Server.people.invite("Ann", "ann@example.com", :hire)),
      () => admin.post_call(Server.people.invite("Ann", "amy@example.com", :hire)),
    )
    _ = posted(bo, "Welcome")
    try_to_enroll([bo, anonymous()], bo_id)
  })
}

test "only a coordinator can tell a hire's name, even if a post is late for them" with scenarios {
  set_time_limit(5m)
  two_worlds.run(play, worlds => {
    ((hal, hal_id), (ivy, _), (bo, _)) =
      (hired("hal", limit: 15), hired("ivy"), new_user("bo", :author))
    (first, _) = (posted(bo, "First"), posted(bo, "Second"))
    for hire in [copy hal, copy ivy] { read_through(hire, first) }
    admin = signed_in("admin")
    _ = worlds.secretly_either(
      owner: admin,
      outsiders: [bo, ivy],
      () => admin.post_call(Server.people.rename(hal_id, Edit.of("hal", "Harold"))),
      () => admin.post_call(Server.people.rename(hal_id, Edit.of("hal", "Halima"))),
    )
    try_to_enroll([bo, ivy], hal_id)
  })
}

test "a hire can't tell what another has read" with scenarios {
  set_time_limit(5m)
  two_worlds.run(play, worlds => {
    ((hal, hal_id), (ivy, _)) = (hired("hal"), hired("ivy"))
    id = posted(signed_in("admin"), "Welcome")
    tick = Server.reading.mark_read(as_opened(hal, id))
    _ = worlds.secretly(owner: hal, outsiders: [ivy, anonymous()], () => hal.post_call(tick))
    read_through(ivy, id)
    try_to_enroll([ivy, anonymous()], hal_id)
  })
}

test "a hire can't tell what a locked post says" with scenarios {
  set_time_limit(5m)
  two_worlds.run(play, worlds => {
    (admin, (hal, hal_id)) = (signed_in("admin"), hired("hal"))
    (first, second) = (posted(admin, "First"), posted(admin, "Second"))
    locked = details_of("Locked", 5, 1, needs: [first, second])
    _ = worlds.secretly_either(
      owner: admin,
      outsiders: [hal, anonymous()],
      () => admin.post_call(Server.posts.add(locked)),
      () => admin.post_call(Server.posts.add(Details { ..locked, text: "Something else" })),
    )
    read_through(hal, first)
    for typed in ["Locked", "Something"] { _ = hal.post_call(Server.search.my_posts(typed)) }
    try_to_enroll([hal, anonymous()], hal_id)
  })
}

test "a hire can't tell the title or the text of another team's post" with scenarios {
  set_time_limit(5m)
  two_worlds.run(play, worlds => {
    (admin, engineering, sales) = (signed_in("admin"), created("Engineering"), created("Sales"))
    (hal, hal_id) = hired("hal", team_ids: [engineering])
    (first, _) = (posted(admin, "First"), posted(admin, "Second"))
    prices = details_of("Price list", 5, 1, needs: [first], audience: :teams([sales]))
    reply = worlds.secretly_either(
      owner: admin,
      outsiders: [hal, anonymous()],
      () => admin.post_call(Server.posts.add(prices)),
      () => admin.post_call(Server.posts.add(Details {
        ..prices,
        title: "Job cuts",
        text: "Soon",
      })),
    )
    read_through(hal, first)
    id = reply.body.replace("\"", "")
    _ = (hal.post_call(Server.reading.open(id)), hal.post_call(Server.reading.begin(id)))
    for typed in ["Job cuts", "Soon"] { _ = hal.post_call(Server.search.my_posts(typed)) }
    try_to_enroll([hal, anonymous()], hal_id)
  })
}

test "neither an author nor another hire can tell who's in a team" with scenarios {
  set_time_limit(5m)
  two_worlds.run(play, worlds => {
    ((_, hal_id), (_, ivy_id), (kit, _), (bo, _)) =
      (hired("hal"), hired("ivy"), hired("kit"), new_user("bo", :author))
    (admin, sales) = (signed_in("admin"), created("Sales"))
    (first, _) = (posted(bo, "First"), posted(bo, "Second"))
    _ = posted(bo, "Price list", audience: :teams([sales]))
    read_through(kit, first)
    _ = worlds.secretly_either(
      owner: admin,
      outsiders: [bo, kit],
      () => admin.post_call(Server.hires.set_teams(hal_id, Edit.of([], [sales]))),
      () => admin.post_call(Server.hires.set_teams(ivy_id, Edit.of([], [sales]))),
    )
    try_to_enroll([bo, kit], hal_id)
  })
}

// two_worlds makes up a call to every other mutation by itself.
fn try_to_enroll(outsiders: [TestClient], id: Str) {
  for outsider in outsiders {
    _ = outsider.post_call(Server.hires.enroll(id, Enrollment { schedule: usual }))
  }
}

// List what a lower role may use after `except`, so that a route that's added later is refused too.
// An author who was once a hire keeps their own finished reading.
const not_for_authors = """
  /_calls/* except /_calls/posts/* /_calls/account/* /_calls/reset/*
  /_calls/reach/* /_calls/reading/* /_calls/search/* /_calls/teams/list /_calls/teams/mine
  /_calls/session /_calls/sign_out
  """

// These posts are for every hire, so they belong to neither user's set-up.
fn play_with_posts(scene: fn()) {
  play(() => {
    admin = signed_in("admin")
    _ = posted(admin, "Pensions", needs: [posted(admin, "Welcome"), posted(admin, "Payroll")])
    scene()
  })
}

// This is called for each of two users, on one server. If the test can't make an export work, it
// prints a line to add here, and a release waits for that.
fn set_up_users(name: Str) -> Customer {
  // The limit is high so that the posts which the test adds don't fill the day.
  (user, _) = hired(name, limit: 480, team_ids: [created("Team of {name}")])
  (signed_out, admin) = (new_user("old-{name}", :hire).0, signed_in("admin"))
  expect signed_out.post("/_calls/sign_out", "").status() == 204
  (author, _) = new_user("author-{name}", :author)
  (leaver, leaver_id) = new_user("left-{name}", :coordinator)
  first_two = [0, 1].map(i => user.send(Server.reading.my_agenda())?.today.entries[i].id else "")
  for id in first_two { read_through(user, id) }

  // Once it's withdrawn, a post is only on the agenda of whoever had read it.
  own_post = posted(admin, "Read by {name}", minutes: 1, needs: first_two)
  read_through(user, own_post)
  admin.send(Server.posts.withdraw(seen_by(admin, own_post)))
  Customer {
    people: [user],
    staff: [copy admin, copy author],
    staff_only: [
      "/_calls/hires/*",
      "/_calls/people/*",
      "/_calls/posts/*",
      "/_calls/reach/*",
      "/_calls/reports/*",
      "/_calls/teams/* except /_calls/teams/mine",
    ],
    refused: [(signed_out, "/_calls/account/me"), (author, not_for_authors)],
    leavers: [(leaver, admin.new_call(Server.people.set_disabled(leaver_id, true)))],
  }
}
