import server/access_test { Customer }
import server/scenarios { anonymous }
import server/two_worlds
import ./account { joined, signed_in }
import ./main { play }
import ./people { invited }

// This fails if a hire can see or change what's another's, or if a role can use what isn't meant
// for it. It finds each export by itself.
test "each route keeps users apart" with scenarios {
  set_time_limit(5m)
  access_test.run(play, set_up_users, [
    :shared("/_calls/account/join"),
    :shared("/_calls/reset/*"),
  ])
}

// The test above lets a `:shared` route send anything. This one plays a scene twice, changing only
// a secret, and fails if any route then sends an outsider something different.
test "only a coordinator can tell what someone's email address is" with scenarios {
  set_time_limit(5m)
  two_worlds.run(play, worlds => {
    (admin, (bo, _)) = (signed_in("admin"), invited("bo", :author))
    _ = worlds.secretly_either(
      owner: admin,
      outsiders: [bo, anonymous()],
      () => admin.post_call(Server.people.invite("Ann", "ann@example.com", :hire)),
      () => admin.post_call(Server.people.invite("Ann", "amy@example.com", :hire)),
    )
  })
}

// List what a lower role may use after `except`, so that a route that's added later is refused too.
const not_for_authors = """
  /_calls/* except /_calls/posts/* /_calls/account/* /_calls/reset/* /_calls/session /_calls/sign_out
  """

// This is called for each of two users, on one server. If the test can't make an export work, it
// prints a line to add here, and a release waits for that.
fn set_up_users(name: Str) -> Customer {
  (user, signed_out, admin) = (joined(name), joined("old-{name}"), signed_in("admin"))
  expect signed_out.post("/_calls/sign_out", "").status() == 204
  (author, _) = invited("author-{name}", :author)
  (leaver, leaver_id) = invited("left-{name}", :coordinator)
  Customer {
    people: [user],
    staff: [copy admin, copy author],
    staff_only: ["/_calls/hires/*", "/_calls/people/*", "/_calls/posts/*"],
    refused: [(signed_out, "/_calls/account/me"), (author, not_for_authors)],
    leavers: [(leaver, admin.new_call(Server.people.set_disabled(leaver_id, true)))],
  }
}
