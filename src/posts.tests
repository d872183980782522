import server/scenarios
import ./main { play }
import ./people { invited }

test "only authors and coordinators can list the posts" with scenarios {
  play(() => {
    expect invited("ann", :author).0.send(Server.posts.list()).is_empty()
    expect invited("hal").0.send(Server.posts.list()) fails e
      and e.message == "Only authors and coordinators can work on posts."
  })
}
