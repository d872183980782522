// These call the server directly, as anyone could.
import tasks
import server/scenarios { TestClient, anonymous, wait }
import ./hires
import ./main { play }
import ./posts
import ./scene_helpers {
  as_opened, edit_post, edit_schedule, hired, posted, read_through, seen_by, signed_in,
}
import ./value_helpers { march }

with scenarios

// Checks that the post can be neither opened nor ticked off, and returns the reason that's given.
fn refusal(hire: TestClient, id: Str) -> Text {
  guess = Seen.of(Content { id, title: "", text: "", minutes: 1 })
  hire.send(Server.reading.mark_read(guess)) catch refused {
    expect as_opened(hire, id) fails e and e.message == refused.message
    return copy refused.message
  }

  panic("it was ticked off")
}

test "a post opens only once this hire has read all of its prerequisites" {
  play(() => {
    (admin, (hal, _), (ivy, _)) = (signed_in("admin"), hired("hal"), hired("ivy"))
    (keys, doors) = (posted(admin, "Keys"), posted(admin, "Doors"))
    vault = posted(admin, "Vault", needs: [keys, doors])
    expect refusal(hal, vault) == "Read “Keys” and “Doors” first."
    read_through(hal, keys)
    read_through(ivy, doors)
    expect refusal(hal, vault) == "Read “Doors” first."
    read_through(hal, doors)
    expect as_opened(hal, vault).value.text == "All about Vault."
  })
}

test "nobody reads ahead, even if a post that they've read is then shortened or withdrawn" {
  play(() => {
    (admin, (hal, _)) = (signed_in("admin"), hired("hal"))
    (first, second) = (posted(admin, "First", 20), posted(admin, "Second", 20))
    too_soon = "That isn't on today's list. It's planned for March 2."
    expect refusal(hal, second) == too_soon
    read_through(hal, first)
    edit_post(admin, first, post => post.timing.minutes = 1)
    admin.send(Server.posts.withdraw(seen_by(admin, first)))
    expect refusal(hal, second) == too_soon
    wait(24h)
    read_through(hal, second)
  })
}

test "nothing opens before the start or at the weekend, by the hire's own clock" {
  play(() => {
    // Auckland is 13 hours ahead, so it's 10 on Monday night there.
    (hal, _) = hired("hal", start: march(2), zone: "Pacific/Auckland")
    id = posted(signed_in("admin"), "Welcome")
    expect refusal(hal, id).ends_with("March 2.")
    wait(97h)  // 11 on Friday night
    _ = as_opened(hal, id)
    wait(each(1h, 48h))
    expect refusal(hal, id).ends_with("March 8.")
  })
}

test "a post that's too long or withdrawn doesn't open, and nor does any once a hire is finished" {
  play(() => {
    (admin, (hal, hal_id)) = (signed_in("admin"), hired("hal"))
    expect refusal(hal, posted(admin, "Long", 31)).contains("can't fit")
    (gone, done, left) = (posted(admin, "Gone"), posted(admin, "Done"), posted(admin, "Left"))
    admin.send(Server.posts.withdraw(seen_by(admin, gone)))
    expect refusal(hal, gone).contains("withdrawn")

    read_through(hal, done)
    admin.send(Server.hires.set_finished(hal_id, true))
    expect refusal(hal, left).contains("finished")
    _ = as_opened(hal, done)
  })
}

test "a hire's tick can't be sent by a coordinator or a visitor, and another hire's is their own" {
  play(() => {
    (admin, (hal, _), (ivy, _)) = (signed_in("admin"), hired("hal"), hired("ivy"))
    id = posted(admin, "Welcome")
    tick = Server.reading.mark_read(as_opened(hal, id))
    expect admin.send(tick) fails e and e.message == "You don't have a reading list."
    expect anonymous().send(tick) fails e and e.kind is :signed_out
    ivy.send(tick)
    expect hal.send(Server.reading.open(id)).read_on is none
  })
}

test "a post stays read, whatever happens to it or to the schedule" {
  play(() => {
    (admin, (hal, hal_id)) = (signed_in("admin"), hired("hal"))
    (id, other) = (posted(admin, "Welcome"), posted(admin, "Other"))
    read_through(hal, id)
    edit_post(admin, id, post => post.timing.prerequisites = [other])
    admin.send(Server.posts.withdraw(seen_by(admin, id)))
    admin.send(Server.posts.restore(seen_by(admin, id)))
    edit_schedule(admin, hal_id, it => it.start = march(15))
    expect hal.send(Server.reading.open(id)).read_on == march(1)
  })
}

test "a post that's edited while it's being read has to be looked at again" {
  play(() => {
    (admin, (hal, _)) = (signed_in("admin"), hired("hal"))
    id = posted(admin, "Welcome")
    stale = as_opened(hal, id)
    edit_post(admin, id, post => post.text = "Something else")
    expect hal.send(Server.reading.mark_read(stale)) fails e
      and e.message.contains("just been edited")
    read_through(hal, id)
  })
}

test "ticks that race with each other and with a lower limit are each counted once" {
  play(() => {
    (admin, (hal, hal_id)) = (signed_in("admin"), hired("hal"))
    ids = ["A", "B", "C"].map(title => posted(admin, title, 10))
    ticks = [0, 0, 1, 1].map(i => Server.reading.mark_read(as_opened(hal, ids[i])))
    first = each(0..5)  // Each caller takes a turn at being started first.
    simulate(only: [], () => {
      _ = tasks.map_index(5, i => {
        if ticks.get((first + i) % 5) is some(tick) {
          hal.send(tick)
        } else {
          edit_schedule(admin, hal_id, it => it.daily_limit = 20)
        }
      })
    })

    expect refusal(hal, ids[2]).ends_with("March 2.")
    edit_schedule(admin, hal_id, it => it.daily_limit = 30)
    read_through(hal, ids[2])
  })
}

test "a tick is counted once, even if the server crashes or its disk fails" {
  play(() => {
    (admin, (hal, _)) = (signed_in("admin"), hired("hal"))
    (first, second) = (posted(admin, "First", 15), posted(admin, "Second", 15))
    tick = Server.reading.mark_read(as_opened(hal, first))
    _ = simulate(() => hal.post_call(tick))
    hal.send(tick)
    expect hal.send(Server.reading.open(first)).read_on == march(1)
    read_through(hal, second)
  })
}
