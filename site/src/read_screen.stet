// A hire reads one post, and ticks it off at its end.
import calls
import icons { Icon }
import router
import tab
import widgets/toasts
import ../../src/reading { Content }
import ./layout { Shell }
import ./post_parts { DepartmentBadge, Prose }
import ./wording

// When the hire last came to this tab or this address. It's kept outside the screen, which goes
// while its post is refused, as at a weekend, and then appears again with nobody there.
var came_at = Clock.now()

task note_coming {
  restart on router.url, tab.visible, Server.session_ended

  if tab.visible and not Server.session_ended { @came_at = Clock.now() }
}

view ReadScreen(id: Text) at "/read/{id}" in Shell {
  live post = await Server.reading.open(id)

  // Coming back to this tab opens the post again, perhaps on a new day.
  task begin {
    restart on @came_at

    if @post.read_on is not none { return }

    // An outage mustn't leave the post without its place, and beginning it twice does no harm.
    loop {
      await Server.reading.begin(id, Clock.now() - @came_at) catch error {
        if error.kind is not :unreachable | :uncertain { fail error }
        await sleep(5s)
        continue
      }

      return
    }
  }

  <title>{@post.content.title}</title>
  <article class="card paper">
    <hgroup>
      <h1>{@post.content.title}</h1>
      <p class="facts">
        <DepartmentBadge name={@post.department}/>
        <span>"{@post.author} · {@post.content.minutes} min"</span>
      </p>
    </hgroup>
    <Prose text={@post.content.text}/>
    <footer class="row">
      if @post.read_on is some(date) {
        <p class="status success">"You read this on {wording.long_date(date)}."</p>
      } else {
        <TickButton content={@post.content}/>
      }
      <a class="end" href="/today">"Back to today"</a>
    </footer>
  </article>
}

view TickButton(content: Content) {
  live decision = calls.deciding_on(content)

  <button
    class="primary"
    on.click={
      await Server.reading.mark_read(@decision.seen)
      toasts.show("“{content.title}” is ticked off.", kind: :success)
      router.push("/today")
    }
  >
    <Icon name={icons.check}/>
    "Mark as read"
  </button>
}
