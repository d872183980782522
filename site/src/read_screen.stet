// A hire reads one post, and ticks it off at its end.
import calls
import icons { Icon }
import router
import tab
import widgets/toasts
import ../../src/reading { Content }
import ./layout { Shell }
import ./post_parts { DepartmentBadge, Prose }
import ./wording

view ReadScreen(id: Text) at "/read/{id}" in Shell {
  live post = await Server.reading.open(id)
  var is_begun = false

  // Coming back to this tab opens the post again, perhaps on a new day.
  task begin {
    restart on tab.visible

    if @post.read_on is not none or (@is_begun and not tab.visible) { return }

    // An outage mustn't leave the post without its place, and beginning it twice does no harm.
    loop {
      await Server.reading.begin(id) catch error {
        if error.kind is not :unreachable | :uncertain { fail error }
        await sleep(5s)
        continue
      }

      @is_begun = true
      return
    }
  }

  <title>{@post.content.title}</title>
  <article class="card paper">
    <hgroup>
      <h1>{@post.content.title}</h1>
      <p class="facts">
        <DepartmentBadge name={@post.department}/>
        <span>"{@post.author} · {@post.content.minutes} min"</span>
      </p>
    </hgroup>
    <Prose text={@post.content.text}/>
    <footer class="row">
      if @post.read_on is some(date) {
        <p class="status success">"You read this on {wording.long_date(date)}."</p>
      } else {
        <TickButton content={@post.content}/>
      }
      <a class="end" href="/today">"Back to today"</a>
    </footer>
  </article>
}

view TickButton(content: Content) {
  live decision = calls.deciding_on(content)

  <button
    class="primary"
    on.click={
      await Server.reading.mark_read(@decision.seen)
      toasts.show("“{content.title}” is ticked off.", kind: :success)
      router.push("/today")
    }
  >
    <Icon name={icons.check}/>
    "Mark as read"
  </button>
}
