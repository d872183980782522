// One post, as an author or a coordinator sees it.
import calls
import icons { Icon }
import widgets/dialog
import ../../src/posts { ShownPost }
import ../../src/reach
import ../../src/teams
import ./layout { Shell }
import ./post_parts { DepartmentBadge, Prose }
import ./reach_panels { ReachPanel }
import ./team_parts { AudienceBadges }

view PostScreen(id: Text) at "/posts/{id}" in Shell {
  live post = await Server.posts.one(id)
  live counts = await Server.reach.of_post(id)
  live all_teams = await Server.teams.list()
  live details = @post.version.details

  <title>{@details.title}</title>
  <div class="with-aside">
    <article class="card paper">
      if @post.version.is_withdrawn {
        <p class="alert warning">"This post has been withdrawn, so it's in nobody's plan."</p>
      }
      <hgroup>
        <h1>{@details.title}</h1>
        <p class="facts">
          <DepartmentBadge name={@details.department}/>
          <span>
            "{@post.author} · {@details.timing.minutes} min · due on day {@details.timing.due_day}"
          </span>
        </p>
      </hgroup>
      <Prose text={@details.text}/>
    </article>
    <aside class="stack">
      if @post.may_change { <Actions post={@post}/> }
      <section class="related" aria-label="Audience">
        <h2>"Audience"</h2>
        <p><AudienceBadges audience={@details.audience} teams={@all_teams}/></p>
      </section>
      <ReachPanel heading="Current hires" reach={@counts}/>
      <Related heading="Read first" links={@post.needs} empty="It has no prerequisites."/>
      <Related heading="Unlocks" links={@post.unlocks} empty="No other post waits for it."/>
    </aside>
  </div>
}

view Actions(post: ShownPost) {
  live decision = calls.deciding_on(post.version)

  fn withdraw() {
    is_sure = await dialog.confirm(
      "Withdraw “{post.version.details.title}”?",
      detail: "It leaves every hire's plan. You can restore it later.",
      accept: "Withdraw it",
      is_destructive: true,
    )
    if is_sure { await Server.posts.withdraw(@decision.seen) }
  }

  <div class="row">
    <a class="button primary" href="/posts/{post.version.id}/edit">
      <Icon name={icons.pen_line}/>"Edit"
    </a>
    if post.version.is_withdrawn {
      <button on.click={await Server.posts.restore(@decision.seen)}>"Restore"</button>
    } else {
      <button on.click={await withdraw()}><Icon name={icons.archive}/>"Withdraw"</button>
    }
  </div>
}

view Related(heading: Str, links: [posts.PostLink], empty: Str) {
  <section class="related" aria-label={heading}>
    <h2>{heading}</h2>
    if links.is_empty() { <p class="muted">{empty}</p> }
    for link in links { <a href="/posts/{link.id}">{link.title}</a> }
  </section>
}
