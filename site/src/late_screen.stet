// Every post that will be late or can't fit for some hire, and why.
import icons { Icon }
import ../../src/reports { LatePost }
import ./layout { Shell }
import ./post_parts { DepartmentBadge }
import ./trouble_row { TroubleRow }

view LateScreen() at "/late" in Shell {
  live posts = await Server.reports.late_posts()

  <title>"Late posts"</title>
  <header>
    <hgroup>
      <h1>"Late posts"</h1>
      <p>"To mend one, shorten the post, give it a later due day, or raise the hire's limit."</p>
    </hgroup>
  </header>
  if @posts.is_empty() {
    <div class="empty">
      <Icon name={icons.circle_check}/>
      <p>"Every unread post fits, and is planned in time."</p>
    </div>
  }
  <div class="stack">
    for post in @posts { <PostCard post={post}/> }
  </div>
}

view PostCard(post: LatePost) {
  <article class="card">
    <hgroup>
      <h2><a href="/posts/{post.id}">{post.title}</a></h2>
      <p class="facts">
        <DepartmentBadge name={post.department}/>
        <span>"{post.author} · {post.minutes} min · due on day {post.due_day}"</span>
      </p>
    </hgroup>
    <ul class="list">
      for hire in post.hires {
        <TroubleRow trouble={hire.trouble}><a href="/hires/{hire.id}">{hire.name}</a></TroubleRow>
      }
    </ul>
  </article>
}
