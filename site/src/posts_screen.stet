// Every department's posts, for authors and coordinators.
import icons { Icon }
import extra/data_table { DataTable }
import ../../src/posts
import ./layout { Shell }
import ./post_parts { DepartmentBadge }

view PostsScreen() at "/posts" in Shell {
  live listed = await Server.posts.list()
  live current = @listed.filter(post => not post.is_withdrawn)
  live columns = [
    data_table.column("title", "Post", cell_class: "wrap"),
    data_table.column("department", "Department", filter: true),
    data_table.column("author", "Author", filter: true),
    data_table.column("due_day", "Due"),
    data_table.column("minutes", "Takes"),
  ]
  live table = data_table.table(@listed, post => post.id, @columns, default_sort: "due_day")

  <title>"Posts"</title>
  <header>
    <hgroup>
      <h1>"Posts"</h1>
      <p>
        "{@current.size.with_noun("post", "posts")} for every hire, {@current.sum(post => post.minutes)} min of reading in all"
      </p>
    </hgroup>
    <a class="button primary" href="/posts/new"><Icon name={icons.pen_line}/>"Write a post"</a>
  </header>
  <DataTable
    table={@table}
    label="Posts"
    empty="Nobody has posted yet. What should every new hire know?"
  >
    view cell(post, field) {
      match field {
        "title" => <TitleCell post={post}/>
        "department" => <DepartmentBadge name={post.department}/>
        "due_day" => "Day {post.due_day}"
        "minutes" => "{post.minutes} min"
        else => "{@table.cell_text(post, field)}"
      }
    }
  </DataTable>
}

view TitleCell(post: posts.ListedPost) {
  <div class="two-lines">
    <span class="facts">
      <a class="row-link" href="/posts/{post.id}">{post.title}</a>
      if post.is_withdrawn { <span class="badge">"Withdrawn"</span> }
    </span>
    if not post.needs.is_empty() { <small class="muted">"After {post.needs}"</small> }
  </div>
}
