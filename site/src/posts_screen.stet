// Every department's posts, for authors and coordinators.
import icons { Icon }
import extra/data_table { DataTable, FilterOption }
import ../../src/posts
import ../../src/teams
import ./layout { Shell }
import ./post_parts { DepartmentBadge }
import ./team_parts { AudienceBadges }

view PostsScreen() at "/posts" in Shell {
  live listed = await Server.posts.list()
  live all_teams = await Server.teams.list()
  live audiences =
    [FilterOption { value: "everyone", label: "Everyone" }] + team_parts.filter_options(@all_teams)
  live columns = [
    data_table.column("title", "Post", cell_class: "wrap"),
    data_table.column("department", "Department", filter: true),
    data_table.column(
      "audience",
      "Audience",
      sortable: false,
      options: @audiences,
      cell_class: "wrap",
      searchable: false,  // It would search the teams' ids.
    ),
    data_table.column("author", "Author", filter: true),
    data_table.column("due_day", "Due"),
    data_table.column("minutes", "Takes"),
  ]
  live table = data_table.table(@listed, post => post.id, @columns, default_sort: "due_day")

  <title>"Posts"</title>
  <header>
    <hgroup>
      <h1>"Posts"</h1>
      <p>{total(@listed.filter(post => not post.is_withdrawn))}</p>
    </hgroup>
    <a class="button primary" href="/posts/new"><Icon name={icons.pen_line}/>"Write a post"</a>
  </header>
  <DataTable
    table={@table}
    label="Posts"
    empty="Nobody has posted yet. What should every new hire know?"
  >
    view cell(post, field) {
      match field {
        "title" => <TitleCell post={post}/>
        "department" => <DepartmentBadge name={post.department}/>
        "audience" => <AudienceBadges audience={post.audience} teams={@all_teams}/>
        "due_day" => "Day {post.due_day}"
        "minutes" => "{post.minutes} min"
        else => "{@table.cell_text(post, field)}"
      }
    }
  </DataTable>
}

fn total(current: [posts.ListedPost]) -> Text {
  for_all = current.filter(post => post.audience is :everyone)
  for_teams = current.filter(post => post.audience is not :everyone)
  counted: Text = "{for_all.size.with_noun("post", "posts")} for every hire"
  in_all: Text = "{minutes_in(current)} min of reading in all"
  if for_teams.is_empty() { return "{counted}, {in_all}" }
  "{counted} ({minutes_in(for_all)} min) and {for_teams.size} for some teams ({minutes_in(for_teams)} min), {in_all}"
}

fn minutes_in(listed: [posts.ListedPost]) -> Int { listed.sum(post => post.minutes) }

view TitleCell(post: posts.ListedPost) {
  <div class="two-lines">
    <span class="facts">
      <a class="row-link" href="/posts/{post.id}">{post.title}</a>
      if post.is_withdrawn { <span class="badge">"Withdrawn"</span> }
    </span>
    if not post.needs.is_empty() { <small class="muted">"After {post.needs}"</small> }
  </div>
}
