// Every department's posts, for authors and coordinators.
import extra/data_table { DataTable }
import ../../src/posts
import ./layout { Shell }

view PostsScreen() at "/posts" in Shell {
  live listed = await Server.posts.list()
  live columns = [
    data_table.column("title", "Post", cell_class: "wrap"),
    data_table.column("department", "Department", filter: true),
    data_table.column("author", "Author", filter: true),
    data_table.column("due_day", "Due"),
    data_table.column("minutes", "Takes"),
  ]
  live table = data_table.table(@listed, post => post.id, @columns, default_sort: "due_day")

  <title>"Posts"</title>
  <h1>"Posts"</h1>
  <DataTable table={@table} label="Posts"/>
}
