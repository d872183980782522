// The screens on which a post is written and edited.
import drafts
import editing { Draft }
import router
import widgets/toasts
import ../../src/posts { Details }
import ../../src/teams
import ./layout { Shell }
import ./post_fields { PostFields }

view NewPostScreen() at "/posts/new" in Shell {
  live others = await Server.posts.list()
  live all_teams = await Server.teams.list()
  var draft = Draft<Details>.blank().preset((edit post) => post.audience.set(:everyone))

  <title>"Write a post"</title>
  <h1>"Write a post"</h1>
  <form
    class="with-aside"
    edits={edit @draft}
    key={1}
    on.submit={
      id = await Server.posts.add(form)
      form.reset()
      toasts.show("Posted.", kind: :success)
      router.push("/posts/{id}")
    }
  >
    <PostFields post={edit @draft} teams={@all_teams} others={@others}>
      <button class="primary">"Post it"</button>
      <button
        type="button"
        on.click={
          form.reset()
          router.push("/posts")
        }
      >
        "Cancel"
      </button>
    </PostFields>
    <drafts.Autosave name="new post"/>
  </form>
}

view EditPostScreen(id: Text) at "/posts/{id}/edit" in Shell {
  live saved = await Server.posts.details_to_edit(id)
  live listed = await Server.posts.list()
  live all_teams = await Server.teams.list()
  var draft = Draft.of(@saved)

  <title>"Edit a post"</title>
  <h1>"Edit a post"</h1>
  <form
    class="with-aside"
    edits={edit @draft}
    key={id}
    on.submit={
      await Server.posts.update(id, form)
      toasts.show("Saved. Anyone who has read it won't be asked to again.", kind: :success)
      router.push("/posts/{id}")
    }
  >
    <PostFields
      post={edit @draft}
      teams={@all_teams}
      others={@listed.filter(post => post.id != id)}
      id={id}
    >
      <button class="primary">"Save"</button>
      <button
        type="button"
        on.click={
          form.reset()
          router.push("/posts/{id}")
        }
      >
        "Cancel"
      </button>
    </PostFields>
    <drafts.Autosave name="post"/>
  </form>
}
