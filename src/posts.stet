// The posts, as authors and coordinators work on them.
import calls { Edit, Seen }
import fields
import unicode
import server/backend { Tx, User }
import server/private_rows { Private }
import ./access
import ./account
import ./gains
import ./prerequisites
import ./rows { Audience, Department, Post, PostText, Timing, Title }
import ./state { State }
import ./teams

pub data ListedPost {
  key id: Text,
  title: Text,
  department: Text,
  author: Text,
  minutes: Int,
  due_day: Int,
  needs: Text,  // the titles of its prerequisites
  audience: Audience,
  is_withdrawn: Bool,
}

pub ListedPost is fields.Fields

export query list(user: User, db: State) -> List<ListedPost> {
  access.all_posts(db, user).map((id, post) => ListedPost {
    id,
    title: post.title,
    department: post.department,
    author: account.name_of(db, post.author_id),
    minutes: post.timing.minutes,
    due_day: post.timing.due_day,
    needs: post.timing.prerequisites.map(needed => access.post(db, user, needed).title).join(", "),
    audience: post.audience,
    is_withdrawn: post.is_withdrawn,
  })
}

// What an author fills in.
pub data Details {
  title: Title,
  department: Department,
  text: PostText,
  timing: Timing,
  audience: Audience,
}

// A post as someone saw it when they chose to withdraw or restore it.
pub data Version { id: Text, details: Details, is_withdrawn: Bool }

pub data PostLink { key id: Text, title: Text }

pub data ShownPost {
  version: Version,
  author: Text,
  may_change: Bool,
  needs: List<PostLink>,
  unlocks: List<PostLink>,
}

export query one(user: User, db: State, id: Text) -> ShownPost {
  post = access.post(db, user, id)
  waiting = prerequisites.waiting_for(access.all_posts(db, user), id)
  ShownPost {
    version: version_of(db, user, id),
    author: account.name_of(db, post.author_id),
    may_change: access.may_change(user, post),
    needs: post.timing.prerequisites.map(needed => PostLink {
      id: needed,
      title: access.post(db, user, needed).title,
    }),
    unlocks: waiting.map((later_id, later) => PostLink { id: later_id, title: later.title }),
  }
}

export query details_to_edit(user: User, db: State, id: Text) -> Details {
  _ = access.post_to_change(db, user, id)
  version_of(db, user, id).details
}

fn version_of(db: State, user: User, id: Str) -> Version {
  Post { title, department, timing, audience, is_withdrawn, .. } = access.post(db, user, id)
  text = access.text_for_author(db, user, id)
  Version { id, details: Details { title, department, text, timing, audience }, is_withdrawn }
}

export mutation add(user: User, edit db: State, edit tx: Tx, details: Details) -> Text {
  access.check_is_author(user)
  id = tx.new_id()
  Details { title, department, text, timing, audience } = tidied(db, details)
  check_prerequisites(access.all_posts(db, user), id, timing, audience)
  db.posts.insert(id, Post {
    author_id: user.id,
    title,
    department,
    timing,
    audience,
    timed_at: tx.now,
  })

  db.texts.insert(id, Private(user.id, text))
  id
}

export mutation update(
  user: User,
  edit db: State,
  edit tx: Tx,
  id: Text,
  change: Edit<Details>,
) -> Details {
  saved = access.post_to_change(db, user, id)
  details = tidied(db, change.over(version_of(db, user, id).details))
  Details { title, department, text, timing, audience } = details
  check_prerequisites(access.all_posts(db, user), id, timing, audience)

  var post = Post { ..saved, title, department, audience }
  post.retime(timing, tx.now)
  db.posts.put(id, post)
  db.texts.put(id, Private(saved.author_id, text))
  if audience != saved.audience {
    gains.after_new_audience(edit db, id, saved.audience, audience, tx.now)
  }

  details
}

// Takes a post out of every plan. Those who have read it keep their tick.
export mutation withdraw(user: User, edit db: State, seen: Seen<Version>) {
  id = seen.value.id
  saved = access.post_to_change(db, user, id)
  seen.check_unchanged(version_of(db, user, id))
  if prerequisites.waiting_for(access.all_posts(db, user), id).values().first() is some(later) {
    fail calls.invalid(
      "“{later.title}” needs this post to be read first, so it can't be withdrawn."
    )
  }

  db.posts.put(id, Post { ..saved, is_withdrawn: true })
}

export mutation restore(user: User, edit db: State, edit tx: Tx, seen: Seen<Version>) {
  id = seen.value.id
  saved = access.post_to_change(db, user, id)
  seen.check_unchanged(version_of(db, user, id))
  if not saved.is_withdrawn { return }
  check_prerequisites(access.all_posts(db, user), id, saved.timing, saved.audience)
  db.posts.put(id, Post { ..saved, is_withdrawn: false, timed_at: tx.now })
}

// Otherwise a stray space would make a second department, or a prerequisite could be listed twice.
fn tidied(db: State, take details: Details) -> Details {
  details.department = Department.of(unicode.trim(details.department))
    else fail calls.invalid("Enter a department.", field: "department")
  details.timing = details.timing.without_repeats()
  details.audience = teams.chosen_audience(db, details.audience)
  details
}

// Refuses what would keep the post `id`, or one that needs it, locked for ever for some hire.
pub fn check_prerequisites(posts: Map<Text, Post>, id: Str, timing: Timing, audience: Audience) {
  // Each repeat would be searched here, and then planned for every hire.
  require Set.of(timing.prerequisites).size == timing.prerequisites.size

  for needed_id in timing.prerequisites {
    if needed_id == id { fail calls.invalid("A post can't be its own prerequisite.") }
    needed =
      posts.get(needed_id) else fail calls.invalid("One of those prerequisites doesn't exist.")
    if needed.is_withdrawn {
      fail calls.invalid("“{needed.title}” has been withdrawn, so it can't be a prerequisite.")
    }

    if prerequisites.all_before(posts, needed_id).has(id) {
      fail calls.invalid(
        "“{needed.title}” already waits for this post, so neither would ever open."
      )
    }

    if not needed.audience.covers(audience) {
      fail calls.invalid(
        "“{needed.title}” has to be read first, but it isn't for everyone that this post is for."
      )
    }
  }

  if prerequisites.left_out_by(posts, id, audience) is some(later) {
    fail calls.invalid(
      "“{later.title}” needs this post to be read first, so this has to be for everyone that it's for."
    )
  }
}
