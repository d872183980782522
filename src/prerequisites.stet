// How posts wait for one another.
import ./rows { Post }

// The ids of all the posts that have to be read before this one, directly or by way of others. If
// it's in a circle, that includes its own.
pub fn all_before(posts: Map<Text, Post>, id: Str) -> Set<Text> {
  // None is missed. Both the refusal of a circle and the rule against one rely on that.
  claim has_prerequisites_of(result, posts, id)
  claim every earlier in result { has_prerequisites_of(result, posts, earlier) }

  var found = Set<Text>(), to_visit: List<Text> = [id]
  while to_visit.pop() is some(next) {
    invariant every met: Text {
      if met == id or found.has(met) {
        to_visit.has(met) or has_prerequisites_of(found, posts, met)
      }
    }

    post = posts.get(next) else continue
    for done, needed in post.timing.prerequisites {
      invariant every i in 0..done { found.has(post.timing.prerequisites[i]) }
      invariant every met: Text {
        if met == id or found.has(met) {
          met == next or to_visit.has(met) or has_prerequisites_of(found, posts, met)
        }
      }

      if found.has(needed) { continue }
      found.add(needed)
      to_visit.push(needed)
    }
  }

  found
}

spec fn has_prerequisites_of(ids: Set<Text>, posts: Map<Text, Post>, id: Str) -> Bool {
  post = posts.get(id) else return true
  every needed in post.timing.prerequisites { ids.has(needed) }
}

// The posts that name this one as a prerequisite, apart from those that are withdrawn.
pub fn waiting_for(posts: Map<Text, Post>, id: Str) -> Map<Text, Post> {
  posts.filter((_, post) => not post.is_withdrawn and post.timing.prerequisites.has(id))
}

// The same posts, earliest due first, with each prerequisite moved up to just before the first post
// that needs it. This doesn't depend on what a hire has read, so ticking a post off can't reshuffle
// the rest of their day.
pub fn in_reading_order(posts: Map<Text, Post>) -> Map<Text, Post> {
  // No post is lost, added or changed. A Map's `==` ignores its order.
  claim result == posts

  var ordered = Map<Text, Post>(), visited = Set<Text>()
  var stack = latest_due_first(posts, posts.keys())
  while stack.pop() is some(id) {
    invariant every placed, post in ordered { posts.get(placed) == post }
    invariant every saved, _ in posts { ordered.has(saved) or stack.has(saved) }

    post = posts.get(id) else continue
    if ordered.has(id) { continue }
    if not post.is_withdrawn and visited.add(id) {
      stack.push(id)  // It comes up again once its prerequisites have their places.
      stack.append(latest_due_first(posts, post.timing.prerequisites))
    } else {
      ordered[id] = post
    }
  }

  ordered
}

fn latest_due_first(posts: Map<Text, Post>, ids: [Text]) -> List<Text> {
  claim every id: Text { result.has(id) == ids.has(id) }

  ids.sorted_by(id => (posts.get(id)?.timing.due_day else 1, copy id)).reversed()
}
