// How posts wait for one another.
import ./rows { Post }

// The ids of all the posts that have to be read before this one, directly or by way of others. If
// it's in a circle, that includes its own.
pub fn all_before(posts: Map<Text, Post>, id: Str) -> Set<Text> {
  var found = Set<Text>(), to_visit: List<Text> = [id]
  while to_visit.pop() is some(next) {
    post = posts.get(next) else continue
    for needed in post.timing.prerequisites {
      if found.has(needed) { continue }
      found.add(needed)
      to_visit.push(needed)
    }
  }

  found
}

// The posts that name this one as a prerequisite, apart from those that are withdrawn.
pub fn waiting_for(posts: Map<Text, Post>, id: Str) -> Map<Text, Post> {
  posts.filter((_, post) => not post.is_withdrawn and post.timing.prerequisites.has(id))
}
