// How posts wait for one another.
import ./rows { Audience, Post }

// The ids of all the posts that have to be read before this one, directly or by way of others. If
// it's in a circle, that includes its own.
pub fn all_before(posts: Map<Text, Post>, id: Str) -> Set<Text> {
  // None is missed. Both the refusal of a circle and the rule against one rely on that.
  claim has_prerequisites_of(result, posts, id)
  claim every earlier in result { has_prerequisites_of(result, posts, earlier) }

  var found = Set<Text>(), to_visit: List<Text> = [id]
  while to_visit.pop() is some(next) {
    invariant every met: Text {
      if met == id or found.has(met) {
        to_visit.has(met) or has_prerequisites_of(found, posts, met)
      }
    }

    post = posts.get(next) else continue
    for done, needed in post.timing.prerequisites {
      invariant every i in 0..done { found.has(post.timing.prerequisites[i]) }
      invariant every met: Text {
        if met == id or found.has(met) {
          met == next or to_visit.has(met) or has_prerequisites_of(found, posts, met)
        }
      }

      if found.has(needed) { continue }
      found.add(needed)
      to_visit.push(needed)
    }
  }

  found
}

spec fn has_prerequisites_of(ids: Set<Text>, posts: Map<Text, Post>, id: Str) -> Bool {
  post = posts.get(id) else return true
  every needed in post.timing.prerequisites { ids.has(needed) }
}

// The posts that name this one as a prerequisite, apart from those that are withdrawn.
pub fn waiting_for(posts: Map<Text, Post>, id: Str) -> Map<Text, Post> {
  // Both the refusal to withdraw a post and the rule behind it rely on this.
  claim result.is_empty() == (not is_needed(posts, id))

  posts.filter((_, post) => not post.is_withdrawn and post.timing.prerequisites.has(id))
}

// A post that needs this one, and is for someone whom that audience might leave out.
pub fn left_out_by(posts: Map<Text, Post>, id: Str, audience: Audience) -> Post? {
  // Both the refusal to narrow a post and the rule behind it rely on this.
  claim (result is none) == every _, post in posts {
    if not post.is_withdrawn and post.timing.prerequisites.has(id) {
      audience.covers(post.audience)
    }
  }

  waiting_for(posts, id).values().first_where(later => not audience.covers(later.audience))
}

// The posts' ids, earliest due first, with each prerequisite moved up to just before the first post
// that needs it. Nothing moves up for a post that's withdrawn, or is in `set_aside`.
pub fn reading_order(posts: Map<Text, Post>, set_aside: Set<Text>) -> Set<Text> {
  // No post is lost or added.
  claim every id: Text { result.has(id) == posts.has(id) }

  // A post goes ahead of one that's due sooner, or ties and is older, only if it may move up.
  claim every id in result { keeps_its_turn(posts, set_aside, result, id) }

  // Unless there's a circle, a post that isn't set aside comes after all of its prerequisites.
  claim every depths: Map<Text, Int> {
    if shows_no_circle(depths, posts) {
      every id in result {
        set_aside.has(id) or follows_prerequisites(posts, result, id)
      }
    }
  }

  var ordered = Set<Text>(), visited = Set<Text>()
  var stack = latest_due_first(posts, posts.keys())
  spec var waits_at = SpecMap<Text, Int>()  // where each visited post was put back on the stack
  while stack.pop() is some(id) {
    invariant every placed in ordered { posts.has(placed) }
    invariant every saved, _ in posts { ordered.has(saved) or stack.has(saved) }

    invariant every placed in ordered { keeps_its_turn(posts, set_aside, ordered, placed) }
    invariant every i, later in stack {
      every sooner, _ in posts {
        if not may_move_up(posts, set_aside, later) and is_due_before(posts, sooner, later) {
          ordered.has(sooner) or is_above(stack, i, sooner)
        }
      }
    }

    invariant every waiting in visited {
      ordered.has(waiting)
        or (waits_at.get(waiting) is some(i)
          and 0 <= i < stack.size
          and stack[i] == waiting
          and posts.get(waiting) is some(post)
          and every needed in post.timing.prerequisites {
            not posts.has(needed) or ordered.has(needed) or is_above(stack, i, needed)
          })
    }

    invariant every depths: Map<Text, Int> {
      every waiting in visited {
        if shows_no_circle(depths, posts)
            and not ordered.has(waiting)
            and waits_at.get(waiting) is some(i) {
          every j, above in stack {
            j <= i or (depths.get(above) else 0) < (depths.get(waiting) else 0)
          }
        }
      }
    }

    invariant every depths: Map<Text, Int> {
      if shows_no_circle(depths, posts) {
        every placed in ordered {
          set_aside.has(placed) or follows_prerequisites(posts, ordered, placed)
        }
      }
    }

    post = posts.get(id) else continue
    if ordered.has(id) { continue }
    if not post.is_withdrawn and not set_aside.has(id) and visited.add(id) {
      spec waits_at = waits_at.with_entry(id, stack.size)
      stack.push(id)  // It comes up again once its prerequisites have their places.
      unplaced = post.timing.prerequisites.filter(needed => not ordered.has(needed))
      stack.append(latest_due_first(posts, unplaced))
    } else {
      ordered.add(id)
    }
  }

  ordered
}

fn latest_due_first(posts: Map<Text, Post>, ids: [Text]) -> List<Text> {
  claim every id: Text { result.has(id) == ids.has(id) }
  claim every j in 0..result.size {
    every i in 0..j { not is_due_before(posts, result[i], result[j]) }
  }

  ids.sorted_by(id => (posts.get(id)?.timing.due_day else 1, copy id)).reversed()
}

// An older post has a lower id.
spec fn is_due_before(posts: Map<Text, Post>, id: Text, other_id: Text) -> Bool {
  posts.get(id) is some(post)
    and posts.get(other_id) is some(other)
    and (post.timing.due_day < other.timing.due_day
      or (post.timing.due_day == other.timing.due_day and id < other_id))
}

spec fn is_needed(posts: Map<Text, Post>, id: Str) -> Bool {
  any _, post in posts { not post.is_withdrawn and post.timing.prerequisites.has(id) }
}

spec fn may_move_up(posts: Map<Text, Post>, set_aside: Set<Text>, id: Str) -> Bool {
  any later, post in posts {
    not post.is_withdrawn and not set_aside.has(later) and post.timing.prerequisites.has(id)
  }
}

pub spec fn keeps_its_turn(
  posts: Map<Text, Post>,
  set_aside: Set<Text>,
  ordered: Set<Text>,
  id: Text,
) -> Bool {
  may_move_up(posts, set_aside, id) or every other, _ in posts {
    if is_due_before(posts, other, id) { comes_before(ordered, other, id) }
  }
}

// Each post is deeper than its prerequisites. There are such depths just if there's no circle.
pub spec fn shows_no_circle(depths: Map<Text, Int>, posts: Map<Text, Post>) -> Bool {
  every id, post in posts {
    every needed in post.timing.prerequisites {
      (depths.get(needed) else 0) < (depths.get(id) else 0)
    }
  }
}

spec fn follows_prerequisites(posts: Map<Text, Post>, ordered: Set<Text>, id: Text) -> Bool {
  post = posts.get(id) else return false
  post.is_withdrawn or every needed in post.timing.prerequisites {
    if posts.has(needed) { comes_before(ordered, needed, id) }
  }
}

pub spec fn comes_before(ordered: Set<Text>, id: Text, later_id: Text) -> Bool {
  ordered.position(id) is some(at) and ordered.position(later_id) is some(later) and at < later
}

spec fn is_above(stack: [Text], i: Int, id: Text) -> Bool {
  any j, above in stack { j > i and above == id }
}
