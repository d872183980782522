import ./plan { post, starting }
import ./workdays { march }

test "there's no advice if nothing is late, or if no limit could help" {
  expect better_limit(starting([post("a", 30, 1)], today: march(each(1, 2)))) is none
}

test "the advice is the lowest round limit that's enough" {
  advice = better_limit(starting([post("a", 30, 1), post("b", 11, 1)]))
  expect advice == Advice { daily_limit: 45, unfit_count: 0, late_count: 0 }
}

test "it goes past twice the limit only for a post that's longer" {
  crowded = starting([post("a", 30, 1), post("b", 30, 1), post("c", 30, 1)])
  expect better_limit(crowded) == Advice { daily_limit: 60, unfit_count: 0, late_count: 1 }
  expect better_limit(starting([post("a", 478, 1)]))?.daily_limit == 480
}
