fn item(id: Str, minutes: Minutes, needs: List<Text> = [], first_day: Int = 1) -> Item {
  Item { id, minutes, needs, first_day }
}

// The limit is 30 minutes, and 0 stands for no day.
fn days_for(items: [Item], spare_on_day_1: Int = 30) -> List<Int> {
  room = Room { spare: Map.of([spare_on_day_1], minutes => (1, minutes)), limit: 30 }
  pack(items, room).map(slot => slot.day else 0)
}

expect days_for([]).is_empty()

test "a day can be filled exactly, but not a minute over" {
  expect days_for([item("a", 20), item("b", 10), item("c", 1)]) == [1, 1, 2]
  expect days_for([item("a", 30), item("b", 31)]) == [1, 0]
}

test "a short post fills a gap, unless it needs a post that didn't fit there" {
  expect days_for([item("a", 20), item("b", 20), item("c", 5)]) == [1, 2, 1]
  expect days_for([item("a", 20), item("b", 20), item("c", 5, ["b", "a"])]) == [1, 2, 2]
}

test "whatever waits for a post that's too long is left out with it" {
  chain = [item("a", 45), item("b", 5, ["a"]), item("c", 5, ["b"]), item("d", 5)]
  expect days_for(chain) == [0, 0, 0, 1]
}

test "a day that's partly used has only what's spare" {
  expect days_for([item("a", 20), item("b", 10)], spare_on_day_1: 10) == [2, 1]
  expect days_for([item("a", 1)], spare_on_day_1: -5) == [2]
}

expect days_for([item("a", 5, first_day: 4), item("b", 5)]) == [4, 1]
