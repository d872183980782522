// Packs posts into working days. It's given them in the order that they should be read, and each
// takes the first day that has room for it.
import ./rows { Minutes }

// A post to find a day for. `needs` has the ids of its prerequisites that are still unread.
pub data Item { id: Text, minutes: Minutes, needs: List<Text>, first_day: Int }

// An item has no day if it's over the daily limit, or needs one that has no day.
pub data Slot { item: Item, day: Int? }

// The minutes that can be filled. A day that isn't in `spare` has the whole limit.
pub data Room { spare: Map<Int, Int>, limit: Int }

pub fn Room.on(self, day: Int) -> Int { max(0, @spare.get(day) else @limit) }

pub fn Room.add(edit self, day: Int, minutes: Int) { @spare.get_or_insert(day, @limit) += minutes }

pub spec fn minutes_on(slots: [Slot], day: Int) -> Int {
  slots.sum(slot => if slot.day == day { slot.item.minutes } else { 0 })
}

pub fn pack(items: [Item], room: Room) -> List<Slot> {
  // No item is lost or repeated.
  claim result.map(slot => slot.item) == items

  // No day is overfilled.
  claim every day: Int { minutes_on(result, day) <= room.on(day) }

  // Nothing comes before its first day, or before an item that it needs.
  claim every i, slot in result { is_not_early(slot, result[..i]) }

  // Nothing is put off: the items ahead of it left too little room on each earlier day.
  claim every i, slot in result { is_not_put_off(slot, result[..i], room) }

  // An item is left out only if it has to be.
  claim every i, slot in result {
    (slot.day is not none) == can_fit(slot.item, result[..i], room)
  }

  var slots = List<Slot>(), filled = Map<Int, Int>(), days = Map<Text, Int>()
  for item in items {
    invariant every day: Int { minutes_on(slots, day) == (filled.get(day) else 0) }
    invariant every day: Int { (filled.get(day) else 0) <= room.on(day) }
    invariant every id: Text { days.get(id) == day_of(slots, id) }
    invariant every i, slot in slots { is_not_early(slot, slots[..i]) }
    invariant every i, slot in slots { is_not_put_off(slot, slots[..i], room) }
    invariant every i, slot in slots {
      (slot.day is not none) == can_fit(slot.item, slots[..i], room)
    }

    slot = Slot { item, day: first_day_for(item, room, filled, days) }
    if slot.day is some(day) {
      filled.get_or_insert(day, 0) += item.minutes
      days[item.id] = day
    }

    slots.push(slot)
  }

  slots
}

// `filled` has the minutes that each day has been given so far, and `days` has each item's day.
fn first_day_for(item: Item, room: Room, filled: Map<Int, Int>, days: Map<Text, Int>) -> Int? {
  claim (result is not none) == (item.minutes <= room.limit and item.needs.all(id => days.has(id)))
  claim if result is some(day) {
    (filled.get(day) else 0) + item.minutes <= room.on(day)
      and day >= item.first_day
      and item.needs.all(id => days.get(id) is some(needed) and needed <= day)
  }

  claim if result is some(day) {
    every sooner in item.first_day..day {
      (filled.get(sooner) else 0) + item.minutes > room.on(sooner)
        or item.needs.any(id => days.get(id) is some(needed) and needed > sooner)
    }
  }

  if item.minutes > room.limit { return none }
  var day = item.first_day
  for id in item.needs { day = max(day, try days.get(id)) }
  while (filled.get(day) else 0) + item.minutes > room.on(day) { day += 1 }
  day
}

spec fn can_fit(item: Item, earlier: [Slot], room: Room) -> Bool {
  item.minutes <= room.limit and item.needs.all(id => day_of(earlier, id) is not none)
}

spec fn is_not_early(slot: Slot, earlier: [Slot]) -> Bool {
  day = slot.day else return true
  day >= slot.item.first_day
    and slot.item.needs.all(id => day_of(earlier, id) is some(needed) and needed <= day)
}

spec fn is_not_put_off(slot: Slot, earlier: [Slot], room: Room) -> Bool {
  day = slot.day else return true
  every sooner in slot.item.first_day..day {
    minutes_on(earlier, sooner) + slot.item.minutes > room.on(sooner)
      or slot.item.needs.any(id => day_of(earlier, id) is some(needed) and needed > sooner)
  }
}

// The day that these slots give to the item `id`, if they give it one.
pub spec fn day_of(slots: [Slot], id: Text) -> Int? {
  claim (result is not none) == any slot in slots { slot.item.id == id and slot.day is not none }
  claim (result else 0) <= Int.max_value()

  last = try slots.last()
  if last.item.id == id and last.day is not none {
    last.day
  } else {
    day_of(slots[..slots.size - 1], id)
  }
}
