// The oven's free shelves. A dish can only be booked onto a shelf that's empty by then.

import ./dinner { Shelves, Slot }

pub spec fn dishes_in(slots: [Slot], minute: Int) -> Int {
  slots.count(slot => slot.from <= minute < slot.from + slot.side.minutes)
}

// The shelf time that these dishes still need, from this minute on.
pub spec fn minutes_to_go(slots: [Slot], minute: Int) -> Int {
  slots.sum(slot => max(slot.from + slot.side.minutes - minute, 0))
}

// `empty_from` has, for each shelf, the time when its last dish comes out.
pub type Oven { pub readonly empty_from: List<Int>, pub readonly slots: List<Slot> }
  claim every minute: Int {
    dishes_in(@slots, minute) <= @empty_from.count(time => time > minute)
  }
  // Once the last dish has gone in, a shelf that looks taken really has a dish on it.
  claim every minute: Int {
    if minute >= 0 and every slot in @slots { slot.from <= minute } {
      dishes_in(@slots, minute) == @empty_from.count(time => time > minute)
    }
  }
  claim every slot in @slots {
    any time in @empty_from { slot.from + slot.side.minutes <= time }
  }
  claim every time in @empty_from {
    time == 0 or any slot in @slots { slot.from + slot.side.minutes == time }
  }
  claim every minute: Int {
    if minute >= 0 {
      @empty_from.sum(time => max(time - minute, 0)) <= minutes_to_go(@slots, minute)
    }
  }

// The host says that this dish went in when every shelf was taken.
pub data Overfull { slot: Slot }

// Returns the oven with the dishes that have already gone in.
pub fn Oven.new(shelves: Shelves, started: [Slot]) -> Oven {
  claim if succeeds {
    result.empty_from.size == shelves and is_permutation(result.slots, started)
  }

  claim if fails Overfull { slot } {
    started.has(slot) and (slot.from < 0 or dishes_in(started, slot.from) > shelves)
  }

  var oven = Oven { empty_from: List.filled(shelves, 0), slots: [] }
  in_order = started.sorted_by(slot => slot.from)
  for done, slot in in_order {
    invariant oven.slots == in_order[..done]

    // This dish counts against its own first minute, on top of those that are booked.
    prove dishes_in(started, slot.from) > dishes_in(oven.slots, slot.from) by {
      prove dishes_in(in_order[done..], slot.from) >= 1
      prove dishes_in(in_order, slot.from) == dishes_in(started, slot.from)
    }

    shelf = oven.empty_from.find_where(time => time <= slot.from) else fail Overfull { slot }
    oven.book(shelf, slot)
  }

  oven
}

pub fn Oven.book(edit self, shelf: Size, slot: Slot) {
  proved require shelf < @empty_from.size and slot.from >= @empty_from[shelf]

  @empty_from[shelf] = slot.until()
  @slots.push(slot)
}
