// The oven's free shelves. A dish can only be booked onto a shelf that's empty by then.

import ./dinner { Shelves, Side }

// A dish is in the oven from the minute `from`, and its shelf is empty again at `until()`.
pub data Slot { side: Side, from: Int }

pub fn Slot.until(self) -> Int { @from + @side.minutes }

pub spec fn dishes_in(slots: [Slot], minute: Int) -> Int {
  slots.count(slot => slot.from <= minute < slot.from + slot.side.minutes)
}

// `empty_from` has, for each shelf, the time when its last dish comes out.
pub type Oven { pub readonly empty_from: List<Int>, pub readonly slots: List<Slot> }
  claim every minute: Int {
    dishes_in(@slots, minute) <= @empty_from.count(time => time > minute)
  }

pub fn Oven.new(shelves: Shelves) -> Oven {
  Oven { empty_from: List.filled(shelves, 0), slots: [] }
}

pub fn Oven.book(edit self, shelf: Size, slot: Slot) {
  proved require shelf < @empty_from.size and slot.from >= @empty_from[shelf]

  @empty_from[shelf] = slot.until()
  @slots.push(slot)
}
