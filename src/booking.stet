// Books a queue into the oven, which gives each of its dishes a time.

import ./dinner { Side, Slot }
import ./oven { Oven, dishes_in }
import ./queues { Queue, ends_fresh, fresh_dishes_are_last, is_idle, is_in_order, start_of }
import ./timetable { bookings, extends, runs_up_to }

// How many of the queue's dishes are in the oven in this minute.
pub spec fn cooking_in(queue: Queue, minute: Int, serve: Int) -> Int {
  if serve - queue.sides.sum(side => side.minutes) <= minute < serve { 1 } else { 0 }
}

// Each shelf that isn't idle has either a dish that was in already, or one from its queue.
pub proof fn none_idle(queues: [Queue], empty_from: [Int], now: Int, minute: Int, serve: Int) {
  require queues.size == empty_from.size, now <= minute < serve
  require every at, queue in queues {
    queue.opens == max(empty_from[at], now) and not is_idle(queue, minute, serve)
  }

  claim empty_from.count(time => time > minute)
      + queues.sum(queue => cooking_in(queue, minute, serve))
    >= queues.size

  if queues.size > 0 { none_idle(queues[1..], empty_from[1..], now, minute, serve) }
}

// From position `first` on, the ordinary dishes are out by this minute, and no fresh one before it.
pub spec fn turns_fresh_at(slots: [Slot], first: Int, minute: Int) -> Bool {
  every at in max(first, 0)..slots.size {
    out = slots[at].from + slots[at].side.minutes
    if slots[at].side.is_fresh { out >= minute } else { out <= minute }
  }
}

// Books the queue so that its last dish comes out at `serve`.
pub fn book_queue(edit oven: Oven, shelf: Size, queue: Queue, serve: Int) {
  proved require shelf < oven.empty_from.size
  proved require oven.empty_from[shelf] <= queue.opens
  proved require queue.opens + queue.sides.sum(side => side.minutes) <= serve
  proved require is_in_order(queue.sides)

  claim runs_up_to(oven.slots, (old oven).slots.size, serve)
  claim every wait: Int {
    if ends_fresh(queue, wait) {
      turns_fresh_at(oven.slots, (old oven).slots.size, serve - wait)
    }
  }

  claim every minute: Int {
    dishes_in(oven.slots, minute)
      == dishes_in((old oven).slots, minute) + cooking_in(queue, minute, serve)
  }

  claim oven.slots.size == (old oven).slots.size + queue.sides.size
  claim every at in (old oven).slots.size..oven.slots.size {
    oven.slots[at].from + oven.slots[at].side.minutes
      == start_of(queue, at - (old oven).slots.size + 1, serve)
  }

  claim if queue.sides.is_empty() { oven.slots == (old oven).slots }
  claim if queue.sides is [side] {
    oven.slots.size == (old oven).slots.size + 1 and oven.slots[oven.slots.size - 1].side == side
  }

  claim oven.empty_from.size == (old oven).empty_from.size
  claim every other, time in oven.empty_from {
    other == shelf or time == (old oven).empty_from[other]
  }

  claim oven.empty_from[shelf] <= serve
  claim extends(oven.slots, (old oven).slots, queue.opens)
  claim every dish: Side {
    bookings(oven.slots, dish)
      == bookings((old oven).slots, dish) + queue.sides.count(side => side == dish)
  }

  var from = serve - queue.minutes()
  for done, side in queue.sides {
    invariant from == serve - queue.sides[done..].sum(other => other.minutes)
    invariant every at in 0..done {
      slot = oven.slots[(old oven).slots.size + at]
      slot.side == queue.sides[at]
        and slot.from + slot.side.minutes
          == if at + 1 == done { from } else { oven.slots[(old oven).slots.size + at + 1].from }
    }

    invariant every minute: Int {
      dishes_in(oven.slots, minute)
        == dishes_in((old oven).slots, minute)
          + if serve - queue.sides.sum(other => other.minutes) <= minute < from { 1 } else { 0 }
    }

    oven.book(shelf, Slot { side, from })
    from += side.minutes
  }

  spec first = (old oven).slots.size
  prove every at in first..oven.slots.size {
    oven.slots[at].side == queue.sides[at - first]
      and oven.slots[at].from + oven.slots[at].side.minutes
        == start_of(queue, at - first + 1, serve)
  }

  prove every wait: Int {
    if ends_fresh(queue, wait) { turns_fresh_at(oven.slots, first, serve - wait) }
  } by {
    prove every at in first..oven.slots.size {
      out = oven.slots[at].from + oven.slots[at].side.minutes
      if oven.slots[at].side.is_fresh { out >= serve - wait } else { out <= serve - wait }
    } by {
      fresh_dishes_are_last(queue, at - first, wait)
    }
  }
}
