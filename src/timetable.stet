// Works out when each side dish goes in, backward from serving.

import ./batches { fresh_minutes, has_shelf_for_each_fresh }
import ./dinner { Side, Slot }
import ./oven { Oven, dishes_in, minutes_to_go }
import ./packing { pack, postpone, spare, total_end }
import ./queues {
  Queue, all_end_fresh, end_of, ends_fresh, fresh_dishes_are_last, is_idle, is_in_order, queued,
  start_of,
}

// `slots` begins with the dishes that were already in.
pub data Timetable { slots: List<Slot>, serve: Int }

pub spec fn bookings(slots: [Slot], dish: Side) -> Int { slots.count(slot => slot.side == dish) }

// `slots` begins with `before`, and none of the others starts earlier than `now`.
pub spec fn extends(slots: [Slot], before: [Slot], now: Int) -> Bool {
  slots.size >= before.size
    and slots[..before.size] == before
    and every at in before.size..slots.size { slots[at].from >= now }
}

// On a shelf, the ordinary dishes cook before the fresh ones, and each kind cooks longest first.
pub spec fn can_precede(side: Side, next: Side) -> Bool {
  if side.is_fresh == next.is_fresh { side.minutes >= next.minutes } else { next.is_fresh }
}

// From position `first` on, each dish comes out at serving, or else just as one that can follow it
// goes in.
pub spec fn runs_up_to(slots: [Slot], first: Int, serve: Int) -> Bool {
  every at in max(first, 0)..slots.size {
    out = slots[at].from + slots[at].side.minutes
    out == serve
      or (at + 1 < slots.size
        and slots[at + 1].from == out
        and can_precede(slots[at].side, slots[at + 1].side))
  }
}

// From position `first` on, a dish comes out before serving only if no shelf is left for it.
pub spec fn makes_way(timetable: Timetable, first: Int, shelves: Int) -> Bool {
  every at in max(first, 0)..timetable.slots.size {
    out = timetable.slots[at].from + timetable.slots[at].side.minutes
    out == timetable.serve or dishes_in(timetable.slots, out) >= shelves
  }
}

// From position `first` on, every fresh dish comes out at serving.
pub spec fn serves_fresh(timetable: Timetable, first: Int) -> Bool {
  every at in max(first, 0)..timetable.slots.size {
    slot = timetable.slots[at]
    if slot.side.is_fresh { slot.from + slot.side.minutes == timetable.serve }
  }
}

// From position `first` on, no ordinary dish is still to cook once a fresh one has come out.
pub spec fn keeps_fresh_for_last(slots: [Slot], first: Int) -> Bool {
  every at in max(first, 0)..slots.size {
    every other in max(first, 0)..slots.size {
      if slots[at].side.is_fresh and not slots[other].side.is_fresh {
        slots[other].from + slots[other].side.minutes <= slots[at].from + slots[at].side.minutes
      }
    }
  }
}

// The dishes need this long. Either one that's in cooks until `serve`, or the rest of the cooking
// is enough to fill every shelf from now until some waiting dish has to go in.
pub spec fn dishes_need(
  serve: Int,
  now: Int,
  shelves: Int,
  started: [Slot],
  sides: [Side],
) -> Bool {
  cooking = minutes_to_go(started, now) + sides.sum(side => side.minutes)
  (any slot in started { slot.from + slot.side.minutes >= serve }) or any side in sides {
    shelves * (serve - side.minutes - now) <= cooking - side.minutes
  }
}

// From position `first` on, every dish comes out at serving, and that's as soon as it could be.
pub spec fn finish_together(timetable: Timetable, first: Int, now: Int, ready: Int) -> Bool {
  (every at in max(first, 0)..timetable.slots.size {
    timetable.slots[at].from + timetable.slots[at].side.minutes == timetable.serve
  })
    and (timetable.serve <= max(ready, now) or any slot in timetable.slots {
      slot.from <= now and slot.from + slot.side.minutes == timetable.serve
    })
}

// How many of the queue's dishes are in the oven in this minute.
spec fn cooking_in(queue: Queue, minute: Int, serve: Int) -> Int {
  if serve - queue.sides.sum(side => side.minutes) <= minute < serve { 1 } else { 0 }
}

// Each shelf that isn't idle has either a dish that was in already, or one from its queue.
proof fn none_idle(queues: [Queue], empty_from: [Int], now: Int, minute: Int, serve: Int) {
  require queues.size == empty_from.size, now <= minute < serve
  require every at, queue in queues {
    queue.opens == max(empty_from[at], now) and not is_idle(queue, minute, serve)
  }

  claim empty_from.count(time => time > minute)
      + queues.sum(queue => cooking_in(queue, minute, serve))
    >= queues.size

  if queues.size > 0 { none_idle(queues[1..], empty_from[1..], now, minute, serve) }
}

// From position `first` on, the ordinary dishes are out by this minute, and no fresh one before it.
spec fn turns_fresh_at(slots: [Slot], first: Int, minute: Int) -> Bool {
  every at in max(first, 0)..slots.size {
    out = slots[at].from + slots[at].side.minutes
    if slots[at].side.is_fresh { out >= minute } else { out <= minute }
  }
}

// Books the queue so that its last dish comes out at `serve`.
fn book_queue(edit oven: Oven, shelf: Size, queue: Queue, serve: Int) {
  proved require shelf < oven.empty_from.size
  proved require oven.empty_from[shelf] <= queue.opens
  proved require queue.opens + queue.sides.sum(side => side.minutes) <= serve
  proved require is_in_order(queue.sides)

  claim runs_up_to(oven.slots, (old oven).slots.size, serve)
  claim every wait: Int {
    if ends_fresh(queue, wait) {
      turns_fresh_at(oven.slots, (old oven).slots.size, serve - wait)
    }
  }

  claim every minute: Int {
    dishes_in(oven.slots, minute)
      == dishes_in((old oven).slots, minute) + cooking_in(queue, minute, serve)
  }

  claim oven.slots.size == (old oven).slots.size + queue.sides.size
  claim every at in (old oven).slots.size..oven.slots.size {
    oven.slots[at].from + oven.slots[at].side.minutes
      == start_of(queue, at - (old oven).slots.size + 1, serve)
  }

  claim if queue.sides.is_empty() { oven.slots == (old oven).slots }
  claim if queue.sides is [side] {
    oven.slots.size == (old oven).slots.size + 1 and oven.slots[oven.slots.size - 1].side == side
  }

  claim oven.empty_from.size == (old oven).empty_from.size
  claim every other, time in oven.empty_from {
    other == shelf or time == (old oven).empty_from[other]
  }

  claim oven.empty_from[shelf] <= serve
  claim extends(oven.slots, (old oven).slots, queue.opens)
  claim every dish: Side {
    bookings(oven.slots, dish)
      == bookings((old oven).slots, dish) + queue.sides.count(side => side == dish)
  }

  var from = serve - queue.minutes()
  for done, side in queue.sides {
    invariant from == serve - queue.sides[done..].sum(other => other.minutes)
    invariant every at in 0..done {
      slot = oven.slots[(old oven).slots.size + at]
      slot.side == queue.sides[at]
        and slot.from + slot.side.minutes
          == if at + 1 == done { from } else { oven.slots[(old oven).slots.size + at + 1].from }
    }

    invariant every minute: Int {
      dishes_in(oven.slots, minute)
        == dishes_in((old oven).slots, minute)
          + if serve - queue.sides.sum(other => other.minutes) <= minute < from { 1 } else { 0 }
    }

    oven.book(shelf, Slot { side, from })
    from += side.minutes
  }

  spec first = (old oven).slots.size
  prove every at in first..oven.slots.size {
    oven.slots[at].side == queue.sides[at - first]
      and oven.slots[at].from + oven.slots[at].side.minutes
        == start_of(queue, at - first + 1, serve)
  }

  prove every wait: Int {
    if ends_fresh(queue, wait) { turns_fresh_at(oven.slots, first, serve - wait) }
  } by {
    prove every at in first..oven.slots.size {
      out = oven.slots[at].from + oven.slots[at].side.minutes
      if oven.slots[at].side.is_fresh { out >= serve - wait } else { out <= serve - wait }
    } by {
      fresh_dishes_are_last(queue, at - first, wait)
    }
  }
}

// `ready` is when the roast will have rested, and `wanted` is the host's own time. Serving is later
// than both only if the dishes need longer.
pub fn schedule(
  take oven: Oven,
  sides: [Side],
  now: Int,
  ready: Int,
  wanted: Int? = none,
) -> Timetable {
  claim every minute: Int {
    dishes_in(result.slots, minute) <= (old oven).empty_from.size
  }

  spec earliest = max(ready, wanted else ready)
  claim result.serve >= earliest

  // It serves at the later of the wanted time and the one that packing for the roast alone gives.
  claim any pack(_, _, packed_for) returned soonest {
    packed_for == ready and result.serve == max(soonest, wanted else soonest)
  }

  claim runs_up_to(result.slots, (old oven).slots.size, result.serve)
  claim keeps_fresh_for_last(result.slots, (old oven).slots.size)
  claim if has_shelf_for_each_fresh(sides, (old oven).empty_from.size) {
    serves_fresh(result, (old oven).slots.size)
  }

  // The fresh dishes can hold serving up, but by no more than their own cooking.
  claim if now >= 0 and result.serve - fresh_minutes(sides) > max(earliest, now) {
    dishes_need(
      result.serve - fresh_minutes(sides),
      now,
      (old oven).empty_from.size,
      (old oven).slots,
      sides,
    )
  }

  claim if now >= 0
      and (every slot in (old oven).slots { slot.from <= now })
      and dishes_in((old oven).slots, now) + sides.size <= (old oven).empty_from.size {
    finish_together(result, (old oven).slots.size, now, earliest)
  }

  claim if now >= 0 and every slot in (old oven).slots { slot.from <= now } {
    makes_way(result, (old oven).slots.size, (old oven).empty_from.size)
  }

  claim every slot in result.slots { slot.until() <= result.serve }
  claim extends(result.slots, (old oven).slots, now)
  claim every dish: Side {
    bookings(result.slots, dish)
      == bookings((old oven).slots, dish) + sides.count(side => side == dish)
  }

  var queues = oven.empty_from.map(time => Queue { opens: max(time, now), sides: [] })
  spec has_room = now >= 0
    and (every slot in oven.slots { slot.from <= now })
    and dishes_in(oven.slots, now) + sides.size <= oven.empty_from.size
  prove if has_room { spare(queues, now) >= sides.size }
  prove total_end(queues) == oven.empty_from.sum(time => max(time, now))
  soonest = pack(edit queues, sides, ready)
  serve = max(soonest, wanted else soonest)
  if serve > soonest { postpone(edit queues, sides, serve) }
  prove if has_room {
    every queue in queues { queue.sides.size <= 1 }
  }

  prove if now >= 0 and serve - fresh_minutes(sides) > max(earliest, now) {
    dishes_need(serve - fresh_minutes(sides), now, oven.empty_from.size, oven.slots, sides)
  }

  for shelf, queue in queues {
    invariant runs_up_to(oven.slots, (old oven).slots.size, serve)
    invariant every wait: Int {
      if all_end_fresh(queues, wait) {
        turns_fresh_at(oven.slots, (old oven).slots.size, serve - wait)
      }
    }

    invariant if has_room {
      every at in (old oven).slots.size..oven.slots.size {
        oven.slots[at].from + oven.slots[at].side.minutes == serve
      }
    }

    invariant if has_room and serve > max(earliest, now) {
      (any slot in oven.slots { slot.from <= now and slot.from + slot.side.minutes == serve })
        or any at in shelf..queues.size {
          queues[at].sides.size == 1 and queues[at].opens == now and end_of(queues[at]) == serve
        }
    }

    invariant every at, time in oven.empty_from {
      if at < shelf { time <= serve } else { time <= queues[at].opens }
    }

    invariant every dish: Side {
      bookings(oven.slots, dish) == bookings((old oven).slots, dish) + queued(queues[..shelf], dish)
    }

    invariant every minute: Int {
      dishes_in(oven.slots, minute)
        == dishes_in((old oven).slots, minute)
          + queues[..shelf].sum(other => cooking_in(other, minute, serve))
    }

    invariant every at in (old oven).slots.size..oven.slots.size {
      out = oven.slots[at].from + oven.slots[at].side.minutes
      out == serve
        or (now <= out < serve and every other in queues { not is_idle(other, out, serve) })
    }

    book_queue(edit oven, shelf, queue, serve)
  }

  prove every minute: Int {
    if now >= 0
        and (every slot in (old oven).slots { slot.from <= now })
        and now <= minute < serve
        and every queue in queues { not is_idle(queue, minute, serve) } {
      dishes_in(oven.slots, minute) >= queues.size
    }
  } by {
    prove dishes_in((old oven).slots, minute) == (old oven).empty_from.count(time => time > minute)
    none_idle(queues, (old oven).empty_from, now, minute, serve)
  }

  Timetable { slots: oven.slots, serve }
}
