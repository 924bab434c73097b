// Works out when each side dish goes in, backward from serving. timetable.stet says what the answer
// has to be like, and these are the stages that reach it:
//
// 1. Each free shelf gets an empty queue, which opens once the dish on it is out (queues.stet).
// 2. The waiting dishes are grouped into batches. Each is a single dish, unless there are more
//    fresh dishes than shelves (batches.stet).
// 3. `share_out` deals the batches to the queues by a rule of thumb. If there are only a few
//    dishes, `repack` then searches for a packing that serves sooner (packing.stet).
// 4. Each queue is put in its cooking order, and `even_out` moves dishes to any shelf that would
//    stand empty while one comes out early (swaps.stet). That settles the soonest serving.
// 5. If the host wants dinner later than that, `postpone` repeats stages 2 to 4 for her time.
// 6. Each queue is booked into the oven so that its last dish comes out at serving (booking.stet).

import ./batches { fresh_minutes, has_shelf_for_each_fresh }
import ./booking { book_queue, cooking_in, none_idle, turns_fresh_at }
import ./dinner { Side }
import ./oven { Oven, dishes_in }
import ./packing { pack, postpone, spare, total_end }
import ./queues { Queue, all_end_fresh, end_of, is_idle, queued }
import ./timetable {
  Timetable, bookings, dishes_need, extends, finish_together, keeps_fresh_for_last, makes_way,
  runs_up_to, serves_fresh,
}

// `ready` is when the roast will have rested, and `wanted` is the host's own time. Serving is later
// than both only if the dishes need longer.
pub fn schedule(
  take oven: Oven,
  sides: [Side],
  now: Int,
  ready: Int,
  wanted: Int? = none,
) -> Timetable {
  claim every minute: Int {
    dishes_in(result.slots, minute) <= (old oven).empty_from.size
  }

  spec earliest = max(ready, wanted else ready)
  claim result.serve >= earliest

  // It serves at the later of the wanted time and the one that packing for the roast alone gives.
  claim any pack(_, _, packed_for) returned soonest {
    packed_for == ready and result.serve == max(soonest, wanted else soonest)
  }

  claim runs_up_to(result.slots, (old oven).slots.size, result.serve)
  claim keeps_fresh_for_last(result.slots, (old oven).slots.size)
  claim if has_shelf_for_each_fresh(sides, (old oven).empty_from.size) {
    serves_fresh(result, (old oven).slots.size)
  }

  // The fresh dishes can hold serving up, but by no more than their own cooking.
  claim if now >= 0 and result.serve - fresh_minutes(sides) > max(earliest, now) {
    dishes_need(
      result.serve - fresh_minutes(sides),
      now,
      (old oven).empty_from.size,
      (old oven).slots,
      sides,
    )
  }

  claim if now >= 0
      and (every slot in (old oven).slots { slot.from <= now })
      and dishes_in((old oven).slots, now) + sides.size <= (old oven).empty_from.size {
    finish_together(result, (old oven).slots.size, now, earliest)
  }

  claim if now >= 0 and every slot in (old oven).slots { slot.from <= now } {
    makes_way(result, (old oven).slots.size, (old oven).empty_from.size)
  }

  claim every slot in result.slots { slot.until() <= result.serve }
  claim extends(result.slots, (old oven).slots, now)
  claim every dish: Side {
    bookings(result.slots, dish)
      == bookings((old oven).slots, dish) + sides.count(side => side == dish)
  }

  var queues = oven.empty_from.map(time => Queue { opens: max(time, now), sides: [] })
  spec has_room = now >= 0
    and (every slot in oven.slots { slot.from <= now })
    and dishes_in(oven.slots, now) + sides.size <= oven.empty_from.size
  prove if has_room { spare(queues, now) >= sides.size }
  prove total_end(queues) == oven.empty_from.sum(time => max(time, now))
  soonest = pack(edit queues, sides, ready)
  serve = max(soonest, wanted else soonest)
  if serve > soonest { postpone(edit queues, sides, serve) }
  prove if has_room {
    every queue in queues { queue.sides.size <= 1 }
  }

  prove if now >= 0 and serve - fresh_minutes(sides) > max(earliest, now) {
    dishes_need(serve - fresh_minutes(sides), now, oven.empty_from.size, oven.slots, sides)
  }

  for shelf, queue in queues {
    invariant runs_up_to(oven.slots, (old oven).slots.size, serve)
    invariant every wait: Int {
      if all_end_fresh(queues, wait) {
        turns_fresh_at(oven.slots, (old oven).slots.size, serve - wait)
      }
    }

    invariant if has_room {
      every at in (old oven).slots.size..oven.slots.size {
        oven.slots[at].from + oven.slots[at].side.minutes == serve
      }
    }

    invariant if has_room and serve > max(earliest, now) {
      (any slot in oven.slots { slot.from <= now and slot.from + slot.side.minutes == serve })
        or any at in shelf..queues.size {
          queues[at].sides.size == 1 and queues[at].opens == now and end_of(queues[at]) == serve
        }
    }

    invariant every at, time in oven.empty_from {
      if at < shelf { time <= serve } else { time <= queues[at].opens }
    }

    invariant every dish: Side {
      bookings(oven.slots, dish) == bookings((old oven).slots, dish) + queued(queues[..shelf], dish)
    }

    invariant every minute: Int {
      dishes_in(oven.slots, minute)
        == dishes_in((old oven).slots, minute)
          + queues[..shelf].sum(other => cooking_in(other, minute, serve))
    }

    invariant every at in (old oven).slots.size..oven.slots.size {
      out = oven.slots[at].from + oven.slots[at].side.minutes
      out == serve
        or (now <= out < serve and every other in queues { not is_idle(other, out, serve) })
    }

    book_queue(edit oven, shelf, queue, serve)
  }

  prove every minute: Int {
    if now >= 0
        and (every slot in (old oven).slots { slot.from <= now })
        and now <= minute < serve
        and every queue in queues { not is_idle(queue, minute, serve) } {
      dishes_in(oven.slots, minute) >= queues.size
    }
  } by {
    prove dishes_in((old oven).slots, minute) == (old oven).empty_from.count(time => time > minute)
    none_idle(queues, (old oven).empty_from, now, minute, serve)
  }

  Timetable { slots: oven.slots, serve }
}
