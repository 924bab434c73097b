// Works out when each side dish goes in, backward from serving.

import ./dinner { Side, Slot }
import ./oven { Oven, dishes_in }

// `slots` begins with the dishes that were already in.
pub data Timetable { slots: List<Slot>, serve: Int }

pub spec fn bookings(slots: [Slot], dish: Side) -> Int { slots.count(slot => slot.side == dish) }

// `slots` begins with `before`, and none of the others starts earlier than `now`.
pub spec fn extends(slots: [Slot], before: [Slot], now: Int) -> Bool {
  slots.size >= before.size
    and slots[..before.size] == before
    and every at in before.size..slots.size { slots[at].from >= now }
}

// The dishes that will follow each other on one shelf, which can take the first at `opens`.
type Queue { opens: Int, sides: List<Side> }

fn Queue.minutes(self) -> Int { @sides.sum(side => side.minutes) }

fn Queue.soonest_end(self) -> Int { @opens + @minutes() }

spec fn queued(queues: [Queue], dish: Side) -> Int {
  queues.sum(queue => queue.sides.count(side => side == dish))
}

// Deals out the longest dish first, so that the quick ones cook last and nothing waits for long.
// Each goes where it delays serving least, and then to the shortest queue. That's a rule of thumb,
// and a perfect packing could sometimes serve sooner.
fn share_out(edit queues: List<Queue>, sides: [Side], ready: Int) {
  claim queues.size == (old queues).size
  claim every at, queue in queues { queue.opens == (old queues)[at].opens }
  claim every dish: Side {
    queued(queues, dish) == queued(old queues, dish) + sides.count(side => side == dish)
  }

  longest_first = sides.sorted_by(side => -side.minutes)
  for done, side in longest_first {
    invariant every dish: Side {
      queued(queues, dish)
        == queued(old queues, dish) + longest_first[..done].count(other => other == dish)
    }

    shelf = queues.find_min_by(
      queue => (max(queue.soonest_end() + side.minutes, ready), queue.minutes())
    ) else panic("a dinner with side dishes has a shelf")
    queues[shelf].sides.push(side)
  }
}

// Books the queue so that its last dish comes out at `serve`.
fn book_queue(edit oven: Oven, shelf: Size, queue: Queue, serve: Int) {
  proved require shelf < oven.empty_from.size
  proved require oven.empty_from[shelf] <= queue.opens
  proved require queue.opens + queue.sides.sum(side => side.minutes) <= serve

  claim oven.empty_from.size == (old oven).empty_from.size
  claim every other, time in oven.empty_from {
    other == shelf or time == (old oven).empty_from[other]
  }

  claim oven.empty_from[shelf] <= serve
  claim extends(oven.slots, (old oven).slots, queue.opens)
  claim every dish: Side {
    bookings(oven.slots, dish)
      == bookings((old oven).slots, dish) + queue.sides.count(side => side == dish)
  }

  var from = serve - queue.minutes()
  for side in queue.sides {
    invariant queue.opens <= from and oven.empty_from[shelf] <= from

    oven.book(shelf, Slot { side, from })
    from += side.minutes
  }
}

// `ready` is when the roast will have rested. Serving is later only if the dishes need longer.
pub fn plan(take oven: Oven, sides: [Side], now: Int, ready: Int) -> Timetable {
  claim every minute: Int {
    dishes_in(result.slots, minute) <= (old oven).empty_from.size
  }

  claim result.serve >= ready
  claim every slot in result.slots { slot.until() <= result.serve }
  claim extends(result.slots, (old oven).slots, now)
  claim every dish: Side {
    bookings(result.slots, dish)
      == bookings((old oven).slots, dish) + sides.count(side => side == dish)
  }

  var queues = oven.empty_from.map(time => Queue { opens: max(time, now), sides: [] })
  share_out(edit queues, sides, ready)
  var serve = ready
  for queue in queues { serve = max(serve, queue.soonest_end()) }
  for shelf, queue in queues {
    invariant every at, time in oven.empty_from {
      if at < shelf { time <= serve } else { time <= queues[at].opens }
    }

    invariant every dish: Side {
      bookings(oven.slots, dish) == bookings((old oven).slots, dish) + queued(queues[..shelf], dish)
    }

    book_queue(edit oven, shelf, queue, serve)
  }

  Timetable { slots: oven.slots, serve }
}
