// Works out when each side dish goes in, backward from serving.

import ./batches { Batch, batched, total_minutes }
import ./dinner { Side, Slot }
import ./oven { Oven, dishes_in, minutes_to_go }

// Trying every packing of this many dishes takes a moment, and each one more multiplies that.
const max_searched_dishes = 10

// `slots` begins with the dishes that were already in.
pub data Timetable { slots: List<Slot>, serve: Int }

pub spec fn bookings(slots: [Slot], dish: Side) -> Int { slots.count(slot => slot.side == dish) }

// `slots` begins with `before`, and none of the others starts earlier than `now`.
pub spec fn extends(slots: [Slot], before: [Slot], now: Int) -> Bool {
  slots.size >= before.size
    and slots[..before.size] == before
    and every at in before.size..slots.size { slots[at].from >= now }
}

// On a shelf, the ordinary dishes cook before the fresh ones, and each kind cooks longest first.
spec fn can_precede(side: Side, next: Side) -> Bool {
  if side.is_fresh == next.is_fresh { side.minutes >= next.minutes } else { next.is_fresh }
}

// From position `first` on, each dish comes out at serving, or else just as one that can follow it
// goes in.
pub spec fn runs_up_to(slots: [Slot], first: Int, serve: Int) -> Bool {
  every at in max(first, 0)..slots.size {
    out = slots[at].from + slots[at].side.minutes
    out == serve
      or (at + 1 < slots.size
        and slots[at + 1].from == out
        and can_precede(slots[at].side, slots[at + 1].side))
  }
}

// From position `first` on, a dish comes out before serving only if no shelf is left for it.
pub spec fn makes_way(planned: Timetable, first: Int, shelves: Int) -> Bool {
  every at in max(first, 0)..planned.slots.size {
    out = planned.slots[at].from + planned.slots[at].side.minutes
    out == planned.serve or dishes_in(planned.slots, out) >= shelves
  }
}

// The dishes need this long. Either one that's in comes out at `serve`, or the rest of the cooking
// is enough to fill every shelf from now until some waiting dish has to go in.
pub spec fn dishes_need(
  serve: Int,
  now: Int,
  shelves: Int,
  started: [Slot],
  sides: [Side],
) -> Bool {
  cooking = minutes_to_go(started, now) + sides.sum(side => side.minutes)
  (any slot in started { slot.from + slot.side.minutes == serve }) or any side in sides {
    shelves * (serve - side.minutes - now) <= cooking - side.minutes
  }
}

// From position `first` on, every dish comes out at serving, and that's as soon as it could be.
pub spec fn finish_together(planned: Timetable, first: Int, now: Int, ready: Int) -> Bool {
  (every at in max(first, 0)..planned.slots.size {
    planned.slots[at].from + planned.slots[at].side.minutes == planned.serve
  })
    and (planned.serve <= max(ready, now) or any slot in planned.slots {
      slot.from <= now and slot.from + slot.side.minutes == planned.serve
    })
}

// The dishes that will follow each other on one shelf, which can take the first at `opens`.
type Queue { opens: Int, sides: List<Side> }

fn Queue.minutes(self) -> Int { @sides.sum(side => side.minutes) }

fn Queue.soonest_end(self) -> Int { @opens + @minutes() }

// A shelf can only end with one batch.
fn Queue.clashes_with(self, batch: Batch) -> Bool {
  batch.is_fresh() and @sides.any(side => side.is_fresh)
}

spec fn queued(queues: [Queue], dish: Side) -> Int {
  queues.sum(queue => queue.sides.count(side => side == dish))
}

spec fn end_of(queue: Queue) -> Int { queue.opens + queue.sides.sum(side => side.minutes) }

spec fn total_end(queues: [Queue]) -> Int { queues.sum(queue => end_of(queue)) }

spec fn is_in_order(sides: [Side]) -> Bool {
  every later, next in sides {
    every earlier in 0..later { can_precede(sides[earlier], next) }
  }
}

fn Queue.put_in_order(edit self) {
  claim is_in_order(@sides) and is_permutation(@sides, old @sides) and @opens == old @opens

  @sides.sort_by(side => (side.is_fresh, -side.minutes))
}

// A queue runs past `ready` only if its last dish starts no later than the average queue would end
// without that dish.
spec fn is_fair(queue: Queue, shelves: Int, total: Int, ready: Int) -> Bool {
  final = queue.sides.last() else return true
  end_of(queue) <= ready or shelves * (end_of(queue) - final.minutes) <= total - final.minutes
}

spec fn spare(queues: [Queue], now: Int) -> Int {
  queues.count(queue => queue.opens == now and queue.sides.is_empty())
}

spec fn one_each(queues: [Queue], now: Int, ready: Int) -> Bool {
  every queue in queues {
    queue.sides.is_empty()
      or (queue.sides.size == 1 and (queue.opens == now or end_of(queue) <= ready))
  }
}

// Deals out the longest batch first. Each goes where it delays serving least, and then to the
// shortest queue. That's a rule of thumb, which `repack` can sometimes beat.
fn share_out(edit queues: List<Queue>, sides: [Side], ready: Int) {
  proved require every queue in queues { queue.sides.is_empty() }

  claim total_end(queues) == total_end(old queues) + sides.sum(side => side.minutes)
  claim every queue in queues {
    is_fair(queue, queues.size, total_end(queues), ready)
      and every side in queue.sides { sides.has(side) }
  }

  claim every now: Int {
    if (every queue in old queues { queue.opens >= now }) and spare(old queues, now) >= sides.size {
      one_each(queues, now, ready)
    }
  }

  claim queues.size == (old queues).size
  claim every at, queue in queues { queue.opens == (old queues)[at].opens }
  claim every dish: Side {
    queued(queues, dish) == queued(old queues, dish) + sides.count(side => side == dish)
  }

  longest_first = batches.longest_first(sides, queues.size)
  for done, batch in longest_first {
    invariant every dish: Side {
      queued(queues, dish) == queued(old queues, dish) + batched(longest_first[..done], dish)
    }

    invariant total_end(queues) == total_end(old queues) + total_minutes(longest_first[..done])
    invariant every queue in queues {
      every side in queue.sides { sides.has(side) }
    }

    invariant every queue in queues { is_fair(queue, queues.size, total_end(queues), ready) }

    invariant queues.size == (old queues).size
    invariant every at, queue in queues { queue.opens == (old queues)[at].opens }
    invariant every now: Int { spare(queues, now) >= spare(old queues, now) - done }
    invariant every now: Int {
      if (every queue in old queues { queue.opens >= now })
          and spare(old queues, now) >= sides.size {
        one_each(queues, now, ready)
      }
    }

    shelf = queues.find_min_by(
      queue => (
        queue.clashes_with(batch),
        max(queue.soonest_end() + batch.minutes(), ready),
        queue.minutes(),
      )
    ) else panic("a dinner with side dishes has a shelf")
    spec end = end_of(queues[shelf])
    prove if not batch.is_fresh() and end + batch.minutes() > ready {
      queues.size * end <= total_end(queues)
    } by {
      prove every queue in queues { end <= end_of(queue) }
    }

    prove every now: Int {
      if (every queue in old queues { queue.opens >= now })
          and spare(old queues, now) >= sides.size {
        queues[shelf].sides.is_empty()
          and (queues[shelf].opens == now or end + batch.minutes() <= ready)
      }
    } by {
      prove any queue in queues { queue.opens == now and queue.sides.is_empty() }
      prove queues[shelf].opens >= now
      prove queues[shelf].sides.sum(other => other.minutes) == 0
    }

    queues[shelf].sides.extend(batch.sides)
  }
}

spec fn all_end_by(queues: [Queue], serve: Int) -> Bool {
  every queue in queues { end_of(queue) <= serve }
}

// The same shelves have the same dishes between them.
spec fn has_same_dishes(queues: [Queue], before: [Queue]) -> Bool {
  queues.size == before.size
    and (every at, queue in queues { queue.opens == before[at].opens })
    and every dish: Side { queued(queues, dish) == queued(before, dish) }
}

// Any serving time that `before` could meet, these can too.
spec fn is_no_later(queues: [Queue], before: [Queue], ready: Int) -> Bool {
  every serve: Int {
    if serve >= ready and all_end_by(before, serve) { all_end_by(queues, serve) }
  }
}

fn serving_time(queues: [Queue], ready: Int) -> Int {
  claim result >= ready and all_end_by(queues, result)
  claim result == ready or any queue in queues { end_of(queue) == result }

  var serve = ready
  for queue in queues { serve = max(serve, queue.soonest_end()) }
  serve
}

// Tries every way to add these batches, and keeps the first that has them all done by `deadline`.
// The longest come first, so that a dead end is met before there are many ways to reach it.
fn fit_by(edit queues: List<Queue>, left: [Batch], deadline: Int) -> Bool {
  proved require all_end_by(queues, deadline)

  claim if not result { queues == old queues }
  claim queues.size == (old queues).size
  claim every at, queue in queues { queue.opens == (old queues)[at].opens }
  claim all_end_by(queues, deadline)
  claim if result {
    every dish: Side {
      queued(queues, dish) == queued(old queues, dish) + batched(left, dish)
    }
  }

  claim if result {
    every batch in left {
      any queue in queues { queue.opens + batch.minutes() <= deadline }
    }
  }

  batch = left.first() else return true
  latest_start = deadline - batch.minutes()
  for shelf in 0..queues.size {
    invariant queues == old queues

    if queues[shelf].soonest_end() > latest_start or queues[shelf].clashes_with(batch) { continue }
    size = queues[shelf].sides.size
    queues[shelf].sides.extend(batch.sides)
    if fit_by(edit queues, left[1..], deadline) { return true }
    queues[shelf].sides.truncate(size)
  }

  false
}

// Shares `sides` out afresh for as long as that brings serving forward. With the soonest packing,
// the next timetable can't be worse than what's left of this one.
fn repack(edit queues: List<Queue>, sides: [Side], ready: Int) {
  proved require every dish: Side { queued(queues, dish) == sides.count(side => side == dish) }
  proved require every queue in queues {
    every side in queue.sides { sides.has(side) }
  }

  claim has_same_dishes(queues, old queues)
  claim is_no_later(queues, old queues, ready)
  claim every now: Int {
    if (every queue in old queues { queue.opens >= now }) and one_each(old queues, now, ready) {
      queues == old queues
    }
  }

  if sides.size > max_searched_dishes { return }
  longest_first = batches.longest_first(sides, queues.size)
  loop {
    invariant has_same_dishes(queues, old queues)
    invariant is_no_later(queues, old queues, ready)
    invariant every now: Int {
      if (every queue in old queues { queue.opens >= now }) and one_each(old queues, now, ready) {
        queues == old queues
      }
    }

    sooner = serving_time(queues, ready) - 1
    var fresh = queues.map(queue => Queue { opens: queue.opens, sides: [] })
    if sooner < serving_time(fresh, ready) { return }
    if not fit_by(edit fresh, longest_first, sooner) { return }
    queues = fresh
  }
}

// When the dish at this position goes in, if the queue ends at `serve`.
spec fn start_of(queue: Queue, at: Int, serve: Int) -> Int {
  require 0 <= at <= queue.sides.size

  serve - queue.sides[at..].sum(side => side.minutes)
}

spec fn is_idle(queue: Queue, minute: Int, serve: Int) -> Bool {
  queue.opens <= minute < serve - queue.sides.sum(side => side.minutes)
}

// No shelf is idle at a minute when one of these dishes makes way for the next.
spec fn is_snug(queue: Queue, queues: [Queue], serve: Int) -> Bool {
  every at in 1..queue.sides.size {
    every other in queues { not is_idle(other, start_of(queue, at, serve), serve) }
  }
}

// The shelf `idle` is empty when the dish at position `at` goes onto the shelf `busy`.
data Swap { busy: Size, at: Size, idle: Size }

fn find_swap(queues: [Queue], serve: Int) -> Swap? {
  claim if result is some(Swap { busy, at, idle }) {
    busy < queues.size
      and idle < queues.size
      and 1 <= at < queues[busy].sides.size
      and is_idle(queues[idle], start_of(queues[busy], at, serve), serve)
  } else {
    every queue in queues { is_snug(queue, queues, serve) }
  }

  idle_times = queues.map(queue => (queue.opens, serve - queue.minutes()))
  for busy, queue in queues {
    invariant every earlier in queues[..busy] { is_snug(earlier, queues, serve) }

    for at in 1..queue.sides.size {
      invariant every earlier in 1..at {
        every other in queues { not is_idle(other, start_of(queue, earlier, serve), serve) }
      }

      minute = serve - queue.sides[at..].sum(side => side.minutes)
      idle = idle_times.find_where(((from, until)) => from <= minute < until) else continue
      return Swap { busy, at, idle }
    }
  }

  none
}

// The idle shelf takes the busy one's dishes from `at` on, and gives its own, which take less time.
fn swap_ends(edit queues: List<Queue>, swap: Swap) {
  proved require swap.busy < queues.size and swap.idle < queues.size and swap.busy != swap.idle
  proved require swap.at < queues[swap.busy].sides.size
  proved require every queue in queues { is_in_order(queue.sides) }

  claim has_same_dishes(queues, old queues)
  claim every queue in queues { is_in_order(queue.sides) }
  claim every serve: Int {
    if all_end_by(old queues, serve)
        and is_idle(
          (old queues)[swap.idle],
          start_of((old queues)[swap.busy], swap.at, serve),
          serve,
        ) {
      all_end_by(queues, serve)
    }
  }

  ending = queues[swap.busy].sides.split_off(swap.at)
  shorter = replace(edit queues[swap.idle].sides, ending)
  queues[swap.busy].sides.append(shorter)
  queues[swap.busy].put_in_order()
}

// Moves dishes until none comes out early while a shelf stands empty, and returns the serving time.
// Each swap brings two queues closer in length, so this ends, and none makes serving later.
fn even_out(edit queues: List<Queue>, ready: Int) -> Int {
  proved require every queue in queues { is_in_order(queue.sides) }

  claim has_same_dishes(queues, old queues)
  claim every queue in queues { is_in_order(queue.sides) and is_snug(queue, queues, result) }

  claim result >= ready and all_end_by(queues, result)
  claim every latest: Int {
    if latest >= ready and all_end_by(old queues, latest) { result <= latest }
  }

  claim if every queue in old queues { queue.sides.size <= 1 } { queues == old queues }

  loop {
    invariant has_same_dishes(queues, old queues)
    invariant every queue in queues { is_in_order(queue.sides) }
    invariant is_no_later(queues, old queues, ready)
    invariant if every queue in old queues { queue.sides.size <= 1 } { queues == old queues }

    serve = serving_time(queues, ready)
    swap_ends(edit queues, find_swap(queues, serve) else return serve)
  }
}

// The queues hold just these dishes, and can be booked backward from `serve`.
spec fn is_packed(queues: [Queue], sides: [Side], serve: Int) -> Bool {
  all_end_by(queues, serve)
    and (every dish: Side { queued(queues, dish) == sides.count(side => side == dish) })
    and every queue in queues { is_in_order(queue.sides) and is_snug(queue, queues, serve) }
}

// Fills these empty queues, and returns the serving time.
fn pack(edit queues: List<Queue>, sides: [Side], ready: Int) -> Int {
  proved require every queue in queues { queue.sides.is_empty() }

  claim queues.size == (old queues).size
  claim every at, queue in queues { queue.opens == (old queues)[at].opens }
  claim result >= ready and is_packed(queues, sides, result)

  // Serving is later only for a shelf that opens then, or for a dish that had no room to go in
  // sooner.
  claim if result > ready {
    (any queue in old queues { queue.opens == result }) or any side in sides {
      queues.size * (result - side.minutes)
        <= total_end(old queues) + sides.sum(other => other.minutes) - side.minutes
    }
  }

  claim every now: Int {
    if (every queue in old queues { queue.opens >= now }) and spare(old queues, now) >= sides.size {
      one_each(queues, now, ready)
        and (result == ready or any queue in queues { end_of(queue) == result })
    }
  }

  share_out(edit queues, sides, ready)
  spec dealt = queues
  repack(edit queues, sides, ready)
  for edit queue in queues { queue.put_in_order() }
  serve = even_out(edit queues, ready)
  prove if serve > ready { not all_end_by(dealt, serve - 1) }
  serve
}

// Packs the dishes again for a later serving, which may leave each more room. The rule of thumb can
// miss a time that it has already beaten, and then the packing that did is kept.
fn postpone(edit queues: List<Queue>, sides: [Side], serve: Int) {
  proved require all_end_by(queues, serve) and every queue in queues { is_in_order(queue.sides) }
  proved require every dish: Side { queued(queues, dish) == sides.count(side => side == dish) }

  claim queues.size == (old queues).size
  claim every at, queue in queues { queue.opens == (old queues)[at].opens }
  claim is_packed(queues, sides, serve)
  claim every now: Int {
    if (every queue in old queues { queue.opens >= now and queue.sides.size <= 1 })
        and (old queues).count(queue => queue.opens == now) >= sides.size {
      every queue in queues { queue.sides.size <= 1 }
    }
  }

  var fresh = queues.map(queue => Queue { opens: queue.opens, sides: [] })
  if pack(edit fresh, sides, serve) == serve {
    queues = fresh
  } else {
    _ = even_out(edit queues, serve)
  }
}

// How many of the queue's dishes are in the oven in this minute.
spec fn cooking_in(queue: Queue, minute: Int, serve: Int) -> Int {
  if serve - queue.sides.sum(side => side.minutes) <= minute < serve { 1 } else { 0 }
}

// Each shelf that isn't idle has either a dish that was in already, or one from its queue.
proof fn none_idle(queues: [Queue], empty_from: [Int], now: Int, minute: Int, serve: Int) {
  require queues.size == empty_from.size, now <= minute < serve
  require every at, queue in queues {
    queue.opens == max(empty_from[at], now) and not is_idle(queue, minute, serve)
  }

  claim empty_from.count(time => time > minute)
      + queues.sum(queue => cooking_in(queue, minute, serve))
    >= queues.size

  if queues.size > 0 { none_idle(queues[1..], empty_from[1..], now, minute, serve) }
}

// Books the queue so that its last dish comes out at `serve`.
fn book_queue(edit oven: Oven, shelf: Size, queue: Queue, serve: Int) {
  proved require shelf < oven.empty_from.size
  proved require oven.empty_from[shelf] <= queue.opens
  proved require queue.opens + queue.sides.sum(side => side.minutes) <= serve
  proved require is_in_order(queue.sides)

  claim runs_up_to(oven.slots, (old oven).slots.size, serve)
  claim every minute: Int {
    dishes_in(oven.slots, minute)
      == dishes_in((old oven).slots, minute) + cooking_in(queue, minute, serve)
  }

  claim oven.slots.size == (old oven).slots.size + queue.sides.size
  claim every at in (old oven).slots.size..oven.slots.size {
    oven.slots[at].from + oven.slots[at].side.minutes
      == start_of(queue, at - (old oven).slots.size + 1, serve)
  }

  claim if queue.sides.is_empty() { oven.slots == (old oven).slots }
  claim if queue.sides is [side] {
    oven.slots.size == (old oven).slots.size + 1 and oven.slots[oven.slots.size - 1].side == side
  }

  claim oven.empty_from.size == (old oven).empty_from.size
  claim every other, time in oven.empty_from {
    other == shelf or time == (old oven).empty_from[other]
  }

  claim oven.empty_from[shelf] <= serve
  claim extends(oven.slots, (old oven).slots, queue.opens)
  claim every dish: Side {
    bookings(oven.slots, dish)
      == bookings((old oven).slots, dish) + queue.sides.count(side => side == dish)
  }

  var from = serve - queue.minutes()
  for done, side in queue.sides {
    invariant from == serve - queue.sides[done..].sum(other => other.minutes)
    invariant every at in 0..done {
      slot = oven.slots[(old oven).slots.size + at]
      slot.side == queue.sides[at]
        and slot.from + slot.side.minutes
          == if at + 1 == done { from } else { oven.slots[(old oven).slots.size + at + 1].from }
    }

    invariant every minute: Int {
      dishes_in(oven.slots, minute)
        == dishes_in((old oven).slots, minute)
          + if serve - queue.sides.sum(other => other.minutes) <= minute < from { 1 } else { 0 }
    }

    oven.book(shelf, Slot { side, from })
    from += side.minutes
  }
}

// `ready` is when the roast will have rested, and `wanted` is the host's own time. Serving is later
// than both only if the dishes need longer.
pub fn plan(
  take oven: Oven,
  sides: [Side],
  now: Int,
  ready: Int,
  wanted: Int? = none,
) -> Timetable {
  claim every minute: Int {
    dishes_in(result.slots, minute) <= (old oven).empty_from.size
  }

  spec earliest = max(ready, wanted else ready)
  claim result.serve >= earliest

  // It serves at the later of the wanted time and the one that packing for the roast alone gives.
  claim any pack(_, _, packed_for) returned soonest {
    packed_for == ready and result.serve == max(soonest, wanted else soonest)
  }

  claim runs_up_to(result.slots, (old oven).slots.size, result.serve)
  claim if now >= 0 and result.serve > max(earliest, now) {
    dishes_need(result.serve, now, (old oven).empty_from.size, (old oven).slots, sides)
  }

  claim if now >= 0
      and (every slot in (old oven).slots { slot.from <= now })
      and dishes_in((old oven).slots, now) + sides.size <= (old oven).empty_from.size {
    finish_together(result, (old oven).slots.size, now, earliest)
  }

  claim if now >= 0 and every slot in (old oven).slots { slot.from <= now } {
    makes_way(result, (old oven).slots.size, (old oven).empty_from.size)
  }

  claim every slot in result.slots { slot.until() <= result.serve }
  claim extends(result.slots, (old oven).slots, now)
  claim every dish: Side {
    bookings(result.slots, dish)
      == bookings((old oven).slots, dish) + sides.count(side => side == dish)
  }

  var queues = oven.empty_from.map(time => Queue { opens: max(time, now), sides: [] })
  spec has_room = now >= 0
    and (every slot in oven.slots { slot.from <= now })
    and dishes_in(oven.slots, now) + sides.size <= oven.empty_from.size
  prove spare(queues, now) == oven.empty_from.count(time => time <= now)
  prove if has_room { spare(queues, now) >= sides.size }
  prove total_end(queues) == oven.empty_from.sum(time => max(time, now))
  prove oven.empty_from.sum(time => max(time, now))
    == oven.empty_from.sum(time => max(time - now, 0)) + queues.size * now
  soonest = pack(edit queues, sides, ready)
  serve = max(soonest, wanted else soonest)
  if serve > soonest { postpone(edit queues, sides, serve) }
  prove if has_room {
    every queue in queues { queue.sides.size <= 1 }
  }

  prove if now >= 0 and serve > max(earliest, now) {
    dishes_need(serve, now, oven.empty_from.size, oven.slots, sides)
  }

  for shelf, queue in queues {
    invariant runs_up_to(oven.slots, (old oven).slots.size, serve)
    invariant if has_room {
      every at in (old oven).slots.size..oven.slots.size {
        oven.slots[at].from + oven.slots[at].side.minutes == serve
      }
    }

    invariant if has_room and serve > max(earliest, now) {
      (any slot in oven.slots { slot.from <= now and slot.from + slot.side.minutes == serve })
        or any at in shelf..queues.size {
          queues[at].sides.size == 1 and queues[at].opens == now and end_of(queues[at]) == serve
        }
    }

    invariant every at, time in oven.empty_from {
      if at < shelf { time <= serve } else { time <= queues[at].opens }
    }

    invariant every dish: Side {
      bookings(oven.slots, dish) == bookings((old oven).slots, dish) + queued(queues[..shelf], dish)
    }

    invariant every minute: Int {
      dishes_in(oven.slots, minute)
        == dishes_in((old oven).slots, minute)
          + queues[..shelf].sum(other => cooking_in(other, minute, serve))
    }

    invariant every at in (old oven).slots.size..oven.slots.size {
      out = oven.slots[at].from + oven.slots[at].side.minutes
      out == serve
        or (now <= out < serve and every other in queues { not is_idle(other, out, serve) })
    }

    book_queue(edit oven, shelf, queue, serve)
  }

  prove every minute: Int {
    if now >= 0
        and (every slot in (old oven).slots { slot.from <= now })
        and now <= minute < serve
        and every queue in queues { not is_idle(queue, minute, serve) } {
      dishes_in(oven.slots, minute) >= queues.size
    }
  } by {
    prove dishes_in((old oven).slots, minute) == (old oven).empty_from.count(time => time > minute)
    none_idle(queues, (old oven).empty_from, now, minute, serve)
  }

  Timetable { slots: oven.slots, serve }
}
