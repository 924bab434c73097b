// Works out when each side dish goes in, backward from serving.

import ./batches {
  Batch, batched, fresh_batches, fresh_minutes, has_shelf_for_each_fresh, is_staggered,
  total_minutes, waits_at_most,
}
import ./dinner { Side, Slot }
import ./oven { Oven, dishes_in, minutes_to_go }
import ./queues {
  Queue, all_end_by, all_end_fresh, end_of, ends_fresh, fresh_dishes_are_last, has_same_dishes,
  has_same_shelves, is_idle, is_in_order, is_no_later, is_snug, put_in_order, queued, serving_time,
  start_of, suits_fresh,
}
import ./swaps { even_out }

// Trying every packing of this many dishes takes a moment, and each one more multiplies that.
const max_searched_dishes = 10

// `slots` begins with the dishes that were already in.
pub data Timetable { slots: List<Slot>, serve: Int }

pub spec fn bookings(slots: [Slot], dish: Side) -> Int { slots.count(slot => slot.side == dish) }

// `slots` begins with `before`, and none of the others starts earlier than `now`.
pub spec fn extends(slots: [Slot], before: [Slot], now: Int) -> Bool {
  slots.size >= before.size
    and slots[..before.size] == before
    and every at in before.size..slots.size { slots[at].from >= now }
}

// On a shelf, the ordinary dishes cook before the fresh ones, and each kind cooks longest first.
pub spec fn can_precede(side: Side, next: Side) -> Bool {
  if side.is_fresh == next.is_fresh { side.minutes >= next.minutes } else { next.is_fresh }
}

// From position `first` on, each dish comes out at serving, or else just as one that can follow it
// goes in.
pub spec fn runs_up_to(slots: [Slot], first: Int, serve: Int) -> Bool {
  every at in max(first, 0)..slots.size {
    out = slots[at].from + slots[at].side.minutes
    out == serve
      or (at + 1 < slots.size
        and slots[at + 1].from == out
        and can_precede(slots[at].side, slots[at + 1].side))
  }
}

// From position `first` on, a dish comes out before serving only if no shelf is left for it.
pub spec fn makes_way(timetable: Timetable, first: Int, shelves: Int) -> Bool {
  every at in max(first, 0)..timetable.slots.size {
    out = timetable.slots[at].from + timetable.slots[at].side.minutes
    out == timetable.serve or dishes_in(timetable.slots, out) >= shelves
  }
}

// From position `first` on, every fresh dish comes out at serving.
pub spec fn serves_fresh(timetable: Timetable, first: Int) -> Bool {
  every at in max(first, 0)..timetable.slots.size {
    slot = timetable.slots[at]
    if slot.side.is_fresh { slot.from + slot.side.minutes == timetable.serve }
  }
}

// From position `first` on, no ordinary dish is still to cook once a fresh one has come out.
pub spec fn keeps_fresh_for_last(slots: [Slot], first: Int) -> Bool {
  every at in max(first, 0)..slots.size {
    every other in max(first, 0)..slots.size {
      if slots[at].side.is_fresh and not slots[other].side.is_fresh {
        slots[other].from + slots[other].side.minutes <= slots[at].from + slots[at].side.minutes
      }
    }
  }
}

// The dishes need this long. Either one that's in cooks until `serve`, or the rest of the cooking
// is enough to fill every shelf from now until some waiting dish has to go in.
pub spec fn dishes_need(
  serve: Int,
  now: Int,
  shelves: Int,
  started: [Slot],
  sides: [Side],
) -> Bool {
  cooking = minutes_to_go(started, now) + sides.sum(side => side.minutes)
  (any slot in started { slot.from + slot.side.minutes >= serve }) or any side in sides {
    shelves * (serve - side.minutes - now) <= cooking - side.minutes
  }
}

// From position `first` on, every dish comes out at serving, and that's as soon as it could be.
pub spec fn finish_together(timetable: Timetable, first: Int, now: Int, ready: Int) -> Bool {
  (every at in max(first, 0)..timetable.slots.size {
    timetable.slots[at].from + timetable.slots[at].side.minutes == timetable.serve
  })
    and (timetable.serve <= max(ready, now) or any slot in timetable.slots {
      slot.from <= now and slot.from + slot.side.minutes == timetable.serve
    })
}

spec fn total_end(queues: [Queue]) -> Int { queues.sum(queue => end_of(queue)) }

// Leaving out its fresh dishes, a queue runs past `ready` only if its last dish starts no later
// than the average queue would end without that dish.
spec fn is_fair(queue: Queue, shelves: Int, total: Int, ready: Int) -> Bool {
  end = end_of(queue) - fresh_minutes(queue.sides)
  end <= max(ready, queue.opens)
    or any side in queue.sides { shelves * (end - side.minutes) <= total - side.minutes }
}

spec fn fresh_queues(queues: [Queue], at_least: Int) -> Int {
  queues.count(queue => fresh_minutes(queue.sides) >= at_least)
}

spec fn all_wait_at_most(queues: [Queue], wait: Int) -> Bool {
  every queue in queues { waits_at_most(queue.sides, wait) }
}

// The queues are those of `before` with these batches added, and no two fresh ones together.
spec fn keeps_apart(queues: [Queue], before: [Queue], added: [Batch]) -> Bool {
  (every at_least: Int {
    if at_least >= 1 {
      fresh_queues(queues, at_least)
        == fresh_queues(before, at_least) + fresh_batches(added, at_least)
    }
  })
    and every wait: Int {
      if all_wait_at_most(before, wait)
          and every batch in added { waits_at_most(batch.sides, wait) } {
        all_wait_at_most(queues, wait)
      }
    }
}

proof fn staggered_batches_end_fresh(queues: [Queue], before: [Queue], added: [Batch]) {
  require keeps_apart(queues, before, added), every queue in before { queue.sides.is_empty() }

  claim every wait: Int {
    if is_staggered(added, queues.size, wait) { all_end_fresh(queues, wait) }
  }
}

spec fn has_added(queues: [Queue], before: [Queue], shelf: Int, batch: Batch) -> Bool {
  queues.size == before.size and every at, queue in queues {
    if at == shelf {
      queue.opens == before[at].opens and queue.sides == before[at].sides + batch.sides
    } else {
      queue == before[at]
    }
  }
}

fn add_batch(edit queues: List<Queue>, shelf: Size, batch: Batch) {
  proved require shelf < queues.size
  proved require fresh_minutes(batch.sides) == 0 or fresh_minutes(queues[shelf].sides) == 0

  claim has_added(queues, old queues, shelf, batch) and keeps_apart(queues, old queues, [batch])

  queues[shelf].sides.extend(batch.sides)
}

spec fn spare(queues: [Queue], now: Int) -> Int {
  queues.count(queue => queue.opens == now and queue.sides.is_empty())
}

spec fn one_each(queues: [Queue], now: Int, ready: Int) -> Bool {
  every queue in queues {
    queue.sides.is_empty()
      or (queue.sides.size == 1 and (queue.opens == now or end_of(queue) <= ready))
  }
}

// Of the shelves that can take it, a batch goes where it delays serving least, and then to the
// shortest queue.
fn best_shelf(queues: [Queue], batch: Batch, ready: Int) -> Size {
  claim result < queues.size
  claim if fresh_queues(queues, 1) < queues.size {
    fresh_minutes(batch.sides) == 0 or fresh_minutes(queues[result].sides) == 0
  }

  spec minutes = batch.sides.sum(side => side.minutes)
  claim if fresh_minutes(batch.sides) == 0 and end_of(queues[result]) + minutes > ready {
    queues.size * end_of(queues[result]) <= total_end(queues)
  }

  claim every now: Int {
    if (every queue in queues { queue.opens >= now }) and spare(queues, now) > 0 {
      queues[result].sides.is_empty()
        and (queues[result].opens == now or queues[result].opens + minutes <= ready)
    }
  }

  shelf = queues.find_min_by(
    queue => (
      queue.clashes_with(batch),
      max(queue.soonest_end() + batch.minutes(), ready),
      queue.minutes(),
    )
  ) else panic("a dinner with side dishes has a shelf")
  spec end = end_of(queues[shelf])
  prove if fresh_minutes(batch.sides) == 0 and end + minutes > ready {
    queues.size * end <= total_end(queues)
  } by {
    prove every queue in queues { end <= end_of(queue) }
  }

  shelf
}

proof fn stays_fair(queues: [Queue], before: [Queue], shelf: Int, batch: Batch, ready: Int) {
  require 0 <= shelf < before.size, has_added(queues, before, shelf, batch)
  require every queue in before { is_fair(queue, before.size, total_end(before), ready) }
  require batch.sides.size == 1 or every side in batch.sides { side.is_fresh }

  spec minutes = batch.sides.sum(side => side.minutes)

  require if fresh_minutes(batch.sides) == 0 and end_of(before[shelf]) + minutes > ready {
    before.size * end_of(before[shelf]) <= total_end(before)
  }

  claim every queue in queues { is_fair(queue, queues.size, total_end(queues), ready) }

  prove total_end(queues) == total_end(before) + minutes
  prove every queue in before { is_fair(queue, queues.size, total_end(queues), ready) }
  longer = queues[shelf]
  if batch.sides is [side] and not side.is_fresh {
    prove queues.size * (end_of(longer) - fresh_minutes(longer.sides) - side.minutes)
      <= queues.size * end_of(before[shelf])
  }

  prove is_fair(longer, queues.size, total_end(queues), ready)
}

// Deals out the longest batch first. That's a rule of thumb, which `repack` can sometimes beat.
fn share_out(edit queues: List<Queue>, sides: [Side], ready: Int) {
  proved require every queue in queues { queue.sides.is_empty() }

  claim total_end(queues) == total_end(old queues) + sides.sum(side => side.minutes)
  claim suits_fresh(queues, sides)
  claim every queue in queues {
    is_fair(queue, queues.size, total_end(queues), ready)
      and fresh_minutes(queue.sides) <= fresh_minutes(sides)
      and every side in queue.sides { sides.has(side) }
  }

  claim every now: Int {
    if (every queue in old queues { queue.opens >= now }) and spare(old queues, now) >= sides.size {
      one_each(queues, now, ready)
    }
  }

  claim has_same_shelves(queues, old queues)
  claim every dish: Side {
    queued(queues, dish) == queued(old queues, dish) + sides.count(side => side == dish)
  }

  longest_first = batches.longest_first(sides, queues.size)
  for done, batch in longest_first {
    invariant every dish: Side {
      queued(queues, dish) == queued(old queues, dish) + batched(longest_first[..done], dish)
    }

    invariant total_end(queues) == total_end(old queues) + total_minutes(longest_first[..done])
    invariant every queue in queues {
      every side in queue.sides { sides.has(side) }
    }

    invariant keeps_apart(queues, old queues, longest_first[..done])
    invariant every queue in queues { fresh_minutes(queue.sides) <= fresh_minutes(sides) }
    invariant every queue in queues { is_fair(queue, queues.size, total_end(queues), ready) }

    invariant has_same_shelves(queues, old queues)
    invariant every now: Int { spare(queues, now) >= spare(old queues, now) - done }
    invariant every now: Int {
      if (every queue in old queues { queue.opens >= now })
          and spare(old queues, now) >= sides.size {
        one_each(queues, now, ready)
      }
    }

    prove if fresh_minutes(batch.sides) > 0 { fresh_queues(queues, 1) < queues.size } by {
      prove fresh_queues(old queues, 1) == 0
      prove fresh_batches(longest_first[done..], 1) >= 1
      prove fresh_batches(longest_first[..done], 1) < queues.size
    }

    shelf = best_shelf(queues, batch, ready)
    spec before = queues
    add_batch(edit queues, shelf, batch)
    proof stays_fair(queues, before, shelf, batch, ready)
  }

  proof staggered_batches_end_fresh(queues, old queues, longest_first)
}

// Tries every way to add these batches, and keeps the first that has them all done by `deadline`.
// The longest come first, so that a dead end is met before there are many ways to reach it.
fn fit_by(edit queues: List<Queue>, left: [Batch], deadline: Int) -> Bool {
  proved require all_end_by(queues, deadline)

  claim if not result { queues == old queues }
  claim has_same_shelves(queues, old queues)
  claim all_end_by(queues, deadline)
  claim if result {
    every dish: Side {
      queued(queues, dish) == queued(old queues, dish) + batched(left, dish)
    }
  }

  claim if result { keeps_apart(queues, old queues, left) }
  claim every dish: Side {
    if result and batched(left, dish) > 0 {
      any queue in queues { queue.opens + dish.minutes <= deadline }
    }
  }

  batch = left.first() else return true
  latest_start = deadline - batch.minutes()
  for shelf in 0..queues.size {
    invariant queues == old queues

    if queues[shelf].soonest_end() > latest_start or queues[shelf].clashes_with(batch) { continue }
    size = queues[shelf].sides.size
    add_batch(edit queues, shelf, batch)
    if fit_by(edit queues, left[1..], deadline) { return true }
    queues[shelf].sides.truncate(size)
  }

  false
}

// Shares `sides` out afresh for as long as that brings serving forward. With the soonest packing,
// the next timetable can't be worse than what's left of this one.
fn repack(edit queues: List<Queue>, sides: [Side], ready: Int) {
  proved require every dish: Side { queued(queues, dish) == sides.count(side => side == dish) }
  proved require every queue in queues {
    every side in queue.sides { sides.has(side) }
  }

  claim has_same_dishes(queues, old queues)
  claim is_no_later(queues, old queues, ready)
  claim if suits_fresh(old queues, sides) { suits_fresh(queues, sides) }
  claim every now: Int {
    if (every queue in old queues { queue.opens >= now }) and one_each(old queues, now, ready) {
      queues == old queues
    }
  }

  if sides.size > max_searched_dishes { return }
  longest_first = batches.longest_first(sides, queues.size)
  loop {
    invariant has_same_dishes(queues, old queues)
    invariant is_no_later(queues, old queues, ready)
    invariant if suits_fresh(old queues, sides) { suits_fresh(queues, sides) }
    invariant every now: Int {
      if (every queue in old queues { queue.opens >= now }) and one_each(old queues, now, ready) {
        queues == old queues
      }
    }

    sooner = serving_time(queues, ready) - 1
    var repacked = queues.map(queue => Queue { opens: queue.opens, sides: [] })
    if sooner < serving_time(repacked, ready) { return }
    spec empty = repacked
    if not fit_by(edit repacked, longest_first, sooner) { return }
    proof staggered_batches_end_fresh(repacked, empty, longest_first)
    prove every side in sides { batched(longest_first, side) > 0 }
    prove every side in sides {
      any queue in empty { queue.opens + side.minutes <= sooner }
    }

    prove every now: Int {
      if every queue in old queues { queue.opens >= now } { not one_each(old queues, now, ready) }
    } by {
      prove every side in sides { now + side.minutes <= sooner }
      prove any queue in queues { end_of(queue) == sooner + 1 and queue.opens <= sooner }
    }

    queues = repacked
  }
}

// The queues hold just these dishes, and can be booked backward from `serve`.
spec fn is_packed(queues: [Queue], sides: [Side], serve: Int) -> Bool {
  all_end_by(queues, serve)
    and suits_fresh(queues, sides)
    and (every dish: Side { queued(queues, dish) == sides.count(side => side == dish) })
    and every queue in queues { is_in_order(queue.sides) and is_snug(queue, queues, serve) }
}

// The queue that runs until `serve` is a fair one.
proof fn fair_bound(queues: [Queue], sides: [Side], serve: Int, ready: Int) {
  require if serve > ready { not all_end_by(queues, serve - 1) }
  require every queue in queues {
    is_fair(queue, queues.size, total_end(queues), ready)
      and fresh_minutes(queue.sides) <= fresh_minutes(sides)
      and every side in queue.sides { sides.has(side) }
  }

  spec end = serve - fresh_minutes(sides)
  claim if end > ready {
    (any queue in queues { queue.opens >= end }) or any side in sides {
      queues.size * (end - side.minutes) <= total_end(queues) - side.minutes
    }
  }
}

// Fills these empty queues, and returns the serving time.
fn pack(edit queues: List<Queue>, sides: [Side], ready: Int) -> Int {
  proved require every queue in queues { queue.sides.is_empty() }

  claim has_same_shelves(queues, old queues)
  claim result >= ready and is_packed(queues, sides, result)

  // Serving is later only for the fresh dishes, a shelf that opens then, or a dish that had no room
  // to go in sooner.
  claim if result - fresh_minutes(sides) > ready {
    end = result - fresh_minutes(sides)
    (any queue in old queues { queue.opens >= end }) or any side in sides {
      queues.size * (end - side.minutes)
        <= total_end(old queues) + sides.sum(other => other.minutes) - side.minutes
    }
  }

  claim every now: Int {
    if (every queue in old queues { queue.opens >= now }) and spare(old queues, now) >= sides.size {
      one_each(queues, now, ready)
        and (result == ready or any queue in queues { end_of(queue) == result })
    }
  }

  share_out(edit queues, sides, ready)
  spec dealt = queues
  repack(edit queues, sides, ready)
  put_in_order(edit queues)
  serve = even_out(edit queues, ready)
  prove if serve > ready { not all_end_by(dealt, serve - 1) }
  proof fair_bound(dealt, sides, serve, ready)
  serve
}

// Packs the dishes again for a later serving, which may leave each more room. The rule of thumb can
// miss a time that it has already beaten, and then the packing that did is kept.
fn postpone(edit queues: List<Queue>, sides: [Side], serve: Int) {
  proved require all_end_by(queues, serve) and every queue in queues { is_in_order(queue.sides) }
  proved require every dish: Side { queued(queues, dish) == sides.count(side => side == dish) }
  proved require suits_fresh(queues, sides)

  claim has_same_shelves(queues, old queues)
  claim is_packed(queues, sides, serve)
  claim every now: Int {
    if (every queue in old queues { queue.opens >= now and queue.sides.size <= 1 })
        and (old queues).count(queue => queue.opens == now) >= sides.size {
      every queue in queues { queue.sides.size <= 1 }
    }
  }

  var repacked = queues.map(queue => Queue { opens: queue.opens, sides: [] })
  if pack(edit repacked, sides, serve) == serve {
    queues = repacked
  } else {
    _ = even_out(edit queues, serve)
  }
}

// How many of the queue's dishes are in the oven in this minute.
spec fn cooking_in(queue: Queue, minute: Int, serve: Int) -> Int {
  if serve - queue.sides.sum(side => side.minutes) <= minute < serve { 1 } else { 0 }
}

// Each shelf that isn't idle has either a dish that was in already, or one from its queue.
proof fn none_idle(queues: [Queue], empty_from: [Int], now: Int, minute: Int, serve: Int) {
  require queues.size == empty_from.size, now <= minute < serve
  require every at, queue in queues {
    queue.opens == max(empty_from[at], now) and not is_idle(queue, minute, serve)
  }

  claim empty_from.count(time => time > minute)
      + queues.sum(queue => cooking_in(queue, minute, serve))
    >= queues.size

  if queues.size > 0 { none_idle(queues[1..], empty_from[1..], now, minute, serve) }
}

// From position `first` on, the ordinary dishes are out by this minute, and no fresh one before it.
spec fn turns_fresh_at(slots: [Slot], first: Int, minute: Int) -> Bool {
  every at in max(first, 0)..slots.size {
    out = slots[at].from + slots[at].side.minutes
    if slots[at].side.is_fresh { out >= minute } else { out <= minute }
  }
}

// Books the queue so that its last dish comes out at `serve`.
fn book_queue(edit oven: Oven, shelf: Size, queue: Queue, serve: Int) {
  proved require shelf < oven.empty_from.size
  proved require oven.empty_from[shelf] <= queue.opens
  proved require queue.opens + queue.sides.sum(side => side.minutes) <= serve
  proved require is_in_order(queue.sides)

  claim runs_up_to(oven.slots, (old oven).slots.size, serve)
  claim every wait: Int {
    if ends_fresh(queue, wait) {
      turns_fresh_at(oven.slots, (old oven).slots.size, serve - wait)
    }
  }

  claim every minute: Int {
    dishes_in(oven.slots, minute)
      == dishes_in((old oven).slots, minute) + cooking_in(queue, minute, serve)
  }

  claim oven.slots.size == (old oven).slots.size + queue.sides.size
  claim every at in (old oven).slots.size..oven.slots.size {
    oven.slots[at].from + oven.slots[at].side.minutes
      == start_of(queue, at - (old oven).slots.size + 1, serve)
  }

  claim if queue.sides.is_empty() { oven.slots == (old oven).slots }
  claim if queue.sides is [side] {
    oven.slots.size == (old oven).slots.size + 1 and oven.slots[oven.slots.size - 1].side == side
  }

  claim oven.empty_from.size == (old oven).empty_from.size
  claim every other, time in oven.empty_from {
    other == shelf or time == (old oven).empty_from[other]
  }

  claim oven.empty_from[shelf] <= serve
  claim extends(oven.slots, (old oven).slots, queue.opens)
  claim every dish: Side {
    bookings(oven.slots, dish)
      == bookings((old oven).slots, dish) + queue.sides.count(side => side == dish)
  }

  var from = serve - queue.minutes()
  for done, side in queue.sides {
    invariant from == serve - queue.sides[done..].sum(other => other.minutes)
    invariant every at in 0..done {
      slot = oven.slots[(old oven).slots.size + at]
      slot.side == queue.sides[at]
        and slot.from + slot.side.minutes
          == if at + 1 == done { from } else { oven.slots[(old oven).slots.size + at + 1].from }
    }

    invariant every minute: Int {
      dishes_in(oven.slots, minute)
        == dishes_in((old oven).slots, minute)
          + if serve - queue.sides.sum(other => other.minutes) <= minute < from { 1 } else { 0 }
    }

    oven.book(shelf, Slot { side, from })
    from += side.minutes
  }

  spec first = (old oven).slots.size
  prove every at in first..oven.slots.size {
    oven.slots[at].side == queue.sides[at - first]
      and oven.slots[at].from + oven.slots[at].side.minutes
        == start_of(queue, at - first + 1, serve)
  }

  prove every wait: Int {
    if ends_fresh(queue, wait) { turns_fresh_at(oven.slots, first, serve - wait) }
  } by {
    prove every at in first..oven.slots.size {
      out = oven.slots[at].from + oven.slots[at].side.minutes
      if oven.slots[at].side.is_fresh { out >= serve - wait } else { out <= serve - wait }
    } by {
      fresh_dishes_are_last(queue, at - first, wait)
    }
  }
}

// `ready` is when the roast will have rested, and `wanted` is the host's own time. Serving is later
// than both only if the dishes need longer.
pub fn schedule(
  take oven: Oven,
  sides: [Side],
  now: Int,
  ready: Int,
  wanted: Int? = none,
) -> Timetable {
  claim every minute: Int {
    dishes_in(result.slots, minute) <= (old oven).empty_from.size
  }

  spec earliest = max(ready, wanted else ready)
  claim result.serve >= earliest

  // It serves at the later of the wanted time and the one that packing for the roast alone gives.
  claim any pack(_, _, packed_for) returned soonest {
    packed_for == ready and result.serve == max(soonest, wanted else soonest)
  }

  claim runs_up_to(result.slots, (old oven).slots.size, result.serve)
  claim keeps_fresh_for_last(result.slots, (old oven).slots.size)
  claim if has_shelf_for_each_fresh(sides, (old oven).empty_from.size) {
    serves_fresh(result, (old oven).slots.size)
  }

  // The fresh dishes can hold serving up, but by no more than their own cooking.
  claim if now >= 0 and result.serve - fresh_minutes(sides) > max(earliest, now) {
    dishes_need(
      result.serve - fresh_minutes(sides),
      now,
      (old oven).empty_from.size,
      (old oven).slots,
      sides,
    )
  }

  claim if now >= 0
      and (every slot in (old oven).slots { slot.from <= now })
      and dishes_in((old oven).slots, now) + sides.size <= (old oven).empty_from.size {
    finish_together(result, (old oven).slots.size, now, earliest)
  }

  claim if now >= 0 and every slot in (old oven).slots { slot.from <= now } {
    makes_way(result, (old oven).slots.size, (old oven).empty_from.size)
  }

  claim every slot in result.slots { slot.until() <= result.serve }
  claim extends(result.slots, (old oven).slots, now)
  claim every dish: Side {
    bookings(result.slots, dish)
      == bookings((old oven).slots, dish) + sides.count(side => side == dish)
  }

  var queues = oven.empty_from.map(time => Queue { opens: max(time, now), sides: [] })
  spec has_room = now >= 0
    and (every slot in oven.slots { slot.from <= now })
    and dishes_in(oven.slots, now) + sides.size <= oven.empty_from.size
  prove if has_room { spare(queues, now) >= sides.size }
  prove total_end(queues) == oven.empty_from.sum(time => max(time, now))
  soonest = pack(edit queues, sides, ready)
  serve = max(soonest, wanted else soonest)
  if serve > soonest { postpone(edit queues, sides, serve) }
  prove if has_room {
    every queue in queues { queue.sides.size <= 1 }
  }

  prove if now >= 0 and serve - fresh_minutes(sides) > max(earliest, now) {
    dishes_need(serve - fresh_minutes(sides), now, oven.empty_from.size, oven.slots, sides)
  }

  for shelf, queue in queues {
    invariant runs_up_to(oven.slots, (old oven).slots.size, serve)
    invariant every wait: Int {
      if all_end_fresh(queues, wait) {
        turns_fresh_at(oven.slots, (old oven).slots.size, serve - wait)
      }
    }

    invariant if has_room {
      every at in (old oven).slots.size..oven.slots.size {
        oven.slots[at].from + oven.slots[at].side.minutes == serve
      }
    }

    invariant if has_room and serve > max(earliest, now) {
      (any slot in oven.slots { slot.from <= now and slot.from + slot.side.minutes == serve })
        or any at in shelf..queues.size {
          queues[at].sides.size == 1 and queues[at].opens == now and end_of(queues[at]) == serve
        }
    }

    invariant every at, time in oven.empty_from {
      if at < shelf { time <= serve } else { time <= queues[at].opens }
    }

    invariant every dish: Side {
      bookings(oven.slots, dish) == bookings((old oven).slots, dish) + queued(queues[..shelf], dish)
    }

    invariant every minute: Int {
      dishes_in(oven.slots, minute)
        == dishes_in((old oven).slots, minute)
          + queues[..shelf].sum(other => cooking_in(other, minute, serve))
    }

    invariant every at in (old oven).slots.size..oven.slots.size {
      out = oven.slots[at].from + oven.slots[at].side.minutes
      out == serve
        or (now <= out < serve and every other in queues { not is_idle(other, out, serve) })
    }

    book_queue(edit oven, shelf, queue, serve)
  }

  prove every minute: Int {
    if now >= 0
        and (every slot in (old oven).slots { slot.from <= now })
        and now <= minute < serve
        and every queue in queues { not is_idle(queue, minute, serve) } {
      dishes_in(oven.slots, minute) >= queues.size
    }
  } by {
    prove dishes_in((old oven).slots, minute) == (old oven).empty_from.count(time => time > minute)
    none_idle(queues, (old oven).empty_from, now, minute, serve)
  }

  Timetable { slots: oven.slots, serve }
}
