// Decides which dishes share each shelf, and so how soon dinner can be served. `pack`, near the
// end, runs the stages.

import ./batches {
  Batch, batched, fresh_batches, fresh_minutes, is_staggered, total_minutes, waits_at_most,
}
import ./dinner { Side }
import ./queues {
  Queue, all_end_by, all_end_fresh, end_of, has_same_dishes, has_same_shelves, is_in_order,
  is_no_later, is_snug, put_in_order, queued, serving_time, suits_fresh,
}
import ./swaps { even_out }

// Trying every packing of this many dishes takes a moment, and each one more multiplies that.
const max_searched_dishes = 10

spec fn fresh_queues(queues: [Queue], at_least: Int) -> Int {
  queues.count(queue => fresh_minutes(queue.sides) >= at_least)
}

spec fn all_wait_at_most(queues: [Queue], wait: Int) -> Bool {
  every queue in queues { waits_at_most(queue.sides, wait) }
}

// The queues are those of `before` with these batches added, and no two fresh ones together.
spec fn keeps_apart(queues: [Queue], before: [Queue], added: [Batch]) -> Bool {
  (every at_least: Int {
    if at_least >= 1 {
      fresh_queues(queues, at_least)
        == fresh_queues(before, at_least) + fresh_batches(added, at_least)
    }
  })
    and every wait: Int {
      if all_wait_at_most(before, wait)
          and every batch in added { waits_at_most(batch.sides, wait) } {
        all_wait_at_most(queues, wait)
      }
    }
}

proof fn staggered_batches_end_fresh(queues: [Queue], before: [Queue], added: [Batch]) {
  require keeps_apart(queues, before, added), every queue in before { queue.sides.is_empty() }

  claim every wait: Int {
    if is_staggered(added, queues.size, wait) { all_end_fresh(queues, wait) }
  }
}

spec fn has_added(queues: [Queue], before: [Queue], shelf: Int, batch: Batch) -> Bool {
  queues.size == before.size and every at, queue in queues {
    if at == shelf {
      queue.opens == before[at].opens and queue.sides == before[at].sides + batch.sides
    } else {
      queue == before[at]
    }
  }
}

fn add_batch(edit queues: List<Queue>, shelf: Size, batch: Batch) {
  proved require shelf < queues.size
  proved require fresh_minutes(batch.sides) == 0 or fresh_minutes(queues[shelf].sides) == 0

  claim has_added(queues, old queues, shelf, batch) and keeps_apart(queues, old queues, [batch])

  queues[shelf].sides.extend(batch.sides)
}

pub spec fn total_end(queues: [Queue]) -> Int { queues.sum(queue => end_of(queue)) }

// How many shelves are empty now, with nothing queued.
pub spec fn spare(queues: [Queue], now: Int) -> Int {
  queues.count(queue => queue.opens == now and queue.sides.is_empty())
}

// No shelf has two dishes, and each dish can go in now or else is done by `ready`.
spec fn one_each(queues: [Queue], now: Int, ready: Int) -> Bool {
  every queue in queues {
    queue.sides.is_empty()
      or (queue.sides.size == 1 and (queue.opens == now or end_of(queue) <= ready))
  }
}

// Leaving out its fresh dishes, a queue runs past `ready` only if its last dish starts no later
// than the average queue would end without that dish.
spec fn is_fair(queue: Queue, shelves: Int, total: Int, ready: Int) -> Bool {
  end = end_of(queue) - fresh_minutes(queue.sides)
  end <= max(ready, queue.opens)
    or any side in queue.sides { shelves * (end - side.minutes) <= total - side.minutes }
}

// Of the shelves that can take it, a batch goes where it delays serving least, and then to the
// shortest queue.
fn best_shelf(queues: [Queue], batch: Batch, ready: Int) -> Size {
  claim result < queues.size
  claim if fresh_queues(queues, 1) < queues.size {
    fresh_minutes(batch.sides) == 0 or fresh_minutes(queues[result].sides) == 0
  }

  spec minutes = batch.sides.sum(side => side.minutes)
  claim if fresh_minutes(batch.sides) == 0 and end_of(queues[result]) + minutes > ready {
    queues.size * end_of(queues[result]) <= total_end(queues)
  }

  claim every now: Int {
    if (every queue in queues { queue.opens >= now }) and spare(queues, now) > 0 {
      queues[result].sides.is_empty()
        and (queues[result].opens == now or queues[result].opens + minutes <= ready)
    }
  }

  shelf = queues.find_min_by(
    queue => (
      queue.clashes_with(batch),
      max(queue.soonest_end() + batch.minutes(), ready),
      queue.minutes(),
    )
  ) else panic("a dinner with side dishes has a shelf")
  spec end = end_of(queues[shelf])
  prove if fresh_minutes(batch.sides) == 0 and end + minutes > ready {
    queues.size * end <= total_end(queues)
  } by {
    prove every queue in queues { end <= end_of(queue) }
  }

  shelf
}

proof fn stays_fair(queues: [Queue], before: [Queue], shelf: Int, batch: Batch, ready: Int) {
  require 0 <= shelf < before.size, has_added(queues, before, shelf, batch)
  require every queue in before { is_fair(queue, before.size, total_end(before), ready) }
  require batch.sides.size == 1 or every side in batch.sides { side.is_fresh }

  spec minutes = batch.sides.sum(side => side.minutes)

  require if fresh_minutes(batch.sides) == 0 and end_of(before[shelf]) + minutes > ready {
    before.size * end_of(before[shelf]) <= total_end(before)
  }

  claim every queue in queues { is_fair(queue, queues.size, total_end(queues), ready) }

  prove total_end(queues) == total_end(before) + minutes
  prove every queue in before { is_fair(queue, queues.size, total_end(queues), ready) }
  longer = queues[shelf]
  if batch.sides is [side] and not side.is_fresh {
    prove queues.size * (end_of(longer) - fresh_minutes(longer.sides) - side.minutes)
      <= queues.size * end_of(before[shelf])
  }

  prove is_fair(longer, queues.size, total_end(queues), ready)
}

// Deals out the longest batch first. That's a rule of thumb, which `repack` can sometimes beat.
fn share_out(edit queues: List<Queue>, sides: [Side], ready: Int) {
  proved require every queue in queues { queue.sides.is_empty() }

  claim total_end(queues) == total_end(old queues) + sides.sum(side => side.minutes)
  claim suits_fresh(queues, sides)
  claim every queue in queues {
    is_fair(queue, queues.size, total_end(queues), ready)
      and fresh_minutes(queue.sides) <= fresh_minutes(sides)
      and every side in queue.sides { sides.has(side) }
  }

  claim every now: Int {
    if (every queue in old queues { queue.opens >= now }) and spare(old queues, now) >= sides.size {
      one_each(queues, now, ready)
    }
  }

  claim has_same_shelves(queues, old queues)
  claim every dish: Side {
    queued(queues, dish) == queued(old queues, dish) + sides.count(side => side == dish)
  }

  longest_first = batches.longest_first(sides, queues.size)
  for done, batch in longest_first {
    invariant every dish: Side {
      queued(queues, dish) == queued(old queues, dish) + batched(longest_first[..done], dish)
    }

    invariant total_end(queues) == total_end(old queues) + total_minutes(longest_first[..done])
    invariant every queue in queues {
      every side in queue.sides { sides.has(side) }
    }

    invariant keeps_apart(queues, old queues, longest_first[..done])
    invariant every queue in queues { fresh_minutes(queue.sides) <= fresh_minutes(sides) }
    invariant every queue in queues { is_fair(queue, queues.size, total_end(queues), ready) }

    invariant has_same_shelves(queues, old queues)
    invariant every now: Int { spare(queues, now) >= spare(old queues, now) - done }
    invariant every now: Int {
      if (every queue in old queues { queue.opens >= now })
          and spare(old queues, now) >= sides.size {
        one_each(queues, now, ready)
      }
    }

    prove if fresh_minutes(batch.sides) > 0 { fresh_queues(queues, 1) < queues.size } by {
      prove fresh_queues(old queues, 1) == 0
      prove fresh_batches(longest_first[done..], 1) >= 1
      prove fresh_batches(longest_first[..done], 1) < queues.size
    }

    shelf = best_shelf(queues, batch, ready)
    spec before = queues
    add_batch(edit queues, shelf, batch)
    proof stays_fair(queues, before, shelf, batch, ready)
  }

  proof staggered_batches_end_fresh(queues, old queues, longest_first)
}

// Tries every way to add these batches, and keeps the first that has them all done by `deadline`.
// The longest come first, so that a dead end is met before there are many ways to reach it.
fn fit_by(edit queues: List<Queue>, left: [Batch], deadline: Int) -> Bool {
  proved require all_end_by(queues, deadline)

  claim if not result { queues == old queues }
  claim has_same_shelves(queues, old queues)
  claim all_end_by(queues, deadline)
  claim if result {
    every dish: Side {
      queued(queues, dish) == queued(old queues, dish) + batched(left, dish)
    }
  }

  claim if result { keeps_apart(queues, old queues, left) }
  claim every dish: Side {
    if result and batched(left, dish) > 0 {
      any queue in queues { queue.opens + dish.minutes <= deadline }
    }
  }

  batch = left.first() else return true
  latest_start = deadline - batch.minutes()
  for shelf in 0..queues.size {
    invariant queues == old queues

    if queues[shelf].soonest_end() > latest_start or queues[shelf].clashes_with(batch) { continue }
    size = queues[shelf].sides.size
    add_batch(edit queues, shelf, batch)
    if fit_by(edit queues, left[1..], deadline) { return true }
    queues[shelf].sides.truncate(size)
  }

  false
}

// Shares `sides` out afresh for as long as that brings serving forward. With the soonest packing,
// the next timetable can't be worse than what's left of this one.
fn repack(edit queues: List<Queue>, sides: [Side], ready: Int) {
  proved require every dish: Side { queued(queues, dish) == sides.count(side => side == dish) }
  proved require every queue in queues {
    every side in queue.sides { sides.has(side) }
  }

  claim has_same_dishes(queues, old queues)
  claim is_no_later(queues, old queues, ready)
  claim if suits_fresh(old queues, sides) { suits_fresh(queues, sides) }
  claim every now: Int {
    if (every queue in old queues { queue.opens >= now }) and one_each(old queues, now, ready) {
      queues == old queues
    }
  }

  if sides.size > max_searched_dishes { return }
  longest_first = batches.longest_first(sides, queues.size)
  loop {
    invariant has_same_dishes(queues, old queues)
    invariant is_no_later(queues, old queues, ready)
    invariant if suits_fresh(old queues, sides) { suits_fresh(queues, sides) }
    invariant every now: Int {
      if (every queue in old queues { queue.opens >= now }) and one_each(old queues, now, ready) {
        queues == old queues
      }
    }

    sooner = serving_time(queues, ready) - 1
    var repacked = queues.map(queue => Queue { opens: queue.opens, sides: [] })
    if sooner < serving_time(repacked, ready) { return }
    spec empty = repacked
    if not fit_by(edit repacked, longest_first, sooner) { return }
    proof staggered_batches_end_fresh(repacked, empty, longest_first)
    prove every side in sides { batched(longest_first, side) > 0 }
    prove every side in sides {
      any queue in empty { queue.opens + side.minutes <= sooner }
    }

    prove every now: Int {
      if every queue in old queues { queue.opens >= now } { not one_each(old queues, now, ready) }
    } by {
      prove every side in sides { now + side.minutes <= sooner }
      prove any queue in queues { end_of(queue) == sooner + 1 and queue.opens <= sooner }
    }

    queues = repacked
  }
}

// The queues hold just these dishes, and can be booked backward from `serve`.
spec fn is_packed(queues: [Queue], sides: [Side], serve: Int) -> Bool {
  all_end_by(queues, serve)
    and suits_fresh(queues, sides)
    and (every dish: Side { queued(queues, dish) == sides.count(side => side == dish) })
    and every queue in queues { is_in_order(queue.sides) and is_snug(queue, queues, serve) }
}

// The queue that runs until `serve` is a fair one.
proof fn fair_bound(queues: [Queue], sides: [Side], serve: Int, ready: Int) {
  require if serve > ready { not all_end_by(queues, serve - 1) }
  require every queue in queues {
    is_fair(queue, queues.size, total_end(queues), ready)
      and fresh_minutes(queue.sides) <= fresh_minutes(sides)
      and every side in queue.sides { sides.has(side) }
  }

  spec end = serve - fresh_minutes(sides)
  claim if end > ready {
    (any queue in queues { queue.opens >= end }) or any side in sides {
      queues.size * (end - side.minutes) <= total_end(queues) - side.minutes
    }
  }
}

// Fills these empty queues, and returns the serving time.
pub fn pack(edit queues: List<Queue>, sides: [Side], ready: Int) -> Int {
  proved require every queue in queues { queue.sides.is_empty() }

  claim has_same_shelves(queues, old queues)
  claim result >= ready and is_packed(queues, sides, result)

  // Serving is later only for the fresh dishes, a shelf that opens then, or a dish that had no room
  // to go in sooner.
  claim if result - fresh_minutes(sides) > ready {
    end = result - fresh_minutes(sides)
    (any queue in old queues { queue.opens >= end }) or any side in sides {
      queues.size * (end - side.minutes)
        <= total_end(old queues) + sides.sum(other => other.minutes) - side.minutes
    }
  }

  claim every now: Int {
    if (every queue in old queues { queue.opens >= now }) and spare(old queues, now) >= sides.size {
      one_each(queues, now, ready)
        and (result == ready or any queue in queues { end_of(queue) == result })
    }
  }

  share_out(edit queues, sides, ready)
  spec dealt = queues
  repack(edit queues, sides, ready)
  put_in_order(edit queues)
  serve = even_out(edit queues, ready)
  prove if serve > ready { not all_end_by(dealt, serve - 1) }
  proof fair_bound(dealt, sides, serve, ready)
  serve
}

// Packs the dishes again for a later serving, which may leave each more room. The rule of thumb can
// miss a time that it has already beaten, and then the packing that did is kept.
pub fn postpone(edit queues: List<Queue>, sides: [Side], serve: Int) {
  proved require all_end_by(queues, serve) and every queue in queues { is_in_order(queue.sides) }
  proved require every dish: Side { queued(queues, dish) == sides.count(side => side == dish) }
  proved require suits_fresh(queues, sides)

  claim has_same_shelves(queues, old queues)
  claim is_packed(queues, sides, serve)
  claim every now: Int {
    if (every queue in old queues { queue.opens >= now and queue.sides.size <= 1 })
        and (old queues).count(queue => queue.opens == now) >= sides.size {
      every queue in queues { queue.sides.size <= 1 }
    }
  }

  var repacked = queues.map(queue => Queue { opens: queue.opens, sides: [] })
  if pack(edit repacked, sides, serve) == serve {
    queues = repacked
  } else {
    _ = even_out(edit queues, serve)
  }
}
