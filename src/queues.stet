// A queue of dishes for each shelf, and the terms in which packing and booking speak of them.

import ./batches { Batch, fresh_minutes, has_shelf_for_each_fresh, waits_at_most }
import ./dinner { Side }
import ./timetable { can_precede }

// The dishes that will follow each other on one shelf, which can take the first at `opens`.
pub data Queue { opens: Int, sides: List<Side> }

pub fn Queue.minutes(self) -> Int { @sides.sum(side => side.minutes) }

pub fn Queue.soonest_end(self) -> Int { @opens + @minutes() }

// A shelf can only end with one batch.
pub fn Queue.clashes_with(self, batch: Batch) -> Bool {
  claim result == (fresh_minutes(batch.sides) > 0 and fresh_minutes(@sides) > 0)

  batch.is_fresh() and @sides.any(side => side.is_fresh)
}

pub spec fn queued(queues: [Queue], dish: Side) -> Int {
  queues.sum(queue => queue.sides.count(side => side == dish))
}

pub spec fn end_of(queue: Queue) -> Int { queue.opens + queue.sides.sum(side => side.minutes) }

pub spec fn all_end_by(queues: [Queue], serve: Int) -> Bool {
  every queue in queues { end_of(queue) <= serve }
}

pub fn serving_time(queues: [Queue], ready: Int) -> Int {
  claim result >= ready and all_end_by(queues, result)
  claim result == ready or any queue in queues { end_of(queue) == result }

  var serve = ready
  for queue in queues { serve = max(serve, queue.soonest_end()) }
  serve
}

// There are as many shelves as before, and each opens at the same time.
pub spec fn has_same_shelves(queues: [Queue], before: [Queue]) -> Bool {
  queues.size == before.size and every at, queue in queues { queue.opens == before[at].opens }
}

// The same shelves have the same dishes between them.
pub spec fn has_same_dishes(queues: [Queue], before: [Queue]) -> Bool {
  has_same_shelves(queues, before)
    and every dish: Side { queued(queues, dish) == queued(before, dish) }
}

// Any serving time that `before` could meet, these can too.
pub spec fn is_no_later(queues: [Queue], before: [Queue], ready: Int) -> Bool {
  every serve: Int {
    if serve >= ready and all_end_by(before, serve) { all_end_by(queues, serve) }
  }
}

pub spec fn is_in_order(sides: [Side]) -> Bool {
  every later, next in sides {
    every earlier in 0..later { can_precede(sides[earlier], next) }
  }
}

pub fn Queue.put_in_order(edit self) {
  claim is_in_order(@sides) and is_permutation(@sides, old @sides) and @opens == old @opens

  @sides.sort_by(side => (side.is_fresh, -side.minutes))
}

pub fn put_in_order(edit queues: List<Queue>) {
  claim has_same_dishes(queues, old queues)
  claim every at, queue in queues {
    is_in_order(queue.sides)
      and end_of(queue) == end_of((old queues)[at])
      and queue.sides.size == (old queues)[at].sides.size
  }

  claim every wait: Int {
    if all_end_fresh(old queues, wait) { all_end_fresh(queues, wait) }
  }

  for edit queue in queues { queue.put_in_order() }
}

// When the dish at this position goes in, if the queue ends at `serve`.
pub spec fn start_of(queue: Queue, at: Int, serve: Int) -> Int {
  require 0 <= at <= queue.sides.size

  serve - queue.sides[at..].sum(side => side.minutes)
}

pub spec fn is_idle(queue: Queue, minute: Int, serve: Int) -> Bool {
  queue.opens <= minute < serve - queue.sides.sum(side => side.minutes)
}

// No shelf is idle at a minute when one of these dishes makes way for the next.
pub spec fn is_snug(queue: Queue, queues: [Queue], serve: Int) -> Bool {
  every at in 1..queue.sides.size {
    every other in queues { not is_idle(other, start_of(queue, at, serve), serve) }
  }
}

// `wait` is the longest that a fresh dish may stand between coming out and serving. It's 0 unless
// there are more fresh dishes than shelves, and it's only a term of the proofs.
//
// Once it's in order, this queue has only fresh dishes for its last `wait` minutes, and no fresh
// one comes out before those. If one `wait` suits every queue, then no fresh dish comes out while
// an ordinary one is still cooking, on any shelf.
pub spec fn ends_fresh(queue: Queue, wait: Int) -> Bool {
  0 <= wait <= fresh_minutes(queue.sides) and waits_at_most(queue.sides, wait)
}

pub spec fn all_end_fresh(queues: [Queue], wait: Int) -> Bool {
  every queue in queues { ends_fresh(queue, wait) }
}

// Some `wait` suits every queue, and it's 0 if each fresh dish can have a shelf.
pub spec fn suits_fresh(queues: [Queue], sides: [Side]) -> Bool {
  (any wait: Int { all_end_fresh(queues, wait) })
    and if has_shelf_for_each_fresh(sides, queues.size) { all_end_fresh(queues, 0) }
}

pub proof fn fresh_dishes_are_last(queue: Queue, at: Int, wait: Int) {
  require is_in_order(queue.sides), ends_fresh(queue, wait), 0 <= at < queue.sides.size

  spec after = queue.sides[at + 1..].sum(side => side.minutes)
  claim if queue.sides[at].is_fresh { after <= wait } else { after >= wait }

  sides = queue.sides
  if sides[at].is_fresh {
    prove every side in sides[at..] { side.is_fresh }
    prove fresh_minutes(sides[at..]) == sides[at].minutes + after
    prove every earlier in 0..at {
      if sides[earlier].is_fresh { sides[earlier].minutes <= fresh_minutes(sides[..at]) }
    }
  } else {
    prove fresh_minutes(sides[..at + 1]) == 0
    prove fresh_minutes(sides[at + 1..]) <= after
  }
}
