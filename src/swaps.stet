// Evens out the queues by swapping their ends, so that no dish comes out early beside an empty
// shelf.

import ./batches { fresh_minutes }
import ./queues {
  Queue, all_end_by, all_end_fresh, ends_fresh, fresh_dishes_are_last, has_same_dishes, is_idle,
  is_in_order, is_no_later, is_snug, serving_time, start_of,
}

// The shelf `idle` is empty when the dish at position `at` goes onto the shelf `busy`.
data Swap { busy: Size, at: Size, idle: Size }

fn find_swap(queues: [Queue], serve: Int) -> Swap? {
  claim if result is some(Swap { busy, at, idle }) {
    busy < queues.size
      and idle < queues.size
      and 1 <= at < queues[busy].sides.size
      and is_idle(queues[idle], start_of(queues[busy], at, serve), serve)
  } else {
    every queue in queues { is_snug(queue, queues, serve) }
  }

  idle_times = queues.map(queue => (queue.opens, serve - queue.minutes()))
  for busy, queue in queues {
    invariant every earlier in queues[..busy] { is_snug(earlier, queues, serve) }

    for at in 1..queue.sides.size {
      invariant every earlier in 1..at {
        every other in queues { not is_idle(other, start_of(queue, earlier, serve), serve) }
      }

      minute = serve - queue.sides[at..].sum(side => side.minutes)
      idle = idle_times.find_where(((from, until)) => from <= minute < until) else continue
      return Swap { busy, at, idle }
    }
  }

  none
}

// If `idle` is shorter than the ending from `at` on, that ending has all of `busy`'s fresh dishes.
proof fn ending_has_the_fresh(busy: Queue, at: Int, idle: Queue, wait: Int) {
  require is_in_order(busy.sides), 0 <= at < busy.sides.size

  claim if ends_fresh(busy, wait)
      and ends_fresh(idle, wait)
      and idle.sides.sum(side => side.minutes) < busy.sides[at..].sum(side => side.minutes) {
    fresh_minutes(busy.sides[..at]) == 0
  }

  // After a fresh dish there's at most `wait` to cook, and `idle` has at least that much.
  if at > 0 and ends_fresh(busy, wait) { fresh_dishes_are_last(busy, at - 1, wait) }
}

// These have the same fresh dishes.
spec fn ends_alike(queue: Queue, other: Queue) -> Bool {
  fresh_minutes(queue.sides) == fresh_minutes(other.sides) and every side in other.sides {
    if side.is_fresh { queue.sides.has(side) }
  }
}

// The idle shelf takes the busy one's dishes from `at` on, and gives its own, which take less time.
fn swap_ends(edit queues: List<Queue>, swap: Swap) {
  proved require swap.busy < queues.size and swap.idle < queues.size and swap.busy != swap.idle
  proved require swap.at < queues[swap.busy].sides.size
  proved require every queue in queues { is_in_order(queue.sides) }

  claim has_same_dishes(queues, old queues)
  claim every queue in queues { is_in_order(queue.sides) }
  claim every serve: Int {
    if all_end_by(old queues, serve)
        and is_idle(
          (old queues)[swap.idle],
          start_of((old queues)[swap.busy], swap.at, serve),
          serve,
        ) {
      all_end_by(queues, serve)
    }
  }

  claim every serve: Int {
    every wait: Int {
      if all_end_fresh(old queues, wait)
          and is_idle(
            (old queues)[swap.idle],
            start_of((old queues)[swap.busy], swap.at, serve),
            serve,
          ) {
        all_end_fresh(queues, wait)
      }
    }
  }

  ending = queues[swap.busy].sides.split_off(swap.at)
  shorter = replace(edit queues[swap.idle].sides, ending)
  queues[swap.busy].sides.append(shorter)
  queues[swap.busy].put_in_order()

  spec busy = (old queues)[swap.busy]
  spec idle = (old queues)[swap.idle]
  prove if fresh_minutes(busy.sides[..swap.at]) == 0 {
    ends_alike(queues[swap.idle], busy) and ends_alike(queues[swap.busy], idle)
  } by {
    prove every side in busy.sides[..swap.at] { not side.is_fresh }
    prove fresh_minutes(queues[swap.busy].sides)
      == fresh_minutes(busy.sides[..swap.at] + idle.sides)
  }

  prove every wait: Int {
    if all_end_fresh(old queues, wait)
        and idle.sides.sum(side => side.minutes) < busy.sides[swap.at..].sum(side => side.minutes) {
      all_end_fresh(queues, wait)
    }
  } by {
    ending_has_the_fresh(busy, swap.at, idle, wait)
    prove ends_fresh(queues[swap.idle], wait)
    prove ends_fresh(queues[swap.busy], wait)
  }
}

// Moves dishes until none comes out early while a shelf stands empty, and returns the serving time.
// Each swap brings two queues closer in length, so this ends, and none makes serving later.
pub fn even_out(edit queues: List<Queue>, ready: Int) -> Int {
  proved require every queue in queues { is_in_order(queue.sides) }

  claim has_same_dishes(queues, old queues)
  claim every queue in queues { is_in_order(queue.sides) and is_snug(queue, queues, result) }

  claim result >= ready and all_end_by(queues, result)
  claim every latest: Int {
    if latest >= ready and all_end_by(old queues, latest) { result <= latest }
  }

  claim if every queue in old queues { queue.sides.size <= 1 } { queues == old queues }
  claim every wait: Int {
    if all_end_fresh(old queues, wait) { all_end_fresh(queues, wait) }
  }

  loop {
    invariant has_same_dishes(queues, old queues)
    invariant every queue in queues { is_in_order(queue.sides) }
    invariant is_no_later(queues, old queues, ready)
    invariant if every queue in old queues { queue.sides.size <= 1 } { queues == old queues }
    invariant every wait: Int {
      if all_end_fresh(old queues, wait) { all_end_fresh(queues, wait) }
    }

    serve = serving_time(queues, ready)
    swap_ends(edit queues, find_swap(queues, serve) else return serve)
  }
}
