// Groups the waiting dishes into batches, each of which stays together on one shelf.

import ./dinner { Side }

pub spec fn fresh_minutes(sides: [Side]) -> Int {
  claim result >= 0

  sides.sum(side => if side.is_fresh { side.minutes } else { 0 })
}

// If a shelf ends with the fresh ones of these dishes, longest first, none is out for longer than
// this before serving.
pub spec fn waits_at_most(sides: [Side], wait: Int) -> Bool {
  fresh_minutes(sides) == 0 or any side in sides {
    side.is_fresh and fresh_minutes(sides) - side.minutes <= wait
  }
}

// An ordinary dish by itself, or the fresh ones that a shelf ends with.
pub data Batch { sides: List<Side> }

pub fn Batch.minutes(self) -> Int { @sides.sum(side => side.minutes) }

pub fn Batch.is_fresh(self) -> Bool {
  claim result == (fresh_minutes(@sides) > 0)

  @sides.any(side => side.is_fresh)
}

pub spec fn batched(batches: [Batch], dish: Side) -> Int {
  batches.sum(batch => batch.sides.count(side => side == dish))
}

pub spec fn total_minutes(batches: [Batch]) -> Int {
  batches.sum(batch => batch.sides.sum(side => side.minutes))
}

pub spec fn fresh_batches(batches: [Batch], at_least: Int) -> Int {
  batches.count(batch => fresh_minutes(batch.sides) >= at_least)
}

// No fresh dish waits for longer than `wait`, and there's that much fresh cooking for every shelf.
pub spec fn is_staggered(batches: [Batch], shelves: Int, wait: Int) -> Bool {
  (every batch in batches { waits_at_most(batch.sides, wait) })
    and (wait == 0 or (wait > 0 and fresh_batches(batches, wait) >= shelves))
}

pub spec fn has_shelf_for_each_fresh(sides: [Side], shelves: Int) -> Bool {
  sides.count(side => side.is_fresh) <= shelves
}

// The batches have just these dishes between them.
pub spec fn holds(batches: [Batch], sides: [Side]) -> Bool {
  total_minutes(batches) == sides.sum(side => side.minutes)
    and (every dish: Side { batched(batches, dish) == sides.count(side => side == dish) })
    and every batch in batches {
      fresh_minutes(batch.sides) <= fresh_minutes(sides)
        and every side in batch.sides { sides.has(side) }
    }
}

pub spec fn is_batching(batches: [Batch], sides: [Side], shelves: Int) -> Bool {
  holds(batches, sides)
    and fresh_batches(batches, 1) <= shelves
    and (every batch in batches {
      batch.sides.size == 1 or every side in batch.sides { side.is_fresh }
    })
    and any wait: Int { is_staggered(batches, shelves, wait) }
}

fn one_to_a_batch(sides: [Side]) -> List<Batch> {
  claim result.size == sides.size and holds(result, sides)
  claim every batch in result { batch.sides.size == 1 and waits_at_most(batch.sides, 0) }
  claim fresh_batches(result, 1) == sides.count(side => side.is_fresh)

  sides.map(side => Batch { sides: [side] })
}

// Works backward from serving, quickest first, so that these dishes wait as little as they can. The
// slowest is then the first to go in, and the next timetable leaves the others as they were.
fn stagger(fresh: [Side], shelves: Size) -> List<Batch> {
  proved require every side in fresh { side.is_fresh }

  claim result.size == shelves and holds(result, fresh)
  claim every batch in result {
    every other in result { waits_at_most(batch.sides, fresh_minutes(other.sides)) }
  }

  var batches = List.filled(shelves, Batch { sides: [] })
  quickest_first = fresh.sorted_by(side => side.minutes)
  for done, side in quickest_first {
    invariant batches.size == shelves and holds(batches, quickest_first[..done])
    invariant every batch in batches {
      fresh_minutes(batch.sides) == batch.sides.sum(other => other.minutes)
    }

    invariant every batch in batches {
      every other in batches { waits_at_most(batch.sides, fresh_minutes(other.sides)) }
    }

    shortest = batches.find_min_by(batch => batch.minutes())
      else panic("a dinner with side dishes has a shelf")
    batches[shortest].sides.push(side)
  }

  batches
}

// The ordinary dishes have a batch each, and the fresh ones take turns in a batch for each shelf.
fn take_turns(sides: [Side], shelves: Size) -> List<Batch> {
  claim is_batching(result, sides, shelves)

  ordinary = sides.filter(side => not side.is_fresh)
  fresh = sides.filter(side => side.is_fresh)
  singles = one_to_a_batch(ordinary)
  endings = stagger(fresh, shelves)
  proof holds_both(singles, endings, sides)
  proof has_a_wait(singles, endings)
  prove every batch in endings {
    every side in batch.sides { side.is_fresh }
  }

  singles + endings
}

proof fn holds_both(singles: [Batch], endings: [Batch], sides: [Side]) {
  require holds(singles, sides.filter(side => not side.is_fresh))
  require holds(endings, sides.filter(side => side.is_fresh))

  claim holds(singles + endings, sides)

  ordinary = sides.filter(side => not side.is_fresh)
  prove total_minutes(singles + endings) == sides.sum(side => side.minutes)
  prove every dish: Side {
    batched(singles + endings, dish) == sides.count(side => side == dish)
  }

  prove fresh_minutes(ordinary) <= fresh_minutes(sides)
}

// The shortest of the endings sets the wait.
proof fn has_a_wait(singles: [Batch], endings: [Batch]) {
  require every batch in singles { waits_at_most(batch.sides, 0) }
  require every batch in endings {
    every other in endings { waits_at_most(batch.sides, fresh_minutes(other.sides)) }
  }

  claim any wait: Int { is_staggered(singles + endings, endings.size, wait) }

  wait = endings.map(batch => fresh_minutes(batch.sides)).min() else 0
  prove fresh_batches(endings, wait) == endings.size
}

proof fn order_is_ignored(ordered: [Batch], batches: [Batch], sides: [Side], shelves: Int) {
  require is_permutation(ordered, batches), is_batching(batches, sides, shelves)

  claim is_batching(ordered, sides, shelves)
}

// Each dish is a batch by itself, unless there are more fresh ones than shelves.
pub fn longest_first(sides: [Side], shelves: Size) -> List<Batch> {
  claim is_batching(result, sides, shelves)
  claim if has_shelf_for_each_fresh(sides, shelves) {
    result.size == sides.size
      and every batch in result { batch.sides.size == 1 and waits_at_most(batch.sides, 0) }
  }

  has_enough_shelves = sides.count(side => side.is_fresh) <= shelves
  batches = if has_enough_shelves { one_to_a_batch(sides) } else { take_turns(sides, shelves) }
  spec unordered = batches
  ordered = batches.sorted_by(batch => -batch.minutes())
  proof order_is_ignored(ordered, unordered, sides, shelves)
  ordered
}
