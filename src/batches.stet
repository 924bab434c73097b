// Groups the waiting dishes into batches, each of which stays together on one shelf.

import ./dinner { Side }

// An ordinary dish by itself, or the fresh ones that a shelf ends with.
pub data Batch { sides: List<Side> }

pub fn Batch.minutes(self) -> Int { @sides.sum(side => side.minutes) }

pub fn Batch.is_fresh(self) -> Bool { @sides.any(side => side.is_fresh) }

pub spec fn batched(batches: [Batch], dish: Side) -> Int {
  batches.sum(batch => batch.sides.count(side => side == dish))
}

pub spec fn total_minutes(batches: [Batch]) -> Int {
  batches.sum(batch => batch.sides.sum(side => side.minutes))
}

fn one_to_a_batch(sides: [Side]) -> List<Batch> { sides.map(side => Batch { sides: [side] }) }

// Works backward from serving, quickest first, so that these dishes wait as little as they can. The
// slowest is then the first to go in, and the next timetable leaves the others as they were.
fn stagger(fresh: [Side], shelves: Size) -> List<Batch> {
  var batches = List.filled(shelves, Batch { sides: [] })
  for side in fresh.sorted_by(side => side.minutes) {
    shortest = batches.find_min_by(batch => batch.minutes())
      else panic("a dinner with side dishes has a shelf")
    batches[shortest].sides.push(side)
  }

  batches
}

// Each dish is a batch by itself, unless there are more fresh ones than shelves.
pub fn longest_first(sides: [Side], shelves: Size) -> List<Batch> {
  fresh = sides.filter(side => side.is_fresh)
  batches = if fresh.size <= shelves {
    one_to_a_batch(sides)
  } else {
    one_to_a_batch(sides.filter(side => not side.is_fresh)) + stagger(fresh, shelves)
  }

  batches.sorted_by(batch => -batch.minutes())
}
