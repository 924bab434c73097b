// What a timetable is, and what makes a good one. scheduler.stet makes them.
//
// The rules that take `first` are about the waiting dishes, whose slots begin at that position.

import ./dinner { Side, Slot }
import ./oven { dishes_in, minutes_to_go }

// `slots` begins with the dishes that were already in.
pub data Timetable { slots: List<Slot>, serve: Int }

pub spec fn bookings(slots: [Slot], dish: Side) -> Int { slots.count(slot => slot.side == dish) }

// `slots` begins with `before`, and none of the others starts earlier than `now`.
pub spec fn extends(slots: [Slot], before: [Slot], now: Int) -> Bool {
  slots.size >= before.size
    and slots[..before.size] == before
    and every at in before.size..slots.size { slots[at].from >= now }
}

// On a shelf, the ordinary dishes cook before the fresh ones, and each kind cooks longest first.
pub spec fn can_precede(side: Side, next: Side) -> Bool {
  if side.is_fresh == next.is_fresh { side.minutes >= next.minutes } else { next.is_fresh }
}

// From position `first` on, each dish comes out at serving, or else just as one that can follow it
// goes in.
pub spec fn runs_up_to(slots: [Slot], first: Int, serve: Int) -> Bool {
  every at in max(first, 0)..slots.size {
    out = slots[at].from + slots[at].side.minutes
    out == serve
      or (at + 1 < slots.size
        and slots[at + 1].from == out
        and can_precede(slots[at].side, slots[at + 1].side))
  }
}

// From position `first` on, a dish comes out before serving only if no shelf is left for it.
pub spec fn makes_way(timetable: Timetable, first: Int, shelves: Int) -> Bool {
  every at in max(first, 0)..timetable.slots.size {
    out = timetable.slots[at].from + timetable.slots[at].side.minutes
    out == timetable.serve or dishes_in(timetable.slots, out) >= shelves
  }
}

// From position `first` on, every fresh dish comes out at serving.
pub spec fn serves_fresh(timetable: Timetable, first: Int) -> Bool {
  every at in max(first, 0)..timetable.slots.size {
    slot = timetable.slots[at]
    if slot.side.is_fresh { slot.from + slot.side.minutes == timetable.serve }
  }
}

// From position `first` on, no ordinary dish is still to cook once a fresh one has come out.
pub spec fn keeps_fresh_for_last(slots: [Slot], first: Int) -> Bool {
  every at in max(first, 0)..slots.size {
    every other in max(first, 0)..slots.size {
      if slots[at].side.is_fresh and not slots[other].side.is_fresh {
        slots[other].from + slots[other].side.minutes <= slots[at].from + slots[at].side.minutes
      }
    }
  }
}

// The dishes need this long. Either one that's in cooks until `serve`, or the rest of the cooking
// is enough to fill every shelf from now until some waiting dish has to go in.
pub spec fn dishes_need(
  serve: Int,
  now: Int,
  shelves: Int,
  started: [Slot],
  sides: [Side],
) -> Bool {
  cooking = minutes_to_go(started, now) + sides.sum(side => side.minutes)
  (any slot in started { slot.from + slot.side.minutes >= serve }) or any side in sides {
    shelves * (serve - side.minutes - now) <= cooking - side.minutes
  }
}

// From position `first` on, every dish comes out at serving, and that's as soon as it could be.
pub spec fn finish_together(timetable: Timetable, first: Int, now: Int, ready: Int) -> Bool {
  (every at in max(first, 0)..timetable.slots.size {
    timetable.slots[at].from + timetable.slots[at].side.minutes == timetable.serve
  })
    and (timetable.serve <= max(ready, now) or any slot in timetable.slots {
      slot.from <= now and slot.from + slot.side.minutes == timetable.serve
    })
}
