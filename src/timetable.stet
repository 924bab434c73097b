// Works out when each side dish goes in, backward from serving.

import ./dinner { Side, Slot }
import ./oven { Oven, dishes_in }

// `slots` begins with the dishes that were already in.
pub data Timetable { slots: List<Slot>, serve: Int }

// The dishes that will follow each other on one shelf, which can take the first at `opens`.
type Queue { opens: Int, sides: List<Side> }

fn Queue.minutes(self) -> Int { @sides.sum(side => side.minutes) }

fn Queue.soonest_end(self) -> Int { @opens + @minutes() }

// Deals out the longest dish first, so that the quick ones cook last and nothing waits for long.
// Each goes where it delays serving least, and then to the shortest queue. That's a rule of thumb,
// and a perfect packing could sometimes serve sooner.
fn share_out(edit queues: List<Queue>, sides: [Side], ready: Int) {
  for side in sides.sorted_by(side => -side.minutes) {
    shelf = queues.find_min_by(
      queue => (max(queue.soonest_end() + side.minutes, ready), queue.minutes())
    ) else panic("a dinner with side dishes has a shelf")
    queues[shelf].sides.push(side)
  }
}

// Books the queue so that its last dish comes out at `serve`.
fn book_queue(edit oven: Oven, shelf: Size, queue: Queue, serve: Int) {
  var from = serve - queue.minutes()
  for side in queue.sides {
    oven.book(shelf, Slot { side, from })
    from += side.minutes
  }
}

// `ready` is when the roast will have rested. Serving is later only if the dishes need longer.
pub fn plan(take oven: Oven, sides: [Side], now: Int, ready: Int) -> Timetable {
  claim every minute: Int {
    dishes_in(result.slots, minute) <= (old oven).empty_from.size
  }

  claim result.serve >= ready

  var queues = oven.empty_from.map(time => Queue { opens: max(time, now), sides: [] })
  share_out(edit queues, sides, ready)
  var serve = ready
  for queue in queues { serve = max(serve, queue.soonest_end()) }
  for shelf, queue in queues { book_queue(edit oven, shelf, queue, serve) }
  Timetable { slots: oven.slots, serve }
}
