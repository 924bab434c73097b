// Joins the roast's outlook to the timetable.

import ./batches { fresh_minutes, has_shelf_for_each_fresh }
import ./dinner { Dinner, Side, speaks_for }
import ./fit
import ./outlook {
  Outlook, earns_forecast, earns_taking_out, follows_readings, has_two_times, is_due,
}
import ./oven { Oven, Overfull, dishes_in }
import ./scheduler
import ./timetable {
  Timetable, bookings, dishes_need, finish_together, keeps_fresh_for_last, makes_way, runs_up_to,
  serves_fresh,
}

pub data Advice { outlook: Outlook, timetable: Timetable? }

// The host says on this line that the roast came out, and the probe hadn't shown that it could.
pub data OutTooSoon { line: Int }

// To serve at the time on this line, the roast or a dish would have to go in before 00:00.
pub data ServeTooSoon { line: Int }

// A roast can rest for longer, but potatoes can't wait, so this plans on the window's late end.
pub fn end_of_rest(dinner: Dinner, outlook: Outlook) -> Int? {
  if dinner.stage is :out(out) { return out.at + dinner.rest }
  match outlook {
    :not_started(allowance) => dinner.now() + allowance + dinner.rest
    :reached(reading, trust) if trust.takes_roast_out => reading.at + dinner.rest
    :forecast(forecast) => max(forecast.window.closes, dinner.now()) + dinner.rest
    :reached(..) | :withheld(_) => none
  }
}

spec fn fits_oven(timetable: Timetable, dinner: Dinner) -> Bool {
  every minute: Int { dishes_in(timetable.slots, minute) <= dinner.shelves }
}

spec fn cooks_every_dish(timetable: Timetable, dinner: Dinner) -> Bool {
  (every slot in timetable.slots { slot.from + slot.side.minutes <= timetable.serve })
    and every dish: Side {
      bookings(timetable.slots, dish)
        == bookings(dinner.started, dish) + dinner.waiting.count(side => side == dish)
    }
}

spec fn keeps_the_past(timetable: Timetable, dinner: Dinner) -> Bool {
  opaque
  (every slot in dinner.started { timetable.slots.has(slot) }) and every slot in timetable.slots {
    dinner.started.has(slot)
      or ((every reading in dinner.roast.readings { reading.at <= slot.from })
        and every other in dinner.started { other.from <= slot.from })
  }
}

pub spec fn rested_at(dinner: Dinner, outlook: Outlook) -> Int? {
  if dinner.stage is :out(out) { return out.at + dinner.rest }
  match outlook {
    :not_started(allowance) => dinner.now() + allowance + dinner.rest
    :reached(reading, _) => reading.at + dinner.rest
    :forecast(forecast) => max(forecast.window.closes, dinner.now()) + dinner.rest
    :withheld(_) => none
  }
}

spec fn lets_roast_rest(timetable: Timetable, dinner: Dinner, outlook: Outlook) -> Bool {
  rested_at(dinner, outlook) is some(rested) and timetable.serve >= rested
}

// Dinner can't be before the roast has rested, in the past, or before the host's time.
spec fn earliest_serving(dinner: Dinner, rested: Int) -> Int {
  max(max(rested, dinner.now()), dinner.serve?.at else 0)
}

// The dishes that have gone in are listed first, and the others are still to come.
spec fn lists_started_first(timetable: Timetable, dinner: Dinner) -> Bool {
  count = dinner.started.size
  count <= timetable.slots.size
    and is_permutation(timetable.slots[..count], dinner.started)
    and every at in count..timetable.slots.size { timetable.slots[at].from >= dinner.now() }
}

// A fresh dish that's waiting never comes out ahead of an ordinary one. It comes out just at
// serving, unless there are more fresh dishes than shelves.
spec fn times_fresh_dishes(timetable: Timetable, dinner: Dinner) -> Bool {
  keeps_fresh_for_last(timetable.slots, dinner.started.size)
    and if has_shelf_for_each_fresh(dinner.waiting, dinner.shelves) {
      serves_fresh(timetable, dinner.started.size)
    }
}

pub spec fn is_sound(timetable: Timetable, dinner: Dinner, outlook: Outlook) -> Bool {
  fits_oven(timetable, dinner)
    and cooks_every_dish(timetable, dinner)
    and keeps_the_past(timetable, dinner)
    and lists_started_first(timetable, dinner)
    and times_fresh_dishes(timetable, dinner)
    and lets_roast_rest(timetable, dinner, outlook)
    and timetable.serve >= dinner.now()
    and if dinner.serve is some(wanted) { timetable.serve >= wanted.at }
}

// The waiting dishes run up to serving with no gap, and only they can hold it up.
spec fn works_backward(timetable: Timetable, dinner: Dinner, outlook: Outlook) -> Bool {
  now = dinner.now()
  less_fresh = timetable.serve - fresh_minutes(dinner.waiting)
  runs_up_to(timetable.slots, dinner.started.size, timetable.serve)
    and makes_way(timetable, dinner.started.size, dinner.shelves)
    and rested_at(dinner, outlook) is some(rested)
    and (less_fresh <= earliest_serving(dinner, rested)
      or dishes_need(less_fresh, now, dinner.shelves, dinner.started, dinner.waiting))
}

spec fn uses_spare_shelves(timetable: Timetable, dinner: Dinner, outlook: Outlook) -> Bool {
  now = dinner.now()
  if dishes_in(dinner.started, now) + dinner.waiting.size > dinner.shelves { return true }
  rested_at(dinner, outlook) is some(rested)
    and finish_together(timetable, dinner.started.size, now, earliest_serving(dinner, rested))
}

// The claims follow the answer: what's said of the roast, then the timetable, and then mistakes.
pub fn advise(dinner: Dinner) -> Advice {
  spec judged = dinner.judged_roast()

  // The roast is called unstarted, or gets a forecast, in just the cases that call for it.
  claim if succeeds {
    (result.outlook is :not_started(_)) == (dinner.stage == :planned)
  }

  claim if succeeds { (result.outlook is :forecast(_)) == earns_forecast(judged) }
  claim if succeeds and result.outlook is :forecast(forecast) {
    follows_readings(forecast.window, judged)
  }

  // The target is reached just when the latest reading shows it, and that's trusted as far as it
  // deserves. So no doubt is raised only if the model confirms it.
  claim if succeeds and result.outlook is :reached(reading, _) {
    judged.readings.has(reading)
      and speaks_for(reading, judged.readings)
      and reading.temperature.is_at_least(judged.target)
  }

  claim every reading in judged.readings {
    if succeeds
        and speaks_for(reading, judged.readings)
        and reading.temperature.is_at_least(judged.target) {
      result.outlook is :reached(..)
    }
  }

  claim if succeeds and result.outlook is :reached(reading, trust) {
    is_due(trust, reading, judged)
  }

  // There's a timetable just when there's a time for the roast. Only a timetable takes the roast
  // out, and the readings of one minute alone never get one.
  claim if succeeds {
    (result.timetable is not none)
      == (result.outlook is :not_started(_) | :forecast(_) or result.outlook.takes_roast_out())
  }

  claim if succeeds and result.timetable is not none and dinner.stage != :planned {
    has_two_times(judged.readings)
  }

  // A timetable can be followed, and keeps nobody waiting. A plan serves just at the host's time.
  claim if succeeds and result.timetable is some(timetable) {
    is_sound(timetable, dinner, result.outlook)
  }

  claim if succeeds and result.timetable is some(timetable) {
    works_backward(timetable, dinner, result.outlook)
      and uses_spare_shelves(timetable, dinner, result.outlook)
  }

  claim if succeeds and dinner.stage == :planned {
    result.timetable is some(timetable)
      and dinner.serve is some(wanted)
      and timetable.serve == wanted.at
  }

  // The oven is called overfull just when the host's own dishes overfill it. No file has a time
  // below 0.
  claim if succeeds {
    every minute: Int { dishes_in(dinner.started, minute) <= dinner.shelves }
  }

  claim if fails Overfull { slot } {
    dinner.started.has(slot)
      and (slot.from < 0 or dishes_in(dinner.started, slot.from) > dinner.shelves)
  }

  // An `out` is accepted just when the readings until then would have taken the roast out.
  claim if succeeds and dinner.stage is :out(_) { result.outlook.takes_roast_out() }
  claim if fails OutTooSoon { line } {
    dinner.stage is :out(out) and out.line == line and not earns_taking_out(judged)
  }

  // Only a plan's time to serve can be too soon.
  claim if fails ServeTooSoon { line } {
    dinner.stage == :planned and dinner.serve is some(wanted) and wanted.line == line
  }

  oven = Oven(dinner.shelves, dinner.started)
  now = dinner.now()
  outlook: Outlook = match dinner.stage {
    :planned => :not_started(fit.allowance(dinner.roast))
    :in_oven | :out(_) => outlook.assess(dinner.judged_roast())
  }

  if dinner.stage is :out(out) and not outlook.takes_roast_out() {
    fail OutTooSoon { line: out.line }
  }

  rested = end_of_rest(dinner, outlook) else return Advice { outlook, timetable: none }

  // The rest can be over already, and with no free shelves, nothing else keeps serving from the
  // past.
  ready = max(rested, now)
  timetable = scheduler.schedule(oven, dinner.waiting, now, ready, wanted: dinner.serve?.at)

  // A plan is made as of 00:00, so it's late just when something would have to start before then.
  if dinner.stage == :planned and dinner.serve is some(wanted) and timetable.serve > wanted.at {
    fail ServeTooSoon { line: wanted.line }
  }

  Advice { outlook, timetable }
}
