// Joins the roast's outlook to the timetable.

import ./dinner { Dinner }
import ./outlook { Outlook }
import ./oven { dishes_in }
import ./timetable { Timetable }

// `now` is the latest time that the host has written down. The program doesn't read the clock.
pub data Advice { now: Int, outlook: Outlook, timetable: Timetable? }

// A roast can rest for longer, but potatoes can't wait, so this plans on the window's late end.
fn out_of_oven(outlook: Outlook) -> Int? {
  match outlook {
    :reached(reading, true) => reading.at
    :forecast(forecast) => forecast.window.closes
    :reached(_, false) | :withheld(_) => none
  }
}

pub fn advise(dinner: Dinner) -> Advice {
  claim (result.timetable is none) == (result.outlook is :withheld(_) | :reached(_, false))
  claim if result.timetable is some(planned) {
    every minute: Int { dishes_in(planned.slots, minute) <= dinner.shelves }
  }

  now = dinner.roast.latest()?.at else dinner.roast.start.at
  outlook = outlook.assess(dinner.roast)
  out = out_of_oven(outlook) else return Advice { now, outlook, timetable: none }
  planned = timetable.plan(dinner.sides, dinner.shelves, now, ready: out + dinner.rest)
  Advice { now, outlook, timetable: planned }
}
