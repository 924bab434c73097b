// Joins the roast's outlook to the timetable.

import ./dinner { Dinner }
import ./outlook { Outlook }
import ./oven { Oven, dishes_in }
import ./timetable { Timetable }

pub data Advice { outlook: Outlook, timetable: Timetable? }

// A roast can rest for longer, but potatoes can't wait, so this plans on the window's late end.
fn out_of_oven(outlook: Outlook, now: Int) -> Int? {
  match outlook {
    :reached(reading, true) => reading.at
    :forecast(forecast) => max(forecast.window.closes, now)
    :reached(_, false) | :withheld(_) => none
  }
}

pub fn advise(dinner: Dinner) -> Advice {
  claim if succeeds {
    (result.timetable is none) == (result.outlook is :withheld(_) | :reached(_, false))
  }

  claim if succeeds and result.timetable is some(planned) {
    every minute: Int { dishes_in(planned.slots, minute) <= dinner.shelves }
  }

  oven = Oven(dinner.shelves, dinner.started)
  now = dinner.now()
  outlook = outlook.assess(dinner.roast)
  out = out_of_oven(outlook, now) else return Advice { outlook, timetable: none }
  Advice { outlook, timetable: timetable.plan(oven, dinner.waiting, now, ready: out + dinner.rest) }
}
