// Turns the advice into the steps that the host follows, in the order that they're printed.

import ./dinner { Dinner, Side, Slot }
import ./outlook { Outlook }
import ./timetable { Timetable }

pub type Action = take_out(Side) | probe_roast | rest_roast | went_in(Side) | put_in(Side) | serve
pub data Step { at: Int, action: Action }

// Steps in the same minute are listed in this order, so a shelf is emptied before it's filled.
table rank(action: Action) -> Int {
  :take_out(_)                => 0
  :probe_roast or :rest_roast => 1
  :went_in(_) or :put_in(_)   => 2
  :serve                      => 3
}

fn in_order(steps: [Step]) -> List<Step> { steps.sorted_by(step => (step.at, rank(step.action))) }

// The forecast only ever says when to probe. It's the probe that takes the roast out.
fn roast_step(outlook: Outlook, now: Int) -> Step? {
  match outlook {
    :reached(reading, true) => Step { at: reading.at, action: :rest_roast }
    :forecast(forecast) => Step { at: max(forecast.window.opens, now), action: :probe_roast }
    :reached(_, false) | :withheld(_) => none
  }
}

fn take_out_step(slot: Slot) -> Step { Step { at: slot.until(), action: :take_out(slot.side) } }

// The first `started` of these slots have gone in.
fn dish_steps(slots: [Slot], started: Size) -> List<Step> {
  var steps = List<Step>()
  for index, slot in slots {
    action: Action = if index < started { :went_in(slot.side) } else { :put_in(slot.side) }
    steps.push(Step { at: slot.from, action })
    steps.push(take_out_step(slot))
  }

  steps
}

pub fn of_timetable(dinner: Dinner, outlook: Outlook, timetable: Timetable) -> List<Step> {
  var steps = dish_steps(timetable.slots, dinner.started.size)
  if roast_step(outlook, dinner.now()) is some(step) { steps.push(step) }
  steps.push(Step { at: timetable.serve, action: :serve })
  in_order(steps)
}

// Whatever is unknown about the roast, these dishes mustn't burn.
pub fn without_timetable(dinner: Dinner) -> List<Step> {
  now = dinner.now()
  in_order(dinner.started.filter(slot => slot.until() >= now).map(slot => take_out_step(slot)))
}
