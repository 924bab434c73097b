// Turns the advice into the steps that the host follows, in the order that they're printed.

import ./advice { is_sound }
import ./dinner { Dinner, Side, Slot }
import ./outlook { Outlook }
import ./oven { dishes_in }
import ./timetable { Timetable, bookings }

pub type Action =
  | take_out(Side)
  | start_roast
  | early_probe
  | probe_roast
  | rest_roast
  | came_out
  | went_in(Side)
  | put_in(Side)
  | serve

pub data Step { at: Int, action: Action }

// Steps in the same minute are listed in this order, so a shelf is emptied before it's filled.
table rank(action: Action) -> Int {
  :take_out(_)              => 0
  :start_roast or :early_probe or :probe_roast or :rest_roast or :came_out => 1
  :went_in(_) or :put_in(_) => 2
  :serve                    => 3
}

spec fn is_in_order(steps: [Step]) -> Bool {
  every later, second in steps {
    every earlier in 0..later {
      first = steps[earlier]
      first.at < second.at or (first.at == second.at and rank(first.action) <= rank(second.action))
    }
  }
}

spec fn times(steps: [Step], at: Int, action: Action) -> Int {
  steps.count(step => step.at == at and step.action == action)
}

// How many shelves a host is using once she has taken these steps.
spec fn shelves_used(steps: [Step]) -> Int {
  steps.count(step => step.action is :went_in(_) | :put_in(_))
    - steps.count(step => step.action is :take_out(_))
}

spec fn shelves_used_at(steps: [Step], minute: Int) -> Int {
  steps.count(step => step.at <= minute and step.action is :went_in(_) | :put_in(_))
    - steps.count(step => step.at <= minute and step.action is :take_out(_))
}

// Each dish that goes in comes out when its time is up, and nothing else comes out.
spec fn cooks_in_full(steps: [Step]) -> Bool {
  every slot: Slot {
    times(steps, slot.from + slot.side.minutes, :take_out(slot.side))
      == times(steps, slot.from, :went_in(slot.side)) + times(steps, slot.from, :put_in(slot.side))
  }
}

// "Went in" is said of just the dishes that did, and "put in" of just those that haven't.
spec fn has_every_dish(steps: [Step], dinner: Dinner) -> Bool {
  (every slot: Slot {
    times(steps, slot.from, :went_in(slot.side)) == dinner.started.count(other => other == slot)
  })
    and every dish: Side {
      steps.count(step => step.action == :put_in(dish))
        == dinner.waiting.count(side => side == dish)
    }
}

// Every dish that has gone in has its time to come out, with a step for each tray.
pub spec fn takes_out_started(steps: [Step], dinner: Dinner) -> Bool {
  every slot: Slot {
    times(steps, slot.from + slot.side.minutes, :take_out(slot.side))
      >= dinner.started.count(other => other == slot)
  }
}

proof fn never_overfull(steps: [Step], shelves: Int, done: Int) {
  require is_in_order(steps), 0 <= done <= steps.size, shelves >= 0
  require every minute: Int { shelves_used_at(steps, minute) <= shelves }

  claim shelves_used(steps[..done]) <= shelves

  if done == 0 { return }
  never_overfull(steps, shelves, done - 1)
  step = steps[done - 1]
  if step.action is :went_in(_) | :put_in(_) {
    // No step so far is later than this one.
    prove shelves_used_at(steps[..done], step.at) == shelves_used(steps[..done])

    // All that comes out in this minute is out already, so the oven can only fill up from here.
    prove shelves_used_at(steps[done..], step.at) >= 0
  }
}

proof fn split_at_started(slots: [Slot], dinner: Dinner) {
  require dinner.started.size <= slots.size
  require is_permutation(slots[..dinner.started.size], dinner.started)
  require every dish: Side {
    bookings(slots, dish)
      == bookings(dinner.started, dish) + dinner.waiting.count(side => side == dish)
  }

  claim every slot: Slot {
    slots[..dinner.started.size].count(other => other == slot)
      == dinner.started.count(other => other == slot)
  }

  claim every dish: Side {
    bookings(slots[dinner.started.size..], dish) == dinner.waiting.count(side => side == dish)
  }
}

proof fn order_is_ignored(ordered: [Step], steps: [Step], dinner: Dinner) {
  require is_permutation(ordered, steps), cooks_in_full(steps), has_every_dish(steps, dinner)

  claim cooks_in_full(ordered)
  claim has_every_dish(ordered, dinner)
}

fn in_order(steps: [Step]) -> List<Step> {
  claim is_in_order(result) and is_permutation(result, steps)

  steps.sorted_by(step => (step.at, rank(step.action)))
}

// The forecast only ever says when to probe. It's the probe that takes the roast out.
fn roast_steps(dinner: Dinner, outlook: Outlook, serve: Int) -> List<Step> {
  if dinner.stage is :out(out) { return [Step { at: out.at, action: :came_out }] }
  match outlook {
    :not_started(allowance) => {
      goes_in = serve - dinner.rest - allowance
      [
        Step { at: goes_in, action: :start_roast },
        Step { at: goes_in + allowance.ceil_div(3), action: :early_probe },
        Step { at: goes_in + allowance.ceil_div(2), action: :early_probe },
      ]
    }
    :reached(reading, trust) if trust.takes_roast_out => [
      Step { at: reading.at, action: :rest_roast },
    ]
    :forecast(forecast) => [
      Step { at: max(forecast.window.opens, dinner.now()), action: :probe_roast },
    ]
    :reached(..) | :withheld(_) => []
  }
}

// When the roast is probed and taken out depends on the readings and on `out`, and not on serving.
// Only a plan's steps do, and they leave the roast just its allowance and its rest.
spec fn is_roast_step(step: Step, dinner: Dinner, outlook: Outlook, serve: Int) -> Bool {
  if dinner.stage is :out(out) { return step.action == :came_out and step.at == out.at }
  match outlook {
    :not_started(allowance) => {
      cooked = step.at - (serve - dinner.rest - allowance)
      (step.action == :start_roast and cooked == 0)
        or (step.action == :early_probe
          and (0 <= 3 * cooked - allowance < 3 or 0 <= 2 * cooked - allowance < 2))
    }
    :reached(reading, trust) =>
      step.action == :rest_roast and trust.takes_roast_out and step.at == reading.at
    :forecast(forecast) =>
      step.action == :probe_roast and step.at == max(forecast.window.opens, dinner.now())
    :withheld(_) => false
  }
}

fn take_out_step(slot: Slot) -> Step { Step { at: slot.until(), action: :take_out(slot.side) } }

spec fn is_step_of(step: Step, slots: [Slot], started: Int) -> Bool {
  any at, slot in slots {
    match step.action {
      :went_in(_) => step.at == slot.from
      :put_in(_) => step.at == slot.from and at >= started
      :take_out(_) => step.at == slot.from + slot.side.minutes
      :start_roast | :early_probe | :probe_roast | :rest_roast | :came_out | :serve => false
    }
  }
}

// The first `started` of these slots have gone in.
fn dish_steps(slots: [Slot], started: Size) -> List<Step> {
  proved require started <= slots.size

  claim every minute: Int { shelves_used_at(result, minute) == dishes_in(slots, minute) }
  claim cooks_in_full(result)
  claim every slot: Slot {
    times(result, slot.from, :went_in(slot.side)) == slots[..started].count(other => other == slot)
  }

  claim every dish: Side {
    result.count(step => step.action == :put_in(dish)) == bookings(slots[started..], dish)
  }

  claim every step in result { is_step_of(step, slots, started) }

  var steps = List<Step>()
  for index, slot in slots {
    invariant every minute: Int {
      shelves_used_at(steps, minute) == dishes_in(slots[..index], minute)
    }

    invariant cooks_in_full(steps)
    invariant every gone: Slot {
      times(steps, gone.from, :went_in(gone.side))
        == slots[..min(index, started)].count(other => other == gone)
    }

    invariant every dish: Side {
      steps.count(step => step.action == :put_in(dish))
        == bookings(slots[started..max(index, started)], dish)
    }

    action: Action = if index < started { :went_in(slot.side) } else { :put_in(slot.side) }
    steps.push(Step { at: slot.from, action })
    steps.push(take_out_step(slot))
  }

  steps
}

pub fn of_timetable(dinner: Dinner, outlook: Outlook, timetable: Timetable) -> List<Step> {
  proved require is_sound(timetable, dinner, outlook)

  claim is_in_order(result)
  claim cooks_in_full(result)
  claim has_every_dish(result, dinner)

  // A host who follows the steps from the top always has a shelf for the next dish.
  claim every done in 0..=result.size { shelves_used(result[..done]) <= dinner.shelves }

  claim every step in result {
    match step.action {
      :put_in(_) | :start_roast | :early_probe | :probe_roast =>
        dinner.now() <= step.at <= timetable.serve
      :went_in(_) | :take_out(_) => step.at <= timetable.serve
      :rest_roast =>
        outlook is :reached(reading, trust) and trust.takes_roast_out and step.at == reading.at
      :came_out => dinner.stage is :out(out) and step.at == out.at
      :serve => step.at == timetable.serve
    }
  }

  claim every step in result {
    step.action is :take_out(_) | :went_in(_) | :put_in(_) | :serve
      or is_roast_step(step, dinner, outlook, timetable.serve)
  }

  claim result.last() == Step { at: timetable.serve, action: :serve }

  var steps = dish_steps(timetable.slots, dinner.started.size)
  spec dishes = steps
  proof split_at_started(timetable.slots, dinner)
  prove has_every_dish(dishes, dinner)
  prove every minute: Int { shelves_used_at(dishes, minute) <= dinner.shelves }
  steps.append(roast_steps(dinner, outlook, timetable.serve))
  steps.push(Step { at: timetable.serve, action: :serve })
  prove cooks_in_full(steps)
  prove has_every_dish(steps, dinner)
  ordered = in_order(steps)
  proof order_is_ignored(ordered, steps, dinner)
  prove every minute: Int { shelves_used_at(steps, minute) <= dinner.shelves }
  prove every minute: Int { shelves_used_at(ordered, minute) <= dinner.shelves }
  prove every done in 0..=ordered.size { shelves_used(ordered[..done]) <= dinner.shelves } by {
    never_overfull(ordered, dinner.shelves, done)
  }

  prove every step in steps { step.at <= timetable.serve }
  prove ordered.has(Step { at: timetable.serve, action: :serve })
  ordered
}

// Whatever is unknown about the roast, these dishes mustn't burn. One whose time has passed may
// still be in.
pub fn without_timetable(dinner: Dinner) -> List<Step> {
  claim is_in_order(result) and every step in result { step.action is :take_out(_) }
  claim takes_out_started(result, dinner) and result.size == dinner.started.size

  in_order(dinner.started.map(slot => take_out_step(slot)))
}
