fn sides(minutes: [dinner.CookingTime]) -> List<Side> {
  List.filled_by(minutes.size, at => Side { name: "dish {at}", minutes: minutes[at] })
}

// Each dish's cooking time and start, in the order that they go in, and then the serving time.
fn summary(timetable: Timetable) -> Text {
  slots = timetable.slots.sorted_by(slot => (slot.from, -slot.side.minutes))
  slots.map(slot => "{slot.side.minutes} at {slot.from}, ").join("") + "serve at {timetable.serve}"
}

test "with a shelf each, every dish comes out at serving" {
  expect summary(plan(sides([20, 50]), 2, now: 0, ready: 100)) == "50 at 50, 20 at 80, serve at 100"
}

test "dishes that share a shelf follow each other, with the quickest last" {
  expect summary(plan(sides([20, 50, 25]), 2, now: 0, ready: 100))
    == "50 at 50, 25 at 55, 20 at 80, serve at 100"
}

test "serving waits for dishes that can't be done in time" {
  expect summary(plan(sides([20, 50]), 1, now: 90, ready: 100))
    == "50 at 90, 20 at 140, serve at 160"
}

test "with no dishes, serving follows the roast" {
  expect summary(plan([], each(0, 2), now: 90, ready: 100)) == "serve at 100"
}

type FewShelves = Int where 1 <= it <= 4
type Short = Int where 1 <= it <= 90

test "a walk through the minutes finds each dish cooked once, and the oven never overfull" (
  minutes: List<Short>,
  shelves: FewShelves,
  now: Short,
  wait: Short,
) {
  dishes = sides(minutes.map(each_one => each_one))
  timetable = plan(dishes, shelves, now, ready: now + wait)
  var cooked = Map<Text, Int>()
  for minute in now..timetable.serve {
    inside = timetable.slots.filter(slot => slot.from <= minute < slot.until())
    expect inside.size <= shelves
    for slot in inside { cooked.increment(slot.side.name) }
  }

  expect cooked == Map.of(dishes, dish => (dish.name, Int(dish.minutes)))

  // Dinner is only ever held up by an oven that's in use from now on.
  expect timetable.serve == now + wait or timetable.slots.any(slot => slot.from == now)
}
