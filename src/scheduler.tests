import random
import ./dinner { CookingTime, Slot }

type Short = Int where 1 <= it <= 90

fn numbered(number: Int, minutes: CookingTime, is_fresh: Bool = false) -> Side {
  Side { name: "dish {number}", minutes, is_fresh }
}

fn sides(minutes: [Short], is_fresh: Bool = false) -> List<Side> {
  List.filled_by(minutes.size, at => numbered(at, minutes[at], is_fresh))
}

// Each dish's cooking time and start, in the order that they go in, and then the serving time.
fn summary(timetable: Timetable) -> Text {
  slots = timetable.slots.sorted_by(slot => (slot.from, -slot.side.minutes))
  slots.map(slot => "{slot.side.minutes} at {slot.from}, ").join("") + "serve at {timetable.serve}"
}

test "with a shelf each, every dish comes out at serving" {
  expect summary(schedule(Oven(2, []), sides([20, 50]), now: 0, ready: 100))
    == "50 at 50, 20 at 80, serve at 100"
}

test "dishes that share a shelf follow each other, with the quickest last" {
  expect summary(schedule(Oven(2, []), sides([20, 50, 25]), now: 0, ready: 100))
    == "50 at 50, 25 at 55, 20 at 80, serve at 100"
}

test "serving waits for dishes that can't be done in time" {
  expect summary(schedule(Oven(1, []), sides([20, 50]), now: 90, ready: 100))
    == "50 at 90, 20 at 140, serve at 160"
}

test "with no dishes, serving follows the roast" {
  expect summary(schedule(Oven(each(0, 2), []), [], now: 90, ready: 100)) == "serve at 100"
}

fn started(minutes: CookingTime, from: Int) -> Slot {
  Slot { side: Side { name: "started", minutes }, from }
}

test "a dish that's in stays where it is, and keeps its shelf" {
  expect summary(schedule(Oven(1, [started(50, 40)]), sides([20]), now: 60, ready: 100))
    == "50 at 40, 20 at 90, serve at 110"
  expect summary(schedule(Oven(2, [started(50, 25)]), sides([20, 10]), now: 60, ready: 100))
    == "50 at 25, 20 at 80, 10 at 90, serve at 100"
}

test "a dish isn't done early to make way for one that another shelf could take" {
  oven = Oven(3, [started(60, 0), started(30, 0)])
  expect summary(schedule(oven, sides([25, 20]), now: 1, ready: 16))
    == "60 at 0, 30 at 0, 25 at 35, 20 at 40, serve at 60"
}

test "a dish can go in as another comes out, and not a minute before" {
  expect Oven(1, [started(10, 30), started(30, 0)]).slots.size == 2
  expect Oven(1, [started(10, 29), started(30, 0)]) fails oven.Overfull {
    slot: Slot { from: 29, .. },
  }
}

type FewShelves = Int where 1 <= it <= 4

fn expect_sound(timetable: Timetable, dishes: [Side], shelves: Int) {
  var cooked = Map<Text, Int>()
  for minute in 0..timetable.serve {
    inside = timetable.slots.filter(slot => slot.from <= minute < slot.until())
    expect inside.size <= shelves
    for slot in inside { cooked.increment(slot.side.name) }
  }

  expect cooked == Map.of(dishes, dish => (dish.name, Int(dish.minutes)))
}

test "a host who follows each revision cooks every dish once, in an oven that's never overfull" (
  minutes: List<Short>,
  shelves: FewShelves,
  revisions: List<(Short, Short)>,
) {
  dishes = sides(minutes)
  var now = 0, gone_in = List<Slot>()
  for (wait, pause) in revisions {
    waiting = dishes.filter(dish => not gone_in.any(slot => slot.side == dish))
    timetable = schedule(Oven(shelves, gone_in), waiting, now, ready: now + wait)
    expect_sound(timetable, dishes, shelves)
    expect gone_in.all(slot => timetable.slots.has(slot))
    expect timetable.slots.all(slot => slot.from >= now or gone_in.has(slot))

    // Dinner is only ever held up by an oven that's in use now.
    expect timetable.serve == now + wait
      or timetable.slots.any(slot => slot.from <= now < slot.until())

    now += pause
    gone_in = timetable.slots.filter(slot => slot.from < now)
  }
}

// The roast's time stays as it is, and the host asks again each time that she puts a dish in.
fn expect_no_slip(take gone_in: List<Slot>, shelves: FewShelves, dishes: [Side], ready: Int) {
  var waiting = copy dishes, now = 0, promised = Int.max_value()
  loop {
    timetable = schedule(Oven(shelves, gone_in), waiting, now, ready)
    expect timetable.serve <= promised
    promised = timetable.serve
    next = timetable.slots[gone_in.size..].min_by(slot => slot.from) else return
    now = next.from
    gone_in.push(next)
    waiting.retain(dish => dish != next.side)
  }
}

test "dinner doesn't slip when five slow dishes go in just as the timetable said" {
  expect_no_slip([], shelves: 2, sides([60, 60, 60, 50, 50]), ready: 15)
}

// Tries every way to share the dishes out among shelves that are free from these times.
fn soonest_possible(free_from: [Int], minutes: [Short]) -> Int {
  first = minutes.first() else return free_from.max() else panic("there's a shelf")
  var soonest = Int.max_value()
  for shelf in 0..free_from.size {
    var tried = copy free_from
    tried[shelf] += first
    soonest = min(soonest, soonest_possible(tried, minutes[1..]))
  }

  soonest
}

// For each shelf, how long the dish on it still needs, if it has one.
type Cooking = List<Short?> where 1 <= it.size <= 4
type FewDishes = List<Short> where it.size <= 6

fn on_the_shelves(cooking: Cooking) -> List<Slot> {
  cooking.filter_map(left => left.map(length => started(length, 0)))
}

test "no way of sharing out the dishes would serve sooner" (
  cooking: Cooking,
  minutes: FewDishes,
  ready: Short,
) {
  oven = Oven(cooking.size, on_the_shelves(cooking))
  timetable = schedule(oven, sides(minutes), now: 0, ready)
  best = max(soonest_possible(cooking.map(left => Int(left else 0)), minutes), ready)
  expect timetable.serve == best
}

test "dealing out the longest dish first isn't always the soonest way" {
  expect soonest_possible([0, 0], [30, 30, 20, 20, 20]) == 60
  expect schedule(Oven(2, []), sides([30, 30, 20, 20, 20]), now: 0, ready: 60).serve == 60
}

type Feast = List<Short> where it.size <= 10

test "dinner never slips for a host who follows the timetable" (
  cooking: Cooking,
  minutes: Feast,
  ready: Short,
) {
  dishes = sides(minutes)
  expect_no_slip(on_the_shelves(cooking), cooking.size, dishes, ready)
}

test "a dish comes out before serving only if every shelf is wanted" (
  cooking: Cooking,
  minutes: List<Short>,
  ready: Short,
) {
  oven = Oven(cooking.size, on_the_shelves(cooking))
  timetable = schedule(oven, sides(minutes), now: 0, ready: each(1, 3) * ready)
  for early in timetable.slots[oven.slots.size..].filter(slot => slot.until() < timetable.serve) {
    expect timetable.slots.count(slot => slot.from <= early.until() < slot.until()) == cooking.size
  }
}

test "dishes are worked backward from a later time that the host wants" {
  oven = Oven(2, [started(50, 45)])
  expect summary(schedule(oven, sides([20, 10]), now: 60, ready: 100))
    == "50 at 45, 20 at 70, 10 at 90, serve at 100"
  expect summary(schedule(oven, sides([20, 10]), now: 60, ready: 100, wanted: 130))
    == "50 at 45, 20 at 110, 10 at 120, serve at 130"
}

type Offset = Int where -20 <= it <= 20

test "serving is at the later of the wanted time and the one that would have been chosen" (
  cooking: Cooking,
  minutes: List<Short>,
  ready: Short,
  offset: Offset,
) {
  oven = Oven(cooking.size, on_the_shelves(cooking))
  dishes = sides(minutes)
  unasked = schedule(oven, dishes, now: 0, ready)
  timetable = schedule(oven, dishes, now: 0, ready, wanted: unasked.serve + offset)
  expect timetable.serve == unasked.serve + max(offset, 0)
  if offset <= 0 { expect timetable == unasked }
}

test "a wanted time is met even where the rule of thumb alone would miss it" {
  oven = Oven(2, [started(60, 0)])
  dishes = sides([40, 40, 30, 20, 15, 15, 10, 10, 10, 10, 10])
  expect schedule(oven, dishes, now: 0, ready: 10).serve == 135
  expect schedule(oven, dishes, now: 0, ready: 136).serve == 140

  timetable = schedule(oven, dishes, now: 0, ready: 10, wanted: 136)
  expect timetable.serve == 136
  expect_sound(timetable, dishes + [oven.slots[0].side], shelves: 2)
}

// The checksum was recorded before a dish could be fresh. It covers each slot, and their order.
test "with no fresh dish, a thousand timetables are just as they always were" {
  set_time_limit(120s)
  var rng = random.new(2027), checksum = 0
  for _ in 0..1000 {
    shelves = 1 + rng.below(4)
    gone_in = List.filled_by(rng.below(shelves + 1), _ => started(5 + 5 * rng.below(18), 0))
    dishes = sides(List.filled_by(rng.below(15), _ => 5 + 5 * rng.below(12)))
    ready = rng.below(200)
    timetable = schedule(Oven(shelves, gone_in), dishes, now: 0, ready, wanted: rng.below(300))
    listed = timetable.slots.map(slot => "{slot.side.name} {slot.from} ").join("")
    for byte in "{listed}{timetable.serve}".bytes {
      checksum = (checksum * 257 + byte) % 1_000_000_007
    }
  }

  expect checksum == 374_786_554
}

test "serving waits until each fresh dish has a shelf" {
  dishes = sides([20, 10], is_fresh: true)
  expect summary(schedule(Oven(2, [started(90, 0)]), dishes, now: 0, ready: 30))
    == "90 at 0, 20 at 80, 10 at 90, serve at 100"
}

test "an ordinary dish moves to the shelf where it waits least for a fresh one" {
  dishes = sides([30, 20]) + sides([50, 10], is_fresh: true)
  expect summary(schedule(Oven(2, []), dishes, now: 0, ready: 200))
    == "30 at 140, 50 at 150, 20 at 170, 10 at 190, serve at 200"
}

// Each dish's cooking time, and whether it's fresh.
type Wishes = List<(Short, Bool)>
type FewWishes = Wishes where it.size <= 6
type TenWishes = Wishes where it.size <= 10

// Only the first `most` of the dishes that are wanted fresh are so.
fn menu(wishes: [(Short, Bool)], most: Int) -> List<Side> {
  List.filled_by(wishes.size, at => {
    (minutes, is_wanted_fresh) = wishes[at]
    numbered(at, minutes, is_wanted_fresh and wishes[..at].count(wish => wish.1) < most)
  })
}

// Tries every way to give each fresh dish a shelf of its own, and to share out the others.
fn soonest_with_fresh(free_from: [Int], taken: [Int], last: [Short], others: [Short]) -> Int {
  first = last.first() else return soonest_possible(free_from, others)
  var soonest = Int.max_value()
  for shelf in 0..free_from.size {
    if taken.has(shelf) { continue }
    var tried = copy free_from
    tried[shelf] += first
    soonest = min(soonest, soonest_with_fresh(tried, taken + [shelf], last[1..], others))
  }

  soonest
}

fn minutes_of(dishes: [Side], is_fresh: Bool) -> List<Short> {
  dishes.filter(dish => dish.is_fresh == is_fresh).map(dish => Short(dish.minutes))
}

test "no way of ending a shelf with each fresh dish would serve sooner" (
  cooking: Cooking,
  wishes: FewWishes,
  ready: Short,
) {
  dishes = menu(wishes, most: cooking.size)
  free_from = cooking.map(left => Int(left else 0))
  best = soonest_with_fresh(free_from, [], minutes_of(dishes, true), minutes_of(dishes, false))
  timetable = schedule(Oven(cooking.size, on_the_shelves(cooking)), dishes, now: 0, ready)
  expect timetable.serve == max(best, ready)
}

test "fresh dishes come out just at serving, however many others there are" (
  cooking: Cooking,
  wishes: Wishes,
  ready: Short,
  offset: Offset,
) {
  oven = Oven(cooking.size, on_the_shelves(cooking))
  dishes = menu(wishes, most: cooking.size)
  unasked = schedule(oven, dishes, now: 0, ready)
  timetable = schedule(oven, dishes, now: 0, ready, wanted: unasked.serve + offset)
  expect timetable.serve == unasked.serve + max(offset, 0)
  for slot in timetable.slots.filter(slot => slot.side.is_fresh) {
    expect slot.until() == timetable.serve
  }
}

test "dinner never slips for a host who follows a timetable with fresh dishes" (
  cooking: Cooking,
  wishes: TenWishes,
  ready: Short,
) {
  expect_no_slip(
    on_the_shelves(cooking),
    cooking.size,
    menu(wishes, most: each(cooking.size, 10)),
    ready,
  )
}

test "with too few shelves, the slowest fresh dishes come out early, after every ordinary one" {
  dishes = sides([20, 50], is_fresh: true) + sides([10])
  expect summary(schedule(Oven(1, []), dishes, now: 0, ready: 100))
    == "10 at 20, 50 at 30, 20 at 80, serve at 100"

  // Serving could be at 110, if a fresh dish made way while the ordinary one was still cooking.
  with_slow_dish = sides([30, 30, 10], is_fresh: true) + [numbered(3, 100)]
  expect summary(schedule(Oven(2, []), with_slow_dish, now: 0, ready: 0))
    == "100 at 0, 30 at 90, 30 at 100, 10 at 120, serve at 130"
}

// The two quick dishes could share a shelf, but would each want one once the slow dish was in.
test "dinner doesn't slip when a fresh dish goes in and leaves a shelf for each of the others" {
  expect_no_slip([], shelves: 2, sides([60, 20, 20], is_fresh: true), ready: 0)
}

test "a dish only comes out early for a full oven, and a fresh one for an oven of fresh ones" (
  cooking: Cooking,
  wishes: Wishes,
  ready: Short,
  wanted: Short?,
) {
  oven = Oven(cooking.size, on_the_shelves(cooking))
  dishes = menu(wishes, most: wishes.size)
  timetable = schedule(oven, dishes, now: 0, ready, wanted: wanted.map(time => 5 * time))
  waiting = timetable.slots[oven.slots.size..]
  expect waiting.map(slot => slot.side).sorted_by(side => side.name)
    == dishes.sorted_by(side => side.name)

  for early in waiting.filter(slot => slot.until() < timetable.serve) {
    inside = timetable.slots.filter(slot => slot.from <= early.until() < slot.until())
    expect inside.size == cooking.size
    if early.side.is_fresh {
      expect inside.all(slot => slot.side.is_fresh)
      expect waiting.all(slot => slot.side.is_fresh or slot.until() <= early.until())
    }
  }
}
