// A host cooks through an afternoon, knowing only the file that she writes and the words that come
// back. This reads those words for itself, and shares no rule with the code.

import ./page { Page, page_for, read_time }

// Some of these names are meant to be mistaken for the report's own words.
table Dish | title: Str               | minutes: Int {
  potatoes | "Roast potatoes"         | 50
  sprouts  | "Serve"                  | 20
  peas     | "Peas (5 min) went in"   | 1
  pudding  | "Target reached pudding" | 75
  gratin   | "Gratin à l'ail"         | 20
}

type Probe = skipped | centered | in_a_cold_spot | on_the_tin
type Pause = Int where 1 <= it <= 45
type Shelves = Int where 1 <= it <= 3
type Rest = Int where 0 <= it <= 30
type Menu = List<Dish> where it.size <= 6

// `is_prompt` is whether she put in the dishes that fell due during the pause.
data Visit { pause: Pause, probe: Probe, is_prompt: Bool }
type Visits = List<Visit> where it.size <= 5

// The roast goes in at 22:30, so that the evening runs past midnight.
const start = 22 * 60 + 30

type Kitchen {
  menu: List<Dish>,
  shelves: Int,
  rest: Int,
  oven: Text = "160 C",
  target: Text = "134.6 F",
  is_planning: Bool = false,
  probes: List<(Int, Int)> = [(start + 30, 7), (start + 50, 17)],
  puts: List<(Int, Dish)> = [],
  serve: Int? = none,
  fresh: List<Dish> = [],

  // Whether she writes it down when she takes the roast out, and the time if she has.
  notes_out: Bool = false,
  out: Int? = none,
}

fn written(time: Int) -> Text { "{time / 60 % 24}:{(time % 60).zero_pad(2)}+{time / 1440}" }

// The newest lines come first, since their order isn't supposed to matter.
fn Kitchen.file(self) -> Text {
  var file = ""
  if @out is some(time) { file.add("out {written(time)}\n") }
  if @serve is some(time) { file.add("serve {written(time)}\n") }
  for (time, dish) in reverse @puts { file.add("put {written(time)} {dish.title}\n") }
  for (time, degrees) in reverse @probes { file.add("probe {written(time)} {degrees} C\n") }
  for dish in @fresh { file.add("fresh {dish.title.upper_ascii()}\n") }
  for dish in @menu { file.add("side {dish.minutes} min {dish.title}\n") }
  file.add("diameter 12 cm\nlength 25 cm\noven {@oven}\ntarget {@target}\n")
  file.add(if @is_planning { "start 5 C\n" } else { "start 22:30 5 C\n" })
  file + "shelves {@shelves}\nrest {@rest} min\n"
}

// The same kitchen before the roast goes in, when she wants a plan for serving at this time.
fn Kitchen.planning_for(self, serve: Int) -> Kitchen {
  Kitchen { ..self, is_planning: true, probes: [], serve }
}

fn Kitchen.now(self) -> Int {
  max((@probes.map(probe => probe.0) + @puts.map(put => put.0)).max() else start, @out else start)
}

fn Kitchen.ask(self) -> Page { page_for(dinner_file.parse(@file())) }

// The lines that are worded like this, with NAME and TIME standing for a dish's.
fn Page.dishes(self, wording: Str) -> List<(Int, Dish)> {
  @lines.filter_map(((time, words)) => {
    dish = try Dish.all.first_where(
      dish => words == wording.replace("TIME", "{dish.minutes}").replace("NAME", dish.title)
    )
    (time, dish)
  })
}

fn Page.to_put_in(self) -> List<(Int, Dish)> { @dishes("Put in NAME (TIME min)") }

fn Page.went_in(self) -> List<(Int, Dish)> { @dishes("NAME (TIME min) went in") }

fn Page.to_take_out(self) -> List<(Int, Dish)> { @dishes("Take out NAME") }

fn tally(dishes: [(Int, Dish)]) -> List<(Int, Int)> {
  dishes.map(((time, dish)) => (time, Int(dish))).sorted()
}

fn when_done(dishes: [(Int, Dish)]) -> List<(Int, Dish)> {
  dishes.map(((time, dish)) => (time + dish.minutes, dish))
}

fn expect_true_verdict(kitchen: Kitchen, page: Page) {
  (latest, since) = kitchen.probes.last() else panic("she starts with two readings")
  (time, degrees) = kitchen.probes.last_where(probe => probe.0 <= (kitchen.out else latest))
    else panic("the roast came out on a reading")
  expect page.says("The probe has since read") == (kitchen.out is not none and since < 57)
  expect page.says("Target reached") == (degrees >= 57)
  expect page.says("Not ready") == (degrees < 57)
  expect page.verdict[0].contains("the probe read {degrees} C at {clock_text(time)}")
  expect page.says("No forecast") == (degrees < 57 and not page.says("Likely"))
  expect page.says("Please take another reading") == not page.heading.starts_with("Timetable")
  if page.verdict.find_where(line => line.starts_with("The model can't confirm")) is some(at) {
    expect at == 1 and degrees >= 57 and page.heading.starts_with("Timetable")
  }

  expect page.says("Dinner is")
    == (kitchen.serve is not none and page.heading.starts_with("Timetable"))
  expect page.says("Dinner is") or not page.says("Keep the roast warm")
  expect not (page.says("No forecast") and page.heading.starts_with("Timetable"))
}

fn expect_shelf_for_each_dish(page: Page, shelves: Int) {
  var inside = 0
  for (_, words) in page.lines {
    if words.starts_with("Take out ") {
      inside -= 1
    } else if words.contains(" min)") {
      inside += 1
    }

    expect 0 <= inside <= shelves
  }
}

const not_all_fresh = "There are more fresh dishes than shelves, so some have to come out early."

fn expect_fresh_dishes_last(kitchen: Kitchen, page: Page, serve: Int) {
  waiting = when_done(page.to_put_in())
  fresh = waiting.filter(((_, dish)) => kitchen.fresh.has(dish))
  expect fresh.count(done => done.0 == serve) == min(fresh.size, kitchen.shelves)
  expect page.says(not_all_fresh) == fresh.any(done => done.0 < serve)
  expect page.says(not_all_fresh) == (page.verdict.last() == not_all_fresh)
  for (time, dish) in waiting {
    expect kitchen.fresh.has(dish) or fresh.all(done => done.0 >= time)
  }
}

fn expect_workable_timetable(kitchen: Kitchen, page: Page) {
  (serve, last_words) = page.lines.last() else panic("a timetable has lines")
  expect last_words == "Serve" and page.lines.map(line => line.0).is_sorted()
  expect read_time(page.heading.trim_prefix("Timetable as of ")) == kitchen.now()

  going_in = page.went_in() + page.to_put_in()
  expect tally(page.went_in()) == tally(kitchen.puts)
  expect page.to_put_in().all(((time, _)) => time >= kitchen.now())
  expect going_in.map(each_one => Int(each_one.1)).sorted()
    == kitchen.menu.map(dish => Int(dish)).sorted()
  expect tally(page.to_take_out()) == tally(when_done(going_in))
  expect page.lines.size == 2 * kitchen.menu.size + 2
  expect_shelf_for_each_dish(page, kitchen.shelves)
  expect_fresh_dishes_last(kitchen, page, serve)

  // Dinner follows the roast and her own time, unless a dish is cooking or has to go in right now.
  rested = expect_roast_step(kitchen, page) + kitchen.rest
  earliest = max(max(rested, kitchen.now()), kitchen.serve else 0)
  expect serve >= earliest
  expect serve == earliest
    or going_in.any(((time, dish)) => time <= kitchen.now() < time + dish.minutes)
  if kitchen.serve is some(wanted) { expect_word_on_dinner(page, wanted, rested, serve) }
}

fn expect_word_on_dinner(page: Page, wanted: Int, rested: Int, serve: Int) {
  var verdict = page.verdict.filter(line => line != not_all_fresh)
  if serve - rested >= 30 {
    expect verdict.pop()
      == "Keep the roast warm: it's due to wait {serve - rested} min beyond its rest."
  }

  word = verdict.last() else panic("there's a verdict")
  timing = if serve > wanted { "{serve - wanted} min late" } else { "on time" }
  expect word.starts_with("Dinner is {timing} for {clock_text(wanted)}")
  expect word.ends_with("the roast.") == (wanted < serve == rested)
  expect word.ends_with("the side dishes.")
    == (serve > max(wanted, rested) and page.to_take_out().any(done => done.0 == serve))
}

// Returns the time by which the roast should be out.
fn expect_roast_step(kitchen: Kitchen, page: Page) -> Int {
  if kitchen.out is some(out) {
    expect page.lines.has((out, "The roast came out"))
    return out
  }

  (probed, _) = kitchen.probes.last() else panic("she starts with two readings")
  if page.says("Target reached") {
    expect page.lines.has((probed, "Take the roast out to rest"))
    return probed
  }

  words = page.verdict[1].replace(",", "").words().map(word => "{word}")
  (opens, closes, likeliest) = (read_time(words[6]), read_time(words[8]), read_time(words[10]))
  expect probed < opens <= likeliest <= closes
  probe = "Probe the roast, and take it out to rest only once it reads 134.6 F"
  expect page.lines.has((max(opens, kitchen.now()), probe))
  max(closes, kitchen.now())
}

// Returns the page that she saw last.
fn cook(take kitchen: Kitchen, visits: [Visit]) -> Page {
  var clock = kitchen.now(), page = kitchen.ask()
  expect_workable_timetable(kitchen, page)
  for visit in visits {
    clock += visit.pause
    if visit.is_prompt {
      kitchen.puts.extend(page.to_put_in().filter(due => due.0 <= clock))
    }

    if kitchen.notes_out and page.lines.any(line => line.1 == "Take the roast out to rest") {
      kitchen.out = clock - 1
    }

    center = min(17 + (clock - start - 50) * 2 / 3, 120)
    match visit.probe {
      :skipped => {}
      :centered => kitchen.probes.push((clock, center))
      :in_a_cold_spot => kitchen.probes.push((clock, center - 15))
      :on_the_tin => kitchen.probes.push((clock, center + 45))
    }

    page = kitchen.ask()
    expect_true_verdict(kitchen, page)
    if page.heading.starts_with("Timetable") {
      expect_workable_timetable(kitchen, page)
    } else {
      expect kitchen.out is none and not page.says(not_all_fresh)
      expect tally(page.to_take_out()) == tally(when_done(kitchen.puts))
      expect page.lines.size == kitchen.puts.size
    }
  }

  page
}

test "whatever the host does, the printed words keep the rules" (
  menu: Menu,
  shelves: Shelves,
  rest: Rest,
  visits: Visits,
) {
  set_time_limit(120s)
  _ = cook(Kitchen { menu, shelves, rest }, visits)
}

type Afterward = Int where 1 <= it <= 300

test "a host who names her time is told the truth about it, and the roast's step doesn't move" (
  menu: Menu,
  shelves: Shelves,
  rest: Rest,
  visits: Visits,
  wanted: Afterward,
) {
  set_time_limit(120s)
  _ = cook(Kitchen { menu, shelves, rest, serve: start + wanted }, visits)
}

test "once the roast is out, no reading moves its rest or takes the timetable away" (
  menu: Menu,
  shelves: Shelves,
  rest: Rest,
  visits: Visits,
  wanted: Afterward?,
) {
  set_time_limit(120s)
  serve = wanted.map(minutes => start + minutes)
  until_ready = Visit { pause: 30, probe: :centered, is_prompt: true }
  page = cook(
    Kitchen { menu, shelves, rest, serve, notes_out: true },
    [until_ready, until_ready] + visits,
  )
  expect page.lines.any(line => line.1 == "The roast came out") == not visits.is_empty()
}

type FewVisits = List<Visit> where it.size <= 2

test "a host who wants some dishes fresh gets as many at serving as her shelves allow" (
  menu: Menu,
  wishes: Menu,
  shelves: Shelves,
  visits: FewVisits,
  wanted: Afterward?,
) {
  set_time_limit(120s)
  fresh = wishes.filter(dish => menu.has(dish))
  serve = wanted.map(minutes => start + minutes)
  _ = cook(Kitchen { menu, shelves, rest: 15, serve, fresh }, visits)
}

test "a plan has as many fresh dishes at serving as the shelves allow" (
  menu: Menu,
  wishes: Menu,
  shelves: Shelves,
) {
  fresh = wishes.filter(dish => menu.has(dish))
  kitchen = Kitchen { menu, shelves, rest: 15, fresh }.planning_for(start)
  page = kitchen.ask()
  expect page.lines.last() == (start, "Serve") and page.to_put_in().size == menu.size
  expect_shelf_for_each_dish(page, shelves)
  expect_fresh_dishes_last(kitchen, page, start)
}

test "a host who does as she's told is left with nothing to put in" {
  kitchen = Kitchen {
    menu: [:sprouts, :potatoes, :peas, :potatoes, :pudding],
    shelves: 2,
    rest: 15,
  }

  page = cook(kitchen, List.filled(5, Visit { pause: 30, probe: :centered, is_prompt: true }))
  expect page.says("Target reached") and page.went_in().size == 5
}

type SmallHours = Int where 0 <= it <= 8 * 60

// The example's roast is allowed 135 minutes, and on one shelf the dishes have to follow each
// other.
test "a plan cooks everything by the host's time, and is refused only if that can't be done" (
  menu: Menu,
  shelves: Shelves,
  rest: Rest,
  serve: SmallHours,
) {
  dinner = dinner_file.parse(Kitchen { menu, shelves, rest }.planning_for(serve).file())
  cooking = menu.sum(dish => dish.minutes)
  _ = advice.advise(dinner) catch advice.ServeTooSoon(mistake) {
    expect mistake.line == 1 and serve < max(135 + rest, cooking)
    return
  }

  page = page_for(dinner)
  expect page.verdict.size == 1 and page.says("Not started: allow 135 min to reach 134.6 F.")
  expect page.heading == "Plan for serving at {clock_text(serve)}"
  expect page.lines.last() == (serve, "Serve") and page.lines.map(line => line.0).is_sorted()
  expect page.lines.size == 2 * menu.size + 4
  expect page.to_put_in().map(due => Int(due.1)).sorted() == menu.map(dish => Int(dish)).sorted()
  expect tally(page.to_take_out()) == tally(when_done(page.to_put_in()))
  expect_shelf_for_each_dish(page, shelves)

  goes_in = serve - rest - 135
  expect page.lines.filter(line => line.1.contains("the roast")).map(line => line.0)
    == [goes_in, goes_in + 45, goes_in + 68]
}

test "the limits for the warning of a stall are exact in either scale" {
  (target, oven, is_warned) = each(
    ("80 C", "160 C", true),
    ("79.99 C", "160 C", false),
    ("176 F", "160 C", true),
    ("175.99 F", "160 C", false),
    ("65 C", "125 C", true),
    ("64.99 C", "125 C", false),
    ("65 C", "125.01 C", false),
    ("149 F", "257 F", true),
    ("148.99 F", "257 F", false),
    ("149 F", "257.01 F", false),
  )

  kitchen = Kitchen { menu: [], shelves: 1, rest: 15, oven, target }
  page = kitchen.ask()
  expect page.says("Likely to reach") and page.warns_of_stall() == is_warned

  plan = kitchen.planning_for(start).ask()
  expect plan.says("Not started") and plan.warns_of_stall() == is_warned
}

// These are all the figures that go into the model, apart from the readings.
test "a wrong figure that costs the host her forecast is one that she's told to check" {
  (right, wrong, hint) = each(
    ("12 cm", "30 cm", "size"),
    ("25 cm", "2 cm", "size"),
    ("160 C", "60 C", "60 C"),
    ("22:30 5 C", "22:30 20 C", "20 C"),
    ("22:30 5 C", "10:30 5 C", "10:30"),
  )

  var kitchen = Kitchen { menu: [], shelves: 1, rest: 15 }
  kitchen.probes.push((start + 70, 31))
  page = page_for(dinner_file.parse(kitchen.file().replace(right, wrong)))
  expect page.says("No forecast")
  expect page.verdict.any(line => line.cut_text("check").1 is some(rest) and rest.contains(hint))
}
