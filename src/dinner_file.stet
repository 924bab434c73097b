// Reads the file in which the host describes her dinner. Its lines can come in any order.

import printf
import ./dinner { CookingTime, Dinner, NamedTime, Reading, Roast, Shelves, Side, Slot, Stage }
import ./measures { Minutes, Temperature, exact_fahrenheit, parse_clock, parse_size }

const default_rest = 15
const clock_hint = "use the 24-hour clock, and write the next day as 00:30+1"

// A temperature beyond these is taken for a slip, such as one that's in the wrong scale.
const hottest_oven = Temperature.of_celsius(300)
const freezing_point = Temperature.of_celsius(0)
const lowest_target = Temperature.of_celsius(40)
const boiling_point = Temperature.of_celsius(100)

// Every refusal of a dinner is one of these. It has no line if no one line is to blame.
pub data Mistake { line: Int?, problem: Text }

Mistake is Shown {
  fn text(self) -> Text {
    if @line is some(number) { "line {number}: {@problem}" } else { @problem }
  }
}

table Keyword | example: Str            | limits: Str {
  diameter    | "12 cm"                 | "1 to 200 cm, or the same in inches, as 4.5 in"
  length      | "25 cm"                 | "1 to 200 cm, or the same in inches, as 10 in"
  oven        | "160 C"                 | "-100 to 1000 C or F"
  target      | "57 C"                  | "-100 to 1000 C or F"
  start       | "13:00 5 C"             | "a 24-hour time, and -100 to 1000 C or F"
  probe       | "13:45 14.5 C"          | "a 24-hour time, and -100 to 1000 C or F"
  rest        | "20 min"                | "0 to 9999 minutes"
  shelves     | "2"                     | "0 to 99"
  side        | "50 min Roast potatoes" | "1 to 9999 minutes, and a name"
  fresh       | "Roast potatoes"        | "a side dish's name"
  put         | "14:30 Roast potatoes"  | "a 24-hour time, and a side dish's name"
  serve       | "15:30"                 | "a 24-hour time"
  out         | "14:50"                 | "a 24-hour time"
}

// `words` are those after the keyword.
type Line { number: Int, keyword: Keyword, words: List<Text> }

fn Line.mistake(self, problem: Str) -> Mistake { Mistake { line: @number, problem } }

fn Line.malformed(self) -> Mistake {
  @mistake("expected a line like \"{@keyword.name} {@keyword.example}\" ({@keyword.limits})")
}

fn Line.size(self) -> measures.Meters {
  [number, unit] = @words else fail @malformed()
  parse_size(number, unit) else fail @malformed()
}

fn Line.temperature(self) -> Temperature {
  [number, unit] = @words else fail @malformed()
  Temperature.parse(number, unit) else fail @malformed()
}

fn Line.reading(self) -> Reading {
  [time, number, unit] = @words else fail @malformed()
  at = parse_clock(time) else fail @malformed()
  temperature = Temperature.parse(number, unit) else fail @malformed()
  Reading { at, temperature }
}

fn Line.whole_number(self, word: Str) -> Int { word.to_int() else fail @malformed() }

fn Line.rest(self) -> Minutes {
  [number, "min"] = @words else fail @malformed()
  Minutes.of(@whole_number(number)) else fail @malformed()
}

fn Line.shelves(self) -> Shelves {
  [number] = @words else fail @malformed()
  Shelves.of(@whole_number(number)) else fail @malformed()
}

fn Line.side(self) -> Side {
  [number, "min", _, ..] = @words else fail @malformed()
  minutes = CookingTime.of(@whole_number(number)) else fail @malformed()
  Side { name: @words[2..].join(" "), minutes }
}

fn split_lines(text: Str) -> List<Line> {
  var lines = List<Line>()
  for index, line in text.trim_prefix("\u{feff}").lines() {
    (content, _) = line.cut('#')
    words = content.words().map(word => printf.replace_control_chars(word))
    first = words.first() else continue
    keyword = Keyword.from_name(first.lower_ascii()) else {
      known = Keyword.all.map(keyword => keyword.name).join(", ")
      fail Mistake { line: index + 1, problem: "\"{first}\" isn't one of {known}" }
    }

    lines.push(Line { number: index + 1, keyword, words: words[1..] })
  }

  lines
}

fn optional_line(lines: [Line], keyword: Keyword) -> Line? {
  found = lines.filter(line => line.keyword == keyword)
  if found is [first, second, ..] {
    fail second.mistake("\"{keyword.name}\" was already given on line {first.number}")
  }

  found.first()
}

fn required_line(lines: [Line], keyword: Keyword) -> Line {
  optional_line(lines, keyword) else fail Mistake {
    line: none,
    problem: "add a line like \"{keyword.name} {keyword.example}\"",
  }
}

// A `start` with just a temperature asks for a plan.
fn asks_for_plan(lines: [Line]) -> Bool {
  lines.any(line => line.keyword == :start and line.words.size == 2)
}

fn read_planned_start(line: Line, lines: [Line]) -> Reading {
  temperature = line.temperature()
  has_begun = lines.any(other => other.keyword is :probe | :put | :out)
  if has_begun or not lines.any(other => other.keyword == :serve) {
    fail line.mistake(
      "add the time that the roast went in, or plan with a serve line and no probe, put or out"
    )
  }

  Reading { at: 0, temperature }
}

fn read_named_time(lines: [Line], keyword: Keyword, went_in: Int?) -> NamedTime? {
  line = try optional_line(lines, keyword)
  [time] = line.words else fail line.malformed()
  at = parse_clock(time) else fail line.malformed()
  if went_in is some(start) and at <= start {
    fail line.mistake("this has to come after the start")
  }

  NamedTime { at, line: line.number }
}

fn read_probes(lines: [Line], start: Reading) -> List<Reading> {
  var readings = List<Reading>()
  for line in lines.filter(line => line.keyword == :probe) {
    reading = line.reading()
    if reading.at <= start.at {
      fail line.mistake("a reading has to come after the start ({clock_hint})")
    }

    readings.push(reading)
  }

  readings
}

// Each limit is a whole number of degrees in both scales.
fn limit_text(limit: Temperature) -> Text {
  "{limit} ({(limit.celsius() * 1.8 + 32.0).to_fixed(0)} F)"
}

fn read_roast(lines: [Line], is_plan: Bool) -> Roast {
  claim if succeeds { is_possible(result) }

  diameter = required_line(lines, :diameter).size()
  length = required_line(lines, :length).size()
  oven_line = required_line(lines, :oven)
  oven = oven_line.temperature()
  if not hottest_oven.is_at_least(oven) {
    fail oven_line.mistake("the oven can't be above {limit_text(hottest_oven)}")
  }

  start_line = required_line(lines, :start)
  start = if is_plan { read_planned_start(start_line, lines) } else { start_line.reading() }
  if not start.temperature.is_at_least(freezing_point) {
    fail start_line.mistake(
      "the roast has to be thawed, so it can't start below {limit_text(freezing_point)}"
    )
  }

  target_line = required_line(lines, :target)
  target = target_line.temperature()
  if not target.is_at_least(lowest_target) {
    fail target_line.mistake("the target has to be at least {limit_text(lowest_target)}")
  }

  if target.is_at_least(boiling_point) {
    fail target_line.mistake("the target has to be below {limit_text(boiling_point)}")
  }

  if target.is_at_least(oven) {
    fail target_line.mistake("the target has to be below the oven's {oven}")
  }

  if start.temperature.is_at_least(target) {
    fail target_line.mistake("the target has to be above the starting {start.temperature}")
  }

  Roast { diameter, length, oven, target, start, readings: read_probes(lines, start) }
}

// A `put` and a "Take out" go by the name alone, so dishes that share one have to cook alike.
fn read_sides(lines: [Line]) -> List<Side> {
  var sides = List<Side>(), minutes_by_name = Map<Text, Int>()
  for line in lines.filter(line => line.keyword == :side) {
    side = line.side()
    minutes = minutes_by_name.get_or_insert(side.name.lower_ascii(), side.minutes)
    if minutes != side.minutes {
      fail line.mistake(
        "another \"{side.name}\" takes {minutes} min, so give this one its own name"
      )
    }

    sides.push(side)
  }

  sides
}

// A `fresh` line covers every tray of its name.
fn mark_fresh(lines: [Line], edit sides: List<Side>) {
  names = Set.of(sides.map(side => side.name.lower_ascii()))
  var fresh_names = Set<Text>()
  for line in lines.filter(line => line.keyword == :fresh) {
    if line.words.is_empty() { fail line.malformed() }
    name = line.words.join(" ")
    if not names.has(name.lower_ascii()) { fail line.mistake("no side dish is named \"{name}\"") }
    fresh_names.add(name.lower_ascii())
  }

  for edit side in sides { side.is_fresh = fresh_names.has(side.name.lower_ascii()) }
}

// Takes each dish that has gone in out of `waiting`. Two trays of one dish have a line each.
fn read_started(lines: [Line], edit waiting: List<Side>, start: Reading) -> List<Slot> {
  var started = List<Slot>()
  for line in lines.filter(line => line.keyword == :put) {
    [time, _, ..] = line.words else fail line.malformed()
    from = parse_clock(time) else fail line.malformed()
    name = line.words[1..].join(" ")
    at = waiting.find_where(side => side.name.equals_no_case_ascii(name))
      else fail line.mistake("no side dish named \"{name}\" is waiting to go in")

    // A slow dish may go in ahead of the roast, but one that's out by then has the wrong time.
    slot = Slot { side: waiting.remove(at), from }
    if slot.until() <= start.at {
      fail line.mistake(
        "\"{name}\" would be out before the roast went in ({clock_hint}). Leave out a dish that was cooked ahead"
      )
    }

    started.push(slot)
  }

  started
}

// The meat is thawed, and is cooked to at least 104 F but stays below boiling. The oven is above
// the target, and at most 572 F.
spec fn is_possible(roast: Roast) -> Bool {
  target = exact_fahrenheit(roast.target)
  32_000 <= exact_fahrenheit(roast.start.temperature) < target
    and 104_000 <= target < 212_000
    and target < exact_fahrenheit(roast.oven) <= 572_000
}

pub fn parse(text: Str) -> Dinner {
  claim if succeeds { is_possible(result.roast) }

  lines = split_lines(text)
  is_plan = asks_for_plan(lines)
  roast = read_roast(lines, is_plan)
  rest = if optional_line(lines, :rest) is some(line) { line.rest() } else { default_rest }
  var waiting = read_sides(lines)
  mark_fresh(lines, edit waiting)
  shelves_line = required_line(lines, :shelves)
  shelves = shelves_line.shelves()
  if shelves == 0 and not waiting.is_empty() {
    fail shelves_line.mistake("side dishes need at least one free shelf")
  }

  started = read_started(lines, edit waiting, roast.start)
  went_in: Int? = if is_plan { none } else { roast.start.at }
  serve = read_named_time(lines, :serve, went_in)
  stage: Stage = match read_named_time(lines, :out, went_in) {
    some(out) => :out(out)
    none => if is_plan { :planned } else { :in_oven }
  }

  Dinner { roast, rest, shelves, started, waiting, serve, stage }
}
