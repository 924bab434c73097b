// Puts the advice into words.

import ./advice { Advice, end_of_rest, is_sound, rested_at }
import ./batches { has_shelf_for_each_fresh }
import ./dinner { Dinner, Reading, Roast, Side, Slot, speaks_for }
import ./dinner_file { Mistake }
import ./fit { Allowance }
import ./measures { Scale, Temperature, clock_text, exact_fahrenheit }
import ./outlook { Doubt, Forecast, Outlook, Trust }
import ./steps { Action, Step, takes_out_started }
import ./timetable { Timetable, serves_fresh }

// In minutes. Readings that are this far apart say enough about the curve.
const longest_wait = 20

// In minutes. A roast that waits this long beyond its rest has to be kept warm.
const cooling_wait = 30

// A roast is likely to stall from this target up, or from a lower one in a slow oven.
const stalling_target = Temperature.of_celsius(80)
const stalling_target_in_slow_oven = Temperature.of_celsius(65)
const hottest_slow_oven = Temperature.of_celsius(125)

spec fn says(lines: [Text], opening: Str) -> Bool {
  any line in lines { line.starts_with(opening) }
}

// These lines give the verdict on the roast, and no other verdict.
spec fn tells(lines: [Text], outlook: Outlook) -> Bool {
  says(lines, "Not started") == (outlook is :not_started(_))
    and says(lines, "Target reached") == (outlook is :reached(..))
    and says(lines, "Likely to reach") == (outlook is :forecast(_))
    and says(lines, "No forecast") == (outlook is :withheld(_))
    and says(lines, "The model can't confirm that") == (outlook is :reached(_, :unconfirmed))
    and says(lines, "The readings fit the model poorly") == (outlook is :reached(_, :unexplained))
    and says(lines, "There are too few earlier readings") == (outlook is :reached(_, :unsupported))
    and says(lines, "Please take another reading")
      == (outlook is :withheld(_) | :reached(_, :unexplained | :unsupported))
}

// The target is 176 F or more, or is 149 F or more in an oven of 257 F or less.
spec fn is_stall_prone(roast: Roast) -> Bool {
  target = exact_fahrenheit(roast.target)
  target >= 176_000 or (target >= 149_000 and exact_fahrenheit(roast.oven) <= 257_000)
}

// Evaporation can hold such a roast short of its target for far longer than the model allows.
fn is_likely_to_stall(roast: Roast) -> Bool {
  is_slow_oven = hottest_slow_oven.is_at_least(roast.oven)
  roast.target.is_at_least(
    if is_slow_oven { stalling_target_in_slow_oven } else { stalling_target }
  )
}

spec fn warns_of_stall(lines: [Text]) -> Bool {
  says(lines, "A roast cooked this way often stalls")
}

spec fn has_cooled(roast: Roast) -> Bool {
  any latest in roast.readings {
    speaks_for(latest, roast.readings)
      and exact_fahrenheit(latest.temperature) < exact_fahrenheit(roast.target)
  }
}

spec fn warns_of_cooling(lines: [Text]) -> Bool { says(lines, "The probe has since read") }

fn difference_text(celsius: F64, scale: Scale) -> Text {
  "{(celsius.abs() * scale.degrees_per_celsius).to_fixed(1)} {scale.symbol}"
}

fn reading_text(reading: Reading) -> Text { "{reading.temperature} at {clock_text(reading.at)}" }

fn not_started_lines(roast: Roast, allowance: Allowance) -> List<Text> {
  claim tells(result, :not_started(allowance))
  claim warns_of_stall(result) == is_stall_prone(roast)

  var lines: List<Text> = [
    "Not started: allow {allowance} min to reach {roast.target}. That's a guess, until you probe it.",
  ]
  if is_likely_to_stall(roast) {
    lines.push("A roast cooked this way often stalls, and may take far longer.")
  }

  lines
}

// A reading from after the roast came out doesn't change the verdict, but a cold one is pointed
// out.
fn cooled_lines(roast: Roast) -> List<Text> {
  latest = roast.latest() else return []
  if latest.temperature.is_at_least(roast.target) { return [] }
  ["The probe has since read {reading_text(latest)}, which is below the target."]
}

fn reached_lines(roast: Roast, reading: Reading, trust: Trust) -> List<Text> {
  claim tells(result, :reached(reading, trust)) and not warns_of_stall(result)
  claim if trust.takes_roast_out { warns_of_cooling(result) == has_cooled(roast) }

  reached =
    "Target reached: the probe read {reading_text(reading)}, for a target of {roast.target}."
  doubt = match trust {
    :confirmed => return [reached] + cooled_lines(roast)
    :unconfirmed => {
      warning = "The model can't confirm that, so check the thermometer's scale and that the probe is in the center."
      return [reached, warning] + cooled_lines(roast)
    }
    :unexplained => "The readings fit the model poorly, though"
    :unsupported => "There are too few earlier readings to back that up"
  }

  [
    reached,
    "{doubt}, and the probe may have missed the center.",
    "Please take another reading in the thickest part, at least a minute later, before you take the roast out.",
  ]
}

fn forecast_lines(roast: Roast, forecast: Forecast) -> List<Text> {
  claim tells(result, :forecast(forecast))
  claim warns_of_stall(result) == is_stall_prone(roast)

  window = forecast.window
  miss = difference_text(forecast.typical_miss, roast.target.scale)
  diffusivity = (forecast.diffusivity * 1e6).to_fixed(2)
  var lines: List<Text> = [
    "Likely to reach {roast.target} between {clock_text(window.opens)} and {clock_text(window.closes)}, with {clock_text(window.likeliest)} the best guess.",
    "The model fits {roast.readings.size} readings to about {miss}, with heat spreading at {diffusivity} mm²/s.",
  ]
  if is_likely_to_stall(roast) {
    lines.push(
      "A roast cooked this way often stalls, and may finish well after this window. Probe it again before each side dish goes in."
    )
  }

  lines
}

fn wait_line(probe_by: Int, now: Int) -> Text {
  wait = (probe_by - now).clamp(1, longest_wait)
  "Please take another reading in about {wait.with_noun("minute", "minutes")}."
}

fn withheld_lines(roast: Roast, doubt: Doubt, now: Int) -> List<Text> {
  claim tells(result, :withheld(doubt)) and not warns_of_stall(result)

  match doubt {
    :too_few_readings(probe_by) => [
      "No forecast yet: it takes probe readings at two different times.",
      wait_line(probe_by, now),
    ]
    :barely_warming(probe_by) => [
      "No forecast yet: the heat has barely reached the center.",
      wait_line(probe_by, now),
    ]
    :poor_fit(stray, miss) => {
      distance = difference_text(miss, stray.temperature.scale)
      side = if miss > 0.0 { "above" } else { "below" }
      [
        "No forecast: the readings fit the model poorly.",
        "The furthest off is {reading_text(stray)}, which is {distance} {side} what the others suggest.",
        "Please take another reading in the center of the thickest part.",
        "Delete any reading that was a slip, and check the roast's size, the oven's {roast.oven} and the starting {reading_text(roast.start)}.",
      ]
    }
  }
}

fn outlook_lines(dinner: Dinner, advice: Advice) -> List<Text> {
  claim tells(result, advice.outlook)
  claim if advice.outlook.takes_roast_out() { warns_of_cooling(result) == has_cooled(dinner.roast) }

  claim warns_of_stall(result)
    == (advice.outlook is :not_started(_) | :forecast(_) and is_stall_prone(dinner.roast))

  roast = dinner.roast
  var lines = List<Text>()
  if advice.outlook is not :reached(..) and roast.latest() is some(latest) {
    lines.push("Not ready: the probe read {reading_text(latest)}.")
  }

  lines + match advice.outlook {
    :not_started(allowance) => not_started_lines(roast, allowance)
    :reached(reading, trust) => reached_lines(roast, reading, trust)
    :forecast(forecast) => forecast_lines(roast, forecast)
    :withheld(doubt) => withheld_lines(roast, doubt, dinner.now())
  }
}

fn lateness_line(wanted: Int, rested: Int, timetable: Timetable) -> Text {
  claim if timetable.serve == wanted { result.starts_with("Dinner is on time") }

  // A dinner that's later than her time is always called late, by just as much as it is.
  claim if timetable.serve > wanted {
    result.starts_with("Dinner is {timetable.serve - wanted} min late")
  }

  if timetable.serve == wanted { return "Dinner is on time for {clock_text(wanted)}." }
  late = "Dinner is {timetable.serve - wanted} min late for {clock_text(wanted)}"
  if rested == timetable.serve {
    "{late}, to wait for the roast."
  } else if timetable.slots.any(slot => slot.until() == timetable.serve) {
    "{late}, to wait for the side dishes."
  } else {
    "{late}."
  }
}

// How the timetable compares with the host's time, if she has named one. A plan always meets it.
fn serving_lines(dinner: Dinner, advice: Advice) -> List<Text> {
  claim result.is_empty()
    == (dinner.stage == :planned or dinner.serve is none or advice.timetable is none)

  claim if not result.is_empty()
      and dinner.serve is some(wanted)
      and advice.timetable is some(timetable)
      and rested_at(dinner, advice.outlook) is some(rested) {
    result[0] == lateness_line(wanted.at, rested, timetable)
      and if timetable.serve - rested >= 30 {
        result.size == 2 and result[1].starts_with("Keep the roast warm")
      } else {
        result.size == 1
      }
  }

  if dinner.stage == :planned { return [] }
  wanted = dinner.serve else return []
  timetable = advice.timetable else return []
  rested = end_of_rest(dinner, advice.outlook) else panic("a timetable follows the roast's rest")
  var lines: List<Text> = [lateness_line(wanted.at, rested, timetable)]
  wait = timetable.serve - rested
  if wait >= cooling_wait {
    lines.push("Keep the roast warm: it's due to wait {wait} min beyond its rest.")
  }

  lines
}

fn fresh_lines(dinner: Dinner, advice: Advice) -> List<Text> {
  claim if advice.timetable is none or has_shelf_for_each_fresh(dinner.waiting, dinner.shelves) {
    result.is_empty()
  } else {
    result is [line] and line.starts_with("There are more fresh dishes than shelves")
  }

  fresh = dinner.waiting.count(side => side.is_fresh)
  if advice.timetable is none or fresh <= dinner.shelves { return [] }
  ["There are more fresh dishes than shelves, so some have to come out early."]
}

fn verdict_lines(dinner: Dinner, advice: Advice) -> List<Text> {
  proved require if advice.timetable is some(timetable) {
    is_sound(timetable, dinner, advice.outlook)
  }

  // The host is always told if a waiting fresh dish is timed to come out before serving.
  claim if advice.timetable is some(timetable)
      and not serves_fresh(timetable, dinner.started.size) {
    result.last() is some(line) and line.ends_with("some have to come out early.")
  }

  outlook_lines(dinner, advice) + serving_lines(dinner, advice) + fresh_lines(dinner, advice)
}

fn dish_text(side: Side) -> Text { "{side.name} ({side.minutes} min)" }

fn action_text(action: Action, target: Temperature) -> Text {
  claim match action {
    :take_out(side) => result == "Take out " + side.name
    :start_roast => result.starts_with("Put the roast in")
    :early_probe | :probe_roast => result.starts_with("Probe the roast")
    :rest_roast => result.starts_with("Take the roast out")
    :came_out => result == "The roast came out"
    :went_in(side) => result.starts_with(side.name) and result.ends_with(" min) went in")
    :put_in(side) => result.starts_with("Put in " + side.name) and result.ends_with(" min)")
    :serve => result == "Serve"
  }

  match action {
    :take_out(side) => "Take out {side.name}"
    :start_roast => "Put the roast in, and add the time to your start line"
    :early_probe => "Probe the roast, and run this again"
    :probe_roast => "Probe the roast, and take it out to rest only once it reads {target}"
    :rest_roast => "Take the roast out to rest"
    :came_out => "The roast came out"
    :went_in(side) => "{dish_text(side)} went in"
    :put_in(side) => "Put in {dish_text(side)}"
    :serve => "Serve"
  }
}

fn step_line(step: Step, width: Size, target: Temperature) -> Text {
  claim result.starts_with("  " + clock_text(step.at))
    and result.ends_with("  " + action_text(step.action, target))

  "  {clock_text(step.at).pad_end(width)}  {action_text(step.action, target)}"
}

fn step_lines(heading: Str, steps: [Step], target: Temperature) -> List<Text> {
  claim if steps.is_empty() {
    result.is_empty()
  } else {
    result.size == steps.size + 2
      and result[0] == ""
      and result[1] == heading
      and every at, step in steps {
        any width: Size { result[at + 2] == step_line(step, width, target) }
      }
  }

  width = steps.map(step => clock_text(step.at).size).max() else return []
  var lines: List<Text> = ["", heading]
  for step in steps { lines.push(step_line(step, width, target)) }
  lines
}

fn timetable_heading(dinner: Dinner, timetable: Timetable) -> Text {
  match dinner.stage {
    :planned => "Plan for serving at {clock_text(timetable.serve)}"
    :in_oven | :out(_) => "Timetable as of {clock_text(dinner.now())}"
  }
}

pub fn text(dinner: Dinner, advice: Advice) -> Text {
  proved require if advice.timetable is some(timetable) {
    is_sound(timetable, dinner, advice.outlook)
  }

  // The report is the verdict and then a line for each step, with nothing added or left out.
  claim any outlook_lines(described, told) returned verdict {
    identical(described, dinner)
      and identical(told, advice)
      and any step_lines(_, listed, _) returned rest {
        lines = verdict + serving_lines(dinner, advice) + fresh_lines(dinner, advice) + rest
        result == lines.join("\n") + "\n"
          and if advice.timetable is some(timetable) {
            listed == steps.of_timetable(dinner, advice.outlook, timetable)
          } else {
            listed == steps.without_timetable(dinner)
          }
      }
  }

  // Whatever the verdict is, no dish is left in the oven to burn.
  claim any step_lines(_, listed, _) returned _ { takes_out_started(listed, dinner) }

  (heading, listed): (Text, List<Step>) = if advice.timetable is some(timetable) {
    (timetable_heading(dinner, timetable), steps.of_timetable(dinner, advice.outlook, timetable))
  } else {
    ("Already in the oven", steps.without_timetable(dinner))
  }

  lines = verdict_lines(dinner, advice) + step_lines(heading, listed, dinner.roast.target)
  lines.join("\n") + "\n"
}

pub fn overfull(slot: Slot) -> Mistake {
  Mistake {
    line: none,
    problem: "no shelf was free for {slot.side.name} at {clock_text(slot.from)}. Correct the time or the shelves, or shorten a dish that came out early",
  }
}

pub fn out_too_soon(line: Int) -> Mistake {
  Mistake { line, problem: "the probe hadn't shown that the roast was ready by then" }
}

pub fn serve_too_soon(line: Int) -> Mistake {
  Mistake { line, problem: "that needs a start before 00:00, so name a later day, as in 13:00+1" }
}
