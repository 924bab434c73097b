// Puts the advice into words.

import ./advice { Advice }
import ./dinner { Dinner, Reading, Roast, Slot }
import ./measures { Scale, clock_text }
import ./outlook { Doubt, Forecast }
import ./timetable { Timetable }

// Steps in the same minute are listed in this order, so a shelf is emptied before it's filled.
type Action = take_out | roast | put_in | serve
type Step { at: Int, action: Action, text: Text }

fn difference_text(celsius: F64, scale: Scale) -> Text {
  "{(celsius.abs() * scale.degrees_per_celsius).to_fixed(1)} {scale.symbol}"
}

fn reading_text(reading: Reading) -> Text { "{reading.temperature} at {clock_text(reading.at)}" }

fn reached_lines(roast: Roast, reading: Reading, is_believed: Bool) -> List<Text> {
  var lines: List<Text> = [
    "Target reached: the probe read {reading_text(reading)}, for a target of {roast.target}.",
  ]
  if not is_believed {
    lines.push(
      "The readings fit the model poorly, though, and the probe may have missed the center."
    )
    lines.push("Please take another reading in the thickest part before you take the roast out.")
  }

  lines
}

fn forecast_lines(roast: Roast, forecast: Forecast) -> List<Text> {
  window = forecast.window
  miss = difference_text(forecast.typical_miss, roast.target.scale)
  diffusivity = (forecast.diffusivity * 1e6).to_fixed(2)
  [
    "Likely to reach {roast.target} between {clock_text(window.opens)} and {clock_text(window.closes)}, with {clock_text(window.likeliest)} the best guess.",
    "The model fits {roast.readings.size} readings to about {miss}, with heat spreading at {diffusivity} mm²/s.",
  ]
}

fn withheld_lines(roast: Roast, doubt: Doubt) -> List<Text> {
  match doubt {
    :too_few_readings => [
      "No forecast yet: it takes probe readings at two different times.",
      "Please take another reading in about 20 minutes.",
    ]
    :barely_warming => [
      "No forecast yet: the heat has barely reached the center.",
      "Please take another reading in about 20 minutes.",
    ]
    :poor_fit(furthest, miss) => {
      distance = difference_text(miss, furthest.temperature.scale)
      side = if miss > 0.0 { "above" } else { "below" }
      [
        "No forecast: the readings fit the model poorly.",
        "The furthest off is {reading_text(furthest)}, which is {distance} {side} the model.",
        "Please take another reading in the center of the thickest part.",
        "Delete any reading that was a slip, and check the roast's size and the oven's {roast.oven}.",
      ]
    }
  }
}

fn outlook_lines(roast: Roast, advice: Advice) -> List<Text> {
  var lines = List<Text>()
  if advice.outlook is not :reached(..) and roast.latest() is some(latest) {
    lines.push("Not ready: the probe read {reading_text(latest)}.")
  }

  lines + match advice.outlook {
    :reached(reading, is_believed) => reached_lines(roast, reading, is_believed)
    :forecast(forecast) => forecast_lines(roast, forecast)
    :withheld(doubt) => withheld_lines(roast, doubt)
  }
}

// The forecast only ever says when to probe. It's the probe that takes the roast out.
fn roast_step(dinner: Dinner, advice: Advice) -> Step? {
  (at, text): (Int, Text) = match advice.outlook {
    :reached(reading, true) => (reading.at, "Take the roast out to rest")
    :forecast(forecast) => (
      max(forecast.window.opens, dinner.now()),
      "Probe the roast, and take it out to rest only once it reads {dinner.roast.target}",
    )
    :reached(_, false) | :withheld(_) => return none
  }

  Step { at, action: :roast, text }
}

fn take_out_step(slot: Slot) -> Step {
  Step { at: slot.until(), action: :take_out, text: "Take out {slot.side.name}" }
}

fn timetable_steps(dinner: Dinner, advice: Advice, timetable: Timetable) -> List<Step> {
  var steps: List<Step> = [Step { at: timetable.serve, action: :serve, text: "Serve" }]
  if roast_step(dinner, advice) is some(step) { steps.push(step) }
  for index, slot in timetable.slots {
    dish = "{slot.side.name} ({slot.side.minutes} min)"
    text = if index < dinner.started.size { "{dish} went in" } else { "Put in {dish}" }
    steps.push(Step { at: slot.from, action: :put_in, text })
    steps.push(take_out_step(slot))
  }

  steps
}

fn step_lines(heading: Str, steps: [Step]) -> List<Text> {
  width = steps.map(step => clock_text(step.at).size).max() else return []
  var lines: List<Text> = ["", heading]
  for step in steps.sorted_by(step => (step.at, Int(step.action))) {
    lines.push("  {clock_text(step.at).pad_end(width)}  {step.text}")
  }

  lines
}

pub fn text(dinner: Dinner, advice: Advice) -> Text {
  now = dinner.now()
  steps = if advice.timetable is some(timetable) {
    step_lines("Timetable as of {clock_text(now)}", timetable_steps(dinner, advice, timetable))
  } else {
    // Whatever is unknown about the roast, these mustn't burn.
    cooking = dinner.started.filter(slot => slot.until() >= now)
    step_lines("Already in the oven", cooking.map(slot => take_out_step(slot)))
  }

  (outlook_lines(dinner.roast, advice) + steps).join("\n") + "\n"
}

pub fn overfull_text(slot: Slot) -> Text {
  "no shelf was free for {slot.side.name} at {clock_text(slot.from)}. Correct the time or the shelves, or shorten a dish that came out early"
}
