const sample = """
  diameter 12 cm
  length 10 in
  oven 325 F
  target 57 C
  start 23:00 5 C
  shelves 2

  """

fn complaint(text: Str) -> Text {
  _ = parse(text) catch mistake { return "{mistake.line else 0}: {mistake.problem}" }
  "none"
}

test "a whole dinner is read" {
  more =
    "\n# Later\r\nProbe  00:10+1\t21.5 C # in the middle\nrest 20 min\nside 50 min Roast  potatoes"
  expect parse("\u{feff}" + sample + more) == Dinner {
    roast: Roast {
      diameter: 0.12,
      length: 0.254,
      oven: Temperature { degrees: 325, scale: :fahrenheit },
      target: Temperature.of_celsius(57),
      start: Reading { at: 1380, temperature: Temperature.of_celsius(5) },
      readings: [Reading { at: 1450, temperature: Temperature.of_celsius(21.5) }],
    },
    rest: 20,
    shelves: 2,
    started: [],
    waiting: [Side { name: "Roast potatoes", minutes: 50 }],
  }
}

test "the rest is a quarter of an hour unless it's given" { expect parse(sample).rest == 15 }

test "a missing, repeated or unknown line is reported" {
  expect complaint("") == `0: add a line like "diameter 12 cm"`
  expect complaint(sample + "oven 180 C") == `7: "oven" was already given on line 3`
  expect complaint(sample + "gravy").starts_with(`7: "gravy" isn't one of diameter, length, `)
}

test "a malformed line is shown what it should look like" {
  line = each(
    "probe 23:30",
    "probe 23:30 20",
    "probe soon 20 C",
    "rest -1 min",
    "rest 1 h",
    "side 0 min Peas",
    "side 5 min",
    "side 10000 min Ham",
    "fresh",
    "serve",
    "serve 24:00",
    "serve 23:30 sharp",
    "out",
    "out 23:30 Peas",
  )
  expect complaint(sample + line).starts_with(`7: expected a line like "` + line.cut(' ').0)
}

test "a dinner that can't be cooked is refused" {
  expect complaint(sample.replace("57 C", "163 C")) == boiling
  expect complaint(sample.replace("325 F", "134.6 F"))
    == "4: the target has to be below the oven's 134.6 F"
  expect complaint(sample.replace("57 C", "113 F").replace(" 5 C", " 45 C"))
    == "4: the target has to be above the starting 45 C"
  expect complaint(sample.replace("shelves 2", "shelves 0\nside 5 min Peas"))
    == "6: side dishes need at least one free shelf"
}

const raw = "4: the target has to be at least 40 C (104 F)"
const boiling = "4: the target has to be below 100 C (212 F)"
const scorching = "3: the oven can't be above 300 C (572 F)"
const frozen = "5: the roast has to be thawed, so it can't start below 0 C (32 F)"

test "the limits on the target, the oven and the start are exact in either scale" {
  (usual, allowed, refused, problem) = each(
    ("57 C", "40 C", "39.99 C", raw),
    ("57 C", "104 F", "103.99 F", raw),
    ("57 C", "99.99 C", "100 C", boiling),
    ("57 C", "211.99 F", "212 F", boiling),
    ("325 F", "300 C", "300.01 C", scorching),
    ("325 F", "572 F", "572.01 F", scorching),
    (" 5 C", " 0 C", " -0.01 C", frozen),
    (" 5 C", " 32 F", " 31.99 F", frozen),
  )

  expect complaint(sample.replace(usual, allowed)) == "none"
  expect complaint(sample.replace(usual, refused)) == problem
}

test "a target below 40 C is called that, even if it's below the start or above the oven" {
  expect complaint(sample.replace("57 C", "41 F")) == raw
  expect complaint(sample.replace("57 C", "39 C").replace("325 F", "30 C")) == raw
}

test "a dinner is read just when its temperatures are possible" (drawn: Temperature) {
  degrees = drawn.celsius()
  as_target = complaint(sample.replace("325 F", "300 C").replace("57 C", "{drawn}"))
  expect (as_target == "none") == (40.0 <= degrees < 100.0)
  expect (as_target == raw) == (degrees < 40.0)
  expect (as_target == boiling) == (degrees >= 100.0)

  as_oven = complaint(sample.replace("325 F", "{drawn}"))
  expect (as_oven == "none") == (57.0 < degrees <= 300.0)
  expect (as_oven == scorching) == (degrees > 300.0)

  as_start = complaint(sample.replace(" 5 C", " {drawn}"))
  expect (as_start == "none") == (0.0 <= degrees < 57.0)
  expect (as_start == frozen) == (degrees < 0.0)
}

test "a reading from before the roast went in isn't guessed to be the next day's" {
  expect complaint(sample + "probe {each("00:30", "23:00")} 60 C")
    .starts_with("7: a reading has to come after")
}

type TimeOfDay = Int where 0 <= it < 24 * 60
type WithinSixHours = Int where 1 <= it <= 6 * 60

// Whichever kind of line it's on, a slip mustn't move what the host did into the past.
test "a time that has lost its +1, or is on the 12-hour clock, is refused" (
  start: TimeOfDay,
  later: WithinSixHours,
  minutes: WithinSixHours,
) {
  dinner = sample.replace("23:00", measures.clock_text(start)) + "side {minutes} min Peas\n"
  line = each("probe TIME 20 C", "put TIME Peas", "out TIME")
  time = start + later
  expect parse(dinner + line.replace("TIME", measures.clock_text(time))).now() == time

  slipped = time - each(12, 24) * 60
  if slipped >= 0 {
    expect complaint(dinner + line.replace("TIME", measures.clock_text(slipped))).starts_with("8: ")
  }
}

test "a time to serve is given once, is after the start, and isn't now" {
  dinner = parse(sample + "serve 23:01")
  expect dinner.serve == NamedTime { at: 1381, line: 7 } and dinner.now() == 1380
  expect complaint(sample + "serve {each("23:00", "01:30")}")
    == "7: this has to come after the start"
  expect complaint(sample + "serve 23:30\nserve 23:30") == `8: "serve" was already given on line 7`
}

test "the roast comes out once, after the start, and that counts toward now" {
  dinner = parse(sample + "out 23:01")
  expect dinner.stage == :out(NamedTime { at: 1381, line: 7 }) and dinner.now() == 1381
  expect complaint(sample + "out {each("23:00", "01:30")}") == "7: this has to come after the start"
  expect complaint(sample + "out 23:30\nout 23:40") == `8: "out" was already given on line 7`
}

test "a start with no time asks for a plan, which takes a time to serve and nothing that's begun" {
  untimed = sample.replace("23:00 ", "") + "side 5 min Peas\n"
  dinner = parse(untimed + "serve 00:00")
  expect dinner.stage == :planned and dinner.roast.start.temperature == Temperature.of_celsius(5)

  begun = each("probe 13:30 7 C", "put 13:30 Peas", "out 14:50")
  expect complaint(untimed + each("", begun, begun + "\nserve 15:30"))
    == "5: add the time that the roast went in, or plan with a serve line and no probe, put or out"
}

test "a plan's start has to be a temperature, and a thawed one" {
  dinner = sample + "serve 15:30"
  expect complaint(dinner.replace("23:00 5 C", "-1 C")) == frozen
  expect complaint(dinner.replace("23:00 5 C", each("23:00", "23:00 5", "23:00 C")))
    .starts_with(`5: expected a line like "start 13:00 5 C"`)
}

test "a slow dish can go in before the roast" {
  expect parse(sample + "side 180 min Red cabbage\nput 20:01 Red cabbage").started[0].from == 1201
}

test "each put line starts one dish" {
  trays = sample + "put 23:30 roast  POTATOES\n" + "side 50 min Roast potatoes\n".repeat(2)
  potatoes = Side { name: "Roast potatoes", minutes: 50 }
  expect parse(trays).started == [Slot { side: potatoes, from: 1410 }]
  expect parse(trays).waiting == [potatoes]
  expect complaint(trays + "put 23:40 Peas") == `10: no side dish named "Peas" is waiting to go in`
}

test "dishes with different cooking times can't share a name" {
  expect complaint(sample + "side 20 min Potatoes\nside 50 min potatoes")
    == `8: another "potatoes" takes 20 min, so give this one its own name`
  expect parse(sample + "side 50 min Potatoes\nside 50 min potatoes").waiting.size == 2
}

test "a fresh line covers every tray of its name, in any case, and can be repeated" {
  dishes = "side 50 min Roast potatoes\nside 5 min Roast\nside 50 min roast Potatoes\n"
  fresh = "Fresh ROAST  potatoes # crisp\n".repeat(each(1, 2))
  dinner = parse(sample + each(fresh + dishes, dishes + fresh))
  expect dinner.waiting.map(side => side.is_fresh) == [true, false, true]
}

test "a fresh line has to name a side dish, which may have gone in" {
  dinner = sample + "side 50 min Roast potatoes\nput 23:30 Roast potatoes\nfresh Roast potatoes\n"
  expect complaint(dinner) == "none"

  name = each("Peas", "Roast", "Roast potatoes again")
  expect complaint(dinner + "fresh {name}") == "10: no side dish is named \"{name}\""
}

test "a name can't send codes to the terminal" {
  expect not parse(sample + "side 5 min \u{1b}[2JPeas").waiting[0].name.has(0x1b)
  expect not complaint(sample + "fresh \u{1b}[2JPeas").has(0x1b)
}

test "damaged input is read or refused, with no panic" (position: u16, inserted: Text) {
  text = sample
    + "probe 23:30 9 C\nrest 20 min\nside 50 min Potatoes\nput 23:40 Potatoes\nfresh Potatoes\n"
  at = Int(position) % text.size
  _ = complaint(text[..at] + inserted + text[at + 1..])
}

// Every claim starts from the Dinner, so it has to be the one that the host wrote down.
test "each probe line is one reading, wherever it stands, and nothing else is" (
  probes: List<(Reading, u8)>,
) {
  var lines =
    sample.lines().map(line => "{line}") + ["# probe 23:30 60 C", "side 5 min probe 23:30 60 C"]
  for (reading, position) in probes {
    line = "probe {measures.clock_text(reading.at)} {reading.temperature}"
    lines.insert(Int(position) % (lines.size + 1), line)
  }

  text = lines.join("\n")
  if probes.any(((reading, _)) => reading.at <= 23 * 60) {
    expect complaint(text).contains("a reading has to come after the start")
    lines.retain(line => not probes.any(((reading, _)) => {
      reading.at <= 23 * 60 and line.starts_with("probe {measures.clock_text(reading.at)} ")
    }))
  }

  roast = parse(lines.join("\n")).roast
  expect Roast { ..roast, readings: [] } == parse(sample).roast

  written = probes.map(probe => probe.0).filter(reading => reading.at > 23 * 60)
  expect roast.readings.map(reading => "{reading}").sorted()
    == written.map(reading => "{reading}").sorted()
}
