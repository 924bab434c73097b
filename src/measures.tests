fn temperature(number: Str, unit: Str) -> Temperature {
  Temperature.parse(number, unit) else panic("that's a temperature")
}

test "temperatures are read on either scale" {
  expect "{temperature("57.50", "c")}" == "57.5 C"
  expect "{temperature("140", "°F")}" == "140 F"
  expect temperature("212", "F").celsius() == 100.0 and temperature("-40", "F").celsius() == -40.0
}

test "a temperature that's malformed or out of range is refused" {
  expect Temperature.parse(each("", "hot", "nan", "56.999", "1000.01", "-101"), "C") is none
  expect Temperature.parse("57", "K") is none
}

test "the two scales compare exactly" {
  expect temperature("134.6", "F").is_at_least(temperature("57", "C"))
  expect temperature("57", "C").is_at_least(temperature("134.6", "F"))
  expect not temperature("134.59", "F").is_at_least(temperature("57", "C"))
}

test "sizes are read in centimeters or inches" {
  expect parse_size("12.5", "cm") == 0.125 and parse_size("10", "in") == 0.254
  expect parse_size(each("0", "-3", "201", "nan", "inf", "wide"), "cm") is none
  expect parse_size("12", "kg") is none
}

test "times are read on a 24-hour clock, with the days that have passed" {
  expect parse_clock("9:05") == 545 and parse_clock("00:30+1") == 1470
  expect parse_clock(each("", "13", "24:00", "12:60", "1:5", "1:05pm", "-1:05", "1:05+", "1:05+10"))
    is none
}

test "a time reads back as it's printed" (time: ClockTime) {
  expect parse_clock(clock_text(time)) == time
}
