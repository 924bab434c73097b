// Temperatures, sizes and times, as a cook writes them.

pub type Hundredths = Decimal(2)

// The ranges here take in any kitchen. They're there to catch slips, and to keep the sums small.
pub type Degrees = Hundredths where -100 <= it <= 1000
pub type Meters = F64 where 0.01 <= it <= 2.0
pub type Minutes = Int where 0 <= it <= 9999

const minutes_per_day = 24 * 60

// Minutes since midnight on the first day. It's written as 13:05, or a day later as 13:05+1.
pub type ClockTime = Int where 0 <= it < 10 * minutes_per_day

pub table Scale | symbol: Str | degrees_per_celsius: F64 {
  celsius       | "C"         | 1.0
  fahrenheit    | "F"         | 1.8
}

pub data Temperature { degrees: Degrees, scale: Scale }

Temperature is Shown {
  fn text(self) -> Text { "{@degrees.text().without_trailing_zeros()} {@scale.symbol}" }
}

pub fn Temperature.of_celsius(degrees: Degrees) -> Temperature {
  Temperature { degrees, scale: :celsius }
}

pub fn Temperature.parse(number: Str, unit: Str) -> Temperature? {
  scale =
    try Scale.all.first_where(scale => unit.trim_prefix("°").equals_no_case_ascii(scale.symbol))
  Temperature { degrees: try Degrees.of(try Hundredths.read(number)), scale }
}

// Counts in 900ths of a degree Celsius, which are whole on both scales. Floats could round a
// reading up to the target, or leave 134.6 F just short of 57 C.
fn Temperature.ticks(self) -> Int {
  match @scale {
    :celsius => @degrees.units * 9
    :fahrenheit => (@degrees.units - 3200) * 5
  }
}

pub fn Temperature.is_at_least(self, other: Temperature) -> Bool {
  claim result == (exact_fahrenheit(self) >= exact_fahrenheit(other))

  @ticks() >= other.ticks()
}

pub fn Temperature.is_warmer_by(self, celsius: u8, than: Temperature) -> Bool {
  claim result == (exact_fahrenheit(self) >= exact_fahrenheit(than) + 1800 * Int(celsius))

  @ticks() >= than.ticks() + 900 * Int(celsius)
}

// F = 1.8 C + 32, in thousandths of a degree.
pub spec fn exact_fahrenheit(temperature: Temperature) -> Int {
  match temperature.scale {
    :celsius => temperature.degrees.units * 18 + 32_000
    :fahrenheit => temperature.degrees.units * 10
  }
}

pub fn Temperature.celsius(self) -> F64 { F64(@ticks()) / 900.0 }

pub fn parse_size(number: Str, unit: Str) -> Meters? {
  size = try number.to_float()
  match unit {
    "cm" => Meters.of(size / 100.0)
    "in" => Meters.of(size * 0.0254)
    else => none
  }
}

pub fn parse_clock(text: Str) -> ClockTime? {
  (time_of_day, days_later) = text.cut('+')
  day = if days_later is some(digits) { try digits.parse_digits(10) } else { 0 }
  (hour_digits, some(minute_digits)) = time_of_day.cut(':') else return none
  hour = try hour_digits.parse_digits(10)
  minute = try minute_digits.parse_digits(10)
  if day > 9 or hour > 23 or minute > 59 or minute_digits.size != 2 { return none }
  Int(day) * minutes_per_day + Int(hour) * 60 + Int(minute)
}

// A forecast may lie beyond any ClockTime, so this takes an Int.
pub fn clock_text(time: Int) -> Text {
  require time >= 0

  day = time / minutes_per_day
  time_of_day = "{(time / 60 % 24).zero_pad(2)}:{(time % 60).zero_pad(2)}"
  if day == 0 { time_of_day } else { "{time_of_day}+{day}" }
}
