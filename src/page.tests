// Reads the printed words back for the tests, as a host would. It shares no rule with the code.

import ./advice
import ./dinner { Dinner }
import ./report

// What's printed, sorted by what each line says.
pub data Page { verdict: List<Text> = [], heading: Text = "", lines: List<(Int, Text)> = [] }

pub fn read_time(word: Str) -> Int {
  numbers = word.replace("+", ":").split(':').map(part => part.to_int() else panic("not a time"))
  numbers[0] * 60 + numbers[1] + (numbers.get(2) else 0) * 1440
}

pub fn page_for(dinner: Dinner) -> Page {
  (verdict, rest) = report.text(dinner, advice.advise(dinner)).cut_text("\n\n")
  var page = Page { verdict: verdict.lines().map(line => "{line}") }
  lines = (rest else "").lines()
  page.heading = lines.first() else return page
  for line in lines[1..] {
    (time, words) = line.trim().cut(' ')
    page.lines.push((read_time(time), (words else "").trim()))
  }

  page
}

pub fn Page.says(self, opening: Str) -> Bool { @verdict.any(line => line.starts_with(opening)) }

pub fn Page.warns_of_stall(self) -> Bool { @says("A roast cooked this way often stalls") }

// When the verdict tells her to probe next, if the last time that she wrote down was `now`.
pub fn Page.next_probe(self, now: Int) -> Int {
  for line in @verdict {
    if line.cut_text("another reading in about ").1 is some(wait) {
      return now + (wait.cut(' ').0.to_int() else panic("not a wait"))
    }
  }

  (time, _) = @lines.first_where(line => line.1.starts_with("Probe the roast")) else return now
  time
}
