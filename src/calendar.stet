// Dates as a notice gives them, which may leave out the year or the day.
import time

pub data Date { year: Int?, month: Int, day: Int? }

const any_leap_year = 2000

pub fn Date.exists(self) -> Bool {
  time.Date.of(@year else any_leap_year, @month, @day else 1) is not none
}

pub fn Date.describe(self) -> Text {
  var text = ""
  if @day is some(day) { text.add("{day} ") }
  text.add(if 1 <= @month <= 12 { "{time.month_names[@month - 1]}" } else { "month {@month}" })
  if @year is some(year) { text.add(" {year}") }
  text
}
