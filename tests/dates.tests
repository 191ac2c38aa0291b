// Dates at the edge of a month or a year, where the day or the month goes down as time goes on.

import cutrange { Natural, Range }
import time { Date }
import ./support/conversion_comparisons { compare_converting_ranges }
import ./support/range_comparisons { compare_ranges }
import ./support/scale { Scale }

type Dates = Range<Date>

fn date(text: Str) -> Date {
  Date.parse(text) else panic("the tests name only real dates")
}

// Sets are too many to compare at each of these scales.
fn compare_nine_days_from(day_number: Int) {
  days = List.filled_by(9, day => Date.from_day_number(day_number + day))
  scale = Scale<Date, Natural>.without_ties(days)
  compare_ranges(scale)
  compare_converting_ranges(scale)
}

test "the days around the turn of a month or a year agree with the model" {
  first_of_month = each(
    "2027-02-01",  // After 31 days.
    "2027-05-01",  // After 30 days.
    "2027-03-01",  // After 28 days.
    "2028-03-01",  // After a leap day.
    "2100-03-01",  // In a century's year that has no leap day.
    "2028-01-01",
    "2029-01-01",  // After a year's 366th day.
    "1970-01-01",  // After the day whose number is -1.
  )

  // The model's ends are at every other day, so the day on each side of the turn gets to be one.
  compare_nine_days_from(date(first_of_month).day_number() - each(4, 5))
}

test "so do the first and last days of the calendar" {
  compare_nine_days_from(date(each("0000-01-01", "9999-12-23")).day_number())
}

test "months that leave out the next one's first day meet, even across a year" {
  december = Dates.closed_open(date("2027-12-01"), date("2028-01-01"))
  january = Dates.closed_open(date("2028-01-01"), date("2028-02-01"))
  expect december.relation_to(january) == :meets
  expect december.contains(date("2027-12-31")) and not january.contains(date("2027-12-31"))
  expect january.contains(date("2028-01-01")) and not december.contains(date("2028-01-01"))
  expect not december.contains(date("2028-12-15"))
  expect december.clamp(date("2028-01-01")) fails :open_upper_end
}

test "closed years have a gap between them, though no date is in it" {
  this_year = Dates.closed(date("2027-01-01"), date("2027-12-31"))
  next_year = Dates.closed(date("2028-01-01"), date("2028-12-31"))
  expect this_year.relation_to(next_year) == :before
  expect not Dates.open(date("2027-12-31"), date("2028-01-01")).is_empty()
  expect Dates.closed(date("2028-01-01"), date("2027-12-31")).is_empty()
}

test "a leap day can be taken out of a stay" {
  stay = Dates.closed(date("2028-02-28"), date("2028-03-01"))
  expect "{stay.subtract(Dates.point(date("2028-02-29")))}"
    == "two([2028-02-28, 2028-02-29), (2028-02-29, 2028-03-01])"
}

test "an end at the calendar's first or last day is still a bounded end" {
  (first, last) = (date("0000-01-01"), date("9999-12-31"))
  expect Dates.all().subtract(Dates.closed(first, last))
    == :two(Dates.less_than(first), Dates.greater_than(last))
}
