import ./samples { days, months, on }

fn closed(first: Str, last: Str) -> Closure {
  Closure { first: on(first).day_number(), last: on(last).day_number(), reason: "closed" }
}

fn always_open() -> Calendar { Calendar([], []) }
fn weekdays_but(closures: [Closure]) -> Calendar { Calendar([:saturday, :sunday], closures) }

fn Calendar.dates(self, start: Str, period: Period, extension: Period? = none) -> Text {
  schedule = @schedule(on(start), period, extension)
  "{schedule.ordinary.due} {schedule.last.due}"
}

test "months clamp to the month's last day, in leap years too" {
  expect always_open().dates("2027-01-31", months(1)) == "2027-02-28 2027-02-28"
  expect always_open().dates("2027-11-30", months(3)) == "2028-02-29 2028-02-29"
  expect always_open().dates("2099-12-31", months(2)) == "2100-02-28 2100-02-28"
  expect always_open().dates("2027-02-28", months(1)) == "2027-03-28 2027-03-28"
}

test "the clamp comes before the closures" {
  // 28 February 2027 is a Sunday. Overflowing into March would give Wednesday the 3rd.
  expect weekdays_but([]).dates("2027-01-31", months(1)) == "2027-03-01 2027-03-01"
}

test "an extension isn't counted from a clamped or a moved date" {
  expect weekdays_but([]).dates("2026-11-30", months(3), months(1)) == "2027-03-01 2027-03-30"
  expect weekdays_but([]).dates("2026-11-30", months(3), days(10)) == "2027-03-01 2027-03-10"
  expect always_open().dates("2027-01-01", days(30), months(1)) == "2027-01-31 2027-02-28"
}

test "closures that overlap, touch a weekend or come unsorted are all skipped" {
  office = weekdays_but([
    closed("2027-04-05", "2027-04-06"),
    closed("2027-03-30", "2027-03-30"),
    closed("2027-03-29", "2027-04-02"),
  ])
  expect office.dates("2027-03-01", days(26), days(4)) == "2027-04-07 2027-04-07"
  expect office.dates("2027-03-01", days(25)) == "2027-03-26 2027-03-26"
}

test "the days of the week are the calendar's" (date: Date) {
  expect Int(weekday_of(date.day_number())) + 1 == date.weekday()
}
