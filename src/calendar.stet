// Counts a period forward from a date, and moves its end past the days when an office is closed.
import json { Json }
import sql { Row }
import time { Date, DayNumber }

// ## Periods

pub type Unit = days | months
pub Unit is Json
pub Unit is Row

// A period is at most 50 years. With the quota on a chain's length, that keeps every deadline
// inside the calendar, which ends with the year 9999.
pub data Period is Json { count: Int, unit: Unit }
  where 1 <= count <= if unit is :months { 600 } else { 18_250 },
    "must be 1 to 600 months, or 1 to 18250 days"

// A date that someone enters. A year outside these is a slip of the keyboard.
pub type EnteredDate = Date where 1900 <= it.year <= 2999, "must be in the years 1900 to 2999"

// Whether `end` is `count` units after `start`. Months keep the day of the month, or clamp it to
// the month's last day.
spec fn is_counted(end: Date, start: Date, count: Int, unit: Unit) -> Bool {
  match unit {
    :days => end.day_number() == start.day_number() + count
    :months => end.year * 12 + end.month == start.year * 12 + start.month + count
      and end.day == min(start.day, time.days_in_month(end.year, end.month))
  }
}

fn count_from(start: Date, count: Int, unit: Unit) -> Date {
  claim is_counted(result, start, count, unit)

  end = match unit {
    :days => start.plus_days(count)
    :months => start.plus_months(count)
  }

  end else panic("the limits on dates, periods and chains keep a deadline inside the calendar")
}

// ## Closures

pub type Weekday = monday | tuesday | wednesday | thursday | friday | saturday | sunday
pub Weekday is Json
pub Weekday is Row

pub fn weekday_of(day: DayNumber) -> Weekday {
  claim Int(result) + 1 == Date.from_day_number(day).weekday()

  // Day 0, which is 1970-01-01, was a Thursday.
  match day.floor_mod(7) {
    0 => :thursday
    1 => :friday
    2 => :saturday
    3 => :sunday
    4 => :monday
    5 => :tuesday
    else => :wednesday
  }
}

// The days of the week on which an office is always closed.
pub type Weekend = List<Weekday> where it.size <= 6, "may have at most 6 days"

// The office is closed on both of these days, and on those between them.
pub data Closure { first: DayNumber, last: DayNumber, reason: Text } where first <= last

// The office is closed from `first` on, and next opens on `reopens`.
data Shutdown { first: DayNumber, reopens: DayNumber }

// `shutdowns` joins up the closures and the weekends between them, so that a day can be looked up.
pub type Calendar {
  pub readonly weekend: Weekend,
  pub readonly closures: List<Closure>,
  shutdowns: List<Shutdown>,
}
  claim every i in 0..@closures.size, j in i..@closures.size {
    @closures[i].first <= @closures[j].first
  }

  claim are_shutdowns(@shutdowns, @weekend, @closures) and covers(@shutdowns, @closures)

spec fn is_closed(weekend: Weekend, closures: [Closure], day: DayNumber) -> Bool {
  weekend.has(weekday_of(day)) or any closure in closures { closure.first <= day <= closure.last }
}

spec fn are_shutdowns(shutdowns: [Shutdown], weekend: Weekend, closures: [Closure]) -> Bool {
  (every i in 0..shutdowns.size, j in i + 1..shutdowns.size {
    shutdowns[i].reopens < shutdowns[j].first
  })
    and (every shutdown in shutdowns {
      shutdown.first <= shutdown.reopens and not weekend.has(weekday_of(shutdown.reopens))
    })
    and every shutdown in shutdowns, day in shutdown.first..shutdown.reopens {
      is_closed(weekend, closures, day)
    }
}

spec fn covers(shutdowns: [Shutdown], closures: [Closure]) -> Bool {
  every closure in closures {
    any shutdown in shutdowns {
      shutdown.first <= closure.first and closure.last < shutdown.reopens
    }
  }
}

pub fn Calendar.new(weekend: Weekend, closures: [Closure]) -> Calendar {
  claim result.weekend == weekend and is_permutation(result.closures, closures)

  sorted = closures.sorted_by(closure => closure.first)
  var shutdowns = List<Shutdown>()
  for at, closure in sorted {
    invariant are_shutdowns(shutdowns, weekend, sorted)
    invariant covers(shutdowns, sorted[..at])
    invariant every shutdown in shutdowns, later in sorted[at..] { shutdown.first <= later.first }

    reopens = past_weekend(weekend, closure.last + 1)
    if shutdowns.last() is some(latest) and closure.first <= latest.reopens {
      shutdowns[shutdowns.size - 1].reopens = max(latest.reopens, reopens)
    } else {
      shutdowns.push(Shutdown { first: closure.first, reopens })
    }
  }

  Calendar { weekend, closures: sorted, shutdowns }
}

pub spec fn Calendar.is_first_open(self, day: DayNumber, from: DayNumber) -> Bool {
  from <= day
    and not is_closed(@weekend, @closures, day)
    and every skipped in from..day { is_closed(@weekend, @closures, skipped) }
}

fn past_weekend(weekend: Weekend, from: DayNumber) -> DayNumber {
  claim from <= result and not weekend.has(weekday_of(result))
  claim every skipped in from..result { weekend.has(weekday_of(skipped)) }

  var day = from
  while weekend.has(weekday_of(day)) { day += 1 }
  day
}

fn Calendar.first_open(self, from: DayNumber) -> DayNumber {
  claim @is_first_open(result, from)

  day = past_weekend(@weekend, from)
  begun = @shutdowns.partition_point(shutdown => shutdown.first <= day)
  if begun == 0 { day } else { max(day, @shutdowns[begun - 1].reopens) }
}

// ## Due dates

// `counted` is where a period ends by counting alone, and `due` is where the closures move it.
pub data End { counted: Date, due: Date }

pub data Schedule { ordinary: End, last: End }

fn Calendar.end_at(self, counted: Date) -> End {
  claim result.counted == counted
  claim @is_first_open(result.due.day_number(), counted.day_number())

  End { counted, due: Date.from_day_number(@first_open(counted.day_number())) }
}

// An extension is counted before any closure moves the ordinary date. If it's in the period's own
// unit, the two are added up first, so that a day lost to a short month isn't lost for good.
pub fn Calendar.schedule(self, start: Date, period: Period, extension: Period?) -> Schedule {
  claim @is_first_open(result.ordinary.due.day_number(), result.ordinary.counted.day_number())
  claim @is_first_open(result.last.due.day_number(), result.last.counted.day_number())
  claim is_counted(result.ordinary.counted, start, period.count, period.unit)
  claim match extension {
    none => result.last == result.ordinary
    some(more) if more.unit == period.unit =>
      is_counted(result.last.counted, start, period.count + more.count, more.unit)
    some(more) => is_counted(result.last.counted, result.ordinary.counted, more.count, more.unit)
  }

  // There's always some time to act, and an extension never takes any away.
  claim start < result.ordinary.due <= result.last.due

  ordinary = @end_at(count_from(start, period.count, period.unit))
  more = extension else return Schedule { ordinary, last: ordinary }
  extended = if more.unit == period.unit {
    count_from(start, period.count + more.count, more.unit)
  } else {
    count_from(ordinary.counted, more.count, more.unit)
  }

  Schedule { ordinary, last: @end_at(extended) }
}
