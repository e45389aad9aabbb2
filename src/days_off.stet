// The days when nobody is in the glasshouse.
import time
import ./season { Day }

pub type Weekday = monday | tuesday | wednesday | thursday | friday | saturday | sunday

// One use of `--day-off`.
pub type DayOff = on(time.Date) | weekly(Weekday)

pub DayOff is Shown {
  fn text(self) -> Text {
    match self {
      :on(date) => "{date}"
      :weekly(weekday) => weekday.name
    }
  }
}

pub DayOff is FromText {
  misfit = "must be a date, like 2027-04-27, or a weekday, like sunday"

  fn read(text: Str) -> DayOff? {
    if time.Date.parse(text) is some(date) { return :on(date) }
    :weekly(try Weekday.from_name(text.lower_ascii()))
  }
}

spec fn DayOff.covers(self, day: Day) -> Bool {
  match self {
    :on(date) => date.day_number() == day
    :weekly(weekday) => time.Date.from_day_number(day).weekday() == Int(weekday) + 1
  }
}

pub data DaysOff { weekdays: [Bool; 7] = [false; 7], dates: Set<Day> = Set() }

pub fn DaysOff.of(given: [DayOff]) -> DaysOff {
  claim every day: Day { result.has(day) == given.any(one => one.covers(day)) }

  var days_off = DaysOff {}
  for one in given {
    match one {
      :on(date) => { days_off.dates.add(date.day_number()) }
      :weekly(weekday) => days_off.weekdays[Int(weekday)] = true
    }
  }

  days_off
}

pub inline fn DaysOff.is_empty(self) -> Bool { @weekdays == [false; 7] and @dates.is_empty() }

// Day 0 was a Thursday.
pub fn DaysOff.has(self, day: Day) -> Bool {
  @weekdays[(day + Int(Weekday.thursday)).floor_mod(7)] or @dates.has(day)
}

// Returns the first and the last working day from `first` to `last`, if there are any.
pub fn DaysOff.trim(self, first: Day, last: Day) -> (Day, Day)? {
  claim if result is some((start, end)) {
    first <= start <= end <= last and not @has(start) and not @has(end)
  }

  claim every day: Day {
    if first <= day <= last and not @has(day) {
      result is some((start, end)) and start <= day <= end
    }
  }

  // Otherwise a long flowering would be searched to its end.
  if @weekdays == [true; 7] or last < first { return none }

  var start = first, end = last
  while @has(start) {
    if start == last { return none }
    start += 1
  }

  while @has(end) { end -= 1 }

  (start, end)
}
