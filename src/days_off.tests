fn days_off(texts: [Str]) -> DaysOff {
  DaysOff.of(texts.map(text => DayOff.read(text) else panic("it's a day off")))
}

// The 3rd is a Saturday.
fn april(day: Int) -> Day {
  (time.Date.of(2027, 4, day) else panic("it's in April")).day_number()
}

test "a day off is a date, or a weekday's name in any letter case" {
  expect DayOff.read(each("sunday", "Sunday", "sUNDAY")) == :weekly(:sunday)
  expect DayOff.read("2027-04-27") is some(:on(date)) and date.day_number() == april(27)
}

test "text that isn't exactly a date or a weekday's name isn't a day off" {
  text = each("", "sun", "sundays", " sunday", "saturday,sunday", "7", "2027-02-30", "2027-4-27")
  expect DayOff.read(text) is none
}

test "a day off is read back from what it prints" (one: DayOff) {
  expect DayOff.read("{one}") == one
}

test "a weekday is off in every week of the calendar" (day: Day) {
  names = ["monday", "tuesday", "wednesday", "thursday", "friday", "saturday", "sunday"]
  for at, name in names {
    expect days_off([name]).has(day) == (time.Date.from_day_number(day).weekday() == at + 1)
  }
}

test "days off are trimmed from both ends, and those in between stay" {
  off = days_off(["saturday", "sunday", "2027-04-05", "2027-04-07", "sunday", "2027-04-05"])
  expect off.trim(april(3), april(11)) == (april(6), april(9))
  expect off.trim(april(2), april(12)) == (april(2), april(12))
  expect off.trim(april(3), april(7)) == (april(6), april(6))
  expect off.trim(april(3), april(5)) is none
}

test "trimming stays within the calendar" {
  (first, last) = (-719_528, 2_932_896)
  off = days_off(["0000-01-01", "9999-12-31"])
  expect off.trim(first, last) == (first + 1, last - 1)
  expect off.trim(first, first) is none and off.trim(last, last) is none
  expect days_off(Weekday.all.map(weekday => weekday.name)).trim(first, last) is none
}
