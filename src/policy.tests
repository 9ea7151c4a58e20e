fn naming(date: Str, time_zone: Label) -> Policy {
  Policy {
    dates: [NamedDate { name: "audit", date: Date.parse(date) else panic("that's a date") }],
    time_zone,
  }
}

fn Day.hours(self) -> Int { @span.length() / 3_600_000_000 }

test "month ends follow leap years and the client's clocks" {
  month_ends = Policy { time_zone: "Europe/Berlin" }.calendar(2024).month_ends
  expect month_ends.size == 25 * 12

  [january, february, march, ..] = month_ends.last_items(12) else panic("a year has 12 months")
  expect time.parse("2024-01-30T23:00:00Z")?.micros() == january.span.start
  expect "{february.date}" == "2024-02-29" and february.hours() == 24
  expect "{march.date}" == "2024-03-31" and march.hours() == 23
}

expect naming("2027-10-31", "Europe/Berlin").calendar(2027).named[0].hours() == 25
expect naming("2027-10-31", "Europe/Atlantis").calendar(2027) fails :unknown_zone
expect naming("2011-12-30", "Pacific/Apia").calendar(2027) fails :no_such_day
expect naming("9999-12-31", "UTC").calendar(2027) fails :no_such_day
