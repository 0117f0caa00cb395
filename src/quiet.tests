fn is_quiet(from: Str, until: Str, timestamp: Str, own_zone: Str? = none) -> Bool {
  moment = time.parse(timestamp) else panic("that isn't a timestamp")
  stable_zone = TimeZone.named("America/New_York") else panic("that's a zone")
  hours = QuietHours {
    from: TimeOfDay.read(from) else panic("that isn't a time"),
    until: TimeOfDay.read(until) else panic("that isn't a time"),
    zone: if own_zone is some(name) { TimeZone.named(name) } else { none },
  }

  hours.apply_at(Now { ..Now.read(stable_zone), moment, at_stable: stable_zone.local_time(moment) })
}

test "quiet hours include their start and not their end, across midnight too" {
  expect not is_quiet("22:00", "07:00", "2027-01-07T21:59:59-05:00")
  expect is_quiet("22:00", "07:00", "2027-01-07T22:00:00-05:00")
  expect is_quiet("22:00", "07:00", "2027-01-08T06:59:59-05:00")
  expect not is_quiet("22:00", "07:00", "2027-01-08T07:00:00-05:00")
  expect is_quiet("13:00", "14:00", "2027-01-07T13:30:00-05:00")
  expect not is_quiet("13:00", "14:00", "2027-01-07T23:30:00-05:00")
  expect is_quiet("09:00", "09:00", "2027-01-07T{each("08", "09", "21")}:00:00-05:00")
}

test "they follow the person's own clock, and its changes" {
  expect is_quiet("22:00", "07:00", "2027-01-07T12:00:00-05:00", "Asia/Tokyo")
  expect not is_quiet("22:00", "07:00", "2027-01-07T23:00:00-05:00", "Asia/Tokyo")
  expect is_quiet("22:00", "07:00", "2027-03-27T06:30:00Z", "Europe/Dublin")
  expect not is_quiet("22:00", "07:00", "2027-03-28T06:30:00Z", "Europe/Dublin")
}
