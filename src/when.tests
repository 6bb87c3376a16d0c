import ./samples { noon }

fn meaning(text: Str) -> Moment? { When.read(text)?.moment(noon) }

test "a time may leave out its fraction, and have an offset" {
  expect meaning("2027-01-06T12:00:00.000001Z") == noon + 1us
  expect meaning(each("2027-01-06T12:00:00Z", "2027-01-06T13:00:00.0+01:00")) == noon
  expect meaning("2027-01-06T06:30:00-05:30") == noon
}

test "a time between two microseconds is after the first" {
  expect meaning("2027-01-06T12:00:00.000000001Z") == noon + 1us
}

test "an age is counted back from now" {
  (text, age) = each(("0s", 0s), ("90s", 90s), ("15m", 15m), ("2h", 2h), ("3d", 72h))
  expect meaning(text) == noon - age
}

test "a huge age is before any record" {
  expect meaning("999999999999999999d") is some(moment) and moment < Moment.epoch()
}

test "anything else is refused" {
  for text in ["", "yesterday", "5", "h", "-1h", "+1h", "1M", "1 h", "1é"] {
    expect meaning(text) is none
  }

  for text in ["2027-01-07", "2027-01-07T09:00:00", "2027-02-30T09:00:00Z"] {
    expect meaning(text) is none
  }
}
