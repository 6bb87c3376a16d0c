// A time as the command line gives it.
import time { Timestamp }

pub type When = at(Moment) | ago(Duration)

pub When is Shown {
  fn text(self) -> Text {
    match self {
      :at(moment) => "{moment}"
      :ago(age) => "{age.seconds()}s"
    }
  }
}

pub When is FromText {
  misfit = "must be a time, such as 2027-01-07T09:00:00Z, or an age, such as 90s, 15m, 2h or 3d"

  fn read(text: Str) -> When? {
    if parse_age(text) is some(age) { return :ago(age) }
    exact = Timestamp.parse(text) catch _ { return none }

    // Records' times are in whole microseconds, so rounding up keeps each on its side of this one.
    moment = exact.moment()
    :at(if Timestamp.of(moment) < exact { moment + 1us } else { moment })
  }
}

fn parse_age(text: Str) -> Duration? {
  unit = match try text.bytes.last() {
    's' => 1s
    'm' => 1m
    'h' => 1h
    'd' => 24h
    else => return none
  }

  unit * try text.bytes[..text.size - 1].parse_digits(10)
}

pub fn When.moment(self, now: Moment) -> Moment {
  match self {
    :at(moment) => moment
    :ago(age) => now - age
  }
}
