// The values that options take, as they're written on the command line.
import time { Date, Month, Offset, Timestamp }
import ./periods

pub type When = time(Moment) | date(Date)

pub fn When.moment(self, offset: Offset) -> Moment {
  match self {
    :time(moment) => moment
    :date(date) => periods.start_of_day(date, offset)
  }
}

pub When is Shown {
  fn text(self) -> Text {
    match self {
      :time(moment) => "{moment}"
      :date(date) => "{date}"
    }
  }
}

pub When is FromText {
  misfit = "has to be a date such as 2024-07-01, or a time such as 2024-07-01T14:00:00Z"

  fn read(text: Str) -> When? {
    if Date.parse(text) is some(date) { :date(date) } else { :time(try time.parse(text)) }
  }
}

pub data Months { numbers: List<Month> }

pub Months is Shown {
  fn text(self) -> Text { @numbers.map(number => "{number}").join(",") }
}

pub Months is FromText {
  misfit = "has to be numbers from 1 to 12, such as 12,1,2"

  fn read(text: Str) -> Months? {
    var numbers = List<Month>()
    for digits in text.split(',') { numbers.push(try Month.of(try digits.parse_digits(10))) }
    Months { numbers }
  }
}

pub data SiteOffset { minutes: Offset = 0 }

pub SiteOffset is Shown {
  fn text(self) -> Text {
    sign = if @minutes < 0 { "-" } else { "+" }
    "{sign}{(@minutes.abs() / 60).zero_pad(2)}:{(@minutes.abs() % 60).zero_pad(2)}"
  }
}

pub SiteOffset is FromText {
  misfit = "has to be an offset from UTC, such as -08:00"

  // It's read as the end of a time, where only a fraction of a second could come before it.
  fn read(text: Str) -> SiteOffset? {
    if text.starts_with(".") { return none }
    (_, minutes) = Timestamp.parse_zoned("2000-01-01T00:00:00{text}") catch _ { return none }
    SiteOffset { minutes }
  }
}

// A number that's too large to hold acts just as the largest does, since no spell comes near
// either.
fn read_count(digits: Str) -> Size? {
  count = try digits.parse_size_clamped()
  if count > 0 { count } else { none }
}

pub data Gap { length: Duration }

table Unit | length: Duration {
  s        | 1s
  m        | 1m
  h        | 1h
  d        | 24h
}

pub Gap is Shown {
  fn text(self) -> Text { "{@length.seconds()}s" }
}

pub Gap is FromText {
  misfit = "has to be a whole number above zero followed by s, m, h or d, such as 90m"

  fn read(text: Str) -> Gap? {
    unit = try Unit.all.first_where(unit => text.ends_with(unit.name))
    Gap { length: unit.length * try read_count(text.trim_suffix(unit.name)) }
  }
}

pub data Length { count: Size = 1 }

pub Length is Shown {
  fn text(self) -> Text { "{@count}" }
}

pub Length is FromText {
  misfit = "has to be a whole number above zero"

  fn read(text: Str) -> Length? { Length { count: try read_count(text) } }
}
