// The times that a search asks for, by the site's own days and months. Nothing here touches a file.
import time { Date, Month, Offset, YearMonth }

// `from` is included and `until` isn't. A limit that's missing rules nothing out.
pub data Period {
  from: Moment? = none,
  until: Moment? = none,
  months: List<Month>? = none,
  offset: Offset = 0,
}

const micros_per_minute = 60_000_000
const micros_per_day = 86_400_000_000

// Returns the site's day at this moment, counted from 1970-01-01.
pub fn day_of(moment: Moment, offset: Offset) -> Int {
  claim 0 <= moment.micros() + offset * 1m.micros() - result * 24h.micros() < 24h.micros()

  (moment.micros() + offset * micros_per_minute).floor_div(micros_per_day)
}

pub fn start_of_day(date: Date, offset: Offset) -> Moment {
  claim day_of(result, offset) == date.day_number()
  claim day_of(result - 1us, offset) == date.day_number() - 1

  date.start_of_day() - 1m * offset
}

// An offset can reach one day before the year 0, and one after 9999. Those have no Date.
fn month_of(day: Int) -> Month {
  number = time.DayNumber.of(day) else return if day < 0 { 12 } else { 1 }
  Date.from_day_number(number).month
}

pub fn day_text(day: Int) -> Text {
  number = time.DayNumber.of(day) else return if day < 0 { "-0001-12-31" } else { "10000-01-01" }
  "{Date.from_day_number(number)}"
}

pub fn Period.is_all_time(self) -> Bool { @from is none and @until is none and @months is none }

pub spec fn is_in_period(period: Period, moment: Moment) -> Bool {
  not (period.from is some(from) and moment < from)
    and not (period.until is some(until) and until <= moment)
    and not (period.months is some(months)
      and not months.has(month_of(day_of(moment, period.offset))))
}

pub spec fn is_in_month(month: YearMonth, moment: Moment) -> Bool {
  month.first_day().day_number() <= day_of(moment, 0) <= month.last_day().day_number()
}

pub fn Period.has(self, moment: Moment) -> Bool {
  claim result == is_in_period(self, moment)

  if @from is some(from) and moment < from { return false }
  if @until is some(until) and moment >= until { return false }
  @is_in_season(day_of(moment, @offset))
}

// Returns true if some moment of this month, which is a UTC one, meets all of the limits.
pub fn Period.touches(self, month: YearMonth) -> Bool {
  claim result == any moment: Moment { is_in_month(month, moment) and is_in_period(self, moment) }

  prove is_in_month(month, month.first_day().start_of_day())
  if @is_all_time() { return true }

  var first = month.first_day().start_of_day(), end = month.last_day().start_of_day() + 24h
  if @from is some(from) { first = max(first, from) }
  if @until is some(until) { end = min(end, until) }

  // Each of these days has a moment from `first` to `end`, which is `first` or the day's start.
  prove every day in day_of(first, @offset)..=day_of(end - 1us, @offset) {
    moment = max(first, Moment.epoch() + 24h * day - 1m * @offset)
    if first < end and @is_in_season(day) {
      is_in_month(month, moment) and is_in_period(self, moment)
    }
  }

  first < end
    and any day in day_of(first, @offset)..=day_of(end - 1us, @offset) { @is_in_season(day) }
}

fn Period.is_in_season(self, day: Int) -> Bool {
  months = @months else return true
  months.has(month_of(day))
}

spec fn has_date(moment: Moment) -> Bool { time.min_millis <= moment.ms() <= time.max_millis }

pub proof fn seasons_go_by_the_sites_clock(moment: Moment, offset: Offset) {
  require has_date(moment + 1m * offset)
  claim month_of(day_of(moment, offset)) == time.date(moment + 1m * offset).month
}

// So the block that a write chooses for a reading is the one where a search looks for it.
pub proof fn a_moment_is_in_its_dates_month(moment: Moment) {
  require has_date(moment)
  claim is_in_month(time.date(moment).year_month(), moment)
}
