// The days on which banks in England and Wales move money.
import time
import tzdata
import zone

const cut_off_hour = 17

fn london() -> zone.Zone {
  tzdata.load("Europe/London") else panic("the time zone is built in")
}

pub fn wall_clock(now: Moment) -> zone.LocalTime { london().to_local(now) }

pub fn today(now: Moment) -> time.Date { wall_clock(now).date }

// Whether it's too late for money to arrive on the day that the clock shows.
pub fn is_past_cut_off(clock: zone.LocalTime) -> Bool { clock.time.hour >= cut_off_hour }

// Today until the cut-off, and then tomorrow, unless the calendar ends first.
pub fn earliest_day(clock: zone.LocalTime) -> time.Date {
  if is_past_cut_off(clock) and clock.date.plus_days(1) is some(tomorrow) { return tomorrow }
  clock.date
}

// For a working day, which has 24 hours since the clocks change only on Sundays.
pub fn end_of(day: time.Date) -> Moment { london().start_of_day(day) + 24h }

pub fn is_working_day(day: time.Date) -> Bool { day.weekday() <= 5 and not is_bank_holiday(day) }

// For a weekday. A holiday that falls at a weekend moves to the next free weekday.
fn is_bank_holiday(date: time.Date) -> Bool {
  is_monday = date.weekday() == 1
  match (date.month, date.day) {
    (1, 1) | (12, 25..=26) => true
    (1, 2..=3) | (5, 1..=7) | (5, 25..=31) | (8, 25..=31) => is_monday
    (12, 27..=28) => date.weekday() <= 2
    (3..=4, _) => time.days_between(easter_sunday(date.year), date) is -2 | 1
    else => false
  }
}

// The first Sunday after the church's full moon of spring, by Lichtenberg's form of Gauss's rule.
fn easter_sunday(year: time.Year) -> time.Date {
  century = year / 100
  moon_shift = 15 + (3 * century + 3) / 4 - (8 * century + 13) / 25
  cycle = year % 19
  seed = (19 * cycle + moon_shift) % 30
  equinox = time.Date { year, month: 3, day: 21 }
  full_moon = time.Date.from_day_number(equinox.day_number() + seed - (seed + cycle / 11) / 29)
  time.Date.from_day_number(full_moon.day_number() + 7 - full_moon.weekday() % 7)
}
