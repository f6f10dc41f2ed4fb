// The hours that a bulletin covers. They're on the local clock, which has no zone or summer time.
import time

// Counts hours from the start of 1970.
pub data Hour { number: Int }

pub Hour is Shown {
  fn text(self) -> Text { "{@date()}T{@of_day().zero_pad(2)}:00" }
}

pub Hour is FromText {
  misfit = "must be a whole hour, such as 2027-01-08T06:00"

  // Reads a whole hour, such as 2027-01-08T06:00, which may have a space for its T, and seconds.
  fn read(text: Str) -> Hour? {
    date = try time.Date.parse(try text.slice(0, 10))
    if text.get(10) is not some('T' | ' ') { return none }
    clock = try time.TimeOfDay.parse(text[11..])
    if clock != time.TimeOfDay.of(clock.hour, 0, 0) { return none }

    // This leaves dates for the night before a period and for a year after its start.
    if not 1 <= date.year <= 9997 { return none }
    Hour { number: date.day_number() * 24 + clock.hour }
  }
}

pub fn Hour.date(self) -> time.Date { time.Date.from_day_number(@number.floor_div(24)) }
pub fn Hour.of_day(self) -> Int { @number.floor_mod(24) }
pub fn Hour.plus(self, hours: Int) -> Hour { Hour { number: @number + hours } }

// A day is named without its year, so a period is at most a year long.
pub type Length = Int where 1 <= it <= 365 * 24

pub data Period { first: Hour, size: Length }

// Returns how far into the period an hour is, or none if it's outside.
pub fn Period.position(self, hour: Hour) -> Size? {
  at = hour.number - @first.number
  if 0 <= at < @size { at } else { none }
}

pub fn Period.whole(self) -> Span { Span { start: 0, end: @size } }

// Positions in the period, from `start` up to but not including `end`.
pub data Span { start: Size, end: Size } where start < end

pub fn Span.hull(self, other: Span) -> Span {
  Span { start: min(@start, other.start), end: max(@end, other.end) }
}

pub fn Span.widened(self, other: Span?) -> Span { @hull(other else self) }

pub fn Span.overlap(self, other: Span) -> Span? {
  start = max(@start, other.start)
  end = min(@end, other.end)
  if start < end { Span { start, end } } else { none }
}

pub fn hull(spans: [Span]) -> Span {
  require spans.size > 0
  claim every span in spans { result.covers(span) }
  claim any span in spans { span.start == result.start }
  claim any span in spans { span.end == result.end }

  var whole = spans[0]
  for span in spans { whole = whole.hull(span) }
  whole
}

pub spec fn Span.has(self, at: Int) -> Bool { @start <= at < @end }
pub spec fn Span.covers(self, other: Span) -> Bool { @start <= other.start and other.end <= @end }
