// The parts of the day, and how a span of hours is named.
import json { Json }
import time
import ./period { Hour, Period, Span }
import ./template { Name, Template, Words }

part time_meanings

// A part lasts until the next one starts. The last runs past midnight, and belongs to the day on
// which it began, so 02:00 on Saturday may be Friday night.
pub data Part { name: Name, start: time.Hour }

pub type Parts = List<Part>
  where are_in_order(it), "needs parts with different names, in order of their starts"

fn are_in_order(parts: [Part]) -> Bool {
  names = Set.of(parts.map(part => part.name))
  parts.size > 0
    and names.size == parts.size
    and every at in 1..parts.size { parts[at - 1].start < parts[at].start }
}

type Weekdays = List<Name>
  where it.size == 7 and Set.of(it).size == 7, "needs seven different names, starting with Monday's"

type Months = List<Name>
  where it.size == 12 and Set.of(it).size == 12, "needs twelve different names"

type DatedDay = Template
  where it.takes([:date, :month], [:weekday]), "needs \{date} and \{month}, and may have \{weekday}"

type AtPart = Template where it.takes([:day, :part]), "needs just \{day} and \{part}"
type AtHour = Template where it.takes([:day, :hour]), "needs just \{day} and \{hour}"

pub data Calendar {
  parts: Parts,
  weekdays: Weekdays,
  months: Months,
  dated_day: DatedDay,
  in_part: AtPart,
  from_part: AtPart,
  from_hour: AtHour,
  through_part: AtPart,
  until_hour: AtHour,
  space: Words,  // This goes between the start of a span and its end.
}

pub Calendar is Json

pub type DayNames = weekdays | dates

// Weekdays alone will do unless the period could mention one of them in two different weeks.
pub fn Calendar.day_names(self, period: Period) -> DayNames {
  claim (result is :weekdays) == @is_within_a_week(period)

  first = @part_at(period.first).date
  last = period.first.plus(period.size).date()
  if time.days_between(first, last) < 7 { :weekdays } else { :dates }
}

pub fn Calendar.starts_part(self, hour: Hour) -> Bool {
  @parts.any(part => part.start == hour.of_day())
}

// Names exactly the hours of the span. An end that's inside a part of the day is given by the
// clock, since the part's name would take in hours that may be worse, or missing.
pub fn Calendar.describe(self, period: Period, span: Span, days: DayNames) -> Text {
  claim @stands_for(result, period.first.number + span.start, period.first.number + span.end, days)

  start = period.first.plus(span.start)
  end = period.first.plus(span.end)
  last = end.plus(-1)
  is_in_one_part = @part_at(start) == @part_at(last)
  if is_in_one_part and @starts_part(start) and @starts_part(end) {
    return @name_part(@in_part, start, days)
  }

  opening = if @starts_part(start) {
    @name_part(@from_part, start, days)
  } else {
    @name_hour(@from_hour, start, days)
  }

  // "From 02:00 on Saturday through Friday night" would seem to run backward.
  closing = if @starts_part(end) and not is_in_one_part {
    @name_part(@through_part, last, days)
  } else {
    @name_hour(@until_hour, end, days)
  }

  prove @is_start(opening, start.number, days) and @is_end(closing, end.number, days)
  "{opening}{@space}{closing}"
}

data DatedPart { date: time.Date, name: Text }

fn Calendar.part_at(self, hour: Hour) -> DatedPart {
  claim if @starts_part(hour) { @starts_at(result, hour.number) }
  claim if any part in @parts { part.start == (hour.number + 1).floor_mod(24) } {
    @ends_at(result, hour.number + 1)
  }

  if @parts.last_where(part => part.start <= hour.of_day()) is some(part) {
    return DatedPart { date: hour.date(), name: part.name }
  }

  DatedPart { date: hour.plus(-24).date(), name: @parts[@parts.size - 1].name }
}

fn Calendar.name_part(self, phrase: AtPart, hour: Hour, days: DayNames) -> Text {
  claim result == @part_words(phrase, @part_at(hour), days)

  part = @part_at(hour)
  phrase.fill(slot => if slot is :day { @name_day(part.date, days) } else { part.name })
}

fn Calendar.name_hour(self, phrase: AtHour, hour: Hour, days: DayNames) -> Text {
  claim @is_clock_time(result, phrase, hour.number, days)

  day = @name_day(hour.date(), days)
  clock = hour.of_day().zero_pad(2)
  phrase.fill(slot => if slot is :day { day } else { clock })
}

fn Calendar.name_day(self, date: time.Date, days: DayNames) -> Text {
  claim result == @day_words(date, days)

  weekday = @weekdays[date.weekday() - 1]
  if days is :weekdays { return weekday }
  @dated_day.fill(slot => match slot {
    :date => "{date.day}"
    :month => @months[date.month - 1]
    else => weekday
  })
}
