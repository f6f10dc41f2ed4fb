// Which hours a listener takes some words to mean. Only claims use these. Hours count from 1970.
part of calendar

// The words mean just the hours from `start` up to `end`.
pub spec fn Calendar.stands_for(self, words: [u8], start: Int, end: Int, days: DayNames) -> Bool {
  opaque
  any part: DatedPart {
    words == @part_words(@in_part, part, days) and @starts_at(part, start) and @ends_at(part, end)
  }
    or any opening: Text {
      any closing: Text {
        words == opening.bytes + @space.bytes + closing.bytes
          and @is_start(opening, start, days)
          and @is_end(closing, end, days)
      }
    }
}

spec fn Calendar.is_start(self, words: [u8], start: Int, days: DayNames) -> Bool {
  @is_clock_time(words, @from_hour, start, days) or any part: DatedPart {
    words == @part_words(@from_part, part, days) and @starts_at(part, start)
  }
}

spec fn Calendar.is_end(self, words: [u8], end: Int, days: DayNames) -> Bool {
  @is_clock_time(words, @until_hour, end, days) or any part: DatedPart {
    words == @part_words(@through_part, part, days) and @ends_at(part, end)
  }
}

spec fn Calendar.is_clock_time(
  self,
  words: [u8],
  phrase: Template,
  hour: Int,
  days: DayNames,
) -> Bool {
  any date: time.Date {
    words == @clock_words(phrase, date, hour.floor_mod(24), days)
      and time.epoch_day(date) == hour.floor_div(24)
  }
}

spec fn Calendar.starts_at(self, named: DatedPart, hour: Int) -> Bool {
  any part in @parts {
    part.name == named.name and hour == time.epoch_day(named.date) * 24 + part.start
  }
}

// A part ends when the next one starts, which for the last is on the next day.
spec fn Calendar.ends_at(self, named: DatedPart, hour: Int) -> Bool {
  any at, part in @parts {
    end = if at + 1 < @parts.size { @parts[at + 1].start } else { @parts[0].start + 24 }
    part.name == named.name and hour == time.epoch_day(named.date) * 24 + end
  }
}

spec fn Calendar.part_words(self, phrase: Template, part: DatedPart, days: DayNames) -> [u8] {
  phrase.fill_spec(slot => if slot is :day { @day_words(part.date, days) } else { part.name.bytes })
}

spec fn Calendar.clock_words(
  self,
  phrase: Template,
  date: time.Date,
  of_day: Int,
  days: DayNames,
) -> [u8] {
  phrase.fill_spec(slot => if slot is :day {
    @day_words(date, days)
  } else {
    zero_padded(of_day, 2)
  })
}

spec fn Calendar.day_words(self, date: time.Date, days: DayNames) -> [u8] {
  weekday = @weekdays[date.weekday() - 1].bytes
  if days is :weekdays { return weekday }
  @dated_day.fill_spec(slot => match slot {
    :date => signed_decimal(date.day)
    :month => @months[date.month - 1].bytes
    else => weekday
  })
}

// No two days that the period could mention are a week apart. Its first hours may belong to the
// night before, and its end may be given as the next midnight.
pub spec fn Calendar.is_within_a_week(self, period: Period) -> Bool {
  first_day = (period.first.number - (@parts.first()?.start else 0)).floor_div(24)
  last_day = (period.first.number + period.size).floor_div(24)
  last_day - first_day < 7
}
