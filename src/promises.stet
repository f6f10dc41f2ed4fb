// What's promised of every finished text. Only claims use these.
part of writer

import ./statements
import ./missing_hours
import ./worst_air

pub spec fn keeps_promises(
  text: Str,
  form: Form,
  given: Setup,
  style: Style,
  hours: Period,
  districts: [District],
) -> Bool {
  opaque
  context = Context { form, given, style, hours, districts }
  text.char_count() <= style.limit
    and every band, step in given.bands {
      if worst_air.is_worst(districts, band) { text.contains(step.name) }
    }
    and every rank, alert in given.alerts {
      if context.is_due(rank) { text.contains(alert.name) }
    }
    and says_when_and_where(style, districts)
    and any told: List<Text> {
      text == told.join(style.separator)
        and context.is_whole_truth(told)
        and context.puts_worst_first(told)
    }
}

// The district's message has to name an alert.
pub spec fn has_any_alert(given: Setup, hours: Period, district: District) -> Bool {
  context = Context { form: :message, given, style: given.message, hours, districts: [district] }
  any rank in 0..given.alerts.size { context.is_due(rank) }
}

// A detail with no time or place would seem to cover worse hours, or missing ones, and the first
// wording of a lead or an alert has them too. Only a text about one district can leave its place to
// the opening.
spec fn says_when_and_where(style: Style, districts: [District]) -> Bool {
  full_wordings_have(style, :when)
    and (full_wordings_have(style, :places)
      or (districts.size == 1 and style.opening.size > 0 and all_have(style.opening, :places)))
}

spec fn full_wordings_have(style: Style, slot: Slot) -> Bool {
  all_have(style.missing, slot)
    and every trend: Trend { all_have(phrase_for_spec(style, :air(trend, 0)), slot) }
    and style.worst[0].has(slot)
    and style.worst_at_times[0].has(slot)
    and style.worst_known[0].has(slot)
    and if style.alert is some(phrase) { phrase[0].has(slot) }
}

spec fn all_have(phrase: [Template], slot: Slot) -> Bool {
  every wording in phrase { wording.has(slot) }
}

// The sentences have all that must be said, and each of them is true.
spec fn Context.is_whole_truth(self, told: [Text]) -> Bool {
  (missing_hours.is_all_missing(@districts) or any sentence in told { @is_lead(sentence) })
    and (not missing_hours.has_gaps(@districts) or any sentence in told { @is_notice(sentence) })
    and every rank in 0..@given.alerts.size {
      if @is_due(rank) {
        any sentence in told { @is_alert(sentence, rank) }
          and any sentence in told { @is_advice(sentence, rank) }
      }
    }
    and (@style.opening.is_empty() or any sentence in told { @is_opening(sentence) })
    and (@style.closing.is_empty() or any sentence in told { @is_closing(sentence) })
    and every sentence in told { @is_true(sentence) }
}

// No text goes into details without its lead in full, which says where and when the air is worst,
// unless that would give a false all-clear. Nor does it without each of its alerts in full.
spec fn Context.puts_worst_first(self, told: [Text]) -> Bool {
  every sentence in told { @is_essential(sentence) } or @has_headlines_in_full(told)
}

spec fn Context.has_headlines_in_full(self, told: [Text]) -> Bool {
  (missing_hours.is_all_missing(@districts) or any sentence in told { @is_full_lead(sentence) })
    and every rank in 0..@given.alerts.size {
      if @is_due(rank) {
        any sentence in told { @is_full_alert(sentence, rank) }
      }
    }
}

spec fn Context.is_true(self, sentence: [u8]) -> Bool {
  @is_essential(sentence) or @is_detail(sentence)
}

spec fn Context.is_essential(self, sentence: [u8]) -> Bool {
  @is_lead(sentence)
    or @is_notice(sentence)
    or any rank in 0..@given.alerts.size {
      @is_due(rank) and (@is_alert(sentence, rank) or @is_advice(sentence, rank))
    }
    or @is_opening(sentence)
    or @is_closing(sentence)
}

spec fn Context.is_lead(self, sentence: [u8]) -> Bool {
  any lead: Statement {
    worst_air.is_lead(@districts, @part_starts(), lead, @given.lasting_hours)
      and @tells(sentence, lead)
  }
}

// The sentence is the lead in the first of its wordings that gives no false all-clear.
spec fn Context.is_full_lead(self, sentence: [u8]) -> Bool {
  any lead: Statement {
    worst_air.is_lead(@districts, @part_starts(), lead, @given.lasting_hours)
      and @tells_in_full(sentence, lead)
  }
}

spec fn Context.tells_in_full(self, sentence: [u8], statement: Statement) -> Bool {
  first = phrase_for_spec(@style, statement.finding)
    .first_where(wording => not @clears_missing_hour(wording, statement))
  first is some(wording) and @fills_in(sentence, wording, statement)
}

// One of the districts has the alert at this position in the setup.
spec fn Context.is_due(self, rank: Int) -> Bool {
  alerts.is_due(@districts, @thresholds(), @hours.size, rank)
}

spec fn Context.thresholds(self) -> [Threshold] {
  @given.alerts.map(alert => Threshold {
    band: @given.bands.find_where(step => step.name == alert.band) else @given.bands.size,
    hours: alert.hours,
    lasting: @given.lasting_hours,
  })
}

spec fn Context.is_alert(self, sentence: [u8], rank: Int) -> Bool {
  @style.alert is some(phrase) and any wording in phrase { @announces(sentence, wording, rank) }
}

spec fn Context.is_full_alert(self, sentence: [u8], rank: Int) -> Bool {
  @style.alert is some(phrase) and @announces(sentence, phrase[0], rank)
}

// The sentence is this wording, with the alert's name, districts and times.
spec fn Context.announces(self, sentence: [u8], wording: Template, rank: Int) -> Bool {
  opaque
  @given.alerts.get(rank) is some(alert) and any raised: Raised {
    raised.rank == rank
      and alerts.is_raised(@districts, @thresholds(), @part_starts(), raised)
      and @says(sentence, wording, alert.name, raised.districts, raised.span)
  }
}

spec fn Context.is_advice(self, sentence: [u8], rank: Int) -> Bool {
  opaque
  @given.alerts.get(rank) is some(alert)
    and @style.advice.get(alert.name) is some(phrase)
    and any wording in phrase { sentence == wording.say_spec("", "", "") }
}

spec fn Context.is_notice(self, sentence: [u8]) -> Bool {
  any notice: Statement {
    missing_hours.is_notice(@districts, notice) and @tells(sentence, notice)
  }
}

spec fn Context.is_detail(self, sentence: [u8]) -> Bool {
  any detail: Statement {
    statements.is_detail(@districts, detail) and @tells(sentence, detail)
  }
}

// Says for each hour of the period whether a part of the day starts there.
spec fn Context.part_starts(self) -> [Bool] {
  range_list(0, @hours.size).map(at => any part in @given.times.parts {
    part.start == (@hours.first.number + at).floor_mod(24)
  })
}

// The sentence is a wording of the right phrase for the statement, and gives no false all-clear.
spec fn Context.tells(self, sentence: [u8], statement: Statement) -> Bool {
  opaque
  any wording in phrase_for_spec(@style, statement.finding) {
    @fills_in(sentence, wording, statement) and not @clears_missing_hour(wording, statement)
  }
}

// In this wording, the statement would give a clean band with times that take in a missing hour.
spec fn Context.clears_missing_hour(self, wording: Template, statement: Statement) -> Bool {
  wording.has(:when)
    and statements.is_clean_over_gap_spec(@districts, statement, @given.worst_clean())
}

// The sentence is this wording, with the statement's band, districts and times.
spec fn Context.fills_in(self, sentence: [u8], wording: Template, statement: Statement) -> Bool {
  opaque
  if statement.finding.band() is some(each) and each >= @given.bands.size { return false }
  band = if statement.finding.band() is some(each) { @given.bands[each].name } else { "" }
  @says(sentence, wording, band, statement.districts, statement.span)
}

// The sentence is this wording, with this name, the districts at these positions and these hours.
spec fn Context.says(
  self,
  sentence: [u8],
  wording: Template,
  name: [u8],
  positions: [Size],
  span: Span,
) -> Bool {
  days: DayNames = if @given.times.is_within_a_week(@hours) { :weekdays } else { :dates }
  any places: Text {
    any when: Text {
      @names(places, positions)
        and @times(when, span, days)
        and sentence == wording.say_spec(name, places, when)
    }
  }
}

// The words mean just these hours of the period.
spec fn Context.times(self, when: [u8], span: Span, days: DayNames) -> Bool {
  first = @hours.first.number
  @given.times.stands_for(when, first + span.start, first + span.end, days)
}

// The words name just the districts at these positions.
spec fn Context.names(self, places: [u8], positions: [Size]) -> Bool {
  any names: List<Name> {
    @given.places.stands_for(places, names)
      and every at in positions {
        @districts.get(at) is some(district) and names.has(district.name)
      }
      and every name in names {
        any at in positions {
          @districts.get(at) is some(district) and district.name == name
        }
      }
  }
}

// A message's opening has no times if its worst band is clean, and any hour is missing.
spec fn Context.is_opening(self, sentence: [u8]) -> Bool {
  any wording in @style.opening {
    @frames(sentence, wording)
      and not (@form is :message and wording.has(:when) and @is_clean_with_gaps())
  }
}

spec fn Context.is_closing(self, sentence: [u8]) -> Bool {
  any wording in @style.closing { @frames(sentence, wording) }
}

spec fn Context.is_clean_with_gaps(self) -> Bool {
  missing_hours.has_gaps(@districts)
    and any band in 0..=@given.worst_clean() { worst_air.is_worst(@districts, band) }
}

// The sentence is this wording of an opening or a closing, about every district and all hours.
spec fn Context.frames(self, sentence: [u8], wording: Template) -> Bool {
  opaque
  any places: Text {
    any when: Text {
      @given.places.stands_for(places, @districts.map(district => district.name))
        and @times(when, Span { start: 0, end: @hours.size }, :dates)
        and sentence == wording.say_spec("", places, when)
    }
  }
}

spec fn phrase_for_spec(style: Style, finding: Finding) -> [Template] {
  match finding {
    :missing => style.missing
    :gaps => style.gaps
    :worst(_) => style.worst
    :worst_at_times(_) => style.worst_at_times
    :worst_known(_) => style.worst_known
    :air(trend, _) => match trend {
      :rise => style.rise
      :fall => style.fall
      :steady => style.steady
      :at_times => style.at_times
    }
  }
}
