// Puts a plan into the forecasters' words, within their lengths.
import ./alerts { Raised }
import ./calendar { DayNames }
import ./fitting { Sentence, Wordings }
import ./forecast { District, Forecast }
import ./merging { Timing }
import ./period { Period, Span }
import ./planning { Finding, Statement }
import ./setup { Setup, Style }
import ./story { Trend }
import ./template { Name, Slot, Template }

part promises

// A message's opening runs on into its lead. That of a bulletin or a script is a sentence apart.
pub type Form = city | message

// `what` names a text whose limit has no room for what must be said.
pub data NoRoom { what: Text, limit: Size, needed: Int }

pub NoRoom is Shown {
  fn text(self) -> Text {
    "{@what} needs at least {@needed} characters for what must be said, but its limit is {@limit}"
  }
}

pub fn bulletin(given: Setup, predicted: Forecast) -> Text {
  claim if succeeds {
    keeps_promises(result, given, given.bulletin, predicted.period, predicted.districts)
  }

  write("the bulletin", :city, given, given.bulletin, predicted.period, predicted.districts)
}

pub fn radio_script(given: Setup, predicted: Forecast) -> Text {
  claim if succeeds {
    keeps_promises(result, given, given.radio, predicted.period, predicted.districts)
  }

  write("the radio script", :city, given, given.radio, predicted.period, predicted.districts)
}

// A message is planned for its district alone, so its times owe nothing to a merge.
pub fn message(given: Setup, hours: Period, district: District) -> Text {
  claim if succeeds {
    keeps_promises(result, given, given.message, hours, [district])
  }

  write("the message for {district.name}", :message, given, given.message, hours, [district])
}

// Where each sentence is told. Details follow the notice in order of time.
const opening_position = Int.min_value()
const lead_position = opening_position + 1
const notice_position = -1

// Higher alerts come earlier, and each leaves the next position for its advice.
fn alert_position(alert: Raised) -> Int { notice_position - 2 * (alert.rank + 1) }

fn write(
  what: Str,
  form: Form,
  given: Setup,
  style: Style,
  hours: Period,
  districts: [District],
) -> Text {
  proved require says_when_and_where(style, districts)
  claim if succeeds { keeps_promises(result, given, style, hours, districts) }

  starts_part = List.filled_by(hours.size, at => given.times.starts_part(hours.first.plus(at)))
  timing = Timing { lasting_hours: given.lasting_hours, similar_hours: given.similar_hours }
  plan = planning.plan(districts, starts_part, timing, given.worst_clean())
  raised = alerts.raise(districts, given.thresholds(), starts_part)
  context = Context { given, style, hours, districts }

  // An opening that runs on into a clean lead mustn't put back the times that the lead left out.
  is_untimed = form is :message
    and plan.lead is some(first)
    and planning.is_clean_over_gap(districts, first, given.worst_clean())
  openings = usable(style.opening, is_untimed)

  var required = List<Sentence>()
  if plan.lead is some(lead) { required.push(context.sentence(lead, lead_position)) }
  required.append(raised.map(alert => context.alert(alert)))
  top = required.size  // These have to be in full before any detail is told.
  if plan.notice is some(notice) { required.push(context.notice(notice)) }
  required.append(raised.map(alert => context.advice(alert)))
  if context.frame(openings, opening_position) is some(opening) { required.push(opening) }
  if context.frame(style.closing, hours.size) is some(closing) { required.push(closing) }
  details = plan.details.map(detail => context.sentence(detail, detail.span.start))

  // Every wording is true, so the promises are kept whichever of them there's room for.
  prove starts_part == context.part_starts()
  prove if plan.lead is not none {
    every wording in required[0].wordings { context.is_lead(wording) }
      and context.is_full_lead(required[0].wordings[0])
  }

  prove every sentence in required {
    every wording in sentence.wordings { context.is_essential(wording) }
  }

  prove context.are_true(required) and context.are_true(details)
  prove context.has_essentials(required)
  prove every told: List<Text> {
    if fitting.is_selection(told, required, top, details) {
      context.is_whole_truth(told) and context.puts_worst_first(told)
    }
  }

  fitting.fit(required, top, details, style.separator, style.limit) catch e {
    fail NoRoom { what, limit: style.limit, needed: e.needed }
  }
}

data Context { given: read Setup, style: read Style, hours: Period, districts: [District] }

fn Context.sentence(self, statement: Statement, position: Int) -> Sentence {
  Sentence { wordings: @wordings(statement), position }
}

// What's missing throughout also has gaps, and those wordings may leave out the place and time.
fn Context.notice(self, statement: Statement) -> Sentence {
  proved require planning.is_notice(@districts, statement)
  claim every wording in result.wordings { @is_notice(wording) }

  vague = @wordings(Statement { ..statement, finding: :gaps })
  wordings = if statement.finding is :missing { @wordings(statement) + vague } else { vague }
  Sentence { wordings, position: notice_position }
}

fn Context.alert(self, alert: Raised) -> Sentence {
  name = @given.alerts[alert.rank].name
  places = @places(alert.districts)
  when = @given.times.describe(@hours, alert.span, @given.times.day_names(@hours))
  phrase = @style.alert else panic("a setup with alerts has a phrase for them")
  wordings = phrase.map(wording => wording.say(name, places, when))
  Sentence { wordings, position: alert_position(alert) }
}

fn Context.advice(self, alert: Raised) -> Sentence {
  phrase = @style.advice.get(@given.alerts[alert.rank].name) else panic("each alert has advice")
  wordings = phrase.map(wording => wording.say("", "", ""))
  Sentence { wordings, position: alert_position(alert) + 1 }
}

// An opening or a closing is about all the districts and the whole period, and gives its dates.
fn Context.frame(self, phrase: [Template], position: Int) -> Sentence? {
  claim (result is none) == phrase.is_empty()
  claim if result is some(sentence) {
    every wording in sentence.wordings { @is_frame(wording, phrase) }
  }

  if phrase.is_empty() { return none }
  places = @given.places.describe(@districts.map(district => district.name))
  when = @given.times.describe(@hours, @hours.whole(), :dates)
  wordings = phrase.map(wording => wording.say("", places, when))
  Sentence { wordings, position }
}

fn Context.wordings(self, statement: Statement) -> Wordings {
  claim every wording in result { @tells(wording, statement) }
  claim @tells_in_full(result[0], statement)
  claim if statement.finding.band() is some(band) {
    band < @given.bands.size
      and every wording in result { wording.contains(@given.bands[band].name) }
  }

  places = @places(statement.districts)
  when = @given.times.describe(@hours, statement.span, @given.times.day_names(@hours))
  band = statement.finding.band().map(each => @given.bands[each].name)

  // Only `worst_known` can span missing hours, and it always has a wording with no times.
  is_untimed = planning.is_clean_over_gap(@districts, statement, @given.worst_clean())
  usable(phrase_for(@style, statement.finding), is_untimed)
    .map(wording => wording.say(band else "", places, when))
}

fn Context.places(self, positions: [Size]) -> Text {
  claim @names(result, positions)

  @given.places.describe(positions.sorted().map(at => @districts[at].name))
}

fn usable(phrase: [Template], is_untimed: Bool) -> List<Template> {
  phrase.filter(wording => not (is_untimed and wording.has(:when)))
}

fn phrase_for(style: Style, finding: Finding) -> List<Template> {
  claim result == promised_phrase(style, finding)
  claim result.size > 0
  claim every wording in result { wording.has(:band) == (finding.band() is not none) }

  match finding {
    :worst(_) => style.worst
    :worst_at_times(_) => style.worst_at_times
    :worst_known(_) => style.worst_known
    :air(:rise, _) => style.rise
    :air(:fall, _) => style.fall
    :air(:steady, _) => style.steady
    :air(:at_times, _) => style.at_times
    :missing => style.missing
    :gaps => style.gaps
  }
}

spec fn Context.are_true(self, sentences: [Sentence]) -> Bool {
  every sentence in sentences {
    every wording in sentence.wordings { @is_true(wording) }
  }
}

// All that must be said is required, and is said by each of its wordings.
spec fn Context.has_essentials(self, required: [Sentence]) -> Bool {
  (planning.leads(@districts, none) or any sentence in required {
    every wording in sentence.wordings { @is_lead(wording) }
  })
    and (not planning.has_gaps(@districts) or any sentence in required {
      every wording in sentence.wordings { @is_notice(wording) }
    })
    and (@style.opening.is_empty() or any sentence in required {
      every wording in sentence.wordings { @is_frame(wording, @style.opening) }
    })
    and (@style.closing.is_empty() or any sentence in required {
      every wording in sentence.wordings { @is_frame(wording, @style.closing) }
    })
}
