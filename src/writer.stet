// Puts a plan into the forecasters' words, within their lengths.
import ./fitting { Sentence, Wordings }
import ./forecast { District, Forecast }
import ./merging { Timing }
import ./period { Period }
import ./planning { Finding, Statement }
import ./setup { Setup, Style }
import ./template { Template }

// `what` names a text whose limit has no room for what must be said.
pub data NoRoom { what: Text, limit: Size, needed: Int }

pub NoRoom is Shown {
  fn text(self) -> Text {
    "{@what} needs at least {@needed} characters for what must be said, but its limit is {@limit}"
  }
}

pub fn bulletin(given: Setup, predicted: Forecast) -> Text {
  claim if succeeds {
    keeps_promises(result, given, given.bulletin, predicted.districts)
  }

  write("the bulletin", given, given.bulletin, predicted.period, predicted.districts)
}

pub fn radio_script(given: Setup, predicted: Forecast) -> Text {
  claim if succeeds {
    keeps_promises(result, given, given.radio, predicted.districts)
  }

  write("the radio script", given, given.radio, predicted.period, predicted.districts)
}

// A message is planned for its district alone, so its times owe nothing to a merge.
pub fn message(given: Setup, hours: Period, district: District) -> Text {
  claim if succeeds { keeps_promises(result, given, given.message, [district]) }

  write("the message for {district.name}", given, given.message, hours, [district])
}

// The text is within its limit, and has the name of the worst band in these districts.
spec fn keeps_promises(text: Str, given: Setup, style: Style, districts: [District]) -> Bool {
  text.char_count() <= style.limit and every band, step in given.bands {
    if planning.is_worst(districts, band) { text.contains(step.name) }
  }
}

// Where each sentence is told. Details follow the notice in order of time.
const opening_position = -3
const lead_position = -2
const notice_position = -1

fn write(what: Str, given: Setup, style: Style, hours: Period, districts: [District]) -> Text {
  claim if succeeds { keeps_promises(result, given, style, districts) }

  starts_part = List.filled_by(hours.size, at => given.times.starts_part(hours.first.plus(at)))
  timing = Timing { lasting_hours: given.lasting_hours, similar_hours: given.similar_hours }
  plan = planning.plan(districts, starts_part, timing)
  context = Context { given, style, hours, districts }

  var required = List<Sentence>()
  if plan.lead is some(lead) { required.push(context.sentence(lead, lead_position)) }
  if plan.notice is some(notice) { required.push(context.notice(notice)) }
  if context.frame(style.opening, opening_position) is some(opening) { required.push(opening) }
  if context.frame(style.closing, hours.size) is some(closing) { required.push(closing) }
  details = plan.details.map(detail => context.sentence(detail, detail.span.start))

  fitting.fit(required, details, style.separator, style.limit) catch e {
    fail NoRoom { what, limit: style.limit, needed: e.needed }
  }
}

data Context { given: read Setup, style: read Style, hours: Period, districts: [District] }

fn Context.sentence(self, statement: Statement, position: Int) -> Sentence {
  Sentence { wordings: @wordings(statement), position }
}

// What's missing throughout also has gaps, and those wordings may leave out the place and time.
fn Context.notice(self, statement: Statement) -> Sentence {
  vague = @wordings(Statement { ..statement, finding: :gaps })
  wordings = if statement.finding is :missing { @wordings(statement) + vague } else { vague }
  Sentence { wordings, position: notice_position }
}

// An opening or a closing is about all the districts and the whole period, and gives its dates.
fn Context.frame(self, phrase: [Template], position: Int) -> Sentence? {
  if phrase.is_empty() { return none }
  places = @given.places.describe(@districts.map(district => district.name))
  when = @given.times.describe(@hours, @hours.whole(), :dates)
  wordings =
    phrase.map(wording => wording.fill(slot => if slot is :places { places } else { when }))
  Sentence { wordings, position }
}

fn Context.wordings(self, statement: Statement) -> Wordings {
  claim if statement.finding.band() is some(band) {
    band < @given.bands.size
      and every wording in result { wording.contains(@given.bands[band].name) }
  }

  places = @given.places.describe(statement.districts.sorted().map(at => @districts[at].name))
  when = @given.times.describe(@hours, statement.span, @given.times.day_names(@hours))
  band = statement.finding.band().map(each => @given.bands[each].name)
  phrase_for(@style, statement.finding).map(wording => wording.fill(slot => match slot {
    :band => band else panic("only a band's phrase has this slot")
    :places => places
    else => when
  }))
}

fn phrase_for(style: Style, finding: Finding) -> List<Template> {
  claim result.size > 0
  claim if finding.band() is not none {
    every wording in result { wording.has(:band) }
  }

  match finding {
    :worst(_) => style.worst
    :worst_at_times(_) => style.worst_at_times
    :worst_known(_) => style.worst_known
    :air(:rise, _) => style.rise
    :air(:fall, _) => style.fall
    :air(:steady, _) => style.steady
    :air(:at_times, _) => style.at_times
    :missing => style.missing
    :gaps => style.gaps
  }
}
