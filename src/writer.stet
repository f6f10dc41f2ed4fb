// Puts a plan into the forecasters' words, within their lengths.
import ./alerts { Raised }
import ./calendar { DayNames }
import ./district_hours { District }
import ./fitting { Position, Sentence, Wordings }
import ./forecast { Forecast }
import ./merging { Timing }
import ./missing_hours
import ./period { Period, Span }
import ./planning { Plan }
import ./setup { Setup, Style }
import ./statements { Finding, Statement }
import ./story { Trend }
import ./stretches { Threshold }
import ./template { Name, Slot, Template }
import ./worst_air

part promises, promise_steps

// A message's opening runs on into its lead. That of a bulletin or a script is a sentence apart.
pub type Form = city | message

// `what` names a text whose limit has no room for what must be said.
pub data NoRoom { what: Text, limit: Size, needed: Int }

pub NoRoom is Shown {
  fn text(self) -> Text {
    "{@what} needs at least {@needed} characters for what must be said, but its limit is {@limit}"
  }
}

pub fn bulletin(given: Setup, predicted: Forecast) -> Text {
  claim if succeeds {
    keeps_promises(result, :city, given, given.bulletin, predicted.period, predicted.districts)
  }

  write("the bulletin", :city, given, given.bulletin, predicted.period, predicted.districts)
}

pub fn radio_script(given: Setup, predicted: Forecast) -> Text {
  claim if succeeds {
    keeps_promises(result, :city, given, given.radio, predicted.period, predicted.districts)
  }

  write("the radio script", :city, given, given.radio, predicted.period, predicted.districts)
}

// A message is planned for its district alone, so its times owe nothing to a merge.
pub fn message(given: Setup, hours: Period, district: District) -> Text {
  claim if succeeds {
    keeps_promises(result, :message, given, given.message, hours, [district])
  }

  write("the message for {district.name}", :message, given, given.message, hours, [district])
}

type Role =
  | opening
  | lead
  | alert(rank: Size)
  | advice(rank: Size)
  | notice
  | detail(Span)
  | closing

// This is the order of a text. Alerts go from the highest down, each with its advice, and details
// go by time.
fn Role.position(self) -> Position {
  match self {
    :opening => (1, 0, 0)
    :lead => (2, 0, 0)
    :alert(rank) => (3, -rank, 0)
    :advice(rank) => (3, -rank, 1)
    :notice => (4, 0, 0)
    :detail(span) => (5, span.start, 0)
    :closing => (6, 0, 0)
  }
}

fn write(
  what: Str,
  form: Form,
  given: Setup,
  style: Style,
  hours: Period,
  districts: [District],
) -> Text {
  proved require says_when_and_where(style, districts)
  proved require can_open_untimed(form, style)
  claim if succeeds { keeps_promises(result, form, given, style, hours, districts) }

  starts_part = List.filled_by(hours.size, at => given.times.starts_part(hours.first.plus(at)))
  timing = Timing { lasting_hours: given.lasting_hours, similar_hours: given.similar_hours }
  plan = planning.plan(districts, starts_part, timing, given.worst_clean())
  raised = alerts.raise(districts, given.thresholds(), starts_part)
  context = Context { form, given, style, hours, districts }
  prove starts_part == context.part_starts()
  prove given.thresholds() == context.thresholds()

  headlines = context.headlines(plan.lead, raised)
  required = headlines + context.other_essentials(plan, raised)
  details = plan.details.map(detail => context.sentence(detail, :detail(detail.span)))

  // Every wording is true, so the promises are kept whichever of them there's room for.
  prove context.names_headlines(required)
  proof keeps_truth(context, required, headlines, details)

  fitting.fit(required, headlines.size, details, style.separator, style.limit) catch e {
    fail NoRoom { what, limit: style.limit, needed: e.needed }
  }
}

data Context {
  form: Form,
  given: read Setup,
  style: read Style,
  hours: Period,
  districts: [District],
}

// The headlines are the lead and the alerts, which have the first call on room.
fn Context.headlines(self, lead: Statement?, raised: [Raised]) -> List<Sentence> {
  proved require worst_air.gives_worst_band(@districts, lead), @are_raised(raised)
  proved require if lead is some(first) {
    worst_air.is_lead(@districts, @part_starts(), first, @given.lasting_hours)
  }

  claim @are_essential(result), @has_headlines(result), @names_headlines(result)
  claim @has_headlines_in_full(result.map(sentence => sentence.wordings[0]))

  var sentences = List<Sentence>()
  if lead is some(first) { sentences.push(@sentence(first, :lead)) }
  spec after_lead = sentences.size
  sentences.append(raised.map(alert => @alert(alert)))
  spec firsts = sentences.map(sentence => sentence.wordings[0])
  prove if lead is not none { @is_full_lead(firsts[0]) }
  prove every band, step in @given.bands {
    if worst_air.is_worst(@districts, band) {
      every wording in sentences[0].wordings { wording.contains(step.name) }
    }
  }

  prove every at, alert in raised {
    @is_full_alert(firsts[after_lead + at], alert.rank)
      and every wording in sentences[after_lead + at].wordings {
        wording.contains(@given.alerts[alert.rank].name)
      }
  }

  sentences
}

// Returns the rest of what must be said, in the order that it's given room.
fn Context.other_essentials(self, plan: Plan, raised: [Raised]) -> List<Sentence> {
  proved require worst_air.gives_worst_band(@districts, plan.lead), @are_raised(raised)
  proved require (plan.notice is not none) == missing_hours.has_gaps(@districts)
  proved require if plan.notice is some(notice) { missing_hours.is_notice(@districts, notice) }
  proved require can_open_untimed(@form, @style)
  claim @are_essential(result), @has_other_essentials(result)

  var sentences = List<Sentence>()
  if plan.notice is some(notice) { sentences.push(@notice(notice)) }
  sentences.append(raised.map(alert => @advice(alert)))
  if @opening(plan.lead) is some(opening) { sentences.push(opening) }
  if @frame(@style.closing, :closing) is some(closing) { sentences.push(closing) }
  sentences
}

fn Context.sentence(self, statement: Statement, role: Role) -> Sentence {
  Sentence { wordings: @wordings(statement), position: role.position() }
}

// What's missing throughout also has gaps, and those wordings may leave out the place and time.
fn Context.notice(self, statement: Statement) -> Sentence {
  proved require missing_hours.is_notice(@districts, statement)
  claim every wording in result.wordings { @is_notice(wording) }

  vague = @wordings(Statement { ..statement, finding: :gaps })
  wordings = if statement.finding is :missing { @wordings(statement) + vague } else { vague }
  Sentence { wordings, position: Role.notice.position() }
}

fn Context.alert(self, alert: Raised) -> Sentence {
  proved require alerts.is_raised(@districts, @thresholds(), @part_starts(), alert)
  claim every wording in result.wordings { @is_alert(wording, alert.rank) }
  claim @is_full_alert(result.wordings[0], alert.rank)
  claim alert.rank < @given.alerts.size
    and every wording in result.wordings { wording.contains(@given.alerts[alert.rank].name) }

  name = @given.alerts[alert.rank].name
  places = @places(alert.districts)
  when = @given.times.describe(@hours, alert.span, @given.times.day_names(@hours))
  phrase = @style.alert else panic("a setup with alerts has a phrase for them")
  wordings = phrase.map(wording => wording.say(name, places, when))
  Sentence { wordings, position: Role.alert(alert.rank).position() }
}

fn Context.advice(self, alert: Raised) -> Sentence {
  claim every wording in result.wordings { @is_advice(wording, alert.rank) }

  phrase = @style.advice.get(@given.alerts[alert.rank].name) else panic("each alert has advice")
  wordings = phrase.map(wording => wording.say("", "", ""))
  Sentence { wordings, position: Role.advice(alert.rank).position() }
}

// An opening that runs on into a clean lead mustn't give it times that take in a missing hour.
fn Context.opening(self, lead: Statement?) -> Sentence? {
  proved require worst_air.gives_worst_band(@districts, lead)
  proved require can_open_untimed(@form, @style)
  claim (result is none) == @style.opening.is_empty()
  claim if result is some(sentence) {
    every wording in sentence.wordings { @is_opening(wording) }
  }

  is_untimed = @form is :message
    and lead?.finding.band() is some(band)
    and band <= @given.worst_clean()
    and @districts.any(district => district.levels.has(none))
  @frame(usable(@style.opening, is_untimed), :opening)
}

// An opening or a closing is about all the districts and the whole period, and gives its dates.
fn Context.frame(self, phrase: [Template], role: Role) -> Sentence? {
  claim (result is none) == phrase.is_empty()
  claim if result is some(sentence) {
    every text in sentence.wordings {
      any wording in phrase { @frames(text, wording) }
    }
  }

  if phrase.is_empty() { return none }
  places = @given.places.describe(@districts.map(district => district.name))
  when = @given.times.describe(@hours, @hours.whole(), :dates)
  wordings = phrase.map(wording => wording.say("", places, when))
  Sentence { wordings, position: role.position() }
}

fn Context.wordings(self, statement: Statement) -> Wordings {
  claim every wording in result { @tells(wording, statement) }
  claim @tells_in_full(result[0], statement)
  claim if statement.finding.band() is some(band) {
    band < @given.bands.size
      and every wording in result { wording.contains(@given.bands[band].name) }
  }

  places = @places(statement.districts)
  when = @given.times.describe(@hours, statement.span, @given.times.day_names(@hours))
  band = statement.finding.band().map(each => @given.bands[each].name)

  // Only `worst_known` can span missing hours, and it always has a wording with no times.
  is_untimed = statements.is_clean_over_gap(@districts, statement, @given.worst_clean())
  usable(phrase_for(@style, statement.finding), is_untimed)
    .map(wording => wording.say(band else "", places, when))
}

fn Context.places(self, positions: [Size]) -> Text {
  claim @names(result, positions)

  @given.places.describe(positions.sorted().map(at => @districts[at].name))
}

fn usable(phrase: [Template], is_untimed: Bool) -> List<Template> {
  phrase.filter(wording => not (is_untimed and wording.has(:when)))
}

fn phrase_for(style: Style, finding: Finding) -> List<Template> {
  claim result == phrase_for_spec(style, finding)
  claim result.size > 0
  claim every wording in result { wording.has(:band) == (finding.band() is not none) }

  match finding {
    :worst(_) => style.worst
    :worst_at_times(_) => style.worst_at_times
    :worst_known(_) => style.worst_known
    :air(:rise, _) => style.rise
    :air(:fall, _) => style.fall
    :air(:steady, _) => style.steady
    :air(:at_times, _) => style.at_times
    :missing => style.missing
    :gaps => style.gaps
  }
}
