// All that the forecasters supply, apart from the predictions.
import json { Json }
import ./alerts { Alerts }
import ./bands { Band, Scale }
import ./calendar { Calendar }
import ./period { Length }
import ./places { Places }
import ./stretches { Threshold }
import ./template { Template }

pub data Setup {
  hours: Length,
  lasting_hours: Length = 3,
  similar_hours: Size = 6,
  missing_marks: List<Text> = [],
  bands: Scale,
  clean_through: Text?,
  alerts: Alerts = [],
  places: Places,
  times: Calendar,
  bulletin: CityStyle,
  radio: CityStyle,
  message: MessageStyle,
}
  where clean_through is none or bands.any(step => clean_through == step.name),
    "clean_through must be the name of a band"

Setup is Json { null_is_none = false }

pub fn parse(text: Str) -> Setup {
  setup = json.decode_strict<Setup>(text)
  setup.places.check_regions()
  setup.check_alerts()
  setup
}

// This band and all better ones are clean.
pub fn Setup.worst_clean(self) -> Band {
  claim if @clean_through is some(name) { @bands.get(result)?.name == name } else { result == 0 }

  name = @clean_through else return 0
  @band_named(name) else panic("clean_through names a band")
}

// Returns what it takes to meet each alert.
pub fn Setup.thresholds(self) -> List<Threshold> {
  @alerts.map(alert => Threshold {
    band: @band_named(alert.band) else panic("an alert names a band"),
    hours: alert.hours,
    lasting: @lasting_hours,
  })
}

fn Setup.band_named(self, name: Str) -> Band? { @bands.find_where(step => step.name == name) }

// `style` is the name of a kind of text in the setup.
pub type AlertError =
  | unknown_band(at: Size, band: Text)
  | clean_band(at: Size, band: Text)
  | no_phrase(style: Text)
  | no_advice(style: Text, alert: Text)
  | stray_advice(style: Text, name: Text)
  | never_raised(at: Size, name: Text)

pub AlertError is Shown {
  fn text(self) -> Text {
    match self {
      :unknown_band(at, band) => "\"alerts[{at}].band\": \"{band}\" isn't the name of a band"
      :clean_band(at, band) => "\"alerts[{at}].band\": \"{band}\" is clean"
      :no_phrase(style) => "\"{style}.alert\": is needed, since there are alerts"
      :no_advice(style, alert) => "\"{style}.advice\": needs a wording for \"{alert}\""
      :stray_advice(style, name) => "\"{style}.advice\": \"{name}\" isn't one of the alerts"
      :never_raised(at, name) => "\"alerts[{at}]\": \"{name}\" could never be raised, since a later alert has the same or a milder band, and the same or fewer hours; alerts go lowest first"
    }
  }
}

// A fault shows up here, and not on the day that the alert is first needed.
fn Setup.check_alerts(self) {
  for at, alert in @alerts {
    band = @band_named(alert.band) else fail AlertError.unknown_band(at, alert.band)
    if band <= @worst_clean() { fail AlertError.clean_band(at, alert.band) }
  }

  @bulletin.check_alerts("bulletin", @alerts)
  @radio.check_alerts("radio", @alerts)
  @message.check_alerts("message", @alerts)

  // A district has just the last alert that it meets.
  thresholds = @thresholds()
  for at, own in thresholds {
    if thresholds[at + 1..].any(later => later.band <= own.band and later.hours <= own.hours) {
      fail AlertError.never_raised(at, @alerts[at].name)
    }
  }
}

fn Style.check_alerts(self, style: Str, all: Alerts) {
  if all.size > 0 and @alert is none { fail AlertError.no_phrase(style) }
  for alert in all {
    if not @advice.has(alert.name) { fail AlertError.no_advice(style, alert.name) }
  }

  for name, _ in @advice {
    if not all.any(alert => alert.name == name) { fail AlertError.stray_advice(style, name) }
  }
}

// The length and the phrases of one kind of text. Each phrase is a list of wordings, from the most
// to the least preferred.
pub data Style {
  limit: Size,
  separator: Separator,
  opening: List<Frame> = [],
  closing: List<Frame> = [],
  worst: Leads,
  worst_at_times: Leads,
  worst_known: PartialLeads,
  rise: Details,
  fall: Details,
  steady: Details,
  at_times: Details,
  missing: Absences,
  gaps: Notices,
  alert: Announcements?,
  advice: Map<Text, Tips> = Map(),  // This goes by the names of the alerts.
}

type Separator = Text
  where template.is_printable(it.replace("\n", "")),
    "can't have control characters, apart from line breaks"

type Frame = Template where it.takes([], [:places, :when]), "may only have \{places} and \{when}"

// No wording may leave out the worst band.
type Lead = Template
  where it.takes([:band], [:places, :when]), "needs \{band}, and may have \{places} and \{when}"

// Without its time, a detail would seem to cover hours that are worse, or missing.
type Detail = Template
  where it.takes([:band, :when], [:places]), "needs \{band} and \{when}, and may have \{places}"

type Absence = Template where it.takes([:when], [:places]), "needs \{when}, and may have \{places}"

// No wording may leave out the alert's name.
type Announcement = Template
  where it.takes([:alert], [:places, :when]), "needs \{alert}, and may have \{places} and \{when}"

type Tip = Template where it.takes([]), "can't have slots"

// No detail repeats the lead, so a text with room has only the lead to say when the air is worst.
type Leads = List<Lead>
  where it.size > 0 and it[0].has(:when), "needs a first wording that has \{when}"

// A clean band can't be given times that take in a missing hour.
type PartialLeads = Leads
  where it.any(wording => not wording.has(:when)), "needs a wording that has no \{when}"

type Announcements = List<Announcement>
  where it.size > 0 and it[0].has(:when), "needs a first wording that has \{when}"

type Tips = List<Tip> where it.size > 0, "needs a wording"
type Details = List<Detail> where it.size > 0, "needs a wording"
type Absences = List<Absence> where it.size > 0, "needs a wording"
type Notices = List<Frame> where it.size > 0, "needs a wording"

// Without its places, a detail would seem to cover the whole city, and a lead would warn nobody.
type CityStyle = Style
  where it.details_have_places(),
    "needs \{places} in each wording of rise, fall, steady, at_times and missing",
    it.leads_have_places(),
    "needs \{places} in the first wording of worst, worst_at_times and worst_known",
    it.alerts_have_places(), "needs \{places} in the first wording of alert"

fn Style.details_have_places(self) -> Bool {
  [@rise, @fall, @steady, @at_times].all(phrase => phrase.all(wording => wording.has(:places)))
    and @missing.all(wording => wording.has(:places))
}

fn Style.leads_have_places(self) -> Bool {
  [@worst, @worst_at_times, @worst_known].all(phrase => phrase[0].has(:places))
}

fn Style.alerts_have_places(self) -> Bool {
  phrase = @alert else return true
  phrase[0].has(:places)
}

type MessageStyle = Style
  where it.is_one_addressed_line(),
    "needs \{places} in each wording of its opening, and no line break in its separator",
    it.opening.any(wording => not wording.has(:when)),
    "needs a wording of its opening that has no \{when}"

fn Style.is_one_addressed_line(self) -> Bool {
  @opening.size > 0 and @opening.all(wording => wording.has(:places)) and not @separator.has('\n')
}
