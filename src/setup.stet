// All that the forecasters supply, apart from the predictions.
import json { Json }
import ./bands { Band, Scale }
import ./calendar { Calendar }
import ./period { Length }
import ./places { Places }
import ./template { Template }

pub data Setup {
  hours: Length,
  lasting_hours: Length = 3,
  similar_hours: Size = 6,
  missing_marks: List<Text> = [],
  bands: Scale,
  clean_through: Text?,
  places: Places,
  times: Calendar,
  bulletin: CityStyle,
  radio: CityStyle,
  message: MessageStyle,
}
  where clean_through is none or bands.any(step => clean_through == step.name),
    "clean_through must be the name of a band"

Setup is Json { null_is_none = false }

pub fn parse(text: Str) -> Setup {
  setup = json.decode_strict<Setup>(text)
  setup.places.check_regions()
  setup
}

// This band and all better ones are clean.
pub fn Setup.worst_clean(self) -> Band {
  claim if @clean_through is some(name) { @bands.get(result)?.name == name } else { result == 0 }

  name = @clean_through else return 0
  @bands.find_where(step => step.name == name) else panic("clean_through names a band")
}

// The length and the phrases of one kind of text. Each phrase is a list of wordings, from the most
// to the least preferred.
pub data Style {
  limit: Size,
  separator: Separator,
  opening: List<Frame> = [],
  closing: List<Frame> = [],
  worst: Leads,
  worst_at_times: Leads,
  worst_known: PartialLeads,
  rise: Details,
  fall: Details,
  steady: Details,
  at_times: Details,
  missing: Absences,
  gaps: Notices,
}

type Separator = Text
  where template.is_printable(it.replace("\n", "")),
    "can't have control characters, apart from line breaks"

type Frame = Template where it.takes([], [:places, :when]), "may only have \{places} and \{when}"

// No wording may leave out the worst band.
type Lead = Template
  where it.takes([:band], [:places, :when]), "needs \{band}, and may have \{places} and \{when}"

// Without its time, a detail would seem to cover hours that are worse, or missing.
type Detail = Template
  where it.takes([:band, :when], [:places]), "needs \{band} and \{when}, and may have \{places}"

type Absence = Template where it.takes([:when], [:places]), "needs \{when}, and may have \{places}"

// No detail repeats the lead, so a text with room has only the lead to say when the air is worst.
type Leads = List<Lead>
  where it.size > 0 and it[0].has(:when), "needs a first wording that has \{when}"

// A clean band can't be given times that take in a missing hour.
type PartialLeads = Leads
  where it.any(wording => not wording.has(:when)), "needs a wording that has no \{when}"

type Details = List<Detail> where it.size > 0, "needs a wording"
type Absences = List<Absence> where it.size > 0, "needs a wording"
type Notices = List<Frame> where it.size > 0, "needs a wording"

// Without its places, a detail would seem to cover the whole city, and a lead would warn nobody.
type CityStyle = Style
  where it.details_have_places(),
    "needs \{places} in each wording of rise, fall, steady, at_times and missing",
    it.leads_have_places(),
    "needs \{places} in the first wording of worst, worst_at_times and worst_known"

fn Style.details_have_places(self) -> Bool {
  [@rise, @fall, @steady, @at_times].all(phrase => phrase.all(wording => wording.has(:places)))
    and @missing.all(wording => wording.has(:places))
}

fn Style.leads_have_places(self) -> Bool {
  [@worst, @worst_at_times, @worst_known].all(phrase => phrase[0].has(:places))
}

type MessageStyle = Style
  where it.is_one_addressed_line(),
    "needs \{places} in each wording of its opening, and no line break in its separator",
    it.opening.any(wording => not wording.has(:when)),
    "needs a wording of its opening that has no \{when}"

fn Style.is_one_addressed_line(self) -> Bool {
  @opening.size > 0 and @opening.all(wording => wording.has(:places)) and not @separator.has('\n')
}
