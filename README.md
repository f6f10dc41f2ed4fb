# Smog Bulletins In Words

`smog` turns hourly district forecasts into a full bulletin, a radio script and a short message for
each district, all within set lengths. It finds lasting rises and falls, merges districts with
similar stories, says the worst first, raises alerts with their health advice, and drops the least
important sentences until the text fits.

    stet release -o out/smog
    out/smog examples/beijing.json examples/episode.csv
    out/smog examples/beijing.json examples/episode.csv --only radio --from 2027-01-08T18:00
    out/smog examples/beijing-zh.json examples/episode-zh.csv --only messages

The first run prints [examples/episode.txt](examples/episode.txt), from made-up numbers. It has:

    Pollution will be severe in the south from Friday evening through Saturday afternoon.
    Orange alert for the south from Friday afternoon through Saturday afternoon.
    Everyone there should avoid exercise outdoors, and wear a mask outside.
    It will build to heavy levels in the urban districts from Friday evening through Saturday afternoon.
    It will have eased to minimal levels in all districts on Saturday night.

- `--only bulletin`, `--only radio` or `--only messages` prints just that, with no title. Messages
  come one to a line, in the order of the setup's districts.
- `--from HOUR` begins the period there, and rows that are outside it count only toward alerts.
  Without it, the period begins at the earliest row, and a row past its end is an error. An `HOUR`
  that's later than the file's latest row is refused, so that a stale file can't raise an alert. Any
  row counts for that, whatever its cells hold.
- `--skip-clean` leaves out the messages of districts with [clean air](#clean-air).

It exits with 1 if a limit has no room for what must be said, with 2 for bad input, and with 3 if
output was lost. After 1 or 2, nothing has been printed but the reason.

## The forecast
A CSV file in UTF-8, with a row for each hour on the local clock, and a column for each district:

    time,Dongcheng,Xicheng
    2027-01-08T06:00,48,51.5
    2027-01-08T07:00,,NA

An empty cell, one of the setup's `missing_marks`, an absent row and an absent column are all
missing. Any other cell has to be a number from 0 up. Rows and columns may come in any order.
The file has to end with a line break, since one that doesn't may have been cut off.

## The setup
A JSON file, which holds every word of the texts. Start from a copy of
[examples/beijing.json](examples/beijing.json), or of [the Chinese one](examples/beijing-zh.json).

| Field | What it sets |
|-|-|
| `hours` | The length of the period, up to a year. |
| `lasting_hours` | How long a change has to hold to be a rise or a fall. The default is 3. |
| `similar_hours` | How far apart districts' starts, and their ends, may be in one detail. The default is 6, and 0 merges only equal times. |
| `missing_marks` | Cells that mean "no prediction", such as `NA` or `-999`. |
| `bands` | The severity bands, best first. Each includes its `up_to`, and the last has none. |
| `clean_through` | The name of a band. It and all better ones are clean. By default, only the first is. |
| `alerts` | Optional, lowest first. Each has a `name` of its own, a `band` that isn't clean, and `hours` from 1 up. See [Alerts](#alerts). |
| `places` | The districts, named groups of them, which may overlap, and the words that join a list. |
| `times` | The parts of the day, and the phrases for a span. A part lasts until the next one starts, so 02:00 on Saturday may be Friday night. |
| `bulletin`, `radio`, `message` | A `limit` in characters, the `separator` between sentences, and the phrases below. |

Each phrase is a list of wordings, and the first that fits is used. So end each phrase that's always
said with a short wording. Slots in brackets may be left out, and so may `{places}` in any phrase of
a message but its opening. The first wording of each lead, and of `alert`, needs its `{when}`,
though, and outside a message its `{places}`.

Each `worst_known` also needs a wording without `{when}`. If the lead's band is clean, and its times
would take in a missing hour of one of its districts, it uses only such wordings. The first of them
then counts as the lead in full, so details may follow it, even if it has no `{places}`. If a
message has a clean lead and any missing hour, its opening uses only its own wordings without
`{when}`, so it always needs one too.

| Phrase | What it says | Slots |
|-|-|-|
| `opening`, `closing` | Always said, if given. A message needs an opening. | [`{places}` `{when}`] |
| `worst` | The lead, which is always said: the worst band, in one shared spell. | `{band}` [`{places}` `{when}`] |
| `worst_at_times` | The lead, if that band comes and goes, or its times differ by district. | the same |
| `worst_known` | The lead, if any hour is missing. Word it so that it speaks only of known hours. | the same |
| `alert` | An alert, which is always said. It's needed if there are `alerts`. | `{alert}` [`{places}` `{when}`] |
| `advice` | An object with a phrase for each alert's name, and no other. It always follows its alert. | none |
| `rise`, `fall` | A detail: a lasting change to this band. | `{band}` `{places}` `{when}` |
| `steady` | A detail: the air is in this band, with no lasting change. | the same |
| `at_times` | A detail: the air only touches this band. | the same |
| `missing` | All of these hours are missing. | `{places}` `{when}` |
| `gaps` | Some hours are missing. If any are, this or `missing` is always said. | [`{places}` `{when}`] |

## Alerts
For each alert, a district's *stretch* starts at an hour in that alert's band or worse. It ends only
where `lasting_hours` known, milder hours in a row begin, so a short dip, missing hours and the end
of the file don't end it. It meets the alert if at least `hours` of its hours are in that band or
worse. Stretches are found in the rows outside the period too, and those wholly outside it are
ignored.

Nobody knows what the air did in a long gap. So where a district has 48 missing hours in a row, all
outside the period, its hours on the far side of them don't count toward alerts. That holds before
the period and after it, and for absent rows, empty cells and marks alike. Hours inside the period
never count toward the 48, and missing ones there never end a stretch.

A district has one alert: the highest that any of its stretches meets. A text has a sentence for
each alert that its districts have, which names just those districts. Its times run from the
earliest start to the latest end of their stretches that meet any alert, widened to whole parts of
the day, and cut to the period.

Alerts rank by their order in the setup, lowest first. A setup is refused if one of them could never
be raised, because a later one has the same or a milder band, and the same or fewer hours. A later
alert may have a milder band with more hours, or a worse band with fewer.

## Clean air
A district is *all clear* if every hour of the period is known and clean, going by `clean_through`,
and it has no alert. `--skip-clean` leaves out just those districts' messages, so no message means
clean air. One worse hour keeps a message, and so does one missing hour. A message that's left out
can't fail for lack of room. The bulletin and the script still cover every district.

If any message is left out, the full output ends with one line, of any length, that says whose:

    == Clean air, so no message ==
    the far north and Haidian

If all are, there's no section of district messages, and `--only messages` prints nothing, not even a
line break, and exits with 0.

## Limits
- A part of the day goes by its worst hour. So one bad hour can make a whole afternoon "heavy at
  times". And after a morning that began severe, the air may be "down to heavy" just as smog returns
  after some clean hours.
- One message with no room stops them all. The command then prints no text, says how many characters
  the message needs, and exits with 1. That isn't clean air, so check the exit code before you take
  no message for good news.
- Without `--from`, nothing notices an old file, or one that has lost its first hours, since the
  period just begins at the earliest row that's there.
- A short text may tell of the final fall, and leave out a long spell of bad air that isn't a peak.
- An alert's `hours` has no upper limit, and may be more than the period has. So a slip such as 2400
  for 24 is accepted, and that alert isn't raised when it should be.

## What's proved, and what's tested
It's proved that nothing is printed if a file is refused, or if any text that's asked for has no
room. Then no district gets its message, however bad its air. So check the exit code before you take
no message for clean air.

These are proved of the printed words, for every run that succeeds. The proofs start from the setup
and the hourly bands as they were read. [src/promises.stet](src/promises.stet) and
[src/main.stet](src/main.stet) have the claims. The *notice* is the sentence that's always said if
hours are missing.
- No bulletin, script or message is longer than its limit.
- There's a message for each district, in order, except that `--skip-clean` leaves out just those
  that are all clear. So a district with an hour that's missing or worse than clean, or with an
  alert, is never left out.
- `--skip-clean` changes no word of any bulletin, script or message that's printed.
- The full output has the clean air section just if a message was left out, and it names just those
  districts. If no message remains, nothing is printed for the messages, not even a title.
- However short a text is, it has its opening and closing, a lead that names the worst band if any
  hour has a forecast, and a notice if any hour is missing. It names each alert that its districts
  have, and gives that alert's advice. It has nothing else but details, and so no other alert.
- An alert is about just the districts that have it. Its times are the fewest whole parts of the
  day, cut to the period, that take in each hour of their stretches that meet any alert.
- The lead is about just the districts that reach the worst band. Its times take in every hour that
  does, and begin and end in parts of the day that have such an hour.
- A text has details only if its lead and its alerts are in their first wordings, and so say when
  and where. A message may leave the place to its opening. A clean lead that can't have times, by
  the next rule, is in its first wording without `{when}` instead, which may have no place.
- No sentence gives a clean band with times that take in a missing hour of one of its districts.
- A message's opening has no times if its worst band is clean, and any hour is missing.
- The lead is `worst_known` exactly when an hour is missing.
- The lead is `worst` only if each of its districts reaches the band in the first and the last part
  of the day that it covers. In each, the band also fills the lead's times, or else lasts for
  `lasting_hours` and has no break as long as that.
- The notice is about just the districts with missing hours, from the first such hour to the last.
  It's `missing` only if all of those hours are.
- A detail gives its time, and its place unless a message's opening does. It holds for each of its
  districts: in its hours, none is missing or worse, and at least one is in its band. If it's
  `missing`, all of them are.
- A sentence's `{places}` name just its districts, and a region only if it has the whole region. Its
  `{when}` names just its hours. A short wording of the lead, an alert or the notice may leave these
  out.
- Days have dates wherever the period could mention one weekday in two weeks.

These are proved of one step, and only tests check that the command passes it the right things. A
*spell* is a run of one district's hours that's told by one band, and a *peak* is a spell with no
worse one next to it.
- A value goes in the first band whose top it doesn't pass.
- Once the forecast is read, each district has an entry, known or missing, for each hour of the
  period. That the entries match the file is only tested.
- Of a district's known hours, just those beyond 48 missing ones outside the period are left out for
  its alerts.
- The check of the regions passes just those with known districts and a name of their own.
- A district meets an alert only if the file has at least `hours` of its hours in that band or
  worse. Its last such stretch stops short of the period's end only at an hour that's known and
  milder.
- A district's spell is a rise or steady only if its band lasts, or fills it.
- Merging loses no spell. It cuts no hours from one that isn't clean, or from one that's the worst
  air of its district. It never carries a band that isn't clean on into a later clean spell of one
  of its districts.
- No fall, and no detail on clean air, ranks ahead of a detail with a peak that's neither clean nor
  in the lead's band. Ranking loses no detail.
- Shortening fails only if the required sentences can't fit. It keeps a detail only if it keeps all
  those of higher rank.

These are only tested:
- Reading the files and the options, including which cells are missing and which hour a row is for.
  So it's only tested that cutting a forecast short can't change an hour's band, and that alerts go
  by all the file's known hours on the near side of any long gap, in order of time.
- That a setup with faulty alerts or advice is refused, as is a `--from` after the latest row, and
  that no alert of a setup that's accepted is always hidden by a later one.
- That a message which is left out can't fail for lack of room.
- The rest of what makes a detail a rise, a fall, steady or at times, which spells are peaks, and
  which districts are merged.
- Which details are told, the rest of their ranking, and the order of the sentences. So it's only
  tested that a district which the lead leaves out hears of its own worst air before any that's
  milder, that a printed text with a fall has every later peak there that isn't clean, and that one
  with a detail on clean air has every peak that isn't clean.
- Which sentences get room for their longer wordings first, and that a message's opening keeps its
  times wherever it may.
- That the lead is `worst`, and the notice `missing`, where they can be.
- That good input is accepted, that the exit codes are right, and that nothing crashes.

The main tests run the command on random setups and grids, read the words of all three kinds of text
back, and check each sentence against the numbers. They vary the limits, the parts of the day, the
regions, `clean_through`, `lasting_hours`, `similar_hours`, the alerts and `--from`, and shuffle or
leave out rows and columns. They check alerts against a slow model that goes hour by hour, with gaps
of about 48 hours too. They check merged details against each district's own message, and
`--skip-clean` against a run without it. Their periods have up to 200 hours and 6 districts. A
script runs a year, 2,000 districts, and ten years of rows before the period.

Nothing checks that the forecasters' own wordings and names mean what they should. A name that's
repeated is refused, but not one that only looks or sounds like another.
