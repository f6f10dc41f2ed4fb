# Smog Bulletins In Words

`smog` is a command for forecasters, who have a grid of hourly smog predictions by district while the
public needs a few sentences. It writes a full bulletin, a radio script and a short message for each
district, in the forecasters' own words and within their set lengths. It says the worst first, tells
of similar districts together, and drops the least important sentences until the text fits. It can
also raise alerts, with their health advice.

## A first run
The command reads two files. The *forecast* has the predictions. This is
[examples/small.csv](examples/small.csv):

```
time,Fangshan,Daxing,Miyun
2027-01-08T12:00,90,85,30
2027-01-08T13:00,95,90,32
2027-01-08T14:00,105,100,35
2027-01-08T15:00,120,110,35
2027-01-08T16:00,130,125,40
2027-01-08T17:00,145,140,42
2027-01-08T18:00,170,160,45
2027-01-08T19:00,190,185,45
2027-01-08T20:00,210,200,50
2027-01-08T21:00,220,215,48
```

The *setup* has the names, the phrases and the lengths, and sorts the numbers into *bands* of
severity. [examples/small.json](examples/small.json) says that air is low up to 75, moderate up to
150 and heavy above that. It calls Fangshan and Daxing "the south", and gives the radio script only
130 characters. Run this in the project's folder:

```
stet run src/main.stet -- examples/small.json examples/small.csv
```

It takes a few seconds, and this is all that it prints:

```
== Bulletin ==
Pollution will be heavy in the south on Friday evening.
It will be low in Miyun from Friday afternoon through Friday evening.
It will be moderate in the south on Friday afternoon.

== Radio script ==
Expect heavy pollution in the south on Friday evening. In Miyun, it's low from Friday afternoon through Friday evening.

== District messages ==
Fangshan smog: heavy on Friday evening. Level moderate on Friday afternoon.
Daxing smog: heavy on Friday evening. Level moderate on Friday afternoon.
Miyun smog: low from Friday afternoon through Friday evening.
```

## How a text is made
The hours that a text covers are its *period*. The program cuts each district's period into *spells*,
which are runs of hours that one band can describe. Above, Daxing has a moderate spell and then a
heavy one. A spell with no worse one next to it is a *peak*. The setup says which bands count as
*clean*, and here only low does.

The *lead* is the sentence that gives the worst band, such as "Pollution will be heavy in the south
on Friday evening." It's always said, unless no hour has a prediction. Any alerts are always said
too, and so is a *notice* if any hours are missing.

A *detail* is a further sentence about one spell, or about similar spells of several districts, such
as "It will be moderate in the south on Friday afternoon." Details are told only while there's room,
which is why the radio script above lacks that one.

## Running it
`stet build` writes the program to tmp/main. These runs use made-up numbers for all 16 of Beijing's
districts, with alerts, and the first prints [examples/episode.txt](examples/episode.txt):

    stet build
    tmp/main examples/beijing.json examples/episode.csv
    tmp/main examples/beijing.json examples/episode.csv --only radio --from 2027-01-08T18:00
    tmp/main examples/beijing-zh.json examples/episode-zh.csv --only messages

To make a copy to ship, run `stet release -o out/smog`. That takes minutes, since it proves and tests
the program first.

The command has three options:
- `--only bulletin`, `--only radio` or `--only messages` prints just that, with no title. Messages
  come one to a line, in the order of the setup's districts.
- `--from HOUR` begins the period there, and rows that are outside it count only toward alerts.
  Without it, the period begins at the earliest row, and a row past its end is an error. An `HOUR`
  that's later than the file's latest row is refused, so that a stale file can't raise an alert. Any
  row counts for that, whatever its cells hold.
- `--skip-clean` leaves out the messages of districts with [clean air](#clean-air).

It exits with 1 if a limit has no room for what must be said, with 2 for bad input, and with 3 if
output was lost. After 1 or 2, nothing has been printed but the reason, which for 1 says how many
characters the text needs.

## The forecast
The forecast is a CSV file in UTF-8, with a row for each hour on the local clock, and a column for
each district:

    time,Dongcheng,Xicheng
    2027-01-08T06:00,48,51.5
    2027-01-08T07:00,,NA

An empty cell, one of the setup's `missing_marks`, an absent row and an absent column are all
missing. Any other cell has to be a number from 0 up. Rows and columns may come in any order.
The file has to end with a line break, since one that doesn't may have been cut off.

## The setup
The setup is a JSON file, which holds every word of the texts. Start from a copy of
[examples/beijing.json](examples/beijing.json), or of [the Chinese one](examples/beijing-zh.json).

| Field | What it sets |
|-|-|
| `hours` | The length of the period, up to a year. |
| `lasting_hours` | How long a change has to hold to be a rise or a fall. The default is 3. |
| `similar_hours` | How far apart districts' starts, and their ends, may be in one detail. The default is 6, and 0 merges only equal times. |
| `missing_marks` | Cells that mean "no prediction", such as `NA` or `-999`. |
| `bands` | The severity bands, best first. Each includes its `up_to`, and the last has none. |
| `clean_through` | The name of a band. It and all better ones are clean. By default, only the first is. |
| `alerts` | Optional, lowest first. Each has a `name` of its own, a `band` that isn't clean, and `hours` from 1 up. See [Alerts](#alerts). |
| `places` | The districts, named groups of them, which may overlap, and the words that join a list. |
| `times` | The parts of the day, and the phrases for a span. A part lasts until the next one starts, so 02:00 on Saturday may be Friday night. |
| `bulletin`, `radio`, `message` | A `limit` in characters, the `separator` between sentences, and the phrases below. |

Each phrase is a list of wordings, and the first that fits is used. So end each phrase that's always
said with a short wording. Slots in brackets may be left out, and so may `{places}` in any phrase of
a message but its opening. The first wording of each lead, and of `alert`, needs its `{when}`,
though, and outside a message its `{places}`.

Each `worst_known` also needs a wording without `{when}`. If the lead's band is clean, and its times
would take in a missing hour of one of its districts, it uses only such wordings. The first of them
then counts as the lead in full, so details may follow it, even if it has no `{places}`. If a
message has a clean lead and any missing hour, its opening uses only its own wordings without
`{when}`, so it always needs one too.

| Phrase | What it says | Slots |
|-|-|-|
| `opening`, `closing` | Always said, if given. A message needs an opening. | [`{places}` `{when}`] |
| `worst` | The lead, which is always said: the worst band, in one shared spell. | `{band}` [`{places}` `{when}`] |
| `worst_at_times` | The lead, if that band comes and goes, or its times differ by district. | the same |
| `worst_known` | The lead, if any hour is missing. Word it so that it speaks only of known hours. | the same |
| `alert` | An alert, which is always said. It's needed if there are `alerts`. | `{alert}` [`{places}` `{when}`] |
| `advice` | An object with a phrase for each alert's name, and no other. It always follows its alert. | none |
| `rise`, `fall` | A detail: a lasting change to this band. | `{band}` `{places}` `{when}` |
| `steady` | A detail: the air is in this band, with no lasting change. | the same |
| `at_times` | A detail: the air only touches this band. | the same |
| `missing` | All of these hours are missing. | `{places}` `{when}` |
| `gaps` | Some hours are missing. If any are, this or `missing` is always said. | [`{places}` `{when}`] |

## Alerts
For each alert, a district's *stretch* starts at an hour in that alert's band or worse. It ends only
where `lasting_hours` known, milder hours in a row begin, so a short dip, missing hours and the end
of the file don't end it. It meets the alert if at least `hours` of its hours are in that band or
worse. Stretches are found in the rows outside the period too, and those wholly outside it are
ignored.

Nobody knows what the air did in a long gap. So where a district has 48 missing hours in a row, all
outside the period, its hours on the far side of them don't count toward alerts. That holds before
the period and after it, and for absent rows, empty cells and marks alike. Hours inside the period
never count toward the 48, and missing ones there never end a stretch.

A district has one alert: the highest that any of its stretches meets. A text has a sentence for
each alert that its districts have, which names just those districts. Its times run from the
earliest start to the latest end of their stretches that meet any alert, widened to whole parts of
the day, and cut to the period.

Alerts rank by their order in the setup, lowest first. A setup is refused if one of them would
always be hidden by a later one that has the same or a milder band, and the same or fewer hours. A
later alert may have a milder band with more hours, or a worse band with fewer.

## Clean air
A district is *all clear* if every hour of the period is known and clean, going by `clean_through`,
and it has no alert. `--skip-clean` leaves out just those districts' messages, so no message means
clean air. One worse hour keeps a message, and so does one missing hour. A message that's left out
can't fail for lack of room. The bulletin and the script still cover every district.

If any message is left out, the full output ends with one line, of any length, that says whose:

    == Clean air, so no message ==
    the far north and Haidian

If all are, there's no section of district messages, and `--only messages` prints nothing, not even a
line break, and exits with 0.

## Limits
- A part of the day goes by its worst hour. So one bad hour can make a whole afternoon "heavy at
  times". And after a morning that began severe, the air may be "down to heavy" just as smog returns
  after some clean hours.
- One message with no room stops them all. The command then prints no text, and exits with 1. That
  isn't clean air, so check the exit code before you take no message for good news.
- Without `--from`, nothing notices an old file, or one that has lost its first hours, since the
  period just begins at the earliest row that's there.
- A short text may tell of the final fall, and leave out a long spell of bad air that isn't a peak.
- An alert's `hours` has no upper limit, and may be more than the period has. So a slip such as 2400
  for 24 is accepted, and that alert isn't raised when it should be.

## What's proved, and what's only tested
These are proved of the printed words, for every run that succeeds. The proofs start from the setup
and the hourly bands as they were read. [src/promises.stet](src/promises.stet) and
[src/main.stet](src/main.stet) have the exact claims.
- No bulletin, script or message is longer than its limit.
- However short a text is, it names the worst band, if any hour has one. No sentence understates:
  in its districts and times, no hour is worse than the band that it gives.
- A text with missing hours says so, and no sentence gives a clean band with times that take in a
  missing hour of one of its districts.
- A sentence's places and times mean just its districts and hours, so a region is named only if the
  sentence is about all of it.
- A text names each alert that its districts have, and no other, and gives its advice.
- Each district gets a message, except that `--skip-clean` leaves out just those that are all clear.
  That option changes no word of any bulletin, script or message that's printed.

It's also proved that no text is printed if a file is refused, or if a limit has no room.

Some rules are proved of one step, and only tested in the printed texts. Merging cuts no hour from a
spell of bad air, and never carries it on into a district's later clean spell. Ranking puts each
peak that's neither clean nor in the lead's band ahead of every fall and every detail on clean air.

The rest is only tested. That includes:
- reading the files and the options, such as which cells are missing and which hour a row is for;
- accepting good input and refusing bad, giving the right exit code, and never crashing;
- which spells are rises, falls or peaks, which districts are merged, which details and wordings get
  the room, and the order of the sentences.

The main tests, in [src/scenes/drawn.tests](src/scenes/drawn.tests), run the command on random setups
and forecasts, with periods of up to 200 hours and up to 6 districts, and check each sentence against
the numbers. A script runs a year, 2,000 districts, and ten years of earlier rows. To run every
check, use `stet prove --thorough` and then `stet test --thorough --scripts`.

Nothing checks that the forecasters' own wordings and names mean what they should. A name that's
repeated is refused, but not one that only looks or sounds like another.
