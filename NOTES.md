# Notes

## Rules that must always hold
1. However short a text is, it names the worst band that's forecast for its districts.
2. No sentence understates: no hour that it describes is worse than the band that it names.
3. A region is named only when the sentence holds for every district in it.
4. An hour with no forecast is never described as clean, and a text with such hours says so. No
   sentence gives a clean band with times that take in a missing hour of one of its districts, and a
   message that has a clean lead and a missing hour has no times in its opening.
5. No bulletin, script or message is longer than its limit.
6. Good news never crowds out a peak of smog. A text that tells of a fall in a district also tells of
   every later peak there that isn't clean. One that has a detail on clean air also tells of every
   peak that's neither clean nor in the lead's band.
7. However short a text is, it names every alert that its districts have, and no other, and gives
   each one's advice. An alert names only districts that have it, and its times never stop while one
   of their stretches that meets an alert is still going on in the period.
8. A district always gets its message if it has an alert, or if any hour of the period is missing or
   worse than clean. `--skip-clean` changes no word of any bulletin, script or message that's printed.
9. No hour counts toward an alert if 48 missing hours in a row lie between it and the period. A
   `--from` that's later than the file's latest row is refused, so that a stale file raises no alert.
10. In a setup that's accepted, no alert is always hidden by a later one.
11. Merging never drops an hour of bad air, and never carries bad air on into a district's later
    clean spell.

## Other rules
- A text has its opening, the lead, the alerts from the highest down, each followed by its advice,
  the notice of missing hours, details in order of time, and then its closing.
- The lead is about just the districts that reach the worst band. Its times take in every hour that
  does, and begin and end in parts of the day that have such an hour.
- With no hour missing, the lead is `worst` if each of its districts reaches the band in the first and
  the last part of the day that it covers, and the band fills the lead's times there, or else lasts
  for `lasting_hours` and has no break as long as that, even inside a part of the day. Otherwise it's
  `worst_at_times`.
- The notice is about just the districts with missing hours, from the first such hour to the last.
  It's `missing` only if all of those hours are.
- A detail that gives a band holds for each of its districts: in its times, no hour is missing or
  worse, and at least one is in that band.
- Details are ranked in this order:
  1. The worst air of each district that the lead leaves out, if it isn't clean.
  2. Other peaks that are neither clean nor in the lead's band.
  3. The worst air of each district that the lead leaves out, if it's clean.
  4. Other clean peaks, and the ends of lasting falls.
  5. Closer times for the lead, then closer times for the notice, and then the rest.

  Within 1, 2 and 3, the worse band goes first, and then the one with more districts. Elsewhere it's
  the other way round. Ties go to the earlier. A merged detail ranks as the highest of its spells.
- A peak may be a spike, or border on missing hours.
- Details are added by rank until one doesn't fit. None is added if the lead or an alert had to be
  shortened.
- Room for longer wordings goes to the lead, then the alerts from the highest down, the notice, the
  advice from the highest down, the opening and the closing.
- In a setup with no alerts, an `alert` phrase is checked but not used, and any advice is refused.
- A character is a Unicode code point, so 霾 counts as one, though an SMS gateway may count an emoji
  as two. The radio script's length is in characters too.
- A spell is a rise or steady only if its band lasts, or fills it. It only has to last once, so the
  band may come and go in a `rise`, `fall` or `steady`.
- A dip shorter than `lasting_hours` between two spells of one band isn't mentioned. A spike is
  never smoothed away.
- No rise or fall is claimed across missing hours, or unless it's known to last. Each is measured
  from the air that lasted, so a spike isn't followed by a fall, but smog with spikes on top is. It
  also has to be one from the worst hour of the part of the day before, so heavy air after a part
  with one severe hour is never a rise.
- Only details with the same band and trend, and an hour in common, are merged.
- A merged rise or spike runs from the first district's start to the last one's end. So it may start
  up to `similar_hours` early for a district, or run on into milder air. Unless it's clean, there's no
  merge if that would take in any hour of a later clean spell of one of its districts. The times of
  the lead and the alerts may take in such a spell.
- A merged fall or steady spell has just the hours that all its districts share, so up to
  `similar_hours` at each end of a clean spell may go untold. There's no merge if that would cut short
  a spell that isn't clean, or a district's worst air, even if that's clean.
- Larger regions are named first, and a region is used only where it replaces two districts or more.
- A time that starts or ends inside a part of the day, as at missing hours, is given by the clock.
- Days go by their weekdays, but have dates in an opening or a closing, and wherever the period
  could mention the same weekday in two weeks.
- A file with no rows is refused without `--from`. With any `--from`, all of its hours are missing.
- A time with a zone or with minutes is refused, as are a repeated hour and an unknown column.
- A final line break is LF or CR LF. A forecast that's cut off between two rows is accepted, and the
  lost rows are missing. One that's cut off inside a character is refused for not being UTF-8.
- A mark for missing that's a number matches any spelling of it, so `-999` matches `-999.0`.
- Spaces around a cell, a column's name or a mark for missing are ignored. Wide spaces and digits
  count as plain ones in a mark, and are refused in a value.
