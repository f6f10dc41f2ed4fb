# Notes

## Open questions
- **Should an alert's `hours` have an upper limit?** It has none, since the owner gave none. Rule 15
  takes for granted that a file can be that long, but no file has over about 87 million hours, from
  the year 1 to 9997. So a slip such as 2400 for 24 is accepted, and so is a billion.

## Rules that must always hold
1. However short a text is, it names the worst band that's forecast for its districts.
2. No sentence understates: no hour that it describes is worse than the band that it names.
3. A region is named only when the sentence holds for every district in it.
4. An hour with no forecast is never described as clean, and a text with such hours says so.
5. No bulletin, script or message is longer than its limit.
6. No sentence gives a clean band with times that take in a missing hour of one of its districts.
7. A text that tells of a fall in a district also tells of every later peak there that isn't clean.
8. However short a text is, it names every alert that its districts have, and no other, and gives
   each one's advice.
9. An alert names only districts that have it, and its times never stop while one of their stretches
   that meets an alert is still going on in the period.
10. A message that has a clean lead and a missing hour has no times in its opening.
11. A district that's forecast to be worse than clean at any hour of the period always gets its
    message. So does one that has a missing hour or an alert.
12. `--skip-clean` changes no word of any bulletin, script or message that's printed.
13. A stale file raises no alert: a `--from` that's later than the file's latest row is refused.
14. A text that has a detail on clean air also tells of every peak that's neither clean nor in the
    lead's band.
15. Every alert in a setup that's accepted can be raised.
16. No hour counts toward an alert if 48 missing hours in a row lie between it and the period.
17. Merging never drops an hour of bad air, and never carries bad air on into a district's later
    clean spell.

## Other rules
- A text has its opening, the lead, the alerts from the highest down, each followed by its advice,
  the notice of missing hours, details in order of time, and then its closing.
- Details are ranked in this order:
  1. The worst air of each district that the lead leaves out, if it isn't clean.
  2. Other peaks that are neither clean nor in the lead's band.
  3. The worst air of each district that the lead leaves out, if it's clean.
  4. Other clean peaks, and the ends of lasting falls.
  5. Closer times for the lead, then closer times for the notice, and then the rest.

  Within 1, 2 and 3, the worse band goes first, and then the one with more districts. Elsewhere it's
  the other way round. Ties go to the earlier. A merged detail ranks as the highest of its spells.
- A peak is a spell with no worse one next to it, so it may be a spike, or border on missing hours.
- Details are added by rank until one doesn't fit. None is added if the lead or an alert had to be
  shortened.
- Room for longer wordings goes to the lead, then the alerts from the highest down, the notice, the
  advice from the highest down, the opening and the closing.
- An alert's `hours` may be more than the period has.
- In a setup with no alerts, an `alert` phrase is checked but not used, and any advice is refused.
- If a limit has no room for what must be said, the command prints no text, exits with 1, and says
  how many characters it needs.
- A character is a Unicode code point, so 霾 counts as one, though an SMS gateway may count an emoji
  as two. The radio script's length is in characters too.
- A part of the day goes by its worst hour, so one bad hour can make a whole afternoon "heavy at
  times". A rise or a fall also has to be one from the part before. So heavy air after a part with
  one severe hour is never a rise, and may be an easing, even if clean hours came between.
- The worst band "comes and goes" when a district leaves it for `lasting_hours` in a row and then
  comes back to it, even inside a part of the day. The lead is then `worst_at_times`. A detail only
  has to last once, so its band may come and go in a `rise`, `fall` or `steady`.
- A dip shorter than `lasting_hours` between two spells of one band isn't mentioned. A spike is
  never smoothed away.
- No rise or fall is claimed across missing hours, or unless it's known to last. Each is measured
  from the air that lasted, so a spike isn't followed by a fall, but smog with spikes on top is.
- Only details with the same band and trend, and an hour in common, are merged. A merged rise or
  spike runs from the first district's start to the last one's end. Unless it's clean, there's no
  merge if that would take in any hour of a later clean spell of one of its districts. It may start
  early for a district, or run on into milder air that isn't clean. The lead and the alerts aren't
  merged details, so their times may take in a district's clean spell.
- A merged fall or steady spell has just the hours that all its districts share, so there's no merge
  if that would cut short a spell that isn't clean, or a district's worst air, even if that's clean.
- A merged sentence holds for a district that reaches the band within the sentence's times, and has
  no worse or missing hour in them. So one district may turn heavy up to `similar_hours` later than
  the sentence's start, and that many hours at each end of a clean fall or steady spell may go
  untold.
- Larger regions are named first, and a region is used only where it replaces two districts or more.
- A time that starts or ends inside a part of the day, as at missing hours, is given by the clock.
- Days go by their weekdays, but have dates in an opening or a closing, and wherever the period
  could mention the same weekday in two weeks.
- A file with no rows is refused without `--from`. With any `--from`, all of its hours are missing.
- A time with a zone or with minutes is refused, as are a repeated hour and an unknown column.
- A final line break is LF or CR LF. A forecast that's cut off between two rows is accepted, and the
  lost rows are missing. One that's cut off inside a character is refused for not being UTF-8.
- A mark for missing that's a number matches any spelling of it, so `-999` matches `-999.0`.
- Spaces around a cell, a column's name or a mark for missing are ignored. Wide spaces and digits
  count as plain ones in a mark, and are refused in a value.
