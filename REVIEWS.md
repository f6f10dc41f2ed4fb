# Reviews

## 2027-01-08, after `--skip-clean`
No bug was found. These were tried on the built program:
- The 24 given cases, and 30,000 random setups and grids, read back by a checker that shares no
  code with the program. It checked limits, bands, places, times, alerts and their advice, smog that
  returns after a fall, each district's own worst air, and `--skip-clean`.
- Odd cells, times, columns, line ends, options and setups, the same rows twice, and the Chinese
  example cut off at every byte. Also a link, a pipe, its own output as input, and a full disk.
- A year of noisy, flat and patchy hours. It took at most 5 s, but for 21 s with 24 parts to the
  day and a `similar_hours` of a year. A week for 3,000 districts that all merge took 3 s.

### For the owner to decide
Each of these follows the ticket, README.md or NOTES.md, but could hurt a user. The runs use
examples/beijing.json with one or two districts, and begin on a Friday at 06:00 unless they say
otherwise.

1. **A text can say that the air eases just as the smog returns.** With `hours` at 16, take 3 hours
   at 300, 6 at 20 and 7 at 200. The message is "Daxing smog: severe on Friday morning. Down to heavy
   from Friday afternoon through Friday evening." The air is really clean from 09:00 to 15:00, and
   then turns heavy. Should a lasting clean spell count, even if it fills no part of the day?
2. **One message with no room stops every message, and that looks like clean air.** With `hours` at
   24 and a message limit of 45, a day at 20 in Daxing and 100 in Miyun runs well. With Daxing at
   200, `--only messages --skip-clean` exits with 1 and prints no message, not even Miyun's. Only the
   exit code and the error tell that from a clean day, and the limit first fails on a day of smog.
   The example setups have room. Should a limit be checked beforehand, against the worst day?
3. **Without `--from`, nothing notices an old file.** A day at 300 from January 2026 gives "Red alert
   from Friday morning through Friday night", with no date in the message. An old clean file with
   `--skip-clean` gives no message, which now means clean air. Should `--skip-clean` need `--from`?
4. **Old smog can still raise an alert, if the file has any later row.** Take 24 hours at 300, then a
   month of empty rows, with `--from` at the last of them. That gives "Red alert" and "Stay indoors".
   So does a fresh, clean day after that month, if its first hour is missing: "worst known is
   minimal, from 07:00 on Monday through Monday night. Red alert on Monday morning." Should a long
   enough gap end a stretch?
5. **A merge can leave out hours of heavy air.** Both districts are severe on Friday morning, and
   then missing. Daxing is at 200 from 06:00 to 18:00 on Saturday, and Miyun from 12:00. The
   bulletin says "It will be heavy in Daxing and Miyun on Saturday afternoon", and gives no band for
   Daxing's morning, though it has room. Should a merge cut only clean hours?

## 2027-01-08, a second look
No bug was found. These were tried on the built program:
- 4,000 lifelike episodes, which drift across the 16 districts, with both example setups. In English,
  each rise and fall of the bulletin lasted, shortening only dropped details, and no district heard
  of milder air without its worst. The release build gave the same texts, as did other years, with
  an undated opening. The order of the districts changed no message.
- 5,985 setups, each with one field deleted or replaced, and also repeated keys, huge limits, and
  names that look like slots or titles. None crashed. 1,500 decimal band tops, at and just above each.
- Quotes, ragged rows, blank lines, columns that differ only by a space, two files joined, very long
  numbers, years 1 and 9997, options before the files, and a slow, nonblocking output pipe.
- A week for 2,850 districts in 358 nested regions, with gaps. The messages took 8 s.

### For the owner to decide
Each of these follows README.md or NOTES.md, but could hurt a user. The worst is first. The runs use
examples/beijing.json, with just the districts that they name, and begin on a Friday at 06:00.

6. **News of clean air can crowd out heavy smog.** Daxing has 6 hours at 300, 18 at 20, 11 at 200 and
   13 at 20. Each day, the six districts from Xicheng to Fangshan are at 50 in the morning and the
   evening, and otherwise at 20. The other nine stay at 20. The bulletin has nine sentences on clean
   air, and the script has five, but neither says "heavy". Only Daxing's message does. If Daxing's
   Friday is like that of the six, but with 300 in its first hour, the script says that it "builds to
   low on Friday evening", and no more. That sounds like an all-clear, but it isn't a fall, so rule 7
   allows it. Should every peak that isn't clean rank ahead of all clean details?
7. **A message can leave out a day and a half of bad air.** Take 35 hours at 140, 1 at 160 and 12 at
   20. The message is "Daxing smog: heavy at times on Saturday afternoon. Down to minimal from
   Saturday evening through Saturday night." It says nothing of Friday, which is moderate throughout.
   Should lasting air that isn't clean rank ahead of a later fall?
8. **Alerts that are listed highest first are accepted, and then understate.** With the example's
   list reversed, 48 hours at 300 in Daxing give "Yellow alert" and "Limit time outdoors". Red and
   Orange can then never be raised. Should a setup with such an alert be refused?
9. **A file that's newest first can lose its smog, with no notice of those hours.** Take 6 hours at
   300 and 42 at 20, in reverse order, and cut off the last six rows. Without `--from`, the period
   moves: "Daxing smog: worst known is minimal, from Friday afternoon through Saturday night. No
   forecast on Sunday morning." Friday morning isn't called missing. As in 3, should `--from` be needed?
10. **A bulletin can give a district two bands for the same hours.** With `hours` at 16, Pinggu is at
    300. Daxing has 6 hours at 20, 6 at 200 and 4 at 20, and Miyun has 6 at 20 and 10 at 200. It says
    "It will build to heavy levels in Daxing and Miyun from Friday afternoon through Friday evening.
    It will have eased to minimal levels in Daxing on Friday evening." In 146 of the 4,000 bulletins,
    a rise to bad air overlapped clean air like that. Should such a merge be ruled out?
11. **Districts with the same numbers can get different times.** With `hours` at 16, list Pinggu,
    Daxing, Shunyi and Miyun in that order. Pinggu is at 140 for 6 hours, and the rest for 12. Then
    Shunyi is at 20, and the rest at 300. The bulletin has Miyun moderate through Friday afternoon, but
    Daxing only in the morning. Reversing the list swaps the two. It's the cut of 5 again.
