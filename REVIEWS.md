# Reviews

## 2027-01-08, after `--skip-clean`
No bug was found. These were tried on the built program:
- The 24 given cases, and 30,000 random setups and grids, read back by a checker that shares no
  code with the program. It checked limits, bands, places, times, alerts and their advice, smog that
  returns after a fall, each district's own worst air, and `--skip-clean`.
- Odd cells, times, columns, line ends, options and setups, the same rows twice, and the Chinese
  example cut off at every byte. Also a link, a pipe, its own output as input, and a full disk.
- A year of noisy, flat and patchy hours. It took at most 5 s, but for 21 s with 24 parts to the
  day and a `similar_hours` of a year. A week for 3,000 districts that all merge took 3 s.

### For the owner to decide
Each of these follows the ticket, README.md or NOTES.md, but could hurt a user. The runs use
examples/beijing.json with one or two districts, and begin on a Friday at 06:00 unless they say
otherwise.

1. **A text can say that the air eases just as the smog returns.** With `hours` at 16, take 3 hours
   at 300, 6 at 20 and 7 at 200. The message is "Daxing smog: severe on Friday morning. Down to heavy
   from Friday afternoon through Friday evening." The air is really clean from 09:00 to 15:00, and
   then turns heavy. Should a lasting clean spell count, even if it fills no part of the day?
2. **One message with no room stops every message, and that looks like clean air.** With `hours` at
   24 and a message limit of 45, a day at 20 in Daxing and 100 in Miyun runs well. With Daxing at
   200, `--only messages --skip-clean` exits with 1 and prints no message, not even Miyun's. Only the
   exit code and the error tell that from a clean day, and the limit first fails on a day of smog.
   The example setups have room. Should a limit be checked beforehand, against the worst day?
3. **Without `--from`, nothing notices an old file.** A day at 300 from January 2026 gives "Red alert
   from Friday morning through Friday night", with no date in the message. An old clean file with
   `--skip-clean` gives no message, which now means clean air. Should `--skip-clean` need `--from`?
4. **Old smog can still raise an alert, if the file has any later row.** Take 24 hours at 300, then a
   month of empty rows, with `--from` at the last of them. That gives "Red alert" and "Stay indoors".
   So does a fresh, clean day after that month, if its first hour is missing: "worst known is
   minimal, from 07:00 on Monday through Monday night. Red alert on Monday morning." Should a long
   enough gap end a stretch?
5. **A merge can leave out hours of heavy air.** Both districts are severe on Friday morning, and
   then missing. Daxing is at 200 from 06:00 to 18:00 on Saturday, and Miyun from 12:00. The
   bulletin says "It will be heavy in Daxing and Miyun on Saturday afternoon", and gives no band for
   Daxing's morning, though it has room. Should a merge cut only clean hours?
