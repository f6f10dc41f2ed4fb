# Notes

## Open questions
- **Is a part of the day described by its worst hour?** The spec doesn't say. It is here, since an
  average could understate. So one bad hour can make a whole afternoon "heavy at times".
- **What if a limit is too short even for the worst band?** The limit and the worst band can't both
  be kept, so the command prints nothing, fails, and says how many characters it needs.
- **What's a character?** A Unicode code point, so 霾 counts as one. An SMS gateway may count an
  emoji as two. The radio script's length is in characters too, since Chinese has no spaces to
  count words by.

## Rules that must always hold
1. However short a text is, it names the worst band that's forecast for its districts.
2. No sentence understates: no hour that it describes is worse than the band that it names.
3. A region is named only when the sentence holds for every district in it.
4. An hour with no forecast is never described as clean, and a text with such hours says so.
5. No bulletin, script or message is longer than its limit.
