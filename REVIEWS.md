# Reviews

## 2027-01-08, at 778c4fb (after corrections were added)
No bug found.

### What was tried
All of it was over HTTP, against the real server on Postgres.
- 8,000 random runs, verdicts, corrections and rules in 40 categories, with many ties and the extreme
  scores, against a day-by-day model written for this review. Refusals, champions, totals, changes,
  gains, announcements and paged lists agreed, and no revision or past history changed afterward.
- Odd scores, reasons, dates, ids and cursors; strangers, players and a dismissed moderator; one admin
  dismissing another; and an idempotency key that was repeated, reused, and shared by two moderators.
- 16 callers for a minute on two servers, one of which was killed ten times, while a moderator was
  dismissed and appointed again. The 6,078 accepted acts left just as many revisions, which replayed to
  the present champions. No request got a 5xx.
- Corrections through a real midnight in UTC, and with the server and the database in another time zone.
- Upgrading one database through both older builds, and then correcting its runs. Its announcements,
  revisions and past histories kept their scores.
- 200,000 runs with 20,000 records, and corrections that unseat 20,000 players. Each took under a second.

### Known gaps, for the owner to decide
README.md, NOTES.md or the ticket allows each of these. Each was seen, and could hurt a user.
1. **A moderator can take the record by correcting a rival.** ann held it with 150, and mo had a later,
   verified 100. mo corrected hers to 15, and took 281 of her days with no second moderator. The
   revision names mo, and another moderator can undo it. NOTES.md accepts this for disqualifications and
   rules. Is it wanted for corrections?
2. **A champion's mistyped score stays on show.** After ann's 15000 was corrected to 150, /champion gave
   150 as `champion` and 15000 as today's `announced`. That lasts until another run takes the record.
   It's the first open question in NOTES.md.
3. **One wrong clock hides later announcements.** With one announcement dated a year ahead (set by SQL),
   the next was dated a year ahead too. /champion then showed a former champion as `announced`, and no
   route can mend that.
4. **Names that look the same still get in.** Beside the category `x`, both `x` with a zero-width space
   and a Cyrillic `х` were accepted. Anyone could also join as `аnn`, with a Cyrillic first letter,
   beside `ann`. Only `player_id` would tell their runs apart, and nobody can be banned or renamed.
5. **An older copy that's left running fails on reads too.** README.md says to stop it, and warns of its
   500s on writes. The previous build also answered 500 to /announcements after corrections in that
   category.
6. **Another program can put a history wrong without warning.** With the champion's row deleted from
   `record` by SQL, /champion named the runner-up until the next correction mended it.
7. **Sizes far beyond a small scene's fail.** With two million judged runs in a category, a correction
   got 500. After 70 corrections that each moved 20,000 players, /revisions got 507, though `?limit=10`
   worked. Adding a category beside 50,000 of the slowest names got 500.
