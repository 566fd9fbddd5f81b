# Reviews
Gaps 2, 9 and 10 below have since been mended, as have the mixed members' names of gap 4. The owner has
accepted gap 1, and README.md warns of 3, 8 and 11.

## 2027-01-08, at 778c4fb (after corrections were added)
No bug found.

### What was tried
All of it was over HTTP, against the real server on Postgres.
- 8,000 random runs, verdicts, corrections and rules in 40 categories, with many ties and the extreme
  scores, against a day-by-day model written for this review. Refusals, champions, totals, changes,
  gains, announcements and paged lists agreed, and no revision or past history changed afterward.
- Odd scores, reasons, dates, ids and cursors; strangers, players and a dismissed moderator; one admin
  dismissing another; and an idempotency key that was repeated, reused, and shared by two moderators.
- 16 callers for a minute on two servers, one of which was killed ten times, while a moderator was
  dismissed and appointed again. The 6,078 accepted acts left just as many revisions, which replayed to
  the present champions. No request got a 5xx.
- Corrections through a real midnight in UTC, and with the server and the database in another time zone.
- Upgrading one database through both older builds, and then correcting its runs. Its announcements,
  revisions and past histories kept their scores.
- 200,000 runs with 20,000 records, and corrections that unseat 20,000 players. Each took under a second.

### Known gaps, for the owner to decide
README.md, NOTES.md or the ticket allows each of these. Each was seen, and could hurt a user.
1. **A moderator can take the record by correcting a rival.** ann held it with 150, and mo had a later,
   verified 100. mo corrected hers to 15, and took 281 of her days with no second moderator. The
   revision names mo, and another moderator can undo it. NOTES.md accepts this for disqualifications and
   rules. Is it wanted for corrections?
2. **A champion's mistyped score stays on show.** After ann's 15000 was corrected to 150, /champion gave
   150 as `champion` and 15000 as today's `announced`. That lasts until another run takes the record.
   It's the first open question in NOTES.md.
3. **One wrong clock hides later announcements.** With one announcement dated a year ahead (set by SQL),
   the next was dated a year ahead too. /champion then showed a former champion as `announced`, and no
   route can mend that.
4. **Names that look the same still get in.** Beside the category `x`, both `x` with a zero-width space
   and a Cyrillic `х` were accepted. Anyone could also join as `аnn`, with a Cyrillic first letter,
   beside `ann`. Only `player_id` would tell their runs apart, and nobody can be banned or renamed.
5. **An older copy that's left running fails on reads too.** README.md says to stop it, and warns of its
   500s on writes. The previous build also answered 500 to /announcements after corrections in that
   category.
6. **Another program can put a history wrong without warning.** With the champion's row deleted from
   `record` by SQL, /champion named the runner-up until the next correction mended it.
7. **Sizes far beyond a small scene's fail.** With two million judged runs in a category, a correction
   got 500. After 70 corrections that each moved 20,000 players, /revisions got 507, though `?limit=10`
   worked. Adding a category beside 50,000 of the slowest names got 500.

## 2027-01-08, at 7e7121c (a second look, where the review above didn't go)
No bug found.

### What was tried
Again it was all against the real server on Postgres.
- **A failing database.** Two servers, with about 4,500 connections cut (some during a commit), all
  sessions ended 20 times, and one server frozen six times. Callers retried with their idempotency keys,
  and each of 7,874 accepted acts, and each run and proof, was saved just once. Every /history that was
  read meanwhile equaled some revision's. Failures were 503, apart from six 500s that a retry got past.
- **A backup.** After `pg_dump` and a restore, every revision and past history was the same.
- **Announcements over many days,** made by moving the saved times back. The `announced` and
  `announced_days` of 1,029 present and past histories agreed with a model. The database's defaults
  were German dates and repeatable read.
- **Postgres's own checks.** It refused all of 28 direct writes that README.md rules out, ten of them
  `truncate`s.
- **Accounts and limits.** Old tokens on the other server after a new password or a logout, odd member
  names, and a player's name as ADMIN_NAME. 16 callers raced each of the five limits, and none was passed.
- **Text.** NULs, lone surrogates, control characters and the longest text in titles, consoles, versions,
  categories, proofs, descriptions and reasons. 8,000 awkward category names were accepted or refused
  just as Python's Unicode tables say. README.md's example works as written.
- **A wide site,** of 5,000 categories, 100,000 members and a million runs. Carrying over took 11 s, and
  each request after that under 0.05 s. While 40 strangers kept reading a history of 20,000 reigns,
  verdicts took up to 5 s, and nothing failed.
- **Occasional slow acts.** With 200,000 runs, 20,000 records and 1,000 rules, 3 of 30 verdicts and
  corrections took about 1.8 s, and the rest about 0.6 s. Postgres's choice of plan seems to explain
  it: a verdict took 2.0 s with generic plans forced, and 0.8 s with custom ones.

### More known gaps, for the owner to decide
None breaks a written rule. Each was seen, and could hurt a user.

8. **A stranger can bury the moderators' queue.** Ten new accounts submitted 10,000 runs in 12 s, and
   the next honest run was on page 101 of `/runs?status=pending`. Nobody can be banned, and each junk run
   has to be disqualified by itself, which leaves a revision in that category for good.
9. **An admin may be unable to find the id of a moderator to dismiss.** max, who had no run or game,
   disqualified the champion. The verdict and the revision gave only his name, and
   `DELETE /moderators/max` got 404. No route lists moderators, so the admin needs to have kept his id,
   or to read the database.
10. **A release with a mistyped date can't be mended.** With 2.0 registered for 2062 in place of 2026, a
    run on it got 400 `before_release`, and registering 2.0 again got 409 `duplicate`. Its author has to
    give the same build another name.
11. **Renaming a member by SQL changes old revisions.** No route renames anyone, so that's how an owner
    would deal with gap 4. Postgres allowed it, and revision 2 then had `ann` in its `gains` and `zed` in
    its `changes`. AGENTS.md warns of this, but README.md's list of what Postgres doesn't check omits it.
