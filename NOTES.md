# Notes

## Open questions
None.

## What must always hold
1. The champion on any day is whoever had played the best competing run by then, however late its
   proof came.
2. A tie never ends the earlier holder's reign.
3. A run competes only if a moderator has verified it, and its release was accepted in that category
   on the day it was played.
4. Disqualifying a run gives exactly the history that would exist without it.
5. What was announced is never rewritten, and the latest announcement names today's champion. After
   any verdict, correction or change of rules, it has the standing record's run and its present score.
6. Every day since the first record counts toward exactly one player's total: that day's champion's.
7. Only moderators set rules and judge runs, only a game's author registers its releases, and nobody
   submits a run in someone else's name.
8. No game, release or category is ever added beside one of the same name, even if both are sent at
   once, to two copies of the service.
9. Everything that was registered before keeps its id, its spelling and its history.
10. Every change is accounted for. Start with no champions, and apply a category's revisions in order.
    Each `before` matches what was there, and the result is every day's champion as now understood.
    That's so after crashes too, and when moderators act at once on two copies of the service.
11. A revision and its history never change, whatever happens later.
12. After a correction, the champions, the reigns and the days on top are exactly what they would be
    if the run had been submitted with that score.
13. Only a moderator changes a score, and never their own.
14. Only a game's author changes a release's date, and no run is ever dated before its release, even
    if both are sent at once, to two copies of the service.

## Other rules
- Two names are the same if they differ only in capitals, in white space at either end, or in whether
  an accented letter was typed as one character or as two. Capitals and white space are Unicode's,
  with no special rules for any one language. This isn't the rule for members' names.
- A category is refused if its game has one of the same name, a release if its game has the same
  version, and a game if its author has one with both the same title and the same console. The
  refusal is 409 `duplicate`, and saves nothing. Any other refusal comes first, including a limit's.
- A name that's accepted is kept and shown exactly as it was typed.
- Look-alikes that a database already has all stay, each with its own runs and history, and can still
  be used. A new name is compared with them too.
- A name that mixes alphabets gets 400 `bad_name` at joining even if it's taken. Only letters count, and
  not a script's marks, numerals or signs. ADMIN_NAME isn't held to this.
- Whoever registers a game is its author.
- A moderator serves the whole site. They may disqualify a rival's run, correct its score, or set the
  rules of a category that they play in, since a small scene's moderators are its players. They can't
  verify their own run.
- The order in which moderators joined goes by the clock of the server that each joined on.
- Nobody can be banned, and no admin can be dismissed.
- The highest score wins.
- Runs have a day and no time, so only a day's best run can take the record. Of two equal scores on
  one day, the one submitted first is the earlier, whichever was verified first. The order in which
  moderators work must not choose a champion.
- A record stands when its release stops being accepted. To strike out a build's old runs, a
  moderator corrects the rule for those days.
- A rule lists every release that's accepted from its day until the next rule's, and may be dated in
  the past or the future. Before the first rule, or under an empty one, no run competes.
- Setting a rule for a day that has one replaces it. The replaced rule is only kept in the revision.
- A run can't be dated after today in UTC, or before its release came out. No date is before 1970.
- A run on a release that isn't accepted can be submitted and verified. It competes if the rules for
  its day are corrected later.
- A run or a correction is refused if another run has the same player, category, release, day and
  score, even if that one was disqualified. A score that was corrected away doesn't count.
- A score is a whole number, within 2^53 - 1 either side of zero.
- Proof is optional, and the moderator judges whether there's enough. It can be added at any time,
  and never changed.
- A pending run can be disqualified, and a disqualified one verified again. Repeating a verdict gets
  409. An admin can do all that a moderator can, and a dismissed moderator's verdicts stand.
- Games, releases, categories, runs and verdicts can't be edited or deleted, apart from correcting a
  run's score or a release's date. A run's status is that of its last verdict.
- Any run's score can be corrected, whatever its status or age, and more than once. The run keeps its
  id, status, proofs, verdicts and place in the order of submission.
- A correction is refused first as a disqualification would be, then with 403 `own_run`, even for an
  admin, then with 409 `unchanged`, and then with 409 `duplicate`.
- An announcement, an earlier revision and its history go on showing the score that the run had at the
  time (rules 5 and 11).
- Beating your own record continues your reign.
- A reign counts its first day, and not the day that it ends. Today counts once it's over, so a
  reign that began today has 0 days.
- Today is the answering server's day in UTC. /history and /champion leave out a record or an
  announcement that's dated later, until its day comes.
- An announcement is made whenever a different run, or none, comes to hold the standing record, or
  that run's score is corrected. A day's announced champion is the last one announced by the end of
  that day.
- Setting a rule to what it already is also puts right an announcement that an older build left stale,
  with the cause `rules_changed`. It still adds no revision.
- An announcement is never dated before the previous one, and one that a wrong clock misdated keeps
  its date. There's no exception to rule 5.
- The timeline begins on the first day that has a champion or an announced champion.
- The totals have the most days first, and players with as many are in order of name. Capitals are
  ignored, and an accented letter comes after its plain one.
- A disqualified run stays in the announcements, and its player keeps their `announced_days`.
- Each verdict, each correction, and each rule that's set or removed, adds one revision, even if no
  champion changes. A refused request adds none. Nor does setting a day's rule to the releases and
  description that it already has, in whatever order the releases are sent. Leaving out its
  description is a change. But if such a repeat mends records that another program had put wrong, it
  adds one, for rule 10.
- A revision's `changes` list a correction of a run that keeps its record, from its old score to its
  new one (rule 10).
- Revisions are numbered in the order in which they took effect. `made_at` is by the clock of the
  server that made it, so unlike an announcement's date, it can be earlier than the previous one.
- A revision's gains and history go by the day of its `made_at`. A record that a wrong clock dated
  later is in its `changes`, but adds no days, and isn't in its history.
- An old category that has a rule or a verdict gets one `carried_over` revision, even if it has no
  champion. That announces nothing. One whose rules were all removed, and that has no verdict, gets
  none.
- A read's unknown parameter is refused after a wrong caller, and before a bad value or an unknown id.
  If there are several, `field` names the first, unless that has no name. A write ignores its query.
- The limits are 1,000 games for each author, releases for each game, rules for each category and
  pending runs for each player, and 20 proofs for each run. A title or a name of a console, version or
  category has up to 200 characters, and other text up to 2,000.
