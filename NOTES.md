# Notes

## Open questions
None.

## What must always hold
1. The champion on any day is whoever had played the best competing run by then, however late its
   proof came.
2. A tie never ends the earlier holder's reign.
3. A run competes only if a moderator has verified it, and its release was accepted in that category
   on the day it was played.
4. Disqualifying a run gives exactly the history that would exist without it.
5. An announcement is never rewritten: it keeps its run, the score of its time and its date, even if
   the run is later disqualified or corrected, or a wrong clock misdated it. The latest one names
   today's champion. After any verdict, correction or change of rules, it has the standing record's
   run and its present score.
6. Every day since the first record counts toward exactly one player's total: that day's champion's.
7. Only moderators set rules, judge runs and change scores, and none verifies their own run or changes
   its score. Only a game's author registers its releases or changes their dates. Nobody submits a
   run in someone else's name.
8. No game, release or category is ever added beside one of the same name, even if both are sent at
   once, to two copies of the service.
9. Every change is accounted for. Start with no champions, and apply a category's revisions in order.
   Each `before` matches what was there, and the result is every day's champion as now understood.
   That's so after crashes too, and when moderators act at once on two copies of the service.
10. A revision and its history never change, whatever happens later, so they go on showing the score
    that each run had at the time.
11. After a correction, the champions, the reigns and the days on top are exactly what they would be
    if the run had been submitted with that score.
12. No run is ever dated before its release, even if the run and a new date for the release are sent
    at once, to two copies of the service.

## Other rules

### Members
- Joining gets 400 `bad_name` if the name has both a Latin letter and a Cyrillic or Greek one, by
  Unicode's scripts, even if it's taken. Only letters count, and not a script's marks, numerals or
  signs. Logging in and ADMIN_NAME aren't held to this.
- A moderator serves the whole site, including the categories that they play in, since a small scene's
  moderators are its players. A dismissed moderator's verdicts stand.
- An admin can do all that a moderator can, and can't be dismissed.
- The order in which moderators joined goes by the clock of the server that each joined on.

### Games, releases and categories
- Two of their names are the same if they differ only in capitals, in white space at either end, or in
  whether an accented letter was typed as one character or as two. That goes by Unicode's white space,
  case folding and canonical equivalence, with no special rules for any one language. So "Straße" is
  "STRASSE", but the Turkish "Işık" isn't "IŞIK". An accepted name is kept and shown as it was typed.
- A category is refused if its game has one of the same name, a release if its game has the same
  version, and a game if its author has one with both the same title and the same console. The
  refusal is 409 `duplicate`, and saves nothing. Any other refusal comes first, including a limit's.
- A release's date can be moved either way. The reply is the release, even if it had that date
  already, and there's no revision or announcement.
- A new date is refused for its caller, body or game as a new release would be, and then with 404 if
  the release isn't that game's. Last, it gets 409 `earlier_run` if any run on the release was played
  before it, in any category and of any status.

### Rules
- A rule lists every release that's accepted from its day until the next rule's, and may be dated in
  the past or the future. Before the first rule, or under an empty one, no run competes.
- Setting a rule for a day that has one replaces it. The replaced rule is only kept in the revision.
- A record stands when its release stops being accepted. To strike out a build's old runs, a
  moderator corrects the rule for those days.

### Runs
- A score is a whole number, within 2^53 - 1 either side of zero.
- A run can't be dated after today. No date is before 1970.
- A run on a release that isn't accepted can be submitted and verified. It competes if the rules for
  its day are corrected later.
- A run or a correction gets 409 `duplicate` if another run has the same player, category, release,
  day and score, even if that one was disqualified. A score that was corrected away doesn't count.
- Proof is optional, and the moderator judges whether there's enough. It can be added at any time.
- A pending run can be disqualified, and a disqualified one verified again. Repeating a verdict gets
  409.
- Any run's score can be corrected, whatever its status or age, and more than once. The run keeps its
  id, status, proofs, verdicts and place in the order of submission.
- A correction is refused first as a disqualification would be, then with 403 `own_run`, even for an
  admin, then with 409 `unchanged` if the run has that score, and then with 409 `duplicate`.

### Histories
- Runs have a day and no time, so only a day's best run can take the record. Of two equal scores on
  one day, the one submitted first is the earlier, whichever was verified first. The order in which
  moderators work must not choose a champion.
- A reign counts its first day, and not the day that it ends. Today counts once it's over, so a
  reign that began today has 0 days.
- Today is the answering server's day in UTC. /history and /champion leave out a record or an
  announcement that's dated later, until its day comes.
- A day's announced champion is the last one announced by the end of that day. Those days make up a
  player's `announced_days`, even if the run has since been disqualified.
- The timeline begins on the first day that has a champion or an announced champion.
- The totals have the most days first, and players with as many are in order of name. Capitals are
  ignored, and an accented letter comes after its plain one.

### Revisions
- A refused request adds no revision. Nor does setting a day's rule to the releases and description
  that it already has, in whatever order the releases are sent. Leaving out its description is a
  change.
- Such a repeated rule still puts right an announcement that an older build left stale, with the cause
  `rules_changed`. It only adds a revision if it mends records that another program had put wrong
  (rule 9).
- Revisions are numbered in the order in which they took effect. `made_at` is by the clock of the
  server that made it, so unlike an announcement's date, it can be earlier than the previous one.
- A revision's gains and history go by the day of its `made_at`. A record that a wrong clock dated
  later is in its `changes`, but adds no days, and isn't in its history.
- An old category is carried over even if it has no champion, but not if its rules were all removed
  and it has no verdict.

### Requests
- A read's unknown parameter is refused after a wrong caller, and before a bad value or an unknown id.
  If there are several, `field` names the first, unless that has no name. A write ignores its query.
- The limits are 1,000 games for each author, releases for each game, rules for each category and
  pending runs for each player, and 20 proofs for each run. A title or a name of a console, version or
  category has up to 200 characters, and other text up to 2,000.
