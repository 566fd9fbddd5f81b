# Notes

## Open questions
SPEC.md is silent on these. Each says what the service does until the owner decides otherwise.

- **Who is earlier on one day?** Runs have a day and no time. So only a day's best run can take the
  record, and of two equal scores on one day, the one that was submitted first counts as earlier,
  whichever was verified first. So a late proof of a tie from the same day takes the whole reign, if
  that run was submitted first. A time of play would settle it.
- **Does a record fall when its release stops being accepted?** No. Only the rule on the day of play
  matters. To strike out a build's old runs, a moderator corrects the rule for those days.
- **Is a lower score ever better,** as in a time trial? No. The highest score wins in every category.
- **Whose moderators?** A moderator serves the whole site, and not one game. Nobody verifies their
  own run, but a moderator may disqualify a rival's, or change the rules of a category that they
  play in.
- **Who is an author?** Whoever registers the game. Nothing checks that they wrote it.
- **Are "Any%", "any%" and "Any% " one name?** No. A category, a version or an author's game is only
  refused as a duplicate if it's spelled exactly the same. A slip can't be renamed or removed.
- **What about a member who misbehaves?** Nobody can be banned, and no admin can be dismissed. One
  account can fill its 1,000 places in the moderators' queue in seconds, and each of those runs needs
  its own verdict.
- **What if a server's clock is days out?** An announcement keeps the date that it was given, and is
  never dated before the previous one. So a clock that's behind backdates it. One that's ahead keeps
  it, and that category's later ones, out of /history and /champion until that date. Putting that
  right would need an exception to rule 5.

## What must always hold
1. The champion on any day is whoever had played the best competing run by then, however late its
   proof came.
2. A tie never ends the earlier holder's reign.
3. A run competes only if a moderator has verified it, and its release was accepted in that category
   on the day it was played.
4. Disqualifying a run gives exactly the history that would exist without it.
5. What was announced is never rewritten, and the latest announcement names today's champion.
6. Every day since the first record counts toward exactly one player's total: that day's champion's.
7. Only moderators set rules and judge runs, only a game's author registers its releases, and nobody
   submits a run in someone else's name.

## Other rules
- A rule lists every release that's accepted from its day until the next rule's, and may be dated in
  the past or the future. Before the first rule, or under an empty one, no run competes.
- Setting a rule for a day that has one replaces it. The replaced rule isn't kept.
- A run can't be dated after today in UTC, or before its release came out. No date is before 1970.
- A run on a release that isn't accepted can be submitted and verified. It competes if the rules for
  its day are corrected later.
- A run with the same player, category, release, day and score as another is refused, even if that
  one was disqualified.
- A score is a whole number, within 2^53 - 1 either side of zero.
- Proof is optional, and the moderator judges whether there's enough. It can be added at any time,
  and never changed.
- A pending run can be disqualified, and a disqualified one verified again. Repeating a verdict gets
  409. An admin can do all that a moderator can, and a dismissed moderator's verdicts stand.
- Games, releases, categories, runs and verdicts can't be edited or deleted. A run's status is that of
  its last verdict.
- Beating your own record continues your reign.
- A reign counts its first day, and not the day that it ends. Today counts once it's over, so a
  reign that began today has 0 days.
- Today is the answering server's day in UTC. /history and /champion leave out a record or an
  announcement that's dated later, until its day comes.
- An announcement is made whenever a different run, or none, comes to hold the standing record. A
  day's announced champion is the last one announced by the end of that day.
- The timeline begins on the first day that has a champion or an announced champion.
- The totals have the most days first, and players with as many are in order of name. Capitals are
  ignored, and an accented letter comes after its plain one.
- A disqualified run stays in the announcements, and its player keeps their `announced_days`.
- The limits are 1,000 games for each author, releases for each game, rules for each category and
  pending runs for each player, and 20 proofs for each run. A title or a name of a console, version or
  category has up to 200 characters, and other text up to 2,000.
