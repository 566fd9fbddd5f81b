# Notes

## Open questions
SPEC.md is silent on these. Each says what the service does until the owner decides otherwise.

- **Who is earlier on one day?** Runs have a day and no time. So only a day's best run can take the
  record, and of two equal scores on one day, the one that was submitted first counts as earlier,
  whichever was verified first.
- **Does a record fall when its release stops being accepted?** No. Only the rule on the day of play
  matters. To strike out a build's old runs, a moderator corrects the rule for those days.
- **Is a lower score ever better,** as in a time trial? No. The highest score wins in every category.
- **Whose moderators?** A moderator serves the whole site, and not one game. Nobody verifies their
  own run.
- **Who is an author?** Whoever registers the game. Nothing checks that they wrote it.

## What must always hold
1. The champion on any day is whoever had played the best competing run by then, however late its
   proof came.
2. A tie never ends the earlier holder's reign.
3. A run competes only if a moderator has verified it, and its release was accepted in that category
   on the day it was played.
4. Disqualifying a run gives exactly the history that would exist without it.
5. What was announced is never rewritten, and the latest announcement names today's champion.
6. Every day since the first record counts toward exactly one player's total: that day's champion's.
7. Only moderators set rules and judge runs, only a game's author registers its releases, and nobody
   submits a run in someone else's name.
