# Reigns of the High Score

This is an HTTP service on Postgres that keeps the high scores of homebrew games, and works out who held
each record and for how long. Authors register games and their releases. Moderators add a game's
categories, and set dated rules that say which releases each one accepts. Players submit runs, which may
be months old, and a moderator verifies them, disqualifies them or corrects their scores.

So who was champion last April can change today. The service shows the history as it's now understood
beside what it said at the time, in these terms:

- A **record** is a run that was its category's highest score on the day that it was played, however late
  its proof came. Only verified runs on a release that was accepted on their day count. The record's
  player is the champion until the next record.
- A **reign** is one player's unbroken time as champion. Beating your own record continues your reign,
  and a tie doesn't end it.
- An **announcement** says which run the service named as the standing record, and when. One is made
  whenever a different run, or none, comes to hold that record, or its score is corrected. The history
  may be corrected later, but the announcement stays.
- A **revision** says what one moderator's act did to the history. Each verdict, each correction of a
  score, and each rule that's set or removed adds one to its category, even if no champion changes.

SPEC.md is the owner's brief, NOTES.md has the finer rules, and AGENTS.md says how to work on the code.

## Running it
Build it with `stet build`, and give it a database on Postgres 14 or later:

    export DATABASE_URL=postgres://localhost/reigns ADMIN_NAME=root ADMIN_PASSWORD='choose a long one'
    tmp/main

It creates its tables and the first admin, and listens on 127.0.0.1:8080 unless HOST and PORT say
otherwise. HOSTS lists the names that it answers to. Any number of copies can share the database.

### An example: late proof
Run this on a new database, in a shell that has the same ADMIN_PASSWORD. It registers a game, and the admin
verifies a run of ann's from March and a better one of cy's from May.

```sh
api=http://127.0.0.1:8080
token() { curl -s $api$1 --json "{\"name\":\"$2\",\"password\":\"$3\"}" | sed 's/.*"token":"\([^"]*\)".*/\1/'; }
send() { curl -fsS -o /dev/null -H "Authorization: Bearer $1" -X $2 $api$3 --json "$4"; }
reigns() { curl -s $api/categories/1/history | grep -o '"player":"[a-z]*","from":[^,]*,"until":[^,]*'; }

root=$(token /login root "$ADMIN_PASSWORD")
ann=$(token /join ann 'moths like lamps')
bo=$(token /join bo 'lamps like moths')
cy=$(token /join cy 'nobody likes bats')

send $ann POST /games '{"title":"Moon Moth","console":"NES"}'
send $ann POST /games/1/releases '{"version":"1.0","released_on":"2026-01-01"}'
send $root POST /games/1/categories '{"name":"One credit"}'
send $root PUT /categories/1/rules/2026-01-01 '{"release_ids":[1]}'

send $ann POST /categories/1/runs '{"release_id":1,"score":48200,"played_on":"2026-03-14"}'
send $cy POST /categories/1/runs '{"release_id":1,"score":61000,"played_on":"2026-05-01"}'
send $root POST /runs/1/verify ''
send $root POST /runs/2/verify ''
reigns
```

The history has two reigns:

```text
"player":"ann","from":"2026-03-14","until":"2026-05-01"
"player":"cy","from":"2026-05-01","until":null
```

Now bo finds a tape from April 1, and the admin verifies that run too.

```sh
send $bo POST /categories/1/runs '{"release_id":1,"score":52000,"played_on":"2026-04-01"}'
send $bo POST /runs/3/proofs '{"text":"https://example.com/bo-april.mp4"}'
send $root POST /runs/3/verify ''
reigns
```

It turns out that bo held the record all through April:

```text
"player":"ann","from":"2026-03-14","until":"2026-04-01"
"player":"bo","from":"2026-04-01","until":"2026-05-01"
"player":"cy","from":"2026-05-01","until":null
```

Nothing new is announced, since cy is still the champion. That verdict is the category's fourth revision,
after the rule and the other two verdicts, and its `gains` show the 30 days that changed hands.

```sh
curl -s $api/categories/1/revisions/4 | grep -o '"player":"[a-z]*","days":[-0-9]*'
```

```text
"player":"bo","days":30
"player":"ann","days":-30
```

## Routes
Anyone may read, apart from the list of moderators. For that or to write, send the `token` from joining or
logging in as a bearer token.

| Write | Who | Body (`?` is optional) |
|-|-|-|
| `POST /join`, `POST /login` | anyone | `name`, `password` |
| `POST /password`, `POST /logout` | a member | `password` and `new_password`, or nothing |
| `PUT`, `DELETE /moderators/:member_id` | an admin | |
| `POST /games` | a member, who becomes its author | `title`, `console` |
| `POST /games/:id/releases` | its author | `version`, `released_on` |
| `POST /games/:id/releases/:release_id/correct` | its author | `released_on` |
| `POST /games/:id/categories` | a moderator | `name` |
| `PUT`, `DELETE /categories/:id/rules/:day` | a moderator | `release_ids`, `description?`, or nothing |
| `POST /categories/:id/runs` | a member | `release_id`, `score`, `played_on` |
| `POST /runs/:id/proofs` | its player | `text`, such as a link to a video |
| `POST /runs/:id/verify` | a moderator | |
| `POST /runs/:id/disqualify` | a moderator | `reason` |
| `POST /runs/:id/correct` | a moderator, unless it's their run | `score`, `reason` |

| Read | Gives |
|-|-|
| `GET /categories/:id/history` | `reigns`, as now understood; `totals`, with each player's `days` on top and `announced_days`; and a `timeline` of periods, each with its `champion` beside who was `announced` |
| `GET /categories/:id/champion?on=DAY` | One day's `champion` and `announced`. The default is today |
| `GET /categories/:id/records`, `/announcements`, `/rules` | Lists, oldest first |
| `GET /categories/:id/revisions?player_id=` | A list, oldest first, without `changes`. With a player, just those that judged or corrected a run of theirs or have one in their `changes` |
| `GET /categories/:id/revisions/:number` | One revision, whole |
| `GET /categories/:id/revisions/:number/history` | What /history would have answered just after it, with that day as `as_of` |
| `GET /runs?category_id=&player_id=&status=` | A list. `status=pending` is the moderators' queue |
| `GET /runs/:id/proofs`, `/verdicts` | Lists |
| `GET /games`, `/games/:id/releases`, `/games/:id/categories` | Lists |
| `GET /moderators` | For an admin, a list of each present moderator's `id` and `name`, in the order that they joined. Admins aren't in it |
| `GET /games/:id`, `/categories/:id`, `/runs/:id`, `/healthz` | One item, or whether the server is up |

Days are written as 2026-03-14, in UTC. A reign's or a period's `until` is the first day after it, and
is null while it lasts. A list has up to 100 `items`, and a `next` to pass as `?after=`. An error has
an `error` and often a `code`. Apart from joining, logging in or out and changing a password, a write
that's sent again within a day, with the same `Idempotency-Key` header, isn't done twice.

Every GET but /healthz answers 400 to a query parameter that it doesn't take, with its name as `field`.
So does an empty `on`, `player_id`, `category_id` or `status`. Only lists take `limit` and `after`, and an
empty `after` means the first page.

A revision has these fields. One that doesn't apply is null.

| Field | Has |
|-|-|
| `number`, `moderator`, `made_at` | Its place in the category, from 1, and who made it and when |
| `cause` | `run_verified`, `run_disqualified`, `score_corrected`, `rules_changed` or `carried_over` |
| `run_id`, `reason` | A verdict's or a correction's run, and why it was disqualified or corrected |
| `score_before`, `score_after` | A correction's two scores |
| `rule_before`, `rule_after` | The rule that starts on the day that was set or removed, as /rules shows it |
| `gains` | The `player_id`, `player` and `days` of everyone whose total it changed, as counted on that day. The largest comes first, and a loss is negative |
| `changes` | The periods in which a different run, or none, came to hold the record, or its holder's score was corrected, each with `from`, `until`, `before` and `after` |

## Warnings
- **Keep every copy's clock right.** An announcement's date can't be corrected, and none is dated before
  the previous one. So a misdated announcement holds back its category's later ones until its day.
- **Strangers can flood the moderators' queue.** Anyone can join and leave 1,000 runs pending. Nobody can
  be banned, and each junk run has to be disqualified by itself.
- **Renaming a member in the database alters old revisions.** Their `moderator`, `changes` and histories
  then show the new name, while their `gains` keep the old one. Postgres doesn't refuse it.

## Known limits
- **A moderator can take a record from a rival,** by disqualifying their run, correcting its score or
  changing the rules, with no second moderator. The revision names who did it, and another moderator can
  undo it. The owner has accepted this.
- **Some names that look the same still get in.** The names of games, releases and categories count as
  different if they differ in an accent, punctuation, a space inside, an invisible character or a similar
  letter from another alphabet. A member's name can't mix Latin letters with Cyrillic or Greek ones, but
  it can still pass for a Latin name if it's wholly Cyrillic or Greek, borrows from another alphabet, or
  has a 0 for an O. No route renames anyone, so only `player_id` tells two such players apart.
- **Another program that writes to the database can put a history wrong without warning.** "Checked by
  Postgres at each commit", below, says which writes aren't refused.
- **A verdict, a correction, a change of rules or a history reads its whole category.** With 200,000 runs
  and 20,000 records, each takes about half a second, and now and then a verdict or a correction takes two.
  Those two run out of memory with two million judged runs in a category. A verdict still worked with a
  million.
- **A page of revisions can be too large.** It gets 507 if more than about 50 of them each moved 20,000
  players, and then needs a smaller `?limit=`.
- **A new name is compared with all the others.** Adding a category takes 0.3 s beside a million ordinary
  names in its game, but runs out of time beside 50,000 of the slowest to compare.
- **Runs on one release take turns to commit,** at about 800 a second.
- **Each page of /moderators reads every member,** which takes about a second with a million of them.

## Upgrading
Stop every older copy before you upgrade, and don't plan to go back, since an older build won't start on
the new tables. The first start changes the tables itself.

If an older copy is left running, it gets 500 for an act that would leave a stale score announced. One from
before corrections gets that for any new champion, shows corrected scores in place of past ones, and can
fail on reads such as /announcements. One from before revisions can't move any champion, and its other
acts leave no revision. One from before look-alike names were refused goes on accepting them.

An old database's data is treated as follows:
- If it has no revisions, each category that has a rule or a verdict gets one `carried_over` revision
  before the server starts to listen, which took 11 s for 5,000 categories. That revision has no moderator,
  and leads from no champions to the history as it stands. If the start is cut short, the next one
  finishes the job.
- Upgrading announces nothing. An older build didn't announce a correction of the standing record's score
  if the run kept the record. The category's next verdict, correction or change of rules announces the
  right score, with its own cause.
- Look-alike games, releases and categories all stay, each with its own runs and history. They can still
  be used, and a new name is compared with them too. Members whose names mix alphabets keep them, and can
  still log in.

## What's proved, what's checked, and what's tested
The numbers are those of the rules in NOTES.md.

### Proved
The proofs show that an answer is worked out rightly from the runs, rules, records and announcements
that it's given. Saving those, loading them, and handing the right ones to the proved code aren't
proved, and nor is writing the answer as JSON. A request can also still fail, or run out of time.

This is proved of the champions in /history and /champion (src/guarantees.stet and src/history.stet):
- A day's champion is whoever had played the best run by then, among the verified runs on a release
  that was accepted on the day of play. A tie goes to the earlier run. Every day since the first such
  run is in a reign and in a period (1, 2 and 3).
- With disqualified runs, the champions, the reigns and each player's days on top are exactly what
  they would be without them, whatever was announced (4).
- Each day from the first record to yesterday counts toward exactly one total, which is its
  champion's (6).
- The champions, reigns and days on top go by each run's present score, so an old one leaves no trace.
  That a correction saves the new score, and changes nothing else in its run, is left to Postgres and
  the tests (11).
- Both replies go by the server's clock, so no saved date can make them count a day that hasn't come.

This is proved of the rest of those replies (src/chronicle.stet):
- Reigns and periods are in order, have no gaps or overlaps, and have the right `days`. Only the last
  is still going, and no player has two reigns in a row.
- The reigns list every record so far once, oldest first, each in a reign of its own player's.
- An announced champion is shown until the next one's day, and `announced_days` counts those days.
  Picking each day's last announcement, with the score of its time, is only tested.
- The totals list each player who was champion or announced champion on some day, once, and nobody
  else. The most days come first. A player's reigns add up to their total.

This is proved of a revision (src/differences.stet):
- Its `changes` cover exactly the days on which the record's run or score differs, oldest first and
  without overlaps. Each has the right `before` and `after`, so applying them to the old champions
  gives the new ones (9).
- Its `gains` list everyone whose days on top differ, once, by that difference, and nobody else. The
  largest comes first.

Both compare the records before the revision with those after it. Finding those records, with the
scores of their time, is only tested. So it isn't proved that each revision begins where the previous
one ended (9), or that it never changes (10).

This is proved of a verdict, a correction or a change of rules (src/main.stet, src/champions.stet and
src/corrections.stet):
- It locks its category before changing it, and can't succeed without then rebuilding the records and
  passing them on to be announced and put in a revision. That the announcement and the revision are
  saved is left to Postgres and the tests (5 and 9). A new route has to do the same, if it writes
  through `LockedCategory.rules` or `.runs` as today's do.
- A correction only saves a score once it has read the run, and found that it isn't the caller's. That
  the caller is a moderator is only tested (7).

This is proved of a new game, release or category (src/names.stet, src/games.stet and
src/categories.stet):
- It's only accepted if none of the names that were found is a look-alike. Finding them all, keeping
  another from being added meanwhile, and which spellings are look-alikes, are only tested (8).

This is proved of a release's date (src/games.stet and src/runs.stet):
- A correction only succeeds if the caller is the author of the game in its path. That the release is
  that game's is only tested (7).
- A run is only accepted if it's not before the date that was read for its release. Keeping that date
  from moving past it is left to Postgres and the tests (12).

### Checked by Postgres at each commit
These hold whichever program writes, unless it turns the triggers off (src/database.stet):
- Games, releases, categories, proofs, verdicts, announcements and revisions are never edited or
  deleted. Nor are runs, or the records that a revision saved (10). The exceptions are a release's date,
  and a run's status and score.
- No run is added with a day before its release's date, and no date is moved past a run's day (12).
- A run's status is that of its last verdict, and nobody verifies their own run.
- A score only changes as the run's last correction says, from its `score_before` to its `score_after`,
  and no correction is in the name of the run's own player (7).
- An announcement has the score that its run had when it was made.
- When a run's status, a judged run's score or a rule changes, the saved records are the right ones for
  that run's day or that rule's days. So a write that forgets to rebuild those is refused.
- After such a change, and after each announcement, the latest announcement names the last record (5).
- After such a change, the latest revision has the saved records, so none can move without one (9).
- After each revision, the latest announcement has its run's present score (5).

Postgres doesn't check the records of later days, a write to the records alone, a `truncate` of the
rules or records, an announcement's date, a change of a member's name, or rows that are added to the
revisions' tables. So another program could put a history wrong in those ways. Wrong records are mended by
the category's next verdict, correction or change of rules. Nor does Postgres check for look-alike names:
it only refuses an exact duplicate.

### Only tested
Everything else is only tested:
- Loading and saving are only tested, as are the JSON, the lists' pages, the limits and who may do what (7).
- So are which day an announcement counts for, that nothing is announced twice, and which of two names
  comes first.
- So are a revision's number and other fields, that each change is as long as it can be, a player's list
  of revisions, carrying over, and that a past history is right and stays the same, with the scores of its
  time (10).
- So are look-alikes that are sent at once (8), that old ones keep working, and the rule on members' names.
- So are a correction's other refusals and their order, the list of moderators, and the refusal of query
  parameters.

The tests compare /history, /champion, /records, /announcements and the latest revision in two
categories with a day-by-day model after every action, and all the revisions and their histories at the
end. They also try every route as a plain player, send verdicts and corrections at the same time and
through crashes, crash the first start on an old database, and send Postgres writes that break its rules.
Passwords and sessions are the server library's, and the compiler refuses a statement of ours that names
its tables.

test/real_size.py, which needs Python and psql, races two real servers with verdicts, corrections, release
dates and look-alike names. It also fills a category with 200,000 runs, 20,000 records, 1,000 rules and
10,000 revisions, and prints how long each request takes there.

To run all of these checks, use `stet prove --thorough`, and then `stet test --thorough --scripts`.
