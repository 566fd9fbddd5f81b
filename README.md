# Reigns of the High Score

An HTTP service on Postgres that keeps the records of homebrew games, and works out who held each
one and for how long. Authors register releases, moderators set dated rules and judge runs, and
players submit scores that may be months old. Each verdict or change of rules rebuilds the category's
succession of champions, which is shown beside the champions who were announced at the time.

## Running it
Build it with `stet build`, and give it a database on Postgres 14 or later:

    export DATABASE_URL=postgres://localhost/reigns ADMIN_NAME=root ADMIN_PASSWORD='choose a long one'
    tmp/main

It creates its tables and the first admin, and listens on 127.0.0.1:8080 unless HOST and PORT say
otherwise. HOSTS lists the names that it answers to. Any number of copies can share the database.

Then, on a new database and with ADMIN_PASSWORD still set:

    api=http://127.0.0.1:8080
    token() { curl -s $api$1 --json "{\"name\":\"$2\",\"password\":\"$3\"}" | sed 's/.*"token":"\([^"]*\)".*/\1/'; }
    send() { curl -s -H "Authorization: Bearer $1" -X $2 $api$3 --json "$4"; echo; }
    root=$(token /login root "$ADMIN_PASSWORD")
    ann=$(token /join ann 'moths like lamps')

    send $ann POST /games '{"title":"Moon Moth","console":"NES"}'
    send $ann POST /games/1/releases '{"version":"1.0","released_on":"2026-01-01"}'
    send $root POST /games/1/categories '{"name":"One credit"}'
    send $root PUT /categories/1/rules/2026-01-01 '{"release_ids":[1]}'
    send $ann POST /categories/1/runs '{"release_id":1,"score":48200,"played_on":"2026-03-14"}'
    send $root POST /runs/1/verify ''
    curl -s $api/categories/1/history

## Routes
Anyone may read. To write, send the `token` from joining or logging in as a bearer token.

| Write | Who | Body (`?` is optional) |
|-|-|-|
| `POST /join`, `POST /login` | anyone | `name`, `password` |
| `POST /password`, `POST /logout` | a member | `password` and `new_password`, or nothing |
| `PUT`, `DELETE /moderators/:member_id` | an admin | |
| `POST /games` | a member, who becomes its author | `title`, `console` |
| `POST /games/:id/releases` | its author | `version`, `released_on` |
| `POST /games/:id/categories` | a moderator | `name` |
| `PUT`, `DELETE /categories/:id/rules/:day` | a moderator | `release_ids`, `description?`, or nothing |
| `POST /categories/:id/runs` | a member | `release_id`, `score`, `played_on` |
| `POST /runs/:id/proofs` | its player | `text`, such as a link to a video |
| `POST /runs/:id/verify` | a moderator | |
| `POST /runs/:id/disqualify` | a moderator | `reason` |

| Read | Gives |
|-|-|
| `GET /categories/:id/history` | `reigns`, as now understood; `totals`, with each player's `days` on top and `announced_days`; and a `timeline` of periods, each with its `champion` beside who was `announced` |
| `GET /categories/:id/champion?on=DAY` | One day's `champion` and `announced`. The default is today |
| `GET /categories/:id/records`, `/announcements`, `/rules` | Lists, oldest first |
| `GET /runs?category_id=&player_id=&status=` | A list. `status=pending` is the moderators' queue |
| `GET /runs/:id/proofs`, `/verdicts` | Lists |
| `GET /games`, `/games/:id/releases`, `/games/:id/categories` | Lists |
| `GET /games/:id`, `/categories/:id`, `/runs/:id`, `/healthz` | One item, or whether the server is up |

Days are written as 2026-03-14, in UTC. A reign's or a period's `until` is the first day after it, and
is null while it lasts. A list has up to 100 `items`, and a `next` to pass as `?after=`. An error has
an `error` and often a `code`. Apart from joining, logging in or out and changing a password, a write
that's sent again with the same `Idempotency-Key` header isn't done twice. NOTES.md has the finer rules.

## What's proved, and what's tested
These are proved, for any runs and rules that the code is given (src/succession.stet):
- Only a verified run whose release was accepted on the day of play holds a record.
- No such run beats the record that stood on its day, and a record falls only to a higher score on a
  later day. So a tie never takes it.
- Disqualifying a run gives exactly the records that there would be without it.

And these, for any records and announcements (src/timeline.stet and src/reigns.stet):
- The timeline has no gaps or overlaps up to today, and names the right champion and the right
  announced champion for each day.
- Each of a champion's periods is inside one of their reigns. A player's reigns, and their total,
  add up to the days of their periods, and nobody with days on top is left out of the totals.

The rest is only tested: loading and saving those values, turning them into replies, rebuilding after
every change, what gets announced, and who may do what. The tests compare the whole server with a
day-by-day model, try every route as a plain player, and send verdicts at the same time and through
crashes. Postgres itself refuses to update or delete an announcement.

test/real_size.py, which needs Python and psql, races two real servers. It then fills a category with
200,000 runs, 20,000 records and 1,000 rules of 1,000 releases. A verdict or a history there takes
about half a second, since each reads the whole category.
