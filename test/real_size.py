#!/usr/bin/env python3
"""Runs two copies of the built server on one database: races, a huge category, and many long names."""
import json
import os
import subprocess
import time
import urllib.error
import urllib.request
from concurrent.futures import ThreadPoolExecutor
from dataclasses import dataclass
from datetime import date, timedelta

PORTS = [int(os.environ["PORT"]), int(os.environ["PORT"]) + 1]
PASSWORD = "a password for this script"
RUNS = int(os.environ.get("RUNS", 200_000))
RECORDS = 20_000  # Nearly one for every day since 1970, which is the most that there can be.
REVISIONS = 10_000


def call(method, path, body=None, token=None, server=0):
    headers = {"content-type": "application/json"}
    if token:
        headers["authorization"] = f"Bearer {token}"
    data = None if body is None else json.dumps(body).encode()
    request = urllib.request.Request(f"http://127.0.0.1:{PORTS[server]}{path}", data, headers, method=method)
    with urllib.request.urlopen(request, timeout=60) as reply:
        return json.loads(reply.read() or "null")


def timed(method, path, *rest):
    began = time.monotonic()
    reply = call(method, path, *rest)
    print(f"{time.monotonic() - began:6.2f}s {method} {path}", flush=True)
    return reply


def refusal(path, body, token, server):
    """Posts the request, and returns its refusal's status and code, or None if it's accepted."""
    try:
        call("POST", path, body, token, server)
    except urllib.error.HTTPError as error:
        return error.code, json.load(error).get("code")


def at_once(requests):
    """Posts them all at once, to each server in turn, and returns each one's refusal."""
    with ThreadPoolExecutor(len(requests)) as pool:
        return list(pool.map(lambda i: refusal(*requests[i], i % 2), range(len(requests))))


def expect_one_is_added(requests):
    """Returns which one it was. The others have to be refused as duplicates."""
    refusals = at_once(requests)
    assert refusals.count(None) == 1 and refusals.count((409, "duplicate")) == len(requests) - 1, refusals
    return refusals.index(None)


def psql(statements):
    command = ["psql", "-qAt", "-v", "ON_ERROR_STOP=1", os.environ["DATABASE_URL"]]
    return subprocess.check_output(command, text=True, input=statements)


def psql_without_rules(tables, statements):
    """Runs the statements with those tables' triggers off, for rows that Postgres's rules would refuse."""

    def switch(verb):
        return "".join(f"alter table {table} {verb} trigger user;" for table in tables)

    psql(f"{switch('disable')} {statements}; {switch('enable')}")


def wait_until_up(server):
    for _ in range(300):
        try:
            return urllib.request.urlopen(f"http://127.0.0.1:{PORTS[server]}/healthz").close()
        except OSError:
            time.sleep(0.1)
    raise SystemExit("the server didn't start")


def start_servers():
    """Both start at once, so they race to migrate and to carry old categories over."""
    with open("server.log", "a") as log:
        for port in PORTS:
            settings = dict(os.environ, PORT=str(port), ADMIN_NAME="root", ADMIN_PASSWORD=PASSWORD)
            servers.append(subprocess.Popen([os.environ["PROGRAM"]], env=settings, stderr=log))
    for server in range(len(PORTS)):
        wait_until_up(server)


def kill_servers():
    while servers:
        process = servers.pop()
        process.kill()
        process.wait()


def replay(category, count, days):
    """Applies the category's revisions in order, which has to give each day's champion."""
    holders = dict.fromkeys(days)
    for number in range(1, count + 1):
        for change in call("GET", f"{category}/revisions/{number}")["changes"]:
            for day in days:
                if change["from"] <= day < (change["until"] or "never"):
                    assert holders[day] == change["before"], (number, day)
                    holders[day] = change["after"]
    for day in days:
        assert holders[day] == call("GET", f"{category}/champion?on={day}")["champion"], day


def race(root, players, category, release):
    """Verdicts reach both servers at once, and every one has to count."""

    def play(n):
        run = {"release_id": release, "score": n, "played_on": str(date(2020, 1, 1) + timedelta(n))}
        run_id = call("POST", f"{category}/runs", run, players[n % 2], n % 2)["id"]
        call("POST", f"/runs/{run_id}/verify", None, root, n % 2)
        if n % 3 == 0:
            call("POST", f"/runs/{run_id}/disqualify", {"reason": "spliced"}, root, (n + 1) % 2)

    with ThreadPoolExecutor(16) as pool:
        list(pool.map(play, range(100)))

    history = call("GET", f"{category}/history")
    scores = [record["score"] for reign in history["reigns"] for record in reign["records"]]
    assert scores == [n for n in range(100) if n % 3], scores
    standing = call("GET", f"{category}/champion")
    assert standing["announced"] == standing["champion"], standing
    replay(category, 1 + 100 + 34, [str(date(2020, 1, 1) + timedelta(n)) for n in range(-1, 101)])


def race_corrections(root, players, category, release):
    """Two corrections and a new run ask for one score at once, and only one of them may get it."""
    days = [str(date(2020, 1, 1) + timedelta(n)) for n in range(30)]
    revisions = 1
    for n, day in enumerate(days):
        run = {"release_id": release, "score": n * 10 + 2, "played_on": day}
        corrections = []
        for mistyped in [n * 10, n * 10 + 1]:
            run_id = call("POST", f"{category}/runs", dict(run, score=mistyped), players[0])["id"]
            call("POST", f"/runs/{run_id}/verify", None, root)
            corrections.append((f"/runs/{run_id}/correct", {"score": run["score"], "reason": "mistyped"}, root))
        winner = expect_one_is_added(corrections + [(f"{category}/runs", run, players[0])])
        revisions += 3 if winner < len(corrections) else 2
        standing = call("GET", f"{category}/champion")
        assert standing["announced"] == standing["champion"], standing
    replay(category, revisions, days)


def race_release_dates(players, game, category):
    """A later date and two earlier runs reach both servers at once. Either it or they are refused."""
    date_refused = [(409, "earlier_run"), None, None]
    runs_refused = [None, (400, "before_release"), (400, "before_release")]
    for n in range(60):
        new = {"version": f"race {n}", "released_on": "2020-01-01"}
        release = call("POST", f"/games/{game}/releases", new, players[1])["id"]
        run = {"release_id": release, "score": n, "played_on": "2020-01-01"}
        requests = [(f"/games/{game}/releases/{release}/correct", {"released_on": "2020-01-02"}, players[1])]
        requests += [(f"/categories/{category}/runs", run, player) for player in players]
        refusals = at_once(requests)
        assert refusals in (date_refused, runs_refused), refusals


def race_carry_over(game):
    """Both servers start beside categories that have no revisions, and each has to get just one."""
    kill_servers()
    psql(f"""
        insert into category (id, game_id, name) select -n, {game}, n from generate_series(1, 300) n;
        insert into rule select id, '2020-01-01', '{{}}' from category where id < 0""")
    start_servers()
    for n in range(1, 301):
        causes = [revision["cause"] for revision in call("GET", f"/categories/{-n}/revisions")["items"]]
        assert causes == ["carried_over"], causes


def id_of(category):
    return int(category.split("/")[-1])


def last_revision(category):
    return int(psql(f"select max(number) from revision where category_id = {id_of(category)}"))


@dataclass
class Swing:
    """The numbers of two revisions: one that unseats some records, and the next, which restores them."""

    unseats: int
    restores: int


def swing(root, category, run_id, reason):
    """Disqualifies a run whose verification was the last revision."""
    timed("POST", f"/runs/{run_id}/disqualify", {"reason": reason}, root)
    last = last_revision(category)
    return Swing(unseats=last - 1, restores=last)


def fill(root, category, release):
    """Loads the most releases, rules and records that a category can have, among many other runs.

    Returns the number of the revision in which those runs first take the record.
    """
    category_id = id_of(category)
    # These rows come without verdicts or records.
    psql_without_rules(["rule", "run", "announcement"], f"""
        insert into release (game_id, version, released_on) select 1, n, '1970-01-01' from generate_series(2, 1000) n;
        insert into rule select {category_id}, date '1970-01-01' + n * 20, array(select id from release)
        from generate_series(1, 999) n;
        insert into run (game_id, category_id, release_id, player_id, score, played_on, submitted_at, status)
        select 1, {category_id}, {release}, (array(select id from st_member where role = 0))[n % 2 + 1],
          n % {RECORDS} * 1000 - n / {RECORDS}, date '1970-01-01' + n % {RECORDS}, now(), 'verified'
        from generate_series(0, {RUNS} - 1) n;
        insert into announcement (category_id, announced_at, cause, run_id, score)
        select category_id, played_on + 1, 'run_verified', id, score from run
        where category_id = {category_id} and score % 1000 = 0 order by played_on;
        analyze run, rule, announcement""")
    timed("PUT", f"{category}/rules/1970-01-01", {"release_ids": list(range(1, 1001))}, root)
    return last_revision(category)


def large_swing(root, player, category, release):
    """An impossible score unseats all but the first record."""
    run = {"release_id": release, "score": 2**53 - 1, "played_on": "1970-01-02"}
    run_id = timed("POST", f"{category}/runs", run, player)["id"]
    timed("POST", f"/runs/{run_id}/verify", None, root)
    assert len(call("GET", f"{category}/records")["items"]) == 2
    return swing(root, category, run_id, "impossible")


def read_huge(author, category, release):
    """Tries each read of the full category, and a correction of the date of the release that has its runs."""
    history = timed("GET", f"{category}/history")
    assert len(history["reigns"]) == RECORDS
    days = (date.fromisoformat(history["as_of"]) - date(1970, 1, 1)).days
    assert sum(total["days"] for total in history["totals"]) == days
    assert timed("GET", f"{category}/champion?on=1970-01-03")["champion"]["score"] == 2000
    for path in ["records", "announcements", "rules"]:
        assert len(timed("GET", f"{category}/{path}")["items"]) == 100
    assert timed("GET", f"/runs?category_id={id_of(category)}&status=pending")["items"] == []
    timed("POST", f"/games/1/releases/{release}/correct", {"released_on": "1970-01-01"}, author)


def small_swing(root, player, category, release):
    """A 12,500 on the tenth day unseats four days' records. Returns its id too."""

    def stored_bytes():
        return int(psql("""
            select (select sum(octet_length(revision::text)) from revision)
              + (select sum(octet_length(snapshot::text)) from snapshot)"""))

    run = {"release_id": release, "score": 12_500, "played_on": "1970-01-10"}
    run_id = call("POST", f"{category}/runs", run, player)["id"]
    stored = stored_bytes()
    timed("POST", f"/runs/{run_id}/verify", None, root)
    assert stored_bytes() - stored < 1_000
    return run_id, swing(root, category, run_id, "spliced")


def copy_swings(category, small, large):
    """Repeats them up to REVISIONS, one in a hundred being the large one. Returns its last copy.

    Giving that many verdicts would take most of an hour.
    """
    copies = []
    for count, number in enumerate(range(last_revision(category) + 1, REVISIONS, 2), start=1):
        copy = Swing(unseats=number, restores=number + 1)
        original = large if count % 100 == 0 else small
        copies += [(copy.unseats, original.unseats), (copy.restores, original.restores)]
        if original is large:
            last_large = copy

    pairs = f"(values {', '.join(map(str, copies))}) as copies (n, original)"
    columns = "category_id, moderator_id, made_at, cause, run_id, reason, gains, player_ids, last_announcement_id"
    psql(f"""
        insert into revision (number, {columns}) select n, {columns} from revision, {pairs}
        where category_id = {id_of(category)} and number = original;
        insert into snapshot select category_id, month, n, run_ids from snapshot, {pairs}
        where category_id = {id_of(category)} and revision = original""")
    assert last_revision(category) == REVISIONS
    return last_large


def many_revisions(root, category, run_id, filled, small, late_large):
    """Verifies the small swing's run again, and reads revisions from all through the log."""
    timed("POST", f"/runs/{run_id}/verify", None, root)
    latest = last_revision(category)
    for number, changes in [(filled, RECORDS), (small.unseats, 4), (late_large.restores, RECORDS - 1), (latest, 4)]:
        assert len(timed("GET", f"{category}/revisions/{number}")["changes"]) == changes
    for number, records in [(filled - 1, 0), (filled, RECORDS), (late_large.unseats, 2), (latest - 1, RECORDS)]:
        reigns = timed("GET", f"{category}/revisions/{number}/history")["reigns"]
        assert sum(len(reign["records"]) for reign in reigns) == records
    assert timed("GET", f"{category}/revisions/{latest}/history") == call("GET", f"{category}/history")
    assert len(timed("GET", f"{category}/revisions")["items"]) == 100
    assert timed("GET", f"{category}/revisions?player_id=unknown")["items"] == []


def many_corrections(root, category, run_id, old_revisions):
    """Corrects the small swing's run, which has to be verified, and then every record. The past mustn't change."""
    category_id = id_of(category)
    paths = [*old_revisions, f"{last_revision(category)}/history"]
    past = {path: call("GET", f"{category}/revisions/{path}") for path in paths}

    timed("POST", f"/runs/{run_id}/correct", {"score": 2**53 - 1, "reason": "\U0001d160" * 2000}, root)
    assert len(call("GET", f"{category}/records")["items"]) == 10
    timed("POST", f"/runs/{run_id}/correct", {"score": 12_500, "reason": "it was right"}, root)
    undone = last_revision(category)
    # One change is of the run's own score, and the others give back each day after the 13th.
    assert len(timed("GET", f"{category}/revisions/{undone}")["changes"]) == 1 + RECORDS - 13

    # Every record is corrected by one point, which leaves them the records.
    is_record = f"id in (select run_id from record where category_id = {category_id})"
    psql_without_rules(["run"], f"""
        insert into revision (
          category_id, number, moderator_id, made_at, cause, run_id, score_before, score_after, gains, player_ids)
        select {category_id}, {undone} + row_number() over (), (select id from st_member where name = 'root'), now(),
          'score_corrected', id, score, score + 1, '[]', array[player_id]
        from run where {is_record};
        update run set score = score + 1 where {is_record}""")

    timed("POST", f"/runs/{run_id}/correct", {"score": 12_600, "reason": "mistyped"}, root)
    timed("POST", f"/runs/{run_id}/disqualify", {"reason": "spliced"}, root)
    standing = timed("GET", f"{category}/champion?on=1970-01-03")
    assert (standing["champion"]["score"], standing["announced"]["score"]) == (2001, 1000), standing
    for path, shown in past.items():
        assert timed("GET", f"{category}/revisions/{path}") == shown, path


def additions(root, author, game, name):
    """The requests for a game, a release and a category of that name."""
    return [
        ("/games", {"title": name, "console": name}, author),
        (f"/games/{game}/releases", {"version": name, "released_on": "1970-01-01"}, author),
        (f"/games/{game}/categories", {"name": name}, root),
    ]


def race_names(root, author, game):
    """Four spellings reach both servers at once, and only one may be added."""
    for n in range(30):
        spellings = [f"Élite {n}", f"ÉLITE {n}", f" élite {n}", f"E\u0301lite {n}"]
        for requests in zip(*(additions(root, author, game, name) for name in spellings)):
            expect_one_is_added(requests)


def long_names(root, author, game):
    """Takes the last place for a game and for a release, and adds a category to 10,000 others."""
    # This note is among the slowest characters to compare, since its normal form has three. The
    # games all have the new one's title, so that their consoles are compared too.
    name = "\U0001d160" * 200
    other = "repeat(chr(119136), 195) || n"
    psql(f"""
        insert into game (author_id, title, console) select author_id, repeat(chr(119136), 200), {other}
        from game own, generate_series(1, 999 - (select count(*) from game where author_id = own.author_id)) n
        where id = {game};
        insert into release (game_id, version, released_on) select {game}, {other}, '1970-01-01'
        from generate_series(1, 999 - (select count(*) from release where game_id = {game})) n;
        insert into category (game_id, name) select {game}, {other} from generate_series(1, 10000) n""")
    for request in additions(root, author, game, name):
        timed("POST", *request)


def add_category(root, game, name, release):
    """Returns the path of a new category, which has always accepted that release."""
    category = "/categories/%d" % call("POST", f"/games/{game}/categories", {"name": name}, root)["id"]
    call("PUT", f"{category}/rules/1970-01-01", {"release_ids": [release]}, root)
    return category


def main():
    root = call("POST", "/login", {"name": "root", "password": PASSWORD})["token"]
    players = [call("POST", "/join", {"name": name, "password": PASSWORD})["token"] for name in ["ann", "bo"]]
    game = call("POST", "/games", {"title": "Moon Moth", "console": "NES"}, players[0])["id"]
    release = call("POST", f"/games/{game}/releases", {"version": "1", "released_on": "1970-01-01"}, players[0])["id"]

    race(root, players, add_category(root, game, "Verdicts", release), release)
    race_corrections(root, players, add_category(root, game, "Corrections", release), release)

    # Each of these goes on from where the one before it left the category.
    huge = add_category(root, game, "Huge", release)
    filled = fill(root, huge, release)
    large = large_swing(root, players[0], huge, release)
    read_huge(players[0], huge, release)
    run_id, small = small_swing(root, players[0], huge, release)
    late_large = copy_swings(huge, small, large)
    many_revisions(root, huge, run_id, filled, small, late_large)
    many_corrections(root, huge, run_id, old_revisions=[filled, late_large.restores])

    race_carry_over(game)

    other_game = call("POST", "/games", {"title": "Sun Moth", "console": "NES"}, players[1])["id"]
    category = call("POST", f"/games/{other_game}/categories", {"name": "Normal"}, root)["id"]
    race_release_dates(players, other_game, category)
    race_names(root, players[1], other_game)
    long_names(root, players[1], other_game)


servers = []
try:
    start_servers()
    main()
except urllib.error.HTTPError as error:
    with open("server.log") as log:
        print("".join(log.readlines()[-10:]))
    raise SystemExit(f"{error.url}: {error.code} {error.read().decode()}")
finally:
    kill_servers()
