import error
import keys
import sql
import server/scenarios { anonymous, hour, move_clock }
import ./scenes {
  Site, admin, announced_periods, execute, join, set_up, start_server, test_keys, with_old_database,
  with_server,
}

with scenarios, keys.Keys, keys.KeyChecks = test_keys()

test "each change of the standing record is announced, and nothing else" {
  with_server(() => {
    (site, ann, bo) = (set_up(), join("ann"), join("bo"))
    _ = site.add_run(ann, "2026-03-01", 200)
    _ = site.add_run(bo, "2026-02-01", 100)  // An older record.
    _ = site.add_run(bo, "2026-04-01", 200)  // A tie.
    expect site.announced() == ["ann 200 run_verified"]

    _ = site.disqualify(site.add_run(bo, "2026-05-01", 900))
    _ = site.set_rule("2026-01-01", [])
    expect site.announced() == [
      "ann 200 run_verified",
      "bo 900 run_verified",
      "ann 200 run_disqualified",
      "nobody rules_changed",
    ]
  })
}

test "announcements stay in order when the clock goes back" {
  with_server(() => {
    (site, ann) = (set_up(), join("ann"))
    _ = site.add_run(ann, "2026-02-01", 100)
    move_clock(0s - hour)
    _ = site.add_run(ann, "2026-03-01", 200)
    reply = site.read("announcements")
    expect reply.text_at("items.1.announced_at") == reply.text_at("items.0.announced_at")
  })
}

test "the database refuses to rewrite an announcement" {
  with_server(() => {
    site = set_up()
    _ = site.add_run(site.author, "2026-02-01", 100)
    scenarios.allow_wrong_statements()
    expect execute("update announcement set run_id = null") fails error.Error { .. }
    expect execute("delete from announcement") fails error.Error { .. }
    expect site.announced() == ["author 100 run_verified"]
  })
}

test "whatever fails, a verdict, its record and its announcement are saved together and once" {
  set_time_limit(120s)
  with_server(() => {
    site = set_up()
    id = site.submit(site.author, "2026-02-01", 100).int_at("id")
    moderator = site.moderator.client.with_header("idempotency-key", "k")
    first = simulate(() => moderator.post("/runs/{id}/verify", ""))

    saved = if anonymous().get("/runs/{id}").text_at("status") == "verified" { 1 } else { 0 }
    if first.end is :status(200) { expect saved == 1 }
    expect site.read("records").int_at("items.size") == saved
    expect site.announced().size == saved

    expect moderator.post("/runs/{id}/verify", "").status() == 200
    expect site.announced() == ["author 100 run_verified"]
    expect anonymous().get("/runs/{id}/verdicts").int_at("items.size") == 1
  })
}

// ## A database whose latest announcement is stale

// What an older build saved when it verified ann's 100 and bo's 2000, less the revisions' details.
// It's one statement, to be checked as a whole.
const old_verdicts: Sql = """
  do $$ begin
    insert into st_member (id, name, login_name, stamp)
    select name || '-id', name, name, '' from unnest(array['ann', 'bo', 'mo']) name;
    insert into game values (default, 'ann-id', 'Moon Moth', 'NES');
    insert into release values (default, 1, '1.0', '2026-01-01');
    insert into category values (default, 1, 'Normal');
    insert into rule values (1, '2026-01-01', array[1]);
    insert into run values
      (default, 1, 1, 1, 'ann-id', 100, '2026-03-01', '2026-06-01', 'verified'),
      (default, 1, 1, 1, 'bo-id', 2000, '2026-05-01', '2026-06-01', 'verified');
    insert into verdict (run_id, moderator_id, status, given_at)
    select id, 'mo-id', status, submitted_at from run;
    insert into record values (1, 1), (1, 2);
    insert into announcement values
      (default, 1, '2026-06-01', 'run_verified', 1, 100),
      (default, 1, '2026-06-01', 'run_verified', 2, 2000);
    insert into revision (
      category_id, number, moderator_id, made_at, cause, run_id, last_announcement_id, gains,
      player_ids)
    values
      (1, 1, 'mo-id', '2026-06-01', 'rules_changed', null, null, '[]', array[]::text[]),
      (1, 2, 'mo-id', '2026-06-01', 'run_verified', 1, 1, '[]', array['ann-id']),
      (1, 3, 'mo-id', '2026-06-01', 'run_verified', 2, 2, '[]', array['bo-id', 'ann-id']);
    insert into snapshot values (1, 2026 * 12 + 2, 2, array[1]), (1, 2026 * 12 + 4, 3, array[2]);
  end $$
  """

const unannounced_correction: Sql = """
  with corrected as (update run set score = 200 where id = 2)
  insert into revision (
    category_id, number, moderator_id, made_at, cause, run_id, score_before, score_after,
    last_announcement_id, gains, player_ids)
  values (1, 4, 'mo-id', '2026-06-11', 'score_corrected', 2, 2000, 200, 2, '[]', array['bo-id'])
  """

// The server has upgraded that database.
fn upgraded_site() -> Site {
  start_server()
  Site { author: join("cy"), moderator: admin(), game: 1, v1: 1, v2: 1, category: 1 }
}

const stale_rows: [Sql] = [old_verdicts, unannounced_correction]

test "upgrading leaves a stale announcement, and the next verdict puts it right" {
  with_old_database(:before_announced_corrections, stale_rows, today: "2026-07-01", () => {
    site = upgraded_site()
    expect site.announced() == ["ann 100 run_verified", "bo 2000 run_verified"]
    expect site.standing("2026-07-01") == "bo 200, announced as bo 2000"
    expect site.revision_numbers() == [1, 2, 3, 4]
    expect site.changes(4) == ["05-01..: bo 2000 to bo 200"]
    expect announced_periods(site.history_after(4))
      == ["nobody for 61", "nobody for 31", "bo 2000 for 10"]
    past = site.the_past(4)

    _ = site.add_run(site.author, "2026-06-20", 50)
    expect site.announced()
      == ["ann 100 run_verified", "bo 2000 run_verified", "bo 200 run_verified"]
    expect site.the_past(4) == past
  })
}

test "every other act puts a stale announcement right too, once and with its own cause" {
  with_old_database(:before_announced_corrections, stale_rows, today: "2026-07-01", () => {
    site = upgraded_site()
    pending = site.submit(site.author, "2026-06-20", 50).int_at("id")
    expect site.correct(2, 200).status() == 409 and site.announced().size == 2

    (reply, cause) = match each(0..4) {
      0 => (site.disqualify(pending), "run_disqualified")
      1 => (site.correct(pending, 60), "score_corrected")
      2 => (site.set_rule("2026-06-30", []), "rules_changed")
      else => (site.set_rule("2026-01-01", [site.v1]), "rules_changed")  // As it already is.
    }

    expect reply.status() == if cause == "rules_changed" { 204 } else { 200 }
    expect site.verify(pending).status() == 200
    expect site.announced()[2..] == ["bo 200 {cause}"]
  })
}
