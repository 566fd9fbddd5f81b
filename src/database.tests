// Sends the database writes that no route makes, to see that its own rules refuse them.
import error
import keys
import sql
import server/scenarios
import ./scenes { Site, execute, join, set_up, test_keys, with_server }
import ./succession { Status }

with scenarios, keys.Keys, keys.KeyChecks = test_keys()

// Names the rule that refuses the statement, or is none if it's committed.
fn broken_rule(statement: Sql) -> Text? {
  scenarios.allow_wrong_statements()
  execute(statement) catch error.Error(refusal) { return "{refusal.log_tag()}" }
  none
}

test "games, releases and categories can't be deleted, or edited beyond a release's date" {
  with_server(() => {
    // Nothing refers to game 2, release 2 or category 2, so no foreign key keeps them.
    site = set_up()
    _ = site.author.add_game("Other")
    _ = site.add_category("Hard")
    expect broken_rule("update game set title = 'Sun Moth' where id = 1") == "game_is_final"
    expect broken_rule("delete from game where id = 2") == "game_is_kept"
    edits: [Sql] = [
      "update release set id = 9 where id = 2",
      "update release set game_id = 2 where id = 2",
      "update release set version = '3.0' where id = 2",
    ]
    for statement in edits { expect broken_rule(statement) == "release_changes_only_date" }
    expect broken_rule("delete from release where id = 2") == "release_is_kept"
    expect broken_rule("update category set name = 'Easy' where id = 1") == "category_is_final"
    expect broken_rule("delete from category where id = 2") == "category_is_kept"
  })
}

test "no run can be dated before its release" {
  with_server(() => {
    site = set_up()
    _ = site.submit(site.author, "2026-02-01", 100)
    expect broken_rule("update release set released_on = '2026-02-02'") == "release_precedes_runs"
    expect broken_rule("update release set released_on = '2026-02-01'") is none
    expect broken_rule("""
      insert into run (game_id, category_id, release_id, player_id, score, played_on, submitted_at, status)
      select 1, 1, 1, author_id, 100, '2026-01-31', now(), 'pending' from game
      """)
      == "run_follows_release"
  })
}

test "a run can't be deleted, or edited beyond its status and score" {
  with_server(() => {
    (site, ann) = (set_up(), join("ann"))
    _ = site.add_category("Hard")
    _ = site.submit(ann, "2026-02-01", 100)
    edits: [Sql] = [
      "update run set id = 9",
      "update run set category_id = 2",
      "update run set release_id = 2",
      "update run set player_id = (select author_id from game)",
      "update run set played_on = played_on - 1",
      "update run set submitted_at = '2026-02-01'",
    ]
    for statement in edits {
      expect broken_rule(statement) == "run_changes_only_status_or_score"
    }

    expect broken_rule("delete from run") == "run_is_kept"
  })
}

// Changes a run's score, and adds a revision that says who changed it, and from what to what.
fn correct_by_hand(id: Int, score: Int, moderator_id: Str, before: Int, after: Int) -> Text? {
  broken_rule("""
    with corrected as (update run set score = {score} where id = {id})
    insert into revision (
      category_id, number, moderator_id, made_at, cause, run_id, score_before, score_after, gains,
      player_ids)
    select 1, max(number) + 1, {moderator_id}, now(), 'score_corrected', {id}, {before}, {after},
      '[]', array[]::text[]
    from revision
    """)
}

test "a score only changes with a revision that has both scores, and isn't its player's" {
  with_server(() => {
    (site, ann) = (set_up(), join("ann"))
    _ = site.submit(ann, "2026-02-01", 100)
    expect broken_rule("update run set score = 101") == "new_score_is_last_correction"
    expect correct_by_hand(1, 101, site.moderator.id, 99, 101) == "new_score_is_last_correction"
    expect correct_by_hand(1, 101, site.moderator.id, 100, 102) == "new_score_is_last_correction"
    expect correct_by_hand(1, 101, ann.id, 100, 101) == "nobody_corrects_own_run"
    expect correct_by_hand(1, 101, site.moderator.id, 100, 101) is none

    // An earlier correction can't be used again.
    expect site.correct(1, 100).status() == 200
    expect broken_rule("update run set score = 101") == "new_score_is_last_correction"
  })
}

test "proofs and verdicts can't be edited or deleted" {
  with_server(() => {
    (site, ann) = (set_up(), join("ann"))
    id = site.add_run(ann, "2026-02-01", 100)
    _ = site.disqualify(id)
    _ = ann.client.post("/runs/{id}/proofs", `{"text":"tape"}`)
    expect broken_rule("update proof set text = 'another tape'") == "proof_is_final"
    expect broken_rule("delete from proof") == "proof_is_kept"
    expect broken_rule("update verdict set reason = 'none'") == "verdict_is_final"
    expect broken_rule("delete from verdict where id = 1") == "verdict_is_kept"
    expect broken_rule("truncate proof") is not none
  })
}

test "a run's status is that of its last verdict" {
  with_server(() => {
    (site, ann) = (set_up(), join("ann"))
    _ = site.disqualify(site.submit(ann, "2026-02-01", 100).int_at("id"))
    _ = site.submit(ann, "2026-02-01", 200)
    writes: [Sql] = [
      "update run set status = 'pending' where id = 1",
      "update run set status = 'disqualified' where id = 2",
      """
        insert into verdict (run_id, moderator_id, status, given_at)
        select 1, author_id, 'verified', now() from game
        """,
      """
        insert into run (game_id, category_id, release_id, player_id, score, played_on, submitted_at, status)
        select 1, 1, 1, author_id, 300, '2026-02-01', now(), 'disqualified' from game
        """,
    ]
    for statement in writes { expect broken_rule(statement) == "status_is_last_verdict" }
  })
}

test "nobody verifies their own run, though a moderator may disqualify theirs" {
  with_server(() => {
    site = set_up()
    _ = site.add_run(site.author, "2026-02-01", 100)
    expect broken_rule("""
      insert into verdict (run_id, moderator_id, status, given_at)
      select id, player_id, 'verified', now() from run
      """)
      == "nobody_verifies_own_run"

    own = site.submit(site.moderator, "2026-02-01", 200).int_at("id")
    expect site.disqualify(own).status() == 200
  })
}

// Ann's runs 1 and 3 are the records, and run 3 is announced. Her run 2 is verified but ties run 1.
// Run 4 is pending and would be a record, and run 5 is verified on a release that isn't accepted.
fn set_up_records() -> Site {
  (site, ann) = (set_up(), join("ann"))
  _ = site.set_rule("2026-01-01", [site.v1])
  _ = site.set_rule("2026-06-01", [site.v1])
  _ = site.add_run(ann, "2026-02-01", 100)
  _ = site.add_run(ann, "2026-03-01", 100)
  _ = site.add_run(ann, "2026-07-01", 300)
  _ = site.submit(ann, "2026-04-01", 200)
  _ = site.add_run(ann, "2026-05-31", 250, site.v2)
  site
}

// Gives a run a verdict as a route does, but leaves the records as they are.
fn judge_without_rebuilding(id: Int, status: Status) -> Text? {
  broken_rule("""
    with judged as (update run set status = {status} where id = {id} returning id, status)
    insert into verdict (run_id, moderator_id, status, given_at)
    select judged.id, author_id, status, now() from judged, game
    """)
}

test "a verdict that changes the records can't be saved without them" {
  with_server(() => {
    _ = set_up_records()
    expect judge_without_rebuilding(4, :verified) == "records_follow_evidence"
    expect judge_without_rebuilding(1, :disqualified) == "records_follow_evidence"
    expect judge_without_rebuilding(3, :disqualified) == "records_follow_evidence"
    expect judge_without_rebuilding(2, :disqualified) is none
    expect judge_without_rebuilding(2, :verified) is none
  })
}

test "a correction that changes its day's record can't be saved without it" {
  with_server(() => {
    site = set_up_records()
    expect correct_by_hand(2, 101, site.moderator.id, 100, 101) == "records_follow_evidence"
  })
}

test "a rule that changes the records can't be saved without them" {
  with_server(() => {
    _ = set_up_records()
    writes: [Sql] = [
      "insert into rule values (1, '2026-07-01', array[2])",
      "insert into rule values (1, '2026-05-31', array[1, 2])",
      "update rule set release_ids = array[1, 2] where starts_on = '2026-01-01'",
      "update rule set starts_on = '2026-02-02' where starts_on = '2026-01-01'",
      "delete from rule where starts_on = '2026-01-01'",
    ]
    for statement in writes { expect broken_rule(statement) == "records_follow_evidence" }

    expect broken_rule("insert into rule values (1, '2026-07-02', array[2])") is none
    expect broken_rule("delete from rule where starts_on = '2026-06-01'") is none
  })
}

test "a new champion can't go unannounced, and nobody else can be announced" {
  with_server(() => {
    _ = set_up_records()
    writes: [Sql] = [
      """
        with closed as (update rule set release_ids = array[2] where starts_on = '2026-06-01')
        delete from record where run_id = 3
        """,
      "insert into announcement values (default, 1, now(), 'rules_changed', 1, 100)",
      "insert into announcement values (default, 1, now(), 'rules_changed', null)",
    ]
    for statement in writes { expect broken_rule(statement) == "champion_is_announced" }
  })
}

test "a run can only be announced with its score" {
  with_server(() => {
    _ = set_up_records()
    writes: [Sql] = [
      "insert into announcement values (default, 1, now(), 'rules_changed', 3)",
      "insert into announcement values (default, 1, now(), 'rules_changed', 3, 301)",
    ]
    for statement in writes { expect broken_rule(statement) == "announcement_has_score" }
  })
}

test "the standing record's score can't be corrected without an announcement" {
  with_server(() => {
    site = set_up_records()
    expect correct_by_hand(3, 301, site.moderator.id, 300, 301) == "present_score_is_announced"
    expect correct_by_hand(1, 101, site.moderator.id, 100, 101) is none
  })
}

test "revisions and their snapshots can't be edited or deleted" {
  with_server(() => {
    _ = set_up_records()
    expect broken_rule("update revision set moderator_id = null") == "revision_is_final"
    expect broken_rule("delete from revision where number = 1") == "revision_is_kept"
    expect broken_rule("update snapshot set run_ids = array[2]") == "snapshot_is_final"
    expect broken_rule("delete from snapshot") == "snapshot_is_kept"
    expect broken_rule("truncate snapshot") is not none
  })
}

test "a verdict or a rule that moves the records can't be saved without a revision" {
  with_server(() => {
    _ = set_up_records()
    writes: [Sql] = [
      """
        with judged as (update run set status = 'verified' where id = 4),
          rebuilt as (insert into record values (1, 4))
        insert into verdict (run_id, moderator_id, status, given_at)
        select 4, author_id, 'verified', now() from game
        """,
      """
        with removed as (delete from rule where starts_on = '2026-01-01')
        delete from record where run_id = 1
        """,
    ]
    for statement in writes { expect broken_rule(statement) == "revisions_follow_records" }
  })
}
