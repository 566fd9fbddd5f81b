// Sends the database writes that no route makes, to see that its own rules refuse them.
import error
import keys
import sql
import server/scenarios
import ./scenes { execute, join, set_up, test_keys, with_server }

with scenarios, keys.Keys, keys.KeyChecks = test_keys()

// Names the rule that refuses the statement, or is none if it's committed.
fn broken_rule(statement: Sql) -> Text? {
  scenarios.allow_wrong_statements()
  execute(statement) catch error.Error(refusal) { return "{refusal.log_tag()}" }
  none
}

test "games, releases and categories can't be edited or deleted" {
  with_server(() => {
    // Nothing refers to game 2, release 2 or category 2, so no foreign key keeps them.
    site = set_up()
    _ = site.author.add_game("Other")
    _ = site.add_category("Hard")
    expect broken_rule("update game set title = 'Sun Moth' where id = 1") == "game_is_final"
    expect broken_rule("delete from game where id = 2") == "game_is_kept"
    expect broken_rule("update release set released_on = '2027-01-01'") == "release_is_final"
    expect broken_rule("delete from release where id = 2") == "release_is_kept"
    expect broken_rule("update category set name = 'Easy' where id = 1") == "category_is_final"
    expect broken_rule("delete from category where id = 2") == "category_is_kept"
  })
}

test "a run can't be deleted, or edited beyond its status" {
  with_server(() => {
    (site, ann) = (set_up(), join("ann"))
    _ = site.add_category("Hard")
    _ = site.submit(ann, "2026-02-01", 100)
    edits: [Sql] = [
      "update run set id = 9",
      "update run set category_id = 2",
      "update run set release_id = 2",
      "update run set player_id = (select author_id from game)",
      "update run set score = 101",
      "update run set played_on = played_on - 1",
      "update run set submitted_at = '2026-02-01'",
    ]
    for statement in edits { expect broken_rule(statement) == "run_changes_only_status" }

    expect broken_rule("delete from run") == "run_is_kept"
  })
}

test "proofs and verdicts can't be edited or deleted" {
  with_server(() => {
    (site, ann) = (set_up(), join("ann"))
    id = site.add_run(ann, "2026-02-01", 100)
    _ = site.disqualify(id)
    _ = ann.client.post("/runs/{id}/proofs", `{"text":"tape"}`)
    expect broken_rule("update proof set text = 'another tape'") == "proof_is_final"
    expect broken_rule("delete from proof") == "proof_is_kept"
    expect broken_rule("update verdict set reason = 'none'") == "verdict_is_final"
    expect broken_rule("delete from verdict where id = 1") == "verdict_is_kept"
    expect broken_rule("truncate proof") is not none
  })
}

test "a run's status is that of its last verdict" {
  with_server(() => {
    (site, ann) = (set_up(), join("ann"))
    _ = site.disqualify(site.submit(ann, "2026-02-01", 100).int_at("id"))
    _ = site.submit(ann, "2026-02-01", 200)
    writes: [Sql] = [
      "update run set status = 'pending' where id = 1",
      "update run set status = 'disqualified' where id = 2",
      """
        insert into verdict (run_id, moderator_id, status, given_at)
        select 1, author_id, 'verified', now() from game
        """,
      """
        insert into run (game_id, category_id, release_id, player_id, score, played_on, submitted_at, status)
        select 1, 1, 1, author_id, 300, '2026-02-01', now(), 'disqualified' from game
        """,
    ]
    for statement in writes { expect broken_rule(statement) == "status_is_last_verdict" }
  })
}

test "nobody verifies their own run, though a moderator may disqualify theirs" {
  with_server(() => {
    site = set_up()
    _ = site.add_run(site.author, "2026-02-01", 100)
    expect broken_rule("""
      insert into verdict (run_id, moderator_id, status, given_at)
      select id, player_id, 'verified', now() from run
      """)
      == "nobody_verifies_own_run"

    own = site.submit(site.moderator, "2026-02-01", 200).int_at("id")
    expect site.disqualify(own).status() == 200
  })
}
