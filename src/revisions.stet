// The log of each verdict, correction and change of rules in a category, and of what it moved. It's
// only ever added to.
import error
import format
import json { Json }
import sql { Row }
import time
import server/db { Page, Tx }
import server/http { Anyone }
import ./access { LockedLog, Revisions }
import ./acts { Act, Cause }
import ./announcements
import ./categories
import ./chronicle { History }
import ./differences { Change, Gain }
import ./fields { MemberId, Paging }
import ./queries
import ./rules { Rule }
import ./snapshots { BeforeAndAfter }
import ./succession { Score }

pub fn add_routes(edit router: http.Router<Text>) {
  queries.add_query(edit router, "GET /categories/:id/revisions", list_revisions)
  queries.add_query(edit router, "GET /categories/:id/revisions/:number", show_revision)
  queries.add_query(edit router, "GET /categories/:id/revisions/:number/history", show_past_history)
}

// ## Adding

// Call this once the records are saved and announced. It compares them with the previous
// revision's, and not with what their table held, so each revision begins where that one ended.
pub fn add(edit tx: Tx, log: LockedLog, act: Act, record_ids: [Int]) {
  previous = last_number(edit tx, log.category_id)
  BeforeAndAfter { before, after } =
    snapshots.around_next(edit tx, log.category_id, previous, act, record_ids)

  // Even a repeated rule mends records that another program put wrong, and that has to be logged.
  if act.repeats_rule() and before == after { return }

  made_at = Clock.now()
  gains = json.AsText(differences.gains(before, after, time.date(made_at).day_number()))
  player_ids = players_concerned(act, differences.changes(before, after))
  (score_before, score_after) = act.scores()
  (rule_before, rule_after) = act.rules()
  last_announcement_id = announcements.last_id(edit tx, log.category_id)
  tx.execute("""
    insert into {log.revisions()} (
      category_id, number, moderator_id, made_at, cause, run_id, reason, score_before, score_after,
      rule_before, rule_after, gains, player_ids, last_announcement_id)
    values (
      {log.category_id}, {previous + 1}, {log.moderator_id}, {made_at}, {act.cause()},
      {act.run()?.id}, {act.reason()}, {score_before}, {score_after}, {as_json(rule_before)},
      {as_json(rule_after)}, {gains}, {player_ids}::text[], {last_announcement_id})
    """)
  snapshots.save(edit tx, log, previous + 1, before, after)
}

// Gives a first revision to each category that an older build left with a rule or a verdict. It's
// safe to repeat, and every start does it before serving, in case an earlier one was cut short.
pub fn carry_over() {
  ids = db.all<Int>("select id from {access.unlogged_categories()} order by id")
  for id in ids {
    db.transaction(tx => {
      log = access.lock_log(edit tx, id)

      // Another copy of the service may have got there first.
      if last_number(edit tx, id) > 0 { return }
      record_ids = tx.all<Int>("select run_id from {access.records(id)}")
      add(edit tx, log, :carried_over, record_ids)
    })
  }
}

// It's 0 until the first revision.
fn last_number(edit tx: Tx, category_id: Int) -> Int {
  tx.one<Int>("select number from {access.revisions(category_id)} order by number desc limit 1")
    else 0
}

fn players_concerned(act: Act, changes: [Change]) -> List<Text> {
  var ids = Set<Text>()
  if act.run() is some(run) { ids.add(run.player_id) }
  for change in changes {
    if change.before is some(record) { ids.add(record.player_id) }
    if change.after is some(record) { ids.add(record.player_id) }
  }

  ids.keys()
}

fn as_json(rule: Rule?) -> json.AsText<Rule>? { rule.map(it => json.AsText(it)) }

// ## Reading

data Revision {
  number: Int,
  moderator: Text?,
  made_at: Moment,
  cause: Cause,
  run_id: Int?,
  reason: Text?,
  score_before: Score?,
  score_after: Score?,
  rule_before: json.AsText<Rule>?,
  rule_after: json.AsText<Rule>?,
  gains: json.AsText<List<Gain>>,
}

Revision is Json { writes_null = true }
Revision is Row { keyed_by = ["number"] }

fn with_moderators(rows: sql.Rows<Revisions>) -> sql.Rows<Revision> {
  """
    select revision.*, member.name as moderator
    from {rows} left join {access.names()} member on member.id = revision.moderator_id
    """
}

data Filter { player_id: MemberId? = none }

// An empty `player_id` is refused. By default it would be none, and list everyone's revisions.
Filter is http.Query { null_is_none = false }

fn list_revisions(
  _: Anyone,
  edit tx: Tx,
  id: Int,
  filter: Filter,
  paging: Paging,
) -> Page<Revision> {
  _ = categories.get(edit tx, id)
  var rows = access.revisions(id)
  if filter.player_id is some(player_id) { rows = rows.where("{player_id} = any(player_ids)") }
  tx.page<Revision>(with_moderators(rows), "number", paging.page())
}

data Whole is Json { revision: format.Flat<Revision>, changes: List<Change> }

fn show_revision(_: Anyone, edit tx: Tx, id: Int, number: Int) -> Whole {
  revision = error.found(tx.find<Revision>(with_moderators(access.revisions(id)), number))
  BeforeAndAfter { before, after } = snapshots.around(edit tx, id, number)
  Whole { revision: format.Flat(revision), changes: differences.changes(before, after) }
}

data Occasion { number: Int, made_at: Moment, last_announcement_id: Int? }
Occasion is Row { keyed_by = ["number"] }

fn show_past_history(_: Anyone, edit tx: Tx, id: Int, number: Int) -> History {
  then = error.found(tx.find<Occasion>(access.revisions(id), number))
  chronicle.history(
    snapshots.load(edit tx, id, number),
    announcements.lineage_up_to(edit tx, id, then.last_announcement_id),
    time.date(then.made_at).day_number(),
  )
}
