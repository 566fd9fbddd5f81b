// Saves the records as they stand after each revision, and rebuilds them later.
//
// A revision saves the ids of just the months in which the records changed, so a small change
// stores little. Reading takes each month's latest row, so it's no slower after many revisions,
// however large they were. Scores aren't saved: a run has its present one, and each correction's
// revision has the one that it replaced.
import sql { Row }
import server/db { Tx }
import ./access { LockedLog }
import ./acts { Act }
import ./records
import ./succession { Score }
import ./timeline { Handover, Lineage, Record }

// The records on either side of one revision.
pub data BeforeAndAfter { before: Lineage, after: Lineage }

// ## Saving

// The records that were played in one month, which is counted from January of the year 0.
data Month is Row { category_id: Int, month: Int, revision: Int, run_ids: List<Int> }

// `before` has to be what the previous revision left, as it is from `around_next`.
pub fn save(edit tx: Tx, log: LockedLog, revision: Int, before: Lineage, after: Lineage) {
  saved = by_month(before)
  var due = by_month(after)
  for month, _ in saved {
    if not due.has(month) { due[month] = [] }
  }

  due.retain((month, run_ids) => saved.get(month) != some(run_ids))
  _ = tx.insert_all(
    log.snapshots(),
    due.map((month, run_ids) => Month { category_id: log.category_id, month, revision, run_ids }),
  )
}

fn by_month(lineage: Lineage) -> Map<Int, List<Int>> {
  var months = Map<Int, List<Int>>()
  for handover in lineage.handovers {
    record = handover.to else panic("a record is never vacated")
    month = Int(record.played_on.year) * 12 + record.played_on.month - 1
    months.get_or_insert(month, []).push(record.run_id)
  }

  months
}

// ## Rebuilding

// The records just after this revision, each with the score that it had then.
pub fn load(edit tx: Tx, category_id: Int, revision: Int) -> Lineage {
  then = find(edit tx, category_id, revision)
  then.rebuild(oldest_first(edit tx, then.run_ids))
}

// The same, and the records just before it.
pub fn around(edit tx: Tx, category_id: Int, revision: Int) -> BeforeAndAfter {
  before = find(edit tx, category_id, revision - 1)
  after = find(edit tx, category_id, revision)
  rebuild_both(edit tx, before, after)
}

// The same for the revision that's about to follow the `last`, whose act has left these records.
pub fn around_next(
  edit tx: Tx,
  category_id: Int,
  last: Int,
  act: Act,
  record_ids: [Int],
) -> BeforeAndAfter {
  // Since the last revision, only this act can have corrected a score.
  var old_scores = Map<Int, Score>()
  if act is :corrected(run, _, _) { old_scores[run.id.value] = run.score }

  before = Snapshot { run_ids: saved_ids(edit tx, category_id, last), old_scores }
  rebuild_both(edit tx, before, Snapshot { run_ids: Set.of(record_ids), old_scores: Map() })
}

// Which runs were the records at some time. `old_scores` has the score at that time of each run
// that has been corrected since, by its id.
data Snapshot { run_ids: Set<Int>, old_scores: Map<Int, Score> }

// Picks its records from among these runs, which are as they are today.
fn Snapshot.rebuild(self, runs: [Record]) -> Lineage {
  var handovers = List<Handover>()
  for run in runs {
    if not @run_ids.has(run.run_id) { continue }
    score = @old_scores.get(run.run_id) else run.score
    handovers.push(Record { ..copy run, score }.handover())
  }

  Lineage { handovers }
}

// The two usually have most of their runs in common, so those are read once.
fn rebuild_both(edit tx: Tx, before: Snapshot, after: Snapshot) -> BeforeAndAfter {
  runs = oldest_first(edit tx, before.run_ids.union(after.run_ids))
  BeforeAndAfter { before: before.rebuild(runs), after: after.rebuild(runs) }
}

fn oldest_first(edit tx: Tx, run_ids: Set<Int>) -> List<Record> {
  var runs = records.with_ids(edit tx, run_ids.keys())
  runs.sort_by(run => run.played_on)
  runs
}

fn find(edit tx: Tx, category_id: Int, revision: Int) -> Snapshot {
  Snapshot {
    run_ids: saved_ids(edit tx, category_id, revision),
    old_scores: corrected_since(edit tx, category_id, revision),
  }
}

// Revision 0 has none.
fn saved_ids(edit tx: Tx, category_id: Int, revision: Int) -> Set<Int> {
  saved = access.snapshots(category_id)
  Set.of(tx.all<Int>("""
    select unnest((
      select run_ids from {saved} where month = wanted.month and revision <= {revision}
      order by revision desc limit 1))
    from generate_series((select min(month) from {saved}), (select max(month) from {saved}))
      as wanted (month)
    """))
}

data OldScore is Row { run_id: Int, score_before: Score }

// A run's score at this revision is the one that its next correction replaced.
fn corrected_since(edit tx: Tx, category_id: Int, revision: Int) -> Map<Int, Score> {
  found = tx.all<OldScore>("""
    select distinct on (run_id) run_id, score_before from {access.revisions(category_id)}
    where number > {revision} and run_id is not null and score_before is not null
    order by run_id, number
    """)
  Map.of(found, it => (it.run_id, it.score_before))
}
