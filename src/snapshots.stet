// The records as they stood after each revision. A revision saves those of just the months in which
// they changed, so a small change stores little. Reading takes each month's latest row, so it's no
// slower after many revisions, however large they were.
import sql { Row }
import server/db { Tx }
import ./access { LockedLog }
import ./records
import ./succession { Score }
import ./timeline { Lineage }

// The records that were played in one month, which is counted from January of the year 0.
data Month is Row { category_id: Int, month: Int, revision: Int, run_ids: List<Int> }

// `before` has to be the previous revision's snapshot.
pub fn save(edit tx: Tx, log: LockedLog, revision: Int, before: Lineage, after: Lineage) {
  saved = by_month(before)
  var due = by_month(after)
  for month, _ in saved {
    if not due.has(month) { due[month] = [] }
  }

  due.retain((month, run_ids) => saved.get(month) != some(run_ids))
  _ = tx.insert_all(
    log.snapshots(),
    due.map((month, run_ids) => Month { category_id: log.category_id, month, revision, run_ids }),
  )
}

fn by_month(lineage: Lineage) -> Map<Int, List<Int>> {
  var months = Map<Int, List<Int>>()
  for handover in lineage.handovers {
    record = handover.to else panic("a record is never vacated")
    month = Int(record.played_on.year) * 12 + record.played_on.month - 1
    months.get_or_insert(month, []).push(record.run_id)
  }

  months
}

// Each run has the score that it had then. Revision 0 has no records. Passing a later revision's
// snapshot as `known` only saves time, but an earlier one's may have stale scores.
pub fn load(
  edit tx: Tx,
  category_id: Int,
  revision: Int,
  known: Lineage = Lineage { handovers: [] },
) -> Lineage {
  saved = access.snapshots(category_id)
  run_ids = tx.all<Int>("""
    select unnest((
      select run_ids from {saved} where month = wanted.month and revision <= {revision}
      order by revision desc limit 1))
    from generate_series((select min(month) from {saved}), (select max(month) from {saved}))
      as wanted (month)
    """)
  lineage = records.lineage_of(edit tx, run_ids, known)
  records.with_scores(lineage, corrected_since(edit tx, category_id, revision))
}

data OldScore is Row { run_id: Int, score_before: Score }

// The scores at this revision of the runs that have been corrected since, by run id. Each is the
// one that the run's next correction replaced.
fn corrected_since(edit tx: Tx, category_id: Int, revision: Int) -> Map<Int, Score> {
  found = tx.all<OldScore>("""
    select distinct on (run_id) run_id, score_before from {access.revisions(category_id)}
    where number > {revision} and run_id is not null and score_before is not null
    order by run_id, number
    """)
  Map.of(found, it => (it.run_id, it.score_before))
}
