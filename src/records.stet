// Reads records from the database, each with its run's present score. For those of the past, see
// snapshots.stet.
import sql
import server/db { Tx }
import ./access
import ./succession { Score }
import ./timeline { Handover, Lineage, Record }

fn runs_as_records() -> sql.Rows<Record> {
  """
    select run.id as run_id, player_id, member.name as player, score, played_on, release_id
    from {access.runs()} join {access.names()} member on member.id = run.player_id
    """
}

// The records as they're now understood.
pub fn rows(category_id: Int) -> sql.Rows<Record> {
  runs_as_records().where("run_id in (select record.run_id from {access.records(category_id)})")
}

pub fn lineage(edit tx: Tx, category_id: Int) -> Lineage {
  in_order(tx.all<Record>("select * from {rows(category_id)} found order by played_on"))
}

// The same for the runs that were a category's records at some time. Those that `known` has aren't
// read again, so they keep the score that they have there.
pub fn lineage_of(edit tx: Tx, run_ids: [Int], known: Lineage) -> Lineage {
  var missing = Set.of(run_ids), found = List<Record>()
  for handover in known.handovers {
    if handover.to is some(record) and missing.swap_remove(record.run_id) { found.push(record) }
  }

  found.append(with_ids(edit tx, missing.keys()))
  found.sort_by(record => record.played_on)
  in_order(found)
}

// The same runs, with these scores by run id in place of their own.
pub fn with_scores(take lineage: Lineage, scores: Map<Int, Score>) -> Lineage {
  if scores.is_empty() { return lineage }
  Lineage {
    handovers: lineage.handovers.map(handover => Handover {
      day: handover.day,
      to: handover.to.map(record => Record {
        ..copy record,
        score: scores.get(record.run_id) else record.score,
      }),
    }),
  }
}

fn in_order(found: [Record]) -> Lineage {
  Lineage {
    handovers: found.map(record => Handover { day: record.played_on.day_number(), to: record }),
  }
}

// These runs, whether or not they're still records.
pub fn by_run_id(edit tx: Tx, ids: [Int]) -> Map<Int, Record> {
  Map.of(with_ids(edit tx, ids), record => (record.run_id, record))
}

fn with_ids(edit tx: Tx, ids: [Int]) -> List<Record> {
  tx.all<Record>("select * from {runs_as_records()} found where run_id = any({ids})")
}
