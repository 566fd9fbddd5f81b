// Reads records from the database, each with its run's present score. For those of the past, see
// snapshots.stet.
import sql
import server/db { Tx }
import ./access
import ./timeline { Handover, Lineage, Record }

fn runs_as_records() -> sql.Rows<Record> {
  """
    select run.id as run_id, player_id, member.name as player, score, played_on, release_id
    from {access.runs()} join {access.names()} member on member.id = run.player_id
    """
}

// The records as they're now understood.
pub fn rows(category_id: Int) -> sql.Rows<Record> {
  runs_as_records().where("run_id in (select record.run_id from {access.records(category_id)})")
}

pub fn lineage(edit tx: Tx, category_id: Int) -> Lineage {
  found = tx.all<Record>("select * from {rows(category_id)} found order by played_on")
  var handovers = List<Handover>()
  for record in take found { handovers.push(record.handover()) }
  Lineage { handovers }
}

// These runs, whether or not they're still records, in no particular order.
pub fn with_ids(edit tx: Tx, run_ids: [Int]) -> List<Record> {
  tx.all<Record>("select * from {runs_as_records()} found where run_id = any({run_ids})")
}
