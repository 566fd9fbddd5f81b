// Rebuilds a category's records whenever its evidence changes.
import error
import json { Json }
import sql { Row }
import time { Date, DayNumber }
import server/db { Tx }
import ./access { LockedCategory, Moderator }
import ./announcements { Cause }
import ./revisions { Act }
import ./succession { Rule, Rulebook, Score }
import ./timeline { Handover, Lineage }

// Every change to a category's rules, or to a run's status or score, goes through here. The records
// are rebuilt and the revision is added in the same transaction, so no reader sees them disagree
// with the evidence.
pub fn revise(
  moderator: Moderator,
  edit tx: Tx,
  category_id: Int,
  cause: Cause,
  change: fn(edit Tx, LockedCategory) -> Act fails error.Error,
) {
  // It can't succeed without rebuilding this category, and then announcing the last of its records.
  claim if succeeds {
    any rebuild(_, rebuilt) returned ids {
      rebuilt == category_id and any announcements.announce(_, category, run_id, _) returned _ {
        category.id == category_id and run_id == ids.last()
      }
    }
  }

  // Nor without passing those records on to its log, once they've been announced.
  claim if succeeds {
    any rebuild(_, _) returned ids {
      any revisions.add(_, log, logged_cause, _, logged_ids) returned _ {
        log.category_id == category_id and logged_cause == cause and logged_ids == ids
      }
    }
  }

  claim before revisions.add { announcements.announce returned _ }

  category = access.lock_category(moderator, edit tx, category_id)
  act = change(edit tx, category)
  record_ids = rebuild(edit tx, category_id)
  tx.execute("delete from {category.records()} where run_id <> all({record_ids})")
  tx.execute("""
    insert into {category.records()} (category_id, run_id)
    select {category_id}, unnest({record_ids}::int8[]) on conflict (category_id, run_id) do nothing
    """)

  announcements.announce(edit tx, category, record_ids.last(), cause)
  revisions.add(edit tx, category.log(), cause, act, record_ids)
}

data StoredRule is Row { day: DayNumber, release_ids: List<Int> }

// Returns the ids of the runs that took the record, oldest first. It starts from the evidence
// alone, and never from the last answer.
fn rebuild(edit tx: Tx, category_id: Int) -> List<Int> {
  rules = tx.all<StoredRule>("""
    select starts_on - date '1970-01-01' as day, release_ids from {access.rules(category_id)}
    order by starts_on
    """)

  // Pending runs can't compete, and are left out since anyone can pile them up.
  runs = tx.all<succession.Run>("""
    select id, release_id, played_on - date '1970-01-01' as day, score, status from {access.runs()}
    where category_id = {category_id} and status <> 'pending'
    """)

  book = Rulebook {
    rules: rules.map(rule => Rule { from: rule.day, release_ids: Set.of(rule.release_ids) }),
  }

  succession.records(runs, book).map(run => run.id)
}

// A run as it's shown in a history.
pub data Record is Json, Row {
  run_id: Int,
  player_id: Text,
  player: Text,
  score: Score,
  played_on: Date,
  release_id: Int,
}

fn runs_as_records() -> sql.Rows<Record> {
  """
    select run.id as run_id, player_id, member.name as player, score, played_on, release_id
    from {access.runs()} join {access.names()} member on member.id = run.player_id
    """
}

// The records as they're now understood.
pub fn records(category_id: Int) -> sql.Rows<Record> {
  runs_as_records().where("run_id in (select record.run_id from {access.records(category_id)})")
}

pub fn lineage(edit tx: Tx, category_id: Int) -> Lineage {
  in_order(tx.all<Record>("select * from {records(category_id)} found order by played_on"))
}

// The same for the runs that were a category's records at some time. Those that `known` has aren't
// read again, so they keep the score that they have there.
pub fn lineage_of(edit tx: Tx, run_ids: [Int], known: Lineage) -> Lineage {
  var missing = Set.of(run_ids), found = List<Record>()
  for handover in known.handovers {
    if handover.to is some(record) and missing.swap_remove(record.run_id) { found.push(record) }
  }

  found.append(with_ids(edit tx, missing.keys()))
  found.sort_by(record => record.played_on)
  in_order(found)
}

// The same runs, with these scores by run id in place of their own.
pub fn with_scores(take lineage: Lineage, scores: Map<Int, Score>) -> Lineage {
  if scores.is_empty() { return lineage }
  Lineage {
    handovers: lineage.handovers.map(handover => Handover {
      day: handover.day,
      to: handover.to.map(record => Record {
        ..copy record,
        score: scores.get(record.run_id) else record.score,
      }),
    }),
  }
}

fn in_order(found: [Record]) -> Lineage {
  Lineage {
    handovers: found.map(record => Handover { day: record.played_on.day_number(), to: record }),
  }
}

// These runs, whether or not they're still records.
pub fn by_run_id(edit tx: Tx, ids: [Int]) -> Map<Int, Record> {
  Map.of(with_ids(edit tx, ids), record => (record.run_id, record))
}

fn with_ids(edit tx: Tx, ids: [Int]) -> List<Record> {
  tx.all<Record>("select * from {runs_as_records()} found where run_id = any({ids})")
}
