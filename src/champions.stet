// Rebuilds a category's records whenever its evidence changes.
import error
import sql { Row }
import time { DayNumber }
import server/db { Tx }
import ./access { LockedCategory, Moderator }
import ./acts { Act }
import ./announcements
import ./revisions
import ./succession { BareRule, BareRun, Rulebook }

// Every change to a category's rules, or to a run's status or score, goes through here. The records
// are rebuilt and the revision is added in the same transaction, so no reader sees them disagree
// with the evidence.
pub fn revise(
  moderator: Moderator,
  edit tx: Tx,
  category_id: Int,
  change: fn(edit Tx, LockedCategory) -> Act fails error.Error,
) {
  // It can't succeed without rebuilding this category, and then announcing the last of its records.
  claim if succeeds {
    any rebuild(_, rebuilt) returned ids {
      rebuilt == category_id and any announcements.announce(_, category, run_id, _) returned _ {
        category.id == category_id and run_id == ids.last()
      }
    }
  }

  // Nor without passing the act and those records on to its log, once they've been announced.
  claim if succeeds {
    any rebuild(_, _) returned ids {
      any revisions.add(_, log, logged_act, logged_ids) returned _ {
        log.category_id == category_id
          and logged_ids == ids
          and any carry_out(_, _, _) returned done { done == logged_act }
      }
    }
  }

  claim before revisions.add { announcements.announce returned _ }

  category = access.lock_category(moderator, edit tx, category_id)
  act = carry_out(edit tx, category, change)
  record_ids = rebuild(edit tx, category_id)
  tx.execute("delete from {category.records()} where run_id <> all({record_ids})")
  tx.execute("""
    insert into {category.records()} (category_id, run_id)
    select {category_id}, unnest({record_ids}::int8[]) on conflict (category_id, run_id) do nothing
    """)

  announcements.announce(edit tx, category, record_ids.last(), act.cause())
  revisions.add(edit tx, category.log(), act, record_ids)
}

// A claim can't ask what `change` returned, but it can ask this.
fn carry_out(
  edit tx: Tx,
  category: LockedCategory,
  change: fn(edit Tx, LockedCategory) -> Act fails error.Error,
) -> Act {
  change(edit tx, category)
}

data StoredRule is Row { day: DayNumber, release_ids: List<Int> }

// Returns the ids of the runs that took the record, oldest first. It starts from the evidence
// alone, and never from the last answer.
fn rebuild(edit tx: Tx, category_id: Int) -> List<Int> {
  rules = tx.all<StoredRule>("""
    select starts_on - date '1970-01-01' as day, release_ids from {access.rules(category_id)}
    order by starts_on
    """)

  // Pending runs can't compete, and are left out since anyone can pile them up.
  runs = tx.all<BareRun>("""
    select id, release_id, played_on - date '1970-01-01' as day, score, status from {access.runs()}
    where category_id = {category_id} and status <> 'pending'
    """)

  book = Rulebook {
    rules: rules.map(rule => BareRule { from: rule.day, release_ids: Set.of(rule.release_ids) }),
  }

  succession.records(runs, book).map(run => run.id)
}
