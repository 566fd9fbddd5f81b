// The log of whom the service has named as champion, and when. It's only ever added to.
import json { Json }
import sql { Row }
import time
import server/db { Page, Tx }
import ./access { Announcements, LockedCategory }
import ./acts { Cause }
import ./records
import ./succession { Score }
import ./timeline { Handover, Lineage, Record }

// With no run, it says that the record is vacant. `score` is the one that the run had at the time.
data Stored is Row { id: Int, announced_at: Moment, cause: Cause, run_id: Int?, score: Score? }

fn latest(edit tx: Tx, category_id: Int) -> Stored? {
  tx.one<Stored>("select * from {access.announcements(category_id)} order by id desc limit 1")
}

// A category's announcements are made under its lock, so every later one has a higher id.
pub fn last_id(edit tx: Tx, category_id: Int) -> Int? { latest(edit tx, category_id)?.id }

// Announces the run that now holds the record, and its score, unless both were last announced.
pub fn announce(edit tx: Tx, category: LockedCategory, run_id: Int?, cause: Cause) {
  last = latest(edit tx, category.id)
  score = tx.one<Score>("select score from {access.runs()} where id = {run_id}")
  if last?.run_id == run_id and last?.score == score { return }

  // Another server's clock may be ahead, and the log has to stay in order of time.
  now = Clock.now()
  at = if last is some(earlier) { max(earlier.announced_at, now) } else { now }
  tx.execute("""
    insert into {category.announcements()} (category_id, announced_at, cause, run_id, score)
    values ({category.id}, {at}, {cause}, {run_id}, {score})
    """)
}

pub data Announcement { announced_at: Moment, cause: Cause, champion: Record? }
pub Announcement is Json { writes_null = true }

pub fn page(edit tx: Tx, category_id: Int, wanted: db.PageRequest) -> Page<Announcement> {
  found = tx.page<Stored>(access.announcements(category_id), "id", wanted)
  Page { items: with_champions(edit tx, found.items), next: found.next }
}

pub fn lineage(edit tx: Tx, category_id: Int) -> Lineage {
  by_day(edit tx, access.announcements(category_id))
}

// The lineage as it was when `last_id` gave this answer.
pub fn lineage_up_to(edit tx: Tx, category_id: Int, last: Int?) -> Lineage {
  id = last else return Lineage { handovers: [] }
  by_day(edit tx, access.announcements(category_id).where("id <= {id}"))
}

// Each day's last announcement, oldest first. One that repeats the day before's is left out.
fn by_day(edit tx: Tx, rows: sql.Rows<Announcements>) -> Lineage {
  var stored = tx.all<Stored>("""
    select distinct on ((announced_at at time zone 'UTC')::date) * from {rows}
    order by (announced_at at time zone 'UTC')::date, id desc
    """)
  stored.dedup_by(entry => (entry.run_id, entry.score))

  // The record was vacant to begin with, so a first day that ends that way is a repeat too.
  if stored.first() is some(first) and first.run_id is none { _ = stored.remove(0) }

  handovers = with_champions(edit tx, stored)
    .map(entry => Handover { day: time.date(entry.announced_at).day_number(), to: entry.champion })
  Lineage { handovers }
}

fn with_champions(edit tx: Tx, stored: [Stored]) -> List<Announcement> {
  found = records.with_ids(edit tx, stored.filter_map(entry => entry.run_id))
  runs = Map.of(found, record => (record.run_id, record))
  stored.map(entry => Announcement {
    announced_at: entry.announced_at,
    cause: entry.cause,
    champion: entry.run_id.map(id => Record {
      ..(copy runs.get(id) else panic("runs are never deleted")),
      score: entry.score else panic("a run is announced with its score"),
    }),
  })
}
