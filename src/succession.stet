// Works out a category's records from its evidence, which is its runs and its dated rules. Nothing
// here depends on the order in which that evidence arrived, or on today's date.
import json { Json }
import sql { Row }
import time { DayNumber }

// The range in which every JSON client reads a number exactly.
pub type Score = Int where -9_007_199_254_740_991 <= it <= 9_007_199_254_740_991

pub type Status = pending | verified | disqualified
pub Status is Json
pub Status is Row

// Just what decides whether a run takes the record. Ids go up in the order that runs are submitted.
pub data BareRun is Row { id: Int, release_id: Int, day: DayNumber, score: Score, status: Status }

// The same for a rule, which is in force from its day until the next rule's.
pub data BareRule { from: DayNumber, release_ids: Set<Int> }

pub data Rulebook { rules: List<BareRule> }
  where every i in 1..rules.size { rules[i - 1].from < rules[i].from }

// ## The rules, as the claims state them

// Some rule that had begun by that day lists the release, and no later rule had begun.
spec fn was_accepted(book: Rulebook, release_id: Int, day: Int) -> Bool {
  any rule in book.rules {
    rule.from <= day
      and rule.release_ids.has(release_id)
      and every other in book.rules { not (rule.from < other.from <= day) }
  }
}

pub spec fn competes(run: BareRun, book: Rulebook) -> Bool {
  run.status == :verified and was_accepted(book, run.release_id, run.day)
}

spec fn is_earlier(a: BareRun, b: BareRun) -> Bool {
  a.day < b.day or (a.day == b.day and a.id < b.id)
}

pub spec fn outranks(a: BareRun, b: BareRun) -> Bool {
  a.score > b.score or (a.score == b.score and is_earlier(a, b))
}

// ## The code

pub fn Rulebook.accepts(self, release_id: Int, day: DayNumber) -> Bool {
  claim result == was_accepted(self, release_id, day)

  begun = @rules.partition_point(rule => rule.from <= day)
  begun > 0 and @rules[begun - 1].release_ids.has(release_id)
}

// Returns the runs that took the record, oldest first. Each holds it until the next one's day.
pub fn records(runs: [BareRun], book: Rulebook) -> List<BareRun> {
  // Only competing runs hold records.
  claim every record in result { runs.has(record) and competes(record, book) }

  // No record was outranked on its day, by a higher score or by an earlier tie.
  claim every record in result {
    every run in runs {
      if competes(run, book) and run.day <= record.day { not outranks(run, record) }
    }
  }

  // No run is passed over: on its day, the record was at least as good.
  claim every run in runs {
    if competes(run, book) {
      any record in result { record.day <= run.day and not outranks(run, record) }
    }
  }

  // A record falls only on a later day, and only to a higher score.
  claim every i in 1..result.size {
    result[i - 1].day < result[i].day and result[i - 1].score < result[i].score
  }

  best_so_far(runs.filter(run => run.status == :verified and book.accepts(run.release_id, run.day)))
}

fn best_so_far(runs: [BareRun]) -> List<BareRun> {
  claim every record in result { runs.has(record) }
  claim every record in result {
    every run in runs {
      if run.day <= record.day { not outranks(run, record) }
    }
  }

  claim every run in runs {
    any record in result { record.day <= run.day and not outranks(run, record) }
  }

  claim every i in 1..result.size {
    result[i - 1].day < result[i].day and result[i - 1].score < result[i].score
  }

  // Each day's best comes first, so no other run of that day can beat it.
  sorted = runs.sorted_by(run => (run.day, -run.score, run.id))

  var found = List<BareRun>()
  for at, run in sorted {
    invariant every record in found { sorted[..at].has(record) }
    invariant every i in 0..at { sorted[i].score <= found[found.size - 1].score }

    invariant every i in 0..at {
      any record in found {
        record.day <= sorted[i].day and not outranks(sorted[i], record)
      }
    }

    if found.last() is some(standing) and run.score <= standing.score { continue }
    found.push(run)
  }

  found
}

// Disqualifying a run gives exactly the records that there would be without it.
pub proof fn disqualifying_is_removing(
  before: [BareRun],
  run: BareRun,
  after: [BareRun],
  book: Rulebook,
) {
  require before.size + after.size < 1 << 48

  claim records(before + [BareRun { ..run, status: :disqualified }] + after, book)
    == records(before + after, book)
}

// The records depend only on which runs compete, and not on the order in which they're read.
pub proof fn only_competitors_matter(a: [BareRun], b: [BareRun], book: Rulebook) {
  require a.all_distinct(run => run.id)
  require every run in a {
    if competes(run, book) { b.has(run) }
  }

  require every run in b {
    if competes(run, book) { a.has(run) }
  }

  claim records(a, book) == records(b, book)

  (of_a, of_b) = (records(a, book), records(b, book))
  prove every record in of_a { of_b.has(record) } by { is_shared(record, a, b, a, book) }
  prove every record in of_b { of_a.has(record) } by { is_shared(record, b, a, a, book) }
  same_members_sorted(of_a, of_b, (x, y) => x.day < y.day)
}

proof fn is_shared(
  record: BareRun,
  ours: [BareRun],
  theirs: [BareRun],
  all: [BareRun],
  book: Rulebook,
) {
  require all.all_distinct(run => run.id), records(ours, book).has(record)
  require every run in ours {
    if competes(run, book) { theirs.has(run) and all.has(run) }
  }

  require every run in theirs {
    if competes(run, book) { ours.has(run) }
  }

  claim records(theirs, book).has(record)

  // It competes among theirs too. So neither it nor their record on its day outranks the other, and
  // the two have the same id.
  prove competes(record, book) and theirs.has(record) and all.has(record)
}
