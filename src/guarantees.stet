// Joins the proofs of the other modules, from a category's runs and rules to the history that's
// shown. Nothing here runs. Between the two, the records go through the database, which no proof
// can see into, so `is_read_back` says what is assumed of that.
import time { DayNumber }
import ./chronicle { History, includes }
import ./reigns { Total, is_listed }
import ./succession { Rulebook, BareRun, competes, outranks }
import ./timeline { Lineage, Record, first_day, holder_on, is_of }

// `shown_as` has each run as a history would show it, by its id. That says whose run it is.
pub data Evidence { runs: List<BareRun>, book: Rulebook, shown_as: Map<Int, Record> }

// The lineage has just these runs, each from the day that it was played.
pub spec fn is_read_back(
  understood: Lineage,
  saved: [BareRun],
  shown_as: Map<Int, Record>,
) -> Bool {
  understood.handovers.size == saved.size and every i, handover in understood.handovers {
    handover.day == saved[i].day
      and handover.to is not none
      and handover.to == shown_as.get(saved[i].id)
  }
}

// ## Who is champion, from the evidence alone

pub spec fn Evidence.had_competed(self, run: BareRun, day: Int) -> Bool {
  competes(run, @book) and run.day <= day
}

pub spec fn Evidence.has_champion(self, day: Int) -> Bool {
  any run in @runs { @had_competed(run, day) }
}

pub spec fn Evidence.is_best(self, run: BareRun, day: Int) -> Bool {
  @had_competed(run, day)
    and every other in @runs { not (@had_competed(other, day) and outranks(other, run)) }
}

pub spec fn Evidence.is_record(self, holder: Record?, day: Int) -> Bool {
  if holder is none { return not @has_champion(day) }
  any run in @runs { @is_best(run, day) and @shown_as.get(run.id) == holder }
}

pub spec fn Evidence.is_on_top(self, player_id: Str, day: Int) -> Bool {
  any run in @runs {
    @is_best(run, day) and is_of(@shown_as.get(run.id), player_id)
  }
}

// ## The guarantees

// Rules 1 to 3 of NOTES.md. Wherever a reply names a day's champion, it's whoever had played the
// best competing run by then, and of two that tie, the earlier.
pub proof fn the_best_run_is_shown(
  evidence: Evidence,
  understood: Lineage,
  announced: Lineage,
  today: DayNumber,
  day: DayNumber,
) {
  require is_read_back(
    understood,
    succession.records(evidence.runs, evidence.book),
    evidence.shown_as,
  )
  require day <= today

  spec history = chronicle.history(understood, announced, today)
  claim evidence.is_record(chronicle.standing(understood, announced, day).champion, day)
  claim every period in history.timeline {
    if includes(period.from, period.until, day) { evidence.is_record(period.champion, day) }
  }

  claim every reign in history.reigns {
    if includes(reign.from, reign.until, day) { evidence.is_on_top(reign.player_id, day) }
  }

  claim if evidence.has_champion(day) {
    (any period in history.timeline { includes(period.from, period.until, day) })
      and any reign in history.reigns { includes(reign.from, reign.until, day) }
  }

  holder_is_best(evidence, understood, succession.records(evidence.runs, evidence.book), day)
}

// Rule 6. Every day since the first record counts toward exactly one total, which is its
// champion's.
pub proof fn each_day_counts_once(
  evidence: Evidence,
  understood: Lineage,
  announced: Lineage,
  today: DayNumber,
) {
  require is_read_back(
    understood,
    succession.records(evidence.runs, evidence.book),
    evidence.shown_as,
  )

  spec totals = chronicle.history(understood, announced, today).totals
  claim every total in totals {
    total.days
      == range_list(first_day, today).count(day => evidence.is_on_top(total.player_id, day))
  }

  claim every day in first_day..=today {
    totals.count(total => evidence.is_on_top(total.player_id, day))
      == if evidence.has_champion(day) { 1 } else { 0 }
  } by {
    listed_once(totals, holder_on(understood, day))
  }

  // The evidence and the lineage agree about each day, and the totals are proved of the lineage.
  saved = succession.records(evidence.runs, evidence.book)
  prove every day in first_day..=today {
    evidence.has_champion(day) == (holder_on(understood, day) is not none) and every id: Text {
      evidence.is_on_top(id, day) == is_of(holder_on(understood, day), id)
    }
  } by {
    holder_is_best(evidence, understood, saved, day)
  }
}

// Rule 4. With disqualified runs among the evidence, the champions, the reigns and the days on top
// are just those that there would be without them, whatever had been announced in either case.
pub proof fn disqualified_runs_leave_no_trace(
  evidence: Evidence,
  understood: Lineage,
  announced: Lineage,
  others: [BareRun],
  understood_without: Lineage,
  announced_without: Lineage,
  today: DayNumber,
) {
  require evidence.runs.all_distinct(run => run.id)
  require every run in evidence.runs { run.status == :disqualified or others.has(run) }
  require every run in others { evidence.runs.has(run) }
  require is_read_back(
    understood,
    succession.records(evidence.runs, evidence.book),
    evidence.shown_as,
  )
  require is_read_back(
    understood_without,
    succession.records(others, evidence.book),
    evidence.shown_as,
  )

  spec history = chronicle.history(understood, announced, today)
  spec without = chronicle.history(understood_without, announced_without, today)
  claim every day: DayNumber {
    chronicle.standing(understood, announced, day).champion
      == chronicle.standing(understood_without, announced_without, day).champion
  }

  claim history.reigns == without.reigns
  claim every id: Text { days_on_top(history, id) == days_on_top(without, id) }
  claim every day in first_day..=today {
    every a in history.timeline {
      every b in without.timeline {
        if includes(a.from, a.until, day) and includes(b.from, b.until, day) {
          a.champion == b.champion
        }
      }
    }
  }

  succession.only_competitors_matter(evidence.runs, others, evidence.book)
  prove understood.handovers == understood_without.handovers
}

// A player who was only announced has a total in one history and not in the other, but it's 0.
pub spec fn days_on_top(history: History, player_id: Str) -> Int {
  history.totals.first_where(total => total.player_id == player_id)?.days else 0
}

// ## Lemmas

proof fn holder_is_best(evidence: Evidence, understood: Lineage, saved: [BareRun], day: Int) {
  require saved == succession.records(evidence.runs, evidence.book)
  require is_read_back(understood, saved, evidence.shown_as)

  claim evidence.is_record(holder_on(understood, day), day)
  claim evidence.has_champion(day) == (holder_on(understood, day) is not none)
  claim every id: Text {
    evidence.is_on_top(id, day) == is_of(holder_on(understood, day), id)
  }

  // Scores only rise, so the last record by that day beats the earlier ones, and all that they
  // beat.
  if understood.handovers.find_last_where(handover => handover.day <= day) is some(at) {
    prove every i in 0..at { saved[i].score < saved[at].score }
    prove evidence.is_best(saved[at], day)
  }
}

proof fn listed_once(totals: [Total], holder: Record?) {
  require totals.all_distinct(total => total.player_id), is_listed(holder, totals)

  claim totals.count(total => is_of(holder, total.player_id)) == if holder is none { 0 } else { 1 }
}
