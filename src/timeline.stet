// Sets the champions as they're now understood beside those that were announced, day by day.
import json { Json }
import sql { Row }
import time { Date, DayNumber }
import ./succession { Score }

// A run as it's shown in a history.
pub data Record is Json, Row {
  run_id: Int,
  player_id: Text,
  player: Text,
  score: Score,
  played_on: Date,
  release_id: Int,
}

// From this day on, the record is this one, or is vacant.
pub data Handover { day: DayNumber, to: Record? }

// A run takes the record on the day that it was played.
pub fn Record.handover(take self) -> Handover {
  Handover { day: @played_on.day_number(), to: self }
}

// One account of who held the record.
pub data Lineage { handovers: List<Handover> }
  where every i in 1..handovers.size { handovers[i - 1].day < handovers[i].day }

// The days from `from` up to the one before `until`, on which neither account changes.
pub data Period { from: DayNumber, until: DayNumber, champion: Record?, announced: Record? }

// The last handover by that day was to `holder`, or there hadn't been one and nobody held the
// record.
spec fn held(lineage: Lineage, day: Int, holder: Record?) -> Bool {
  (holder is none and every handover in lineage.handovers { day < handover.day })
    or any handover in lineage.handovers {
      handover.day <= day
        and handover.to == holder
        and every other in lineage.handovers { not (handover.day < other.day <= day) }
    }
}

// The same as a value, so that claims can count days.
pub spec fn holder_on(lineage: Lineage, day: Int) -> Record? {
  (try lineage.handovers.last_where(handover => handover.day <= day)).to
}

pub spec fn is_of(holder: Record?, player_id: Str) -> Bool {
  holder is some(record) and record.player_id == player_id
}

// No DayNumber is lower.
pub const first_day = -719_528

// Goes through every day that there has been before `until`, and counts the player's.
pub spec fn days_held(lineage: Lineage, player_id: Str, until: Int) -> Int {
  range_list(first_day, until).count(day => is_of(holder_on(lineage, day), player_id))
}

pub spec fn days_for(player_id: Str, holder: Record?, period: Period) -> Int {
  if is_of(holder, player_id) { period.until - period.from } else { 0 }
}

pub spec fn days_on_top(period: Period) -> Int {
  if period.champion is none { 0 } else { period.until - period.from }
}

// Days with one holder all count for that player, and for nobody else.
pub proof fn count_days(lineage: Lineage, from: Int, until: Int, holder: Record?) {
  require first_day <= from <= until
  require every day in from..until { holder_on(lineage, day) == holder }

  claim every id: Text {
    days_held(lineage, id, until) - days_held(lineage, id, from)
      == if is_of(holder, id) { until - from } else { 0 }
  }
}

// Nobody has any days until the first handover.
pub proof fn count_no_days(lineage: Lineage, until: Int) {
  require every handover in lineage.handovers { until <= handover.day }

  claim every id: Text { days_held(lineage, id, until) == 0 }
}

pub fn Lineage.on(self, day: DayNumber) -> Record? {
  claim held(self, day, result)
  claim result == holder_on(self, day)

  begun = @handovers.partition_point(handover => handover.day <= day)
  if begun == 0 { none } else { @handovers[begun - 1].to }
}

// The same account, without the handovers that come after this day.
pub fn Lineage.up_to(self, last_day: DayNumber) -> Lineage {
  claim every handover in result.handovers { handover.day <= last_day }
  claim result.handovers == @handovers[..result.handovers.size]
  claim every handover in @handovers[result.handovers.size..] { handover.day > last_day }
  claim every day in first_day..=last_day { holder_on(result, day) == holder_on(self, day) }
  claim every id: Text {
    days_held(result, id, last_day) == days_held(self, id, last_day)
  }

  begun = @handovers.partition_point(handover => handover.day <= last_day)
  Lineage { handovers: copy @handovers[..begun] }
}

// The last period runs until today, so it has no days yet if it began today.
pub fn periods(understood: Lineage, announced: Lineage, today: DayNumber) -> List<Period> {
  require every handover in understood.handovers { handover.day <= today }
  require every handover in announced.handovers { handover.day <= today }

  // There are no gaps or overlaps, from the first handover to today.
  claim every i in 1..result.size {
    result[i - 1].from < result[i].from and result[i - 1].until == result[i].from
  }

  claim if result.last() is some(last) { last.from <= last.until and last.until == today }
  claim every handover in understood.handovers {
    any period in result { period.from == handover.day }
  }

  claim every handover in announced.handovers {
    any period in result { period.from == handover.day }
  }

  // Each period is right about every one of its days.
  claim every period in result {
    is_right(period, understood, announced) and period.from <= period.until <= today
  }

  claim if result.last() is some(last) {
    last.champion == holder_on(understood, today) and last.announced == holder_on(announced, today)
  }

  // So adding up a player's periods is the same as counting their days.
  claim every id: Text { adds_up(result, id, understood, announced, today) }

  // If the record is never vacated, every day since the first handover has a champion.
  claim if every handover in understood.handovers { handover.to is not none } {
    result.sum(period => days_on_top(period))
      == today - (understood.handovers.first()?.day else today)
  }

  days = handover_days(understood, announced)
  var found = List<Period>()
  proof count_no_days(understood, days.first() else today)
  proof count_no_days(announced, days.first() else today)
  for at, from in days {
    invariant found.size == at
    invariant every i in 0..at {
      found[i].from == days[i]
        and found[i].until == if i + 1 < days.size { days[i + 1] } else { today }
    }

    invariant every period in found { is_right(period, understood, announced) }
    invariant every id: Text {
      adds_up(found, id, understood, announced, days.get(at) else today)
    }

    invariant if every handover in understood.handovers { handover.to is not none } {
      found.sum(period => days_on_top(period))
        == max(0, (days.get(at) else today) - (understood.handovers.first()?.day else today))
    }

    until = if at + 1 < days.size { days[at + 1] } else { today }
    period = Period { from, until, champion: understood.on(from), announced: announced.on(from) }

    // Neither account has a handover inside the period, so its first day speaks for the rest.
    proof holds_until(understood, from, until, period.champion)
    proof holds_until(announced, from, until, period.announced)  // The same for the other account.
    proof count_days(understood, from, until, period.champion)
    proof count_days(announced, from, until, period.announced)

    // The first handover begins a period, so a period is wholly before it or wholly after it.
    prove if understood.handovers.first() is some(first) { until <= first.day or first.day <= from }
    prove if every handover in understood.handovers { handover.to is not none } {
      (period.champion is none)
        == (understood.handovers.size == 0 or from < understood.handovers[0].day)
    }

    found.push(period)
  }

  // The last period has today in it as well.
  spec last_day = days.last() else today
  proof holder_stays(understood, last_day, today)
  proof holder_stays(announced, last_day, today)
  found
}

pub spec fn adds_up(
  periods: [Period],
  id: Str,
  understood: Lineage,
  announced: Lineage,
  until: Int,
) -> Bool {
  periods.sum(period => days_for(id, period.champion, period)) == days_held(understood, id, until)
    and periods.sum(period => days_for(id, period.announced, period))
      == days_held(announced, id, until)
}

pub spec fn is_right(period: Period, understood: Lineage, announced: Lineage) -> Bool {
  held_throughout(understood, period.from, period.until, period.champion)
    and held_throughout(announced, period.from, period.until, period.announced)
}

spec fn held_throughout(lineage: Lineage, from: Int, until: Int, holder: Record?) -> Bool {
  held(lineage, from, holder) and holder == holder_on(lineage, from) and every day in from..until {
    held(lineage, day, holder) and holder == holder_on(lineage, day)
  }
}

proof fn holds_until(lineage: Lineage, from: Int, until: Int, holder: Record?) {
  require held(lineage, from, holder)
  require every handover in lineage.handovers { not (from < handover.day < until) }

  claim held_throughout(lineage, from, until, holder)
}

pub proof fn holder_stays(lineage: Lineage, from: Int, day: Int) {
  require from <= day, every handover in lineage.handovers { not (from < handover.day <= day) }

  claim holder_on(lineage, day) == holder_on(lineage, from)
}

pub fn handover_days(a: Lineage, b: Lineage) -> List<DayNumber> {
  claim every i in 0..result.size {
    every j in i + 1..result.size { result[i] < result[j] }
  }

  claim every handover in a.handovers { result.has(handover.day) }
  claim every handover in b.handovers { result.has(handover.day) }
  claim every day in result {
    a.handovers.any(handover => handover.day == day)
      or b.handovers.any(handover => handover.day == day)
  }

  var days = a.handovers.map(handover => handover.day) + b.handovers.map(handover => handover.day)
  days.sort()
  days.dedup()
  days
}
