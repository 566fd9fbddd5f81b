// Writes up two accounts of who held a record as the replies that show them. The claims here are
// about those replies, dates and all.
import json { Json }
import time { Date, DayNumber, epoch_day }
import ./reigns { Reign, Total, is_listed, is_ranked, lists_holder, names }
import ./timeline { Lineage, Period, Record, days_held, first_day, holder_on }

// These are a Period and a Reign with dates in place of day numbers. `until` is the first day after
// one, and is null while it lasts.
pub data ShownPeriod { from: Date, until: Date?, days: Int, champion: Record?, announced: Record? }
pub ShownPeriod is Json { writes_null = true }

pub data ShownReign {
  player_id: Text,
  player: Text,
  from: Date,
  until: Date?,
  days: Int,
  records: List<Record>,
}

pub ShownReign is Json { writes_null = true }

pub data History is Json {
  as_of: Date,
  reigns: List<ShownReign>,
  totals: List<Total>,
  timeline: List<ShownPeriod>,
}

pub data Standing { on: Date, champion: Record?, announced: Record? }
pub Standing is Json { writes_null = true }

// ## What the claims ask of a reply

pub spec fn includes(from: Date, until: Date?, day: Int) -> Bool {
  epoch_day(from) <= day and if until is some(end) { day < epoch_day(end) }
}

// Each reign ends on the day that the next one begins, and only the last is still going.
spec fn reigns_are_in_order(reigns: [ShownReign], today: Int) -> Bool {
  every i, reign in reigns {
    if i + 1 < reigns.size {
      reign.until == some(reigns[i + 1].from)
        and reign.days == epoch_day(reigns[i + 1].from) - epoch_day(reign.from)
        and reign.days > 0
        and reign.player_id != reigns[i + 1].player_id
    } else {
      reign.until is none and reign.days == today - epoch_day(reign.from)
    }
  }
}

spec fn periods_are_in_order(periods: [ShownPeriod], today: Int) -> Bool {
  every i, period in periods {
    if i + 1 < periods.size {
      period.until == some(periods[i + 1].from)
        and period.days == epoch_day(periods[i + 1].from) - epoch_day(period.from)
        and period.days > 0
    } else {
      period.until is none and period.days == today - epoch_day(period.from)
    }
  }
}

// A day that has a champion is in a reign, and any reign that it's in lists that day's record.
pub spec fn reigns_are_right(reigns: [ShownReign], understood: Lineage, day: Int) -> Bool {
  (holder_on(understood, day) is none
      or any reign in reigns { includes(reign.from, reign.until, day) })
    and every reign in reigns {
      if includes(reign.from, reign.until, day) { lists_holder(reign.records, understood, day) }
    }
}

pub spec fn is_one_players(reign: ShownReign) -> Bool {
  reign.records.first()?.player == some(reign.player)
    and every record in reign.records { record.player_id == reign.player_id }
}

// The same for periods, which show both accounts.
pub spec fn periods_are_right(
  periods: [ShownPeriod],
  understood: Lineage,
  announced: Lineage,
  day: Int,
) -> Bool {
  (champion, named) = (holder_on(understood, day), holder_on(announced, day))
  ((champion is none and named is none)
      or any period in periods { includes(period.from, period.until, day) })
    and every period in periods {
      if includes(period.from, period.until, day) {
        period.champion == champion and period.announced == named
      }
    }
}

// ## The code

pub fn standing(understood: Lineage, announced: Lineage, day: DayNumber) -> Standing {
  claim epoch_day(result.on) == day
  claim result.champion == holder_on(understood, day)
    and result.announced == holder_on(announced, day)

  Standing {
    on: Date.from_day_number(day),
    champion: understood.on(day),
    announced: announced.on(day),
  }
}

// A server whose clock was ahead may have saved something for a day after today. That's left out
// until its day comes.
pub fn history(understood: Lineage, announced: Lineage, today: DayNumber) -> History {
  require every handover in understood.handovers { handover.to is not none }

  claim epoch_day(result.as_of) == today

  // The reigns name each day's champion, and list every record once, oldest first.
  claim reigns_are_in_order(result.reigns, today)
  claim every day in first_day..=today { reigns_are_right(result.reigns, understood, day) }
  claim every reign in result.reigns { is_one_players(reign) }
  claim result.reigns.flat_map(reign => reign.records)
    == understood.up_to(today).handovers.filter_map(handover => handover.to)

  // The timeline names each day's champion, and who was announced.
  claim periods_are_in_order(result.timeline, today)
  claim every day in first_day..=today {
    periods_are_right(result.timeline, understood, announced, day)
  }

  // A total is a count of its player's days, and so is the sum of their reigns.
  claim every total in result.totals {
    total.days == days_held(understood, total.player_id, today)
      and total.announced_days == days_held(announced, total.player_id, today)
  }

  claim every id: Text {
    result.reigns.sum(reign => if reign.player_id == id { reign.days } else { 0 })
      == days_held(understood, id, today)
  }

  // The totals list each day's champion and announced champion once, and nobody else.
  claim every day in first_day..=today {
    is_listed(holder_on(understood, day), result.totals)
      and is_listed(holder_on(announced, day), result.totals)
  }

  claim every total in result.totals {
    any day in first_day..=today {
      names(holder_on(understood, day), total) or names(holder_on(announced, day), total)
    }
  }

  claim result.totals.all_distinct(total => total.player_id) and is_ranked(result.totals)

  // No day since the first record is lost, or counted twice.
  claim result.totals.sum(total => total.days)
    == max(0, today - (understood.handovers.first()?.day else today))

  (understood_so_far, announced_so_far) = (understood.up_to(today), announced.up_to(today))
  periods = timeline.periods(understood_so_far, announced_so_far, today)
  shown = List.filled_by(periods.size, i => show_period(periods[i], i == periods.size - 1))
  proof dates_keep_the_days(periods, shown, understood_so_far, announced_so_far, today)
  History {
    as_of: Date.from_day_number(today),
    reigns: show_reigns(understood_so_far, today),
    totals: reigns.totals(periods),
    timeline: shown,
  }
}

fn show_reigns(understood: Lineage, today: DayNumber) -> List<ShownReign> {
  require every handover in understood.handovers {
    handover.to is not none and handover.day <= today
  }

  claim reigns_are_in_order(result, today)
  claim every day in first_day..=today { reigns_are_right(result, understood, day) }
  claim every reign in result { is_one_players(reign) }
  claim result.flat_map(reign => reign.records)
    == understood.handovers.filter_map(handover => handover.to)
  claim every id: Text {
    result.sum(reign => if reign.player_id == id { reign.days } else { 0 })
      == days_held(understood, id, today)
  }

  held = reigns.reigns(understood, today)
  shown = List.filled_by(held.size, i => show_reign(held[i], i == held.size - 1))

  // Each reign is shown with the same days and records, so it keeps what was proved of it.
  prove every i in 0..shown.size { epoch_day(shown[i].from) == held[i].from }
  prove reigns_are_in_order(shown, today)
  prove every day in first_day..=today { reigns_are_right(shown, understood, day) } by {
    prove if holder_on(understood, day) is not none {
      shown.size > 0 and epoch_day(shown[0].from) <= day
    }

    a_reign_includes(shown, today, day)
  }

  proof flat_map_same(shown, reign => reign.records, held, reign => reign.records)
  prove every id: Text {
    shown.sum(reign => if reign.player_id == id { reign.days } else { 0 })
      == days_held(understood, id, today)
  } by {
    sums_agree(
      shown,
      reign => if reign.player_id == id { reign.days } else { 0 },
      held,
      reign => if reign.player_id == id { reign.until - reign.from } else { 0 },
    )
  }

  shown
}

fn show_reign(reign: Reign, is_last: Bool) -> ShownReign {
  ShownReign {
    player_id: reign.player_id,
    player: reign.player,
    from: Date.from_day_number(reign.from),
    until: if is_last { none } else { Date.from_day_number(reign.until) },
    days: reign.until - reign.from,
    records: reign.records,
  }
}

fn show_period(period: Period, is_last: Bool) -> ShownPeriod {
  ShownPeriod {
    from: Date.from_day_number(period.from),
    until: if is_last { none } else { Date.from_day_number(period.until) },
    days: period.until - period.from,
    champion: period.champion,
    announced: period.announced,
  }
}

// ## Lemmas

// A day is in the last reign that had begun by then.
proof fn a_reign_includes(reigns: [ShownReign], today: Int, day: Int) {
  require reigns_are_in_order(reigns, today)

  claim if any reign in reigns { epoch_day(reign.from) <= day } {
    any reign in reigns { includes(reign.from, reign.until, day) }
  }
}

// What's proved of the timeline in day numbers holds of it as it's shown.
proof fn dates_keep_the_days(
  periods: [Period],
  shown: [ShownPeriod],
  understood: Lineage,
  announced: Lineage,
  today: DayNumber,
) {
  require periods_are_in_order(shown, today), shown.size == periods.size
  require every i, period in periods {
    epoch_day(shown[i].from) == period.from
      and shown[i].days == period.until - period.from
      and shown[i].champion == period.champion
      and shown[i].announced == period.announced
  }

  require every period in periods { timeline.is_right(period, understood, announced) }
  require if periods.last() is some(last) {
    last.champion == holder_on(understood, today) and last.announced == holder_on(announced, today)
  }

  require every handover in understood.handovers {
    any period in periods { period.from == handover.day }
  }

  require every handover in announced.handovers {
    any period in periods { period.from == handover.day }
  }

  claim every day in first_day..=today { periods_are_right(shown, understood, announced, day) } by {
    a_period_includes(shown, today, day)
    prove if holder_on(understood, day) is not none or holder_on(announced, day) is not none {
      any period in shown { epoch_day(period.from) <= day }
    }

    prove every i in 0..shown.size {
      if includes(shown[i].from, shown[i].until, day) {
        periods[i].from <= day < periods[i].until or (day == today and i == shown.size - 1)
      }
    }
  }
}

proof fn a_period_includes(periods: [ShownPeriod], today: Int, day: Int) {
  require periods_are_in_order(periods, today)

  claim if any period in periods { epoch_day(period.from) <= day } {
    any period in periods { includes(period.from, period.until, day) }
  }
}

proof fn sums_agree<A: Exact, B: Exact>(a: [A], f: fn(A) -> Int, b: [B], g: fn(B) -> Int) {
  require a.size == b.size, every i in 0..a.size { f(a[i]) == g(b[i]) }

  claim a.sum(f) == b.sum(g)
}
