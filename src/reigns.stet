// Turns the records into reigns, and a timeline into each player's total days on top.
import json { Json }
import time { DayNumber }
import unicode
import ./timeline { Lineage, Period, Record, days_for, days_held, days_on_top, holder_on }

// An unbroken time on top, up to the day before `until`. Beating your own record doesn't end it.
pub data Reign {
  player_id: Text,
  player: Text,
  from: DayNumber,
  until: DayNumber,
  records: List<Record>,
}

pub data Total is Json { player_id: Text, player: Text, days: Int, announced_days: Int }

// The record that stood on this day is one that the reign lists.
pub spec fn lists_holder(records: [Record], understood: Lineage, day: Int) -> Bool {
  holder_on(understood, day) is some(record) and records.has(record)
}

// A reign begins with a record of its player's, lists only theirs, and has one for each of its
// days.
spec fn is_right(reign: Reign, understood: Lineage) -> Bool {
  reign.from <= reign.until
    and reign.records.size > 0
    and holder_on(understood, reign.from) == some(reign.records[0])
    and reign.player == reign.records[0].player
    and (every record in reign.records { record.player_id == reign.player_id })
    and every day in reign.from..reign.until { lists_holder(reign.records, understood, day) }
}

// This isn't given the announcements, so a run that was announced and then disqualified leaves no
// mark on the reigns.
pub fn reigns(understood: Lineage, today: DayNumber) -> List<Reign> {
  require every handover in understood.handovers {
    handover.to is not none and handover.day <= today
  }

  // They're in order, with no gaps or overlaps, and nobody succeeds themselves.
  claim every i in 1..result.size {
    result[i - 1].from < result[i].from
      and result[i - 1].until == result[i].from
      and result[i - 1].player_id != result[i].player_id
  }

  // They run from the first record to today.
  claim result.first()?.from == understood.handovers.first()?.day
  claim if result.last() is some(last) {
    last.until == today and lists_holder(last.records, understood, today)
  }

  claim every reign in result { is_right(reign, understood) }

  // Between them they list each record once, oldest first.
  claim result.flat_map(reign => reign.records)
    == understood.handovers.filter_map(handover => handover.to)

  // A player's reigns add up to the days on which they were champion.
  claim every id: Text {
    result.sum(reign => if reign.player_id == id { reign.until - reign.from } else { 0 })
      == days_held(understood, id, today)
  }

  handovers = understood.handovers
  var found = List<Reign>()
  proof timeline.count_no_days(understood, handovers.first()?.day else today)
  for at, handover in handovers {
    invariant (found.size == 0) == (at == 0)
    invariant if at > 0 {
      found[0].from == handovers[0].day
        and found[found.size - 1].from <= handovers[at - 1].day
        and found[found.size - 1].until == (handovers.get(at)?.day else today)
        and lists_holder(found[found.size - 1].records, understood, handovers[at - 1].day)
    }

    invariant every i in 1..found.size {
      found[i - 1].from < found[i].from
        and found[i - 1].until == found[i].from
        and found[i - 1].player_id != found[i].player_id
    }

    invariant every reign in found { is_right(reign, understood) }
    invariant found.flat_map(reign => reign.records)
      == handovers[..at].filter_map(handover => handover.to)
    invariant every id: Text {
      found.sum(reign => if reign.player_id == id { reign.until - reign.from } else { 0 })
        == days_held(understood, id, handovers.get(at)?.day else today)
    }

    record = handover.to else panic("a record is never vacated")
    until = handovers.get(at + 1)?.day else today

    // This record stands on every day up to the next one's.
    prove holder_on(understood, handover.day) == some(record)
    prove every day in handover.day..until { holder_on(understood, day) == some(record) }
    proof timeline.count_days(understood, handover.day, until, record)
    if edit found.last() is some(reign) and reign.player_id == record.player_id {
      reign.until = until
      reign.records.push(record)
    } else {
      found.push(Reign {
        player_id: record.player_id,
        player: record.player,
        from: handover.day,
        until,
        records: [record],
      })
    }
  }

  found
}

// Everyone who was champion or was announced as it, with the most days first.
pub fn totals(periods: [Period]) -> List<Total> {
  claim every total in result {
    total.days == periods.sum(period => days_for(total.player_id, period.champion, period))
      and total.announced_days
        == periods.sum(period => days_for(total.player_id, period.announced, period))
  }

  // Nobody with days on top is left out.
  claim every id: Text {
    if periods.sum(period => days_for(id, period.champion, period)) != 0 {
      any total in result { total.player_id == id }
    }
  }

  // Nor is anyone else whom a period names, even if they were only announced, or only today.
  claim every period in periods {
    is_listed(period.champion, result) and is_listed(period.announced, result)
  }

  // Nobody else is listed, and nobody twice.
  claim every total in result { is_named(total, periods) }
  claim result.all_distinct(total => total.player_id)

  claim is_ranked(result)

  // Each day that has a champion is counted once.
  claim result.sum(total => total.days) == periods.sum(period => days_on_top(period))

  tally(periods).values().sorted_by(total => (-total.days, name_order(total.player)))
}

// Ignores capitals, and parts an accent from its letter so that É comes between E and F.
pub fn name_order(name: Str) -> Text { unicode.nfd(unicode.name_key(name)) }

pub spec fn is_listed(holder: Record?, totals: [Total]) -> Bool {
  if holder is some(record) {
    any total in totals { total.player_id == record.player_id }
  }
}

pub spec fn names(holder: Record?, total: Total) -> Bool {
  holder is some(record) and record.player_id == total.player_id and record.player == total.player
}

spec fn is_named(total: Total, periods: [Period]) -> Bool {
  any period in periods {
    names(period.champion, total) or names(period.announced, total)
  }
}

// The most days come first, and players with as many are in order of name.
pub spec fn is_ranked(totals: [Total]) -> Bool {
  every i in 1..totals.size {
    totals[i - 1].days > totals[i].days
      or (totals[i - 1].days == totals[i].days
        and name_order(totals[i - 1].player) <= name_order(totals[i].player))
  }
}

fn tally(periods: [Period]) -> Map<Text, Total> {
  claim every id, total in result { total.player_id == id and is_named(total, periods) }
  claim every id: Text { is_tallied(result, id, periods) }
  claim every period in periods {
    has_entry(result, period.champion) and has_entry(result, period.announced)
  }

  claim result.values().sum(total => total.days) == periods.sum(period => days_on_top(period))

  var by_player = Map<Text, Total>()
  for at, period in periods {
    invariant every id, total in by_player { total.player_id == id and is_named(total, periods) }
    invariant every id: Text { is_tallied(by_player, id, periods[..at]) }
    invariant every i in 0..at {
      has_entry(by_player, periods[i].champion) and has_entry(by_player, periods[i].announced)
    }

    invariant by_player.values().sum(total => total.days)
      == periods[..at].sum(period => days_on_top(period))

    days = period.until - period.from
    if period.champion is some(record) {
      by_player.get_or_insert(record.player_id, no_days(record)).days += days
    }

    if period.announced is some(record) {
      by_player.get_or_insert(record.player_id, no_days(record)).announced_days += days
    }
  }

  by_player
}

spec fn has_entry(by_player: Map<Text, Total>, holder: Record?) -> Bool {
  if holder is some(record) { by_player.has(record.player_id) }
}

spec fn is_tallied(by_player: Map<Text, Total>, id: Str, periods: [Period]) -> Bool {
  (by_player.get(id)?.days else 0) == periods.sum(period => days_for(id, period.champion, period))
    and (by_player.get(id)?.announced_days else 0)
      == periods.sum(period => days_for(id, period.announced, period))
}

fn no_days(record: Record) -> Total {
  Total { player_id: record.player_id, player: record.player, days: 0, announced_days: 0 }
}
