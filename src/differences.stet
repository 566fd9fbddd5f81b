// Compares the champions before a revision with those after it.
import json { Json }
import time { Date, DayNumber, epoch_day }
import ./chronicle { includes }
import ./reigns { name_order }
import ./timeline { Lineage, Record, days_held, holder_on, holder_stays }

// `until` is the first day after it, and is null if it has no end.
pub data Change { from: Date, until: Date?, before: Record?, after: Record? }
pub Change is Json { writes_null = true }

// A loss is negative.
pub data Gain is Json { player_id: Text, player: Text, days: Int }

// ## What the claims ask

// It has at least one day, and on each of them the record passed between just those two.
spec fn is_right(change: Change, before: Lineage, after: Lineage) -> Bool {
  change.before != change.after
    and includes(change.from, change.until, epoch_day(change.from))
    and every day: Int {
      if includes(change.from, change.until, day) {
        change.before == holder_on(before, day) and change.after == holder_on(after, day)
      }
    }
}

spec fn ends_by(change: Change, day: Int) -> Bool {
  change.until is some(until) and epoch_day(until) <= day
}

spec fn is_accounted_for(changes: [Change], before: Lineage, after: Lineage, day: Int) -> Bool {
  holder_on(before, day) == holder_on(after, day)
    or any change in changes { includes(change.from, change.until, day) }
}

spec fn is_counted(
  by_player: Map<Text, Gain>,
  id: Str,
  before: Lineage,
  after: Lineage,
  until: Int,
) -> Bool {
  (by_player.get(id)?.days else 0) == days_held(after, id, until) - days_held(before, id, until)
}

// ## The code

// The periods in which a different run, or none, came to hold the record, or its holder's score was
// corrected, oldest first. A run only takes the record on the day that it was played, so no two of
// them could be joined.
pub fn changes(before: Lineage, after: Lineage) -> List<Change> {
  claim every change in result { is_right(change, before, after) }
  claim every day: Int { is_accounted_for(result, before, after, day) }
  claim every i in 1..result.size { ends_by(result[i - 1], epoch_day(result[i].from)) }

  days = timeline.handover_days(before, after)
  var found = List<Change>()
  for at, from in days {
    invariant every day: Int {
      if at == days.size or day < days[at] { is_accounted_for(found, before, after, day) }
    }

    invariant if at < days.size and found.last() is some(last) { ends_by(last, days[at]) }

    change = Change {
      from: Date.from_day_number(from),
      until: if at + 1 < days.size { Date.from_day_number(days[at + 1]) } else { none },
      before: before.on(from),
      after: after.on(from),
    }

    // Neither account has a handover inside the period, so its first day speaks for the rest.
    prove every day: Int {
      if includes(change.from, change.until, day) {
        change.before == holder_on(before, day) and change.after == holder_on(after, day)
      }
    } by {
      holder_stays(before, from, day)
      holder_stays(after, from, day)
    }

    if change.before != change.after { found.push(change) }
  }

  found
}

// Everyone whose days on top differ as of today, with the largest gain first.
pub fn gains(before: Lineage, after: Lineage, today: DayNumber) -> List<Gain> {
  claim every gain in result {
    gain.days != 0
      and gain.days
        == days_held(after, gain.player_id, today) - days_held(before, gain.player_id, today)
  }

  claim every id: Text {
    if days_held(after, id, today) != days_held(before, id, today) {
      any gain in result { gain.player_id == id }
    }
  }

  claim result.all_distinct(gain => gain.player_id)
  claim every i in 1..result.size {
    result[i - 1].days > result[i].days
      or (result[i - 1].days == result[i].days
        and name_order(result[i - 1].player) <= name_order(result[i].player))
  }

  gained = days_gained(before.up_to(today), after.up_to(today), today).values()
  prove gained.all_distinct(gain => gain.player_id)
  prove every id: Text {
    if days_held(after, id, today) != days_held(before, id, today) {
      any gain in gained { gain.player_id == id and gain.days != 0 }
    }
  }

  found = gained.filter(gain => gain.days != 0)
  prove found.all_distinct(gain => gain.player_id)
  found.sorted_by(gain => (-gain.days, name_order(gain.player)))
}

// By player id. It also has the champions whose days even out.
fn days_gained(before: Lineage, after: Lineage, today: DayNumber) -> Map<Text, Gain> {
  require every handover in before.handovers { handover.day <= today }
  require every handover in after.handovers { handover.day <= today }

  claim every id, gain in result { gain.player_id == id }
  claim every id: Text { is_counted(result, id, before, after, today) }

  days = timeline.handover_days(before, after)
  var by_player = Map<Text, Gain>()
  proof timeline.count_no_days(before, days.first() else today)
  proof timeline.count_no_days(after, days.first() else today)
  for at, from in days {
    invariant every id, gain in by_player { gain.player_id == id }
    invariant every id: Text {
      is_counted(by_player, id, before, after, days.get(at) else today)
    }

    until = days.get(at + 1) else today
    (winner, loser) = (after.on(from), before.on(from))

    // Neither account has a handover before `until`, so this day speaks for the rest.
    prove every day in from..until {
      holder_on(after, day) == winner and holder_on(before, day) == loser
    } by {
      holder_stays(after, from, day)
      holder_stays(before, from, day)
    }

    proof timeline.count_days(after, from, until, winner)
    proof timeline.count_days(before, from, until, loser)
    if winner is some(record) {
      by_player.get_or_insert(record.player_id, no_gain(record)).days += until - from
    }

    if loser is some(record) {
      by_player.get_or_insert(record.player_id, no_gain(record)).days -= until - from
    }
  }

  by_player
}

fn no_gain(record: Record) -> Gain {
  Gain { player_id: record.player_id, player: record.player, days: 0 }
}

// ## Lemmas

// What a client holds for one day once it has applied a revision's changes.
pub spec fn applied(changes: [Change], day: Int, holder: Record?) -> Record? {
  change = changes.first_where(it => includes(it.from, it.until, day)) else return holder
  change.after
}

// One step of rule 9 of NOTES.md. Each `before` matches what was there, and applying the changes
// leaves each day with its new champion.
pub proof fn changes_replay(before: Lineage, after: Lineage, day: Int) {
  claim every change in changes(before, after) {
    if includes(change.from, change.until, day) { change.before == holder_on(before, day) }
  }

  claim applied(changes(before, after), day, holder_on(before, day)) == holder_on(after, day)
}
