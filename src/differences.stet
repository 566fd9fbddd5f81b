// Compares the champions before a revision with those after it.
import json { Json }
import time { Date, DayNumber }
import ./champions { Record }
import ./reigns { name_order }
import ./timeline { Lineage }

// `until` is the first day after it, and is null if it has no end.
pub data Change { from: Date, until: Date?, before: Record?, after: Record? }
pub Change is Json { writes_null = true }

// A loss is negative.
pub data Gain is Json { player_id: Text, player: Text, days: Int }

// The periods in which a different run, or none, came to hold the record, oldest first. A run only
// takes the record on the day that it was played, so no two of them could be joined.
pub fn changes(before: Lineage, after: Lineage) -> List<Change> {
  days = timeline.handover_days(before, after)
  var found = List<Change>()
  for at, from in days {
    change = Change {
      from: Date.from_day_number(from),
      until: if at + 1 < days.size { Date.from_day_number(days[at + 1]) } else { none },
      before: before.on(from),
      after: after.on(from),
    }

    if change.before != change.after { found.push(change) }
  }

  found
}

// Everyone whose days on top differ as of today, with the largest gain first.
pub fn gains(before: Lineage, after: Lineage, today: DayNumber) -> List<Gain> {
  // A timeline counts two accounts side by side. Here `before` takes the announced one's place.
  totals = reigns.tally(timeline.periods(after.up_to(today), before.up_to(today), today)).values()
  totals
    .filter(total => total.days != total.announced_days)
    .map(total => Gain {
      player_id: total.player_id,
      player: total.player,
      days: total.days - total.announced_days,
    })
    .sorted_by(gain => (-gain.days, name_order(gain.player)))
}
