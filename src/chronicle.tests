// The claims cover the calls that return. These see that odd histories do.
import ./timeline { Handover }

const last_day = 2_932_896

fn taken_by(player: Str, day: DayNumber) -> Handover {
  played_on = Date.from_day_number(day)
  record = Record { run_id: day, player_id: player, player, score: day, played_on, release_id: 1 }
  Handover { day, to: record }
}

fn days(totals: [Total]) -> List<(Text, Int, Int)> {
  totals.map(total => (total.player, total.days, total.announced_days))
}

test "a history can span every date that there is" {
  understood = Lineage { handovers: [taken_by("ann", first_day), taken_by("bo", last_day)] }
  shown = history(understood, Lineage { handovers: [] }, last_day)
  expect shown.reigns.map(reign => "{reign.from}") == ["0000-01-01", "9999-12-31"]
  expect days(shown.totals) == [("ann", last_day - first_day, 0), ("bo", 0, 0)]
}

test "players who were only announced are listed, in order of name" {
  announced = Lineage {
    handovers: [taken_by("cy", 10), Handover { day: 13, to: none }, taken_by("bo", 20)],
  }

  shown = history(Lineage { handovers: [] }, announced, 20)
  expect shown.reigns == []
  expect shown.timeline.map(period => period.days) == [3, 7, 0]
  expect days(shown.totals) == [("bo", 0, 0), ("cy", 0, 3)]
}

test "what's dated after today is left out" {
  lineage = Lineage { handovers: [taken_by("ann", 10), taken_by("bo", last_day)] }
  expect days(history(lineage, lineage, 15).totals) == [("ann", 5, 5)]
  expect history(lineage, lineage, 9).timeline == []
}
