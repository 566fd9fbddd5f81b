import ./timeline { Handover }

// Each record is a player and the day that they took it, which is also its score.
fn lineage(records: [(Str, DayNumber)]) -> Lineage {
  Lineage {
    handovers: records.map(((player, day)) => {
      played_on = Date.from_day_number(day)
      to = Record { run_id: day, player_id: player, player, score: day, played_on, release_id: 1 }
      Handover { day, to }
    }),
  }
}

fn name(holder: Record?) -> Text { holder.map(run => "{run.player} {run.score}") else "nobody" }

fn changed(before: [(Str, DayNumber)], after: [(Str, DayNumber)]) -> List<Text> {
  changes(lineage(before), lineage(after)).map(change => {
    until = change.until.map(date => "{date.day_number()}") else ""
    "{change.from.day_number()}..{until}: {name(change.before)} to {name(change.after)}"
  })
}

fn gained(before: [(Str, DayNumber)], after: [(Str, DayNumber)], today: DayNumber) -> List<Text> {
  gains(lineage(before), lineage(after), today).map(gain => "{gain.player} {gain.days}")
}

test "the same champions make no changes or gains" {
  expect changed([], []) == [] and gained([], [], 50) == []
  expect changed([("ann", 10)], [("ann", 10)]) == []
  expect gained([("ann", 10)], [("ann", 10)], 50) == []
}

test "each pair of runs has its own change, and the days between them are left out" {
  expect changed([("ann", 10), ("bo", 20), ("cy", 30)], [("di", 5), ("bo", 20)])
    == ["5..10: nobody to di 5", "10..20: ann 10 to di 5", "30..: cy 30 to bo 20"]
}

test "days that pass between one player's runs, or that even out, are no gain" {
  expect gained([("ann", 10)], [("ann", 10), ("ann", 20)], 50) == []
  expect gained([("ann", 10), ("bo", 20)], [("bo", 10), ("ann", 20)], 30) == []
}

test "a record of today or later is a change, but gains nothing yet" {
  expect changed([("ann", 10)], [("ann", 10), ("bo", 2_932_896)])
    == ["2932896..: ann 10 to bo 2932896"]
  expect gained([("ann", 10)], [("ann", 10), ("bo", 20)], each(5, 19, 20)) == []
  expect gained([("cy", 40)], [("bo", 20), ("cy", 40)], 21) == ["bo 1"]
}

test "equal gains are in order of name, whatever its capitals and accents" {
  expect gained([("al", 1)], [("Zed", 1), ("fay", 2), ("Émile", 3), ("Bo", 4), ("yu", 5)], 7)
    == ["yu 2", "Bo 1", "Émile 1", "fay 1", "Zed 1", "al -6"]
}
