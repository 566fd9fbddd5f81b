fn verified(id: Int, day: DayNumber, score: Score, release_id: Int = 1) -> BareRun {
  BareRun { id, release_id, day, score, status: :verified }
}

fn rule(from: DayNumber, release_ids: [Int]) -> BareRule {
  BareRule { from, release_ids: Set.of(release_ids) }
}

fn record_ids(runs: [BareRun], rules: [BareRule] = [rule(0, [1])]) -> List<Int> {
  records(runs, Rulebook { rules: copy rules }).map(run => run.id)
}

test "with no runs or no rules there is no record" {
  expect record_ids([]) == []
  expect record_ids([verified(1, 5, 100)], []) == []
}

test "late proof of an old run erases the records that it would have prevented" {
  runs = [verified(1, 10, 100), verified(2, 20, 200), verified(3, 30, 300)]
  expect record_ids(runs) == [1, 2, 3]
  expect record_ids(runs + [verified(4, 15, 250)]) == [1, 4, 3]
}

test "a tie goes to the earlier day, and within a day to the earlier submission" {
  expect record_ids([verified(1, 10, 100), verified(2, 20, 100)]) == [1]
  expect record_ids([verified(1, 20, 100), verified(2, 10, 100)]) == [2]
  expect record_ids([verified(2, 10, 100), verified(1, 10, 100)]) == [1]
}

test "only a day's best run takes the record" {
  expect record_ids([verified(1, 10, 100), verified(2, 10, 200)]) == [2]
}

test "a release counts from the first day of its rule to the day before the next" {
  rules = [rule(10, [1]), rule(20, [2])]
  expect record_ids([verified(1, each(9, 20), 100)], rules) == []
  expect record_ids([verified(1, each(10, 19), 100)], rules) == [1]
}

test "a record stands after its release is dropped" {
  runs = [verified(1, 15, 100), verified(2, 25, 50, release_id: 2)]
  expect record_ids(runs, [rule(10, [1]), rule(20, [2])]) == [1]
}

test "a disqualification brings out the runs that it had overshadowed" {
  cheat = BareRun { ..verified(2, 20, 900), status: each(Status.disqualified, :pending) }
  expect record_ids([verified(1, 10, 100), cheat, verified(3, 30, 150)]) == [1, 3]
}
