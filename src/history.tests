import json
import keys
import server/scenarios { Reply, anonymous }
import ./scenes {
  both_champions, is_refused, join, listed, pass_days, run_name, set_date, set_up, set_up_anns_game,
  test_keys, with_server,
}

with scenarios, keys.Keys, keys.KeyChecks = test_keys()

fn periods(history: Reply) -> List<Text> {
  json.parse(history.body).at("timeline").items().map(period => {
    "{period.at("from").text()} +{period.at("days").int()}: {both_champions(period)}"
  })
}

test "a category with no records has an empty history" {
  with_server(() => {
    site = set_up()
    expect periods(site.read("history")) == []
    expect site.standing() == "nobody, announced as nobody"
    expect anonymous().get("/categories/9/history").status() == 404
  })
}

test "late proof corrects the history, and leaves what was announced" {
  with_server(() => {
    (site, ann, bo) = (set_up(), join("ann"), join("bo"))
    _ = site.add_run(ann, "2027-02-27", 100)
    pass_days(10)
    _ = site.add_run(bo, "2027-03-05", 200)
    pass_days(1)

    history = site.read("history")
    expect periods(history) == [
      "2027-02-27 +2: ann 100, announced as nobody",
      "2027-03-01 +4: ann 100, announced as ann 100",
      "2027-03-05 +6: bo 200, announced as ann 100",
      "2027-03-11 +1: bo 200, announced as bo 200",
    ]
    expect history.text_at("timeline.2.until") == "2027-03-11"
    expect history.json_at("timeline.3.until") == "null"

    expect site.standing("2027-03-10") == "bo 200, announced as ann 100"
    expect site.standing() == "bo 200, announced as bo 200"
    expect is_refused(site.read("champion?on=2027-03-13"), 400, "in_future")
  })
}

test "a day shows its last announcement" {
  with_server(() => {
    (site, ann, bo) = (set_up(), join("ann"), join("bo"))
    _ = site.add_run(ann, "2027-03-01", 100)
    pass_days(2)
    _ = site.disqualify(site.add_run(bo, "2027-03-02", 900))
    expect periods(site.read("history")) == ["2027-03-01 +2: ann 100, announced as ann 100"]
  })
}

test "a first champion who is withdrawn on the same day leaves no period behind" {
  with_server(() => {
    (site, ann) = (set_up(), join("ann"))
    _ = site.disqualify(site.add_run(ann, "2027-03-01", 900))
    expect periods(site.read("history")) == []

    pass_days(2)
    _ = site.add_run(ann, "2027-02-27", 100)
    expect periods(site.read("history")) == [
      "2027-02-27 +4: ann 100, announced as nobody",
      "2027-03-03 +0: ann 100, announced as ann 100",
    ]
  })
}

test "a history still shows once the clock has gone back past its last record" {
  with_server(() => {
    site = set_up()
    _ = site.add_run(site.author, "2027-03-01", 100)
    scenarios.move_clock(0s - 10h)
    expect site.read("history").text_at("as_of") == "2027-02-28"
      and periods(site.read("history")) == []
    scenarios.move_clock(10h)
    expect periods(site.read("history")) == ["2027-03-01 +0: author 100, announced as author 100"]
  })
}

fn reigns(history: Reply) -> List<Text> {
  List.filled_by(history.int_at("reigns.size"), i => {
    (player, days) = (history.text_at("reigns.{i}.player"), history.int_at("reigns.{i}.days"))
    "{player} {history.text_at("reigns.{i}.from")} +{days} x{history.int_at("reigns.{i}.records.size")}"
  })
}

fn totals(history: Reply) -> List<(Text, Int, Int)> {
  List.filled_by(history.int_at("totals.size"), i => {
    at = "totals.{i}"
    (
      history.text_at("{at}.player"),
      history.int_at("{at}.days"),
      history.int_at("{at}.announced_days"),
    )
  })
}

test "a reign lasts through a tie and the holder's own improvement, and totals add reigns up" {
  with_server(() => {
    (site, ann, bo) = (set_up(), join("ann"), join("bo"))
    _ = site.add_run(ann, "2027-01-01", 100)
    _ = site.add_run(bo, "2027-01-05", 100)
    _ = site.add_run(ann, "2027-01-08", 150)
    _ = site.add_run(bo, "2027-01-11", 200)
    _ = site.add_run(ann, "2027-02-20", 300)
    pass_days(2)

    history = site.read("history")
    expect reigns(history)
      == ["ann 2027-01-01 +10 x2", "bo 2027-01-11 +40 x1", "ann 2027-02-20 +11 x1"]
    expect history.text_at("reigns.1.until") == "2027-02-20"
      and history.json_at("reigns.2.until") == "null"
    expect totals(history) == [("bo", 40, 0), ("ann", 21, 2)]
  })
}

test "a disqualification joins up the reign that it had split, and keeps the cheat's announced days" {
  with_server(() => {
    (site, ann, bo) = (set_up(), join("ann"), join("bo"))
    _ = site.add_run(ann, "2027-02-01", 100)
    cheat = site.add_run(bo, "2027-02-10", 900)
    _ = site.add_run(ann, "2027-02-20", 150)
    pass_days(5)
    _ = site.disqualify(cheat)
    expect reigns(site.read("history")) == ["ann 2027-02-01 +33 x2"]
    expect totals(site.read("history")) == [("ann", 33, 0), ("bo", 0, 5)]
  })
}

test "players with as many days are in order of name, whatever its capitals and accents" {
  with_server(() => {
    site = set_up()
    for i, name in ["Zed", "fay", "Émile", "ann", "Bo"] {
      _ = site.add_run(join(name), "2027-02-2{4 + i}", i)
    }

    expect totals(site.read("history"))
      == [("ann", 1, 0), ("Bo", 1, 0), ("Émile", 1, 0), ("fay", 1, 0), ("Zed", 1, 0)]
  })
}

// Each reign's records.
fn records(history: Reply) -> List<List<Text>> {
  json.parse(history.body)
    .at("reigns")
    .items()
    .map(reign => reign.at("records").items().map(record => run_name(record)))
}

test "a rule that's set ahead moves nothing, and applies to the runs played from its day on" {
  with_server(() => {
    (site, bo) = (set_up_anns_game(), join("bo"))
    _ = site.add_run(site.author, "2026-06-01", 100)
    expect site.set_rule("2026-07-05", [site.v2]).status() == 204
    expect site.revision_numbers() == [1, 2, 3] and site.changes(3) == [] and site.gains(3) == []

    pass_days(9)
    _ = site.add_run(bo, "2026-07-04", 300, site.v2)
    _ = site.add_run(site.author, "2026-07-05", 400)
    _ = site.add_run(bo, "2026-07-05", 200, site.v2)
    history = site.read("history")
    expect reigns(history) == ["ann 2026-06-01 +34 x1", "bo 2026-07-05 +5 x1"]
    expect records(history) == [["ann 100"], ["bo 200"]]
  })
}

test "scores of zero and below take, tie and lose a record as any others do" {
  with_server(() => {
    (site, bo) = (set_up_anns_game(), join("bo"))
    _ = site.add_run(site.author, "2026-03-01", -50)
    _ = site.add_run(bo, "2026-03-10", -50)
    _ = site.add_run(bo, "2026-04-01", -60)
    _ = site.add_run(bo, "2026-05-01", 0)
    expect listed<Text>(site.read("records"), "player") == ["ann", "bo"]
    expect listed<Int>(site.read("records"), "score") == [-50, 0]
    expect site.announced() == ["ann -50 run_verified", "bo 0 run_verified"]
    expect reigns(site.read("history")) == ["ann 2026-03-01 +61 x1", "bo 2026-05-01 +61 x1"]
  })
}

test "a reign of just a leap day counts, and stays in a past history once it's struck out" {
  with_server(() => {
    (site, bo) = (set_up_anns_game(), join("bo"))
    _ = site.add_run(site.author, "2023-12-31", 1)
    bos = site.add_run(bo, "2024-02-29", 2)
    _ = site.add_run(site.author, "2024-03-01", 3)
    three: List<Text> = ["ann 2023-12-31 +60 x1", "bo 2024-02-29 +1 x1", "ann 2024-03-01 +852 x1"]
    expect reigns(site.read("history")) == three

    _ = site.disqualify(bos)
    expect site.changes(5) == ["2024-02-29..2024-03-01: bo 2 to ann 1"]
    expect site.gains(5) == ["ann 1", "bo -1"]
    expect records(site.read("history")) == [["ann 1", "ann 3"]]
    expect reigns(site.history_after(4)) == three
  })
}

// The clock is 20 days ahead while `act` runs, and is then put right.
fn with_clock_ahead(act: fn()) {
  set_date("2027-03-21")
  act()
  set_date("2027-03-01")
}

test "a verdict that was given while the clock was ahead adds no days" {
  with_server(() => {
    (site, ann) = (set_up(), join("ann"))
    id = site.submit(ann, "2027-02-27", 100).int_at("id")
    with_clock_ahead(() => { expect site.verify(id).status() == 200 })

    expect totals(site.read("history")) == [("ann", 2, 0)]
    expect site.read("history").text_at("as_of") == "2027-03-01"
    expect site.read("champion").text_at("on") == "2027-03-01"
    expect is_refused(site.read("champion?on=2027-03-02"), 400, "in_future")
  })
}

test "a disqualified run leaves no trace in the reigns, even if the clock was ahead for it" {
  with_server(() => {
    (site, ann, bo) = (set_up(), join("ann"), join("bo"))
    cheat = site.submit(bo, "2027-02-10", 900).int_at("id")
    with_clock_ahead(() => { expect site.verify(cheat).status() == 200 })
    _ = site.disqualify(cheat)
    _ = site.add_run(ann, "2027-02-27", 100)
    expect reigns(site.read("history")) == ["ann 2027-02-27 +2 x1"]
  })
}

test "a record that's dated after today doesn't count until its day" {
  with_server(() => {
    (site, ann, bo) = (set_up(), join("ann"), join("bo"))
    _ = site.add_run(ann, "2027-02-27", 100)
    with_clock_ahead(() => { _ = site.add_run(bo, "2027-03-05", 200) })
    expect reigns(site.read("history")) == ["ann 2027-02-27 +2 x1"]

    pass_days(5)
    expect reigns(site.read("history")) == ["ann 2027-02-27 +6 x1", "bo 2027-03-05 +1 x1"]
  })
}
