import json
import keys
import server/scenarios { Reply, anonymous }
import ./scenes {
  both_champions, is_refused, join, pass_days, set_date, set_up, test_keys, with_server,
}

with scenarios, keys.Keys, keys.KeyChecks = test_keys()

fn periods(history: Reply) -> List<Text> {
  json.parse(history.body).at("timeline").items().map(period => {
    "{period.at("from").text()} +{period.at("days").int()}: {both_champions(period)}"
  })
}

test "a category with no records has an empty history" {
  with_server(() => {
    site = set_up()
    expect periods(site.read("history")) == []
    expect site.standing() == "nobody, announced as nobody"
    expect anonymous().get("/categories/9/history").status() == 404
  })
}

test "late proof corrects the history, and leaves what was announced" {
  with_server(() => {
    (site, ann, bo) = (set_up(), join("ann"), join("bo"))
    _ = site.add_run(ann, "2027-02-27", 100)
    pass_days(10)
    _ = site.add_run(bo, "2027-03-05", 200)
    pass_days(1)

    history = site.read("history")
    expect periods(history) == [
      "2027-02-27 +2: ann 100, announced as nobody",
      "2027-03-01 +4: ann 100, announced as ann 100",
      "2027-03-05 +6: bo 200, announced as ann 100",
      "2027-03-11 +1: bo 200, announced as bo 200",
    ]
    expect history.text_at("timeline.2.until") == "2027-03-11"
    expect history.json_at("timeline.3.until") == "null"

    expect site.standing("2027-03-10") == "bo 200, announced as ann 100"
    expect site.standing() == "bo 200, announced as bo 200"
    expect is_refused(site.read("champion?on=2027-03-13"), 400, "in_future")
  })
}

test "a day shows its last announcement" {
  with_server(() => {
    (site, ann, bo) = (set_up(), join("ann"), join("bo"))
    _ = site.add_run(ann, "2027-03-01", 100)
    pass_days(2)
    _ = site.disqualify(site.add_run(bo, "2027-03-02", 900))
    expect periods(site.read("history")) == ["2027-03-01 +2: ann 100, announced as ann 100"]
  })
}

test "a first champion who is withdrawn on the same day leaves no period behind" {
  with_server(() => {
    (site, ann) = (set_up(), join("ann"))
    _ = site.disqualify(site.add_run(ann, "2027-03-01", 900))
    expect periods(site.read("history")) == []

    pass_days(2)
    _ = site.add_run(ann, "2027-02-27", 100)
    expect periods(site.read("history")) == [
      "2027-02-27 +4: ann 100, announced as nobody",
      "2027-03-03 +0: ann 100, announced as ann 100",
    ]
  })
}

test "a history still shows once the clock has gone back past its last record" {
  with_server(() => {
    site = set_up()
    _ = site.add_run(site.author, "2027-03-01", 100)
    scenarios.move_clock(0s - 10h)
    expect site.read("history").text_at("as_of") == "2027-02-28"
      and periods(site.read("history")) == []
    scenarios.move_clock(10h)
    expect periods(site.read("history")) == ["2027-03-01 +0: author 100, announced as author 100"]
  })
}

fn reigns(history: Reply) -> List<Text> {
  List.filled_by(history.int_at("reigns.size"), i => {
    (player, days) = (history.text_at("reigns.{i}.player"), history.int_at("reigns.{i}.days"))
    "{player} {history.text_at("reigns.{i}.from")} +{days} x{history.int_at("reigns.{i}.records.size")}"
  })
}

fn totals(history: Reply) -> List<(Text, Int, Int)> {
  List.filled_by(history.int_at("totals.size"), i => {
    at = "totals.{i}"
    (
      history.text_at("{at}.player"),
      history.int_at("{at}.days"),
      history.int_at("{at}.announced_days"),
    )
  })
}

test "a reign lasts through a tie and the holder's own improvement, and totals add reigns up" {
  with_server(() => {
    (site, ann, bo) = (set_up(), join("ann"), join("bo"))
    _ = site.add_run(ann, "2027-01-01", 100)
    _ = site.add_run(bo, "2027-01-05", 100)
    _ = site.add_run(ann, "2027-01-08", 150)
    _ = site.add_run(bo, "2027-01-11", 200)
    _ = site.add_run(ann, "2027-02-20", 300)
    pass_days(2)

    history = site.read("history")
    expect reigns(history)
      == ["ann 2027-01-01 +10 x2", "bo 2027-01-11 +40 x1", "ann 2027-02-20 +11 x1"]
    expect history.text_at("reigns.1.until") == "2027-02-20"
      and history.json_at("reigns.2.until") == "null"
    expect totals(history) == [("bo", 40, 0), ("ann", 21, 2)]
  })
}

test "a disqualification joins up the reign that it had split, and keeps the cheat's announced days" {
  with_server(() => {
    (site, ann, bo) = (set_up(), join("ann"), join("bo"))
    _ = site.add_run(ann, "2027-02-01", 100)
    cheat = site.add_run(bo, "2027-02-10", 900)
    _ = site.add_run(ann, "2027-02-20", 150)
    pass_days(5)
    _ = site.disqualify(cheat)
    expect reigns(site.read("history")) == ["ann 2027-02-01 +33 x2"]
    expect totals(site.read("history")) == [("ann", 33, 0), ("bo", 0, 5)]
  })
}

test "players with as many days are in order of name, whatever its capitals and accents" {
  with_server(() => {
    site = set_up()
    for i, name in ["Zed", "fay", "Émile", "ann", "Bo"] {
      _ = site.add_run(join(name), "2027-02-2{4 + i}", i)
    }

    expect totals(site.read("history"))
      == [("ann", 1, 0), ("Bo", 1, 0), ("Émile", 1, 0), ("fay", 1, 0), ("Zed", 1, 0)]
  })
}

// The clock is 20 days ahead while `act` runs, and is then put right.
fn with_clock_ahead(act: fn()) {
  set_date("2027-03-21")
  act()
  set_date("2027-03-01")
}

test "a verdict that was given while the clock was ahead adds no days" {
  with_server(() => {
    (site, ann) = (set_up(), join("ann"))
    id = site.submit(ann, "2027-02-27", 100).int_at("id")
    with_clock_ahead(() => { expect site.verify(id).status() == 200 })

    expect totals(site.read("history")) == [("ann", 2, 0)]
    expect site.read("history").text_at("as_of") == "2027-03-01"
    expect site.read("champion").text_at("on") == "2027-03-01"
    expect is_refused(site.read("champion?on=2027-03-02"), 400, "in_future")
  })
}

test "a disqualified run leaves no trace in the reigns, even if the clock was ahead for it" {
  with_server(() => {
    (site, ann, bo) = (set_up(), join("ann"), join("bo"))
    cheat = site.submit(bo, "2027-02-10", 900).int_at("id")
    with_clock_ahead(() => { expect site.verify(cheat).status() == 200 })
    _ = site.disqualify(cheat)
    _ = site.add_run(ann, "2027-02-27", 100)
    expect reigns(site.read("history")) == ["ann 2027-02-27 +2 x1"]
  })
}

test "a record that's dated after today doesn't count until its day" {
  with_server(() => {
    (site, ann, bo) = (set_up(), join("ann"), join("bo"))
    _ = site.add_run(ann, "2027-02-27", 100)
    with_clock_ahead(() => { _ = site.add_run(bo, "2027-03-05", 200) })
    expect reigns(site.read("history")) == ["ann 2027-02-27 +2 x1"]

    pass_days(5)
    expect reigns(site.read("history")) == ["ann 2027-02-27 +6 x1", "bo 2027-03-05 +1 x1"]
  })
}
