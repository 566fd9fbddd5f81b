import keys
import server/scenarios { Reply, anonymous }
import ./scenes { Site, is_refused, join, pass_days, set_date, set_up, test_keys, with_server }

with scenarios, keys.Keys, keys.KeyChecks = test_keys()

fn Site.history(self) -> Reply { anonymous().get("{@path()}/history") }

fn player_at(reply: Reply, path: Str) -> Text {
  if reply.json_at(path) == "null" { "nobody" } else { reply.text_at("{path}.player") }
}

fn periods(history: Reply) -> List<Text> {
  List.filled_by(history.int_at("timeline.size"), i => {
    at = "timeline.{i}"
    (champion, announced) =
      (player_at(history, "{at}.champion"), player_at(history, "{at}.announced"))
    "{history.text_at("{at}.from")} +{history.int_at("{at}.days")}: {champion}, announced {announced}"
  })
}

test "a category with no records has an empty history" {
  with_server(() => {
    site = set_up()
    expect periods(site.history()) == []
    expect player_at(anonymous().get("{site.path()}/champion"), "champion") == "nobody"
    expect anonymous().get("/categories/9/history").status() == 404
  })
}

test "late proof corrects the history, and leaves what was announced" {
  with_server(() => {
    (site, ann, bo) = (set_up(), join("ann"), join("bo"))
    _ = site.add_run(ann, "2027-02-27", 100)
    pass_days(10)
    _ = site.add_run(bo, "2027-03-05", 200)
    pass_days(1)

    history = site.history()
    expect periods(history) == [
      "2027-02-27 +2: ann, announced nobody",
      "2027-03-01 +4: ann, announced ann",
      "2027-03-05 +6: bo, announced ann",
      "2027-03-11 +1: bo, announced bo",
    ]
    expect history.text_at("timeline.2.until") == "2027-03-11"
    expect history.json_at("timeline.3.until") == "null"

    then = anonymous().get("{site.path()}/champion?on=2027-03-10")
    expect player_at(then, "champion") == "bo" and player_at(then, "announced") == "ann"
    expect player_at(anonymous().get("{site.path()}/champion"), "announced") == "bo"
    expect is_refused(anonymous().get("{site.path()}/champion?on=2027-03-13"), 400, "in_future")
  })
}

test "a day shows its last announcement" {
  with_server(() => {
    (site, ann, bo) = (set_up(), join("ann"), join("bo"))
    _ = site.add_run(ann, "2027-03-01", 100)
    pass_days(2)
    _ = site.disqualify(site.add_run(bo, "2027-03-02", 900))
    expect periods(site.history()) == ["2027-03-01 +2: ann, announced ann"]
  })
}

test "a first champion who is withdrawn on the same day leaves no period behind" {
  with_server(() => {
    (site, ann) = (set_up(), join("ann"))
    _ = site.disqualify(site.add_run(ann, "2027-03-01", 900))
    expect periods(site.history()) == []

    pass_days(2)
    _ = site.add_run(ann, "2027-02-27", 100)
    expect periods(site.history())
      == ["2027-02-27 +4: ann, announced nobody", "2027-03-03 +0: ann, announced ann"]
  })
}

test "a history still shows once the clock has gone back past its last record" {
  with_server(() => {
    site = set_up()
    _ = site.add_run(site.author, "2027-03-01", 100)
    scenarios.move_clock(0s - 10h)
    expect site.history().text_at("as_of") == "2027-02-28" and periods(site.history()) == []
    scenarios.move_clock(10h)
    expect periods(site.history()) == ["2027-03-01 +0: author, announced author"]
  })
}

fn reigns(history: Reply) -> List<Text> {
  List.filled_by(history.int_at("reigns.size"), i => {
    (player, days) = (history.text_at("reigns.{i}.player"), history.int_at("reigns.{i}.days"))
    "{player} {history.text_at("reigns.{i}.from")} +{days} x{history.int_at("reigns.{i}.records.size")}"
  })
}

fn totals(history: Reply) -> List<(Text, Int, Int)> {
  List.filled_by(history.int_at("totals.size"), i => {
    at = "totals.{i}"
    (
      history.text_at("{at}.player"),
      history.int_at("{at}.days"),
      history.int_at("{at}.announced_days"),
    )
  })
}

test "a reign lasts through a tie and the holder's own improvement, and totals add reigns up" {
  with_server(() => {
    (site, ann, bo) = (set_up(), join("ann"), join("bo"))
    _ = site.add_run(ann, "2027-01-01", 100)
    _ = site.add_run(bo, "2027-01-05", 100)
    _ = site.add_run(ann, "2027-01-08", 150)
    _ = site.add_run(bo, "2027-01-11", 200)
    _ = site.add_run(ann, "2027-02-20", 300)
    pass_days(2)

    history = site.history()
    expect reigns(history)
      == ["ann 2027-01-01 +10 x2", "bo 2027-01-11 +40 x1", "ann 2027-02-20 +11 x1"]
    expect history.text_at("reigns.1.until") == "2027-02-20"
      and history.json_at("reigns.2.until") == "null"
    expect totals(history) == [("bo", 40, 0), ("ann", 21, 2)]
  })
}

test "a disqualification joins up the reign that it had split, and keeps the cheat's announced days" {
  with_server(() => {
    (site, ann, bo) = (set_up(), join("ann"), join("bo"))
    _ = site.add_run(ann, "2027-02-01", 100)
    cheat = site.add_run(bo, "2027-02-10", 900)
    _ = site.add_run(ann, "2027-02-20", 150)
    pass_days(5)
    _ = site.disqualify(cheat)
    expect reigns(site.history()) == ["ann 2027-02-01 +33 x2"]
    expect totals(site.history()) == [("ann", 33, 0), ("bo", 0, 5)]
  })
}

test "players with as many days are in order of name, whatever its capitals and accents" {
  with_server(() => {
    site = set_up()
    for i, name in ["Zed", "fay", "Émile", "ann", "Bo"] {
      _ = site.add_run(join(name), "2027-02-2{4 + i}", i)
    }

    expect totals(site.history())
      == [("ann", 1, 0), ("Bo", 1, 0), ("Émile", 1, 0), ("fay", 1, 0), ("Zed", 1, 0)]
  })
}

// The clock is 20 days ahead while `act` runs, and is then put right.
fn with_clock_ahead(act: fn()) {
  set_date("2027-03-21")
  act()
  set_date("2027-03-01")
}

test "a verdict that was given while the clock was ahead adds no days" {
  with_server(() => {
    (site, ann) = (set_up(), join("ann"))
    id = site.submit(ann, "2027-02-27", 100).int_at("id")
    with_clock_ahead(() => { expect site.verify(id).status() == 200 })

    expect totals(site.history()) == [("ann", 2, 0)]
    expect site.history().text_at("as_of") == "2027-03-01"
    expect anonymous().get("{site.path()}/champion").text_at("on") == "2027-03-01"
    expect is_refused(anonymous().get("{site.path()}/champion?on=2027-03-02"), 400, "in_future")
  })
}

test "a disqualified run leaves no trace in the reigns, even if the clock was ahead for it" {
  with_server(() => {
    (site, ann, bo) = (set_up(), join("ann"), join("bo"))
    cheat = site.submit(bo, "2027-02-10", 900).int_at("id")
    with_clock_ahead(() => { expect site.verify(cheat).status() == 200 })
    _ = site.disqualify(cheat)
    _ = site.add_run(ann, "2027-02-27", 100)
    expect reigns(site.history()) == ["ann 2027-02-27 +2 x1"]
  })
}

test "a record that's dated after today doesn't count until its day" {
  with_server(() => {
    (site, ann, bo) = (set_up(), join("ann"), join("bo"))
    _ = site.add_run(ann, "2027-02-27", 100)
    with_clock_ahead(() => { _ = site.add_run(bo, "2027-03-05", 200) })
    expect reigns(site.history()) == ["ann 2027-02-27 +2 x1"]

    pass_days(5)
    expect reigns(site.history()) == ["ann 2027-02-27 +6 x1", "bo 2027-03-05 +1 x1"]
  })
}
