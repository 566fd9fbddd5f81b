import keys
import server/scenarios { Reply, anonymous }
import ./scenes { Site, is_refused, join, pass_days, set_up, test_keys, with_server }

with scenarios, keys.Keys, keys.KeyChecks = test_keys()

fn Site.history(self) -> Reply { anonymous().get("{@path()}/history") }

fn player_at(reply: Reply, path: Str) -> Text {
  if reply.json_at(path) == "null" { "nobody" } else { reply.text_at("{path}.player") }
}

fn periods(history: Reply) -> List<Text> {
  List.filled_by(history.int_at("timeline.size"), i => {
    at = "timeline.{i}"
    (champion, announced) =
      (player_at(history, "{at}.champion"), player_at(history, "{at}.announced"))
    "{history.text_at("{at}.from")} +{history.int_at("{at}.days")}: {champion}, announced {announced}"
  })
}

test "a category with no records has an empty history" {
  with_server(() => {
    site = set_up()
    expect periods(site.history()) == []
    expect player_at(anonymous().get("{site.path()}/champion"), "champion") == "nobody"
    expect anonymous().get("/categories/9/history").status() == 404
  })
}

test "late proof corrects the history, and leaves what was announced" {
  with_server(() => {
    (site, ann, bo) = (set_up(), join("ann"), join("bo"))
    _ = site.add_run(ann, "2027-02-27", 100)
    pass_days(10)
    _ = site.add_run(bo, "2027-03-05", 200)
    pass_days(1)

    history = site.history()
    expect periods(history) == [
      "2027-02-27 +2: ann, announced nobody",
      "2027-03-01 +4: ann, announced ann",
      "2027-03-05 +6: bo, announced ann",
      "2027-03-11 +1: bo, announced bo",
    ]
    expect history.text_at("timeline.2.until") == "2027-03-11"
    expect history.json_at("timeline.3.until") == "null"

    then = anonymous().get("{site.path()}/champion?on=2027-03-10")
    expect player_at(then, "champion") == "bo" and player_at(then, "announced") == "ann"
    expect player_at(anonymous().get("{site.path()}/champion"), "announced") == "bo"
    expect is_refused(anonymous().get("{site.path()}/champion?on=2027-03-13"), 400, "in_future")
  })
}

test "a day shows its last announcement" {
  with_server(() => {
    (site, ann, bo) = (set_up(), join("ann"), join("bo"))
    _ = site.add_run(ann, "2027-03-01", 100)
    pass_days(2)
    _ = site.disqualify(site.add_run(bo, "2027-03-02", 900))
    expect periods(site.history()) == ["2027-03-01 +2: ann, announced ann"]
  })
}

test "a history still shows once the clock has gone back past its last record" {
  with_server(() => {
    site = set_up()
    _ = site.add_run(site.author, "2027-03-01", 100)
    scenarios.move_clock(0s - 10h)
    expect periods(site.history()) == ["2027-03-01 +0: author, announced author"]
  })
}
