import error
import json
import keys
import tasks
import server/scenarios { Reply, anonymous }
import server/test_db
import ./scenes {
  Person, Site, add_moderator, admin, days_in, is_up, join, listed, pass_days, run_name, set_date,
  set_up, start_server, test_keys, with_old_database, with_server,
}

with scenarios, keys.Keys, keys.KeyChecks = test_keys()

test "a revision says who did what, and is numbered within its category" {
  with_server(() => {
    (site, ann, other) = (set_up(), join("ann"), add_moderator("other"))
    hard = site.add_category("Hard")
    run = hard.add_run(ann, "2026-02-01", 100)
    _ = other.client.post("/runs/{run}/disqualify", `{"reason":"spliced"}`)
    _ = admin().client.delete("{site.path()}/rules/2026-01-01")
    expect site.revision_numbers() == [1, 2] and hard.revision_numbers() == [1, 2]

    shown = ["moderator", "cause", "run_id", "reason", "rule_before", "rule_after"]
    rule = `{"starts_on":"2026-01-01","release_ids":[1,2]}`
    expect [site.revision(1), hard.revision(1), hard.revision(2), site.revision(2)].map(
      reply => shown.map(field => reply.json_at(field)).join(" ")
    )
      == [
        "\"mod\" \"rules_changed\" null null null {rule}",
        `"mod" "run_verified" 1 null null null`,
        `"other" "run_disqualified" 1 "spliced" null null`,
        "\"root\" \"rules_changed\" null null {rule} null",
      ]
  })
}

test "an unknown category or number gets 404" {
  with_server(() => {
    _ = set_up()
    expect anonymous().get("/categories/9/revisions").status() == 404
    for path in [
      "9/revisions/1", "1/revisions/2", "1/revisions/-9223372036854775808", "1/revisions/x",
    ] {
      expect anonymous().get("/categories/{path}").status() == 404
      expect anonymous().get("/categories/{path}/history").status() == 404
    }
  })
}

test "a refused request adds no revision" {
  with_server(() => {
    site = set_up()
    own = site.submit(site.moderator, "2026-02-01", 100).int_at("id")
    expect site.verify(own).status() == 403
    expect site.set_rule("2026-01-01", [99]).status() == 400
    expect site.remove_rule("2026-01-02").status() == 404
    expect site.disqualify(own).status() == 200
    expect site.disqualify(own).status() == 409
    expect site.revision_numbers() == [1, 2]
  })
}

test "a rule that's set again is a revision only if its releases or its description differ" {
  with_server(() => {
    site = set_up()
    steps: [(Text, Int)] = [
      (`{"release_ids":[2,1,2],"description":null}`, 1),
      (`{"release_ids":[1,2],"description":"Any build"}`, 2),
      (`{"release_ids":[2,1],"description":"Any build"}`, 2),
      (`{"release_ids":[1,2],"description":"any build"}`, 3),
      (`{"release_ids":[1,2]}`, 4),
    ]
    for (body, count) in steps {
      expect site.moderator.client.put("{site.path()}/rules/2026-01-01", body).status() == 204
      expect site.revision_numbers().size == count
    }

    // The rule that's in force on this day doesn't start on it.
    _ = site.set_rule("2026-06-01", [site.v1, site.v2])
    expect site.revision(5).json_at("rule_before") == "null"
  })
}

// ## A dispute, from the first rule to the last

data Dispute { site: Site, ann: Person, bo: Person, cy: Person }

// The category has no rules.
fn set_up_dispute() -> Dispute {
  set_date("2026-07-01")
  Dispute { site: set_up().add_category("Hard"), ann: join("ann"), bo: join("bo"), cy: join("cy") }
}

fn Dispute.crown_two_champions(self) {
  Dispute { site, ann, bo, .. } = self
  expect site.revision_numbers() == []
  expect site.revision(0).status() == 404 and site.revision(1).status() == 404

  _ = site.set_rule("2026-01-01", [site.v1, site.v2])
  first = site.revision(1)
  expect first.text_at("cause") == "rules_changed" and first.text_at("moderator") == "mod"
  expect first.json_at("rule_before") == "null" and site.changes(1) == [] and site.gains(1) == []

  runs = [site.submit(ann, "2026-03-01", 100), site.submit(bo, "2026-05-01", 200, site.v2)]
  expect site.revision_numbers() == [1]
  for run in runs { _ = site.verify(run.int_at("id")) }
  expect site.changes(2) == ["03-01..: nobody to ann 100"] and site.gains(2) == ["ann 122"]
  expect site.changes(3) == ["05-01..: ann 100 to bo 200"] and site.gains(3) == ["bo 61", "ann -61"]
}

// Returns the id of cy's 150.
fn Dispute.verify_late_runs(self) -> Int {
  Dispute { site, ann, cy, .. } = self
  late = site.add_run(cy, "2026-04-01", 150)
  expect site.changes(4) == ["04-01..05-01: ann 100 to cy 150"]
  expect site.gains(4) == ["cy 30", "ann -30"]
  expect site.read("announcements").int_at("items.size") == 2

  _ = site.add_run(ann, "2026-03-15", 120)
  expect site.changes(5) == ["03-15..04-01: ann 100 to ann 120"] and site.gains(5) == []
  tie = site.add_run(cy, "2026-06-01", 200)
  expect site.changes(6) == [] and site.gains(6) == []
  expect site.verify(tie).status() == 409
  expect site.set_rule("2026-01-01", [site.v2, site.v1]).status() == 204
  expect site.revision_numbers() == [1, 2, 3, 4, 5, 6]
  late
}

fn Dispute.strike_out_runs(self, spliced: Int) {
  site = @site
  body = `{"release_ids":[1],"description":"B has a scoring bug"}`
  _ = site.moderator.client.put("{site.path()}/rules/2026-01-01", body)
  replaced = site.revision(7)
  expect replaced.text_at("made_at").starts_with("2026-07-11T")
  expect replaced.json_at("rule_before") == `{"starts_on":"2026-01-01","release_ids":[1,2]}`
  expect replaced.json_at("rule_after")
    == `{"starts_on":"2026-01-01","release_ids":[1],"description":"B has a scoring bug"}`
  expect site.changes(7) == ["05-01..06-01: bo 200 to cy 150", "06-01..: bo 200 to cy 200"]
  expect site.gains(7) == ["cy 71", "bo -71"]

  _ = site.disqualify(spliced)
  expect site.revision(8).text_at("reason") == "spliced"
  expect site.changes(8) == ["04-01..06-01: cy 150 to ann 120"]
  expect site.gains(8) == ["ann 61", "cy -61"]

  _ = site.remove_rule("2026-01-01")
  expect site.revision(9).json_at("rule_after") == "null"
  expect site.changes(9) == [
    "03-01..03-15: ann 100 to nobody",
    "03-15..06-01: ann 120 to nobody",
    "06-01..: cy 200 to nobody",
  ]
  expect site.gains(9) == ["cy -40", "ann -92"]
}

fn Dispute.expect_past_histories(self) {
  fourth = @site.history_after(4)
  expect fourth.text_at("as_of") == "2026-07-01"
  expect days_in(fourth, "reigns") == ["ann 31", "cy 30", "bo 61"]
  expect fourth.json_at("reigns.2.until") == "null"

  // Bo was announced later on the same day.
  second = @site.history_after(2)
  expect days_in(second, "reigns") == ["ann 122"] and days_in(second, "totals") == ["ann 122"]
  expect second.int_at("timeline.size") == 2 and second.text_at("timeline.1.from") == "2026-07-01"
  expect run_name(json.parse(second.json_at("timeline.1.announced")).root()) == "ann 100"
}

fn Dispute.expect_each_players_revisions(self) {
  Dispute { site, ann, bo, cy } = self
  expect site.revision_numbers("?player_id={bo.id}") == [3, 7]
  expect site.revision_numbers("?player_id={cy.id}") == [4, 6, 7, 8, 9]
  expect site.revision_numbers("?player_id={ann.id}") == [2, 3, 4, 5, 8, 9]
  expect site.revision_numbers("?player_id={site.moderator.id}") == []
  expect site.revision_numbers("?player_id=unknown") == []

  query = "revisions?player_id={cy.id}&limit=2"
  first = site.read(query)
  second = site.read("{query}&after={first.text_at("next")}")
  third = site.read("{query}&after={second.text_at("next")}")
  expect [first, second, third].map(page => listed<Int>(page, "number")) == [[4, 6], [7, 8], [9]]
  expect json.parse(third.body).at("next").opt_text() is none
}

test "each act of a dispute shows what it moved, and goes on showing that" {
  with_server(() => {
    dispute = set_up_dispute()
    site = dispute.site
    dispute.crown_two_champions()
    third = site.revision(3)
    late = dispute.verify_late_runs()
    pass_days(10)
    dispute.strike_out_runs(late)

    expect admin().client.delete("/moderators/{site.moderator.id}").status() == 204
    scenarios.start([])
    expect site.revision(3).body == third.body
    expect site.read("revisions").json_at("items.2.gains") == third.json_at("gains")
    expect not site.read("revisions").contains(`"changes"`)
    dispute.expect_past_histories()
    dispute.expect_each_players_revisions()
  })
}

// ## A wrong clock

test "a revision goes by its own server's clock, and shows nothing that's dated later" {
  with_server(() => {
    (site, ann, bo) = (set_up(), join("ann"), join("bo"))
    set_date("2027-03-21")
    _ = site.add_run(bo, "2027-03-05", 200)
    ahead = site.read("history")
    set_date("2027-03-01")
    _ = site.add_run(ann, "2027-02-27", 100)
    put_right = site.read("history")

    pass_days(25)
    expect site.revision(2).text_at("made_at").starts_with("2027-03-21T")
    expect site.revision(3).text_at("made_at").starts_with("2027-03-01T")
    expect site.gains(2) == ["bo 16"] and site.gains(3) == ["ann 2"]
    expect site.changes(3) == ["2027-02-27..2027-03-05: nobody to ann 100"]
    expect site.history_after(2).body == ahead.body
    expect site.history_after(3).body == put_right.body
  })
}

// ## Races and crashes

// Applies each revision in turn to one day, starting with no champion.
fn Site.expect_accounted_for(self, day: Str) {
  var holder = "nobody"
  for i, number in @revision_numbers() {
    expect number == i + 1
    for change in json.parse(@revision(number).body).at("changes").items() {
      if day < change.at("from").text() { continue }
      if change.at("until").opt_text() is some(until) and until <= day { continue }
      expect run_name(change.at("before")) == holder
      holder = run_name(change.at("after"))
    }
  }

  standing = json.parse(@read("champion?on={day}").body)
  expect holder == run_name(standing.at("champion"))
}

test "whatever fails while moderators act at once, each act that's saved has its one revision" {
  set_time_limit(5m)
  with_server(() => {
    (site, ann, other) = (set_up(), join("ann"), add_moderator("other"))
    first = site.add_run(ann, "2026-02-01", 100)
    second = site.submit(ann, "2026-03-01", 200).int_at("id")
    third = site.submit(ann, "2026-04-01", 300, site.v2).int_at("id")
    acts: [(Text, Text, Text)] = [
      ("POST", "/runs/{first}/disqualify", `{"reason":"spliced"}`),
      ("POST", "/runs/{second}/verify", ""),
      ("POST", "/runs/{third}/verify", ""),
      ("PUT", "{site.path()}/rules/2026-03-15", `{"release_ids":[1]}`),
      ("POST", "/runs/{second}/correct", `{"score":250,"reason":"mistyped"}`),
    ]
    calls = List.filled_by(acts.size, i => {
      client = if i % 2 == 0 { site.moderator.client } else { other.client }
      client.with_header("idempotency-key", "{i}").new_request(acts[i].0, acts[i].1, acts[i].2)
    })

    _ = simulate(() => tasks.map_index(calls.size, i => calls[i].send()))

    // Those that were cut off are done now, and the others aren't done again.
    expect calls.map(call => call.send().status()) == [200, 200, 200, 204, 200]
    expect site.revision_numbers().size == 7
    for month in 1..=4 { site.expect_accounted_for("2026-0{month}-01") }
    expect site.history_after(7).body == site.read("history").body
  })
}

// ## A database from before there were revisions

// Category 1 has three records, of which two were announced. Category 2 has only a pending run, 3
// only a rule, and 4 only a disqualified run. It's one statement, to be checked as a whole.
const old_rows: Sql = """
  do $$ begin
    insert into st_member (id, name, login_name, stamp)
    select name || '-id', name, name, '' from unnest(array['ann', 'bo', 'cy', 'mo']) name;
    insert into game values (default, 'ann-id', 'Moon Moth', 'NES');
    insert into release values (default, 1, 'A', '2026-01-01'), (default, 1, 'B', '2026-01-01');
    insert into category (game_id, name) select 1, n from generate_series(1, 4) n;
    insert into rule values (1, '2026-01-01', array[1, 2]), (3, '2026-01-01', array[1]);
    insert into run values
      (default, 1, 1, 1, 'ann-id', 100, '2026-03-01', '2026-07-01', 'verified'),
      (default, 1, 1, 2, 'bo-id', 200, '2026-05-01', '2026-07-01', 'verified'),
      (default, 1, 1, 1, 'cy-id', 150, '2026-04-01', '2026-07-01', 'verified'),
      (default, 1, 2, 1, 'ann-id', 100, '2026-03-01', '2026-07-01', 'pending'),
      (default, 1, 4, 1, 'ann-id', 100, '2026-03-01', '2026-07-01', 'disqualified');
    insert into verdict (run_id, moderator_id, status, given_at)
    select id, 'mo-id', status, submitted_at from run where status <> 'pending';
    insert into record values (1, 1), (1, 2), (1, 3);
    insert into announcement values
      (default, 1, '2026-07-01', 'run_verified', 1), (default, 1, '2026-07-01', 'run_verified', 2);
  end $$
  """

fn old_site(moderator: Person) -> Site {
  Site { author: copy moderator, moderator: copy moderator, game: 1, v1: 1, v2: 2, category: 1 }
}

fn expect_carried_over(site: Site) {
  scenarios.wait_for(2m, is_up)
  counts = [1, 2, 3, 4].map(category => Site { ..copy site, category }.revision_numbers().size)
  expect counts == [1, 0, 1, 1]

  first = site.revision(1)
  expect first.text_at("cause") == "carried_over"
  for field in ["moderator", "run_id", "reason", "rule_before", "rule_after"] {
    expect first.json_at(field) == "null"
  }

  expect site.changes(1) == [
    "03-01..04-01: nobody to ann 100",
    "04-01..05-01: nobody to cy 150",
    "05-01..: nobody to bo 200",
  ]
  expect site.gains(1) == ["bo 71", "ann 31", "cy 30"]
  expect site.history_after(1).body == site.read("history").body
  expect site.read("announcements").int_at("items.size") == 2
}

fn expect_carried_over_once() {
  site = old_site(Person { id: "", client: anonymous() })
  expect_carried_over(site)
  scenarios.start([])
  expect_carried_over(site)

  _ = admin().client.post("/runs/3/disqualify", `{"reason":"spliced"}`)
  expect site.changes(2) == ["04-01..05-01: cy 150 to ann 100"]
  expect site.revision_numbers("?player_id=cy-id") == [1, 2]
}

test "an old category with a rule or a verdict is carried over once" {
  with_old_database(:before_revisions, [old_rows], today: "2026-07-11", () => {
    expect test_db.rows("select 1 from pg_tables where tablename = 'revision'") == []
    scenarios.start([])
    expect_carried_over_once()
  })
}

test "an old announcement is given its run's score, and still can't be edited" {
  with_old_database(:before_revisions, [old_rows], today: "2026-07-11", () => {
    start_server()
    scenarios.allow_wrong_statements()
    expect scenes.execute("update announcement set score = 1") fails error.Error { .. }
    expect old_site(admin()).announced() == ["ann 100 run_verified", "bo 200 run_verified"]
  })
}

test "whatever fails during the first start, each old category is carried over once" {
  set_time_limit(5m)
  with_old_database(:before_revisions, [old_rows], today: "2026-07-11", () => {
    since = scenarios.checkpoint()
    simulate(() => {
      scenarios.start([])
      _ = scenarios.becomes_true(5s, is_up)
    })

    // A start that loses the database, or is told to stop partway, exits with 1 and serves nothing.
    // The next one finishes. The simulation may also stop a server that's up, which exits with 0.
    was_cut_short =
      since.was_logged("postgres can't be used") or since.was_logged("told to shut down")
    expect since.exit_codes().all(code => code == 0 or (code == 1 and was_cut_short))
    if not scenarios.program_is_running() { scenarios.start([]) }
    expect_carried_over_once()
  })
}

test "records that were carried over wrong can't be mended without a revision" {
  with_old_database(:before_revisions, [old_rows], today: "2026-07-11", () => {
    scenes.execute("delete from record where run_id = 3")
    start_server()
    site = old_site(admin())
    for _ in 0..2 {
      expect site.set_rule("2026-01-01", [site.v1, site.v2]).status() == 204
    }

    expect site.revision_numbers() == [1, 2]
    expect site.changes(2) == ["04-01..05-01: ann 100 to cy 150"]
  })
}
