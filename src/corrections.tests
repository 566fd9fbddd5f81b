import keys
import tasks
import server/scenarios { Reply, anonymous }
import ./scenes {
  Person, Site, add_moderator, admin, announced_periods, days_in, is_refused, join, pass_days,
  set_date, set_up, test_keys, with_server,
}

with scenarios, keys.Keys, keys.KeyChecks = test_keys()

fn Site.moved_nothing(self, number: Int) -> Bool { @changes(number) == [] and @gains(number) == [] }

// ## One season, with each kind of correction

data Season { site: Site, ann: Person, bo: Person, cy: Person }

// There are three revisions and two announcements.
fn set_up_season() -> Season {
  set_date("2026-07-01")
  (site, ann, bo) = (set_up(), join("ann"), join("bo"))
  _ = site.add_run(ann, "2026-03-01", 100)
  _ = site.add_run(bo, "2026-05-01", 200)
  Season { site, ann, bo, cy: join("cy") }
}

fn Season.correct_a_pending_run(self) {
  Season { site, cy, .. } = self
  submitted = site.submit(cy, "2026-04-01", 15_000)
  id = submitted.int_at("id")
  _ = cy.client.post("/runs/{id}/proofs", `{"text":"tape"}`)
  corrected =
    site.moderator.client.post("/runs/{id}/correct", `{"score":150,"reason":"two zeros too many"}`)
  expect corrected.status() == 200 and corrected.text_at("status") == "pending"
  expect corrected.body == submitted.body.replace(`"score":15000`, `"score":150`)
  expect anonymous().get("/runs/{id}/proofs").text_at("items.0.text") == "tape"

  shown = ["cause", "moderator", "run_id", "reason", "score_before", "score_after"]
  expect shown.map(field => site.revision(4).json_at(field)).join(" ")
    == `"score_corrected" "mod" 3 "two zeros too many" 15000 150`
  expect site.moved_nothing(4) and site.revision_numbers("?player_id={cy.id}") == [4]

  _ = site.verify(id)
  expect ["score_before", "score_after"].all(field => site.revision(5).json_at(field) == "null")
  expect days_in(site.read("history"), "reigns") == ["ann 31", "cy 30", "bo 61"]
}

fn Season.crown_a_champion(self) {
  id = @site.add_run(join("dee"), "2026-06-01", 25)
  expect @site.moved_nothing(6)
  expect @site.correct(id, 250).text_at("status") == "verified"
  expect anonymous().get("/runs/{id}/verdicts").int_at("items.size") == 1
  expect @site.changes(7) == ["06-01..: bo 200 to dee 250"]
  expect @site.gains(7) == ["dee 30", "bo -30"]
  expect @site.announced()[2..] == ["dee 250 score_corrected"]
}

fn Season.correct_a_run_twice(self) {
  id = @site.add_run(join("eve"), "2026-05-15", 20)
  _ = @site.correct(id, 200)
  expect @site.moved_nothing(9)
  _ = @site.correct(id, 210)
  expect @site.revision(10).int_at("score_before") == 200
  expect @site.changes(10) == ["05-15..06-01: bo 200 to eve 210"]
  expect @site.gains(10) == ["eve 17", "bo -17"] and @site.announced().size == 3
}

fn Season.correct_a_disqualified_run(self) {
  id = @site.submit(@ann, "2026-06-15", 90).int_at("id")
  _ = @site.disqualify(id)
  expect @site.correct(id, 900).text_at("status") == "disqualified"
  expect @site.moved_nothing(12) and @site.read("champion").text_at("champion.player") == "dee"
}

fn Season.keep_the_order_of_submission(self) {
  Season { site, ann, bo, .. } = self
  first = site.submit(ann, "2026-06-20", 30).int_at("id")
  second = site.submit(bo, "2026-06-20", 300).int_at("id")
  _ = site.correct(first, 300)
  _ = site.verify(second)
  _ = site.verify(first)
  history = site.read("history")
  expect history.text_at("reigns.5.player") == "ann"
  expect history.text_at("reigns.5.from") == "2026-06-20"
  expect days_in(history, "totals") == ["ann 42", "cy 30", "dee 19", "eve 17", "bo 14"]
}

// Returns the id of cy's 40.
fn Season.refuse_corrections(self) -> Int {
  Season { site, cy, .. } = self
  id = site.submit(cy, "2026-06-25", 40).int_at("id")
  _ = site.submit(cy, "2026-06-25", 50)
  own = site.submit(site.moderator, "2026-06-25", 60).int_at("id")
  (path, runs_before) = ("/runs/{id}/correct", anonymous().get("/runs"))

  expect anonymous().post(path, `{"score":45,"reason":"typo"}`).status() == 401
  expect cy.client.post(path, `{"score":45,"reason":"typo"}`).status() == 403
  expect site.moderator.client.post(path, `{"score":45}`).status() == 400
  expect site.correct(id, 1 << 53).status() == 400
  expect is_refused(site.correct(id, 40), 409, "unchanged")
  expect is_refused(site.correct(id, 50), 409, "duplicate")
  expect site.correct(99, 45).status() == 404
  expect [61, 60].all(score => is_refused(site.correct(own, score), 403, "own_run"))
  expect site.revision_numbers().size == 15 and anonymous().get("/runs").body == runs_before.body
  id
}

fn Season.free_the_old_score(self, id: Int) {
  expect @site.correct(id, 45).status() == 200
  expect @site.submit(@cy, "2026-06-25", 40).status() == 201
  expect is_refused(@site.submit(@cy, "2026-06-25", 45), 409, "duplicate")
  scenarios.start([])
  expect anonymous().get("/runs/{id}").int_at("score") == 45
  expect anonymous().get("/runs").int_at("items.{id - 1}.score") == 45
}

test "a corrected run competes with its new score, and a refused correction saves nothing" {
  with_server(() => {
    season = set_up_season()
    season.correct_a_pending_run()
    season.crown_a_champion()
    season.correct_a_run_twice()
    season.correct_a_disqualified_run()
    season.keep_the_order_of_submission()
    season.free_the_old_score(season.refuse_corrections())
  })
}

// ## What was shown before

test "corrections leave earlier revisions and announcements as they were" {
  with_server(() => {
    Season { site, ann, .. } = set_up_season()
    announced = site.read("announcements")
    var past = site.the_past(3)
    for (run_id, score) in [(2, 250), (1, 110), (2, 105), (2, 200)] {
      expect site.correct(run_id, score).status() == 200
      expect site.the_past(past.size) == past
      past = site.the_past(past.size + 1)
      expect site.history_after(past.size).body == site.read("history").body
    }

    expect site.changes(4) == ["05-01..: bo 200 to bo 250"] and site.gains(4) == []
    expect site.changes(5) == ["03-01..05-01: ann 100 to ann 110"] and site.gains(5) == []
    expect site.changes(6) == ["05-01..: bo 250 to ann 110"]
    expect site.gains(6) == ["ann 61", "bo -61"]
    expect site.changes(7) == ["05-01..: ann 110 to bo 200"]
    expect site.revision_numbers("?player_id={ann.id}") == [2, 3, 5, 6, 7]
    expect site.read("announcements?limit=2").json_at("items") == announced.json_at("items")
    expect site.announced()[2..]
      == ["bo 250 score_corrected", "ann 110 score_corrected", "bo 200 score_corrected"]
  })
}

test "each day shows its last announced score, even if the run lost the record and took it again" {
  with_server(() => {
    site = set_up_season().site
    _ = site.correct(2, 250)
    expect site.announced().size == 3
    expect site.standing("2026-07-01") == "bo 250, announced as bo 250"

    pass_days(1)
    _ = site.correct(2, 25)
    _ = site.correct(2, 260)
    expect site.standing("2026-07-01") == "bo 260, announced as bo 250"
    expect site.standing("2026-07-02") == "bo 260, announced as bo 260"
  })
}

test "a correction of the standing record is announced, though its run keeps it" {
  with_server(() => {
    set_date("2026-06-01")
    var site = set_up()
    former = site.add_run(join("ann"), "2026-03-01", 100)
    standing = site.add_run(join("bo"), "2026-05-01", 2000)
    past = site.the_past(3)

    pass_days(10)
    _ = site.correct(standing, 200)
    expect site.announced()
      == ["ann 100 run_verified", "bo 2000 run_verified", "bo 200 score_corrected"]

    pass_days(20)
    expect site.standing("2026-07-01") == "bo 200, announced as bo 200"
    expect site.standing("2026-06-10") == "bo 200, announced as bo 2000"
    history = site.read("history")
    expect announced_periods(history)
      == ["nobody for 61", "nobody for 31", "bo 2000 for 10", "bo 200 for 20"]
    expect days_in(history, "reigns") == ["ann 61", "bo 61"]
    expect days_in(history, "totals") == ["ann 61", "bo 61"]
    expect history.int_at("totals.1.announced_days") == 30

    site.moderator = scenes.log_in("mod")
    expect site.correct(former, 110).status() == 200 and site.announced().size == 3
    _ = site.correct(standing, 210)
    _ = site.correct(standing, 200)
    expect site.announced()[3..] == ["bo 210 score_corrected", "bo 200 score_corrected"]
    expect announced_periods(site.read("history")) == announced_periods(history)
    expect site.the_past(3) == past
  })
}

// ## Refusals

test "an admin can correct a run, but not their own, and a dismissed moderator can't" {
  with_server(() => {
    site = set_up()
    as_admin = Site { ..copy site, moderator: admin() }
    own = site.submit(as_admin.moderator, "2026-02-01", 100).int_at("id")
    other = site.submit(site.moderator, "2026-02-01", 100).int_at("id")
    expect is_refused(as_admin.correct(own, 1), 403, "own_run")
    expect as_admin.correct(other, 1).status() == 200
    expect as_admin.moderator.client.delete("/moderators/{site.moderator.id}").status() == 204
    expect site.correct(own, 1).status() == 403
  })
}

test "a correction takes just a score and a reason, and a bad body is refused before the run is" {
  with_server(() => {
    site = set_up()
    own = site.submit(site.moderator, "2026-02-01", 100).int_at("id")
    for body in [
      `{"reason":"typo"}`,
      `{"score":1.5,"reason":"typo"}`,
      `{"score":-9007199254740992,"reason":"typo"}`,
      `{"score":1,"reason":" "}`,
      `{"score":1,"reason":"typo","played_on":"2026-02-02"}`,
      `{"score":1,"reason":"typo","release_id":2}`,
    ] {
      expect [own, 99].all(
        id => site.moderator.client.post("/runs/{id}/correct", body).status() == 400
      )
    }
  })
}

test "a duplicate has the same player, category, release and day, and may be disqualified" {
  with_server(() => {
    (site, ann) = (set_up(), join("ann"))
    id = site.submit(ann, "2026-02-01", 100).int_at("id")
    _ = site.submit(site.author, "2026-02-01", 1)
    _ = site.add_category("Hard").submit(ann, "2026-02-01", 1)
    _ = site.submit(ann, "2026-02-01", 1, site.v2)
    _ = site.submit(ann, "2026-02-02", 1)
    expect site.correct(id, 1).status() == 200

    other = site.submit(ann, "2026-02-01", 2).int_at("id")
    _ = site.disqualify(other)
    expect is_refused(site.correct(id, 2), 409, "duplicate")
    expect site.correct(other, 100).status() == 200 and site.correct(id, 2).status() == 200
  })
}

// ## Requests that come at once

fn at_once(first: fn() -> Reply, second: fn() -> Reply) -> List<Reply> {
  simulate(only: [], () => tasks.map_index(2, i => if i == 0 { first() } else { second() }))
}

fn Site.with_another_moderator(self) -> Site {
  Site { ..copy self, moderator: add_moderator("other") }
}

test "of two corrections at once, the later replaces the earlier one's score, or is unchanged" {
  score = each(200, 300)
  with_server(() => {
    site = set_up()
    (other, id) = (site.with_another_moderator(), site.add_run(site.author, "2026-02-01", 100))
    replies = at_once(() => site.correct(id, 200), () => other.correct(id, score))
    expect site.revision(3).int_at("score_before") == 100
    if score == 200 {
      expect replies.count(reply => reply.status() == 200) == 1
      expect replies.any(reply => is_refused(reply, 409, "unchanged"))
      expect site.revision_numbers() == [1, 2, 3]
    } else {
      expect replies.map(reply => reply.int_at("score")) == [200, 300]
      expect site.revision(4).int_at("score_before") == site.revision(3).int_at("score_after")
      expect site.revision(4).int_at("score_after")
        == site.read("champion").int_at("champion.score")
    }
  })
}

test "a correction and a new run can't both take the same score" {
  with_server(() => {
    (site, ann) = (set_up(), join("ann"))
    id = site.add_run(ann, "2026-02-01", 100)
    replies = at_once(() => site.correct(id, 200), () => site.submit(ann, "2026-02-01", 200))
    is_corrected = site.revision_numbers().size == 3
    expect replies.map(reply => reply.status())
      == if is_corrected { [200, 409] } else { [409, 201] }
    expect replies.any(reply => is_refused(reply, 409, "duplicate"))
  })
}

test "of a verdict and a correction at once, the later one's reply shows both" {
  with_server(() => {
    site = set_up()
    other = site.with_another_moderator()
    id = site.submit(site.author, "2026-02-01", 100).int_at("id")
    replies = at_once(() => site.correct(id, 200), () => other.verify(id))
    shown = replies.map(reply => "{reply.int_at("score")} {reply.text_at("status")}")
    if site.revision(2).text_at("cause") == "score_corrected" {
      expect shown == ["200 pending", "200 verified"]
    } else {
      expect shown == ["200 verified", "100 verified"]
    }
  })
}
