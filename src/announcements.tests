import error
import keys
import server/scenarios { anonymous, hour, kill, move_clock, start }
import ./scenes { Site, execute, join, set_up, test_keys, with_server }

with scenarios, keys.Keys, keys.KeyChecks = test_keys()

fn announced(site: Site) -> List<Text> {
  reply = anonymous().get("{site.path()}/announcements")
  List.filled_by(reply.int_at("items.size"), i => {
    is_vacant = reply.json_at("items.{i}.champion") == "null"
    who = if is_vacant { "nobody" } else { reply.text_at("items.{i}.champion.player") }
    "{who} {reply.text_at("items.{i}.cause")}"
  })
}

test "each change of the standing record is announced, and nothing else" {
  with_server(() => {
    (site, ann, bo) = (set_up(), join("ann"), join("bo"))
    _ = site.add_run(ann, "2026-03-01", 200)
    _ = site.add_run(bo, "2026-02-01", 100)  // An older record.
    _ = site.add_run(bo, "2026-04-01", 200)  // A tie.
    expect announced(site) == ["ann run_verified"]

    _ = site.disqualify(site.add_run(bo, "2026-05-01", 900))
    _ = site.set_rule("2026-01-01", [])
    expect announced(site)
      == ["ann run_verified", "bo run_verified", "ann run_disqualified", "nobody rules_changed"]
  })
}

test "announcements stay in order when the clock goes back" {
  with_server(() => {
    (site, ann) = (set_up(), join("ann"))
    _ = site.add_run(ann, "2026-02-01", 100)
    move_clock(0s - hour)
    _ = site.add_run(ann, "2026-03-01", 200)
    reply = anonymous().get("{site.path()}/announcements")
    expect reply.text_at("items.1.announced_at") == reply.text_at("items.0.announced_at")
  })
}

test "the database refuses to rewrite an announcement" {
  with_server(() => {
    site = set_up()
    _ = site.add_run(site.author, "2026-02-01", 100)
    scenarios.allow_wrong_statements()
    expect execute("update announcement set run_id = null") fails error.Error { .. }
    expect execute("delete from announcement") fails error.Error { .. }
    expect announced(site) == ["author run_verified"]
  })
}

test "whatever fails, a verdict, its record and its announcement are saved together and once" {
  set_time_limit(120s)
  with_server(() => {
    site = set_up()
    id = site.submit(site.author, "2026-02-01", 100).int_at("id")
    moderator = site.moderator.client.with_header("idempotency-key", "k")
    first = simulate(() => moderator.post("/runs/{id}/verify", ""))

    saved = if anonymous().get("/runs/{id}").text_at("status") == "verified" { 1 } else { 0 }
    if first.end is :status(200) { expect saved == 1 }
    expect anonymous().get("{site.path()}/records").int_at("items.size") == saved
    expect announced(site).size == saved

    expect moderator.post("/runs/{id}/verify", "").status() == 200
    expect announced(site) == ["author run_verified"]
    expect anonymous().get("/runs/{id}/verdicts").int_at("items.size") == 1
  })
}
