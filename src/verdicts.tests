import keys
import tasks
import server/scenarios { anonymous }
import ./scenes { add_moderator, admin, is_refused, join, set_up, test_keys, with_server }

with scenarios, keys.Keys, keys.KeyChecks = test_keys()

test "a verdict can be reversed, and each is kept" {
  with_server(() => {
    (site, ann) = (set_up(), join("ann"))
    id = site.submit(ann, "2026-02-01", 100).int_at("id")
    expect site.verify(id).text_at("status") == "verified"
    expect is_refused(site.verify(id), 409, "already_verified")
    expect site.disqualify(id).text_at("status") == "disqualified"
    expect is_refused(site.disqualify(id), 409, "already_disqualified")
    expect site.verify(id).status() == 200
    expect anonymous().get("/runs/{id}").text_at("status") == "verified"

    verdicts = anonymous().get("/runs/{id}/verdicts")
    expect verdicts.int_at("items.size") == 3 and verdicts.text_at("items.1.reason") == "spliced"
    expect verdicts.text_at("items.1.moderator") == "mod"
  })
}

test "only a moderator judges a run, and not one who has been dismissed" {
  with_server(() => {
    (site, ann) = (set_up(), join("ann"))
    id = site.submit(ann, "2026-02-01", 100).int_at("id")
    expect admin().client.delete("/moderators/{site.moderator.id}").status() == 204
    for client in [ann.client, site.author.client, site.moderator.client] {
      expect client.post("/runs/{id}/verify", "").status() == 403
      expect client.post("/runs/{id}/disqualify", `{"reason":"rival"}`).status() == 403
    }

    expect admin().client.post("/runs/{id}/verify", "").status() == 200
  })
}

test "nobody verifies their own run" {
  with_server(() => {
    site = set_up()
    id = site.submit(site.moderator, "2026-02-01", 100).int_at("id")
    expect is_refused(site.verify(id), 403, "own_run")
    expect add_moderator("bo").client.post("/runs/{id}/verify", "").status() == 200
  })
}

test "when a run is verified twice at once, one verdict is kept" {
  with_server(() => {
    site = set_up()
    id = site.submit(site.author, "2026-02-01", 100).int_at("id")
    statuses = simulate(only: [], () => tasks.map_index(2, _ => site.verify(id).status()))
    expect statuses.has(200) and statuses.has(409)
    expect anonymous().get("/runs/{id}/verdicts").int_at("items.size") == 1
  })
}
