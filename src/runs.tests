import keys
import server/scenarios { anonymous }
import ./scenes {
  Person, execute, is_refused, join, set_up, set_up_anns_game, test_keys, with_server,
}

with scenarios, keys.Keys, keys.KeyChecks = test_keys()

test "a run is pending, in its sender's name, and can be found by filters" {
  with_server(() => {
    (site, ann, bo) = (set_up(), join("ann"), join("bo"))
    id = site.submit(ann, "2026-02-01", 100).int_at("id")
    _ = site.submit(bo, "2026-02-01", 100)
    run = anonymous().get("/runs/{id}")
    expect run.text_at("player") == "ann" and run.text_at("status") == "pending"
    expect anonymous().get("/runs?category_id={site.category}&status=pending").int_at("items.size")
      == 2
    expect anonymous().get("/runs?player_id={bo.id}").text_at("items.0.player") == "bo"
    expect anonymous()
        .get(each("/runs?status=verified", "/runs?category_id=9"))
        .int_at("items.size")
      == 0
  })
}

test "a run is played between its release's day and today" {
  with_server(() => {
    (site, ann) = (set_up(), join("ann"))
    expect is_refused(site.submit(ann, "2025-12-31", 100), 400, "before_release")
    expect site.submit(ann, "2026-01-01", 100).status() == 201
    expect site.submit(ann, "2027-03-01", 100).status() == 201
    expect is_refused(site.submit(ann, "2027-03-02", 100), 400, "in_future")
  })
}

test "a run is refused if it's a duplicate, of another game, or has a score out of range" {
  with_server(() => {
    (site, ann) = (set_up(), join("ann"))
    expect site.submit(ann, "2026-02-01", (1 << 53) - 1).status() == 201
    expect is_refused(site.submit(ann, "2026-02-01", (1 << 53) - 1), 409, "duplicate")
    expect site.submit(ann, "2026-02-01", 1 << 53).status() == 400
    other = ann.add_release(ann.add_game("Other").int_at("id"), "1.0").int_at("id")
    expect is_refused(site.submit(ann, "2026-02-01", 5, other), 400, "unknown_release")
  })
}

test "a run that's sent twice with one key gets the same reply, and with no key is a duplicate" {
  with_server(() => {
    (site, bo) = (set_up_anns_game(), join("bo"))
    with_key = Person { ..copy bo, client: bo.client.with_header("idempotency-key", "k") }
    first = site.submit(with_key, "2026-06-01", 100)
    again = site.submit(with_key, "2026-06-01", 100)
    expect first.status() == 201 and again.status() == 201 and again.body == first.body
    expect is_refused(site.submit(bo, "2026-06-01", 100), 409, "duplicate")
    expect anonymous().get("/runs?category_id={site.category}").int_at("items.size") == 1
  })
}

test "only its player adds proof to a run, up to a limit" {
  with_server(() => {
    (site, ann) = (set_up(), join("ann"))
    path = "/runs/{site.submit(ann, "2026-02-01", 100).int_at("id")}/proofs"
    expect is_refused(site.moderator.client.post(path, `{"text":"tape"}`), 403, "not_player")
    for _ in 0..20 {
      expect ann.client.post(path, `{"text":"tape"}`).status() == 201
    }

    expect is_refused(ann.client.post(path, `{"text":"tape"}`), 409, "too_many_proofs_per_run")
    expect anonymous().get(path).text_at("items.19.text") == "tape"
  })
}

fn fill_queue(player: Person) {
  execute("""
    insert into run (game_id, category_id, release_id, player_id, score, played_on, submitted_at, status)
    select 1, 1, 1, {player.id}, n, '2026-01-01', now(), 'pending' from generate_series(1, 1000) n
    """)
}

test "a player can have only so many runs waiting" {
  with_server(() => {
    (site, ann, bo) = (set_up(), join("ann"), join("bo"))
    fill_queue(ann)
    expect is_refused(site.submit(ann, "2026-02-01", 5), 409, "too_many_pending_runs_per_player")
    expect site.submit(bo, "2026-02-01", 5).status() == 201
  })
}

test "a verdict frees one place in its player's queue" {
  with_server(() => {
    (site, cy) = (set_up_anns_game(), join("cy"))
    fill_queue(cy)
    expect site.disqualify(1).status() == 200
    expect site.submit(cy, "2026-02-01", 5).status() == 201
    expect is_refused(site.submit(cy, "2026-02-01", 6), 409, "too_many_pending_runs_per_player")
  })
}
