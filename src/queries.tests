import keys
import server/scenarios { Reply, anonymous }
import ./scenes { admin, join, set_up, test_keys, with_server }

with scenarios, keys.Keys, keys.KeyChecks = test_keys()

// It's none if the request succeeded.
fn bad_field(reply: Reply) -> Text? {
  if reply.status() == 200 { return none }
  expect reply.status() == 400
  reply.text_at("field")
}

test "a mistyped question is refused, and doesn't get another's answer" {
  with_server(() => {
    site = set_up()
    _ = site.add_run(join("ann"), "2026-03-01", 110)
    _ = site.add_run(join("bo"), "2026-05-01", 200)
    for (target, field) in [
      ("/categories/1/champion?date=2026-04-01", "date"),
      ("/categories/1/champion?on=", "on"),
      ("/categories/1/history?on=2026-04-01", "on"),
      ("/runs?status=pending&player=bo", "player"),
      ("/categories/1/revisions?player_id=", "player_id"),
      ("/games?title=Moth", "title"),
      ("/games/1?limit=5", "limit"),
    ] {
      expect bad_field(anonymous().get(target)) == field
    }

    expect site.standing("2026-04-01") == "ann 110, announced as nobody"
    for target in ["/runs?", "/runs?status=verified&limit=1&after=", "/healthz?x=1"] {
      expect anonymous().get(target).status() == 200
    }
  })
}
