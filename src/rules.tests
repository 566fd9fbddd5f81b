import keys
import server/scenarios { anonymous }
import ./scenes { execute, is_refused, join, set_up, test_keys, with_server }

with scenarios, keys.Keys, keys.KeyChecks = test_keys()

test "only a moderator adds a category or changes its rules" {
  with_server(() => {
    site = set_up()
    (author, path) = (site.author.client, "/games/{site.game}/categories")
    expect author.post(path, `{"name":"Hard"}`).status() == 403
    expect site.moderator.client.post(path, `{"name":"Hard"}`).status() == 201
    expect is_refused(site.moderator.client.post(path, `{"name":"Hard"}`), 409, "duplicate")
    expect anonymous().get(path).int_at("items.size") == 2
    expect author.put("{site.path()}/rules/2026-01-01", `{"release_ids":[]}`).status() == 403
    expect author.delete("{site.path()}/rules/2026-01-01").status() == 403
  })
}

test "rules are listed by their days, and a day has one rule" {
  with_server(() => {
    site = set_up()
    expect site.set_rule("2030-01-01", []).status() == 204
    expect site.set_rule("2026-06-01", [site.v1]).status() == 204
    expect site.set_rule("2026-06-01", [site.v2, site.v1, site.v2]).status() == 204
    expect site.remove_rule("2026-01-01").status() == 204
    expect site.remove_rule("2026-01-01").status() == 404
    expect site.read("rules").json_at("items")
      == `[{"starts_on":"2026-06-01","release_ids":[1,2]},{"starts_on":"2030-01-01","release_ids":[]}]`
  })
}

test "a rule accepts only its own game's releases" {
  with_server(() => {
    (site, bo) = (set_up(), join("bo"))
    other = bo.add_release(bo.add_game("Other").int_at("id"), "1.0").int_at("id")
    expect is_refused(site.set_rule("2026-06-01", [site.v1, other]), 400, "unknown_release")
  })
}

test "a category that's full of rules can still have one corrected" {
  with_server(() => {
    site = set_up()
    execute(
      "insert into rule select 1, date '2030-01-01' + n, '\{}' from generate_series(1, 999) n"
    )
    expect is_refused(site.set_rule("2026-06-01", []), 409, "too_many_rules_per_category")
    expect site.set_rule("2026-01-01", []).status() == 204
  })
}
