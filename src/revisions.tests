import keys
import server/scenarios { Reply, anonymous }
import ./scenes { Site, add_moderator, admin, join, set_up, test_keys, with_server }

with scenarios, keys.Keys, keys.KeyChecks = test_keys()

fn Site.revision(self, number: Int) -> Reply { anonymous().get("{@path()}/revisions/{number}") }

fn Site.revisions(self, query: Str = "") -> Reply { anonymous().get("{@path()}/revisions{query}") }

fn numbers(page: Reply) -> List<Int> {
  List.filled_by(page.int_at("items.size"), i => page.int_at("items.{i}.number"))
}

test "a revision says who did what, and is numbered within its category" {
  with_server(() => {
    (site, ann, other) = (set_up(), join("ann"), add_moderator("other"))
    hard = site.add_category("Hard")
    run = hard.add_run(ann, "2026-02-01", 100)
    _ = other.client.post("/runs/{run}/disqualify", `{"reason":"spliced"}`)
    _ = admin().client.delete("{site.path()}/rules/2026-01-01")
    expect numbers(site.revisions()) == [1, 2] and numbers(hard.revisions()) == [1, 2]

    shown = ["moderator", "cause", "run_id", "reason", "rule_before", "rule_after"]
    rule = `{"starts_on":"2026-01-01","release_ids":[1,2]}`
    expect [site.revision(1), hard.revision(1), hard.revision(2), site.revision(2)].map(
      reply => shown.map(field => reply.json_at(field)).join(" ")
    )
      == [
        "\"mod\" \"rules_changed\" null null null {rule}",
        `"mod" "run_verified" 1 null null null`,
        `"other" "run_disqualified" 1 "spliced" null null`,
        "\"root\" \"rules_changed\" null null {rule} null",
      ]
  })
}

test "an unknown category or number gets 404" {
  with_server(() => {
    _ = set_up()
    expect anonymous().get("/categories/9/revisions").status() == 404
    for path in [
      "9/revisions/1", "1/revisions/2", "1/revisions/-9223372036854775808", "1/revisions/x",
    ] {
      expect anonymous().get("/categories/{path}").status() == 404
    }
  })
}

test "a refused request adds no revision" {
  with_server(() => {
    site = set_up()
    own = site.submit(site.moderator, "2026-02-01", 100).int_at("id")
    expect site.verify(own).status() == 403
    expect site.set_rule("2026-01-01", [99]).status() == 400
    expect site.remove_rule("2026-01-02").status() == 404
    expect site.disqualify(own).status() == 200
    expect site.disqualify(own).status() == 409
    expect numbers(site.revisions()) == [1, 2]
  })
}

test "a rule that's set again is a revision only if its releases or its description differ" {
  with_server(() => {
    site = set_up()
    steps: [(Text, Int)] = [
      (`{"release_ids":[2,1,2],"description":null}`, 1),
      (`{"release_ids":[1,2],"description":"Any build"}`, 2),
      (`{"release_ids":[2,1],"description":"Any build"}`, 2),
      (`{"release_ids":[1,2],"description":"any build"}`, 3),
      (`{"release_ids":[1,2]}`, 4),
    ]
    for (body, count) in steps {
      expect site.moderator.client.put("{site.path()}/rules/2026-01-01", body).status() == 204
      expect numbers(site.revisions()).size == count
    }

    // The rule that's in force on this day doesn't start on it.
    _ = site.set_rule("2026-06-01", [site.v1, site.v2])
    expect site.revision(5).json_at("rule_before") == "null"
  })
}
