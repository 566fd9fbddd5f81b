import keys
import tasks
import server/scenarios
import ./scenes { Site, join, listed, set_up, test_keys, with_server }

with scenarios, keys.Keys, keys.KeyChecks = test_keys()

fn Site.record_scores(self) -> List<Int> { listed<Int>(@read("records"), "score") }

test "the records follow each verdict" {
  with_server(() => {
    (site, ann, bo) = (set_up(), join("ann"), join("bo"))
    _ = site.add_run(ann, "2026-02-01", 100)
    _ = site.add_run(ann, "2026-04-01", 200)
    late = site.submit(bo, "2026-03-01", 300).int_at("id")
    expect site.record_scores() == [100, 200]
    _ = site.verify(late)
    expect site.record_scores() == [100, 300]
    _ = site.disqualify(late)
    expect site.record_scores() == [100, 200]
  })
}

test "the records follow each change of the rules" {
  with_server(() => {
    (site, ann) = (set_up(), join("ann"))
    _ = site.add_run(ann, "2026-02-01", 100)
    _ = site.add_run(ann, "2026-03-01", 200)
    _ = site.add_run(ann, "2026-04-01", 150, site.v2)
    _ = site.set_rule("2026-03-02", [site.v2])
    expect site.record_scores() == [100, 200]
    _ = site.set_rule("2026-03-01", [site.v2])
    expect site.record_scores() == [100, 150]
    _ = site.remove_rule("2026-01-01")
    expect site.record_scores() == [150]
  })
}

test "each category has its own runs, rules and records" {
  with_server(() => {
    (site, ann) = (set_up(), join("ann"))
    hard = site.add_category("Hard")
    _ = site.add_run(ann, "2026-02-01", 100)
    _ = hard.add_run(ann, "2026-01-15", 500)
    expect hard.record_scores() == []
    _ = hard.set_rule("2026-01-01", [site.v1])
    expect hard.record_scores() == [500] and site.record_scores() == [100]
    _ = hard.remove_rule("2026-01-01")
    expect hard.record_scores() == [] and site.record_scores() == [100]
  })
}

test "verdicts and a new rule that come at once all count" {
  with_server(() => {
    (site, ann) = (set_up(), join("ann"))
    ids = [
      site.submit(ann, "2026-02-01", 100).int_at("id"),
      site.submit(ann, "2026-03-01", 200).int_at("id"),
      site.submit(ann, "2026-04-01", 300, site.v2).int_at("id"),
    ]
    statuses = simulate(only: [], () => tasks.map_index(4, i => {
      if i < 3 {
        site.verify(ids[i]).status()
      } else {
        site.set_rule("2026-03-15", [site.v1]).status()
      }
    }))

    expect statuses == [200, 200, 200, 204]
    expect site.record_scores() == [100, 200]
  })
}
