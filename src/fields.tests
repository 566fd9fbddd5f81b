import json
import keys
import server/scenarios
import ./scenes { set_up_anns_game, test_keys, with_server }

with scenarios, keys.Keys, keys.KeyChecks = test_keys()

test "a reason, a proof or a description can't be blank, and has up to 2,000 characters" {
  with_server(() => {
    site = set_up_anns_game()
    (ann, mo) = (site.author.client, site.moderator.client)
    run = "/runs/{site.submit(site.author, "2026-06-01", 100).int_at("id")}"
    for text in [" ", "é".repeat(2_001), "é".repeat(2_000)] {
      rule = json.object().put("release_ids", [site.v1]).put("description", text)
      replies = [
        mo.post("{run}/disqualify", json.object().put("reason", text).finish()),
        ann.post("{run}/proofs", json.object().put("text", text).finish()),
        mo.put("{site.path()}/rules/2020-01-01", rule.finish()),
      ]
      if text.char_count() == 2_000 {
        expect replies.map(reply => reply.status()) == [200, 201, 204]
      } else {
        expect replies.all(reply => reply.status() == 400)
        expect replies.map(reply => reply.text_at("field")) == ["reason", "text", "description"]
      }
    }
  })
}
