import keys
import server/scenarios { anonymous }
import ./scenes { test_keys, with_server }

with scenarios, Keys, keys.KeyChecks = test_keys()

test "a new site has no games" {
  with_server(() => { expect anonymous().get("/games").int_at("items.size") == 0 })
}
