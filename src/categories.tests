import keys
import server/scenarios { anonymous }
import ./scenes { set_up_anns_game, test_keys, with_server }

with scenarios, keys.Keys, keys.KeyChecks = test_keys()

test "a category shows just its id, game and name, and an unknown id gets 404 on each read" {
  with_server(() => {
    site = set_up_anns_game()
    expect anonymous().get(site.path()).body == `{"id":1,"game_id":1,"name":"Normal"}`
    for path in [
      "/games/99/categories", "/categories/99", "/categories/99/rules", "/categories/99/records",
      "/categories/99/announcements", "/categories/99/champion", "/runs/99", "/runs/99/proofs",
      "/runs/99/verdicts",
    ] {
      expect anonymous().get(path).status() == 404
    }
  })
}
