import keys
import tasks
import server/scenarios { anonymous }
import ./scenes { execute, is_refused, join, test_keys, with_server }

with scenarios, Keys, keys.KeyChecks = test_keys()

test "a new site has no games" {
  with_server(() => { expect anonymous().get("/games").int_at("items.size") == 0 })
}

test "anyone can read a game and its releases" {
  with_server(() => {
    ann = join("ann")
    game = ann.add_game("Moon Moth").int_at("id")
    expect ann.add_release(game, "1.0").status() == 201
    expect anonymous().get("/games").text_at("items.0.title") == "Moon Moth"
    expect anonymous().get("/games/{game}").text_at("author") == "ann"
    expect anonymous().get("/games/{game}/releases").text_at("items.0.version") == "1.0"
    expect anonymous().get(each("/games/9", "/games/9/releases")).status() == 404
  })
}

test "only its author registers a game's release, and each version once" {
  with_server(() => {
    (ann, bo) = (join("ann"), join("bo"))
    game = ann.add_game("Moon Moth").int_at("id")
    expect is_refused(ann.add_game("Moon Moth"), 409, "duplicate")
    expect is_refused(bo.add_release(game, "1.0"), 403, "not_author")
    expect ann.add_release(game, "1.0").status() == 201
    expect is_refused(ann.add_release(game, "1.0"), 409, "duplicate")
  })
}

test "names and days are checked as they come in" {
  with_server(() => {
    ann = join("ann")
    for title in ["", " ", "a\u{0}b", "x".repeat(201)] {
      expect ann.add_game(title).status() == 400
    }

    game = ann.add_game("é".repeat(200)).int_at("id")
    for day in ["0000-01-01", "1969-12-31", "2026-02-30", "soon"] {
      expect ann.add_release(game, "1.0", day).status() == 400
    }
  })
}

test "two requests at once can't both take an author's last place" {
  with_server(() => {
    ann = join("ann")
    execute("""
      insert into game (author_id, title, console)
      select id, n, 'NES' from st_member, generate_series(1, 999) n where name = 'ann'
      """)
    replies = simulate(only: [], () => tasks.map_index(2, i => ann.add_game("Game {i}")))
    expect replies.count(reply => reply.status() == 201) == 1
    expect replies.any(reply => is_refused(reply, 409, "too_many_games_per_author"))
  })
}

test "an author who has no place left is told so, even for a duplicate" {
  with_server(() => {
    ann = join("ann")
    execute("""
      insert into game (author_id, title, console)
      select id, n, 'NES' from st_member, generate_series(1, 1000) n where name = 'ann'
      """)
    for name in ["1", "1 "] {
      expect is_refused(ann.add_game(name), 409, "too_many_games_per_author")
    }
  })
}
