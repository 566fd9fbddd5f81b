import keys
import tasks
import server/scenarios { Reply, anonymous }
import ./scenes {
  Person, Site, add_moderator, execute, is_refused, join, listed, test_keys, with_server,
}

with scenarios, keys.Keys, keys.KeyChecks = test_keys()

test "capitals, white space at the ends and the way that an accent was typed don't count" {
  pairs: [(Text, Text)] = [
    ("Any%", "aNY%"),
    ("Any%", "\t\n\u{85}\u{3000}Any%\u{a0}\u{2003}\u{2028} "),
    ("\u{c9}lite", " e\u{301}LITE"),
    ("Vi\u{1ec7}t", "VIE\u{302}\u{323}T"),
    ("Рекорд", "РЕКОРД"),
    ("οδός", "ΟΔΌΣ"),
    ("Straße", "STRASSE"),
  ]
  for (a, b) in pairs { expect has_name([a], b) and has_name([b], a) }
}

test "any other difference counts" {
  pairs: [(Text, Text)] = [
    ("Élite", "Elite"),
    ("Élite", "Èlite"),
    ("1.0-RC1", "1.0\u{2010}RC1"),
    ("No miss", "No  miss"),
    ("No miss", "No\u{a0}miss"),
    ("Any%", "Any%\u{200b}"),  // A zero-width space isn't white space.
    ("Any%", "\u{410}ny%"),    // Cyrillic
    ("Any%", "\u{ff21}ny%"),   // Full width
    ("x2", "x²"),
    ("IŞIK", "Işık"),  // Only Turkish rules would pair these.
  ]
  for (a, b) in pairs { expect not has_name([a], b) and not has_name([b], a) }
}

fn is_duplicate(reply: Reply) -> Bool { is_refused(reply, 409, "duplicate") }

// Sends that many requests at once.
fn expect_one_is_added(count: Size, send: concurrent fn(Int) -> Reply) {
  replies = simulate(only: [], () => tasks.map_index(count, send))
  expect replies.count(reply => reply.status() == 201) == 1
  expect replies.count(is_duplicate) == count - 1
}

// Returns ann's first game, and bo's.
fn register_games(ann: Person, bo: Person) -> (Int, Int) {
  first = ann.add_game("Moon Moth", "NES")
  expect first.status() == 201
  expect is_duplicate(ann.add_game("Moon Moth ", "NES"))
  expect is_duplicate(ann.add_game("moon moth", " nes"))
  expect ann.add_game("Moon Moth", "SNES").status() == 201
  expect ann.add_game("MoonMoth", "NES").status() == 201

  bos = bo.add_game("Moon Moth", "NES")
  expect bos.status() == 201
  expect listed<Text>(anonymous().get("/games"), "title")
    == ["Moon Moth", "Moon Moth", "MoonMoth", "Moon Moth"]
  (first.int_at("id"), bos.int_at("id"))
}

fn register_releases(ann: Person, bo: Person, game: Int) {
  expect ann.add_release(game, "1.0-RC1").status() == 201
  expect is_duplicate(ann.add_release(game, "1.0-rc1"))
  expect is_duplicate(ann.add_release(game, "1.0-rc1", "2026-02-01"))
  for version in ["1.0", "1.00"] { expect ann.add_release(game, version).status() == 201 }
  expect is_refused(bo.add_release(game, "1.0-rc1"), 403, "not_author")
  expect listed<Text>(anonymous().get("/games/{game}/releases"), "version")
    == ["1.0-RC1", "1.0", "1.00"]
}

fn add_categories(moderator: Person, game: Int, other_game: Int) {
  expect moderator.add_category(game, "Any%").status() == 201
  for name in ["any%", "Any% ", "\tAny%", "Any%\u{a0}"] {
    expect is_duplicate(moderator.add_category(game, name))
  }

  expect moderator.add_category(game, "Any %").status() == 201
  expect moderator.add_category(other_game, "any%").status() == 201

  expect moderator.add_category(game, "\u{c9}lite").status() == 201
  expect is_duplicate(moderator.add_category(game, "\u{e9}lite"))
  expect is_duplicate(moderator.add_category(game, "E\u{301}lite"))
  expect moderator.add_category(game, "Elite").status() == 201

  expect moderator.add_category(game, " No MISS ").status() == 201
  expect is_duplicate(moderator.add_category(game, "no miss"))
  expect listed<Text>(anonymous().get("/games/{game}/categories"), "name")
    == ["Any%", "Any %", "\u{c9}lite", "Elite", " No MISS "]
}

test "a look-alike is refused, and any other name is accepted" {
  with_server(() => {
    (ann, bo) = (join("ann"), join("bo"))
    (game, bos_game) = register_games(ann, bo)
    register_releases(ann, bo, game)
    expect bo.add_release(bos_game, "1.0-rc1").status() == 201

    moderators = [add_moderator("cy"), add_moderator("di")]
    add_categories(moderators[0], game, bos_game)
    expect moderators[0].add_category(99, "Any%").status() == 404
    expect_one_is_added(2, i => moderators[i].add_category(game, ["Hard", "HARD"][i]))
    expect listed<Text>(anonymous().get("/games/{game}/categories"), "name").size == 6
  })
}

test "a game is only refused if one other game has both its title and its console" {
  with_server(() => {
    ann = join("ann")
    expect ann.add_game(" Moth ", "SNES ").status() == 201
    expect ann.add_game("MothS", "NES").status() == 201
    expect ann.add_game("moth", "nes").status() == 201
    expect is_duplicate(ann.add_game("moth", "snes"))
    expect listed<Text>(anonymous().get("/games"), "title") == [" Moth ", "MothS", "moth"]
    expect listed<Text>(anonymous().get("/games"), "console") == ["SNES ", "NES", "nes"]
  })
}

test "of two look-alike games that are sent at once, one is added" {
  with_server(() => {
    ann = join("ann")
    expect_one_is_added(2, i => ann.add_game(["Moon Moth", "MOON MOTH"][i]))
    expect listed<Text>(anonymous().get("/games"), "title").size == 1
  })
}

test "a version is kept as it was typed, and is only compared within its game" {
  with_server(() => {
    ann = join("ann")
    for title in ["Moon Moth", "Sun Moth"] {
      game = ann.add_game(title).int_at("id")
      expect ann.add_release(game, " Be\u{302}ta ").text_at("version") == " Be\u{302}ta "
      expect listed<Text>(anonymous().get("/games/{game}/releases"), "version") == [" Be\u{302}ta "]
    }
  })
}

test "of two look-alike versions that are sent at once, one is added" {
  with_server(() => {
    ann = join("ann")
    game = ann.add_game("Moon Moth").int_at("id")
    expect_one_is_added(2, i => ann.add_release(game, ["1.0-RC1", "1.0-rc1"][i]))
    expect listed<Text>(anonymous().get("/games/{game}/releases"), "version").size == 1
  })
}

test "look-alikes from an older build stay usable, and new names are compared with them" {
  with_server(() => {
    (ann, bo, moderator) = (join("ann"), join("bo"), add_moderator("mod"))

    // That build had the same tables, and wrote these rows.
    execute("""
      insert into game (author_id, title, console)
      values ({ann.id}, 'Moon Moth', 'NES'), ({ann.id}, 'moon moth', 'NES')
      """)
    execute("""
      insert into release (game_id, version, released_on)
      values (1, '1.0-RC1', '2026-01-01'), (1, '1.0-rc1', '2026-01-01')
      """)
    execute("insert into category (game_id, name) values (1, 'Any%'), (1, 'any%'), (1, 'Élite ')")

    upper = Site { author: copy ann, moderator: copy moderator, game: 1, v1: 1, v2: 2, category: 1 }
    lower = Site { ..copy upper, category: 2 }
    _ = upper.set_rule("2026-01-01", [upper.v1])
    _ = lower.set_rule("2026-01-01", [lower.v1])
    _ = upper.add_run(ann, "2026-02-01", 100)
    _ = lower.add_run(bo, "2026-02-01", 200)
    (upper_history, lower_history) = (upper.read("history"), lower.read("history"))
    expect upper_history.text_at("reigns.0.player") == "ann"
    expect lower_history.text_at("reigns.0.player") == "bo"

    scenarios.kill()
    scenarios.start([])
    expect is_duplicate(ann.add_game("MOON MOTH"))
    expect is_duplicate(ann.add_release(1, "1.0-Rc1"))
    for name in ["ANY%", "élite"] { expect is_duplicate(moderator.add_category(1, name)) }

    expect listed<Text>(anonymous().get("/games"), "title") == ["Moon Moth", "moon moth"]
    expect listed<Text>(anonymous().get("/games/1/releases"), "version") == ["1.0-RC1", "1.0-rc1"]
    expect listed<Text>(anonymous().get("/games/1/categories"), "name")
      == ["Any%", "any%", "Élite "]
    expect lower.read("history").body == lower_history.body

    expect lower.set_rule("2026-03-01", [lower.v2]).status() == 204
    run = lower.add_run(ann, "2026-04-01", 900, lower.v2)
    expect lower.read("history").int_at("reigns.1.records.0.run_id") == run
    expect upper.read("history").body == upper_history.body

    // The old look-alikes don't keep a new name out.
    expect ann.add_game("Sun Moth").status() == 201
    expect ann.add_release(1, "1.0").status() == 201
    expect moderator.add_category(1, "Hard").status() == 201
  })
}

// With only two, one tends to finish before the other has read the names, even without a lock.
test "of several look-alike categories that are sent at once, one is added" {
  with_server(() => {
    game = join("ann").add_game("Moon Moth").int_at("id")
    moderators = [add_moderator("cy"), add_moderator("di")]
    expect_one_is_added(
      4,
      i => moderators[i % 2].add_category(game, ["Hard", "HARD", "hard", "Hard "][i]),
    )
    expect listed<Text>(anonymous().get("/games/{game}/categories"), "name").size == 1
  })
}
