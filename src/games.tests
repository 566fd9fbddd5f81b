import keys
import tasks
import server/scenarios { Reply, anonymous }
import ./scenes {
  Site, admin, execute, is_refused, join, set_up, set_up_anns_game, test_keys, with_server,
}
import ./succession { Status }

with scenarios, Keys, keys.KeyChecks = test_keys()

test "a new site has no games" {
  with_server(() => { expect anonymous().get("/games").int_at("items.size") == 0 })
}

test "anyone can read a game and its releases" {
  with_server(() => {
    ann = join("ann")
    game = ann.add_game("Moon Moth").int_at("id")
    expect ann.add_release(game, "1.0").status() == 201
    expect anonymous().get("/games").text_at("items.0.title") == "Moon Moth"
    expect anonymous().get("/games/{game}").text_at("author") == "ann"
    expect anonymous().get("/games/{game}/releases").text_at("items.0.version") == "1.0"
    expect anonymous().get(each("/games/9", "/games/9/releases")).status() == 404
  })
}

test "only its author registers a game's release, and each version once" {
  with_server(() => {
    (ann, bo) = (join("ann"), join("bo"))
    game = ann.add_game("Moon Moth").int_at("id")
    expect is_refused(ann.add_game("Moon Moth"), 409, "duplicate")
    expect is_refused(bo.add_release(game, "1.0"), 403, "not_author")
    expect ann.add_release(game, "1.0").status() == 201
    expect is_refused(ann.add_release(game, "1.0"), 409, "duplicate")
  })
}

test "names and days are checked as they come in" {
  with_server(() => {
    ann = join("ann")
    for title in ["", " ", "a\u{0}b", "x".repeat(201)] {
      expect ann.add_game(title).status() == 400
    }

    game = ann.add_game("é".repeat(200)).int_at("id")
    for day in ["0000-01-01", "1969-12-31", "2026-02-30", "soon"] {
      expect ann.add_release(game, "1.0", day).status() == 400
    }
  })
}

test "two requests at once can't both take an author's last place" {
  with_server(() => {
    ann = join("ann")
    execute("""
      insert into game (author_id, title, console)
      select id, n, 'NES' from st_member, generate_series(1, 999) n where name = 'ann'
      """)
    replies = simulate(only: [], () => tasks.map_index(2, i => ann.add_game("Game {i}")))
    expect replies.count(reply => reply.status() == 201) == 1
    expect replies.any(reply => is_refused(reply, 409, "too_many_games_per_author"))
  })
}

test "an author who has no place left is told so, even for a duplicate" {
  with_server(() => {
    ann = join("ann")
    execute("""
      insert into game (author_id, title, console)
      select id, n, 'NES' from st_member, generate_series(1, 1000) n where name = 'ann'
      """)
    for name in ["1", "1 "] {
      expect is_refused(ann.add_game(name), 409, "too_many_games_per_author")
    }
  })
}

test "a game takes 1,000 releases, and its author's other games have their own" {
  with_server(() => {
    Site { author: ann, game, .. } = set_up_anns_game()
    execute("""
      insert into release (game_id, version, released_on)
      select {game}, n, '2020-01-01' from generate_series(3, 999) n
      """)
    expect ann.add_release(game, "1000").status() == 201
    expect is_refused(ann.add_release(game, "1001"), 409, "too_many_releases_per_game")
    expect ann.add_release(ann.add_game("Sun Moth").int_at("id"), "1001").status() == 201
  })
}

// ## Correcting a release's date

fn Site.redate(self, release: Int, on: Str) -> Reply { @author.correct_release(@game, release, on) }

fn Site.date_of(self, release: Int) -> Text {
  anonymous().get("/games/{@game}/releases").text_at("items.{release - 1}.released_on")
}

test "its author corrects a release's date, which lets runs in and changes nothing else" {
  with_server(() => {
    (site, bo) = (set_up(), join("bo"))
    _ = site.add_run(bo, "2026-01-15", 100)
    logs = ["revisions", "announcements", "history"]
    before = logs.map(path => site.read(path).body)
    mistyped = site.author.add_release(site.game, "3.0", "2062-02-01")
    id = mistyped.int_at("id")
    expect is_refused(site.submit(bo, "2026-06-15", 300, id), 400, "before_release")

    stranger = scenes.Person { id: "", client: anonymous() }
    expect stranger.correct_release(site.game, id, "2026-02-01").status() == 401
    for other in [bo, site.moderator, admin()] {
      expect is_refused(other.correct_release(site.game, id, "2026-02-01"), 403, "not_author")
    }

    expect site.date_of(id) == "2062-02-01"
    for _ in 0..2 {
      corrected = site.redate(id, "2026-02-01")
      expect corrected.status() == 200 and corrected.body == mistyped.body.replace("2062", "2026")
    }

    expect site.submit(bo, "2026-06-15", 300, id).status() == 201
    scenarios.start([])
    expect site.date_of(id) == "2026-02-01" and site.date_of(site.v1) == "2026-01-01"
    expect logs.map(path => site.read(path).body) == before
  })
}

test "a release can't be dated after a run on it, even a disqualified one" {
  with_server(() => {
    (site, bo) = (set_up(), join("bo"))
    _ = site.disqualify(site.submit(bo, "2026-06-15", 300, site.v2).int_at("id"))
    expect is_refused(site.redate(site.v2, "2026-06-16"), 409, "earlier_run")
    expect site.date_of(site.v2) == "2026-01-01"
    expect site.redate(site.v2, "2026-06-15").status() == 200
    expect is_refused(site.submit(bo, "2026-06-14", 300, site.v2), 400, "before_release")
  })
}

test "a new date is refused for its body, game, caller and release in turn, before any run" {
  with_server(() => {
    (site, bo) = (set_up(), join("bo"))
    _ = site.submit(bo, "2026-06-15", 300)
    other_game = site.author.add_game("Sun Moth").int_at("id")
    for body in [
      `{}`,
      `{"released_on":"1969-12-31"}`,
      `{"released_on":"2026-02-01","version":"1.0"}`,
    ] {
      expect site.author.client.post("/games/1/releases/1/correct", body).status() == 400
      expect bo.client.post("/games/9/releases/9/correct", body).status() == 400
    }

    expect bo.correct_release(9, site.v1, "2026-06-16").status() == 404
    expect is_refused(bo.correct_release(site.game, 9, "2026-06-16"), 403, "not_author")
    expect site.redate(9, "2026-06-16").status() == 404
    for day in ["2026-02-01", "2026-06-16"] {
      expect site.author.correct_release(other_game, site.v1, day).status() == 404
    }

    expect site.date_of(site.v1) == "2026-01-01"
  })
}

type FebruaryDay = Int where 1 <= it <= 3

type Step =
  | redate(is_v2: Bool, day: FebruaryDay)
  | play(is_v2: Bool, day: FebruaryDay, is_hard: Bool, status: Status)

type Steps = List<Step> where it.size <= 12

test "a date or a run is refused just if it would leave a run before its release" (steps: Steps) {
  set_time_limit(120s)
  with_server(() => {
    site = set_up()
    hard = site.add_category("Hard")
    var released = Map<Int, Int>(), played = List<(Int, Int)>()
    for score, step in steps {
      match step {
        :redate(is_v2, day) => {
          id = if is_v2 { site.v2 } else { site.v1 }
          (was, reply) = (site.date_of(id), site.redate(id, "2026-02-0{day}"))
          if played.any(((release, on)) => release == id and on < day) {
            expect is_refused(reply, 409, "earlier_run") and site.date_of(id) == was
          } else {
            expect reply.status() == 200 and site.date_of(id) == "2026-02-0{day}"
            released[id] = day
          }
        }
        :play(is_v2, day, is_hard, status) => {
          (id, category) =
            (if is_v2 { site.v2 } else { site.v1 }, if is_hard { hard } else { site })
          reply = category.submit(site.author, "2026-02-0{day}", score, id)
          if released.get(id) is some(first) and day < first {
            expect is_refused(reply, 400, "before_release")
            continue
          }

          expect reply.status() == 201
          if status == :verified { _ = site.verify(reply.int_at("id")) }
          if status == :disqualified { _ = site.disqualify(reply.int_at("id")) }
          played.push((id, day))
        }
      }
    }
  })
}

test "of a later date and earlier runs that are sent at once, either it or they are refused" {
  with_server(() => {
    site = set_up()
    players = [copy site.author, join("bo"), join("cy")]
    replies = simulate(only: [], () => tasks.map_index(4, i => {
      if i < 3 {
        site.submit(players[i], "2026-02-01", 100)
      } else {
        site.redate(site.v1, "2026-02-02")
      }
    }))

    if site.date_of(site.v1) == "2026-02-02" {
      expect replies[..3].all(reply => is_refused(reply, 400, "before_release"))
      expect replies[3].status() == 200 and anonymous().get("/runs").int_at("items.size") == 0
    } else {
      expect replies[..3].all(reply => reply.status() == 201)
      expect is_refused(replies[3], 409, "earlier_run")
    }
  })
}
