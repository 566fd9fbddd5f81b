// What the scenes share. Each runs the real server beside an empty database, on a simulated network
// and a clock that starts on 2027-03-01, just after 09:00 UTC.
import json { Json }
import keys { FakeKeys }
import sql
import time { Date }
import server/db { Schema }
import server/scenarios { Reply, TestClient, anonymous, as_user }
import server/test_db
import ./database
import ./main

// The test database accepts any client, so its password is empty.
pub fn test_keys() -> FakeKeys { FakeKeys.with_keys([("DATABASE_URL", "".bytes)]) }

const settings: [Str] = ["ADMIN_NAME=root", "ADMIN_PASSWORD=root's own password"]

pub fn with_server(scene: fn()) {
  test_db.run(main.main, database.Migrations.steps, settings: settings, scene)
}

// A step doesn't show its name, so this counts those that each build had. Steps are only added at
// the end, so the counts stay right.
pub table OldBuild             | migrations: Size {
  before_revisions             | 28  // The next is create_revision.
  before_announced_corrections | 42  // The next is present_score_is_announced.
}

// Begins on that day, with an older build's database that has those rows. The scene starts the
// server, which upgrades it.
pub fn with_old_database(build: OldBuild, rows: [Sql], today: Str, scene: fn()) {
  steps = database.Migrations.steps[..build.migrations]
  test_db.run(main.main, steps, autostart: false, settings: settings, inserts: rows, () => {
    set_date(today)
    scene()
  })
}

pub fn is_up() -> Bool { anonymous().get("/healthz").end is :status(200) }

pub fn start_server() {
  scenarios.start([])
  scenarios.wait_for(2m, is_up)
}

// Moves the clock to the same time on that day, without letting any time pass.
pub fn set_date(day: Str) {
  today = time.date(Moment.from_ms(scenarios.checkpoint().at))
  wanted = Date.parse(day) else panic("not a date")
  scenarios.move_clock(wanted.start_of_day() - today.start_of_day())
}

pub data Person { id: Text, client: TestClient }

// `path` is /join or /login.
pub fn enter(path: Str, name: Str, password: Str = "moths like lamps") -> Reply {
  anonymous().post(path, json.object().put("name", name).put("password", password).finish())
}

fn Person.entered(path: Str, name: Str) -> Person {
  reply = enter(path, name, "{name}'s own password")
  Person { id: reply.text_at("id"), client: as_user(name).with_login(reply) }
}

pub fn join(name: Str) -> Person { Person.entered("/join", name) }

pub fn log_in(name: Str) -> Person { Person.entered("/login", name) }

pub fn admin() -> Person { log_in("root") }

pub fn is_refused(reply: Reply, status: Int, code: Str) -> Bool {
  reply.status() == status and reply.text_at("code") == code
}

// Sends a statement straight to the scene's database.
pub fn execute(statement: Sql) {
  with db.Pool = db.new_pool(), db.Db = test_db.of_scene() {
    _ = db.execute(db.unchecked(statement))
  }
}

pub fn Person.add_game(self, title: Str, console: Str = "NES") -> Reply {
  @client.post("/games", json.object().put("title", title).put("console", console).finish())
}

pub fn Person.add_release(self, game: Int, version: Str, on: Str = "2026-01-01") -> Reply {
  body = json.object().put("version", version).put("released_on", on).finish()
  @client.post("/games/{game}/releases", body)
}

pub fn Person.correct_release(self, game: Int, release: Int, on: Str) -> Reply {
  body = json.object().put("released_on", on).finish()
  @client.post("/games/{game}/releases/{release}/correct", body)
}

pub fn Person.add_category(self, game: Int, name: Str) -> Reply {
  @client.post("/games/{game}/categories", json.object().put("name", name).finish())
}

pub fn add_moderator(name: Str) -> Person {
  person = join(name)
  expect admin().client.put("/moderators/{person.id}", "").status() == 204
  person
}

// A game with two releases, and one of its categories.
pub data Site { author: Person, moderator: Person, game: Int, v1: Int, v2: Int, category: Int }

// The category has no rules yet.
pub fn Site.new(
  take author: Person,
  take moderator: Person,
  title: Str = "Moon Moth",
  versions: (Str, Str) = ("1.0", "2.0"),
  released_on: Str = "2026-01-01",
) -> Site {
  game = author.add_game(title).int_at("id")
  Site {
    v1: author.add_release(game, versions.0, released_on).int_at("id"),
    v2: author.add_release(game, versions.1, released_on).int_at("id"),
    category: moderator.add_category(game, "Normal").int_at("id"),
    author,
    moderator,
    game,
  }
}

// The usual site, whose category has accepted both releases since they came out on 2026-01-01.
pub fn set_up() -> Site {
  site = Site(join("author"), add_moderator("mod"))
  expect site.set_rule("2026-01-01", [site.v1, site.v2]).status() == 204
  site
}

// It's 2026-07-01. Ann's releases are from 2020-01-01, and her category has accepted only 1.0 since
// then, which is revision 1. Mo is the moderator.
pub fn set_up_anns_game() -> Site {
  set_date("2026-07-01")
  site = Site(join("ann"), add_moderator("mo"), released_on: "2020-01-01")
  expect site.set_rule("2020-01-01", [site.v1]).status() == 204
  site
}

// The same game, with a new category that has no rules.
pub fn Site.add_category(self, name: Str) -> Site {
  Site { ..copy self, category: @moderator.add_category(@game, name).int_at("id") }
}

pub fn Site.path(self) -> Text { "/categories/{@category}" }

pub fn Site.set_rule(self, day: Str, release_ids: [Int]) -> Reply {
  body = json.object().put("release_ids", release_ids).finish()
  @moderator.client.put("{@path()}/rules/{day}", body)
}

pub fn Site.remove_rule(self, day: Str) -> Reply {
  @moderator.client.delete("{@path()}/rules/{day}")
}

pub fn Site.submit(self, player: Person, day: Str, score: Int, release_id: Int? = none) -> Reply {
  body =
    json.object().put("release_id", release_id else @v1).put("played_on", day).put("score", score)
  player.client.post("{@path()}/runs", body.finish())
}

pub fn Site.verify(self, run_id: Int) -> Reply {
  @moderator.client.post("/runs/{run_id}/verify", "")
}

pub fn Site.disqualify(self, run_id: Int) -> Reply {
  @moderator.client.post("/runs/{run_id}/disqualify", `{"reason":"spliced"}`)
}

pub fn Site.correct(self, run_id: Int, score: Int) -> Reply {
  body = json.object().put("score", score).put("reason", "mistyped").finish()
  @moderator.client.post("/runs/{run_id}/correct", body)
}

// Submits a run and verifies it, and returns its id.
pub fn Site.add_run(self, player: Person, day: Str, score: Int, release_id: Int? = none) -> Int {
  @verify(@submit(player, day, score, release_id).int_at("id")).int_at("id")
}

// Time passes quickest while the server is off. A session lasts 30 days.
pub fn pass_days(days: Int) {
  scenarios.kill()
  scenarios.wait(scenarios.day * days)
  scenarios.start([])
}

// ## Reading lists

// One field of each item on a page.
pub fn listed<T: Json + Owned>(page: Reply, field: Str) -> List<T> {
  json.parse(page.body).at("items").items().map(item => item.at(field).decode<T>())
}

// All of a list, a page at a time. `target` ends with a query, such as ?limit=2.
pub fn read_all<T: Json + Owned>(client: TestClient, target: Str) -> List<T> {
  var items = List<T>(), after = ""
  loop {
    page = json.parse(client.get("{target}&after={after}").body)
    items.append(page.at("items").decode<List<T>>())
    after = page.at("next").opt_text() else return items
  }
}

// ## Reading champions

pub fn Site.read(self, path: Str) -> Reply { anonymous().get("{@path()}/{path}") }

pub fn Site.announced(self) -> List<Text> {
  json.parse(@read("announcements").body)
    .at("items")
    .items()
    .map(it => "{run_name(it.at("champion"))} {it.at("cause").text()}")
}

// With no day, it asks about today.
pub fn Site.standing(self, day: Str? = none) -> Text {
  query = if day is some(on) { "?on={on}" } else { "" }
  both_champions(json.parse(@read("champion{query}").body).root())
}

// Those of one day, or of a period.
pub fn both_champions(shown: json.Node) -> Text {
  "{run_name(shown.at("champion"))}, announced as {run_name(shown.at("announced"))}"
}

pub fn announced_periods(history: Reply) -> List<Text> {
  json.parse(history.body)
    .at("timeline")
    .items()
    .map(it => "{run_name(it.at("announced"))} for {it.at("days").int()}")
}

// ## Reading revisions

pub fn Site.revision(self, number: Int) -> Reply { @read("revisions/{number}") }

pub fn Site.history_after(self, number: Int) -> Reply { @read("revisions/{number}/history") }

pub fn Site.revision_numbers(self, query: Str = "") -> List<Int> {
  listed<Int>(@read("revisions{query}"), "number")
}

pub fn Site.the_past(self, last_revision: Int) -> List<Text> {
  List.filled_by(last_revision, i => @revision(i + 1).body + @history_after(i + 1).body)
}

pub fn run_name(run: json.Node) -> Text {
  player = run.at("player").opt_text() else return "nobody"
  "{player} {run.at("score").int()}"
}

// A date's year is left out if it's 2026.
pub fn Site.changes(self, number: Int) -> List<Text> {
  json.parse(@revision(number).body).at("changes").items().map(change => {
    days =
      "{change.at("from").text()}..{change.at("until").opt_text() else ""}".replace("2026-", "")
    "{days}: {run_name(change.at("before"))} to {run_name(change.at("after"))}"
  })
}

pub fn days_in(reply: Reply, list: Str) -> List<Text> {
  json.parse(reply.body)
    .at(list)
    .items()
    .map(it => "{it.at("player").text()} {it.at("days").int()}")
}

pub fn Site.gains(self, number: Int) -> List<Text> { days_in(@revision(number), "gains") }
