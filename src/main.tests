// Tests of the whole server: against a plain model of SPEC.md, and as every kind of caller.
import keys
import time { Date }
import server/access_test { Customer }
import server/scenarios { Reply, anonymous }
import server/test_db
import ./scenes { Site, add_moderator, join, pass_days, set_up, test_keys, with_server }

with scenarios, keys.Keys, keys.KeyChecks = test_keys()

// ## A model
// It works out each day's champion afresh, and forgets a disqualified run's score altogether. There
// are few days and scores, so that ties and boundaries come up often.

type Few = Int where 0 <= it <= 2
type DaysAgo = Int where 0 <= it <= 4

type Action =
  | play(player: Few, ago: DaysAgo, score: Few, is_v2: Bool, is_verified: Bool)
  | verify(Few)
  | disqualify(Few)
  | set_rule(ago: DaysAgo, has_v1: Bool, has_v2: Bool)
  | remove_rule(ago: DaysAgo)
  | next_day

type Actions = List<Action> where it.size <= 16

const players: [Str; 3] = ["ann", "bo", "cy"]

data ModelRun { id: Int, player: Text, day: Int, score: Int, release: Int }

// Day 0 is the scene's first. `announced` has the champion at the end of each day.
data Model {
  today: Int = 0,
  submitted: List<ModelRun> = [],
  verified: Set<Int> = Set(),
  rules: Map<Int, List<Int>> = Map(),
  announced: Map<Int, ModelRun?> = Map(),
}

fn date_of(day: Int) -> Text {
  "{Date { year: 2027, month: 3, day: 1 }.plus_days(day) else panic("near")}"
}

fn Model.is_accepted(self, run: ModelRun) -> Bool {
  for day in reverse -5..run.day + 1 {
    if @rules.get(day) is some(releases) { return releases.has(run.release) }
  }

  true  // The set-up's rule accepts both.
}

fn Model.champion(self, day: Int) -> ModelRun? {
  var best: ModelRun? = none
  for played in -5..=day {
    for run in @submitted {
      if run.day != played or not @verified.has(run.id) or not @is_accepted(run) { continue }
      if run.score > (best?.score else -1) { best = run }
    }
  }

  best
}

fn Model.announced_on(self, day: Int) -> ModelRun? { try @announced.get(day) }

fn Model.act(edit self, site: Site, people: [scenes.Person], action: Action) {
  match action {
    :play(player, ago, score, is_v2, is_verified) => {
      (day, release) = (@today - ago, if is_v2 { site.v2 } else { site.v1 })
      reply = site.submit(people[player], date_of(day), score, release)
      run = ModelRun { id: 0, player: players[player], day, score, release }
      if @submitted.any(other => ModelRun { ..other, id: 0 } == run) {
        expect reply.status() == 409
        return
      }

      @submitted.push(ModelRun { ..run, id: reply.int_at("id") })
      if is_verified { @verify(site, reply.int_at("id")) }
    }
    :verify(back) => if @submitted.reversed().get(back) is some(run) { @verify(site, run.id) }
    :disqualify(back) => if @submitted.reversed().get(back) is some(run) {
      was_out = anonymous().get("/runs/{run.id}").text_at("status") == "disqualified"
      expect site.disqualify(run.id).status() == if was_out { 409 } else { 200 }
      _ = @verified.swap_remove(run.id)
    }
    :set_rule(ago, has_v1, has_v2) => {
      releases = [site.v1, site.v2].filter(id => if id == site.v1 { has_v1 } else { has_v2 })
      expect site.set_rule(date_of(@today - ago), releases).status() == 204
      @rules[@today - ago] = releases
    }
    :remove_rule(ago) => {
      was_there = @rules.swap_remove(@today - ago) is not none
      expect site.remove_rule(date_of(@today - ago)).status() == if was_there { 204 } else { 404 }
    }
    :next_day => {
      pass_days(1)
      @today += 1
    }
  }
}

fn Model.verify(edit self, site: Site, id: Int) {
  expect site.verify(id).status() == if @verified.add(id) { 200 } else { 409 }
}

// The path of the item in `list` whose days include this one.
fn covering(history: Reply, list: Str, day: Int) -> Text? {
  found = List.filled_by(history.int_at("{list}.size"), i => "{list}.{i}").filter(at => {
    history.text_at("{at}.from") <= date_of(day)
      and (history.json_at("{at}.until") == "null" or date_of(day) < history.text_at("{at}.until"))
  })

  expect found.size <= 1
  found.first()
}

fn run_id_on(history: Reply, day: Int, side: Str) -> Int? {
  at = "{try covering(history, "timeline", day)}.{side}"
  if history.json_at(at) == "null" { none } else { history.int_at("{at}.run_id") }
}

fn Model.expect_same(self, history: Reply) {
  var days = Map<Text, Int>(), announced_days = Map<Text, Int>()
  for day in -5..=@today {
    (champion, announced) = (@champion(day), @announced_on(day))
    expect run_id_on(history, day, "champion") == champion?.id
    expect run_id_on(history, day, "announced") == announced?.id
    expect covering(history, "reigns", day).map(at => history.text_at("{at}.player"))
      == champion?.player

    is_over = if day < @today { 1 } else { 0 }
    if champion is some(run) { days.get_or_insert(run.player, 0) += is_over }
    if announced is some(run) { announced_days.get_or_insert(run.player, 0) += is_over }
  }

  expect history.int_at("totals.size")
    == players.count(name => days.has(name) or announced_days.has(name))
  for i in 0..history.int_at("totals.size") {
    player = history.text_at("totals.{i}.player")
    expect history.int_at("totals.{i}.days") == (days.get(player) else 0)
    expect history.int_at("totals.{i}.announced_days") == (announced_days.get(player) else 0)
  }
}

test "the server agrees with a day-by-day model" (actions: Actions) {
  set_time_limit(5m)
  with_server(() => {
    (site, people) = (set_up(), players.map(name => join(name)))
    var model = Model {}
    for action in actions {
      model.act(site, people, action)
      model.announced[model.today] = model.champion(model.today)
      model.expect_same(anonymous().get("{site.path()}/history"))
    }
  })
}

// ## Every route, as every kind of caller

fn set_up_member(name: Str) -> Customer {
  (member, moderator) = (join(name), add_moderator("{name}_mod"))
  game = member.add_game(name).int_at("id")
  release = member.add_release(game, name).int_at("id")
  category = moderator.client.post("/games/{game}/categories", `{"name":"Normal"}`).int_at("id")
  site = Site {
    author: copy member,
    moderator: copy moderator,
    game,
    v1: release,
    v2: release,
    category,
  }

  _ = site.set_rule("2026-01-01", [release])
  run = site.add_run(member, "2026-02-01", 100)
  _ = member.client.post("/runs/{run}/proofs", `{"text":"tape"}`)
  _ = site.submit(member, "2026-03-01", 200)

  // Someone else's rows, for the member to try to change.
  _ = moderator.add_release(moderator.add_game(name).int_at("id"), name)
  other_run = site.submit(moderator, "2026-03-01", 300).int_at("id")
  _ = moderator.client.post("/runs/{other_run}/proofs", `{"text":"tape"}`)

  root = scenes.admin().client
  _ = root.delete("/moderators/{add_moderator("{name}_former").id}")

  Customer {
    people: [copy member.client],
    staff: [root, moderator.client],
    never_changes: [
      ([copy member.client], "select * from category"),
      ([copy member.client], "select * from rule"),
      (
        [copy member.client],
        "select * from run where (status <> 'pending' or player_id <> {member.id})",
      ),
      ([copy member.client], "select * from verdict"),
      ([copy member.client], "select * from record"),
      ([copy member.client], "select * from announcement"),
      ([copy member.client], "select id, role from st_member where role > 0"),
      (
        [copy member.client],
        "select * from release where game_id in (select id from game where author_id <> {member.id})",
      ),
      (
        [copy member.client],
        "select * from proof where run_id in (select id from run where player_id <> {member.id})",
      ),
    ],
  }
}

// Everything may be read by anyone, so this is about who can write.
test "no route lets a player change what isn't theirs" {
  set_time_limit(5m)
  access_test.run(
    with_server,
    set_up_member,
    [:shared("/*"), :shared_reply("GET /*")],
    read_rows: test_db.rows,
  )
}
