// Tests of the whole server: against a plain model of SPEC.md, and as every kind of caller.
import json { Json }
import keys
import random
import time { Date }
import server/access_test { Customer }
import server/scenarios { anonymous }
import server/test_db
import ./scenes { Site, add_moderator, is_refused, join, pass_days, set_up, test_keys, with_server }

with scenarios, keys.Keys, keys.KeyChecks = test_keys()

// ## A model
// It works out each day's champion afresh, and forgets a disqualified run's score altogether. There
// are few days and scores, so that ties and boundaries come up often.

type Few = Int where 0 <= it <= 2
type DaysAgo = Int where 0 <= it <= 4

type Action =
  | play(player: Few, ago: DaysAgo, score: Few, is_v2: Bool, is_verified: Bool)
  | verify(Few)
  | disqualify(Few)
  | correct(back: Few, score: Few)
  | correct_champion(score: Few)  // The standing record is seldom among the latest runs.
  | set_rule(ago: DaysAgo, has_v1: Bool, has_v2: Bool)
  | remove_rule(ago: DaysAgo)
  | next_day
  | other_category  // The actions after it are about the game's other category.

type Actions = List<Action> where it.size <= 16

// Not in the order of their names, which is how equal totals are listed.
const players: [Str; 3] = ["bo", "Cy", "ann"]

// Day 0 is the scene's first, and nothing is played before this one.
const first_day = -5

fn date_of(day: Int) -> Text {
  "{Date { year: 2027, month: 3, day: 1 }.plus_days(day) else panic("near")}"
}

// The replies, declared again so that the model shares nothing with the server.
data Record is Json {
  run_id: Int,
  player_id: Text,
  player: Text,
  score: Int,
  played_on: Text,
  release_id: Int,
}

data Period { from: Text, until: Text?, days: Int, champion: Record?, announced: Record? }
Period is Json { writes_null = true }

data Reign {
  player_id: Text,
  player: Text,
  from: Text,
  until: Text?,
  days: Int,
  records: List<Record>,
}

Reign is Json { writes_null = true }

data Total { player_id: Text, player: Text, days: Int, announced_days: Int }

data History is Json {
  as_of: Text,
  reigns: List<Reign>,
  totals: List<Total>,
  timeline: List<Period>,
}

data Standing { on: Text, champion: Record?, announced: Record? }
Standing is Json { writes_null = true }

// The model keeps only the day of `announced_at`.
data Announcement is Json { announced_at: Text, cause: Text, champion: Record? }

data Rule is Json { starts_on: Text, release_ids: List<Int> }
data Gain { player_id: Text, player: Text, days: Int }
data Change is Json { from: Text, until: Text?, before: Record?, after: Record? }

// As it's listed. The model keeps only the day of `made_at`.
data Revision is Json {
  number: Int = 0,
  moderator: Text = "",
  made_at: Text = "",
  cause: Text,
  run_id: Int? = none,
  reason: Text? = none,
  score_before: Int? = none,
  score_after: Int? = none,
  rule_before: Rule? = none,
  rule_after: Rule? = none,
  gains: List<Gain> = [],
}

// `champions` has each day's, from the first day to the one on which it was made.
data Revised { listed: Revision, changes: List<Change>, history: History, champions: List<Record?> }

// One category.
data Model {
  site: Site,
  today: Int = 0,
  submitted: List<Record> = [],
  verified: Set<Int> = Set(),
  disqualified: Set<Int> = Set(),
  rules: Map<Int, List<Int>> = Map(),
  announcements: List<Announcement> = [],
  revisions: List<Revised> = [],
}

fn Model.is_accepted(self, release_id: Int, played: Int) -> Bool {
  for day in reverse first_day..played + 1 {
    if @rules.get(day) is some(releases) { return releases.has(release_id) }
  }

  true  // The set-up's rule accepts both.
}

fn Model.champion(self, day: Int) -> Record? {
  var best: Record? = none
  for played in first_day..=day {
    for run in @submitted {
      if run.played_on != date_of(played) or not @verified.has(run.run_id) { continue }
      if @is_accepted(run.release_id, played) and run.score > (best?.score else -1) { best = run }
    }
  }

  best
}

fn Model.announced(self, day: Int) -> Record? {
  (try @announcements.last_where(entry => entry.announced_at <= date_of(day))).champion
}

fn Model.announce(edit self, cause: Str) {
  champion = @champion(@today)
  if champion == @announced(@today) { return }
  @announcements.push(Announcement { announced_at: date_of(@today), cause, champion })
}

fn Model.champion_when_last_revised(self, day: Int) -> Record? {
  champions = (try @revisions.last()).champions
  champions[min(day - first_day, champions.size - 1)]
}

// Compares the champions one day at a time.
fn Model.revise(edit self, act: Revision) {
  @announce(act.cause)
  var champions = List<Record?>(), changes = List<Change>(), totals = Map<Text, Total>()
  for day in first_day..=@today {
    (before, after, from) = (@champion_when_last_revised(day), @champion(day), date_of(day))
    champions.push(after)
    if before == after { continue }

    until: Text? = if day < @today { date_of(day + 1) } else { none }
    if edit changes.last() is some(last)
        and last.until == from
        and last.before == before
        and last.after == after {
      last.until = until
    } else {
      changes.push(Change { from, until, before, after })
    }

    if day == @today { continue }
    if before is some(run) { totals.get_or_insert(run.player, no_days(run)).days -= 1 }
    if after is some(run) { totals.get_or_insert(run.player, no_days(run)).days += 1 }
  }

  gains = ranked(totals.values())
    .filter(it => it.days != 0)
    .map(it => Gain { player_id: it.player_id, player: it.player, days: it.days })
  number = @revisions.size + 1
  listed = Revision { ..copy act, number, moderator: "mod", made_at: date_of(@today), gains }
  @revisions.push(Revised { listed, changes, history: @history(), champions })
}

fn Model.new(site: Site) -> Model {
  var model = Model { site }
  rule_after = Rule { starts_on: "2026-01-01", release_ids: [site.v1, site.v2] }
  model.revise(Revision { cause: "rules_changed", rule_after })
  model
}

fn Model.rule(self, day: Int) -> Rule? {
  Rule { starts_on: date_of(day), release_ids: try @rules.get(day) }
}

fn Model.is_submitted(self, run: Record) -> Bool {
  @submitted.any(other => Record { ..other, run_id: run.run_id } == run)
}

fn Model.act(edit self, people: [scenes.Person], action: Action) {
  match action {
    :play(player, ago, score, is_v2, is_verified) => {
      run = Record {
        run_id: 0,
        player_id: people[player].id,
        player: players[player],
        score,
        played_on: date_of(@today - ago),
        release_id: if is_v2 { @site.v2 } else { @site.v1 },
      }

      reply = @site.submit(people[player], run.played_on, score, run.release_id)
      if @is_submitted(run) {
        expect reply.status() == 409
        return
      }

      @submitted.push(Record { ..run, run_id: reply.int_at("id") })
      if is_verified { @verify(reply.int_at("id")) }
    }
    :verify(back) => if @submitted.reversed().get(back) is some(run) { @verify(run.run_id) }
    :disqualify(back) => if @submitted.reversed().get(back) is some(run) { @disqualify(run.run_id) }
    :correct(back, score) => if back < @submitted.size {
      @correct(@submitted.size - 1 - back, score)
    }
    :correct_champion(score) => if @champion(@today) is some(run) {
      @correct(@submitted.find(run) else panic("a champion was submitted"), score)
    }
    :set_rule(ago, has_v1, has_v2) => {
      releases = [@site.v1, @site.v2].filter(id => if id == @site.v1 { has_v1 } else { has_v2 })
      expect @site.set_rule(date_of(@today - ago), releases).status() == 204
      rule_before = @rule(@today - ago)
      @rules[@today - ago] = releases
      rule_after = @rule(@today - ago)
      if rule_after != rule_before {
        @revise(Revision { cause: "rules_changed", rule_before, rule_after })
      }
    }
    :remove_rule(ago) => {
      rule_before = @rule(@today - ago)
      was_there = @rules.swap_remove(@today - ago) is not none
      expect @site.remove_rule(date_of(@today - ago)).status() == if was_there { 204 } else { 404 }
      if was_there { @revise(Revision { cause: "rules_changed", rule_before }) }
    }
    :next_day | :other_category => {}
  }
}

fn Model.verify(edit self, id: Int) {
  is_new = @verified.add(id)
  expect @site.verify(id).status() == if is_new { 200 } else { 409 }
  _ = @disqualified.swap_remove(id)
  if is_new { @revise(Revision { cause: "run_verified", run_id: id }) }
}

fn Model.disqualify(edit self, id: Int) {
  is_new = @disqualified.add(id)
  expect @site.disqualify(id).status() == if is_new { 200 } else { 409 }
  _ = @verified.swap_remove(id)
  if is_new {
    @revise(Revision { cause: "run_disqualified", run_id: id, reason: "spliced" })
  }
}

// The run becomes one that was submitted with this score, and only the logs recall the old one.
fn Model.correct(edit self, at: Int, score: Int) {
  run = @submitted[at]
  reply = @site.correct(run.run_id, score)
  if score == run.score {
    expect is_refused(reply, 409, "unchanged")
  } else if @is_submitted(Record { ..copy run, score }) {
    expect is_refused(reply, 409, "duplicate")
  } else {
    expect reply.status() == 200 and reply.int_at("score") == score
    @submitted[at].score = score
    @revise(Revision {
      cause: "score_corrected",
      run_id: run.run_id,
      reason: "mistyped",
      score_before: run.score,
      score_after: score,
    })
  }
}

// Adds the days one at a time. Today is among them, but counts for nothing until it's over.
fn Model.history(self) -> History {
  var reigns = List<Reign>(), timeline = List<Period>(), totals = Map<Text, Total>()
  for day in first_day..=@today {
    (champion, announced, from) = (@champion(day), @announced(day), date_of(day))
    until: Text? = if day < @today { date_of(day + 1) } else { none }
    days = if day < @today { 1 } else { 0 }

    if timeline.last()?.champion != champion or timeline.last()?.announced != announced {
      timeline.push(Period { from, until, days: 0, champion, announced })
    }

    if edit timeline.last() is some(period) {
      period.until = until
      period.days += days
    }

    if champion is some(run) {
      if reigns.last()?.player != run.player {
        reigns.push(Reign {
          player_id: run.player_id,
          player: run.player,
          from,
          until,
          days: 0,
          records: [],
        })
      }

      edit reign = reigns[reigns.size - 1]
      reign.until = until
      reign.days += days
      reign.records.push_unique(run)
      totals.get_or_insert(run.player, no_days(run)).days += days
    }

    if announced is some(run) {
      totals.get_or_insert(run.player, no_days(run)).announced_days += days
    }
  }

  History { as_of: date_of(@today), reigns, totals: ranked(totals.values()), timeline }
}

fn ranked(totals: [Total]) -> List<Total> {
  totals.sorted_by(total => total.player.lower_ascii()).sorted_by(total => -total.days)
}

fn no_days(run: Record) -> Total {
  Total { player_id: run.player_id, player: run.player, days: 0, announced_days: 0 }
}

// In pages so small that most lists have several.
fn Model.list<T: Json + Owned>(self, name: Str, filter: Str = "") -> List<T> {
  scenes.read_all<T>(anonymous(), "{@site.path()}/{name}?limit=2{filter}")
}

fn Model.expect_standing(self, query: Str, day: Int) {
  standing = Standing { on: date_of(day), champion: @champion(day), announced: @announced(day) }
  expect @site.read("champion{query}").body == json.encode(standing)
}

fn Model.expect_same(self) {
  history = @history()
  expect @site.read("history").body == json.encode(history)
  expect @list<Record>("records") == history.reigns.flat_map(reign => reign.records)
  expect @list<Announcement>("announcements")
      .map(entry => Announcement { ..entry, announced_at: entry.announced_at.first_bytes(10) })
    == @announcements
  @expect_standing("", @today)
  @expect_revision(@revisions[@revisions.size - 1])
}

fn Revision.by_day(self) -> Revision { Revision { ..copy self, made_at: @made_at.first_bytes(10) } }

fn Model.expect_revision(self, revised: Revised) {
  whole = @site.revision(revised.listed.number)
  expect json.decode<Revision>(whole.body).by_day() == revised.listed
  expect json.decode<List<Change>>(whole.json_at("changes")) == revised.changes
  expect @site.history_after(revised.listed.number).body == json.encode(revised.history)
}

fn Model.concerns(self, revised: Revised, player_id: Str) -> Bool {
  @submitted.filter(run => run.player_id == player_id).any(run => {
    revised.listed.run_id == run.run_id
      or revised.changes.any(
        change => change.before?.run_id == run.run_id or change.after?.run_id == run.run_id
      )
  })
}

fn Model.expect_listed(self, filter: Str, expected: [Revised]) {
  expect @list<Revision>("revisions", filter).map(it => it.by_day())
    == expected.map(it => it.listed)
}

fn Model.expect_every_revision(self, people: [scenes.Person]) {
  for revised in @revisions { @expect_revision(revised) }
  @expect_listed("", @revisions)
  for person in people {
    @expect_listed("&player_id={person.id}", @revisions.filter(it => @concerns(it, person.id)))
  }
}

// Both categories are compared after each action, since one's changes mustn't reach the other.
fn compare_with_model(actions: [Action]) {
  with_server(() => {
    (site, people) = (set_up(), players.map(name => join(name)))
    hard = site.add_category("Hard")
    expect hard.set_rule("2026-01-01", [site.v1, site.v2]).status() == 204

    var models = [Model(site), Model(hard)]
    for action in actions {
      if action is :other_category { models.swap(0, 1) }
      if action is :next_day {
        pass_days(1)
        for edit model in models { model.today += 1 }
      }

      models[0].act(people, action)
      for model in models { model.expect_same() }
    }

    for model in models {
      for day in first_day..=model.today { model.expect_standing("?on={date_of(day)}", day) }
      model.expect_every_revision(people)
    }
  })
}

test "the server agrees with a day-by-day model" (actions: Actions) {
  set_time_limit(5m)
  compare_with_model(actions)
}

// Generated lists are short, and seldom get as far as several reigns on several days.
test "the server agrees with the model over long seasons" {
  set_time_limit(5m)
  var rng = random.new(each(1, 2, 3, 4))
  compare_with_model(List.filled_by(75, _ => {
    (few, ago, coin) = (rng.below(3), rng.below(5), rng.chance(0.5))
    match rng.below(22) {
      0..=5 => Action.play(few, ago, rng.below(3), coin, rng.chance(0.8))
      6 => :verify(few)
      7..=9 => :disqualify(few)
      10 => :set_rule(ago, coin, rng.chance(0.7))
      11 => :remove_rule(ago)
      12..=13 => :next_day
      14..=17 => :correct(few, rng.below(3))
      18..=19 => :correct_champion(few)
      else => :other_category
    }
  }))
}

// ## Every route, as every kind of caller

fn set_up_member(name: Str) -> Customer {
  (member, moderator) = (join(name), add_moderator("{name}_mod"))
  site = Site(member, moderator, title: name, versions: (name, "{name} 2"))
  _ = site.set_rule("2026-01-01", [site.v1])
  run = site.add_run(member, "2026-02-01", 100)
  _ = member.client.post("/runs/{run}/proofs", `{"text":"tape"}`)
  pending = site.submit(member, "2026-03-01", 20).int_at("id")
  _ = site.correct(pending, 200)

  // Someone else's rows, for the member to try to change.
  _ = moderator.add_release(moderator.add_game(name).int_at("id"), name)
  other_run = site.submit(moderator, "2026-03-01", 300).int_at("id")
  _ = moderator.client.post("/runs/{other_run}/proofs", `{"text":"tape"}`)

  root = scenes.admin().client
  _ = root.delete("/moderators/{add_moderator("{name}_former").id}")

  Customer {
    people: [copy member.client],
    staff: [root, moderator.client],
    never_changes: [
      ([copy member.client], "select * from category"),
      ([copy member.client], "select * from rule"),
      (
        [copy member.client],
        "select * from run where (status <> 'pending' or player_id <> {member.id})",
      ),
      ([copy member.client], "select id, score from run where id = {pending}"),
      ([copy member.client], "select * from verdict"),
      ([copy member.client], "select * from record"),
      ([copy member.client], "select * from announcement"),
      ([copy member.client], "select * from revision"),
      ([copy member.client], "select * from snapshot"),
      ([copy member.client], "select id, role from st_member where role > 0"),
      (
        [copy member.client],
        "select * from release where game_id in (select id from game where author_id <> {member.id})",
      ),
      (
        [copy member.client],
        "select * from proof where run_id in (select id from run where player_id <> {member.id})",
      ),
    ],
  }
}

// Anyone may read all but the list of moderators, so this is about who can write.
test "no route lets a player change what isn't theirs" {
  set_time_limit(5m)
  access_test.run(
    with_server,
    set_up_member,
    [:shared("/*"), :shared_reply("GET /*")],
    read_rows: test_db.rows,
  )
}
