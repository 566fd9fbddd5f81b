import keys
import server/scenarios { Reply, anonymous }
import ./scenes { admin, join, set_up, test_keys, with_server }

with scenarios, keys.Keys, keys.KeyChecks = test_keys()

// It's none if the request succeeded.
fn bad_field(reply: Reply) -> Text? {
  if reply.status() == 200 { return none }
  expect reply.status() == 400
  reply.text_at("field")
}

test "a mistyped question is refused, and doesn't get another's answer" {
  with_server(() => {
    site = set_up()
    _ = site.add_run(join("ann"), "2026-03-01", 110)
    _ = site.add_run(join("bo"), "2026-05-01", 200)
    for (target, field) in [
      ("/categories/1/champion?date=2026-04-01", "date"),
      ("/categories/1/champion?on=", "on"),
      ("/categories/1/history?on=2026-04-01", "on"),
      ("/runs?status=pending&player=bo", "player"),
      ("/categories/1/revisions?player_id=", "player_id"),
      ("/games?title=Moth", "title"),
      ("/games/1?limit=5", "limit"),
    ] {
      expect bad_field(anonymous().get(target)) == field
    }

    expect site.standing("2026-04-01") == "ann 110, announced as nobody"
    for target in ["/runs?", "/runs?status=verified&limit=1&after=", "/healthz?x=1"] {
      expect anonymous().get(target).status() == 200
    }
  })
}

// Every read but /healthz, and what README.md says that it takes.
const reads: [(Str, Str)] = [
  ("/moderators", "limit after"),
  ("/games", "limit after"),
  ("/games/1", ""),
  ("/games/1/releases", "limit after"),
  ("/games/1/categories", "limit after"),
  ("/categories/1", ""),
  ("/categories/1/rules", "limit after"),
  ("/categories/1/history", ""),
  ("/categories/1/champion", "on"),
  ("/categories/1/records", "limit after"),
  ("/categories/1/announcements", "limit after"),
  ("/categories/1/revisions", "player_id limit after"),
  ("/categories/1/revisions/1", ""),
  ("/categories/1/revisions/1/history", ""),
  ("/runs", "category_id player_id status limit after"),
  ("/runs/1", ""),
  ("/runs/1/proofs", "limit after"),
  ("/runs/1/verdicts", "limit after"),
]

// Each list has at least two items.
fn fill_every_list() {
  site = set_up()
  _ = scenes.add_moderator("other").add_game("Sun Moth")
  _ = site.add_category("Hard")
  _ = site.set_rule("2026-02-01", [site.v1])
  for score in 1..=3 { _ = site.add_run(site.author, "2026-03-0{score}", score) }
  for _ in 0..2 {
    _ = site.author.client.post("/runs/1/proofs", `{"text":"tape"}`)
  }

  _ = site.disqualify(1)
}

test "on every read, a parameter either changes the answer or is refused by name" {
  (path, taken) = reads[each(0..reads.size)]
  with_server(() => {
    fill_every_list()
    root = admin().client
    (whole, first) = (root.get(path), root.get("{path}?limit=1"))
    expect whole.status() == 200

    questions: [(Text, Text)] = [
      ("on", "2026-03-02"),
      ("category_id", "2"),
      ("player_id", "unknown"),
      ("status", "verified"),
      ("limit", "1"),
      ("after", if first.status() == 200 { first.text_at("next") } else { "1" }),
      ("id", "2"),
      ("Limit", "1"),
    ]
    for (name, value) in questions {
      (asked, empty) = (root.get("{path}?{name}={value}"), root.get("{path}?{name}="))
      if not taken.words().has(name) {
        expect bad_field(asked) == name and bad_field(empty) == name
        continue
      }

      expect asked.status() == 200 and asked.body != whole.body
      expect if name == "after" { empty.body == whole.body } else { bad_field(empty) == name }
    }
  })
}

test "a parameter is known by its decoded name, wherever it is and whether or not it has a value" {
  with_server(() => {
    queries: [(Text, Text?)] = [
      ("%73tatus=pending", none),
      ("&limit=1&&", none),
      ("status", "status"),
      ("pending", "pending"),
      ("limit=1&x=1&y=1", "x"),
      ("status+=pending", "status "),
      ("?status=pending", "?status"),
      ("%C3%A9tat=pending", "état"),
      ("status%5B%5D=pending", "status[]"),
    ]
    for (query, field) in queries { expect bad_field(anonymous().get("/runs?{query}")) == field }

    nameless = anonymous().get("/runs?=pending")
    expect nameless.status() == 400 and not nameless.contains(`"field"`)
  })
}

test "a wrong path or caller is refused before the query is, and a write's query is ignored" {
  with_server(() => {
    ann = join("ann").client
    expect ["/nowhere?x=1", "/join?x=1", "/moderators?x=1"].map(it => anonymous().get(it).status())
      == [404, 405, 401]
    expect ann.get("/moderators?x=1").status() == 403
    expect ann.post("/games?x=1", `{"title":"Moon Moth","console":"NES"}`).status() == 201
  })
}
