import keys
import server/scenarios { anonymous }
import ./scenes { admin, enter, is_refused, listed, read_all, test_keys, with_server }

with scenarios, Keys, keys.KeyChecks = test_keys()

test "a name is taken once, and a session ends at logout" {
  with_server(() => {
    ann = scenes.join("ann").client
    expect enter("/join", "ANN", "another secret").status() == 409
    expect enter("/login", "ann", "another secret").status() == 401
    expect ann.post("/logout", "").status() == 204
    expect ann.post("/logout", "").status() == 401
  })
}

test "a new password takes the old one's place" {
  with_server(() => {
    ann = scenes.join("ann").client
    change = `{"password":"ann's own password","new_password":"another secret"}`
    expect ann.post("/password", change).status() == 200
    expect ann.post("/logout", "").status() == 401
    expect enter("/login", "ann", "another secret").status() == 200
  })
}

fn role_of_ann() -> Int { enter("/login", "ann", "ann's own password").int_at("role") }

test "only an admin appoints and dismisses moderators" {
  with_server(() => {
    (root, ann, bo) = (admin(), scenes.join("ann"), scenes.join("bo"))
    expect ann.client.put("/moderators/{ann.id}", "").status() == 403
    expect root.client.put("/moderators/{ann.id}", "").status() == 204
    expect role_of_ann() == Int(Role.moderator)
    expect ann.client.put("/moderators/{bo.id}", "").status() == 403
    expect root.client.delete("/moderators/{ann.id}").status() == 204
    expect role_of_ann() == Int(Role.player)
    expect root.client.put("/moderators/nobody", "").status() == 404
    expect is_refused(root.client.delete("/moderators/{root.id}"), 403, "own_role")
  })
}

// ## Names that mix alphabets

test "a stranger can't join as ann or bo by borrowing a letter" {
  with_server(() => {
    for name in ["\u{430}nn", "b\u{3bf}"] {
      refusal = enter("/join", name)
      expect is_refused(refusal, 400, "bad_name") and refusal.body == enter("/join", "a/b").body
      expect enter("/login", name).status() == 401
    }

    form = "name=%D0%B0nn&password=moths+like+lamps"
    expect is_refused(anonymous().post("/join", form, :form), 400, "bad_name")
    for name in ["Юрий", "Юрий_64", "Νίκος", "josé", "ゆきNES"] {
      expect enter("/join", name).status() == 200 and enter("/login", name).text_at("name") == name
    }
  })
}

test "a member who already has a mixed name can still log in" {
  with_server(() => {
    (id, name) = (enter("/join", "stranger").text_at("id"), "\u{430}nn")

    // This leaves the row that an older build wrote.
    scenes.execute("update st_member set name = {name}, login_name = {name} where id = {id}")
    scenarios.start([])
    expect enter("/login", name).text_at("id") == id
    expect is_refused(enter("/join", name), 400, "bad_name")
  })
}

// From Unicode's Scripts.txt. The last two are the Kelvin sign and a fullwidth a.
const latin_letters = "aZéıß\u{212a}\u{ff41}"

// The last three are a small capital el, an alpha with a breathing, and the ohm sign.
const cyrillic_or_greek_letters = "\u{430}Ю\u{501}\u{3bf}\u{1d2b}\u{1f00}\u{2126}"

// The micro sign isn't Greek. A Roman numeral, the Cyrillic thousands sign and the Greek lower
// numeral sign have those scripts, but aren't letters.
const other_characters = "7_ゆ\u{b5}\u{2163}\u{482}\u{375}"

type Pick = Int where 0 <= it < 21
type Picks = List<Pick> where 1 <= it.size <= 5

fn expect_refused_if_mixed(name: Str) {
  is_mixed = name.char_list().any(c => latin_letters.char_list().has(c))
    and name.char_list().any(c => cyrillic_or_greek_letters.char_list().has(c))
  reply = enter("/join", name)
  expect if is_mixed { is_refused(reply, 400, "bad_name") } else { reply.status() == 200 }
}

fn characters() -> List<Char> {
  "{latin_letters}{cyrillic_or_greek_letters}{other_characters}".char_list()
}

test "a name is refused just if it mixes Latin with Cyrillic or Greek" (picks: Picks) {
  with_server(() => expect_refused_if_mixed(picks.map(i => "{characters()[i]}").join("")))
}

test "each pair of characters, in either order, is refused just if it's mixed" {
  with_server(() => {
    for i, first in characters() {
      for j, last in characters() { expect_refused_if_mixed("{first} {i}-{j} {last}") }
    }
  })
}

// ## Listing moderators

test "only an admin lists the moderators, and can dismiss one by the listed id" {
  with_server(() => {
    (ann, mo, max) = (scenes.join("ann"), scenes.join("mo"), scenes.join("max"))
    root = admin().client
    for id in [max.id, mo.id] { _ = root.put("/moderators/{id}", "") }
    expect [anonymous(), ann.client, mo.client].map(it => it.get("/moderators").status())
      == [401, 403, 403]
    expect listed<Text>(root.get("/moderators"), "name") == ["mo", "max"]

    first = root.get("/moderators?limit=1")
    expect first.json_at("items") == "[{json.object().put("id", mo.id).put("name", "mo").finish()}]"
    second = root.get("/moderators?limit=1&after={first.text_at("next")}")
    expect listed<Text>(second, "name") == ["max"]

    expect root.delete("/moderators/{second.text_at("items.0.id")}").status() == 204
    expect listed<Text>(root.get("/moderators"), "name") == ["mo"]
  })
}

test "moderators are found among thousands of members" {
  with_server(() => {
    scenes.execute("""
      insert into st_member (id, name, login_name, stamp, role)
      select 'z' || n, n, n, '', (n % 1000 < 2)::int from generate_series(1000, 3500) n
      """)
    expect listed<Text>(admin().client.get("/moderators"), "name")
      == ["1000", "1001", "2000", "2001", "3000", "3001"]
  })
}

type Candidate = Int where 0 <= it <= 3
type Appointments = List<(Candidate, Bool)> where it.size <= 8

data Member is Json { id: Text }

test "the admin's list has just those who can judge a run" (appointments: Appointments) {
  set_time_limit(120s)
  with_server(() => {
    // Not in the order of their names.
    (root, people) = (admin(), ["mo", "max", "Zed", "ann"].map(name => scenes.join(name)))
    for (who, is_appointed) in appointments {
      path = "/moderators/{people[who].id}"
      _ = if is_appointed { root.client.put(path, "") } else { root.client.delete(path) }

      // There's no such run, but only a moderator gets far enough to be told so.
      judges = people.filter(it => it.client.post("/runs/1/verify", "").status() == 404)
      expect read_all<Member>(root.client, "/moderators?limit=1").map(it => it.id)
        == judges.map(it => it.id)
    }
  })
}
