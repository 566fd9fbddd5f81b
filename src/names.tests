import keys
import tasks
import server/scenarios { Reply, anonymous }
import ./scenes { Person, is_refused, join, test_keys, with_server }

with scenarios, keys.Keys, keys.KeyChecks = test_keys()

fn is_duplicate(reply: Reply) -> Bool { is_refused(reply, 409, "duplicate") }

// One field of each item in a list.
fn listed(path: Str, field: Str) -> List<Text> {
  reply = anonymous().get(path)
  List.filled_by(reply.int_at("items.size"), i => reply.text_at("items.{i}.{field}"))
}

fn expect_one_of_two_at_once(send: concurrent fn(Int) -> Reply) {
  replies = simulate(only: [], () => tasks.map_index(2, send))
  expect replies.count(reply => reply.status() == 201) == 1 and replies.count(is_duplicate) == 1
}

// Returns ann's first game, and bo's.
fn register_games(ann: Person, bo: Person) -> (Int, Int) {
  first = ann.add_game("Moon Moth", "NES")
  expect first.status() == 201
  expect is_duplicate(ann.add_game("Moon Moth ", "NES"))
  expect is_duplicate(ann.add_game("moon moth", " nes"))
  expect ann.add_game("Moon Moth", "SNES").status() == 201
  expect ann.add_game("MoonMoth", "NES").status() == 201

  bos = bo.add_game("Moon Moth", "NES")
  expect bos.status() == 201
  expect listed("/games", "title") == ["Moon Moth", "Moon Moth", "MoonMoth", "Moon Moth"]
  (first.int_at("id"), bos.int_at("id"))
}

test "a look-alike is refused, and any other name is accepted" {
  with_server(() => {
    (ann, bo) = (join("ann"), join("bo"))
    _ = register_games(ann, bo)
  })
}

test "a game is only refused if one other game has both its title and its console" {
  with_server(() => {
    ann = join("ann")
    expect ann.add_game(" Moth ", "SNES ").status() == 201
    expect ann.add_game("MothS", "NES").status() == 201
    expect ann.add_game("moth", "nes").status() == 201
    expect is_duplicate(ann.add_game("moth", "snes"))
    expect listed("/games", "title") == [" Moth ", "MothS", "moth"]
    expect listed("/games", "console") == ["SNES ", "NES", "nes"]
  })
}

test "of two look-alike games that are sent at once, one is added" {
  with_server(() => {
    ann = join("ann")
    expect_one_of_two_at_once(i => ann.add_game(["Moon Moth", "MOON MOTH"][i]))
    expect listed("/games", "title").size == 1
  })
}
