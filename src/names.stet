// Finds look-alikes: names that differ only in capitals, in white space at either end, or in how an
// accented letter was typed.
//
// No unique index does this job, since an old database may hold look-alikes, and Postgres's idea of
// a capital depends on its locale. So read the names under a lock that everyone who adds one takes.
import sql { Row }
import unicode { name_key }

pub fn has_name(names: [Text], name: Str) -> Bool {
  claim result == (any other in names { name_key(other) == name_key(name) })

  key = name_key(name)
  names.any(other => name_key(other) == key)
}

spec fn count_spellings(names: [Text], of: Str) -> Int {
  names.count(other => name_key(other) == name_key(of))
}

// A name that gets past the check never splits a record, whatever look-alikes there are already.
pub proof fn adds_no_second_spelling(names: List<Text>, added: Text, name: Text) {
  require not has_name(names, added)
  claim count_spellings(names + [added], name) <= max(count_spellings(names, name), 1)
}

pub data GameName is Row { title: Text, console: Text }

pub fn has_game(games: [GameName], title: Str, console: Str) -> Bool {
  claim result == (any game in games {
    name_key(game.title) == name_key(title) and name_key(game.console) == name_key(console)
  })

  (title_key, console_key) = (name_key(title), name_key(console))
  games.any(game => name_key(game.title) == title_key and name_key(game.console) == console_key)
}
