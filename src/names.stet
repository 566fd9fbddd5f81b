// Finds look-alikes: names that differ only in capitals, in white space at either end, or in how an
// accented letter was typed.
//
// No unique index does this job, since an old database may hold look-alikes, and Postgres's idea of
// a capital depends on its locale. So read the names under a lock that everyone who adds one takes.
import sql { Row }
import unicode { name_key }

pub fn has_name(names: [Text], name: Str) -> Bool {
  key = name_key(name)
  names.any(other => name_key(other) == key)
}

pub data GameName is Row { title: Text, console: Text }

pub fn has_game(games: [GameName], title: Str, console: Str) -> Bool {
  (title_key, console_key) = (name_key(title), name_key(console))
  games.any(game => name_key(game.title) == title_key and name_key(game.console) == console_key)
}
