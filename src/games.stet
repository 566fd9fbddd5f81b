// Authors register games, and their releases.
import error
import json { Json }
import sql { Row }
import time { Date }
import server/db { Page, Tx }
import server/http { Anyone, Created, SignedIn }
import server/row
import server/row_ids { Id }
import server/verbs { Verbs }
import ./access { Games, Releases }
import ./fields { Day, Name, Paging }
import ./names { GameName }
import ./queries
import ./quotas { Quota }

pub fn add_routes(edit router: http.Router<Text>) {
  queries.add_read(edit router, "GET /games", list_games)
  queries.add_query(edit router, "GET /games/:id", show_game)
  queries.add_query(edit router, "GET /games/:id/releases", list_releases)
  router.change("POST /games/:id/releases/:release_id/correct", correct_release)

  // These compare a name with up to 999 others, which may be long.
  router.with(http.Options { cpu: 5s }, group => {
    group.change("POST /games", add_game)
    group.change("POST /games/:id/releases", add_release)
  })
}

pub data Game is Json, Row {
  id: Id<Games>,
  title: Text,
  console: Text,
  author_id: Text,
  author: Text,
}

fn with_authors() -> sql.Rows<Game> {
  """
    select game.*, member.name as author
    from {access.games()} join {access.names()} member on member.id = game.author_id
    """
}

// Fails with 404 if there's no such game.
pub fn get(edit tx: Tx, id: Int) -> Game { error.found(tx.find<Game>(with_authors(), id)) }

fn list_games(_: Anyone, paging: Paging) -> Page<Game> {
  db.page<Game>(with_authors(), "id", paging.page())
}

fn show_game(_: Anyone, edit tx: Tx, id: Int) -> Game { get(edit tx, id) }

data NewGame is Json { title: Name, console: Name }

fn add_game(author: SignedIn<Text>, edit tx: Tx, new: NewGame) -> Created<Game> {
  claim if succeeds { names.has_game(_, new.title, new.console) returned false }

  own = access.own_games(author)
  Quota.games_per_author.check_own(edit tx, author, own.read_only())

  // That locked the author, so no game of theirs can be added between this and the commit.
  taken = tx.all<GameName>("select title, console from {own}")
  if names.has_game(taken, new.title, new.console) {
    fail error.conflict("You have registered that game already.", code: "duplicate")
  }

  id = row.required(tx.execute_one<Int>("""
    insert into {own} (author_id, title, console) values ({author.id}, {new.title}, {new.console})
    returning id
    """))
  Created(get(edit tx, id))
}

data Release is Json, Row { id: Id<Releases>, game_id: Int, version: Text, released_on: Date }

fn list_releases(_: Anyone, edit tx: Tx, id: Int, paging: Paging) -> Page<Release> {
  _ = get(edit tx, id)
  tx.page<Release>(access.releases(id), "id", paging.page())
}

data NewRelease is Json { version: Name, released_on: Day }

fn add_release(author: SignedIn<Text>, edit tx: Tx, id: Int, new: NewRelease) -> Created<Release> {
  claim if succeeds { names.has_name(_, new.version) returned false }

  if get(edit tx, id).author_id != author.id {
    fail error.forbidden("Only a game's author registers its releases.", code: "not_author")
  }

  Quota.releases_per_game.check_own(edit tx, author, access.releases(id))

  // That locked the author, who alone adds this game's releases.
  if names.has_name(tx.all<Text>("select version from {access.releases(id)}"), new.version) {
    fail error.conflict("The game has that version already.", code: "duplicate")
  }

  Created(row.required(tx.execute_one<Release>("""
    insert into {access.own_releases(author)} (game_id, version, released_on)
    values ({id}, {new.version}, {new.released_on}) returning *
    """)))
}

data NewDate is Json { released_on: Day }

fn correct_release(
  author: SignedIn<Text>,
  edit tx: Tx,
  id: Int,
  release_id: Int,
  new: NewDate,
) -> Release {
  claim if succeeds {
    any get(_, read_id) returned game { read_id == id and game.author_id == author.id }
  }

  if get(edit tx, id).author_id != author.id {
    fail error.forbidden("Only a game's author corrects its releases.", code: "not_author")
  }

  // This waits for any new run that holds the release, so the runs have to be read after it.
  own = access.own_releases(author).where("game_id = {id}")
  _ = error.found(tx.find_for_update<Release>(own, release_id))
  first_played = tx.one<Date>("""
    select played_on from {access.runs()} where release_id = {release_id} order by played_on limit 1
    """)
  if first_played is some(day) and day < new.released_on {
    fail error.conflict("A run on this release was played before that day.", code: "earlier_run")
  }

  row.required(tx.execute_one<Release>("""
    update {own} set released_on = {new.released_on} where id = {release_id} returning *
    """))
}
