// The routes for games.
import json { Json }
import sql { Row }
import server/db { Page }
import server/http { Anyone }
import server/owned
import server/row_ids { Id }
import server/verbs { Verbs }
import ./access { Games }

pub fn add_routes(edit router: http.Router<Text>) { router.read("GET /games", list_games) }

data Game is Json, Row { id: Id<Games>, author_id: Text, title: Text, console: Text }

fn list_games(_: Anyone, paging: owned.Wanted<100>) -> Page<Game> {
  db.page<Game>(access.games(), "id", paging.page())
}
