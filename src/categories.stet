// Moderators add a game's categories.
import error
import json { Json }
import sql { Row }
import server/db { Page, Tx }
import server/http { Anyone, Created }
import server/row
import server/row_ids { Id }
import server/verbs { Verbs }
import ./access { Categories, Moderator }
import ./fields { Name, Paging }
import ./games
import ./names
import ./queries

pub fn add_routes(edit router: http.Router<Text>) {
  queries.add_query(edit router, "GET /games/:id/categories", list_categories)
  queries.add_query(edit router, "GET /categories/:id", show_category)

  // This compares a name with those of all the game's categories, however many it has.
  router.with(http.Options { cpu: 5s }, group => {
    group.change("POST /games/:id/categories", add_category)
  })
}

pub data Category is Json, Row { id: Id<Categories>, game_id: Int, name: Text }

// Fails with 404 if there's no such category.
pub fn get(edit tx: Tx, id: Int) -> Category {
  error.found(tx.find<Category>(access.categories(), id))
}

fn list_categories(_: Anyone, edit tx: Tx, id: Int, paging: Paging) -> Page<Category> {
  _ = games.get(edit tx, id)
  tx.page<Category>(access.categories().where("game_id = {id}"), "id", paging.page())
}

fn show_category(_: Anyone, edit tx: Tx, id: Int) -> Category { get(edit tx, id) }

data NewCategory is Json { name: Name }

fn add_category(moderator: Moderator, edit tx: Tx, id: Int, new: NewCategory) -> Created<Category> {
  claim if succeeds { names.has_name(_, new.name) returned false }

  categories = access.lock_game(moderator, edit tx, id).categories()
  if names.has_name(tx.all<Text>("select name from {categories}"), new.name) {
    fail error.conflict("The game has that category already.", code: "duplicate")
  }

  Created(
    row.required(
      tx.execute_one<Category>(
        "insert into {categories} (game_id, name) values ({id}, {new.name}) returning *"
      )
    )
  )
}
