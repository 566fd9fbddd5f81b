// Moderators say which releases a category accepts from a given day on. That day may be in the
// past.
import error
import json { Json }
import sql { Row }
import time { Date }
import server/db { Page, Tx }
import server/http { Anyone }
import server/row
import server/verbs { Verbs }
import ./access { LockedCategory, Moderator }
import ./acts { Act }
import ./categories
import ./champions
import ./fields { Day, Paging, Remark }
import ./queries
import ./quotas { Quota }

pub fn add_routes(edit router: http.Router<Text>) {
  queries.add_query(edit router, "GET /categories/:id/rules", list_rules)
  router.change("PUT /categories/:id/rules/:day", set_rule)
  router.change("DELETE /categories/:id/rules/:day", remove_rule)
}

pub data Rule is Json, Row { starts_on: Date, release_ids: List<Int>, description: Text? }

fn list_rules(_: Anyone, edit tx: Tx, id: Int, paging: Paging) -> Page<Rule> {
  _ = categories.get(edit tx, id)
  tx.page<Rule>(access.rules(id), "starts_on", paging.page())
}

// With no releases, the category is closed until its next rule.
data NewRule is Json { release_ids: List<Int>, description: Remark? = none }

fn set_rule(moderator: Moderator, edit tx: Tx, id: Int, day: Day, new: NewRule) {
  champions.revise(
    moderator,
    edit tx,
    id,
    (same, category) => save_rule(edit same, category, day, new),
  )
}

fn save_rule(edit tx: Tx, category: LockedCategory, day: Day, new: NewRule) -> Act {
  release_ids = tx.all<Int>("""
    select id from {access.releases(category.game_id)} where id = any({new.release_ids}) order by id
    """)

  error.check(
    release_ids.size == Set.of(new.release_ids).size,
    "Each release has to be one of this game's.",
    code: "unknown_release",
  )

  Quota.rules_per_category.check(edit tx, access.rules(category.id).where("starts_on <> {day}"))
  replaced = tx.one<Rule>("select * from {access.rules(category.id)} where starts_on = {day}")
  saved = tx.execute_one<Rule>("""
    insert into {category.rules()} (category_id, starts_on, release_ids, description)
    values ({category.id}, {day}, {release_ids}::int8[], {new.description})
    on conflict (category_id, starts_on)
    do update set release_ids = excluded.release_ids, description = excluded.description
    returning *
    """)
  :set_rule(replaced, row.required(saved))
}

// The rule before it then stays in force until the one after it.
fn remove_rule(moderator: Moderator, edit tx: Tx, id: Int, day: Day) {
  champions.revise(moderator, edit tx, id, (same, category) => {
    removed =
      same.execute_one<Rule>("delete from {category.rules()} where starts_on = {day} returning *")
    :removed_rule(error.found(removed))
  })
}
