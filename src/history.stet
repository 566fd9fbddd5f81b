// The routes that say who held a category's record.
import server/db { Page, Tx }
import server/http { Anyone }
import server/verbs { Verbs }
import ./categories
import ./champions { Record }
import ./fields { Paging }

pub fn add_routes(edit router: http.Router<Text>) {
  router.query("GET /categories/:id/records", list_records)
}

fn list_records(_: Anyone, edit tx: Tx, id: Int, paging: Paging) -> Page<Record> {
  _ = categories.get(edit tx, id)
  tx.page<Record>(champions.records(id), "played_on", paging.page())
}
