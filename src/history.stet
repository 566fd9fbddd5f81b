// The routes that say who held a category's record.
import server/db { Page, Tx }
import server/http { Anyone }
import server/verbs { Verbs }
import ./announcements { Announcement }
import ./categories
import ./champions { Record }
import ./fields { Paging }

pub fn add_routes(edit router: http.Router<Text>) {
  router.query("GET /categories/:id/records", list_records)
  router.query("GET /categories/:id/announcements", list_announcements)
}

fn list_records(_: Anyone, edit tx: Tx, id: Int, paging: Paging) -> Page<Record> {
  _ = categories.get(edit tx, id)
  tx.page<Record>(champions.records(id), "played_on", paging.page())
}

fn list_announcements(_: Anyone, edit tx: Tx, id: Int, paging: Paging) -> Page<Announcement> {
  _ = categories.get(edit tx, id)
  announcements.page(edit tx, id, paging.page())
}
