// The routes that say who held a category's record.
import error
import time { Date, DayNumber, epoch_day }
import server/db { Page, Tx }
import server/http { Anyone }
import ./announcements { Announcement }
import ./categories
import ./chronicle { History, Standing }
import ./fields { Paging }
import ./queries
import ./records
import ./timeline { Lineage, Record }

pub fn add_routes(edit router: http.Router<Text>) {
  queries.add_query(edit router, "GET /categories/:id/history", show_history)
  queries.add_query(edit router, "GET /categories/:id/champion", show_champion)
  queries.add_query(edit router, "GET /categories/:id/records", list_records)
  queries.add_query(edit router, "GET /categories/:id/announcements", list_announcements)
}

data Lineages { understood: Lineage, announced: Lineage, today: DayNumber }

fn load(edit tx: Tx, id: Int) -> Lineages {
  _ = categories.get(edit tx, id)
  Lineages {
    understood: records.lineage(edit tx, id),
    announced: announcements.lineage(edit tx, id),
    today: fields.today().day_number(),
  }
}

fn show_history(_: Anyone, edit tx: Tx, id: Int) -> History {
  // Days are counted up to the clock's today, whatever dates have been saved.
  claim if succeeds {
    any fields.today() returned today { epoch_day(result.as_of) == epoch_day(today) }
  }

  Lineages { understood, announced, today } = load(edit tx, id)
  chronicle.history(understood, announced, today)
}

data WhichDay { on: Date? = none }

// An empty `on` is refused. By default it would be none, and get today's answer.
WhichDay is http.Query { null_is_none = false }

fn show_champion(_: Anyone, edit tx: Tx, id: Int, which: WhichDay) -> Standing {
  // The reply is about the day that was asked for, or else today, and never about a day to come.
  claim if succeeds {
    any fields.today() returned today {
      epoch_day(result.on) == epoch_day(which.on else today)
        and epoch_day(result.on) <= epoch_day(today)
    }
  }

  Lineages { understood, announced, today } = load(edit tx, id)
  day = which.on?.day_number() else today
  error.check(day <= today, "That day hasn't begun in UTC.", code: "in_future")
  chronicle.standing(understood, announced, day)
}

fn list_records(_: Anyone, edit tx: Tx, id: Int, paging: Paging) -> Page<Record> {
  _ = categories.get(edit tx, id)
  tx.page<Record>(records.rows(id), "played_on", paging.page())
}

fn list_announcements(_: Anyone, edit tx: Tx, id: Int, paging: Paging) -> Page<Announcement> {
  _ = categories.get(edit tx, id)
  announcements.page(edit tx, id, paging.page())
}
