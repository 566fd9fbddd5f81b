// The routes that say who held a category's record.
import error
import json { Json }
import time { Date, DayNumber }
import server/db { Page, Tx }
import server/http { Anyone }
import server/verbs { Verbs }
import ./announcements { Announcement }
import ./categories
import ./champions { Record }
import ./fields { Paging }
import ./reigns { Total }
import ./timeline { Lineage }

pub fn add_routes(edit router: http.Router<Text>) {
  router.query("GET /categories/:id/history", show_history)
  router.query("GET /categories/:id/champion", show_champion)
  router.query("GET /categories/:id/records", list_records)
  router.query("GET /categories/:id/announcements", list_announcements)
}

data Lineages { understood: Lineage, announced: Lineage, today: DayNumber }

fn load(edit tx: Tx, id: Int) -> Lineages {
  _ = categories.get(edit tx, id)
  (understood, announced) = (champions.lineage(edit tx, id), announcements.lineage(edit tx, id))

  // Around midnight, a server whose clock is ahead may have saved something for a later day.
  var today = fields.today().day_number()
  if understood.handovers.last() is some(last) { today = max(today, last.day) }
  if announced.handovers.last() is some(last) { today = max(today, last.day) }
  Lineages { understood, announced, today }
}

// `until` is the first day after it, and is null while it lasts.
data Period { from: Date, until: Date?, days: Int, champion: Record?, announced: Record? }
Period is Json { writes_null = true }

data Reign {
  player_id: Text,
  player: Text,
  from: Date,
  until: Date?,
  days: Int,
  records: List<Record>,
}

Reign is Json { writes_null = true }

data History is Json {
  as_of: Date,
  reigns: List<Reign>,
  totals: List<Total>,
  timeline: List<Period>,
}

fn show_history(_: Anyone, edit tx: Tx, id: Int) -> History {
  Lineages { understood, announced, today } = load(edit tx, id)
  periods = timeline.periods(understood, announced, today)
  held = reigns.reigns(understood, today)
  History {
    as_of: Date.from_day_number(today),
    reigns: List.filled_by(held.size, i => show_reign(held[i], i == held.size - 1)),
    totals: reigns.totals(periods),
    timeline: List.filled_by(periods.size, i => show_period(periods[i], i == periods.size - 1)),
  }
}

fn show_reign(reign: reigns.Reign, is_last: Bool) -> Reign {
  Reign {
    player_id: reign.player_id,
    player: reign.player,
    from: Date.from_day_number(reign.from),
    until: if is_last { none } else { Date.from_day_number(reign.until) },
    days: reign.until - reign.from,
    records: reign.records,
  }
}

fn show_period(period: timeline.Period, is_last: Bool) -> Period {
  Period {
    from: Date.from_day_number(period.from),
    until: if is_last { none } else { Date.from_day_number(period.until) },
    days: period.until - period.from,
    champion: period.champion,
    announced: period.announced,
  }
}

data WhichDay is http.Query { on: Date? = none }
data Standing { on: Date, champion: Record?, announced: Record? }
Standing is Json { writes_null = true }

fn show_champion(_: Anyone, edit tx: Tx, id: Int, which: WhichDay) -> Standing {
  Lineages { understood, announced, today } = load(edit tx, id)
  day = which.on?.day_number() else today
  error.check(day <= today, "That day hasn't begun in UTC.", code: "in_future")
  Standing {
    on: Date.from_day_number(day),
    champion: understood.on(day),
    announced: announced.on(day),
  }
}

fn list_records(_: Anyone, edit tx: Tx, id: Int, paging: Paging) -> Page<Record> {
  _ = categories.get(edit tx, id)
  tx.page<Record>(champions.records(id), "played_on", paging.page())
}

fn list_announcements(_: Anyone, edit tx: Tx, id: Int, paging: Paging) -> Page<Announcement> {
  _ = categories.get(edit tx, id)
  announcements.page(edit tx, id, paging.page())
}
