// Who may write which rows. Anyone may read them all, since records are public. A statement takes
// each table from one of these functions, so a handler can't forget a rule.
import sql
import server/http
import server/row_ids
import server/tables

// ## Callers

// In order of rank, since the library knows a role by its number. Any of them may be an author.
pub type Role = player | moderator | admin

pub type Admin = http.Staff<Text>

// ## Games

pub type Games {}

Games is tables.Shared {
  name = "game"
  fixed = ["author_id"]
}

pub Games is row_ids.Table {
  Key = Int
  fn column() -> row_ids.Column { Games.whole().ids_in("id") }
}

pub fn games() -> sql.Rows<Games> { Games.rows().read_only() }
