// Anyone may join, so each thing that a member can add has a generous limit.
import error
import sql
import server/db { Tx }
import server/http { SignedIn }
import server/row

pub table Quota     | most: Int {
  games_per_author  | 1_000
  releases_per_game | 1_000
}

// Fails with 409 unless there's room for one more beside `used`, which only this member adds to.
pub fn Quota.check<T: sql.Named>(self, edit tx: Tx, member: SignedIn<Text>, used: sql.Rows<T>) {
  // The member's requests take turns from here on, so two can't both get the last place.
  tx.lock(member.owner())
  if row.required(tx.one<Int>("select count(*) from {used}")) >= @most {
    fail error.conflict("The limit of {@most} has been reached.", code: "too_many_{self}")
  }
}
