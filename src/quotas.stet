// Anyone may join, so each thing that a member can add has a generous limit.
import error
import sql
import server/db { Tx }
import server/http { SignedIn }
import server/row

pub table Quota           | most: Int {
  games_per_author        | 1_000
  releases_per_game       | 1_000
  rules_per_category      | 1_000
  pending_runs_per_player | 1_000
  proofs_per_run          | 20
}

// Fails with 409 unless there's room for one more beside `used`. Call it under a lock that covers
// those rows, or two requests could both get the last place.
pub fn Quota.check<T: sql.Named>(self, edit tx: Tx, used: sql.Rows<T>) {
  if row.required(tx.one<Int>("select count(*) from {used}")) >= @most {
    fail error.conflict("The limit of {@most} has been reached.", code: "too_many_{self}")
  }
}

// The same for rows that only this member adds to. It takes the lock itself.
pub fn Quota.check_own<T: sql.Named>(self, edit tx: Tx, member: SignedIn<Text>, used: sql.Rows<T>) {
  tx.lock(member.owner())
  @check(edit tx, used)
}
