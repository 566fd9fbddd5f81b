// Who may write which rows. Anyone may read them all, since records are public. A statement takes
// each table from one of these functions, so a handler can't forget a rule.
import error
import sql
import time { Date }
import server/db { Tx }
import server/http { SignedIn }
import server/members_sql
import server/row_ids
import server/tables
import server/verbs

// ## Callers

// In order of rank, since the library knows a role by its number. Any of them may be an author.
pub type Role = player | moderator | admin

pub type Moderator = verbs.HasRole<Text, 1>
pub type Admin = http.Staff<Text>

pub fn names() -> sql.Rows<members_sql.MemberName> { members_sql.member_names() }

// ## Games

pub type Games {}

Games is tables.Shared {
  name = "game"
  fixed = ["author_id"]
}

pub Games is row_ids.Table {
  Key = Int
  fn column() -> row_ids.Column { Games.whole().ids_in("id") }
}

pub fn games() -> sql.Rows<Games> { Games.rows().read_only() }

pub fn own_games(author: SignedIn<Text>) -> sql.Writable<Games, sql.Everyone> {
  Games.rows().restrict_to("author_id = {author.id}")
}

pub type Releases {}

// Only a release's date ever changes.
Releases is tables.Shared {
  name = "release"
  fixed = ["game_id", "version"]
}

pub Releases is row_ids.Table {
  Key = Int
  fn column() -> row_ids.Column { Releases.whole().ids_in("id") }
}

pub fn releases(game_id: Int) -> sql.Rows<Releases> {
  Releases.rows().where("game_id = {game_id}").read_only()
}

pub fn own_releases(author: SignedIn<Text>) -> sql.Writable<Releases, sql.Everyone> {
  Releases.rows().restrict_to("game_id in (select game.id from {own_games(author)})")
}

// Returns a release's date, and keeps it from being corrected until the commit. Any number of
// requests can hold it at once.
pub fn hold_release_date(edit tx: Tx, game_id: Int, id: Int) -> Date? {
  tx.one<Date>(
    "select released_on from {Releases.rows()} where game_id = {game_id} and id = {id} for share"
  )
}

// ## Categories

pub type Categories {}

Categories is tables.Shared {
  name = "category"
  fixed = ["game_id"]
}

pub Categories is row_ids.Table {
  Key = Int
  fn column() -> row_ids.Column { Categories.whole().ids_in("id") }
}

pub fn categories() -> sql.Rows<Categories> { Categories.rows().read_only() }

// A game that a moderator has locked until the commit. It's the only way to add a category, so
// additions take turns. The lock doesn't hold up the game's new releases or runs.
pub check LockedGame { pub id: Int }

data GameKey is sql.Row { id: Int }

pub fn lock_game(_: Moderator, edit tx: Tx, id: Int) -> LockedGame {
  _ = error.found(tx.find_for_update<GameKey>(Games.rows(), id))
  LockedGame { id }
}

pub fn LockedGame.categories(self) -> sql.Writable<Categories, sql.Everyone> {
  Categories.rows().restrict_to("game_id = {@id}")
}

// A category that a moderator has locked until the commit. It's the only way to change the
// evidence, so those changes take turns.
pub check LockedCategory { pub id: Int, pub game_id: Int, moderator_id: Text }

data CategoryKeys is sql.Row { id: Int, game_id: Int }

pub fn lock_category(moderator: Moderator, edit tx: Tx, id: Int) -> LockedCategory {
  found = error.found(tx.find_for_update<CategoryKeys>(Categories.rows(), id))
  LockedCategory { id, game_id: found.game_id, moderator_id: moderator.caller.id }
}

pub type Rules {}
Rules is tables.Shared { name = "rule" }

pub fn rules(category_id: Int) -> sql.Rows<Rules> {
  Rules.rows().where("category_id = {category_id}").read_only()
}

pub fn LockedCategory.rules(self) -> sql.Writable<Rules, sql.Everyone> {
  Rules.rows().restrict_to("category_id = {@id}")
}

// ## Runs

pub type Runs {}

// Only a run's status and its score ever change.
Runs is tables.Shared {
  name = "run"
  fixed = ["game_id", "category_id", "release_id", "player_id", "played_on", "submitted_at"]
}

pub Runs is row_ids.Table {
  Key = Int
  fn column() -> row_ids.Column { Runs.whole().ids_in("id") }
}

pub fn runs() -> sql.Rows<Runs> { Runs.rows().read_only() }

// A pending run isn't evidence yet, so adding one needs no lock on its category.
pub fn own_pending_runs(player: SignedIn<Text>) -> sql.Writable<Runs, sql.Everyone> {
  Runs.rows().restrict_to("player_id = {player.id} and status = 'pending'")
}

pub fn LockedCategory.runs(self) -> sql.Writable<Runs, sql.Everyone> {
  Runs.rows().where("category_id = {@id}")
}

// The runs whose scores this moderator may correct, which is all but their own.
pub fn LockedCategory.others_runs(self) -> sql.Writable<Runs, sql.Everyone> {
  @runs().restrict_to("player_id <> {@moderator_id}")
}

pub type Proofs {}
Proofs is tables.Shared { name = "proof" }

pub Proofs is row_ids.Table {
  Key = Int
  fn column() -> row_ids.Column { Proofs.whole().ids_in("id") }
}

pub fn proofs(run_id: Int) -> sql.Rows<Proofs> {
  Proofs.rows().where("run_id = {run_id}").read_only()
}

pub fn own_proofs(player: SignedIn<Text>) -> sql.Writable<Proofs, sql.Everyone> {
  Proofs.rows()
    .restrict_to("run_id in (select run.id from {runs()} where run.player_id = {player.id})")
}

pub type Verdicts {}
Verdicts is tables.Shared { name = "verdict" }

pub fn verdicts(run_id: Int) -> sql.Rows<Verdicts> {
  Verdicts.rows().where("run_id = {run_id}").read_only()
}

pub fn own_verdicts(moderator: Moderator) -> sql.Writable<Verdicts, sql.Everyone> {
  Verdicts.rows().restrict_to("moderator_id = {moderator.caller.id}")
}

// ## Champions

pub type Records {}
Records is tables.Shared { name = "record" }

pub fn records(category_id: Int) -> sql.Rows<Records> {
  Records.rows().where("category_id = {category_id}").read_only()
}

pub fn LockedCategory.records(self) -> sql.Writable<Records, sql.Everyone> {
  Records.rows().restrict_to("category_id = {@id}")
}

pub type Announcements {}
Announcements is tables.Shared { name = "announcement" }

pub fn announcements(category_id: Int) -> sql.Rows<Announcements> {
  Announcements.rows().where("category_id = {category_id}").read_only()
}

pub fn LockedCategory.announcements(self) -> sql.Writable<Announcements, sql.Everyone> {
  Announcements.rows().restrict_to("category_id = {@id}")
}

// ## Revisions

// The revisions of a category that's locked until the commit, so that they're numbered in turn.
pub check LockedLog { pub category_id: Int, pub moderator_id: Text? }

pub fn LockedCategory.log(self) -> LockedLog {
  LockedLog { category_id: @id, moderator_id: @moderator_id }
}

// This needs no moderator, since it gives no way to change the evidence or to announce.
pub fn lock_log(edit tx: Tx, category_id: Int) -> LockedLog {
  _ = error.found(tx.find_for_update<CategoryKeys>(Categories.rows(), category_id))
  LockedLog { category_id, moderator_id: none }
}

pub type Revisions {}
Revisions is tables.Shared { name = "revision" }

pub fn revisions(category_id: Int) -> sql.Rows<Revisions> {
  Revisions.rows().where("category_id = {category_id}").read_only()
}

pub fn LockedLog.revisions(self) -> sql.Writable<Revisions, sql.Everyone> {
  Revisions.rows().restrict_to("category_id = {@category_id}")
}

// Those that have a rule or a verdict, but no revision.
pub fn unlogged_categories() -> sql.Rows<Categories> {
  categories().where("""
    not exists (select 1 from {Revisions.rows()} where revision.category_id = category.id)
    and (exists (select 1 from {Rules.rows()} where rule.category_id = category.id)
      or exists (select 1 from {runs()} where run.category_id = category.id and status <> 'pending'))
    """)
}

pub type Snapshots {}
Snapshots is tables.Shared { name = "snapshot" }

pub fn snapshots(category_id: Int) -> sql.Rows<Snapshots> {
  Snapshots.rows().where("category_id = {category_id}").read_only()
}

pub fn LockedLog.snapshots(self) -> sql.Writable<Snapshots, sql.Everyone> {
  Snapshots.rows().restrict_to("category_id = {@category_id}")
}
