// Players submit runs, which may be months old, and add proof to them at any time.
import error
import json { Json }
import sql { Row }
import time { Date }
import server/db { Page, Tx }
import server/http { Anyone, Created, SignedIn }
import server/row
import server/row_ids { Id }
import server/verbs { Verbs }
import ./access { Proofs, Runs }
import ./categories
import ./fields { Day, MemberId, Paging, Remark }
import ./queries
import ./quotas { Quota }
import ./succession { Score, Status }

pub fn add_routes(edit router: http.Router<Text>) {
  queries.add_read(edit router, "GET /runs", list_runs)
  router.change("POST /categories/:id/runs", submit)
  queries.add_query(edit router, "GET /runs/:id", show_run)
  queries.add_query(edit router, "GET /runs/:id/proofs", list_proofs)
  router.change("POST /runs/:id/proofs", add_proof)
}

pub data Run is Json, Row {
  id: Id<Runs>,
  category_id: Int,
  release_id: Int,
  player_id: Text,
  player: Text,
  score: Score,
  played_on: Date,
  submitted_at: Moment,
  status: Status,
}

fn with_players() -> sql.Rows<Run> {
  """
    select run.*, member.name as player
    from {access.runs()} join {access.names()} member on member.id = run.player_id
    """
}

// Fails with 404 if there's no such run.
pub fn get(edit tx: Tx, id: Int) -> Run { error.found(tx.find<Run>(with_players(), id)) }

data Filter { category_id: Int? = none, player_id: MemberId? = none, status: Status? = none }

// An empty filter is refused. By default it would be none, and let every run through.
Filter is http.Query { null_is_none = false }

fn list_runs(_: Anyone, filter: Filter, paging: Paging) -> Page<Run> {
  var rows = with_players()
  if filter.category_id is some(id) { rows = rows.where("category_id = {id}") }
  if filter.player_id is some(id) { rows = rows.where("player_id = {id}") }
  if filter.status is some(status) { rows = rows.where("status = {status}") }
  db.page<Run>(rows, "id", paging.page())
}

fn show_run(_: Anyone, edit tx: Tx, id: Int) -> Run { get(edit tx, id) }

data NewRun is Json { release_id: Int, score: Score, played_on: Day }

// The category needn't accept the release, since its rules for that day may be corrected later.
fn submit(player: SignedIn<Text>, edit tx: Tx, id: Int, new: NewRun) -> Created<Run> {
  claim if succeeds {
    any access.hold_release_date(_, _, held_id) returned held {
      held_id == new.release_id and held is some(day) and day <= new.played_on
    }
  }

  game_id = categories.get(edit tx, id).game_id
  released_on = access.hold_release_date(edit tx, game_id, new.release_id)
    else fail error.bad_request(
      "The release has to be one of this game's.",
      code: "unknown_release",
    )
  error.check(new.played_on <= fields.today(), "That day hasn't begun in UTC.", code: "in_future")
  error.check(
    new.played_on >= released_on,
    "The release wasn't out on that day.",
    code: "before_release",
  )

  own = access.own_pending_runs(player)
  Quota.pending_runs_per_player.check_own(edit tx, player, own.read_only())
  run_id = tx.execute_one<Int>("""
    insert into {own}
      (game_id, category_id, release_id, player_id, score, played_on, submitted_at, status)
    values (
      {game_id}, {id}, {new.release_id}, {player.id}, {new.score}, {new.played_on}, {Clock.now()},
      'pending')
    on conflict (player_id, category_id, release_id, played_on, score) do nothing returning id
    """)
    else fail error.conflict("You have submitted that run already.", code: "duplicate")
  Created(get(edit tx, run_id))
}

// A proof is only ever added, so what a moderator has looked at can't be swapped for something
// else.
data Proof is Json, Row { id: Id<Proofs>, text: Text, added_at: Moment }

fn list_proofs(_: Anyone, edit tx: Tx, id: Int, paging: Paging) -> Page<Proof> {
  _ = get(edit tx, id)
  tx.page<Proof>(access.proofs(id), "id", paging.page())
}

data NewProof is Json { text: Remark }

fn add_proof(player: SignedIn<Text>, edit tx: Tx, id: Int, new: NewProof) -> Created<Proof> {
  if get(edit tx, id).player_id != player.id {
    fail error.forbidden("Only a run's player adds proof to it.", code: "not_player")
  }

  Quota.proofs_per_run.check_own(edit tx, player, access.proofs(id))
  Created(row.required(tx.execute_one<Proof>("""
    insert into {access.own_proofs(player)} (run_id, text, added_at)
    values ({id}, {new.text}, {Clock.now()}) returning *
    """)))
}
