// Moderators verify runs and disqualify them. Either verdict can be reversed, and all are kept.
import error
import json { Json }
import sql { Row }
import server/db { Page, Tx }
import server/http { Anyone }
import server/verbs { Verbs }
import ./access { Moderator }
import ./acts { Decision }
import ./champions
import ./fields { Paging, Remark }
import ./queries
import ./runs { Run }
import ./succession { Status }

pub fn add_routes(edit router: http.Router<Text>) {
  queries.add_query(edit router, "GET /runs/:id/verdicts", list_verdicts)
  router.change("POST /runs/:id/verify", verify)
  router.change("POST /runs/:id/disqualify", disqualify)
}

data Verdict is Json, Row {
  id: Int,
  status: Status,
  reason: Text?,
  moderator: Text,
  given_at: Moment,
}

fn list_verdicts(_: Anyone, edit tx: Tx, id: Int, paging: Paging) -> Page<Verdict> {
  _ = runs.get(edit tx, id)
  rows: sql.Rows<Verdict> = """
    select verdict.*, member.name as moderator
    from {access.verdicts(id)} join {access.names()} member on member.id = verdict.moderator_id
    """
  tx.page<Verdict>(rows, "id", paging.page())
}

fn verify(moderator: Moderator, edit tx: Tx, id: Int) -> Run {
  run = runs.get(edit tx, id)
  if run.player_id == moderator.caller.id {
    fail error.forbidden("Another moderator has to verify your run.", code: "own_run")
  }

  judge(moderator, edit tx, run, :verified)
}

data Disqualification is Json { reason: Remark }

fn disqualify(moderator: Moderator, edit tx: Tx, id: Int, body: Disqualification) -> Run {
  judge(moderator, edit tx, runs.get(edit tx, id), :disqualified(body.reason))
}

fn judge(moderator: Moderator, edit tx: Tx, run: Run, decision: Decision) -> Run {
  (status, reason) = (decision.status(), decision.reason())
  champions.revise(moderator, edit tx, run.category_id, (same, category) => {
    // The run was read before the category was locked, so its status is tested here.
    changed = same.execute_and_count(
      "update {category.runs()} set status = {status} where id = {run.id} and status <> {status}"
    )

    if changed == 0 {
      fail error.conflict("The run is {status} already.", code: "already_{status}")
    }

    :judged(run, decision)
  })

  tx.execute("""
    insert into {access.own_verdicts(moderator)} (run_id, moderator_id, status, reason, given_at)
    values ({run.id}, {moderator.caller.id}, {status}, {reason}, {Clock.now()})
    """)

  // Its score may have been corrected while this waited for the lock.
  runs.get(edit tx, run.id.value)
}
