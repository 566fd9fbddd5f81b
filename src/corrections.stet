// Moderators correct a mistyped score. The run is changed in place, and the old score is kept in
// the correction's revision.
import error
import json { Json }
import server/db { Tx }
import server/http
import server/verbs { Verbs }
import ./access { LockedCategory, Moderator }
import ./acts { Act }
import ./champions
import ./fields { Remark }
import ./runs { Run }
import ./succession { Score }

pub fn add_routes(edit router: http.Router<Text>) {
  router.change("POST /runs/:id/correct", correct)
}

data Correction is Json { score: Score, reason: Remark }

fn correct(moderator: Moderator, edit tx: Tx, id: Int, body: Correction) -> Run {
  // No score is saved unless the run is someone else's.
  claim before save_score(_, _, saved_id, _) {
    any runs.get(_, read_id) returned found {
      read_id == saved_id and found.player_id != moderator.caller.id
    }
  }

  run = runs.get(edit tx, id)
  if run.player_id == moderator.caller.id {
    fail error.forbidden("Another moderator has to correct your run.", code: "own_run")
  }

  champions.revise(
    moderator,
    edit tx,
    run.category_id,
    (same, category) => save_score(edit same, category, id, body),
  )
  runs.get(edit tx, id)
}

fn save_score(edit tx: Tx, category: LockedCategory, id: Int, new: Correction) -> Act {
  // It may have been corrected while this waited for the lock, so it's read again.
  run = runs.get(edit tx, id)
  if run.score == new.score {
    fail error.conflict("The run has that score already.", code: "unchanged")
  }

  // A new run doesn't wait for the category's lock, so only the unique index can find a duplicate.
  _ = tx.try_execute(
    "update {category.others_runs()} set score = {new.score} where id = {id}"
  ) catch error.Error { cause: :duplicate(_), .. } {
    fail error.conflict("The player has submitted that run already.", code: "duplicate")
  }

  :corrected(run, new.score, new.reason)
}
