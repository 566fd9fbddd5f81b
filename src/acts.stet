// What a revision is a record of. An act's cause, and all else that's kept of it, come from here.
import json { Json }
import sql { Row }
import ./rules { Rule }
import ./runs { Run }
import ./succession { Score, Status }

// A corrected `run` still has its old score, and `score` is the new one.
pub type Act =
  | judged(run: Run, decision: Decision)
  | corrected(run: Run, score: Score, reason: Text)
  | set_rule(replaced: Rule?, rule: Rule)
  | removed_rule(Rule)
  | carried_over  // This one is no moderator's, and isn't announced. See revisions.carry_over.

pub type Decision = verified | disqualified(reason: Text)

pub fn Decision.status(self) -> Status {
  match self {
    :verified => :verified
    :disqualified(_) => :disqualified
  }
}

pub fn Decision.reason(self) -> Text? {
  match self {
    :verified => none
    :disqualified(reason) => reason
  }
}

// The kind of act, as revisions and announcements save it and show it.
pub type Cause = run_verified | run_disqualified | rules_changed | carried_over | score_corrected
pub Cause is Json
pub Cause is Row

pub fn Act.cause(self) -> Cause {
  match self {
    :judged(_, :verified) => :run_verified
    :judged(_, :disqualified(_)) => :run_disqualified
    :corrected(_, _, _) => :score_corrected
    :set_rule(_, _) | :removed_rule(_) => :rules_changed
    :carried_over => :carried_over
  }
}

pub fn Act.run(self) -> read Run? {
  match self {
    :judged(run, _) | :corrected(run, _, _) => run
    :set_rule(_, _) | :removed_rule(_) | :carried_over => none
  }
}

pub fn Act.reason(self) -> Text? {
  match self {
    :judged(_, decision) => decision.reason()
    :corrected(_, _, reason) => reason
    :set_rule(_, _) | :removed_rule(_) | :carried_over => none
  }
}

// A corrected run's score, before and after.
pub fn Act.scores(self) -> (Score?, Score?) {
  :corrected(run, score, _) = self else return (none, none)
  (run.score, score)
}

// The rule that starts on the day that was set or removed, before and after.
pub fn Act.rules(self) -> (Rule?, Rule?) {
  match self {
    :set_rule(replaced, rule) => (replaced, rule)
    :removed_rule(rule) => (rule, none)
    :judged(_, _) | :corrected(_, _, _) | :carried_over => (none, none)
  }
}

pub fn Act.repeats_rule(self) -> Bool {
  self is :set_rule(some(replaced), rule) and replaced == rule
}
