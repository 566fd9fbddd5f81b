// Refuses a read that has a query parameter which it doesn't take. The server library would ignore
// that parameter, and so answer a different question.
import error
import url
import server/http

// A read that isn't listed takes nothing, so a new one can't ignore a parameter by oversight.
fn parameters_of(pattern: Str) -> List<Str> {
  match pattern {
    "/categories/:id/champion" => ["on"]
    "/categories/:id/revisions" => ["player_id", "limit", "after"]
    "/runs" => ["category_id", "player_id", "status", "limit", "after"]
    "/moderators" | "/games" | "/games/:id/releases" | "/games/:id/categories"
      | "/categories/:id/rules" | "/categories/:id/records" | "/categories/:id/announcements"
      | "/runs/:id/proofs" | "/runs/:id/verdicts" => ["limit", "after"]
    else => []
  }
}

// The usual order of refusals, and then the query's. /healthz doesn't come through here.
pub data Strict {}

pub Strict is http.Order<Text> {
  fn answer(self, edit arrived: http.Arrived<Text>, steps: http.OrderSteps<Text>) -> http.Response {
    arrived.require_path()
    route = arrived.require_route()
    if not route.writes {
      arrived.require_caller()
      refuse_others(arrived.request().target(), parameters_of(arrived.pattern(route)))
    }

    arrived.run(steps, route)
  }
}

fn refuse_others(target: Str, taken: [Str]) {
  (_, query) = target.cut('?')
  for parameter in url.parse_query(query else return) {
    if not taken.has(parameter.name) {
      fail error.with_field(error.bad_request("this route doesn't take it"), parameter.name)
    }
  }
}
